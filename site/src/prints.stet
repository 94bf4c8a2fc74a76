// The photograph in the corner of the page, and the album that opens from it.
import browser
import icons { Icon }
import extra/zoomable { Zoomable }
import widgets/dialog { Dialog }
import ./album { Exposure }
import ./session

pub view Prints() {
  latest = album.exposures.last() else return

  <button
    class="plain print"
    aria-label="Open the album"
    on.click={album.turn_to(album.exposures.size - 1)}
  >
    <Print exposure={latest} shrink={4} key={latest.number}/>
    <span>{latest.caption()}</span>
  </button>
  if album.open_index is some(index) { <Album index={index} shown={album.exposures[index]}/> }
}

view Album(index: Size, shown: Exposure) {
  plate = shown.photograph.plate

  <Dialog class="album" aria-label="Album" on.close={album.close()}>
    <figure style.--shape={F64(plate.width) / F64(plate.height)}>
      <Zoomable
        label="Photograph"
        index={index}
        count={album.exposures.size}
        on.swipe={album.turn_to(value)}
      >
        <Print exposure={shown} key={shown.number}/>
      </Zoomable>
    </figure>
    <div class="row">
      <button
        class="ghost icon"
        aria-label="Earlier"
        disabled={index == 0}
        on.click={album.turn_to(index - 1)}
      >
        <Icon name={icons.chevron_left}/>
      </button>
      <h2>{shown.caption()}</h2>
      <button
        class="ghost icon"
        aria-label="Later"
        disabled={index == album.exposures.size - 1}
        on.click={album.turn_to(index + 1)}
      >
        <Icon name={icons.chevron_right}/>
      </button>
      <button
        class="ghost end"
        on.click={
          session.start_new_exposure()
          album.close()
        }
      >
        <Icon name={icons.aperture}/>"New exposure"
      </button>
      <button class="primary" on.click={await save(shown)}>
        <Icon name={icons.download}/>"Save"
      </button>
      <button class="ghost" autofocus on.click={album.close()}>"Close"</button>
    </div>
  </Dialog>
}

fn save(exposure: Exposure) {
  picture = await exposure.photograph.to_png()
  Files.download(File([picture], "lightning-in-the-ash-{exposure.number}.png"))
}

view Print(exposure: Exposure, shrink: Int = 1) {
  plate = exposure.photograph.plate

  <canvas
    role="img"
    aria-label="A long exposure of the eruption"
    width={plate.width.ceil_div(shrink)}
    height={plate.height.ceil_div(shrink)}
    on.mount={await keep_printing(element, exposure)}
  ></canvas>
}

// The plate may still be gathering light.
fn keep_printing(canvas: HTMLCanvasElement, exposure: Exposure) {
  loop {
    _ = await Window.next_frame()
    exposure.photograph.print(canvas)
  }
}
