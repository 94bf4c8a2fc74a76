// The photograph in the corner of the page, and the album that opens from it.
import browser
import icons { Icon }
import extra/zoomable { Zoomable }
import widgets/dialog { Dialog }
import ./album { Photograph, Picture }
import ./film
import ./photographs
import ./saving
import ./storing

pub view Viewer() {
  latest = photographs.all.last() else return

  <button
    class="plain corner"
    aria-label="Open the album"
    on.click={photographs.turn_to(photographs.all.size - 1)}
  >
    <PhotographCanvas photograph={latest} shrink={4} key={latest.number}/>
    <span>{latest.caption()}</span>
  </button>
  if photographs.open_index is some(index) {
    <AlbumDialog index={index} shown={photographs.all[index]}/>
  }
}

view AlbumDialog(index: Size, shown: Photograph) {
  (width, height) = shown.picture.size()
  can_toggle = shown.is_kept or photographs.can_keep_more

  <Dialog class="album" aria-label="Album" on.close={photographs.close()}>
    <figure style.--shape={F64(width) / F64(height)}>
      <Zoomable
        label="Photograph"
        index={index}
        count={photographs.all.size}
        on.swipe={photographs.turn_to(value)}
      >
        <PhotographCanvas photograph={shown} key={shown.number}/>
      </Zoomable>
    </figure>
    if storing.is_overdue(shown.number) {
      <p role="status">"Not stored. Save it before you leave."</p>
    }
    if not can_toggle {
      <p role="status">"{album.most_kept} are kept. Let one go to keep this one."</p>
    }
    <div class="row">
      <div class="row">
        <button
          class="ghost icon"
          aria-label="Earlier"
          disabled={index == 0}
          on.click={photographs.turn_to(index - 1)}
        >
          <Icon name={icons.chevron_left}/>
        </button>
        <h2>{shown.caption()}</h2>
        <button
          class="ghost icon"
          aria-label="Later"
          disabled={index == photographs.all.size - 1}
          on.click={photographs.turn_to(index + 1)}
        >
          <Icon name={icons.chevron_right}/>
        </button>
      </div>
      <div class="row tools">
        <button
          class="ghost"
          on.click={
            film.start_new_exposure()
            photographs.close()
          }
        >
          <Icon name={icons.aperture}/>"New exposure"
        </button>
        <label>
          <input
            type="checkbox"
            role="switch"
            checked={shown.is_shown_as_kept()}
            aria-busy={shown.is_kept and not shown.is_shown_as_kept()}
            disabled={not can_toggle}
            on.change={film.toggle_keep()}
          />
          "Keep"
        </label>
        <button
          class="primary"
          aria-busy={saving.save_photograph.running_for(shown.id)}
          on.click={saving.save_photograph(shown.id, shown)}
        >
          <Icon name={icons.download}/>"Save"
        </button>
        <button class="ghost" autofocus on.click={photographs.close()}>"Close"</button>
      </div>
    </div>
  </Dialog>
}

view PhotographCanvas(photograph: Photograph, shrink: Int = 1) {
  (width, height) = photograph.picture.size()

  <canvas
    role="img"
    aria-label="A long exposure of the eruption"
    width={width.ceil_div(shrink)}
    height={height.ceil_div(shrink)}
    on.mount={await show(element, photograph.picture)}
  ></canvas>
}

fn show(canvas: HTMLCanvasElement, picture: Picture) {
  match picture {
    // A plate may still be gathering light.
    :plate(plate) => loop {
      _ = await Window.next_frame()
      plate.draw_on(canvas)
    }
    :print(pixels) => {
      pen = canvas.get_context("2d") else panic("a new canvas has a 2D context")
      pen.put_image_data(pixels, 0, 0)
    }
  }
}
