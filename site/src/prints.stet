// The photograph in the corner of the page.
import browser
import graphics
import ./album { Exposure }

pub view Prints() {
  latest = album.exposures.last() else return

  <figure class="print">
    <Print exposure={latest} key={latest.number}/>
    <span>{latest.caption()}</span>
  </figure>
}

view Print(exposure: Exposure) {
  plate = exposure.photograph.plate

  <canvas
    role="img"
    aria-label="A long exposure of the eruption"
    style.aspect-ratio="{plate.width} / {plate.height}"
    on.mount={await keep_printing(element, exposure)}
  ></canvas>
}

// The plate may still be gathering light.
fn keep_printing(canvas: HTMLCanvasElement, exposure: Exposure) {
  loop {
    _ = await Window.next_frame()
    graphics.resize_to_display(canvas)
    exposure.photograph.print(canvas)
  }
}
