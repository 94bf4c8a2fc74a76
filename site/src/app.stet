// The page: a canvas that fills the window, with the instruments laid over it.
import browser
import site
import ./arrows
import ./controls { Controls }
import ./instruments { Instruments }
import ./player { Player }
import ./pointer
import ./replay
import ./screen
import ./session
import ./viewer { Viewer }
import ./visit

const config = site.Config { wasm: ["site/src/storm/storm"] }

view Page() {
  <main
    class="dark"
    class.replaying={replay.is_open}
    on.keydown={
      controls.press_key(event)
      arrows.press(event)
    }
    on.keyup={arrows.let_go(event)}
  >
    <canvas
      id="world"
      role="img"
      aria-label="A volcano erupts at night, beyond a lake."
      on.mount={screen.show_on(element)}
      on.pointerdown={pointer.press(event)}
      on.pointermove={pointer.move(event)}
      on.pointerup={pointer.let_go(event)}
      on.pointercancel={pointer.let_go(event)}
      on.pointerleave={pointer.let_go(event)}
    ></canvas>
    <header>
      <h1>"Lightning in the Ash"</h1>
      if replay.is_open {
        <p role="status">"This is a replay. The storm is waiting."</p>
      } else {
        <p>
          "Sweep through the plume to stir it. Press and hold, or use the arrow keys, to steer its updraft."
        </p>
      }
      match screen.gpu_status {
        :missing => <p role="alert">"This page needs a browser with WebGPU."</p>
        :interrupted => <p role="alert">
          "The graphics were interrupted. The eruption will start again when they're back."
        </p>
        :awaited | :running => {}
      }
    </header>
    if session.reading is some(reading) {
      <Controls/>
      if replay.scene is some(scene) {
        <Instruments reading={scene.still().reading}/>
        <Player scene={scene}/>
      } else {
        <Instruments reading={reading}/>
        if not visit.is_over { <Viewer/> }
      }
    }
  </main>
}
