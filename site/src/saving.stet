// Makes the files for the album's Save and a replay's Save picture.
import browser
import ./album { Photograph }
import ./picture/painter { Painter }
import ./picture/plate { Plate }
import ./reel { Scene }
import ./replay

// It has its own copy of the photograph, so the album can move on, close or drop it.
pub action save_photograph(id: Text, photograph: Photograph) {
  skip if running for id

  pixels = match photograph.picture {
    :plate(plate) => await plate.develop()
    :print(developed) => developed
  }

  await download(pixels, "{photograph.number}")
}

// A scene has to wait for the next frame, which has the painter.
var wanted_scene: Scene? = none

pub fn save_scene(scene: Scene) { @wanted_scene = scene }

// The replay may have moved on since Save picture was pressed, so that scene is drawn again.
pub fn draw_wanted_scene(painter: Painter, canvas: HTMLCanvasElement) {
  scene = @wanted_scene.take() else return
  plate = Plate(canvas.width, canvas.height)
  replay.draw(scene, painter, canvas, copy_to: plate)
  download_scene(plate, scene.number)
}

action download_scene(plate: Plate, number: Int) {
  overlap if running

  await download(await plate.develop(), "bolt-{number}")
}

pub fn forget_scenes() {
  @wanted_scene = none
  download_scene.stop()
}

fn download(pixels: ImageData, name: Text) {
  paper = OffscreenCanvas(pixels.width, pixels.height)
  pen = paper.get_context("2d") else panic("a new canvas has a 2D context")
  pen.put_image_data(pixels, 0, 0)
  png = await paper.convert_to_blob(type: "image/png")
  Files.download(File([png], "lightning-in-the-ash-{name}.png"))
}
