// Follows the pointer, and says where it is in the world.
import shading { Vec2, vec2 }
import ./picture/stage
import ./storm/updraft { Hand }

pub var hand: Hand? = none

pub fn press(event: PointerEvent) {
  @hand = Hand { at: place_of(event), is_pressed: event.button == 0 }
}

pub fn move(event: PointerEvent) {
  @hand = Hand { at: place_of(event), is_pressed: @hand?.is_pressed == true }
}

// The hand is forgotten, so that a finger that lands elsewhere doesn't stir the air on its way.
pub fn let_go() { @hand = none }

fn place_of(event: PointerEvent) -> Vec2 {
  size = vec2(F32(max(event.width, 1)), F32(max(event.height, 1)))
  camera = stage.camera_for(size.x / size.y)
  camera.top_left + camera.size * vec2(F32(event.x), F32(event.y)) / size
}
