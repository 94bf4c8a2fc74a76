// Follows the pointer, and says where it is in the world.
import shading { Vec2, vec2 }
import ./picture/stage
import ./storm/updraft { Hand }

pub var hand: Hand? = none

pub fn press(event: PointerEvent) {
  if is_held_by_another(event.id) { return }
  @hand = Hand { at: place_of(event), is_pressed: event.button == 0, id: event.id }
}

pub fn move(event: PointerEvent) {
  if is_held_by_another(event.id) { return }
  @hand = Hand { at: place_of(event), is_pressed: @hand?.is_pressed == true, id: event.id }
}

// The hand is forgotten, so that one that comes back elsewhere doesn't stir the air on its way.
pub fn let_go(event: PointerEvent) {
  if not is_held_by_another(event.id) { @hand = none }
}

fn is_held_by_another(id: Int) -> Bool { @hand is some(hand) and hand.is_pressed and hand.id != id }

fn place_of(event: PointerEvent) -> Vec2 {
  size = vec2(F32(max(event.width, 1)), F32(max(event.height, 1)))
  camera = stage.camera_for(size.x / size.y)
  camera.top_left + camera.size * vec2(F32(event.x), F32(event.y)) / size
}
