// Checking a layout.
import test_tabs { BoundingBox }

pub fn window_box(across: Int, down: Int) -> BoundingBox {
  BoundingBox { x: 0, y: 0, width: F64(across), height: F64(down) }
}

// Each box is inside `room`, and overlaps none of the others.
pub fn expect_to_fit(boxes: [BoundingBox], room: BoundingBox) {
  for k, box in boxes {
    expect box.x >= room.x and box.x + box.width <= room.x + room.width
    expect box.y >= room.y and box.y + box.height <= room.y + room.height
    expect not boxes[..k].any(other => other.overlaps(box))
  }
}
