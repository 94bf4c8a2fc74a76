import test_tabs { css }
import ./tests/helpers/boxes { expect_to_fit, window_box }
import ./tests/helpers/world { height, open_world, width }

with test_tabs

test "nothing overlaps or leaves the window, whatever its shape and the photograph's" {
  set_time_limit(12m)
  tab = open_world(size: each((width, height), (150, 400)))
  for (across, down) in [(360, 720), (568, 320), (720, 360), (844, 300), (768, 1024), (1280, 600)] {
    tab.resize(across, down)
    boxes = tab.bounding_boxes(css("main > header, .controls, .instruments, .print"))
    expect_to_fit(boxes, window_box(across, down))
  }
}

test "an upright photograph keeps clear of the buttons once the phone is turned" {
  set_time_limit(12m)
  tab = open_world(size: (360, 720))
  tab.resize(720, 360)
  expect not tab.bounding_box(css(".print")).overlaps(tab.bounding_box("Thunder"))
}
