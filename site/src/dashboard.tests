import test_tabs { becomes_true, css }
import ./helpers { start_race }

with test_tabs

// `point_at` fails if anything else is in the way.
test "the pointer reaches the stone through everything on the screen but the buttons" {
  set_time_limit(2m)
  tab = start_race()
  expect becomes_true(40s, () => tab.is_visible(css(".toast")))
  buttons = tab.bounding_boxes(css("button"))
  for box in tab.bounding_boxes(css("main :not(:has(*))")) {
    middle = test_tabs.BoundingBox {
      x: box.x + box.width / 2.0,
      y: box.y + box.height / 2.0,
      width: 1.0,
      height: 1.0,
    }

    if buttons.any(button => button.overlaps(middle)) { continue }
    tab.point_at(css("canvas"), middle.x, middle.y)
  }
}

test "on a small phone the buttons leave the scores uncovered" {
  tab = start_race(has_touch: true)
  tab.resize(320, 568)
  expect not tab.bounding_box("Pause").overlaps(tab.bounding_box(css(".scoreboard")))
}
