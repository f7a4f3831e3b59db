import test_tabs { css }
import ./helpers { open_game, screen_sizes }

with test_tabs

test "on any screen, the welcome's buttons are in view and cover none of its words" {
  set_time_limit(3m)
  tab = open_game(has_touch: each(true, false))
  tab.tap(css("h1"))
  var crowded = Set<(Int, Int)>()
  for (width, height) in screen_sizes() {
    tab.resize(width, height)
    (sheet, parts) = (tab.bounding_box(css(".sheet")), tab.bounding_boxes(css(".sheet > *")))
    for button in tab.bounding_boxes(css(".sheet button")) {
      expect 0.0 <= sheet.y <= button.y and button.height >= 32.0
      expect button.y + button.height <= sheet.y + sheet.height <= F64(height)
    }

    for i, box in parts {
      if parts[..i].any(other => other.overlaps(box)) { crowded.add((width, height)) }
    }
  }

  expect crowded == Set()
}

test "on a small phone, either way up, a finger can scroll to the last of the words" {
  (width, height) = each((320, 568), (568, 320))
  tab = open_game(has_touch: true)
  tab.resize(width, height)
  for _ in 0..4 {
    tab.finger_down(css(".words"), 50.0, 100.0)
    tab.finger_move(css(".words"), 50.0, 10.0)
    tab.finger_up()
  }

  // A box scrolls by whole pixels, so it may stop a fraction of one short.
  (box, help) = (tab.bounding_box(css(".words")), tab.bounding_box(css(".help.touch-only")))
  expect box.y <= help.y and help.y + help.height < box.y + box.height + 1.0
}
