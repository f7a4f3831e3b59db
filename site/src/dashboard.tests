import test_tabs { BrowserTab, becomes_true, css, wait }
import ./helpers { is_diving, start_race }
import ./layout { are_in_view_and_apart, screens_that_fail }
import ./show/status { Advice }

with test_tabs

// `point_at` fails if anything else is in the way.
test "the pointer reaches the stone through everything on the screen but the buttons" {
  set_time_limit(2m)
  tab = start_race()
  expect becomes_true(40s, () => tab.is_visible(css(".toast")))
  buttons = tab.bounding_boxes(css("button"))
  for box in tab.bounding_boxes(css("main :not(:has(*))")) {
    middle = test_tabs.BoundingBox {
      x: box.x + box.width / 2.0,
      y: box.y + box.height / 2.0,
      width: 1.0,
      height: 1.0,
    }

    if buttons.any(button => button.overlaps(middle)) { continue }
    tab.point_at(css("canvas"), middle.x, middle.y)
  }
}

test "on a small phone the buttons leave the scores uncovered" {
  tab = start_race(has_touch: true)
  tab.resize(320, 568)
  expect not tab.bounding_box("Pause").overlaps(tab.bounding_box(css(".scoreboard")))
}

test "on any screen, each part of the dashboard is in view and clear of the others" {
  set_time_limit(3m)
  tab = start_race(has_touch: each(true, false))
  tab.tap(css("canvas"))
  longest = Advice.all.max_by(advice => advice.words.size) else panic("there's some advice")
  expect becomes_true(60s, () => tab.is_visible(longest.words))
  tab.press("escape")
  crowded = screens_that_fail(tab, screen => {
    parts = tab.bounding_boxes(css(".tally, .advice span, .dashboard button"))
    expect parts.size == 6 and not tab.overflows_horizontally(css(".tally"))
    are_in_view_and_apart(parts, screen)
  })

  expect crowded == []
}

const paused = "The tumbler is paused"

fn tap_with(tab: BrowserTab, target: Str, finger: Int) {
  tab.finger_down(target, 20.0, 20.0, finger: finger)
  tab.finger_up(finger: finger)
  wait(250ms)
}

test "while one finger dives, another can switch the sound and pause" {
  set_time_limit(2m)
  tab = start_race(has_touch: true)
  tab.resize(320, 568)
  tab.finger_down("Dive", 40.0, 40.0)
  tap_with(tab, "Sound on", 2)
  expect tab.is_visible("Sound off") and is_diving(tab)
  tap_with(tab, "Pause", 2)
  tab.finger_up()
  wait(1s)
  expect tab.is_visible(paused)
  tab.tap("Resume")
  expect not tab.is_visible(paused)
}
