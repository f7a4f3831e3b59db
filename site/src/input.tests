import test_tabs { BrowserTab, css, wait }
import ./helpers { has_dive_button, is_diving, open_game, start_race }

with test_tabs

// The player's ring and wake are pure white, and trail behind the camera, which aims at (320, 288).
// So this looks for white all round that point, and says which way the grain must be flying.
fn course(tab: BrowserTab) -> Text {
  wait(1500ms)
  tab.press("escape")
  var behind = vec2(0.0, 0.0)
  for row in -10..=10 {
    for column in -10..=10 {
      offset = vec2(F64(column), F64(row)) * 5.0
      color = tab.color_at(css("canvas"), 320.0 + offset.x, 280.0 + offset.y)
      if color.r > 240 and color.b > 240 { behind += offset }
    }
  }

  if behind.length() == 0.0 { return "nowhere" }
  if behind.x.abs() > behind.y.abs() {
    if behind.x < 0.0 { "right" } else { "left" }
  } else {
    if behind.y < 0.0 { "down" } else { "up" }
  }
}

test "each key flies the grain its own way" {
  set_time_limit(3m)
  (key, way) = each(("left", "left"), ("d", "right"), ("w", "up"), ("down", "down"))
  tab = start_race()
  tab.key_down(key)
  expect course(tab) == way
}

test "the grain follows the mouse, until a key takes over" {
  set_time_limit(2m)
  tab = start_race()
  tab.point_at(css("canvas"), 600.0, 280.0)
  expect course(tab) == "right"
  tab.press("escape")
  tab.point_at(css("canvas"), 610.0, 280.0)
  tab.key_down("left")
  wait(1s)
  tab.key_up("left")
  expect course(tab) == "left"
}

test "a thumb steers by the way that it slides, and not by where it is" {
  set_time_limit(2m)
  tab = start_race(has_touch: true)
  tab.finger_down(css("canvas"), 500.0, 280.0)
  tab.finger_move(css("canvas"), 430.0, 280.0)
  expect course(tab) == "left"
}

test "a second thumb steers once the first has lifted" {
  set_time_limit(2m)
  tab = start_race(has_touch: true)
  tab.finger_down(css("canvas"), 100.0, 280.0)
  tab.finger_down(css("canvas"), 500.0, 280.0, finger: 2)
  tab.finger_up()
  tab.finger_move(css("canvas"), 430.0, 280.0, finger: 2)
  expect course(tab) == "left"
}

test "of two fingers on a control, whichever stays down works it until it lifts" {
  set_time_limit(3m)
  (lifted, kept) = each((1, 2), (2, 1))
  control = each("Dive", css("canvas"))
  tab = start_race(has_touch: true)
  for finger in 1..=2 {
    tab.finger_down(control, 30.0 * F64(finger), 50.0, finger: finger)
  }

  tab.finger_up(finger: lifted)
  if control == "Dive" {
    expect is_diving(tab)
    tab.finger_up(finger: kept)
    expect not is_diving(tab)
  } else {
    tab.finger_move(control, 200.0, 50.0, finger: kept)
    expect course(tab) == "right"
  }
}

test "a finger that starts the race on a laptop can dive, and so can Space" {
  set_time_limit(2m)
  tab = open_game(address: "/?stone=42")
  tab.resize(1280, 800)
  tab.tap("Start the tumbler")
  wait(2s)
  expect has_dive_button(tab)
  tab.finger_down("Dive", 40.0, 40.0)
  expect is_diving(tab)
  tab.finger_up()
  expect not is_diving(tab)
  tab.key_down("space")
  expect is_diving(tab)
  tab.tap("Pause")
  expect tab.has_text(css(".help"), "Hold Dive") and tab.has_text(css(".help"), "Space to dive")
}

test "the slide that brings Dive to a laptop also steers, and the mouse still works after it" {
  set_time_limit(2m)
  tab = start_race()
  tab.point_at(css("canvas"), 600.0, 280.0)
  expect not has_dive_button(tab)
  tab.finger_down(css("canvas"), 500.0, 280.0)
  tab.finger_move(css("canvas"), 430.0, 280.0)
  expect has_dive_button(tab)
  expect course(tab) == "left"
  tab.finger_up()
  tab.click("Resume")
  tab.point_at(css("canvas"), 600.0, 280.0)
  expect course(tab) == "right"
  tab.click("Resume")
  tab.point_at(css("canvas"), 600.0, 280.0)
  tab.pointer_down()
  expect is_diving(tab) and has_dive_button(tab)
}
