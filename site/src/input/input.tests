import test_tabs { BrowserTab, TestColor, becomes_true, css, wait }
import vectors { vec2 }
import ../helpers { has_dive_button, is_diving, open_game, start_race }

with test_tabs

// The player's ring and wake are pure white, and trail behind the camera, which aims at (320, 288).
// So this looks for white all round that point, and says which way the grain must be flying.
fn course(tab: BrowserTab) -> Text {
  wait(1500ms)
  tab.press("escape")
  var behind = vec2(0.0, 0.0)
  for row in -10..=10 {
    for column in -10..=10 {
      offset = vec2(F64(column), F64(row)) * 5.0
      color = tab.color_at(css("canvas"), 320.0 + offset.x, 280.0 + offset.y)
      if color.r > 240 and color.b > 240 { behind += offset }
    }
  }

  if behind.length() == 0.0 { return "nowhere" }
  if behind.x.abs() > behind.y.abs() {
    if behind.x < 0.0 { "right" } else { "left" }
  } else {
    if behind.y < 0.0 { "down" } else { "up" }
  }
}

test "each key flies the grain its own way" {
  set_time_limit(3m)
  (key, way) = each(("left", "left"), ("d", "right"), ("w", "up"), ("down", "down"))
  tab = start_race()
  tab.key_down(key)
  expect course(tab) == way
}

test "the grain follows the mouse, until a key takes over" {
  set_time_limit(2m)
  tab = start_race()
  tab.point_at(css("canvas"), 600.0, 280.0)
  expect course(tab) == "right"
  tab.press("escape")
  tab.point_at(css("canvas"), 610.0, 280.0)
  tab.key_down("left")
  wait(1s)
  tab.key_up("left")
  expect course(tab) == "left"
}

test "a thumb steers by the way that it slides, and not by where it is" {
  set_time_limit(2m)
  tab = start_race(has_touch: true)
  tab.finger_down(css("canvas"), 500.0, 280.0)
  tab.finger_move(css("canvas"), 430.0, 280.0)
  expect course(tab) == "left"
}

test "a second thumb steers once the first has lifted" {
  set_time_limit(2m)
  tab = start_race(has_touch: true)
  tab.finger_down(css("canvas"), 100.0, 280.0)
  tab.finger_down(css("canvas"), 500.0, 280.0, finger: 2)
  tab.finger_up()
  tab.finger_move(css("canvas"), 430.0, 280.0, finger: 2)
  expect course(tab) == "left"
}

test "of two fingers on a control, whichever stays down works it until it lifts" {
  set_time_limit(3m)
  (lifted, kept) = each((1, 2), (2, 1))
  control = each("Dive", css("canvas"))
  tab = start_race(has_touch: true)
  for finger in 1..=2 {
    tab.finger_down(control, 30.0 * F64(finger), 50.0, finger: finger)
  }

  tab.finger_up(finger: lifted)
  if control == "Dive" {
    expect is_diving(tab)
    tab.finger_up(finger: kept)
    expect not is_diving(tab)
  } else {
    tab.finger_move(control, 200.0, 50.0, finger: kept)
    expect course(tab) == "right"
  }
}

test "a finger that starts the race on a laptop can dive, and so can Space" {
  set_time_limit(2m)
  tab = open_game(address: "/?stone=42")
  tab.resize(1280, 800)
  tab.tap("Start the tumbler")
  wait(2s)
  expect has_dive_button(tab)
  tab.finger_down("Dive", 40.0, 40.0)
  expect is_diving(tab)
  tab.finger_up()
  expect not is_diving(tab)
  tab.key_down("space")
  expect is_diving(tab)
  tab.tap("Pause")
  expect tab.has_text(css(".help"), "Hold Dive") and tab.has_text(css(".help"), "Space to dive")
}

test "the slide that brings Dive to a laptop also steers, and the mouse still works after it" {
  set_time_limit(2m)
  tab = start_race()
  tab.point_at(css("canvas"), 600.0, 280.0)
  expect not has_dive_button(tab)
  tab.finger_down(css("canvas"), 500.0, 280.0)
  tab.finger_move(css("canvas"), 430.0, 280.0)
  expect has_dive_button(tab)
  expect course(tab) == "left"
  tab.finger_up()
  tab.click("Resume")
  tab.point_at(css("canvas"), 600.0, 280.0)
  expect course(tab) == "right"
  tab.click("Resume")
  tab.point_at(css("canvas"), 600.0, 280.0)
  tab.pointer_down()
  expect is_diving(tab) and has_dive_button(tab)
}

// Whether there's help for the mouse and keys, and whether there's help for touch.
fn help_shown(tab: BrowserTab) -> (Bool, Bool) {
  (tab.has_text(css(".help"), "Space to dive"), tab.has_text(css(".help"), "Hold Dive"))
}

test "any touch, on any part of the page, adds Dive and its help" {
  set_time_limit(5m)
  (setting, part) = each(
    ("welcome", "canvas"),
    ("welcome", "h1"),
    ("racing", "canvas"),
    ("racing", ".switches > :first-child"),
    ("paused", "h2"),
  )

  tab = if setting == "welcome" { open_game() } else { start_race() }
  if setting == "paused" { tab.press("escape") }
  tab.finger_down(css(part), 10.0, 10.0)
  ending = each("tap", "slide", "interrupted")
  if ending == "slide" { tab.finger_move(css(part), 10.0, 90.0) }
  if ending == "interrupted" { tab.cancel_touch() } else { tab.finger_up() }

  if setting == "racing" { tab.press("escape") }
  expect help_shown(tab) == (true, true)
  tab.press_in(if setting == "welcome" { "Start the tumbler" } else { "Resume" }, "enter")
  wait(500ms)
  expect has_dive_button(tab)
}

test "a first tap presses its button, even at an edge that the new help would move" {
  set_time_limit(3m)
  button = each("Start the tumbler", "Resume")
  tab = if button == "Resume" { start_race() } else { open_game() }
  tab.press("escape")
  tab.resize(1280, 800)
  tab.finger_down(button, 40.0, tab.bounding_box(button).height * each(0.05, 0.95))
  wait(250ms)
  tab.finger_up()
  expect not tab.is_visible(button)
  wait(500ms)
  expect has_dive_button(tab)
}

test "a first tap outside the pause ends it, and one on a toast's button dismisses that" {
  set_time_limit(3m)
  tab = start_race()
  if each("pause", "toast") == "pause" {
    tab.press("escape")
    tab.finger_down(css("dialog"), -30.0, 10.0)
    tab.finger_up()
  } else {
    expect becomes_true(40s, () => tab.is_visible(css(".toast")))
    tab.tap(css(".toast button"))
  }

  wait(500ms)
  expect has_dive_button(tab) and not tab.is_visible(css("dialog, .toast"))
}

test "a phone has only the touch controls, and a player who never touches has none" {
  is_phone = each(true, false)
  tab = start_race(has_touch: is_phone)
  for target in [css("canvas"), "Pause"] {
    if is_phone { tab.tap(target) } else { tab.click(target) }
  }

  expect help_shown(tab) == (not is_phone, is_phone)
  tab.press("escape")
  expect has_dive_button(tab) == is_phone
}

fn picture_after_drilling(tab: BrowserTab) -> List<TestColor> {
  tab.tap("Start the tumbler")
  wait(2s)
  tab.finger_down("Dive", 40.0, 40.0)
  wait(1s)
  tab.finger_up()
  List.filled_by(10, i => tab.color_at(css("canvas"), 100.0 + 50.0 * F64(i), 350.0))
}

test "a mouse that was left lying on the stone doesn't pull a finger's drill off its hole" {
  set_time_limit(2m)
  tab = open_game()
  undisturbed = picture_after_drilling(tab)
  tab.reload()
  wait(1s)
  tab.point_at(css("canvas"), 600.0, 280.0)
  expect picture_after_drilling(tab) == undisturbed
}

// The words on all the buttons that can be pressed.
fn buttons(tab: BrowserTab) -> Text {
  wait(250ms)
  tab.texts(css(if tab.is_visible(css("dialog")) { "dialog button" } else { ".switches button" }))
    .join(", ")
}

test "each button of a race acts once a tap, whatever other fingers are down" {
  set_time_limit(5m)
  held = each<List<Text>>([], ["Dive"], [css("canvas")], ["Dive", css("canvas")])
  tab = start_race(has_touch: true)
  for finger, control in held {
    tab.finger_down(control, 50.0, if control == "Dive" { 50.0 } else { 280.0 }, finger: finger + 1)
  }

  for (button, shown) in [
    ("Sound on", "Sound off, Pause, Hint 3"),
    ("Sound off", "Sound on, Pause, Hint 3"),
    ("Hint, 3 left", "Sound on, Pause, Hint 2"),
    ("Pause", "Resume"),
    ("Resume", "Sound on, Pause, Hint 2"),
    ("Pause", "Resume"),
  ] {
    // This is on the button's icon, which Sound replaces as it acts.
    tab.finger_down(button, 24.0, 22.0, finger: 3)
    tab.finger_up(finger: 3)
    expect buttons(tab) == shown
  }

  for finger, _ in held { tab.finger_up(finger: finger + 1) }
  expect buttons(tab) == "Resume"
}

test "a tap on Sound leaves the dive and the steering going" {
  set_time_limit(2m)
  tab = start_race(has_touch: true)
  tab.finger_down(css("canvas"), 400.0, 280.0)
  tab.finger_move(css("canvas"), 330.0, 280.0)
  tab.finger_down("Dive", 40.0, 40.0, finger: 2)
  tab.finger_down("Sound on", 20.0, 20.0, finger: 3)
  tab.finger_up(finger: 3)
  expect tab.is_visible("Sound off") and is_diving(tab)
  tab.finger_up(finger: 2)
  expect course(tab) == "left"
}

test "a click or Enter switches the sound once, and a finger that slides on or off it doesn't" {
  set_time_limit(2m)
  tab = start_race(has_touch: true)
  tab.click("Sound on")
  tab.press_in("Sound off", "enter")
  expect tab.is_visible("Sound on")
  for (from, to) in [("Sound on", "Dive"), ("Dive", "Sound on")] {
    tab.finger_down(from, 30.0, 30.0)
    tab.finger_move(to, 30.0, 30.0)
    tab.finger_up()
    expect tab.is_visible("Sound on")
  }
}
