import test_tabs { BrowserTab, becomes_true, css, wait }
import ./helpers { clock, is_diving, open_game, shows_stone, start_race }

with test_tabs

test "the first screen shows the gray stone that the address asks for" {
  set_time_limit(2m)
  tab = open_game()
  expect tab.is_visible("Stone no. 7")
  rock = tab.color_at(css("canvas"), 422.0, 250.0)
  expect rock.r > 60 and (rock.r - rock.b).abs() < 25
  expect shows_stone(tab, 7) and not shows_stone(tab, 8)
}

test "Space dives for as long as it's held" {
  tab = start_race()
  expect not is_diving(tab)
  tab.key_down("space")
  expect is_diving(tab)
  tab.key_up("space")
  expect not is_diving(tab)
}

test "the mouse button dives for as long as it's held" {
  tab = start_race()
  tab.point_at(css("canvas"), 400.0, 300.0)
  tab.pointer_down()
  expect is_diving(tab)
  tab.pointer_up()
  expect not is_diving(tab)
}

test "a race begins with three minutes, nine eyes and no score, and the clock counts down" {
  tab = start_race()
  expect clock(tab) == "3:00" and tab.is_visible("9 eyes left")
  expect tab.texts(css(".scoreboard li")) == ["You 0", "Emery 0", "Garnet 0", "Flint 0"]
  wait(2s)
  expect clock(tab) == "2:58"
}

test "a pause stops the clock and lets go of the keys" {
  set_time_limit(2m)
  tab = start_race()
  tab.key_down("space")
  match each("button", "key", "away") {
    "button" => tab.click("Pause")
    "key" => tab.press("escape")
    else => {
      tab.hide()
      tab.show()
    }
  }

  wait(3s)
  expect tab.is_visible("The tumbler is paused")
  tab.click("Resume")
  expect clock(tab) == "3:00" and not is_diving(tab)
  wait(1s)
  expect clock(tab) == "2:59"
}

test "Space dives, and doesn't press the Pause button that was last clicked" {
  tab = start_race()
  tab.click("Pause")
  tab.press("escape")
  tab.key_down("space")
  expect is_diving(tab)
  tab.key_up("space")
  expect not tab.is_visible("The tumbler is paused")
}

test "on a touch screen only the Dive button dives, and an interrupted touch lets go of it" {
  tab = start_race(has_touch: true)
  tab.finger_down(css("canvas"), 300.0, 300.0)
  expect not is_diving(tab)
  tab.finger_down("Dive", 40.0, 40.0, finger: 2)
  expect is_diving(tab)
  tab.cancel_touch()
  expect not is_diving(tab)
}

test "the sound is switched by its button or by M, and stays as it was left" {
  tab = start_race()
  tab.click("Sound on")
  tab.reload()
  tab.click("Start the tumbler")
  wait(1s)
  expect tab.is_visible("Sound off")
  tab.press("m")
  expect tab.is_visible("Sound on")
}

test "a claim is announced, and counted for its finder" {
  set_time_limit(2m)
  tab = start_race()
  expect becomes_true(40s, () => tab.is_visible("8 eyes left"))
  (leader, score) = tab.texts(css(".scoreboard li"))[0].cut(' ')
  expect score == "1" and tab.count(css(".pips i")) == 1
  expect tab.is_visible("{leader} claimed an eye.")
}

test "a random session doesn't break the page" {
  set_time_limit(5m)
  open_game().run_random_steps(30)
}

test "a long press of Esc leaves the race paused" {
  tab = start_race()
  tab.key_down("escape")
  tab.key_repeat("escape")
  tab.key_up("escape")
  expect tab.is_visible("The tumbler is paused")
}

fn switches(tab: BrowserTab) -> (Bool, Bool) {
  (tab.is_visible("The tumbler is paused"), tab.is_visible("Sound off"))
}

test "a key that's held does its job once, however often it repeats" {
  set_time_limit(3m)
  (key, setting) = (each("escape", "m", "enter", "space"), each("racing", "paused", "on Pause"))
  tab = start_race()
  if setting != "racing" { tab.focus("Pause") }
  if setting == "paused" { tab.press("enter") }
  tab.key_down(key)
  once = switches(tab)
  for _ in 0..3 {
    tab.key_repeat(key)
    expect switches(tab) == once
  }
}

test "a key that's still held from the flight doesn't end a pause" {
  set_time_limit(2m)
  key = each("space", "enter", "left")
  tab = start_race()
  tab.key_down(key)
  tab.click("Pause")
  tab.key_repeat(key)
  tab.key_up(key)
  expect tab.is_visible("The tumbler is paused")
}

test "M mutes a race before it starts" {
  tab = open_game()
  expect tab.has_text(css(".help"), "M mutes")
  tab.press("m")
  tab.press("enter")
  wait(1s)
  expect tab.is_visible("Sound off")
}

test "M does what the help says, on each screen that has the help" {
  tab = if each("welcome", "paused") == "welcome" { open_game() } else { start_race() }
  tab.press("escape")
  for promise in ["M mutes", "M unmutes", "M mutes"] {
    expect tab.has_text(css(".help"), promise)
    tab.press("m")
  }

  tab.press("enter")
  wait(1s)
  expect tab.is_visible("Sound off")
}

test "the mouse can dive where a claim is being announced" {
  set_time_limit(2m)
  tab = start_race()
  expect becomes_true(40s, () => tab.is_visible("8 eyes left"))
  toast = tab.bounding_box(css(".toast"))
  tab.point_at(css("canvas"), toast.x + 30.0, toast.y + toast.height / 2.0)
  tab.pointer_down()
  expect is_diving(tab)
}
