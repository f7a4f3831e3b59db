// Hints, as the page gives them. Stone 7 has gold showing from the start, and stone 5 has none.
import test_tabs { BoundingBox, BrowserTab, becomes_true, css, wait }
import ./helpers { has_dive_button, is_diving, open_game, start_race }
import ./layout { are_in_view_and_apart, screen_box }

with test_tabs

const button = css(".hint button")

// The button can be pressed here even when it's disabled.
const place = css(".hint")

fn hints_shown(tab: BrowserTab) -> Text {
  wait(250ms)
  tab.texts(css(".hint b"))[0]
}

fn is_arrows_gold(tab: BrowserTab, x: Int, y: Int) -> Bool {
  color = tab.color_at(css("canvas"), F64(x), F64(y))
  (color.r, color.g, color.b) == (0xff, 0xc9, 0x33)
}

// A knock can throw the ring far from the middle of the canvas.
fn has_arrow(tab: BrowserTab) -> Bool {
  canvas = tab.bounding_box(css("canvas"))
  for y in 0..canvas.height.to_int_clamped() by 7 {
    for x in 0..canvas.width.to_int_clamped() by 7 {
      if is_arrows_gold(tab, x, y) { return true }
    }
  }

  false
}

test "H does nothing on the welcome or during a pause, and the help for keys mentions it" {
  set_time_limit(3m)
  tab = open_game()
  expect tab.has_text(css(".help"), "H gives a hint")
  tab.press("h")
  tab.press("enter")
  wait(2s)
  expect hints_shown(tab) == "3" and not has_arrow(tab)
  tab.press("escape")
  tab.press("h")
  tab.click("Resume")
  expect hints_shown(tab) == "3" and not has_arrow(tab)
  tab.press("h")
  expect hints_shown(tab) == "2" and has_arrow(tab) and tab.name_of(button) == "Hint, 2 left"
}

test "a pause holds the arrow's time" {
  set_time_limit(3m)
  tab = start_race()
  tab.press("h")
  wait(2s)
  tab.press("escape")
  wait(1m)
  tab.click("Resume")
  wait(2750ms)
  expect has_arrow(tab)
  wait(500ms)
  expect not has_arrow(tab) and hints_shown(tab) == "2"
}

test "on a small phone a second finger gets hints during a dive, three to each race" {
  set_time_limit(5m)
  tab = start_race(has_touch: true)
  tab.resize(320, 568)
  tab.finger_down("Dive", 40.0, 40.0)
  for left in ["2", "1", "0"] {
    expect tab.is_enabled(button) and not has_arrow(tab)
    tab.finger_down(place, 20.0, 20.0, finger: 2)
    tab.finger_up(finger: 2)
    expect hints_shown(tab) == left and has_arrow(tab)
    if left == "2" {
      expect is_diving(tab) and tab.is_visible("Follow the arrow.")
    }

    wait(5s)
  }

  tab.finger_up()
  tab.press("h")
  expect hints_shown(tab) == "0" and tab.is_disabled(button) and not has_arrow(tab)
  helpers.fly_to_end(tab)
  tab.press("h")
  tab.tap("Race this one again")
  wait(2s)
  expect hints_shown(tab) == "3" and tab.is_enabled(button) and not has_arrow(tab)
}

test "a press of the button gives one hint and starts no dive, and Space then dives for no hint" {
  set_time_limit(3m)
  tab = start_race()
  if each("mouse", "enter") == "enter" {
    tab.press_in(button, "enter")
    wait(5500ms)
  } else {
    // This press outlasts its arrow.
    tab.point_at(button, 20.0, 20.0)
    tab.pointer_down()
    expect not is_diving(tab)
    wait(5250ms)
    tab.pointer_up()
  }

  expect hints_shown(tab) == "2"
  tab.key_down("space")
  expect is_diving(tab)
  tab.key_up("space")
  expect not is_diving(tab) and hints_shown(tab) == "2"
}

// Uses two hints, and waits out their arrows and the knock that comes after.
fn with_one_hint_left() -> BrowserTab {
  tab = start_race()
  for _ in 0..2 {
    tab.press("h")
    wait(5250ms)
  }

  wait(4s)
  expect hints_shown(tab) == "1"
  tab
}

test "the click that disables the button ends no dive, and the keys and the mouse still work" {
  set_time_limit(3m)
  tab = with_one_hint_left()
  tab.key_down("space")
  tab.click(button)
  expect is_diving(tab) and tab.is_disabled(button)
  tab.key_up("space")
  expect not is_diving(tab)
  tab.key_down("space")
  expect is_diving(tab)
  tab.key_up("space")

  tab.point_at(place, 20.0, 20.0)
  tab.pointer_down()
  expect not is_diving(tab)
  tab.pointer_up()

  // A dive that's let go over the disabled button still ends.
  tab.point_at(css("canvas"), 320.0, 200.0)
  tab.pointer_down()
  expect is_diving(tab)
  tab.point_at(place, 20.0, 20.0)
  tab.pointer_up()
  expect not is_diving(tab)
}

test "a laptop's first touch brings Dive, even if it disables the Hint button" {
  set_time_limit(3m)
  tab = with_one_hint_left()
  tab.finger_down(place, 20.0, 20.0)
  expect hints_shown(tab) == "0"
  tab.finger_up()
  wait(250ms)
  expect has_dive_button(tab)
}

test "while no gold shows a press costs nothing, and one notice says why" {
  set_time_limit(2m)
  tab = open_game(address: "/?stone=5")
  tab.press("enter")
  wait(1s)
  for _ in 0..2 {
    tab.press("h")
    expect hints_shown(tab) == "3" and tab.count(css(".toast")) == 1
  }

  expect tab.is_visible(no_gold) and tab.texts(css(".toast > *")) == [no_gold, "×"]
  expect not has_arrow(tab)
}

const no_gold = "No unclaimed eye shows any gold yet. You keep your hint."

// On stone 6, the first gold shows between 2:59 and 2:58.
fn phone_on_stone_six(clock_reading: Str) -> BrowserTab {
  tab = open_game(address: "/?stone=6", has_touch: true)
  tab.resize(320, 568)
  tab.tap("Start the tumbler")
  expect becomes_true(5s, () => tab.texts(css("[role=timer]")) == [clock_reading])
  tab
}

test "the notice that a hint was kept goes as soon as one is spent" {
  set_time_limit(3m)
  tab = phone_on_stone_six("2:59")
  tab.tap(place)
  expect hints_shown(tab) == "3" and tab.is_visible(no_gold)
  wait(1s)
  tab.tap(place)
  expect hints_shown(tab) == "2" and not tab.screen().contains("You keep your hint")
  expect has_arrow(tab)
}

// On stone 11 gold shows from 2:58, is claimed within seconds, and next shows at about 2:49.
test "however quickly presses come, the notice shows just when the latest answer was that there's no gold" {
  set_time_limit(5m)
  frames_between = each(2, 5, 7)
  tab = open_game(address: "/?stone=11")
  tab.press("enter")
  wait(1s)
  var seen = List<(Text, Int)>()
  while seen.size < 4 and helpers.clock(tab) > "2:45" {
    tab.press("h")
    now = (hints_shown(tab), tab.count(css(".toast"), showing: no_gold))
    if seen.last() != now { seen.push(now) }
    wait(250ms * (frames_between - 1))
  }

  expect seen == [("3", 1), ("2", 0), ("2", 1), ("1", 0)]
}

// The box around the arrow and its dark edge, if it's near the middle of a small screen.
fn arrow_box(tab: BrowserTab, width: Int, height: Int) -> BoundingBox {
  var gold = List<(Int, Int)>()
  for y in height * 6 / 10 - 66..height * 6 / 10 + 66 by 3 {
    for x in width / 2 - 45..width / 2 + 45 by 3 {
      if is_arrows_gold(tab, x, y) { gold.push((x, y)) }
    }
  }

  (xs, ys) = (gold.map(at => F64(at.0)), gold.map(at => F64(at.1)))
  (left, right) = (xs.min() else panic("there's no arrow"), xs.max() else 0.0)
  (top, bottom) = (ys.min() else 0.0, ys.max() else 0.0)
  BoundingBox {
    x: left - 5.0,
    y: top - 5.0,
    width: right - left + 10.0,
    height: bottom - top + 10.0,
  }
}

fn is_all_in_view(tab: BrowserTab, arrow: BoundingBox, width: Int, height: Int) -> Bool {
  parts = tab.bounding_boxes(css(".advice span, .toast, .tally, .dashboard button")) + [arrow]
  are_in_view_and_apart(parts, screen_box(width, height))
}

test "on a small phone, an arrow that points down and the warning of a knock are both in view" {
  set_time_limit(3m)
  (width, height) = each((320, 568), (568, 320))
  tab = phone_on_stone_six("2:58")
  tab.resize(width, height)
  tab.tap(place)
  expect hints_shown(tab) == "2"
  expect becomes_true(2s, () => tab.is_visible("A stone is coming down. Get out of its shadow!"))
  arrow = arrow_box(tab, width, height)
  expect is_all_in_view(tab, arrow, width, height) and arrow.y > 0.6 * F64(height) + 15.0
}

test "on a small phone, an arrow that points up is in view while two claims are announced" {
  set_time_limit(3m)
  (width, height) = each((320, 568), (568, 320))
  tab = open_game(address: "/?stone=33", has_touch: true)
  tab.resize(160, 100)
  tab.press("enter")
  expect becomes_true(45s, () => tab.count(css(".toast")) == 2)
  tab.resize(width, height)
  tab.tap(place)
  expect hints_shown(tab) == "2" and tab.count(css(".toast")) == 2
  arrow = arrow_box(tab, width, height)
  expect is_all_in_view(tab, arrow, width, height) and arrow.y + arrow.height < 0.6 * F64(height)
}

test "the first race in README.md goes as it says" {
  set_time_limit(5m)
  tab = open_game(address: "/?stone=7")
  expect tab.is_visible("Stone no. 7")
  tab.press("enter")
  wait(2s)
  expect helpers.clock(tab) == "3:00" and hints_shown(tab) == "3"
  tab.press("h")
  expect hints_shown(tab) == "2" and has_arrow(tab)
  helpers.fly_to_end(tab)
  expect tab.is_visible("Kept on your shelf.") and tab.is_visible("Next eye")
}
