import test_tabs { css, role, wait }
import ./helpers { clock, open_game, shown_number, shows_stone }
import ./layout { are_apart, are_inside, screens_that_fail }

with test_tabs

test "on any screen, the welcome's buttons are in view and cover none of its words" {
  set_time_limit(3m)
  (is_phone, was_touched) = each((true, false), (true, true), (false, true))
  tab = open_game(has_touch: is_phone)
  if was_touched { tab.tap(css("h1")) }
  crowded = screens_that_fail(tab, screen => {
    (sheet, buttons) = (tab.bounding_box(css(".sheet")), tab.bounding_boxes(css(".sheet button")))
    expect not tab.overflows_horizontally(css(".sheet, .pair, .sheet button"))
    expect buttons.size == 3 and buttons.all(button => button.height >= 32.0)
    expect are_inside(buttons, sheet) and are_inside([sheet], screen)
    are_apart(tab.bounding_boxes(css(".sheet > *")))
  })

  expect crowded == []
}

test "on a small phone, either way up, a finger can scroll to the last of the words" {
  (width, height) = each((320, 568), (568, 320))
  tab = open_game(has_touch: true)
  tab.resize(width, height)
  for _ in 0..4 {
    tab.finger_down(css(".words"), 50.0, 90.0)
    tab.finger_move(css(".words"), 50.0, 10.0)
    tab.finger_up()
  }

  (box, steps) = (tab.bounding_box(css(".words")), tab.bounding_box(css(".steps")))
  expect box.y < steps.y + steps.height <= box.y + box.height
}

test "each pick changes the number, the address and the picture, and the last one is raced" {
  set_time_limit(3m)
  tab = open_game(address: "/?stone=5")
  tab.visit("/?stone=42")
  var number = 42
  for _ in 0..3 {
    tab.click("Pick another stone")
    expect shown_number(tab) != number
    number = shown_number(tab)
    expect tab.address() == "/?stone={number}"
    wait(1s)
    expect shows_stone(tab, number) and not tab.is_visible(role(:timer))
  }

  tab.click("Start the tumbler")
  wait(2s)
  tab.press("escape")
  expect tab.is_visible(role(:timer)) and clock(tab) == "3:00"
  expect shown_number(tab) == number and tab.address() == "/?stone={number}"

  // This is the page that was open before stone 42.
  tab.back()
  expect tab.address() == "/?stone=5"
}

test "going Back past a fragment doesn't put an earlier stone in the address" {
  tab = open_game()
  tab.visit("/?stone=7#eyes")
  tab.click("Pick another stone")
  number = shown_number(tab)
  tab.back()
  expect shown_number(tab) == number and tab.address() == "/?stone={number}"
}

test "on a small phone, either way up, both buttons can be tapped" {
  set_time_limit(2m)
  (width, height) = each((320, 568), (568, 320))
  tab = open_game(has_touch: true)
  tab.resize(width, height)
  tab.tap("Pick another stone")
  expect shown_number(tab) != 7
  tab.tap("Start the tumbler")
  wait(1s)
  expect clock(tab) == "3:00"
}

test "a new address leaves the focus where it was, so Enter starts a page that's just opened" {
  tab = open_game(address: "/")
  expect tab.is_focused("Start the tumbler")
  tab.press_in("Pick another stone", "enter")
  wait(500ms)
  expect tab.is_focused("Pick another stone")
  tab.visit("/")
  tab.press("enter")
  wait(1s)
  expect clock(tab) == "3:00"
}

test "the help that a first tap brings is in view, and doesn't push Start under a second tap" {
  set_time_limit(2m)
  tab = open_game()
  tab.resize(1280, each(800, 650))
  pick = tab.bounding_box("Pick another stone")
  tab.tap("Pick another stone")
  expect not tab.bounding_box("Start the tumbler").overlaps(pick)
  (sheet, help) = (tab.bounding_box(css(".sheet")), tab.bounding_box(css(".help.touch-only")))
  expect help.y + help.height < sheet.y + sheet.height
}

// `room` is the height that's left for the words when the buttons take two rows.
test "on a small phone, either way up, the Shelf button takes no room from the words" {
  (width, height, room) = each((320, 568, 96.0), (568, 320, 112.0))
  tab = open_game(has_touch: true)
  tab.resize(width, height)
  expect tab.bounding_box(css(".words")).height >= room
  expect tab.bounding_box("Shelf").y == tab.bounding_box("Pick another stone").y
}
