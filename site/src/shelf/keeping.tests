import json
import test_tabs { BrowserTab, becomes_true, css, wait }
import ../show/tour
import ../tumbler
import ../helpers {
  favorites, fill_shelf, remove_pebble, shelved_stones, take_down, toggle_favorite, fly_to_end,
  open_game, open_shelf, record_shown, saved_files, saved_stones,
}

with test_tabs

fn notice(tab: BrowserTab) -> Text { tab.texts(css(".fate p")).join("") }

// Here a save is always over before the next step. test/leaving.py reloads in the middle of one.
test "the pebble is saved as the lid opens and not before, and a finished save outlasts a reload" {
  set_time_limit(5m)
  tab = open_game(address: "/?stone=42")
  tab.resize(160, 100)
  tab.press("enter")
  expect becomes_true(190s, () => tab.is_visible("Every eye is claimed. Now for the polish…"))
  expect saved_stones(tab).is_empty()
  expect becomes_true(15s, () => tab.is_visible("The lid opens."))
  wait(250ms)
  tab.reload()
  expect saved_stones(tab) == [42]
  tab.resize(640, 480)
  open_shelf(tab)
  expect record_shown(tab) == "1 race finished, 0 wins, 0 eyes claimed"
}

test "while the browser refuses to save no pebble goes, and afterward the oldest does" {
  set_time_limit(5m)
  tab = open_game(address: "/?stone=42")
  fill_shelf(tab)
  before = saved_files(tab)
  tab.set_storage_full(true)
  tab.press("enter")
  fly_to_end(tab)
  tab.click("Keep this one")
  wait(1s)
  expect notice(tab) == "This pebble wasn't kept. The browser wouldn't save it."
  expect tab.is_visible("Stone no. 42, polished") and saved_files(tab) == before

  tab.set_storage_full(false)
  tab.double_click("Keep this one")
  wait(1s)
  expect notice(tab) == "Kept on your shelf. Stone no. 1 went to make room."
  expect saved_stones(tab) == [42, 12, 11, 10, 9, 8, 7, 6, 5, 4, 3, 2]
  expect not tab.is_visible("Keep this one")
  tab.reload()
  open_shelf(tab)
  expect record_shown(tab) == "1 race finished, 0 wins, 0 eyes claimed"
}

test "races that the browser refused still count once it saves again, though their pebbles are gone" {
  set_time_limit(5m)
  tab = open_game(address: "/?stone=42")
  tab.set_storage_full(true)
  for button in ["Start the tumbler", "Race this one again"] {
    tab.click(button)
    wait(1s)
    expect not tab.is_visible("Keep this one")
    fly_to_end(tab)
    expect tab.is_visible("Keep this one")
  }

  tab.click("Tumble another stone")
  tab.set_storage_full(false)
  wait(3s)
  tab.reload()
  open_shelf(tab)
  expect record_shown(tab) == "2 races finished, 0 wins, 0 eyes claimed"
  expect saved_stones(tab).is_empty()
}

test "two tabs whose lids open at the same moment both keep their pebbles" {
  set_time_limit(5m)
  tabs = [open_game(address: "/?stone=33"), open_game(address: "/?stone=33")]
  fill_shelf(tabs[0], favorites: 1)
  for tab in tabs { tab.resize(160, 100) }
  for tab in tabs { tab.press("enter") }
  wait(185s)
  expect saved_stones(tabs[0]) == [33, 33, 12, 11, 10, 9, 8, 7, 6, 5, 4, 1]
  expect tabs.map(notice).sorted()
    == [2, 3].map(went => "Kept on your shelf. Stone no. {went} went to make room.")
}

const full = "The shelf is full. Remove or unmark a pebble first."

test "a thirteenth replaces the oldest that isn't a favorite, and waits if they all are" {
  set_time_limit(10m)
  tab = open_game(address: "/?stone=13")
  fill_shelf(tab, favorites: 2)
  for race in 1..=12 {
    tab.store_file("races/{race}", json.encode(outcomes.Outcome { has_won: race < 4, eyes: 2 }))
  }

  tab.press("enter")
  fly_to_end(tab)
  expect notice(tab) == "Kept on your shelf. Stone no. 3 went to make room."
  open_shelf(tab)
  expect shelved_stones(tab) == [13, 12, 11, 10, 9, 8, 7, 6, 5, 4, 2, 1]
  for position in 1..=10 { toggle_favorite(tab, position) }
  before = saved_files(tab)

  tab.visit("/?stone=14")
  tab.press("enter")
  fly_to_end(tab)
  tab.click("Keep this one")
  expect notice(tab) == full and saved_files(tab) == before
  open_shelf(tab)
  expect record_shown(tab) == "14 races finished, 3 wins, 24 eyes claimed"
  toggle_favorite(tab, 5)
  tab.click("Close")
  tab.click("Keep this one")
  open_shelf(tab)
  expect notice(tab) == "Kept on your shelf. Stone no. 9 went to make room."
  expect shelved_stones(tab) == [14, 13, 12, 11, 10, 8, 7, 6, 5, 4, 2, 1]
  expect record_shown(tab) == "14 races finished, 3 wins, 24 eyes claimed"

  remove_pebble(tab, 1)
  tab.click("Close")
  expect notice(tab) == "" and not tab.is_visible("Keep this one")
}

test "a waiting pebble can have a removed one's place, until another takes the workbench" {
  set_time_limit(5m)
  tab = open_game(address: "/?stone=42")
  fill_shelf(tab, favorites: 12)
  tab.press("enter")
  fly_to_end(tab)
  open_shelf(tab)
  remove_pebble(tab, 3)
  tab.press("escape")
  if each("keep", "take down") == "keep" {
    tab.click("Keep this one")
    wait(250ms)
    expect notice(tab) == "Kept on your shelf."
    expect saved_stones(tab) == [42, 12, 11, 9, 8, 7, 6, 5, 4, 3, 2, 1]
  } else {
    take_down(tab, 1)
    expect notice(tab) == "" and not tab.is_visible("Keep this one")
    expect saved_stones(tab) == [12, 11, 9, 8, 7, 6, 5, 4, 3, 2, 1]
  }
}

test "neither of two tabs undoes the other's race or favorite" {
  set_time_limit(10m)
  (first, second) = (open_game(address: "/?stone=5"), open_game(address: "/?stone=6"))
  second.press("enter")
  wait(1s)
  second.press("escape")
  first.press("enter")
  fly_to_end(first)
  open_shelf(first)
  toggle_favorite(first, 1)
  first.hide()
  second.click("Resume")
  fly_to_end(second)
  first.show()
  open_shelf(second)
  for tab in [first, second] {
    expect shelved_stones(tab) == [6, 5] and favorites(tab) == ["Stone no. 5"]
    expect record_shown(tab) == "2 races finished, 0 wins, 0 eyes claimed"
  }
}

test "a full shelf doesn't change a race, and what's saved is that race's rock to the last bit" {
  set_time_limit(5m)
  alone = tumbler.raced_to_workbench(42, _ => false)
  tab = open_game()
  fill_shelf(tab)
  helpers.shelve(tab, 0, 42, made: tour.eight_claims())
  take_down(tab, 1)
  tab.press_in("Race this one again", "enter")
  fly_to_end(tab)
  saved = saved_files(tab).max_by(file => pebble_file.label_in(file)?.serial else 0) else []
  expect pebble_file.contents_in(saved)
    == Contents { pebble: alone.pebble(), picture: alone.portrait() }
}

fn asks_at_reload(tab: BrowserTab) -> Bool {
  tab.reload()
  tab.browser_messages() == ["Leave site?"]
}

test "leaving asks first if, and only if, a pebble that could still be kept would be lost" {
  set_time_limit(10m)
  (favorite_count, button, is_at_risk) = each<(Int, Text?, Bool)>(
    (11, none, false),
    (12, none, true),
    (12, "Tumble another stone", false),
  )

  tab = open_game(address: "/?stone=42")
  fill_shelf(tab, favorites: favorite_count)
  tab.press("enter")
  fly_to_end(tab)
  if button is some(label) { tab.click(label) }
  expect asks_at_reload(tab) == is_at_risk
}

test "leaving asks first while a refused pebble waits, and not once it's been kept" {
  set_time_limit(5m)
  tab = open_game()
  tab.set_storage_full(true)
  tab.press("enter")
  fly_to_end(tab)
  expect notice(tab) == "This pebble wasn't kept. The browser wouldn't save it."
  if each("leave", "keep") == "leave" {
    expect asks_at_reload(tab)
    return
  }

  tab.set_storage_full(false)
  tab.click("Keep this one")
  wait(250ms)
  expect notice(tab) == "Kept on your shelf."
  wait(3s)
  expect not asks_at_reload(tab)
  open_shelf(tab)
  expect shelved_stones(tab) == [7]
  expect record_shown(tab) == "1 race finished, 0 wins, 0 eyes claimed"
}

test "a damaged pebble goes in its turn if its label can be read, and stays if it can't" {
  set_time_limit(5m)
  tab = open_game(address: "/?stone=13")
  for stone in 1..=12 { helpers.shelve(tab, stone - 1, stone) }
  files = saved_files(tab)
  tab.store_file("shelf/0", files[0][..3])
  tab.store_file("shelf/1", files[1][..1000])
  tab.press("enter")
  fly_to_end(tab)
  expect notice(tab) == "Kept on your shelf. Stone no. 2 went to make room."
  open_shelf(tab)
  expect tab.texts(css(".pebble"))
    == List.filled_by(11, at => "Stone no. {13 - at}") + ["Damaged Unknown stone"]
}
