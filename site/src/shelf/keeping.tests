import test_tabs { BrowserTab, becomes_true, css, wait }
import ../helpers {
  fill_shelf, fly_to_end, open_game, open_shelf, record_shown, saved_files, saved_stones,
}

with test_tabs

fn notice(tab: BrowserTab) -> Text { tab.texts(css(".fate p")).join("") }

test "the pebble is kept as the lid opens, so a reload just then doesn't lose it" {
  set_time_limit(5m)
  tab = open_game(address: "/?stone=42")
  tab.resize(160, 100)
  tab.press("enter")
  expect becomes_true(190s, () => tab.is_visible("Every eye is claimed. Now for the polish…"))
  expect saved_stones(tab).is_empty()
  expect becomes_true(15s, () => tab.is_visible("The lid opens."))
  wait(250ms)
  tab.reload()
  expect saved_stones(tab) == [42]
  tab.resize(640, 480)
  open_shelf(tab)
  expect record_shown(tab) == "1 race finished, 0 wins, 0 eyes claimed"
}

test "while the browser refuses to save no pebble goes, and afterward the oldest does" {
  set_time_limit(5m)
  tab = open_game(address: "/?stone=42")
  fill_shelf(tab)
  before = saved_files(tab)
  tab.set_storage_full(true)
  tab.press("enter")
  fly_to_end(tab)
  tab.click("Keep this one")
  wait(1s)
  expect notice(tab) == "This pebble wasn't kept. The browser wouldn't save it."
  expect tab.is_visible("Stone no. 42, polished") and saved_files(tab) == before

  tab.set_storage_full(false)
  tab.double_click("Keep this one")
  wait(1s)
  expect notice(tab) == "Kept on your shelf. Stone no. 1 went to make room."
  expect saved_stones(tab) == [42, 12, 11, 10, 9, 8, 7, 6, 5, 4, 3, 2]
  expect not tab.is_visible("Keep this one")
  tab.reload()
  open_shelf(tab)
  expect record_shown(tab) == "1 race finished, 0 wins, 0 eyes claimed"
}

test "races that the browser refused still count once it saves again, though their pebbles are gone" {
  set_time_limit(5m)
  tab = open_game(address: "/?stone=42")
  tab.set_storage_full(true)
  for button in ["Start the tumbler", "Race this one again"] {
    tab.click(button)
    wait(1s)
    expect not tab.is_visible("Keep this one")
    fly_to_end(tab)
    expect tab.is_visible("Keep this one")
  }

  tab.click("Tumble another stone")
  tab.set_storage_full(false)
  wait(3s)
  tab.reload()
  open_shelf(tab)
  expect record_shown(tab) == "2 races finished, 0 wins, 0 eyes claimed"
  expect saved_stones(tab).is_empty()
}

test "two tabs whose lids open at the same moment both keep their pebbles" {
  set_time_limit(5m)
  tabs = [open_game(address: "/?stone=33"), open_game(address: "/?stone=33")]
  fill_shelf(tabs[0], favorites: 1)
  for tab in tabs { tab.resize(160, 100) }
  for tab in tabs { tab.press("enter") }
  wait(185s)
  expect saved_stones(tabs[0]) == [33, 33, 12, 11, 10, 9, 8, 7, 6, 5, 4, 1]
  expect tabs.map(notice).sorted()
    == [2, 3].map(went => "Kept on your shelf. Stone no. {went} went to make room.")
}
