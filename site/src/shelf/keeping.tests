import test_tabs { BrowserTab, becomes_true, css, wait }
import ../helpers { fill_shelf, fly_to_end, open_game, saved_files, saved_stones }

with test_tabs

fn notice(tab: BrowserTab) -> Text { tab.texts(css(".fate p")).join("") }

test "the pebble is kept as the lid opens, so a reload just then doesn't lose it" {
  set_time_limit(5m)
  tab = open_game(address: "/?stone=42")
  tab.resize(160, 100)
  tab.press("enter")
  expect becomes_true(190s, () => tab.is_visible("Every eye is claimed. Now for the polish…"))
  expect saved_stones(tab).is_empty()
  expect becomes_true(15s, () => tab.is_visible("The lid opens."))
  wait(250ms)
  tab.reload()
  expect saved_stones(tab) == [42]
}

test "while the browser refuses to save no pebble goes, and afterward the oldest does" {
  set_time_limit(5m)
  tab = open_game(address: "/?stone=42")
  fill_shelf(tab)
  before = saved_files(tab)
  tab.set_storage_full(true)
  tab.press("enter")
  fly_to_end(tab)
  tab.click("Keep this one")
  wait(1s)
  expect notice(tab) == "This pebble wasn't kept. The browser wouldn't save it."
  expect tab.is_visible("Stone no. 42, polished") and saved_files(tab) == before

  tab.set_storage_full(false)
  tab.double_click("Keep this one")
  wait(1s)
  expect notice(tab) == "Kept on your shelf. Stone no. 1 went to make room."
  expect saved_stones(tab) == [42, 12, 11, 10, 9, 8, 7, 6, 5, 4, 3, 2]
  expect not tab.is_visible("Keep this one")
}

test "two tabs whose lids open at the same moment both keep their pebbles" {
  set_time_limit(5m)
  tabs = [open_game(address: "/?stone=33"), open_game(address: "/?stone=33")]
  fill_shelf(tabs[0], favorites: 1)
  for tab in tabs { tab.resize(160, 100) }
  for tab in tabs { tab.press("enter") }
  wait(185s)
  expect saved_stones(tabs[0]) == [33, 33, 12, 11, 10, 9, 8, 7, 6, 5, 4, 1]
  expect tabs.map(notice).sorted()
    == [2, 3].map(went => "Kept on your shelf. Stone no. {went} went to make room.")
}
