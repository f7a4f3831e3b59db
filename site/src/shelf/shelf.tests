import json
import test_tabs { BoundingBox, BrowserTab, TestColor, css, wait }
import ../helpers {
  caption_shown, clock, fill_shelf, favorites, remove_pebble, toggle_favorite, fly_to_end, on_shelf,
  open_game, open_shelf, record_shown, saved_files, shelve, shelved_stones, shows_stone, take_down,
}
import ../layout { are_clear_of, screens_that_fail }
import ../show/tour
import ./outcomes { Outcome }

with test_tabs

const how_to_fill = "The shelf is empty. Finish a race, win or lose, and its pebble is kept here."

test "an empty shelf says how to fill it, and an unfinished race leaves nothing" {
  set_time_limit(3m)
  tab = open_game(address: "/?stone=42")
  open_shelf(tab)
  expect tab.is_visible(how_to_fill) and tab.address() == "/?stone=42"
  expect record_shown(tab) == "0 races finished, 0 wins, 0 eyes claimed"
  tab.press("escape")
  expect not tab.is_visible(how_to_fill) and tab.is_visible("Stone no. 42")
  expect tab.is_focused("Shelf")

  tab.click("Start the tumbler")
  tab.resize(160, 100)
  wait(1m)
  tab.resize(640, 480)
  tab.reload()
  open_shelf(tab)
  expect tab.is_visible(how_to_fill)
  expect record_shown(tab) == "0 races finished, 0 wins, 0 eyes claimed"
}

// The caption and the colors across the pebble, at each of its eyes.
fn look_at_each_eye(tab: BrowserTab) -> List<(Text, List<TestColor>)> {
  var looks = List<(Text, List<TestColor>)>()
  for _ in 0..9 {
    colors = List.filled_by(
      16,
      i => tab.color_at(css("main > canvas"), 370.0 + 12.0 * F64(i), 120.0 + 16.0 * F64(i)),
    )
    looks.push((caption_shown(tab), colors))
    tab.click("Next eye")
    wait(1500ms)
  }

  looks
}

test "a pebble that's taken down is as it was, however often, and racing again leaves it shelved" {
  set_time_limit(10m)
  tab = open_game(address: "/?stone=42")
  tab.resize(160, 100)
  tab.press("enter")
  for _ in 0..5 {
    wait(5s)
    tab.key_down("space")
    wait(5s)
    tab.key_up("space")
  }

  fly_to_end(tab)
  expect tab.is_visible("Kept on your shelf.")
  (scores, looks, files) =
    (tab.texts(css(".scoreboard li")), look_at_each_eye(tab), saved_files(tab))
  expect Set.of(looks.map(look => look.0)).size == 9 and looks[0].1 != looks[1].1

  tab.visit("/?stone=7")
  take_down(tab, 1)
  expect tab.address() == "/?stone=42" and tab.texts(css(".scoreboard li")) == scores
  expect look_at_each_eye(tab) == looks
  for _ in 0..2 { take_down(tab, 1) }
  expect saved_files(tab) == files
  open_shelf(tab)
  mine = scores.filter_map(row => row.strip_prefix("You ")?.to_int())[0]
  expect record_shown(tab) == "1 race finished, 0 wins, {mine.with_noun("eye", "eyes")} claimed"
  tab.click("Close")

  tab.click("Race this one again")
  wait(1s)
  expect clock(tab) == "3:00" and tab.is_visible("9 eyes left")
  expect shows_stone(tab, 42, has_started: true)
  fly_to_end(tab)
  second = look_at_each_eye(tab)
  expect second != looks
  open_shelf(tab)
  expect shelved_stones(tab) == [42, 42] and tab.has_text(on_shelf(1, ".tag"), "Mar 1, 2027")
  tab.click("Close")
  take_down(tab, 2)
  expect look_at_each_eye(tab) == looks
  take_down(tab, 1)
  expect caption_shown(tab) == second[0].0
}

test "each pebble has its picture, stone, date, verdict and my eyes, and the newest is first" {
  tab = open_game()
  shelve(tab, 0, 20, made: tour.eight_claims())
  shelve(tab, 5, 30, made: tour.eight_claims()[..2])
  shelve(tab, 7, 10)
  open_shelf(tab)
  expect shelved_stones(tab) == [30, 20, 10]
  expect tab.texts(css(".tag p")).chunks(3).map(lines => lines.join("; ")) == [
    "Feb 14, 2027; Emery and Flint tie; You found 0 eyes",
    "Feb 14, 2027; You win!; You found 3 eyes",
    "Feb 14, 2027; The agate keeps its eyes; You found 0 eyes",
  ]

  expect tab.color_at(on_shelf(1, "canvas"), 40.0, 40.0).a == 200
}

test "the captions go from my earliest eye, by the unclaimed one and the first, back to mine" {
  set_time_limit(2m)
  tab = open_game()
  shelve(tab, 0, 20, made: tour.eight_claims())
  take_down(tab, 1)
  expect look_at_each_eye(tab).map(look => look.0) == [
    "You found this one at 2:10",
    "Garnet found this one at 1:59",
    "You found this one at 1:30",
    "Flint found this one at 1:01",
    "Emery found this one at 1:00",
    "You found this one at 0:05",
    "Nobody found this one",
    "Flint found this one at 2:47",
    "Emery found this one at 2:31",
  ]

  expect caption_shown(tab) == "You found this one at 2:10"

  // The arrows scroll an open shelf, and leave the pebble behind it alone.
  open_shelf(tab)
  tab.key_down("down")
  wait(500ms)
  tab.press("escape")
  wait(500ms)
  expect caption_shown(tab) == "You found this one at 2:10"
}

test "a pebble is only removed once that's confirmed, and its race stays in the record" {
  set_time_limit(2m)
  tab = open_game()
  for at, (has_won, eyes) in [(true, 4), (true, 3), (false, 0)] {
    shelve(tab, at, at + 1)
    tab.store_file("races/race {at + 1}", json.encode(Outcome { has_won, eyes }))
  }

  open_shelf(tab)
  tab.click("Remove stone no. 3")
  if each(true, false) { tab.click("Leave it") } else { tab.press("escape") }
  expect shelved_stones(tab) == [3, 2, 1]
  remove_pebble(tab, 1)
  expect shelved_stones(tab) == [2, 1]
  tab.reload()
  open_shelf(tab)
  expect shelved_stones(tab) == [2, 1]
  expect record_shown(tab) == "3 races finished, 2 wins, 7 eyes claimed"
}

test "a removal spares a pebble that another tab has put in that place meanwhile" {
  tab = open_game()
  shelve(tab, 0, 1)
  open_shelf(tab)
  tab.click("Remove stone no. 1")
  shelve(tab, 0, 2)
  tab.click("Remove it")
  wait(250ms)
  expect shelved_stones(tab) == [2]
}

test "a mark that the browser refuses isn't shown as made" {
  tab = open_game()
  shelve(tab, 0, 1)
  open_shelf(tab)
  tab.set_storage_full(true)
  toggle_favorite(tab, 1)
  expect favorites(tab).is_empty() and tab.is_visible("The browser wouldn't save that change.")
  tab.set_storage_full(false)
  toggle_favorite(tab, 1)
  expect favorites(tab) == ["Stone no. 1"] and not tab.is_visible(css(".shelf [role=alert]"))
}

test "a damaged pebble is shown as damaged and can be removed, and the others still open" {
  set_time_limit(2m)
  tab = open_game()
  for stone in 1..=4 { shelve(tab, stone, stone) }
  files = saved_files(tab)
  tab.store_file("shelf/2", files[2][..1000])
  tab.store_file("shelf/4", each("", "not a pebble").bytes)
  open_shelf(tab)
  expect tab.texts(css(".pebble"))
    == ["Stone no. 3", "Damaged Stone no. 2", "Stone no. 1", "Damaged Unknown stone"]
  tab.click(on_shelf(3, ".pebble"))
  wait(1s)
  expect tab.is_visible("Stone no. 1, polished")
  open_shelf(tab)
  remove_pebble(tab, 4)
  remove_pebble(tab, 2)
  expect tab.texts(css(".pebble")) == ["Stone no. 3", "Stone no. 1"]
}

test "the shelf and the workbench can be worked by the keys alone" {
  set_time_limit(2m)
  tab = open_game()
  for stone in 1..=2 { shelve(tab, stone, stone, made: tour.eight_claims()) }
  for key in ["tab", "tab", "enter", "tab", "tab", "space", "tab", "enter"] {
    tab.press(key)
    wait(250ms)
  }

  expect favorites(tab) == ["Stone no. 2"] and tab.is_focused("Leave it")
  for key in ["tab", "enter", "tab", "enter"] {
    tab.press(key)
    wait(500ms)
  }

  expect tab.is_visible("Stone no. 1, polished") and saved_files(tab)[2].is_empty()
  for _ in 0..2 {
    if not tab.is_focused("Next eye") { tab.press("tab") }
  }

  tab.press("space")
  wait(250ms)
  expect caption_shown(tab) == "Garnet found this one at 1:59"
}

test "on a small phone, either way up, a finger alone can work a full shelf and the workbench" {
  set_time_limit(3m)
  (width, height) = each((320, 568), (568, 320))
  tab = open_game(has_touch: true)
  fill_shelf(tab)
  tab.resize(width, height)
  tab.tap("Shelf")
  wait(250ms)
  expect not tab.overflows_horizontally(css(".shelf, .boards, .tag"))
  for target in ["Favorite, stone no. 1", "Remove stone no. 2", "Remove it"] {
    tab.tap(target)
    wait(250ms)
  }

  expect favorites(tab) == ["Stone no. 1"] and shelved_stones(tab).size == 11
  for target in ["Close", "Shelf", "Stone no. 3", "Next eye"] {
    tab.tap(target)
    wait(750ms)
  }

  expect caption_shown(tab) == "Nobody found this one" and tab.address() == "/?stone=3"
  tab.tap("Race this one again")
  wait(1s)
  expect clock(tab) == "3:00"
}

// Stet's look draws a ring of 2 pixels, 2 pixels out from a button.
fn with_focus_ring(box: BoundingBox) -> BoundingBox {
  BoundingBox { x: box.x - 4.0, y: box.y - 4.0, width: box.width + 8.0, height: box.height + 8.0 }
}

test "on a small phone, the focus ring of Close is clear of the record" {
  tab = open_game()
  tab.resize(320, 568)
  tab.press_in("Shelf", "enter")
  ring = with_focus_ring(tab.bounding_box("Close"))
  expect tab.is_focused("Close")
  expect are_clear_of([ring], tab.bounding_boxes(css(".record li")))
}

test "on any screen, no button of the shelf has words within its focus ring" {
  set_time_limit(3m)
  tab = open_game()
  shelve(tab, 0, 1)
  open_shelf(tab)
  crowded = screens_that_fail(tab, _ => {
    rings = tab.bounding_boxes(css(".shelf button")).map(with_focus_ring)
    are_clear_of(rings, tab.bounding_boxes(css(".shelf h2, .record li, .shelf p")))
  })

  expect crowded == []
}
