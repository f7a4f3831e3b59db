import test_tabs { BrowserTab, becomes_true, css, open_blank_tab, role, wait }
import vectors { vec2 }
import ./rules/claims { Claim }
import ./shelf/pebble_file
import ./show/show { Input }
import ./tumbler { Frame, Tumbler }

// Every frame is really painted, so a small window and a low frame rate keep the tests quick.
pub fn open_game(address: Str = "/?stone=7", has_touch: Bool = false) -> BrowserTab {
  tab = open_blank_tab()
  if has_touch { tab.add_touch_screen() }
  tab.resize(640, 480)
  tab.set_frame_rate(4)
  tab.visit(address)
  wait(1s)
  tab
}

// Starts a race, and waits for the camera to come down.
pub fn start_race(has_touch: Bool = false) -> BrowserTab {
  tab = open_game(has_touch: has_touch)
  if has_touch { tab.tap("Start the tumbler") } else { tab.press("enter") }
  wait(2s)
  tab
}

pub fn clock(tab: BrowserTab) -> Text { tab.texts(css("[role=timer]"))[0] }

// The stone's number, as the welcome, the pause or the results give it.
pub fn shown_number(tab: BrowserTab) -> Int {
  words = tab.texts(css(".kicker"))[0]
  words.cut(',').0.strip_prefix("Stone no. ")?.to_int() else panic("no stone is named")
}

pub fn has_dive_button(tab: BrowserTab) -> Bool { tab.is_visible(role(:button, "Dive")) }

pub fn is_diving(tab: BrowserTab) -> Bool {
  wait(250ms)
  tab.name_of(css("canvas")) == "Your grain diving into the agate"
}

// Whether the canvas has one of the frames from the first second or so of a scene on this stone.
pub fn shows_stone(tab: BrowserTab, number: Int, has_started: Bool = false) -> Bool {
  screen = vec2(640.0, 480.0)
  var machine = Tumbler(number)
  if has_started { machine.start() }
  for _ in 0..5 {
    _ = machine.advance(Input {}, 0.25, screen)
    if shows_frame(tab, machine.frame(screen, 1.0, [])) { return true }
  }

  false
}

fn shows_frame(tab: BrowserTab, frame: Frame) -> Bool {
  for x in 390..510 by 20 {
    (color, at) = (tab.color_at(css("canvas"), F64(x), 320.0), (320 * frame.width + x) * 4)
    if [u8(color.r), u8(color.g), u8(color.b)] != frame.pixels[at..at + 3] { return false }
  }

  true
}

// Flies the race that's about to start to its end, in a window that's small enough to be quick.
pub fn fly_to_end(tab: BrowserTab) {
  tab.resize(160, 100)
  expect becomes_true(190s, () => tab.is_visible("Next eye"))
  tab.resize(640, 480)
  wait(500ms)
}

// Puts a made-up pebble of this stone in a place on the shelf, as another tab would.
pub fn shelve(tab: BrowserTab, at: Int, stone: Int, is_favorite: Bool = false, made: [Claim] = []) {
  label = pebble_file.label_for(stone, is_favorite: is_favorite)
  tab.store_file("shelf/{at}", pebble_file.write(label, pebble_file.contents_with(made)))
}

// Stones 1 to 12, in that order, of which the first few are favorites.
pub fn fill_shelf(tab: BrowserTab, favorites: Int = 0) {
  for stone in 1..=12 {
    shelve(tab, stone * 5 % 12, stone, is_favorite: stone <= favorites)
  }
}

pub fn saved_files(tab: BrowserTab) -> List<List<u8>> {
  List.filled_by(12, at => tab.stored_file("shelf/{at}")?.body else [])
}

pub fn open_shelf(tab: BrowserTab) {
  tab.click("Shelf")
  wait(250ms)
}

// The stones that the open shelf shows.
pub fn shelved_stones(tab: BrowserTab) -> List<Int> {
  tab.texts(css(".pebble strong")).filter_map(words => words.strip_prefix("Stone no. ")?.to_int())
}

pub fn record_shown(tab: BrowserTab) -> Text { tab.texts(css(".record li")).join(", ") }

// A part of the pebble that's in this position on the open shelf, counting from 1.
pub fn on_shelf(position: Int, part: Str) -> Text { css(".boards li:nth-child({position}) {part}") }

pub fn toggle_favorite(tab: BrowserTab, position: Int) {
  tab.click(on_shelf(position, ".favorite"))
  wait(250ms)
}

pub fn favorites(tab: BrowserTab) -> List<Text> {
  tab.texts(css(".boards li:has([aria-pressed=true]) strong"))
}

pub fn remove_pebble(tab: BrowserTab, position: Int) {
  tab.click(on_shelf(position, ".remove"))
  tab.click("Remove it")
  wait(250ms)
}

pub fn take_down(tab: BrowserTab, position: Int) {
  open_shelf(tab)
  tab.click(on_shelf(position, ".pebble"))
  wait(1s)
}

pub fn caption_shown(tab: BrowserTab) -> Text { tab.texts(css(".eye-caption")).join("") }

// The stones that the browser has saved, newest first.
pub fn saved_stones(tab: BrowserTab) -> List<Int> {
  labels = saved_files(tab).filter_map(file => pebble_file.label_in(file))
  labels.sorted_by(label => -label.serial).map(label => Int(label.stone))
}
