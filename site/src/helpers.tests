import test_tabs { BrowserTab, css, open_blank_tab, wait }

// Every frame is really painted, so a small window and a low frame rate keep the tests quick.
pub fn open_game(address: Str = "/?stone=7", has_touch: Bool = false) -> BrowserTab {
  tab = open_blank_tab()
  if has_touch { tab.add_touch_screen() }
  tab.resize(640, 480)
  tab.set_frame_rate(4)
  tab.visit(address)
  wait(1s)
  tab
}

// Starts a race, and waits for the camera to come down.
pub fn start_race(has_touch: Bool = false) -> BrowserTab {
  tab = open_game(has_touch: has_touch)
  if has_touch { tab.tap("Start the tumbler") } else { tab.press("enter") }
  wait(2s)
  tab
}

pub fn clock(tab: BrowserTab) -> Text { tab.texts(css("[role=timer]"))[0] }

pub fn is_diving(tab: BrowserTab) -> Bool {
  wait(250ms)
  tab.name_of(css("canvas")) == "Your grain diving into the agate"
}
