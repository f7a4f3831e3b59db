#!/usr/bin/env python3
"""A race ends while the browser takes fifteen seconds to save anything.

However slow the save is, the page asks before it's left, and the verdict says where the pebble stands.
"""
import time
from chromium import new_browser, wait_until
from workbench import KEPT, NOT_YET, RaceTab, stalled_storage

with new_browser() as browser:
    tab = RaceTab(browser)
    tab.race_to_polish()
    tab.resize(640, 480)
    with stalled_storage(browser):
        tab.open_lid()
        stall_ends = time.monotonic() + 15
        assert tab.asks_at_reload(), "it didn't ask as the lid opened"
        seconds, fate = tab.await_verdict()
        assert 9.5 < seconds < 12 and fate == [NOT_YET], (seconds, fate)

        first_eye = tab.texts(".eye-caption")
        tab.click("Next eye")
        wait_until(lambda: tab.texts(".eye-caption") != first_eye)
        assert tab.asks_at_reload(), "it didn't ask at the verdict"
        wait_until(lambda: time.monotonic() >= stall_ends)

    wait_until(lambda: KEPT in tab.fate())
    assert not tab.asks_at_reload(), "it asked though everything was saved"
    shown = tab.shelf_and_record()
    assert shown == (["Stone no. 7"], "1 race finished"), shown
