#!/usr/bin/env python3
"""A race ends while the browser takes fifteen seconds to save anything.

However slow the save is, the page asks before it's left, and the verdict says where the pebble stands.
"""
import time
from chromium import browser_and_site
from workbench import *

with browser_and_site() as (browser, site):
    tab = browser.open(f"{site}/?stone=7", PAGE_SCRIPT)
    race_to_polish(browser, tab)
    browser.resize(tab, 640, 480)
    with stalled_storage(browser, site):
        open_lid(browser, tab)
        stall_ends = time.monotonic() + 15
        assert asks_at_reload(browser, tab), "it didn't ask as the lid opened"
        seconds, fate = await_verdict(browser, tab)
        assert 9.5 < seconds < 12 and fate == [NOT_YET], (seconds, fate)

        first_eye = browser.texts(tab, ".eye-caption")
        browser.click(tab, "Next eye")
        while browser.texts(tab, ".eye-caption") == first_eye:
            time.sleep(0.05)
        assert asks_at_reload(browser, tab), "it didn't ask at the verdict"
        time.sleep(max(stall_ends - time.monotonic(), 0))

    browser.wait_for(tab, ".fate p", KEPT)
    assert not asks_at_reload(browser, tab), "it asked though everything was saved"
    shown = shelf_and_record(browser, tab)
    assert shown == (["Stone no. 7"], "1 race finished"), shown
