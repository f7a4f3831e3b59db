#!/usr/bin/env python3
"""Two tabs of the built site save their pebbles at the very same moment.

Stet's page tests run one tab at a time, so they'd pass even if the shelf had no lock.
"""
import time
from chromium import Tab, new_browser, wait_until
from workbench import KEPT, NOT_YET

with new_browser() as browser:
    tabs = [Tab(browser, f"/?stone={number}") for number in (5, 6)]
    wait_until(lambda: "Shelf" in tabs[0].texts("button"))

    # Holding the shelf's lock makes both tabs wait, until they're let go together.
    tabs[0].run("navigator.locks.request('shelf/', () => new Promise(done => window.letGo = done))")
    for tab in tabs:
        tab.click("Start the tumbler")
    wait_until(lambda: all("Next eye" in tab.texts("button") for tab in tabs))
    time.sleep(1)
    assert all(tab.texts(".fate p") == [NOT_YET] for tab in tabs), "a tab saved without the lock"
    tabs[0].run("letGo()")

    wait_until(lambda: all(KEPT in tab.texts(".fate p") for tab in tabs))
    for tab in tabs:
        tab.click("Shelf")
        wait_until(lambda: "2 races finished" in tab.texts(".record li") and "Favorite" in tab.texts(".favorite"))
        stones = sorted(tab.texts(".pebble strong"))
        assert stones == ["Stone no. 5", "Stone no. 6"], stones
