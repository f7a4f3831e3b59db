#!/usr/bin/env python3
"""Two tabs of the built site save their pebbles at the very same moment.

Stet's page tests run one tab at a time, so they'd pass even if the shelf had no lock.
"""
import time
from chromium import browser_and_site
from workbench import NOT_YET


def check(browser, site):
    tabs = [browser.open(f"{site}/?stone={number}") for number in (5, 6)]
    browser.wait_for(tabs[0], "button", "Shelf")

    # Holding the shelf's lock makes both tabs wait, until they're let go together.
    browser.run(tabs[0], "navigator.locks.request('shelf/', () => new Promise(done => window.letGo = done))")
    for tab in tabs:
        browser.click(tab, "Start the tumbler")
    for tab in tabs:
        browser.wait_for(tab, "button", "Next eye")
    time.sleep(1)
    assert all(browser.texts(tab, ".fate p") == [NOT_YET] for tab in tabs), "a tab saved without the lock"
    browser.run(tabs[0], "letGo()")

    for tab in tabs:
        browser.wait_for(tab, ".fate p", "Kept on your shelf.")
    for tab in tabs:
        browser.click(tab, "Shelf")
        browser.wait_for(tab, ".record li", "2 races finished")
        browser.wait_for(tab, ".favorite", "Favorite")
        stones = sorted(browser.texts(tab, ".pebble strong"))
        assert stones == ["Stone no. 5", "Stone no. 6"], stones


with browser_and_site() as (browser, site):
    check(browser, site)
