#!/usr/bin/env python3
"""The player reloads just after the lid opens.

Stet's page tests finish each save before the next step, so they can't leave in the middle of one.
"""
import time
from chromium import browser_and_site
from workbench import *

with browser_and_site() as (browser, site):
    tab = browser.open(f"{site}/?stone=7", PAGE_SCRIPT)
    race_to_polish(browser, tab)
    browser.resize(tab, 1280, 720)
    open_lid(browser, tab)
    time.sleep(0.5)
    if asks_at_reload(browser, tab):
        browser.wait_for(tab, ".fate p", KEPT)
        assert not asks_at_reload(browser, tab), "it asked though everything was saved"
    shown = shelf_and_record(browser, tab)
    assert shown == (["Stone no. 7"], "1 race finished"), shown
