#!/usr/bin/env python3
"""The player reloads just after the lid opens.

Stet's page tests finish each save before the next step, so they can't leave in the middle of one.
"""
from chromium import new_browser
from workbench import reload_after

with new_browser() as browser:
    reload_after(browser, 0.5)
