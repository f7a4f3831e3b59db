#!/usr/bin/env python3
"""The right mouse button does nothing to a race, and a key with Alt, Ctrl or Meta is left to the browser.

A page test can't hold that button, or tell whether the page kept a key from the browser.
"""
from chromium import new_browser
from flight import FlightTab

MODIFIERS = {"Alt": 1, "Ctrl": 2, "Meta": 4}


def after_frame():
    tab.step()
    return tab.is_diving(), tab.switches()[-1]


def after_key(code, letter, modifiers=0):
    """Gives what a frame shows while the key is held, and whether it was left to the browser."""
    tab.key("keyDown", code, letter, modifiers=modifiers)
    shown = after_frame()
    tab.key("keyUp", code, letter, modifiers=modifiers)
    return *shown, tab.run("!latestKey.defaultPrevented")


with new_browser() as browser:
    tab = FlightTab(browser)
    tab.run("addEventListener('keydown', event => window.latestKey = event, true)")
    for place in [tab.middle_of("Hint3"), (400, 300)]:
        tab.mouse("mousePressed", *place, button="right", clickCount=1)
        assert after_frame() == (False, "Hint3"), place
        tab.mouse("mouseReleased", *place, button="right", clickCount=1)

    for name, modifier in MODIFIERS.items():
        for key in [("Space", " "), ("KeyH", "h")]:
            assert after_key(*key, modifier) == (False, "Hint3", True), (name, key)

    assert after_key("Space", " ") == (True, "Hint3", False)
    assert after_key("KeyH", "h") == (False, "Hint2", False)
