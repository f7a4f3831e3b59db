#!/usr/bin/env python3
"""Keys that type other letters than they do on a US keyboard, which a page test can't press."""
from chromium import new_browser
from flight import FlightTab


def after_holding(browser, code, letter):
    """Holds a key for a second of flight. Gives the buttons and the picture."""
    tab = FlightTab(browser, clock="2:59")
    tab.key("keyDown", code, letter)
    tab.step(4)
    return tab.switches(), tab.picture()


with new_browser() as browser:
    buttons, straight_on = after_holding(browser, "KeyJ", "j")
    _, steered_right = after_holding(browser, "ArrowRight", "ArrowRight")
    assert buttons == ["Sound on", "Pause", "Hint3"] and steered_right != straight_on

    workman, picture = after_holding(browser, "KeyD", "h")
    assert workman == buttons and picture == steered_right, workman
    dvorak, picture = after_holding(browser, "KeyJ", "h")
    assert dvorak == ["Sound on", "Pause", "Hint2"] and picture != straight_on, dvorak

    tab = FlightTab(browser)
    for code, russian in [("KeyH", "р"), ("KeyM", "ь")]:
        tab.press(code, russian)
        assert tab.switches() == ["Sound on", "Pause", "Hint3"], tab.switches()

    # This is where AZERTY has its M.
    tab.press("Semicolon", "m")
    assert tab.switches() == ["Sound off", "Pause", "Hint3"], tab.switches()
