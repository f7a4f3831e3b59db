#!/usr/bin/env python3
"""Keys that type other letters than they do on a US keyboard, which a page test can't press."""
from chromium import STEPPED_FRAMES, Tab, new_browser


def after_holding(browser, code, letter):
    """Holds a key for a second of flight on stone 7, which shows gold. Gives the buttons and the picture."""
    tab = Tab(browser, "/?stone=7", STEPPED_FRAMES)
    tab.resize(640, 480)
    tab.click("Start the tumbler")
    tab.step_until(lambda: tab.texts("[role=timer]") == ["2:59"])
    tab.key("keyDown", code, letter)
    tab.step(4)
    return tab.texts(".switches button"), tab.picture()


with new_browser() as browser:
    buttons, straight_on = after_holding(browser, "KeyJ", "j")
    _, steered_right = after_holding(browser, "ArrowRight", "ArrowRight")
    assert buttons == ["Sound on", "Pause", "Hint3"] and steered_right != straight_on

    workman, picture = after_holding(browser, "KeyD", "h")
    assert workman == buttons and picture == steered_right, workman
    dvorak, picture = after_holding(browser, "KeyJ", "h")
    assert dvorak == ["Sound on", "Pause", "Hint2"] and picture != straight_on, dvorak
