#!/usr/bin/env python3
"""Keys that type other letters than they do on a US keyboard, which a page test can't press."""
from chromium import STEPPED_FRAMES, browser_and_site


def after_holding(browser, site, code, letter):
    """Holds a key for a second of flight on stone 7, which shows gold. Gives the buttons and the picture."""
    tab = browser.open(f"{site}/?stone=7", STEPPED_FRAMES)
    browser.resize(tab, 640, 480)
    browser.click(tab, "Start the tumbler")
    browser.run_async(tab, "while (document.querySelector('[role=timer]')?.textContent != '2:59') await step()")
    browser.key(tab, "keyDown", code, letter)
    picture = browser.run_async(tab, "for (let i = 0; i < 4; i++) await step(); return document.querySelector('canvas').toDataURL()")
    return browser.texts(tab, ".switches button"), picture


with browser_and_site() as (browser, site):
    buttons, straight_on = after_holding(browser, site, "KeyJ", "j")
    _, steered_right = after_holding(browser, site, "ArrowRight", "ArrowRight")
    assert buttons == ["Sound on", "Pause", "Hint3"] and steered_right != straight_on

    workman, picture = after_holding(browser, site, "KeyD", "h")
    assert workman == buttons and picture == steered_right, workman
    dvorak, picture = after_holding(browser, site, "KeyJ", "h")
    assert dvorak == ["Sound on", "Pause", "Hint2"] and picture != straight_on, dvorak
