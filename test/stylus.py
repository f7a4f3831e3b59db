#!/usr/bin/env python3
"""A stylus works a tablet's race as a mouse would. A page test has no stylus."""
from chromium import new_browser
from flight import FlightTab


def stylus(motion, place):
    tab.mouse(motion, *place, pointerType="pen", clickCount=1)


def tap(label):
    place = tab.middle_of(label)
    stylus("mousePressed", place)

    # A real tablet sends this as well, and sends no click if the page cancels it.
    touch = "new TouchEvent('touchstart', { bubbles: true, cancelable: true })"
    assert tab.run(f"document.elementFromPoint(...{place}).dispatchEvent({touch})"), f"{label} would get no click"
    stylus("mouseReleased", place)
    tab.step()


with new_browser() as browser:
    tab = FlightTab(browser, screen=(1024, 768), has_touch=True)
    stylus("mousePressed", (600, 400))
    for _ in range(4):
        tab.step()
        assert tab.is_diving()
    stylus("mouseReleased", (600, 400))
    tab.step()
    assert not tab.is_diving()

    tap("Sound on")
    assert tab.switches()[0] == "Sound off", tab.switches()
    tap("Pause")
    assert tab.is_paused()
    tap("Resume")
    assert not tab.is_paused()
