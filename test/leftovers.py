#!/usr/bin/env python3
"""No press or drag carries over to another pebble or race.

This is a script since each step of a page test brings a frame, which would use the press up.
"""
from chromium import STEPPED_FRAMES, browser_and_site


def steps(count):
    browser.run_async(tab, f"for (let i = 0; i < {count}; i++) await step()")


def take_down():
    browser.click(tab, "Shelf")
    browser.click(tab, "Stone no. 42")


def finger(motion, x):
    points = [] if motion == "touchEnd" else [{"x": x, "y": 200}]
    browser.call("Input.dispatchTouchEvent", tab, type=motion, touchPoints=points)


def mouse(motion, x):
    browser.call("Input.dispatchMouseEvent", tab, type=motion, x=x, y=200, button="left")


def key(motion, **more):
    browser.call("Input.dispatchKeyEvent", tab, type=motion, code="KeyA", key="a", **more)


def nothing(*_):
    pass


# Each has what's done on the workbench, what goes on in each frame of the next round, and its end.
DEEDS = {
    "Next eye": (lambda: browser.click(tab, "Next eye"), nothing, nothing),
    "a mouse's drag": (lambda: [mouse("mousePressed", 300), mouse("mouseMoved", 360), mouse("mouseReleased", 360)], nothing, nothing),
    "a held finger": (lambda: [finger("touchStart", 300), finger("touchMove", 340)], lambda frame: finger("touchMove", 350 + 8 * frame), lambda: finger("touchEnd", 0)),
    "a held key": (lambda: key("keyDown"), lambda _: key("keyDown", autoRepeat=True), lambda: key("keyUp")),
}

ROUNDS = {"pebble": take_down, "race": lambda: browser.click(tab, "Race this one again")}


def round_after(begin_round, do=nothing, go_on=nothing, end=nothing):
    """Gives the picture three seconds into the round."""
    browser.call("Page.reload", tab)
    browser.wait_for(tab, "button", "Start the tumbler")
    take_down()
    steps(3)
    do()
    begin_round()
    for frame in range(12):
        go_on(frame)
        steps(1)
    end()
    return browser.run(tab, "document.querySelector('canvas').toDataURL()")


with browser_and_site() as (browser, site):
    tab = browser.open(f"{site}/?stone=42", STEPPED_FRAMES)
    browser.click(tab, "Start the tumbler")
    browser.run_async(tab, "while (!document.querySelector('.results')) await step()")
    browser.resize(tab, 480, 320)
    first_eye = browser.texts(tab, ".eye-caption")
    browser.click(tab, "Next eye")
    take_down()
    steps(4)
    assert browser.texts(tab, ".eye-caption") == first_eye != [""], browser.texts(tab, ".eye-caption")

    carried = []
    for kind, begin_round in ROUNDS.items():
        undisturbed = round_after(begin_round)
        carried += [f"{name} to a {kind}" for name, deed in DEEDS.items() if round_after(begin_round, *deed) != undisturbed]
    assert not carried, carried
