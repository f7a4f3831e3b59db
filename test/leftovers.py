#!/usr/bin/env python3
"""No press or drag carries over to another pebble or race.

This is a script since each step of a page test brings a frame, which would use the press up.
"""
from chromium import STEPPED_FRAMES, Tab, new_browser, wait_until


def take_down():
    tab.click("Shelf")
    tab.click("Stone no. 42")


def finger(motion, x):
    points = [] if motion == "touchEnd" else [{"x": x, "y": 200}]
    tab.call("Input.dispatchTouchEvent", type=motion, touchPoints=points)


def mouse(motion, x):
    tab.mouse(motion, x, 200)


def key(motion, **more):
    tab.key(motion, "KeyA", "a", **more)


def nothing(*_):
    pass


# Each has what's done on the workbench, what goes on in each frame of the next scene, and its end.
DEEDS = {
    "Next eye": (lambda: tab.click("Next eye"), nothing, nothing),
    "a mouse's drag": (lambda: [mouse("mousePressed", 300), mouse("mouseMoved", 360), mouse("mouseReleased", 360)], nothing, nothing),
    "a held finger": (lambda: [finger("touchStart", 300), finger("touchMove", 340)], lambda frame: finger("touchMove", 350 + 8 * frame), lambda: finger("touchEnd", 0)),
    "a held key": (lambda: key("keyDown"), lambda _: key("keyDown", autoRepeat=True), lambda: key("keyUp")),
}

SCENES = {"pebble": take_down, "race": lambda: tab.click("Race this one again")}


def scene_after(begin_scene, do=nothing, go_on=nothing, end=nothing):
    """Gives the picture three seconds into the scene."""
    tab.call("Page.reload")
    wait_until(lambda: "Start the tumbler" in tab.texts("button"))
    take_down()
    tab.step(3)
    do()
    begin_scene()
    for frame in range(12):
        go_on(frame)
        tab.step()
    end()
    return tab.picture()


with new_browser() as browser:
    tab = Tab(browser, "/?stone=42", STEPPED_FRAMES)
    tab.click("Start the tumbler")
    tab.step_until(lambda: tab.texts(".results"))
    tab.resize(480, 320)
    first_eye = tab.texts(".eye-caption")
    tab.click("Next eye")
    take_down()
    tab.step(4)
    assert tab.texts(".eye-caption") == first_eye != [""], tab.texts(".eye-caption")

    carried = []
    for kind, begin_scene in SCENES.items():
        undisturbed = scene_after(begin_scene)
        carried += [f"{name} to a {kind}" for name, deed in DEEDS.items() if scene_after(begin_scene, *deed) != undisturbed]
    assert not carried, carried
