#!/usr/bin/env python3
"""A phone is turned during a pause, which wipes the canvas while the race stands still.

This is a script since a page test reads the canvas one pixel at a time.
"""
from chromium import new_browser
from flight import FlightTab

UPRIGHT, SIDEWAYS = (390, 844), (844, 390)

# A canvas that's been wiped is black, and nothing that's drawn is.
FILLS_SCREEN = """{
  const canvas = document.querySelector('canvas'), box = canvas.getBoundingClientRect();
  const pixels = new Uint32Array(canvas.getContext('2d').getImageData(0, 0, innerWidth, innerHeight).data.buffer);
  `${[box.x, box.y, box.width, box.height]}` == `${[0, 0, innerWidth, innerHeight]}` && pixels.every(pixel => pixel << 8)
}"""


def turn(screen):
    tab.resize(*screen)
    tab.step(8)
    assert tab.is_paused() and tab.clock() == ["2:58"], tab.clock()
    assert tab.run(FILLS_SCREEN), f"the picture doesn't fill {screen}"


with new_browser() as browser:
    sideways_all_along = FlightTab(browser, screen=SIDEWAYS, has_touch=True).picture()
    tab = FlightTab(browser, screen=UPRIGHT, has_touch=True)
    tab.click("Pause")
    before = tab.picture()
    turn(SIDEWAYS)
    assert tab.picture() == sideways_all_along, "it isn't the picture of that moment"
    turn(UPRIGHT)
    assert tab.picture() == before, "the picture has changed"
