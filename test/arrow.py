#!/usr/bin/env python3
"""No advice or notice covers any of the arrow, in any frame.

The grain is flown about at random with three claims announced, on a new size of screen each frame.
This is a script since a page test reads the canvas one pixel at a time.
"""
import random
from chromium import STEPPED_FRAMES, Tab, new_browser

SCREENS = [(320, 568), (568, 320), (375, 667), (667, 375), (320, 701), (568, 481), (600, 600), (1000, 320), (1024, 768)]

PAGE_SCRIPT = STEPPED_FRAMES + """{
  // A notice never times out.
  const realTimeout = window.setTimeout.bind(window);
  window.setTimeout = (callback, time, ...rest) => time > 1000 ? 0 : realTimeout(callback, time, ...rest);

  // Gives what covers the arrow's gold or its dark edge, or null if there's no arrow.
  window.covers = () => {
    const { width, height, data } = document.querySelector('canvas').getContext('2d').getImageData(0, 0, innerWidth, innerHeight);
    const gold = [], pixels = new Uint32Array(data.buffer);
    for (let at = 0; at < pixels.length; at++) if (pixels[at] == 0xff33c9ff) gold.push([at % width, Math.floor(at / width)]);
    if (gold.length < 50) return null;
    const isUnder = box => gold.some(([x, y]) => box.left - 3 < x && x < box.right + 2 && box.top - 3 < y && y < box.bottom + 2);
    const isCutOff = gold.some(([x, y]) => Math.min(x, y, width - 1 - x, height - 1 - y) < 3);
    const over = [...document.querySelectorAll('.advice span, .toast, .tally, .dashboard button')];
    return over.filter(it => isUnder(it.getBoundingClientRect())).map(it => it.textContent).concat(isCutOff ? ['the edge'] : []);
  };
}"""


def arrow_frames(browser, stone, font_size):
    """Yields the screen, and what covers the arrow, for each frame that has one."""
    tab = Tab(browser, f"/?stone={stone}", PAGE_SCRIPT)
    tab.add_touch_screen()
    tab.click("Start the tumbler")
    tab.run(f"document.documentElement.style.fontSize = '{font_size}px'")
    tab.step_until(lambda: tab.texts(".hint"))
    for hint in range(3):
        # The first is asked for while the camera is still coming down.
        if hint == 1:
            tab.resize(160, 100)
            tab.step_until(lambda: len(tab.texts(".toast[data-kind=info]")) >= 3)
        tab.key("keyDown", "KeyH", "h")
        for _ in range(27):
            screen, code = random.choice(SCREENS), random.choice(["KeyW", "KeyA", "KeyS", "KeyD"])
            tab.resize(*screen)
            tab.key("keyDown", code, code[-1])
            covers = tab.run_async("await step(); return covers()")
            tab.key("keyUp", code, code[-1])
            if covers is not None:
                yield screen, covers


random.seed(1)
with new_browser() as browser:
    frames = [frame for race in [(7, 16), (2, 16), (3, 20)] for frame in arrow_frames(browser, *race)]
covered = [frame for frame in frames if frame[1]]
assert len(frames) >= 100, f"only {len(frames)} frames had an arrow"
assert not covered, f"the arrow was covered in {len(covered)} of {len(frames)} frames, as in {covered[:3]}"
