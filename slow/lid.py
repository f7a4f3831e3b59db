#!/usr/bin/env python3
"""Ways to move on as the lid opens, with the end of each race in real time. It takes a few minutes.

    stet build && SITE=site/tmp/site slow/lid.py
"""
import pathlib, sys, time

sys.path.insert(0, str(pathlib.Path(__file__).parent.parent / "test"))
from chromium import browser_and_site
from workbench import *

FULL = "The shelf is full. Remove or unmark a pebble first."


def reload_after(browser, site, delay):
    tab = browser.open(f"{site}/?stone=7", PAGE_SCRIPT)
    race_to_polish(browser, tab)
    browser.resize(tab, 1280, 720)
    open_lid(browser, tab)
    time.sleep(delay)
    if asks_at_reload(browser, tab):
        seconds, fate = await_verdict(browser, tab)
        assert seconds < 3 and fate == [KEPT], (seconds, fate)
        assert not asks_at_reload(browser, tab), "it asked though everything was saved"
    shown = shelf_and_record(browser, tab)
    assert shown == (["Stone no. 7"], "1 race finished"), shown


def finish_on_slow_phone(browser, tab):
    race_to_polish(browser, tab)
    browser.resize(tab, 390, 844)
    browser.call("Emulation.setTouchEmulationEnabled", tab, enabled=True)
    browser.call("Emulation.setCPUThrottlingRate", tab, rate=4)
    open_lid(browser, tab)
    seconds, fate = await_verdict(browser, tab)
    target = browser.call("Target.getTargetInfo", tab)["targetInfo"]["targetId"]
    browser.call("Target.closeTarget", targetId=target)
    print(f"on the slow phone, the verdict took {seconds:.1f} s")
    assert seconds < 5, seconds
    return fate


def fill_with_favorites(browser, tab):
    """Marks the shelf's oldest pebble, and copies it to every place."""
    browser.click(tab, "Shelf")
    browser.wait_for(tab, ".favorite", "Favorite")
    browser.run(tab, "document.querySelector('.boards li:last-child .favorite').click()")
    wait_until(browser, tab, "document.querySelector('[aria-pressed=true]')")
    browser.click(tab, "Close")
    browser.run(tab, f"""(async () => {{ {OPEN_FILES}
      const first = await answer(files.get('shelf/0'));
      for (let at = 1; at < 12; at++) files.put({{ ...first, key: 'shelf/' + at }});
      files.transaction.oncomplete = () => window.isFull = true;
    }})()""")
    wait_until(browser, tab, "window.isFull")


def close_at_verdict(browser, site):
    fate = finish_on_slow_phone(browser, browser.open(f"{site}/?stone=7", PAGE_SCRIPT))
    assert fate == [KEPT], fate
    tab = browser.open(f"{site}/?stone=7", PAGE_SCRIPT)
    shown = shelf_and_record(browser, tab)
    assert shown == (["Stone no. 7"], "1 race finished"), shown

    fill_with_favorites(browser, tab)
    fate = finish_on_slow_phone(browser, tab)
    assert fate == [FULL, "Keep this one"], fate
    shown = shelf_and_record(browser, browser.open(site, PAGE_SCRIPT))
    assert shown == (["Stone no. 7"] * 12, "2 races finished"), shown


def finish_unanswered(browser, tab, button):
    race_to_polish(browser, tab, button)
    open_lid(browser, tab)
    seconds, fate = await_verdict(browser, tab)
    assert 9.5 < seconds < 12 and fate == [NOT_YET], (seconds, fate)


def move_on_before_answer(browser, site):
    tab = browser.open(f"{site}/?stone=7", PAGE_SCRIPT)
    browser.wait_for(tab, "button", "Shelf")
    with stalled_storage(browser, site):
        finish_unanswered(browser, tab, "Start the tumbler")
        finish_unanswered(browser, tab, "Race this one again")
        browser.click(tab, "Race this one again")
        assert asks_at_reload(browser, tab), "it didn't ask while two pebbles were waiting"
    while asks_at_reload(browser, tab):
        time.sleep(1)
    shown = shelf_and_record(browser, tab)
    assert shown == (["Stone no. 7"] * 2, "2 races finished"), shown

    # If the answer then turns out to be no, the player still hears it.
    fill_with_favorites(browser, tab)
    with stalled_storage(browser, site):
        finish_unanswered(browser, tab, "Start the tumbler")
        browser.click(tab, "Race this one again")
    wait_until(browser, tab, """document.body.textContent.includes("Stone no. 7 wasn't kept. The shelf is full.")""")
    assert not asks_at_reload(browser, tab), "it asked though nothing was left to save"


checks = [(reload_after, delay) for delay in (0, 0.1, 0.5, 1)] + [(close_at_verdict,), (move_on_before_answer,)]
for check, *details in checks:
    with browser_and_site() as (browser, site):
        check(browser, site, *details)
    print("passed:", check.__name__, *details)
