#!/usr/bin/env python3
"""Ways to move on as the lid opens, with the end of each race in real time. It takes a few minutes.

    stet build && SITE=site/tmp/site slow/lid.py
"""
import pathlib, sys

sys.path.insert(0, str(pathlib.Path(__file__).parent.parent / "test"))
from chromium import new_browser, wait_until
from workbench import KEPT, NOT_YET, OPEN_FILES, RaceTab, reload_after, stalled_storage

FULL = "The shelf is full. Remove or unmark a pebble first."


def reload_as_lid_opens(browser, delay):
    """Unlike test/leaving.py, this has the machine to itself, so it can time the verdict too."""
    if verdict := reload_after(browser, delay):
        seconds, fate = verdict
        assert seconds < 3 and fate == [KEPT], verdict


def finish_on_slow_phone(tab):
    tab.race_to_polish()
    tab.resize(390, 844)
    tab.add_touch_screen()
    tab.call("Emulation.setCPUThrottlingRate", rate=4)
    tab.open_lid()
    seconds, fate = tab.await_verdict()
    tab.close()
    print(f"on the slow phone, the verdict took {seconds:.1f} s")
    assert seconds < 5, seconds
    return fate


def fill_with_favorites(tab):
    """Marks the shelf's oldest pebble, and copies it to every place."""
    tab.click("Shelf")
    wait_until(lambda: "Favorite" in tab.texts(".favorite"))
    tab.run("document.querySelector('.boards li:last-child .favorite').click()")
    wait_until(lambda: tab.texts("[aria-pressed=true]"))
    tab.click("Close")
    tab.run(f"""(async () => {{ {OPEN_FILES}
      const first = await answer(files.get('shelf/0'));
      for (let at = 1; at < 12; at++) files.put({{ ...first, key: 'shelf/' + at }});
      files.transaction.oncomplete = () => window.isFull = true;
    }})()""")
    wait_until(lambda: tab.run("window.isFull"))


def close_at_verdict(browser):
    fate = finish_on_slow_phone(RaceTab(browser))
    assert fate == [KEPT], fate
    tab = RaceTab(browser)
    shown = tab.shelf_and_record()
    assert shown == (["Stone no. 7"], "1 race finished"), shown

    fill_with_favorites(tab)
    fate = finish_on_slow_phone(tab)
    assert fate == [FULL, "Keep this one"], fate
    shown = RaceTab(browser).shelf_and_record()
    assert shown == (["Stone no. 7"] * 12, "2 races finished"), shown


def finish_unanswered(tab, button):
    tab.race_to_polish(button)
    tab.open_lid()
    seconds, fate = tab.await_verdict()
    assert 9.5 < seconds < 12 and fate == [NOT_YET], (seconds, fate)


def move_on_before_answer(browser):
    tab = RaceTab(browser)
    wait_until(lambda: "Shelf" in tab.texts("button"))
    with stalled_storage(browser):
        finish_unanswered(tab, "Start the tumbler")
        finish_unanswered(tab, "Race this one again")
        tab.click("Race this one again")
        assert tab.asks_at_reload(), "it didn't ask while two pebbles were waiting"
    wait_until(lambda: not tab.asks_at_reload())
    shown = tab.shelf_and_record()
    assert shown == (["Stone no. 7"] * 2, "2 races finished"), shown

    # If the answer then turns out to be no, the player still hears it.
    fill_with_favorites(tab)
    with stalled_storage(browser):
        finish_unanswered(tab, "Start the tumbler")
        tab.click("Race this one again")
    wait_until(lambda: "Stone no. 7 wasn't kept. The shelf is full." in tab.texts(".toast > *"))
    assert not tab.asks_at_reload(), "it asked though nothing was left to save"


checks = [(reload_as_lid_opens, delay) for delay in (0, 0.1, 0.5, 1)] + [(close_at_verdict,), (move_on_before_answer,)]
for check, *details in checks:
    with new_browser() as browser:
        check(browser, *details)
    print("passed:", check.__name__, *details)
