#!/usr/bin/env python3
"""The browser refuses a save that it has held up, or won't open its storage at all.

A page test's storage can only be full, and says so at once.
"""
from chromium import new_browser, wait_until
from workbench import NOT_YET, RaceTab, stalled_storage

REFUSED = "This pebble wasn't kept. The browser wouldn't save it."

REFUSE_PEBBLES = """{
  const put = IDBObjectStore.prototype.put;
  IDBObjectStore.prototype.put = function (file, ...rest) {
    if (file.key.startsWith('shelf/')) throw new DOMException('There is no room.', 'QuotaExceededError');
    return put.call(this, file, ...rest);
  };
}"""

REFUSE_STORAGE = "IDBFactory.prototype.open = () => { throw new DOMException('Access is denied.', 'SecurityError') };"
REFUSE_LOCKS = "LockManager.prototype.request = async () => { throw new DOMException('Access is denied.', 'SecurityError') };"


def refuse_after_moving_on(browser):
    tab = RaceTab(browser)
    tab.race_to_polish()
    with stalled_storage(browser):
        tab.open_lid()
        _, fate = tab.await_verdict()
        assert fate == [NOT_YET], fate
        tab.click("Tumble another stone")
        wait_until(lambda: tab.texts("[role=timer]"))
        tab.run(REFUSE_PEBBLES)

    wait_until(lambda: tab.texts(".toast[data-kind=warning]"))
    notice = tab.texts(".toast[data-kind=warning] > *")
    assert "Stone no. 7 wasn't kept. The browser wouldn't save it." in notice, notice
    assert tab.texts("[role=timer]"), "the new race isn't showing"
    wait_until(lambda: not tab.asks_at_reload())
    shown = tab.shelf_and_record()
    assert shown == ([], "1 race finished"), shown


def refuse_everything(browser, refusal):
    tab = RaceTab(browser, refusal)
    tab.click("Shelf")
    wait_until(lambda: tab.texts(".boards > *"))
    shelf = tab.texts(".boards > *")
    assert shelf == ["This browser won't let the page read its shelf."], shelf
    tab.click("Close")

    tab.race_to_polish()
    tab.open_lid()
    _, fate = tab.await_verdict()
    assert fate == [REFUSED, "Keep this one"], fate


with new_browser() as browser:
    refuse_after_moving_on(browser)

# A browser that blocks a site's data may refuse the shelf's lock too, before the storage is tried.
for refusal in [REFUSE_STORAGE, REFUSE_STORAGE + REFUSE_LOCKS]:
    with new_browser() as browser:
        refuse_everything(browser, refusal)
