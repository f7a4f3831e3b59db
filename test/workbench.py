"""What the scripts about keeping a pebble share."""
import contextlib, time
from chromium import Tab, wait_until

KEPT = "Kept on your shelf."
NOT_YET = "This pebble isn't kept yet. The browser is still saving it."

# The race is flown in fast frames, which stop at the polish until `goOn()` brings the real ones.
# `lidAt`, `verdictAt` and `fateAtVerdict` note how the page first showed each of those.
PAGE_SCRIPT = """{
  const realFrame = window.requestAnimationFrame.bind(window);
  const shows = words => document.querySelector('.advice')?.textContent.includes(words);
  let now = 0, lead = 0, isFast = true;
  window.requestAnimationFrame = callback => {
    if (!isFast) return realFrame(time => callback(now = time + lead));
    if (!shows('polish')) return setTimeout(() => callback(now += 250));
    window.goOn = () => { lead = now - performance.now(); isFast = window.goOn = false; requestAnimationFrame(callback) };
  };
  window.cancelAnimationFrame = () => {};
  window.goFast = () => { isFast = true; window.lidAt = window.verdictAt = undefined };
  new MutationObserver(() => {
    if (shows('The lid opens.')) window.lidAt ??= performance.now();
    if (!window.lidAt || window.verdictAt || !document.querySelector('.results')) return;
    window.verdictAt = performance.now();
    window.fateAtVerdict = [...document.querySelectorAll('.fate > *')].map(it => it.textContent);
  }).observe(document, { childList: true, characterData: true, subtree: true });
}"""

OPEN_FILES = """const answer = request => new Promise(done => request.onsuccess = () => done(request.result));
  const database = await answer(indexedDB.open('stet-files/'));
  const files = database.transaction('files', 'readwrite').objectStore('files');"""


class RaceTab(Tab):
    """A tab on stone 7, whose races are flown quickly but end in real time."""

    def __init__(self, browser, extra_script=""):
        super().__init__(browser, "/?stone=7", PAGE_SCRIPT + extra_script)

    def race_to_polish(self, button="Start the tumbler"):
        self.resize(160, 100)
        self.run("goFast()")
        self.click(button)
        wait_until(lambda: self.run("!!window.goOn"))

    def open_lid(self):
        self.run("goOn()")
        wait_until(lambda: self.run("window.lidAt"))

    def await_verdict(self):
        """Gives how many seconds it came after "The lid opens.", and what was then said about the pebble."""
        wait_until(lambda: self.run("window.verdictAt"))
        return self.run("[(verdictAt - lidAt) / 1000, fateAtVerdict]")

    def fate(self):
        return self.texts(".fate p")

    def shelf_and_record(self):
        self.click("Shelf")
        wait_until(lambda: self.texts(".boards > *"))
        shown = self.texts(".pebble strong"), self.texts(".record li")[0]
        self.click("Close")
        return shown


@contextlib.contextmanager
def stalled_storage(browser):
    """Another tab keeps the browser's storage busy, so that nothing is read or saved meanwhile."""
    tab = Tab(browser, "/licenses.txt")
    wait_until(lambda: tab.run("location.pathname") == "/licenses.txt")
    tab.run(f"(async () => {{ {OPEN_FILES} while (!window.isOver) window.isBusy = await answer(files.count()) + 1 }})()")
    wait_until(lambda: tab.run("window.isBusy"))
    yield
    tab.run("window.isOver = true")


def reload_after(browser, delay):
    """Checks that a reload this many seconds after the lid opens loses neither the pebble nor the race.

    Gives what `await_verdict` does if the browser asked first, and otherwise None.
    """
    tab, verdict = RaceTab(browser), None
    tab.race_to_polish()
    tab.resize(1280, 720)
    tab.open_lid()
    time.sleep(delay)
    if tab.asks_at_reload():
        verdict = tab.await_verdict()
        wait_until(lambda: KEPT in tab.fate())
        assert not tab.asks_at_reload(), "it asked though everything was saved"
    shown = tab.shelf_and_record()
    assert shown == (["Stone no. 7"], "1 race finished"), shown
    return verdict
