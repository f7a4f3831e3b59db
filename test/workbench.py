"""What the scripts about keeping a pebble share."""
import contextlib, time

LID, KEPT = "The lid opens.", "Kept on your shelf."
NOT_YET = "This pebble isn't kept yet. The browser is still saving it."

# The race is flown in fast frames, which stop at the polish until `goOn()` brings the real ones.
# `lidAt`, `verdictAt` and `fateAtVerdict` note how the page first showed each of those.
PAGE_SCRIPT = """{
  const realFrame = window.requestAnimationFrame.bind(window);
  const shows = words => document.querySelector('.advice')?.textContent.includes(words);
  let now = 0, lead = 0, isFast = true;
  window.requestAnimationFrame = callback => {
    if (!isFast) return realFrame(time => callback(now = time + lead));
    if (!shows('polish')) return setTimeout(() => callback(now += 250));
    window.goOn = () => { lead = now - performance.now(); isFast = window.goOn = false; requestAnimationFrame(callback) };
  };
  window.cancelAnimationFrame = () => {};
  window.goFast = () => { isFast = true; window.lidAt = window.verdictAt = undefined };
  new MutationObserver(() => {
    if (shows('The lid opens.')) window.lidAt ??= performance.now();
    if (!window.lidAt || window.verdictAt || !document.querySelector('.results')) return;
    window.verdictAt = performance.now();
    window.fateAtVerdict = [...document.querySelectorAll('.fate > *')].map(it => it.textContent);
  }).observe(document, { childList: true, characterData: true, subtree: true });
}"""

OPEN_FILES = """const answer = request => new Promise(done => request.onsuccess = () => done(request.result));
  const database = await answer(indexedDB.open('stet-files/'));
  const files = database.transaction('files', 'readwrite').objectStore('files');"""


def wait_until(browser, tab, script):
    while not browser.run(tab, f"!!({script})"):
        time.sleep(0.02)


def race_to_polish(browser, tab, button="Start the tumbler"):
    browser.resize(tab, 160, 100)
    browser.run(tab, "goFast()")
    browser.click(tab, button)
    wait_until(browser, tab, "window.goOn")


def open_lid(browser, tab):
    browser.run(tab, "goOn()")
    wait_until(browser, tab, "window.lidAt")


def await_verdict(browser, tab):
    """Gives how many seconds it came after "The lid opens.", and what was then said about the pebble."""
    wait_until(browser, tab, "window.verdictAt")
    return browser.run(tab, "[(verdictAt - lidAt) / 1000, fateAtVerdict]")


def asks_at_reload(browser, tab):
    """Reloads the page, unless the browser asks first. Then it stays."""
    browser.send("Page.reload", tab)
    endings = ("Page.javascriptDialogOpening", "Page.loadEventFired")
    ending = browser.receive(lambda news: news.get("sessionId") == tab and news.get("method") in endings)
    if asks := ending["method"] == endings[0]:
        browser.call("Page.handleJavaScriptDialog", tab, accept=False)
    return asks


def shelf_and_record(browser, tab):
    browser.click(tab, "Shelf")
    wait_until(browser, tab, "document.querySelector('.boards > *')")
    shown = browser.texts(tab, ".pebble strong"), browser.texts(tab, ".record li")[0]
    browser.click(tab, "Close")
    return shown


@contextlib.contextmanager
def stalled_storage(browser, site):
    """Another tab keeps the browser's storage busy, so that nothing is read or saved meanwhile."""
    tab = browser.open(f"{site}/licenses.txt")
    wait_until(browser, tab, "location.pathname == '/licenses.txt'")
    browser.run(tab, f"(async () => {{ {OPEN_FILES} while (!window.isOver) window.isBusy = await answer(files.count()) + 1 }})()")
    wait_until(browser, tab, "window.isBusy")
    yield
    browser.run(tab, "window.isOver = true")
