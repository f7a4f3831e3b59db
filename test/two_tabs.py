#!/usr/bin/env python3
"""Two tabs of the built site save their pebbles at the very same moment.

Stet's page tests run one tab at a time, so they'd pass even if the shelf had no lock.
"""
import functools, http.server, json, os, shutil, signal, subprocess, sys, tempfile, threading, time

# Each frame follows the last at once, and counts as a quarter of a second.
FAST_FRAMES = """{
  let now = 0;
  window.requestAnimationFrame = callback => setTimeout(() => callback(now += 250));
  window.cancelAnimationFrame = clearTimeout;
}"""


class QuietHandler(http.server.SimpleHTTPRequestHandler):
    def log_message(self, *_):
        pass


class Browser:
    """Chromium, driven through its debugging pipe, which is on descriptors 3 and 4."""

    def __init__(self, program, profile):
        command = 'exec "$@" 3<&0 4>&1 </dev/null >/dev/null 2>&1'
        flags = ["--headless", "--no-sandbox", "--remote-debugging-pipe", f"--user-data-dir={profile}"]
        self.process = subprocess.Popen(
            ["sh", "-c", command, "sh", program, *flags], stdin=subprocess.PIPE, stdout=subprocess.PIPE
        )
        self.calls, self.unread = 0, b""

    def call(self, method, tab=None, **params):
        self.calls += 1
        request = {"id": self.calls, "method": method, "params": params}
        self.process.stdin.write(json.dumps(request | ({"sessionId": tab} if tab else {})).encode() + b"\0")
        self.process.stdin.flush()
        while True:
            while b"\0" not in self.unread:
                self.unread += self.process.stdout.read1() or sys.exit("Chromium has gone")
            message, self.unread = self.unread.split(b"\0", 1)
            reply = json.loads(message)
            if reply.get("id") == self.calls:
                return reply.get("result", {})

    def open(self, address):
        target = self.call("Target.createTarget", url="about:blank", newWindow=True)["targetId"]
        tab = self.call("Target.attachToTarget", targetId=target, flatten=True)["sessionId"]
        self.call("Page.enable", tab)
        self.call("Emulation.setFocusEmulationEnabled", tab, enabled=True)
        self.call("Emulation.setDeviceMetricsOverride", tab, width=160, height=100, deviceScaleFactor=1, mobile=False)
        self.call("Page.addScriptToEvaluateOnNewDocument", tab, source=FAST_FRAMES)
        self.call("Page.navigate", tab, url=address)
        return tab

    def run(self, tab, script):
        return self.call("Runtime.evaluate", tab, expression=script, returnByValue=True).get("result", {}).get("value")

    def texts(self, tab, selector):
        return self.run(tab, f"[...document.querySelectorAll('{selector}')].map(it => it.textContent)") or []

    def wait_for(self, tab, selector, text):
        while text not in self.texts(tab, selector):
            time.sleep(0.05)

    def click(self, tab, label):
        self.wait_for(tab, "button", label)
        self.run(tab, f"[...document.querySelectorAll('button')].find(it => it.textContent == '{label}').click()")


def check(browser, site):
    tabs = [browser.open(f"{site}/?stone={number}") for number in (5, 6)]
    browser.wait_for(tabs[0], "button", "Shelf")

    # Holding the shelf's lock makes both tabs wait, until they're let go together.
    browser.run(tabs[0], "navigator.locks.request('shelf/', () => new Promise(done => window.letGo = done))")
    for tab in tabs:
        browser.click(tab, "Start the tumbler")
    for tab in tabs:
        browser.wait_for(tab, "button", "Next eye")
    time.sleep(1)
    assert not any(browser.texts(tab, ".fate p") for tab in tabs), "a tab saved without the lock"
    browser.run(tabs[0], "letGo()")

    for tab in tabs:
        browser.wait_for(tab, ".fate p", "Kept on your shelf.")
    for tab in tabs:
        browser.click(tab, "Shelf")
        browser.wait_for(tab, ".record li", "2 races finished")
        browser.wait_for(tab, ".favorite", "Favorite")
        stones = sorted(browser.texts(tab, ".pebble strong"))
        assert stones == ["Stone no. 5", "Stone no. 6"], stones


def main():
    program = os.environ.get("CHROME_PATH") or shutil.which("chromium")
    if not program:
        with open(os.environ["SKIP_FILE"], "w") as reason:
            return reason.write("there's no Chromium")

    signal.signal(signal.SIGALRM, lambda *_: sys.exit("the page never showed what was waited for"))
    signal.alarm(540)
    handler = functools.partial(QuietHandler, directory=os.environ["SITE"])
    server = http.server.ThreadingHTTPServer(("127.0.0.1", 0), handler)
    threading.Thread(target=server.serve_forever, daemon=True).start()
    with tempfile.TemporaryDirectory(ignore_cleanup_errors=True) as profile:
        browser = Browser(program, profile)
        try:
            check(browser, f"http://127.0.0.1:{server.server_port}")
        finally:
            browser.process.terminate()
            browser.process.wait()


if __name__ == "__main__":
    main()
