"""What the scripts share: the built site, served to a real Chromium."""
import contextlib, functools, http.server, json, os, shutil, signal, subprocess, sys, tempfile, threading, time

# Each frame follows the last at once, and counts as a quarter of a second.
FAST_FRAMES = """{
  let now = 0;
  window.requestAnimationFrame = callback => setTimeout(() => callback(now += 250));
  window.cancelAnimationFrame = clearTimeout;
}"""

# A frame of a quarter of a second comes at each `await step()`.
STEPPED_FRAMES = """{
  let now = 0, waiting = [];
  window.requestAnimationFrame = callback => waiting.push(callback);
  window.step = async () => {
    now += 250;
    for (const callback of waiting.splice(0)) callback(now);
    await new Promise(done => setTimeout(done));
  };
}"""


def wait_until(is_done):
    """This is how every script waits for the page. `new_browser` ends one that waits too long."""
    while not is_done():
        time.sleep(0.02)


class QuietHandler(http.server.SimpleHTTPRequestHandler):
    def log_message(self, *_):
        pass


class Browser:
    """Chromium, driven through its debugging pipe, which is on descriptors 3 and 4."""

    def __init__(self, program, profile, site):
        command = 'exec "$@" 3<&0 4>&1 </dev/null >/dev/null 2>&1'
        flags = ["--headless", "--no-sandbox", "--remote-debugging-pipe", f"--user-data-dir={profile}"]
        self.process = subprocess.Popen(
            ["sh", "-c", command, "sh", program, *flags], stdin=subprocess.PIPE, stdout=subprocess.PIPE
        )
        self.site, self.calls, self.unread = site, 0, b""

    def send(self, method, session=None, **params):
        self.calls += 1
        request = {"id": self.calls, "method": method, "params": params}
        self.process.stdin.write(json.dumps(request | ({"sessionId": session} if session else {})).encode() + b"\0")
        self.process.stdin.flush()

    def receive(self, is_wanted):
        while True:
            while b"\0" not in self.unread:
                self.unread += self.process.stdout.read1() or sys.exit("Chromium has gone")
            message, self.unread = self.unread.split(b"\0", 1)
            if is_wanted(reply := json.loads(message)):
                return reply

    def call(self, method, session=None, **params):
        self.send(method, session, **params)
        return self.receive(lambda reply: reply.get("id") == self.calls).get("result", {})


class Tab:
    """A page of the site, in a window that's small enough to be quick. `script` runs before each load."""

    def __init__(self, browser, path, script=FAST_FRAMES):
        self.browser = browser
        self.target = browser.call("Target.createTarget", url="about:blank", newWindow=True)["targetId"]
        self.session = browser.call("Target.attachToTarget", targetId=self.target, flatten=True)["sessionId"]
        self.call("Page.enable")
        self.call("Emulation.setFocusEmulationEnabled", enabled=True)
        self.resize(160, 100)
        self.call("Page.addScriptToEvaluateOnNewDocument", source=script)
        self.call("Page.navigate", url=browser.site + path)

    def call(self, method, **params):
        return self.browser.call(method, self.session, **params)

    def close(self):
        self.browser.call("Target.closeTarget", targetId=self.target)

    def asks_at_reload(self):
        """Reloads the page, unless the browser asks first. Then it stays."""
        self.browser.send("Page.reload", self.session)
        endings = ("Page.javascriptDialogOpening", "Page.loadEventFired")
        ending = self.browser.receive(lambda news: news.get("sessionId") == self.session and news.get("method") in endings)
        if asks := ending["method"] == endings[0]:
            self.call("Page.handleJavaScriptDialog", accept=False)
        return asks

    def resize(self, width, height):
        self.call("Emulation.setDeviceMetricsOverride", width=width, height=height, deviceScaleFactor=1, mobile=False)

    def add_touch_screen(self):
        self.call("Emulation.setTouchEmulationEnabled", enabled=True)

    def run(self, script):
        """The script counts as something that the player did, without which a page may not ask before it's left."""
        reply = self.call("Runtime.evaluate", expression=script, returnByValue=True, userGesture=True)
        return reply.get("result", {}).get("value")

    def run_async(self, body):
        reply = self.call("Runtime.evaluate", expression=f"(async () => {{ {body} }})()", awaitPromise=True, returnByValue=True)
        return reply["result"].get("value")

    def step(self, frames=1):
        """This and `step_until` need STEPPED_FRAMES."""
        self.run_async(f"for (let i = 0; i < {frames}; i++) await step()")

    def step_until(self, is_done):
        while not is_done():
            self.step()

    def key(self, motion, code, letter, **more):
        """`motion` is "keyDown" or "keyUp", `code` is the key's place, and `letter` is what it types."""
        self.call("Input.dispatchKeyEvent", type=motion, code=code, key=letter, **more)

    def mouse(self, motion, x, y, button="left", **more):
        self.call("Input.dispatchMouseEvent", type=motion, x=x, y=y, button=button, **more)

    def texts(self, selector):
        return self.run(f"[...document.querySelectorAll('{selector}')].map(it => it.textContent)") or []

    def picture(self):
        return self.run("document.querySelector('canvas').toDataURL()")

    def click(self, label):
        wait_until(lambda: label in self.texts("button"))
        self.run(f"[...document.querySelectorAll('button')].find(it => it.textContent == '{label}').click()")


@contextlib.contextmanager
def new_browser():
    """Gives a browser that has nothing saved, and serves the site to it."""
    program = os.environ.get("CHROME_PATH") or shutil.which("chromium")
    if not program:
        with open(os.environ["SKIP_FILE"], "w") as reason:
            reason.write("there's no Chromium")
        sys.exit()

    signal.signal(signal.SIGALRM, lambda *_: sys.exit("the page never showed what was waited for"))
    signal.alarm(540)
    handler = functools.partial(QuietHandler, directory=os.environ["SITE"])
    server = http.server.ThreadingHTTPServer(("127.0.0.1", 0), handler)
    threading.Thread(target=server.serve_forever, daemon=True).start()
    with tempfile.TemporaryDirectory(ignore_cleanup_errors=True) as profile:
        browser = Browser(program, profile, f"http://127.0.0.1:{server.server_port}")
        try:
            yield browser
        finally:
            browser.process.terminate()
            browser.process.wait()
