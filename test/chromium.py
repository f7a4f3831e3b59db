"""What the scripts share: the built site, served to a real Chromium."""
import contextlib, functools, http.server, json, os, shutil, signal, subprocess, sys, tempfile, threading, time

# Each frame follows the last at once, and counts as a quarter of a second.
FAST_FRAMES = """{
  let now = 0;
  window.requestAnimationFrame = callback => setTimeout(() => callback(now += 250));
  window.cancelAnimationFrame = clearTimeout;
}"""

# A frame of a quarter of a second comes at each `await step()`.
STEPPED_FRAMES = """{
  let now = 0, waiting = [];
  window.requestAnimationFrame = callback => waiting.push(callback);
  window.step = async () => {
    now += 250;
    for (const callback of waiting.splice(0)) callback(now);
    await new Promise(done => setTimeout(done));
  };
}"""


class QuietHandler(http.server.SimpleHTTPRequestHandler):
    def log_message(self, *_):
        pass


class Browser:
    """Chromium, driven through its debugging pipe, which is on descriptors 3 and 4."""

    def __init__(self, program, profile):
        command = 'exec "$@" 3<&0 4>&1 </dev/null >/dev/null 2>&1'
        flags = ["--headless", "--no-sandbox", "--remote-debugging-pipe", f"--user-data-dir={profile}"]
        self.process = subprocess.Popen(
            ["sh", "-c", command, "sh", program, *flags], stdin=subprocess.PIPE, stdout=subprocess.PIPE
        )
        self.calls, self.unread = 0, b""

    def send(self, method, tab=None, **params):
        self.calls += 1
        request = {"id": self.calls, "method": method, "params": params}
        self.process.stdin.write(json.dumps(request | ({"sessionId": tab} if tab else {})).encode() + b"\0")
        self.process.stdin.flush()

    def receive(self, is_wanted):
        while True:
            while b"\0" not in self.unread:
                self.unread += self.process.stdout.read1() or sys.exit("Chromium has gone")
            message, self.unread = self.unread.split(b"\0", 1)
            if is_wanted(reply := json.loads(message)):
                return reply

    def call(self, method, tab=None, **params):
        self.send(method, tab, **params)
        return self.receive(lambda reply: reply.get("id") == self.calls).get("result", {})

    def open(self, address, script=FAST_FRAMES):
        target = self.call("Target.createTarget", url="about:blank", newWindow=True)["targetId"]
        tab = self.call("Target.attachToTarget", targetId=target, flatten=True)["sessionId"]
        self.call("Page.enable", tab)
        self.call("Emulation.setFocusEmulationEnabled", tab, enabled=True)
        self.resize(tab, 160, 100)
        self.call("Page.addScriptToEvaluateOnNewDocument", tab, source=script)
        self.call("Page.navigate", tab, url=address)
        return tab

    def resize(self, tab, width, height):
        self.call("Emulation.setDeviceMetricsOverride", tab, width=width, height=height, deviceScaleFactor=1, mobile=False)

    def run(self, tab, script):
        """The script counts as something that the player did, without which a page may not ask before it's left."""
        reply = self.call("Runtime.evaluate", tab, expression=script, returnByValue=True, userGesture=True)
        return reply.get("result", {}).get("value")

    def run_async(self, tab, body):
        reply = self.call("Runtime.evaluate", tab, expression=f"(async () => {{ {body} }})()", awaitPromise=True, returnByValue=True)
        return reply["result"].get("value")

    def key(self, tab, motion, code, letter):
        """`motion` is "keyDown" or "keyUp", `code` is the key's place, and `letter` is what it types."""
        self.call("Input.dispatchKeyEvent", tab, type=motion, code=code, key=letter)

    def texts(self, tab, selector):
        return self.run(tab, f"[...document.querySelectorAll('{selector}')].map(it => it.textContent)") or []

    def wait_for(self, tab, selector, text):
        while text not in self.texts(tab, selector):
            time.sleep(0.05)

    def click(self, tab, label):
        self.wait_for(tab, "button", label)
        self.run(tab, f"[...document.querySelectorAll('button')].find(it => it.textContent == '{label}').click()")


@contextlib.contextmanager
def browser_and_site():
    """Gives a browser that has nothing saved, and the site's address."""
    program = os.environ.get("CHROME_PATH") or shutil.which("chromium")
    if not program:
        with open(os.environ["SKIP_FILE"], "w") as reason:
            reason.write("there's no Chromium")
        sys.exit()

    signal.signal(signal.SIGALRM, lambda *_: sys.exit("the page never showed what was waited for"))
    signal.alarm(540)
    handler = functools.partial(QuietHandler, directory=os.environ["SITE"])
    server = http.server.ThreadingHTTPServer(("127.0.0.1", 0), handler)
    threading.Thread(target=server.serve_forever, daemon=True).start()
    with tempfile.TemporaryDirectory(ignore_cleanup_errors=True) as profile:
        browser = Browser(program, profile)
        try:
            yield browser, f"http://127.0.0.1:{server.server_port}"
        finally:
            browser.process.terminate()
            browser.process.wait()
