"""Opens the built page in Chromium, for the scripts that need what a page test can't do."""
import contextlib, functools, http.server, json, os, shutil, subprocess, sys, tempfile, threading, time

# The GPU is a slow software one, and nothing here looks at the picture.
NO_DRAWING = "GPURenderPassEncoder.prototype.draw = () => {}"


class QuietHandler(http.server.SimpleHTTPRequestHandler):
    def log_message(self, *_):
        pass


class Tab:
    """One tab, which is driven through Chromium's debugging pipe."""

    def __init__(self, chromium, profile, address):
        self.address, self.calls, self.unread, self.session = address, 0, b"", None
        self.process = subprocess.Popen(
            ["sh", "-c", 'exec "$@" 3<&0 4>&1 </dev/null >/dev/null 2>&1', "sh", chromium,
             "--headless", "--no-sandbox", "--remote-debugging-pipe", f"--user-data-dir={profile}",
             "--disable-background-networking", "--enable-unsafe-webgpu",
             "--use-webgpu-adapter=swiftshader", "--enable-features=Vulkan",
             "--use-vulkan=swiftshader", "--use-angle=swiftshader"],
            stdin=subprocess.PIPE, stdout=subprocess.PIPE, bufsize=0)
        target = self.call("Target.createTarget", url="about:blank")["targetId"]
        self.session = self.call("Target.attachToTarget", targetId=target, flatten=True)["sessionId"]
        self.call("Page.enable")
        self.call("Page.addScriptToEvaluateOnNewDocument", source=f"localStorage.clear(); {NO_DRAWING}")

    def close(self):
        self.session = None
        self.call("Browser.close")
        self.process.wait()

    def call(self, method, **params):
        self.calls += 1
        message = {"id": self.calls, "method": method, "params": params}
        if self.session:
            message["sessionId"] = self.session
        self.process.stdin.write(json.dumps(message).encode() + b"\0")
        while True:
            while b"\0" not in self.unread:
                self.unread += self.process.stdout.read(65536) or sys.exit("Chromium has gone")
            text, self.unread = self.unread.split(b"\0", 1)
            reply = json.loads(text)
            if reply.get("id") == self.calls:
                return reply["result"]

    def run(self, script):
        reply = self.call("Runtime.evaluate", expression=script, awaitPromise=True, returnByValue=True)
        assert "exceptionDetails" not in reply, reply
        return reply["result"].get("value")

    def settle(self):
        self.run("(async () => { for (const _ of [1, 2, 3]) await new Promise(requestAnimationFrame) })()")

    def resize(self, width, height):
        self.call("Emulation.setDeviceMetricsOverride",
                  width=width, height=height, deviceScaleFactor=1, mobile=False)
        self.settle()

    def open_monday(self, width, height):
        self.resize(width, height)
        self.call("Page.navigate", url=self.address)
        deadline = time.monotonic() + 120
        while not self.has_map():
            assert time.monotonic() < deadline, "the map never appeared"
            time.sleep(0.05)
        self.settle()

    def has_map(self):
        return self.run("document.querySelector('.sign') != null")

    def click(self, label):
        self.run(f"document.querySelector('[aria-label=\"{label}\"]').click(); scrollTo(0, 0)")
        self.settle()

    def turn_bygone(self, hours):
        self.run(f"{{ const dial = document.querySelector('.dial input'); dial.value = {hours};"
                 "dial.dispatchEvent(new Event('input', { bubbles: true })) }")
        self.settle()

    def page_height(self):
        return self.run("Math.ceil(document.querySelector('.side').getBoundingClientRect().bottom + scrollY)")

    def tallies(self):
        return self.run("[...document.querySelectorAll('#rail-left, #on-time')].map(e => e.textContent)")

    def pixels_of(self, places):
        """Where these columns and rows are in the window, as draw/layout.stet has it."""
        box = self.run("document.getElementById('map').getBoundingClientRect().toJSON()")
        scale = min(box["width"] / 21.5, box["height"] / 12.192)
        return [(box["x"] + box["width"] / 2 + (column + row % 2 / 2 - 9.75) * scale,
                 box["y"] + box["height"] / 2 + (row * 0.866 - 5.096) * scale)
                for column, row in places]

    def mouse(self, kind, pixel, button="left"):
        self.call("Input.dispatchMouseEvent", type=kind, x=pixel[0], y=pixel[1], button=button,
                  clickCount=int(kind != "mouseMoved"))

    def drag(self, places, rest=0, button="left"):
        pixels = self.pixels_of(places)
        self.mouse("mousePressed", pixels[0], button)
        for pixel in pixels[1:]:
            self.mouse("mouseMoved", pixel, button)
        time.sleep(rest)
        self.settle()
        self.mouse("mouseReleased", pixels[-1], button)
        self.settle()


@contextlib.contextmanager
def open_tab():
    chromium = os.environ.get("CHROME_PATH") or shutil.which("chromium") or sys.exit("no Chromium")
    handler = functools.partial(QuietHandler, directory=os.environ["SITE"])
    server = http.server.ThreadingHTTPServer(("127.0.0.1", 0), handler)
    threading.Thread(target=server.serve_forever, daemon=True).start()
    with tempfile.TemporaryDirectory(ignore_cleanup_errors=True) as profile:
        tab = Tab(chromium, profile, f"http://127.0.0.1:{server.server_port}/")
        try:
            yield tab
        finally:
            tab.close()
