"""Opens the built site, works it with real input events, and records what reaches its speaker."""
import array
import base64
import contextlib
import http.server
import json
import os
import pathlib
import threading
import time

from .chromium import Chromium
from .ear import Recording

HERE = pathlib.Path(__file__).parent
SAMPLES_IN_BLOCK = 128
PATIENCE_SECONDS = 60


class Site(http.server.SimpleHTTPRequestHandler):
    # The page's own requests wait for this, and the recorder's doesn't.
    network = threading.Lock()

    def __init__(self, *arguments):
        super().__init__(*arguments, directory=os.environ["SITE"])

    def do_GET(self):
        with contextlib.nullcontext() if self.path == "/recorder.js" else self.network:
            super().do_GET()

    def translate_path(self, path):
        return str(HERE / "recorder.js") if path == "/recorder.js" else super().translate_path(path)

    def log_message(self, *_):
        pass


class Page:
    """Every wait is for the page or for its audio, so a slow machine only takes longer."""

    def __init__(self, browser, profile, address):
        self.browser = browser
        self.profile = profile
        tab = browser.call("Target.createTarget", url="about:blank", **profile)
        self.session = browser.call("Target.attachToTarget", flatten=True, **tab)["sessionId"]
        screen = {"width": 1280, "height": 1000, "deviceScaleFactor": 0.25, "mobile": False}
        self.call("Emulation.setDeviceMetricsOverride", **screen)
        self.call("Page.enable")
        self.call("Page.addScriptToEvaluateOnNewDocument", source=(HERE / "tap.js").read_text())
        self.call("Page.navigate", url=address)
        self.wait_for_text("#opening", "50%")

    def call(self, method, **params):
        return self.browser.call(method, self.session, **params)

    def evaluate(self, code):
        reply = self.call("Runtime.evaluate", expression=code, returnByValue=True)
        if "exceptionDetails" in reply:
            raise RuntimeError(f"{code}: {reply['result']['description']}")
        return reply["result"].get("value")

    def wait_until(self, condition):
        deadline = time.monotonic() + PATIENCE_SECONDS
        while not self.evaluate(condition):
            assert time.monotonic() < deadline, f"this never became true: {condition}"
            time.sleep(0.02)

    def wait_for_text(self, selector, text):
        self.wait_until(f"Boolean({element(selector, text)})")

    def text_of(self, selector):
        return self.evaluate(f"{element(selector, None)}.textContent")

    def middle_of(self, selector, text=None):
        box = self.evaluate(f"{element(selector, text)}.getBoundingClientRect().toJSON()")
        return box["x"] + box["width"] / 2, box["y"] + box["height"] / 2

    def mouse(self, kind, x, y):
        self.call("Input.dispatchMouseEvent", type=kind, x=x, y=y, button="left", clickCount=1)

    def click(self, selector, text=None):
        place = self.middle_of(selector, text)
        self.mouse("mousePressed", *place)
        self.mouse("mouseReleased", *place)

    def touch(self, *places):
        """Puts a finger on each place, or with none, lifts them all."""
        points = [{"id": id, "x": x, "y": y} for id, (x, y) in enumerate(places)]
        kind = "touchStart" if points else "touchEnd"
        self.call("Input.dispatchTouchEvent", type=kind, touchPoints=points)

    def cancel_touch(self):
        """Ends the touch in a way that doesn't make the browser allow sound."""
        self.call("Input.dispatchTouchEvent", type="touchCancel", touchPoints=[])

    def tap(self, selector, text=None):
        self.touch(self.middle_of(selector, text))
        self.touch()

    def press(self, *codes):
        for code in codes:
            self.call("Input.dispatchKeyEvent", type="keyDown", code=code, key=key_of(code))

    def release(self, *codes):
        for code in codes:
            self.call("Input.dispatchKeyEvent", type="keyUp", code=code, key=key_of(code))

    def hide(self):
        self.browser.call("Target.createTarget", url="about:blank", **self.profile)
        self.wait_until("document.hidden")

    def slow_down(self, milliseconds):
        """From now on every frame takes this long to draw, as on an old phone."""
        self.evaluate(
            f"""
            requestAnimationFrame(function frame() {{
              const observer = new ResizeObserver(() => {{
                observer.disconnect();
                for (const end = performance.now() + {milliseconds}; performance.now() < end; );
              }});
              observer.observe(document.body);
              requestAnimationFrame(frame);
            }})
            """
        )

    def stalled_network(self):
        """Within a `with`, the page can load nothing more."""
        return Site.network

    def break_synthesizer(self):
        """From now on the audio thread loads nothing but the recorder."""
        self.evaluate(
            """{
              const load = AudioWorklet.prototype.addModule;
              AudioWorklet.prototype.addModule = function (path) {
                return load.call(this, path == "/recorder.js" ? path : "/missing.js");
              };
            }"""
        )

    def listen_for(self, seconds):
        blocks = self.evaluate("tap.blocks.length")
        self.wait_until(f"(tap.blocks.length - {blocks}) * {SAMPLES_IN_BLOCK} > {seconds} * tap.rate")

    def recording(self):
        """Listens for another second, and gives all that has been heard since the last call."""
        self.listen_for(1)
        blocks = self.evaluate(
            "tap.blocks.splice(0).map(it => btoa(String.fromCharCode(...new Uint8Array(it.buffer))))"
        )
        samples = array.array("f", b"".join(map(base64.b64decode, blocks)))
        return Recording(samples, self.evaluate("tap.rate"))


def key_of(code):
    return " " if code == "Space" else code.removeprefix("Key")


def element(selector, text):
    matches = "true" if text is None else f"it.textContent.trim() == {json.dumps(text)}"
    return f"[...document.querySelectorAll({json.dumps(selector)})].find(it => {matches})"


def expect(heard, expected):
    assert heard == expected, f"heard {heard!r}, but expected {expected!r}"


def run(*tests):
    """Gives each test a page of its own, with nothing saved and its sound not yet started."""
    with http.server.ThreadingHTTPServer(("127.0.0.1", 0), Site) as server, Chromium() as browser:
        threading.Thread(target=server.serve_forever, daemon=True).start()
        for test in tests:
            profile = browser.call("Target.createBrowserContext")
            test(Page(browser, profile, f"http://127.0.0.1:{server.server_port}/"))
            browser.call("Target.disposeBrowserContext", **profile)
            print("ok:", test.__name__.replace("_", " "), flush=True)
