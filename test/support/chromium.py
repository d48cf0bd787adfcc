"""Drives the built site in a Chromium that draws canvases on the GPU, over its DevTools pipe."""
import base64
import contextlib
import functools
import http.server
import json
import os
import pathlib
import select
import shutil
import subprocess
import tempfile
import threading
import time

PROGRAM = os.environ.get("CHROME_PATH") or shutil.which("chromium") or shutil.which("google-chrome")

# SwiftShader stands in for a graphics card. Chromium would give up on it after three crashes.
FLAGS = """
    --headless --no-sandbox --remote-debugging-pipe --disable-background-networking
    --enable-gpu --use-angle=swiftshader --enable-unsafe-swiftshader --enable-gpu-rasterization
    --ignore-gpu-blocklist --disable-gpu-process-crash-limit --force-prefers-reduced-motion
""".split()

PATIENCE_SECONDS = 90


def wait_for(what, condition):
    deadline = time.monotonic() + PATIENCE_SECONDS
    while not (answer := condition()):
        assert time.monotonic() < deadline, f"gave up waiting for {what}"
        time.sleep(0.05)
    return answer


def button(label):
    """The JavaScript that finds a button by the start of its label."""
    return f"""[...document.querySelectorAll("button")]
        .find(button => (button.ariaLabel ?? button.textContent).startsWith({json.dumps(label)}))"""


class Tab:
    def __init__(self, browser, downloads):
        self.browser, self.downloads = browser, downloads
        self.calls, self.unread, self.session = 0, b"", None
        target = self.call("Target.createTarget", url="about:blank")["targetId"]
        self.session = self.call("Target.attachToTarget", targetId=target, flatten=True)["sessionId"]
        self.call("Browser.setDownloadBehavior", behavior="allow", downloadPath=str(downloads))

    def call(self, method, **params):
        self.calls += 1
        request = {"id": self.calls, "method": method, "params": params}
        if self.session and not method.startswith("Browser."):
            request["sessionId"] = self.session
        self.browser.stdin.write(json.dumps(request).encode() + b"\0")
        while (reply := self.receive()).get("id") != self.calls:
            pass
        assert "result" in reply, reply
        return reply["result"]

    def receive(self):
        while b"\0" not in self.unread:
            is_ready = select.select([self.browser.stdout], [], [], PATIENCE_SECONDS)[0]
            assert is_ready and (more := self.browser.stdout.read(1 << 20)), "Chromium has stopped"
            self.unread += more
        message, self.unread = self.unread.split(b"\0", 1)
        return json.loads(message)

    def run(self, script):
        reply = self.call("Runtime.evaluate", expression=script, awaitPromise=True, userGesture=True)
        assert "exceptionDetails" not in reply, reply
        return reply["result"].get("value")

    def has_button(self, label):
        return self.run(f"{button(label)} != null")

    def click(self, label):
        wait_for(label, lambda: self.has_button(label))
        self.run(f"{button(label)}.click()")

    def ride_to_the_ending(self):
        # The street takes minutes to draw on a GPU that's only software. slow/ has its test.
        self.run("""document.head.append(
            Object.assign(document.createElement("style"), { textContent: ".street { display: none }" }))
        """)

        # An empty basket hurries the float along.
        self.click("Ride Thimble Lane")
        for _ in range(15):
            self.click("Pause and aim")
            self.click("Throw")

    def reset_graphics(self, pressing=None):
        """Presses that button in the half second for which the graphics are gone."""
        press = f"{button(pressing)}.click()" if pressing else ""

        # A canvas of the test's own tells when the page loses its graphics, and gets them back.
        self.run(f"""
            window.witness = document.createElement("canvas")
            witness.getContext("2d").fillRect(0, 0, 10, 10)
            witness.oncontextlost = () => setTimeout(() => {{ {press} }})
            witness.oncontextrestored = () => witness.isBack = true
            new Promise(requestAnimationFrame)
        """)
        self.call("Browser.crashGpuProcess")
        wait_for("the graphics to come back", lambda: self.run("witness.isBack"))

    def screen(self):
        return base64.b64decode(self.call("Page.captureScreenshot")["data"])

    def steady_screen(self):
        def if_steady():
            first = self.screen()
            time.sleep(0.5)
            return self.screen() == first and first

        return wait_for("the screen to keep still", if_steady)

    def look_alike(self, *pngs):
        """The GPU can shade a few edge pixels differently when it draws the same thing again."""
        texts = json.dumps([base64.b64encode(png).decode() for png in pngs])
        return self.run(f"""
            Promise.all({texts}.map(async text => {{
                const bytes = Uint8Array.from(atob(text), letter => letter.charCodeAt())
                const image = await createImageBitmap(new Blob([bytes]))
                const pen = new OffscreenCanvas(image.width, image.height)
                    .getContext("2d", {{ willReadFrequently: true }})
                pen.drawImage(image, 0, 0)
                return new Uint32Array(pen.getImageData(0, 0, image.width, image.height).data.buffer)
            }})).then(([a, b]) =>
                a.length == b.length && a.filter((pixel, i) => pixel != b[i]).length < a.length / 2000)
        """)

    def expect_screen(self, name, expected):
        wait_for(f"{name} to come back", lambda: self.look_alike(self.screen(), expected))

    def expect_survives_reset(self, name):
        before = self.steady_screen()
        self.reset_graphics()
        self.expect_screen(name, before)

    def take_download(self, name):
        path = self.downloads / name
        wait_for(name, lambda: path.exists() and path.stat().st_size > 0)
        contents = path.read_bytes()
        path.unlink()
        return contents


class QuietHandler(http.server.SimpleHTTPRequestHandler):
    def log_message(self, *_):
        pass


@contextlib.contextmanager
def open_site(site):
    handler = functools.partial(QuietHandler, directory=site)
    server = http.server.ThreadingHTTPServer(("127.0.0.1", 0), handler)
    threading.Thread(target=server.serve_forever, daemon=True).start()
    with tempfile.TemporaryDirectory(ignore_cleanup_errors=True) as folder:
        # Chromium reads its commands from descriptor 3, and answers on 4.
        shell = ["sh", "-c", 'exec "$@" 3<&0 4>&1 </dev/null >/dev/null 2>&1', "sh"]
        command = shell + [PROGRAM, *FLAGS, f"--user-data-dir={folder}/profile"]
        browser = subprocess.Popen(command, stdin=subprocess.PIPE, stdout=subprocess.PIPE, bufsize=0)
        try:
            tab = Tab(browser, pathlib.Path(folder))
            tab.call("Page.navigate", url=f"http://127.0.0.1:{server.server_port}/")
            wait_for("the page", lambda: tab.run("document.querySelector('main') != null"))
            yield tab
        finally:
            browser.terminate()
            browser.wait()
