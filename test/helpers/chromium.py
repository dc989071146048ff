"""Opens the built site in Chromium, for what a page test can't do, such as forcing colors."""
import contextlib
import functools
import http.server
import json
import os
import subprocess
import tempfile
import threading


class QuietHandler(http.server.SimpleHTTPRequestHandler):
    def log_message(self, *_):
        pass


class Tab:
    """Speaks the DevTools protocol over Chromium's pipes."""

    def __init__(self, process):
        self.process, self.unread, self.calls, self.session = process, b"", 0, {}
        context = self.call("Target.createBrowserContext")
        target = self.call("Target.createTarget", url="about:blank", **context)
        self.session = self.call("Target.attachToTarget", flatten=True, **target)

    def call(self, method, **params):
        self.calls += 1
        request = {"id": self.calls, "method": method, "params": params, **self.session}
        self.process.stdin.write(json.dumps(request).encode() + b"\0")
        self.process.stdin.flush()
        while True:
            while b"\0" not in self.unread:
                more = self.process.stdout.read1()
                assert more, "Chromium has stopped"
                self.unread += more
            message, self.unread = self.unread.split(b"\0", 1)
            reply = json.loads(message)
            if reply.get("id") == self.calls:
                assert "result" in reply, reply
                return reply["result"]

    def on(self, selector, function):
        """Waits for a match, calls a JavaScript function on it, and lets the page draw."""
        reply = self.call("Runtime.evaluate", awaitPromise=True, returnByValue=True, expression=f"""
          (async () => {{
            const find = () => document.querySelector({json.dumps(selector)})
            const frame = () => new Promise(requestAnimationFrame)
            for (let i = 0; i < 1000 && !find(); i++) await frame()
            const result = ({function})(find())
            await frame()
            return result
          }})()""")
        assert "exceptionDetails" not in reply, (selector, reply)
        return reply["result"].get("value")

    def click(self, selector):
        self.on(selector, "it => it.click()")
        self.on("body", "_ => Promise.allSettled(document.getAnimations().map(it => it.finished))")

    def box(self, selector):
        return self.on(selector, "it => it.getBoundingClientRect().toJSON()")

    def picture(self, selector):
        """How green each of an element's pixels is, from 0 to 255, which is near to how bright."""
        png = self.call("Page.captureScreenshot", clip={**self.box(selector), "scale": 1})["data"]
        return self.on(selector, f"""async _ => {{
          const image = await createImageBitmap(new Blob([Uint8Array.from(atob("{png}"), c => c.charCodeAt())]))
          const pen = new OffscreenCanvas(image.width, image.height).getContext("2d")
          pen.drawImage(image, 0, 0)
          return [...pen.getImageData(0, 0, image.width, image.height).data.filter((_, i) => i % 4 == 1)]
        }}""")

    def mouse(self, action, selector):
        """Has the mouse "Pressed" or "Moved" at an element's middle, with its button down."""
        box = self.box(selector)
        x, y = box["x"] + box["width"] / 2, box["y"] + box["height"] / 2
        self.call("Input.dispatchMouseEvent", type=f"mouse{action}", x=x, y=y, button="left", buttons=1)


@contextlib.contextmanager
def first_visit(media):
    """Gives a tab that shows Cabinet 1, on a device that has these media features."""
    handler = functools.partial(QuietHandler, directory=os.environ["SITE"])
    server = http.server.ThreadingHTTPServer(("127.0.0.1", 0), handler)
    threading.Thread(target=server.serve_forever, daemon=True).start()
    with tempfile.TemporaryDirectory(ignore_cleanup_errors=True) as profile:
        chromium = [os.environ.get("CHROME_PATH", "chromium"), "--headless", "--remote-debugging-pipe"]
        chromium += [f"--user-data-dir={profile}"] + (["--no-sandbox"] if os.getuid() == 0 else [])

        # Chromium reads from descriptor 3, and writes to 4.
        shell = ["sh", "-c", 'exec "$@" 3<&0 4>&1 </dev/null >/dev/null 2>&1', "sh"]
        with subprocess.Popen(shell + chromium, stdin=subprocess.PIPE, stdout=subprocess.PIPE) as process:
            try:
                tab = Tab(process)
                tab.call("Emulation.setDeviceMetricsOverride", width=1280, height=800, deviceScaleFactor=1, mobile=False)
                tab.call("Emulation.setEmulatedMedia", features=[{"name": k, "value": v} for k, v in media.items()])
                tab.call("Page.navigate", url=f"http://127.0.0.1:{server.server_port}/")
                yield tab
            finally:
                process.terminate()
                server.shutdown()
