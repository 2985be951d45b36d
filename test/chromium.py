"""Opens the built page in Chromium, for what Stet's test tabs lack: paper, and forced colors."""
import base64
import contextlib
import functools
import http.server
import json
import os
import pathlib
import subprocess
import tempfile
import threading
import time


class Site(http.server.SimpleHTTPRequestHandler):
    def log_message(self, *_):
        pass


class Tab:
    def __init__(self, commands, replies, origin, folder):
        self.commands, self.replies, self.origin, self.folder = commands, replies, origin, folder
        self.unread, self.last_id, self.session = b"", 0, {}
        target = self.call("Target.createTarget", url="about:blank")
        self.session = self.call("Target.attachToTarget", flatten=True, **target)

    def call(self, method, **params):
        """Sends a command of the DevTools protocol, and gives its result."""
        self.last_id += 1
        command = {"id": self.last_id, "method": method, "params": params, **self.session}
        self.commands.write(json.dumps(command).encode() + b"\0")
        self.commands.flush()
        while True:
            while b"\0" not in self.unread:
                more = self.replies.read1(1 << 20)
                assert more, "Chromium has stopped"
                self.unread += more
            message, self.unread = self.unread.split(b"\0", 1)
            reply = json.loads(message)
            if reply.get("id") == self.last_id:
                assert "error" not in reply, reply
                return reply["result"]

    def run(self, script):
        reply = self.call("Runtime.evaluate", expression=script, returnByValue=True, awaitPromise=True)
        assert "exceptionDetails" not in reply, reply
        return reply["result"].get("value")

    def each(self, selector, expression):
        """Gives an expression's value for each element that matches, which it knows as `it`."""
        return self.run(f"[...document.querySelectorAll({json.dumps(selector)})].map(it => {expression})")

    def texts(self, selector):
        return self.each(selector, "it.textContent.trim()")

    def wait_for(self, selector, text=""):
        deadline = time.monotonic() + 60
        while not any(text in it for it in self.texts(selector)):
            assert time.monotonic() < deadline, f"there's no {selector} with {text!r}"
            time.sleep(0.05)

        # Frames bring in what depends on the layout, and then the bars glide to their places.
        self.run("new Promise(done => requestAnimationFrame(() => requestAnimationFrame(done)))")
        self.run("Promise.allSettled(document.getAnimations().map(it => it.finished))")

    def visit(self, address, width=1280, height=720):
        self.call("Emulation.setDeviceMetricsOverride", width=width, height=height, deviceScaleFactor=1, mobile=False)
        self.call("Page.navigate", url=f"{self.origin}/{address}")
        self.wait_for(".step")

    def click(self, selector):
        """Clicks with the mouse, which then stays over the element."""
        self.each(selector, "it.scrollIntoView({ block: 'nearest' })")
        [box] = self.each(selector, "it.getBoundingClientRect().toJSON()")
        x, y = box["x"] + box["width"] / 2, box["y"] + box["height"] / 2
        for kind in ["mouseMoved", "mousePressed", "mouseReleased"]:
            self.call("Input.dispatchMouseEvent", type=kind, x=x, y=y, button="left", clickCount=1)

    def open_file(self, text):
        path = pathlib.Path(self.folder, "a.csv")
        path.write_text(text, encoding="utf-8")
        field = self.call("Runtime.evaluate", expression="document.querySelector('[type=file]')")
        self.call("DOM.setFileInputFiles", files=[str(path)], objectId=field["result"]["objectId"])
        self.wait_for(".source", "a.csv")

    def pdf(self, width, height, backgrounds):
        """The paper's size is in inches, and the margins are the default ones."""
        printed = self.call("Page.printToPDF", paperWidth=width, paperHeight=height, printBackground=backgrounds)
        return base64.b64decode(printed["data"])


@contextlib.contextmanager
def open_tab():
    handler = functools.partial(Site, directory=os.environ["SITE"])
    with http.server.ThreadingHTTPServer(("127.0.0.1", 0), handler) as server:
        threading.Thread(target=server.serve_forever, daemon=True).start()
        with tempfile.TemporaryDirectory(ignore_cleanup_errors=True) as folder:
            flags = ["--headless", "--remote-debugging-pipe", "--hide-scrollbars", f"--user-data-dir={folder}"]
            if os.geteuid() == 0:
                flags.append("--no-sandbox")  # Root can't have one, and only this page is loaded.

            # Chromium takes its commands on descriptor 3, and replies on 4.
            start = ["sh", "-c", 'exec "$@" 3<&0 4>&1 >/dev/null 2>&1', "sh", os.environ.get("CHROME_PATH", "chromium")]
            with subprocess.Popen(start + flags, stdin=subprocess.PIPE, stdout=subprocess.PIPE) as browser:
                try:
                    yield Tab(browser.stdin, browser.stdout, f"http://127.0.0.1:{server.server_port}", folder)
                finally:
                    browser.terminate()
                    server.shutdown()
