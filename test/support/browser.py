"""Drives the built site in Chromium, for the settings and the colors that a page test can't reach."""
import functools
import http.server
import json
import os
import shutil
import subprocess
import tempfile
import threading


class Files(http.server.SimpleHTTPRequestHandler):
    def log_message(self, *_):
        pass


class Tab:
    def __enter__(self):
        files = functools.partial(Files, directory=os.environ["SITE"])
        self.server = http.server.ThreadingHTTPServer(("127.0.0.1", 0), files)
        threading.Thread(target=self.server.serve_forever, daemon=True).start()
        self.profile = tempfile.mkdtemp()
        program = os.environ.get("CHROME_PATH") or os.environ.get("CHROME") or "chromium"

        # Chromium's sandbox doesn't start in most containers, and it only loads this site.
        flags = ["--headless", "--no-sandbox", "--remote-debugging-pipe"]
        flags.append(f"--user-data-dir={self.profile}")

        # Chromium reads commands from descriptor 3, and answers on 4.
        self.chromium = subprocess.Popen(
            ["sh", "-c", 'exec "$@" 3<&0 4>&1 >/dev/null 2>&1', "sh", program, *flags],
            stdin=subprocess.PIPE,
            stdout=subprocess.PIPE,
        )
        self.sent, self.unread, self.session = 0, b"", {}
        target = self.call("Target.createTarget", url="about:blank")
        self.session = self.call("Target.attachToTarget", flatten=True, **target)
        self.call("Page.enable")
        return self

    def __exit__(self, *_):
        self.chromium.stdin.close()
        self.chromium.wait()
        self.server.shutdown()
        shutil.rmtree(self.profile, ignore_errors=True)

    def call(self, method, **params):
        self.sent += 1
        message = {"id": self.sent, "method": method, "params": params, **self.session}
        self.chromium.stdin.write(json.dumps(message).encode() + b"\0")
        self.chromium.stdin.flush()
        reply = self.wait_for(lambda it: it.get("id") == self.sent)
        assert "error" not in reply, reply
        return reply["result"]

    def wait_for(self, is_wanted):
        while True:
            while b"\0" not in self.unread:
                more = self.chromium.stdout.read1(1 << 20)
                assert more, "Chromium has gone"
                self.unread += more
            text, self.unread = self.unread.split(b"\0", 1)
            if is_wanted(message := json.loads(text)):
                return message

    def run(self, function, *arguments):
        """Calls a JavaScript function in the page, and waits for its result."""
        expression = f"({function})(...{json.dumps(arguments)})"
        reply = self.call(
            "Runtime.evaluate", expression=expression, awaitPromise=True, returnByValue=True
        )
        assert "exceptionDetails" not in reply, (arguments, reply["result"])
        return reply["result"].get("value")

    def resize(self, width, height, pixel_ratio=1):
        size = {"width": width, "height": height, "deviceScaleFactor": pixel_ratio}
        self.call("Emulation.setDeviceMetricsOverride", mobile=False, **size)

    def set_look(self, scheme="light", forced="none", is_automatic=False):
        media = {
            "prefers-color-scheme": scheme,
            "forced-colors": forced,
            "prefers-reduced-motion": "reduce",
        }
        features = [{"name": name, "value": value} for name, value in media.items()]
        self.call("Emulation.setEmulatedMedia", features=features)
        self.call("Emulation.setAutoDarkModeOverride", enabled=is_automatic)

    def visit(self):
        self.call("Page.navigate", url=f"http://127.0.0.1:{self.server.server_port}/")
        self.wait_for(lambda it: it.get("method") == "Page.loadEventFired")
        self.run("""async () => {
          while (!document.querySelector(".masthead")) await new Promise(requestAnimationFrame)
        }""")

    def begin(self, deal, picks=""):
        """Begins a game as Robin, with picks such as "Rex to Flo, Vik to Flo with Kenji"."""
        record = {"deal": deal, "name": "Robin", "sex": "female", "style": 0, "edition": "fourth"}
        self.visit()
        self.run("game => localStorage.setItem('game', game)", json.dumps(record))
        self.visit()
        for pick in filter(None, picks.split(",")):
            card, _, anchor, *partner = pick.split()
            self.hold(card)
            self.choose(anchor)
            if partner:
                self.click(f".couple[aria-label$=' {partner[1]}']")

    def click(self, selector):
        self.run("""selector => {
          document.querySelector(selector).dispatchEvent(new MouseEvent("click", { bubbles: true }))
          return new Promise(requestAnimationFrame)
        }""", selector)

    def hold(self, name):
        self.click(f"#hand [aria-label^='{name},']")

    def choose(self, name):
        self.click(f".person[aria-label^='{name},']")
