"""Opens the built site in Chromium, for what test_tabs can't ask: cursors, pixels and forced colors."""
import contextlib
import fcntl
import functools
import http.server
import json
import os
import shutil
import subprocess
import tempfile
import threading
import time


class Tab:
    """Speaks the DevTools protocol, whose messages are JSON texts that end in a zero byte."""

    def __init__(self, commands, replies):
        self.commands, self.replies = commands, replies
        self.count, self.session, self.unread = 0, {}, b""
        target = self.send("Target.createTarget", url="about:blank")
        self.session = self.send("Target.attachToTarget", flatten=True, **target)

    def send(self, method, **params):
        self.count += 1
        command = {"id": self.count, "method": method, "params": params, **self.session}
        self.commands.write(json.dumps(command).encode() + b"\0")
        self.commands.flush()
        while True:
            while b"\0" not in self.unread:
                more = self.replies.read1(1 << 20)
                assert more, "Chromium has ended"
                self.unread += more
            text, self.unread = self.unread.split(b"\0", 1)
            reply = json.loads(text)
            if reply.get("id") == self.count:
                assert "error" not in reply, reply
                return reply["result"]

    def run(self, script):
        reply = self.send("Runtime.evaluate", expression=script, returnByValue=True, awaitPromise=True)
        assert "exceptionDetails" not in reply, reply
        return reply["result"].get("value")

    def wait_for(self, selector):
        deadline = time.monotonic() + 60
        while not self.run(f"!!document.querySelector({selector!r})"):
            assert time.monotonic() < deadline, f"there's no {selector}"
            time.sleep(0.05)

    def press(self, selector):
        self.wait_for(selector)
        self.run(f"document.querySelector({selector!r}).click()")

    def set_media(self, features):
        features = {"prefers-reduced-motion": "reduce", **features}
        listed = [{"name": name, "value": value} for name, value in features.items()]
        self.send("Emulation.setEmulatedMedia", features=listed)

    def boxes(self, selector):
        """The x, y, width and height of each match."""
        return self.run(f"""[...document.querySelectorAll({selector!r})]
            .map(it => it.getBoundingClientRect()).map(({{x, y, width, height}}) => ({{x, y, width, height}}))""")

    def pictures(self, boxes):
        """The pixels in each box, as rows of 0xBBGGRR."""
        png = self.send("Page.captureScreenshot")["data"]
        return json.loads(self.run(f"""(async () => {{
            const image = await createImageBitmap(new Blob([Uint8Array.from(atob({png!r}), it => it.charCodeAt())]));
            const canvas = new OffscreenCanvas(image.width, image.height).getContext("2d");
            canvas.drawImage(image, 0, 0);
            return JSON.stringify({json.dumps(boxes)}.map(box => {{
                const edges = [box.x, box.y, box.width, box.height].map(it => Math.round(it * devicePixelRatio));
                const {{data, width, height}} = canvas.getImageData(...edges);
                const pixels = [...new Uint32Array(data.buffer)].map(it => it & 0xffffff);
                return Array.from({{length: height}}, (_, y) => pixels.slice(y * width, (y + 1) * width));
            }}));
        }})()"""))


class QuietFiles(http.server.SimpleHTTPRequestHandler):
    def log_message(self, *_):
        pass


@contextlib.contextmanager
def open_browser():
    # Chromium reads its commands from descriptor 3, and replies on 4.
    (its_input, commands), (replies, its_output) = os.pipe(), os.pipe()

    def connect():
        for number, end in enumerate([fcntl.fcntl(end, fcntl.F_DUPFD, 5) for end in (its_input, its_output)], 3):
            os.dup2(end, number)

    with tempfile.TemporaryDirectory(ignore_cleanup_errors=True) as profile:
        command = [os.environ.get("CHROME_PATH") or shutil.which("chromium") or "google-chrome"]
        command += ["--headless", "--remote-debugging-pipe", "--disable-background-networking"]
        command += [f"--user-data-dir={profile}"]
        # A headless browser otherwise says that its mouse can't hover.
        command.append("--blink-settings=primaryHoverType=2,primaryPointerType=4")
        # Chromium won't start as root with its sandbox. It opens only this site.
        if os.geteuid() == 0:
            command.append("--no-sandbox")
        browser = subprocess.Popen(command, preexec_fn=connect, close_fds=False, stderr=subprocess.DEVNULL)
        os.close(its_input)
        os.close(its_output)

        # Chromium ends when its commands do.
        with open(replies, "rb") as reader, browser, open(commands, "wb") as writer:
            yield Tab(writer, reader)


@contextlib.contextmanager
def open_first_round():
    """Round 1 against Pip, who has taken QUIZEAT and left the player CHADORN to spell with."""
    apples = [
        {"id": id, "letter": ord(letter), "at": {"x": id % 7 * 80 - 240, "y": id // 7 * 200 - 100}}
        for id, letter in enumerate("chadornquizeat")
    ]
    season = {"neighbor": "pip", "seed": 1, "lawn": {"apples": apples, "next_id": 14}, "phase": "fencing", "past": []}
    saved = json.dumps({"current": {"season": season, "notebook": {"neighbor": "pip"}}})

    files = functools.partial(QuietFiles, directory=os.environ["SITE"])
    with open_browser() as tab, http.server.ThreadingHTTPServer(("127.0.0.1", 0), files) as server:
        threading.Thread(target=server.serve_forever, daemon=True).start()
        tab.set_media({})
        tab.send("Emulation.setDeviceMetricsOverride", width=1280, height=800, deviceScaleFactor=2, mobile=False)
        tab.send("Page.enable")
        tab.send("Page.addScriptToEvaluateOnNewDocument", source=f"localStorage.orchard ??= {saved!r}")
        tab.send("Page.navigate", url=f"http://127.0.0.1:{server.server_port}/")
        tab.wait_for(".sliders input")
        type_in(tab, ".sliders input", "0")
        tab.press(".move")
        yield tab
        server.shutdown()


def type_in(tab, selector, text):
    tab.run(f"""{{
        const field = document.querySelector({selector!r});
        field.value = {text!r};
        field.dispatchEvent(new Event("input", {{bubbles: true}}));
    }}""")


def play(tab, word):
    """Passes if the word is empty."""
    tab.wait_for("#word")
    if word:
        type_in(tab, "#word", word)
        tab.press("#spelling .primary:enabled")
    else:
        tab.press("#spelling .ghost")
        tab.press("dialog[open] .primary")
    tab.wait_for("#onward")
