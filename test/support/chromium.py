"""Plays the built site in Chromium, for the input that Stet's page tests can't give or measure."""
import fcntl
import functools
import http.server
import json
import os
import shutil
import signal
import subprocess
import sys
import tempfile
import threading
import time

PATIENCE_SECONDS = 30
LONGEST_RUN_SECONDS = 300
BUTTON_BITS = {"none": 0, "left": 1, "right": 2, "middle": 4, "back": 8, "forward": 16}
FLOORS_AND_COLUMNS = {"lantern": (4, 4), "nocturne": (8, 6)}


class Tab:
    def __init__(self, origin, requests, replies):
        self.origin, self.requests, self.replies = origin, requests, replies
        self.sent, self.session = 0, {}
        target = self.call("Target.createTarget", url="about:blank")
        self.session = self.call("Target.attachToTarget", flatten=True, **target)

    def send(self, method, **params):
        """Doesn't wait for the page, just as a hand doesn't."""
        self.sent += 1
        request = {"id": self.sent, "method": method, "params": params, **self.session}
        self.requests.write(json.dumps(request).encode() + b"\0")

    def call(self, method, **params):
        self.send(method, **params)
        reply = next(it for it in self.replies if it.get("id") == self.sent)
        assert "error" not in reply, (method, reply)
        return reply["result"]

    def ask(self, expression):
        answer = self.call(
            "Runtime.evaluate", expression=expression, returnByValue=True, awaitPromise=True
        )
        assert "exceptionDetails" not in answer, (expression, answer)
        return answer["result"].get("value")

    def settle(self):
        self.ask("new Promise(done => requestAnimationFrame(() => requestAnimationFrame(done)))")

    def wait_for(self, expression):
        deadline = time.monotonic() + PATIENCE_SECONDS
        while not self.ask(f"Boolean({expression})"):
            assert time.monotonic() < deadline, f"never true: {expression}"
            time.sleep(0.05)
        self.settle()

    def open(self, slug, is_phone=False):
        width, height = (360, 740) if is_phone else (1280, 800)
        self.call(
            "Emulation.setDeviceMetricsOverride",
            width=width, height=height, deviceScaleFactor=1, mobile=is_phone,
        )
        self.call("Emulation.setTouchEmulationEnabled", enabled=is_phone)
        self.call("Storage.clearDataForOrigin", origin=self.origin, storageTypes="local_storage")
        self.call("Page.navigate", url=f"{self.origin}/?at={slug}")
        self.wait_for("document.querySelector('canvas')")

    def wait_for_tower(self, title):
        self.wait_for(f"document.querySelector('header button')?.textContent == '{title}'")

    def text(self, selector):
        return self.ask(f"document.querySelector(`{selector}`).textContent")

    def box(self, selector):
        return self.ask(f"document.querySelector(`{selector}`).getBoundingClientRect().toJSON()")

    def middle(self, selector):
        box = self.box(selector)
        return box["x"] + box["width"] / 2, box["y"] + box["height"] / 2

    def place(self, across, down):
        """A place on the first canvas, measured in cells. This follows Layout.fit."""
        floors, columns = FLOORS_AND_COLUMNS[self.ask("location.search").split("-")[1]]
        box = self.box("canvas")
        widest = (box["width"] - 66) / columns
        tallest = (box["height"] - min(max(box["height"] - 400, 66), 92) - 64) / floors
        wanted = min(widest, 36 + widest * 0.36)
        width, height = min(wanted, tallest * 1.2), min(tallest, wanted * 1.3)
        left = box["x"] + (box["width"] - width * columns - 18) / 2
        return left + across * width, box["bottom"] - 64 - (floors - down) * height

    def marks(self):
        """The saved marks of each tower that has any."""
        saved = json.loads(self.ask("localStorage['whose-windows'] ?? '{}'"))
        return {slug: marks for slug, marks in saved.get("drafts", {}).items() if marks}

    def can_undo(self):
        return not self.ask("document.querySelector('[aria-label=Undo]').disabled")

    def mouse(self, kind, point, button="none", clicks=1):
        held = 0 if kind == "Released" else BUTTON_BITS[button]
        self.call(
            "Input.dispatchMouseEvent",
            type=f"mouse{kind}", x=point[0], y=point[1],
            button=button, buttons=held, clickCount=clicks,
        )

    def press(self, *path, button="left"):
        """Clicks a point, or drags through several."""
        self.mouse("Moved", path[0])
        self.mouse("Pressed", path[0], button)
        for point in path[1:]:
            self.mouse("Moved", point, button)
        self.mouse("Released", path[-1], button)
        self.settle()

    def touch(self, *fingers):
        """Puts down any of these fingers that isn't down yet."""
        self.send_touch("touchStart", fingers)

    def slide(self, *moves):
        """Each finger that's down has a move, from one point to another."""
        for step in range(1, 9):
            fingers = [[a + (b - a) * step / 8 for a, b in zip(*move)] for move in moves]
            self.send_touch("touchMove", fingers)

    def lift(self):
        self.send_touch("touchEnd", [])

    def send_touch(self, kind, fingers):
        points = [{"id": at, "x": x, "y": y} for at, (x, y) in enumerate(fingers)]
        self.call("Input.dispatchTouchEvent", type=kind, touchPoints=points)
        self.settle()


class QuietFiles(http.server.SimpleHTTPRequestHandler):
    def log_message(self, *_):
        pass


def messages(pipe):
    rest = b""
    while chunk := os.read(pipe, 1 << 16):
        *whole, rest = (rest + chunk).split(b"\0")
        yield from map(json.loads, whole)


def start_chromium(profile):
    """Returns the process, and the pipes that Chromium has as its files 3 and 4."""
    (its_input, requests), (replies, its_output) = os.pipe(), os.pipe()

    def connect():
        ends = [fcntl.fcntl(it, fcntl.F_DUPFD_CLOEXEC, 5) for it in (its_input, its_output)]
        for number, end in enumerate(ends, start=3):
            os.dup2(end, number)

    program = os.getenv("CHROME") or os.getenv("CHROME_PATH") or shutil.which("chromium")
    flags = ["--headless", "--remote-debugging-pipe", "--disable-background-networking"]
    if os.geteuid() == 0:
        flags.append("--no-sandbox")  # Chromium has no sandbox for root.
    process = subprocess.Popen(
        [program, *flags, f"--user-data-dir={profile}"],
        preexec_fn=connect, close_fds=False, stderr=subprocess.DEVNULL,
    )
    os.close(its_input)
    os.close(its_output)
    return process, open(requests, "wb", buffering=0), messages(replies)


def run(*tests):
    """Gives each test a new tab."""
    signal.signal(signal.SIGALRM, lambda *_: sys.exit("Chromium stopped answering"))
    signal.alarm(LONGEST_RUN_SECONDS)
    files = functools.partial(QuietFiles, directory=os.environ["SITE"])
    server = http.server.ThreadingHTTPServer(("127.0.0.1", 0), files)
    with tempfile.TemporaryDirectory(ignore_cleanup_errors=True) as profile:
        process, requests, replies = start_chromium(profile)
        threading.Thread(target=server.serve_forever, daemon=True).start()
        try:
            for test in tests:
                tab = Tab(f"http://127.0.0.1:{server.server_port}", requests, replies)
                test(tab)
                tab.call("Page.close")
                print("passed:", test.__name__.replace("_", " "))
        finally:
            process.terminate()
            process.wait()
