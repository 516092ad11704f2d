"""Drives Chromium over its debugging pipe, to read the pixels that it paints. A scene can't."""
import base64
import contextlib
import fcntl
import json
import os
import shutil
import signal
import subprocess
import time
import zlib

NAMES = ["chromium", "chromium-browser", "chrome-headless-shell", "google-chrome"]


class Tab:
    def __init__(self, commands, replies):
        self.commands, self.replies, self.unread, self.count, self.session = commands, replies, b"", 0, {}
        target = self.send("Target.createTarget", url="about:blank")
        self.session = self.send("Target.attachToTarget", flatten=True, **target)

    def send(self, method, **params):
        self.count += 1
        command = {"id": self.count, "method": method, "params": params} | self.session
        os.write(self.commands, json.dumps(command).encode() + b"\0")
        while True:
            while b"\0" not in self.unread:
                more = os.read(self.replies, 1 << 16)
                assert more, "Chromium has stopped"
                self.unread += more
            message, self.unread = self.unread.split(b"\0", 1)
            reply = json.loads(message)
            if reply.get("id") == self.count:
                assert "error" not in reply, reply
                return reply["result"]

    def evaluate(self, script):
        return self.send("Runtime.evaluate", expression=script, returnByValue=True)["result"].get("value")

    def wait_until(self, script):
        deadline = time.monotonic() + 60
        while not self.evaluate(script):
            assert time.monotonic() < deadline, f"{script} never came true"
            time.sleep(0.05)

    def resize(self, width):
        self.send("Emulation.setDeviceMetricsOverride", width=width, height=800, deviceScaleFactor=1, mobile=False)

    def row_of_pixels(self, x, y, width):
        """Returns each one's red, green and blue. `x` and `y` are from the page's corner."""
        clip = {"x": x, "y": y, "width": width, "height": 1, "scale": 1}
        png = base64.b64decode(self.send("Page.captureScreenshot", clip=clip)["data"])
        size, packed, at = {2: 3, 6: 4}[png[25]], b"", 8
        while at < len(png):
            length = int.from_bytes(png[at : at + 4], "big")
            if png[at + 4 : at + 8] == b"IDAT":
                packed += png[at + 8 : at + 8 + length]
            at += length + 12

        # With no row above it, each of PNG's filters subtracts some of the pixel to the left.
        kind, *row = zlib.decompress(packed)
        for i in range(size, len(row)):
            left = row[i - size]
            row[i] = (row[i] + [0, left, 0, left // 2, left][kind]) % 256
        return [tuple(row[i : i + 3]) for i in range(0, len(row), size)]


@contextlib.contextmanager
def open_tab(folder):
    program = next(filter(None, map(shutil.which, NAMES)), None)
    assert program, "this needs Chromium on the PATH"
    (its_input, commands), (replies, its_output) = os.pipe(), os.pipe()

    def move_pipes():
        for number, end in enumerate([fcntl.fcntl(end, fcntl.F_DUPFD, 10) for end in (its_input, its_output)], 3):
            os.dup2(end, number)

    # It only opens this program's own page, and its sandbox won't start in most containers.
    flags = ["--headless", "--no-sandbox", "--no-proxy-server", "--disable-background-networking"]
    flags += ["--remote-debugging-pipe", "--force-color-profile=srgb", f"--user-data-dir={folder}/chromium"]
    process = subprocess.Popen(
        [program, *flags], preexec_fn=move_pipes, close_fds=False, start_new_session=True, stderr=subprocess.DEVNULL
    )
    os.close(its_input)
    os.close(its_output)
    try:
        yield Tab(commands, replies)
    finally:
        os.killpg(process.pid, signal.SIGKILL)
        process.wait()
