"""Chromium, driven through its DevTools pipes, for the scripts that need a real browser."""
import base64
import json
import os
import pathlib
import re
import shutil
import subprocess
import sys
import time
import zlib


class Browser:
    """Use it in a `with`. If there's no Chromium, the script is skipped."""

    def __init__(self):
        program = shutil.which("chromium")
        if not program:
            pathlib.Path(os.environ["SKIP_FILE"]).write_text("this needs Chromium")
            sys.exit()

        flags = "--headless --no-sandbox --remote-debugging-pipe --user-data-dir=profile --window-size=600,900"
        flags += " --disable-partial-raster"  # Otherwise a few pixels depend on what was drawn before.
        command = ["sh", "-c", f'exec "$0" {flags} 3<&0 4>&1 </dev/null >/dev/null 2>&1', program]
        self.process = subprocess.Popen(command, stdin=subprocess.PIPE, stdout=subprocess.PIPE)
        self.unread, self.calls, self.session = b"", 0, {}
        target = self.call("Target.createTarget", url="about:blank")
        self.session = self.call("Target.attachToTarget", flatten=True, **target)
        self.call("Page.enable")

    def call(self, method, **params):
        self.calls += 1
        request = {"id": self.calls, "method": method, "params": params, **self.session}
        self.process.stdin.write(json.dumps(request).encode() + b"\0")
        self.process.stdin.flush()
        while True:
            while b"\0" not in self.unread:
                more = self.process.stdout.read1()
                assert more, "the browser stopped"
                self.unread += more
            message, self.unread = self.unread.split(b"\0", 1)
            if (reply := json.loads(message)).get("id") == self.calls:
                return reply["result"]

    def run(self, script):
        reply = self.call("Runtime.evaluate", expression=script, returnByValue=True)
        assert "exceptionDetails" not in reply, reply
        return reply["result"].get("value")

    def open(self, name):
        self.run("window.isOld = true")
        self.call("Page.navigate", url=pathlib.Path(name).resolve().as_uri())
        wait_until(lambda: self.run("!window.isOld && document.readyState == 'complete'"))

    def paste(self, pictures, rest=""):
        """Opens a web page that has each picture's text in a box of its own, and then the rest."""
        boxes = "".join(f"<div style='float: left; width: 216px; height: 310px'>{each}</div>" for each in pictures)
        pathlib.Path("page.html").write_text(f"<!doctype html><meta charset='utf-8'>{boxes}{rest}")
        self.open("page.html")

    def box(self, selector, index):
        return self.run(f"document.querySelectorAll('{selector}')[{index}].getBoundingClientRect().toJSON()")

    def horn(self, index=0):
        return self.box("[role=button]", index)

    def click_horn(self, index=0):
        box = self.horn(index)
        x, y = box["x"] + box["width"] / 2, box["y"] + box["height"] / 2
        for kind in ("mousePressed", "mouseReleased"):
            self.call("Input.dispatchMouseEvent", type=kind, x=x, y=y, button="left", clickCount=1)

    def look(self, box=None):
        clip = box and {"clip": {"scale": 1, **{key: box[key] for key in ("x", "y", "width", "height")}}}
        return self.call("Page.captureScreenshot", **(clip or {}))["data"]

    def printout(self):
        """Returns all that's drawn on the paper, without the PDF's dates."""
        pdf = base64.b64decode(self.call("Page.printToPDF", generateTaggedPDF=False)["data"])
        streams = re.findall(rb"/FlateDecode[^>]*>> stream\n(.*?)\nendstream", pdf, re.DOTALL)
        assert streams, "nothing was printed"
        return [zlib.decompress(stream) for stream in streams]

    def __enter__(self):
        return self

    def __exit__(self, *_):
        self.process.stdin.close()
        self.process.wait()


def frozen(text):
    """Leaves just the still pose, which test/posters.py shows to be the first frame."""
    return re.sub("<animate[^>]*>|<style>.*?</style>|<script>.*?</script>", "", text, flags=re.DOTALL)


def wait_until(condition):
    deadline = time.monotonic() + 20
    while not condition():
        assert time.monotonic() < deadline, "it never happened"
        time.sleep(0.1)
