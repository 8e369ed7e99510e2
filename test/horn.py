#!/usr/bin/env python3
"""Opens a picture from $PROGRAM --sound in Chromium, clicks its horn, and listens.

It knows nothing of the picture's script. It taps whatever is sent to the speakers, and finds that
in the WAV.
"""
import array
import json
import os
import pathlib
import shutil
import subprocess
import sys
import time
import wave

RATE = 24_000  # frames a second
MOST_LAG = 0.1  # seconds

# These two are busy and seldom line up, so a second of their sound can only be placed in one way.
CAST = ["-r", "LRLLRRR", "-r", "RLLRRLRL"]

TAP = """
const connect = AudioNode.prototype.connect;
AudioNode.prototype.connect = function (target) {
  if (target instanceof AudioDestinationNode) {
    window.tap ??= new AnalyserNode(this.context, { fftSize: 32768 });
    connect.call(this, tap);
  }
  return connect.apply(this, arguments);
};

// Returns the picture's time, and the sound that has just led up to it, in one channel.
window.listen = () => {
  const levels = new Float32Array(32768);
  window.tap?.getFloatTimeDomainData(levels);
  return [document.documentElement.getCurrentTime(), Array.from(levels, level => level * 32768)];
};
"""


class Browser:
    """Chromium, driven through its DevTools pipes."""

    def __init__(self, program):
        flags = "--headless --no-sandbox --remote-debugging-pipe --user-data-dir=profile --window-size=600,900"
        command = ["sh", "-c", f'exec "$0" {flags} 3<&0 4>&1 </dev/null >/dev/null 2>&1', program]
        self.process = subprocess.Popen(command, stdin=subprocess.PIPE, stdout=subprocess.PIPE)
        self.unread, self.calls, self.session = b"", 0, {}
        target = self.call("Target.createTarget", url="about:blank")
        self.session = self.call("Target.attachToTarget", flatten=True, **target)
        self.call("Page.enable")
        self.call("Page.addScriptToEvaluateOnNewDocument", source=TAP)

    def call(self, method, **params):
        self.calls += 1
        request = {"id": self.calls, "method": method, "params": params, **self.session}
        self.process.stdin.write(json.dumps(request).encode() + b"\0")
        self.process.stdin.flush()
        while True:
            while b"\0" not in self.unread:
                more = self.process.stdout.read1()
                assert more, "the browser stopped"
                self.unread += more
            message, self.unread = self.unread.split(b"\0", 1)
            if (reply := json.loads(message)).get("id") == self.calls:
                return reply["result"]

    def run(self, script):
        reply = self.call("Runtime.evaluate", expression=script, returnByValue=True)
        assert "exceptionDetails" not in reply, reply
        return reply["result"].get("value")

    def open(self, name):
        self.run("window.isOld = true")
        self.call("Page.navigate", url=pathlib.Path(name).resolve().as_uri())
        wait_until(lambda: self.run("!window.isOld && document.readyState == 'complete'"))

    def horn(self):
        return self.run("document.getElementById('horn').getBoundingClientRect().toJSON()")

    def click_horn(self):
        box = self.horn()
        x, y = box["x"] + box["width"] / 2, box["y"] + box["height"] / 2
        for kind in ("mousePressed", "mouseReleased"):
            self.call("Input.dispatchMouseEvent", type=kind, x=x, y=y, button="left", clickCount=1)

    def look(self, box=None):
        clip = box and {"clip": {"scale": 1, **{key: box[key] for key in ("x", "y", "width", "height")}}}
        return self.call("Page.captureScreenshot", **(clip or {}))["data"]

    def is_silent(self):
        return not any(self.run("listen()")[1])

    def close(self):
        self.process.stdin.close()
        self.process.wait()


def wait_until(condition):
    deadline = time.monotonic() + 20
    while not condition():
        assert time.monotonic() < deadline, "it never happened"
        time.sleep(0.1)


def read_loop(name):
    with wave.open(name) as file:
        samples = array.array("h", file.readframes(file.getnframes()))
    return [(left + right) / 2 for left, right in zip(samples[::2], samples[1::2])]


def is_in_time(browser, loop):
    """Whether the last second's sound is an unbroken piece of the WAV, at the picture's moment."""
    now, heard = browser.run("listen()")
    heard = heard[-RATE:]
    frames = sorted(range(0, RATE, 7), key=lambda frame: -abs(heard[frame]))
    return any(heard) and any(
        all(abs(heard[frame] - loop[(start + frame) % len(loop)]) < 2 for frame in frames)
        for start in range(round((now - 1 - MOST_LAG) * RATE), round((now - 1 + MOST_LAG) * RATE))
    )


def check_horn(browser, loop):
    browser.open("a.svg")
    off = browser.look(browser.horn())
    time.sleep(1)
    assert browser.is_silent(), "it didn't start silent"

    print("joining part of the way through", flush=True)
    browser.click_horn()
    wait_until(lambda: is_in_time(browser, loop))
    assert browser.look(browser.horn()) != off, "the horn doesn't show that it's on"

    # The jump stands in for two clocks that have drifted apart.
    print("catching up, and playing across the join of a later loop", flush=True)
    join = 100 * len(loop) / RATE

    def crosses_the_join():
        browser.run(f"document.documentElement.setCurrentTime({join - 1.5})")
        time.sleep(2)
        return is_in_time(browser, loop)

    wait_until(crosses_the_join)

    print("turning off, and on again in a hurry", flush=True)
    browser.click_horn()
    wait_until(browser.is_silent)
    assert browser.look(browser.horn()) == off, "the horn doesn't show that it's off"
    for _ in range(3):
        browser.click_horn()
    wait_until(lambda: is_in_time(browser, loop))

    print("turning off before the sound has loaded", flush=True)
    browser.open("a.svg")
    browser.run("for (const _ of [1, 2]) document.getElementById('horn').dispatchEvent(new Event('click'))")
    time.sleep(1)
    assert browser.is_silent() and browser.look(browser.horn()) == off


def check_where_it_cannot_play(browser):
    print("without Web Audio, and as a web page's image", flush=True)
    browser.open("a.svg")
    off = browser.look(browser.horn())
    browser.run("delete window.AudioContext")
    browser.click_horn()
    wait_until(lambda: browser.look(browser.horn()) == off)

    pathlib.Path("page.html").write_text("<img src='a.svg' width='540'>")
    browser.open("page.html")
    frames = set()
    wait_until(lambda: frames.add(browser.look()) or len(frames) > 3)


chromium = shutil.which("chromium")
if not chromium:
    pathlib.Path(os.environ["SKIP_FILE"]).write_text("this needs Chromium")
    sys.exit()

subprocess.run([os.environ["PROGRAM"], *CAST, "--sound", "-o", "a.svg", "-w", "a.wav"], check=True)
browser = Browser(chromium)
try:
    check_horn(browser, read_loop("a.wav"))
    check_where_it_cannot_play(browser)
finally:
    browser.close()
