#!/usr/bin/env python3
"""Opens a picture from $PROGRAM --sound in Chromium, clicks its horn, and listens.

It knows nothing of the picture's script. It taps whatever is sent to the speakers, and finds that
in the WAV.
"""
import array
import os
import pathlib
import subprocess
import time
import wave

from chromium import Browser, wait_until

RATE = 24_000  # frames a second
MOST_LAG = 0.1  # seconds

# These two are busy and seldom line up, so a second of their sound can only be placed in one way.
CAST = ["-r", "LRLLRRR", "-r", "RLLRRLRL"]

TAP = """
const connect = AudioNode.prototype.connect;
AudioNode.prototype.connect = function (target) {
  if (target instanceof AudioDestinationNode) {
    window.tap ??= new AnalyserNode(this.context, { fftSize: 32768 });
    connect.call(this, tap);
  }
  return connect.apply(this, arguments);
};

// Returns the picture's time, and the sound that has just led up to it, in one channel.
window.listen = () => {
  const levels = new Float32Array(32768);
  window.tap?.getFloatTimeDomainData(levels);
  return [document.documentElement.getCurrentTime(), Array.from(levels, level => level * 32768)];
};
"""


class Listener(Browser):
    def __init__(self):
        super().__init__()
        self.call("Page.addScriptToEvaluateOnNewDocument", source=TAP)

    def is_silent(self):
        return not any(self.run("listen()")[1])


def read_loop(name):
    with wave.open(name) as file:
        samples = array.array("h", file.readframes(file.getnframes()))
    return [(left + right) / 2 for left, right in zip(samples[::2], samples[1::2])]


def is_in_time(browser, loop):
    """Whether the last second's sound is an unbroken piece of the WAV, at the picture's moment."""
    now, heard = browser.run("listen()")
    heard = heard[-RATE:]
    frames = sorted(range(0, RATE, 7), key=lambda frame: -abs(heard[frame]))
    return any(heard) and any(
        all(abs(heard[frame] - loop[(start + frame) % len(loop)]) < 2 for frame in frames)
        for start in range(round((now - 1 - MOST_LAG) * RATE), round((now - 1 + MOST_LAG) * RATE))
    )


def check_horn(browser, loop):
    browser.open("a.svg")
    off = browser.look(browser.horn())
    time.sleep(1)
    assert browser.is_silent(), "it didn't start silent"

    print("joining part of the way through", flush=True)
    browser.click_horn()
    wait_until(lambda: is_in_time(browser, loop))
    assert browser.look(browser.horn()) != off, "the horn doesn't show that it's on"

    # The jump stands in for two clocks that have drifted apart.
    print("catching up, and playing across the join of a later loop", flush=True)
    join = 100 * len(loop) / RATE

    def crosses_the_join():
        browser.run(f"document.documentElement.setCurrentTime({join - 1.5})")
        time.sleep(2)
        return is_in_time(browser, loop)

    wait_until(crosses_the_join)

    print("turning off, and on again in a hurry", flush=True)
    browser.click_horn()
    wait_until(browser.is_silent)
    assert browser.look(browser.horn()) == off, "the horn doesn't show that it's off"
    for _ in range(3):
        browser.click_horn()
    wait_until(lambda: is_in_time(browser, loop))

    print("turning off before the sound has loaded", flush=True)
    browser.open("a.svg")
    browser.run("for (const _ of [1, 2]) document.querySelector('[role=button]').dispatchEvent(new Event('click'))")
    time.sleep(1)
    assert browser.is_silent() and browser.look(browser.horn()) == off


def check_where_it_cannot_play(browser):
    print("without Web Audio, and as a web page's image", flush=True)
    browser.open("a.svg")
    off = browser.look(browser.horn())
    browser.run("delete window.AudioContext")
    browser.click_horn()
    wait_until(lambda: browser.look(browser.horn()) == off)

    pathlib.Path("page.html").write_text("<img src='a.svg' width='540'>")
    browser.open("page.html")
    frames = set()
    wait_until(lambda: frames.add(browser.look()) or len(frames) > 3)


subprocess.run([os.environ["PROGRAM"], *CAST, "--sound", "-o", "a.svg", "-w", "a.wav"], check=True)
with Listener() as browser:
    check_horn(browser, read_loop("a.wav"))
    check_where_it_cannot_play(browser)
