#!/usr/bin/env python3
"""Opens a picture from $PROGRAM --sound in Chromium, clicks its horn, and listens.

It knows nothing of the picture's script. It taps whatever is sent to the speakers, and finds that
in the WAV.
"""
import array
import pathlib
import time
import wave

import program
from chromium import Browser, wait_until

RATE = 24_000  # frames a second
MOST_LAG = 0.1  # seconds

# These two are busy and seldom line up, so a second of their sound can only be placed in one way.
CAST = "-r LRLLRRR -r RLLRRLRL"

TAP = """
const taps = new Map();  // by audio context
const connect = AudioNode.prototype.connect;
AudioNode.prototype.connect = function (target) {
  if (target instanceof AudioDestinationNode) {
    if (!taps.has(this.context)) taps.set(this.context, new AnalyserNode(this.context, { fftSize: 32768 }));
    connect.call(this, taps.get(this.context));
  }
  return connect.apply(this, arguments);
};

// Returns a picture's time, and each sound that has just led up to it, in one channel.
window.listen = picture => {
  const sounds = [...taps.values()].map(tap => {
    const levels = new Float32Array(32768);
    tap.getFloatTimeDomainData(levels);
    return levels;
  });

  const now = document.querySelectorAll('svg')[picture].getCurrentTime();
  const heard = sounds.filter(levels => levels.some(level => level));
  return [now, heard.map(levels => Array.from(levels, level => level * 32768))];
};
"""


class Listener(Browser):
    def __init__(self):
        super().__init__()
        self.call("Page.addScriptToEvaluateOnNewDocument", source=TAP)

    def count_sounds(self):
        return self.run("listen(0)[1].length")

    def is_silent(self):
        return self.count_sounds() == 0


def read_loop(name):
    with wave.open(name) as file:
        samples = array.array("h", file.readframes(file.getnframes()))
    return [(left + right) / 2 for left, right in zip(samples[::2], samples[1::2])]


def is_in_time(browser, loop, picture=0, sounds=1):
    """Whether that many sounds are playing, and one is this picture's."""
    now, heard = browser.run(f"listen({picture})")
    return len(heard) == sounds and any(leads_up_to(now, each[-RATE:], loop) for each in heard)


def leads_up_to(now, heard, loop):
    """Whether a second's sound is an unbroken piece of the WAV, which ends at this moment."""
    frames = sorted(range(0, RATE, 7), key=lambda frame: -abs(heard[frame]))
    return any(heard) and any(
        all(abs(heard[frame] - loop[(start + frame) % len(loop)]) < 2 for frame in frames)
        for start in range(round((now - 1 - MOST_LAG) * RATE), round((now - 1 + MOST_LAG) * RATE))
    )


def check_horn(browser, loop):
    browser.open("a.svg")
    off = browser.look(browser.horn())
    time.sleep(1)
    assert browser.is_silent(), "it didn't start silent"

    print("joining part of the way through", flush=True)
    browser.click_horn()
    wait_until(lambda: is_in_time(browser, loop))
    assert browser.look(browser.horn()) != off, "the horn doesn't show that it's on"

    # The jump stands in for two clocks that have drifted apart.
    print("catching up, and playing across the join of a later loop", flush=True)
    join = 100 * len(loop) / RATE

    def crosses_the_join():
        browser.run(f"document.documentElement.setCurrentTime({join - 1.5})")
        time.sleep(2)
        return is_in_time(browser, loop)

    wait_until(crosses_the_join)

    print("turning off, and on again in a hurry", flush=True)
    browser.click_horn()
    wait_until(browser.is_silent)
    assert browser.look(browser.horn()) == off, "the horn doesn't show that it's off"
    for _ in range(3):
        browser.click_horn()
    wait_until(lambda: is_in_time(browser, loop))

    print("turning off before the sound has loaded", flush=True)
    browser.open("a.svg")
    browser.run("for (const _ of [1, 2]) document.querySelector('[role=button]').dispatchEvent(new Event('click'))")
    time.sleep(1)
    assert browser.is_silent() and browser.look(browser.horn()) == off


def check_where_it_cannot_play(browser):
    print("without Web Audio, and as a web page's image", flush=True)
    browser.open("a.svg")
    off = browser.look(browser.horn())
    browser.run("delete window.AudioContext")
    browser.click_horn()
    wait_until(lambda: browser.look(browser.horn()) == off)

    pathlib.Path("page.html").write_text("<img src='a.svg' width='540'>")
    browser.open("page.html")
    frames = set()
    wait_until(lambda: frames.add(browser.look()) or len(frames) > 3)


def check_pasted(browser, pictures):
    """Turns each horn on, from the last to the first, and then off in the same order."""
    print(f"with {len(pictures)} pictures pasted into one page", flush=True)
    browser.paste(text for text, _ in pictures)

    # Their clocks differ, so that even two copies of one picture sound different.
    browser.run("document.querySelectorAll('svg').forEach((svg, index) => svg.setCurrentTime(3 * index))")
    horns = range(len(pictures))
    looks = lambda: [browser.look(browser.horn(index)) for index in horns]
    off, playing = looks(), set()
    for clicked in [*reversed(horns)] * 2:
        browser.click_horn(clicked)
        playing ^= {clicked}
        wait_until(lambda: browser.count_sounds() == len(playing))
        for index in playing:
            wait_until(lambda: is_in_time(browser, pictures[index][1], index, len(playing)))
        assert {index for index, look in enumerate(looks()) if look != off[index]} == playing, "the wrong horn is on"


def save_with_sound(arguments):
    """Writes a.svg, and returns its text and its sound."""
    program.make(f"{arguments} --sound -o a.svg -w a.wav")
    return pathlib.Path("a.svg").read_text(), read_loop("a.wav")


with Listener() as browser:
    check_pasted(browser, [save_with_sound("-n 3 -s 2 -p 1"), save_with_sound("-n 3 -s 5 -p 2")])
    picture = save_with_sound(CAST)
    check_pasted(browser, [picture, picture])
    check_horn(browser, picture[1])
    check_where_it_cannot_play(browser)
