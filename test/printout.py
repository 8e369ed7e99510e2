#!/usr/bin/env python3
"""Prints posters from $PROGRAM in Chromium, and checks that the paper shows their first frame."""
import pathlib
import random
import re
import time

import program
from chromium import Browser, frozen, wait_until


def open_poster(browser, arguments):
    """Returns what its first frame looks like on paper."""
    program.make(f"{arguments} -o poster.svg")
    pathlib.Path("frozen.svg").write_text(frozen(pathlib.Path("poster.svg").read_text()))
    browser.open("frozen.svg")
    first_frame = browser.printout()
    browser.open("poster.svg")
    return first_frame


def check_after_a_wait(browser):
    first_frame = open_poster(browser, "-r L.R. -r LR.. --poster 1")
    for seconds in (3, 6):
        time.sleep(3)
        assert browser.printout() == first_frame, f"after {seconds} seconds, it isn't the first frame"


def check_at_any_moment(browser, rng, has_sound):
    workers = rng.randint(2, 6)
    arguments = f"-n {workers} -s {rng.randrange(1000)} -p {rng.randint(1, workers)} " + has_sound * "--sound"
    print("printing", arguments, flush=True)
    first_frame = open_poster(browser, arguments)
    assert has_sound or not re.search(r"<script| on\w+=", pathlib.Path("poster.svg").read_text())

    for _ in range(2):
        moment = rng.uniform(0, 600)
        browser.run(f"document.documentElement.setCurrentTime({moment})")
        assert browser.printout() == first_frame, f"at {moment:.1f} seconds, it isn't the first frame"
        if has_sound:
            browser.click_horn()

    # On screen it plays on, and nothing that's meant for the paper is seen.
    frames = set()
    wait_until(lambda: frames.add(browser.look()) or len(frames) > 2)
    shown = "[...document.querySelectorAll('text')].filter(text => text.getBoundingClientRect().width)"
    assert browser.run(f"{shown}.filter(text => text.textContent == 'THE SAME OLD STAIN').length") == 1


with Browser() as browser:
    rng = random.Random(1)
    for has_sound in (True, False, True, False):
        check_at_any_moment(browser, rng, has_sound)
    check_after_a_wait(browser)
