#!/usr/bin/env python3
"""Prints posters from $PROGRAM in Chromium, and checks that the paper shows their first frame."""
import os
import pathlib
import subprocess
import time

from chromium import Browser, frozen


def open_poster(browser, arguments):
    """Returns what its first frame looks like on paper."""
    subprocess.run([os.environ["PROGRAM"], *arguments.split(), "-o", "poster.svg"], check=True)
    pathlib.Path("frozen.svg").write_text(frozen(pathlib.Path("poster.svg").read_text()))
    browser.open("frozen.svg")
    first_frame = browser.printout()
    browser.open("poster.svg")
    return first_frame


def check_after_a_wait(browser):
    first_frame = open_poster(browser, "-r L.R. -r LR.. --poster 1")
    for seconds in (3, 6):
        time.sleep(3)
        assert browser.printout() == first_frame, f"after {seconds} seconds, it isn't the first frame"


with Browser() as browser:
    check_after_a_wait(browser)
