#!/usr/bin/env python3
"""Pastes pictures from $PROGRAM into one web page, and looks at it in Chromium.

test/horn.py listens to such a page.
"""
import os
import subprocess

from chromium import Browser


def make(arguments):
    return subprocess.run([os.environ["PROGRAM"], *arguments.split()], check=True, capture_output=True, text=True).stdout


def look_at(browser, pictures, index):
    browser.paste(pictures)
    browser.run("for (const svg of document.querySelectorAll('svg')) { svg.pauseAnimations(); svg.setCurrentTime(2) }")
    return browser.look(browser.box("body > div", index))


def check_looks(browser, pictures):
    for index, picture in enumerate(pictures):
        alone = look_at(browser, [""] * index + [picture], index)
        assert look_at(browser, pictures, index) == alone, f"picture {index + 1} looks different beside the others"


with Browser() as browser:
    check_looks(browser, [make("-n 3 -s 2 --sound -p 1"), make("-n 3 -s 5 --sound -p 2")])
