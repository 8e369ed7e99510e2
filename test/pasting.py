#!/usr/bin/env python3
"""Pastes pictures from $PROGRAM into one web page, and looks at it in Chromium.

test/horn.py listens to such a page.
"""
import random

import program
from chromium import Browser, frozen

# A page of someone else's, which has names that a picture might have thought of too.
WORDS = "wall border floor grout enamel beam horn wav on off still moving print screen tile judge".split()
PAGE = "".join(f"<b id='{word}' class='{word}'>{word}</b><i class='{word}' hidden>{word}</i> " for word in WORDS)
PAGE = f"""<title>Mine</title><p style='clear: both'>{PAGE}<svg height='40'>
<pattern id='own' width='1' height='1'><circle r='30'/></pattern><g><rect width='40' height='40' fill='url(#own)'/></g></svg></p>"""

STOP = "for (const svg of document.querySelectorAll('svg')) { svg.pauseAnimations(); svg.setCurrentTime(2) }"
PAGE_STATE = """[
  document.title,
  Object.keys(window),
  [...document.querySelectorAll('p [id]')].map(element => document.getElementById(element.id) == element),
  [...document.querySelectorAll('html, body, p, p *')].map(element => {
    const style = getComputedStyle(element);
    return element.cloneNode().outerHTML + [...style].map(name => style.getPropertyValue(name));
  }),
]"""


def look_at(browser, pictures, index):
    browser.paste(pictures, PAGE)
    browser.run(STOP)
    return browser.look(browser.box("body > div", index))


def check_looks(browser, pictures):
    for index, picture in enumerate(pictures):
        alone = look_at(browser, [""] * index + [picture], index)
        assert look_at(browser, pictures, index) == alone, f"picture {index + 1} looks different beside the others"

        # A page may hide some, as in tabs. README.md says why a hidden copy of this one is left out.
        tabs = [each if each == picture else f"<div hidden>{each}</div>" for each in pictures]
        assert look_at(browser, tabs, index) == alone, f"picture {index + 1} looks different beside hidden ones"


def check_rest_of_page(browser, pictures):
    for medium in ("print", "screen"):
        browser.call("Emulation.setEmulatedMedia", media=medium)
        states = []
        for pasted in ([""] * len(pictures), pictures):
            browser.paste(pasted, PAGE)
            states.append(browser.run(PAGE_STATE))
        assert states[0] == states[1], f"the pictures change the page, for {medium}"
    browser.call("Emulation.setEmulatedMedia", media="")


def check_printout(browser, pictures, are_posters):
    """Each poster prints its first frame. The others are stopped at a later one, and print that."""
    printouts = []
    for pasted in ([frozen(each) if is_poster else each for each, is_poster in zip(pictures, are_posters)], pictures):
        browser.paste(pasted, PAGE)
        browser.run(STOP)
        printouts.append(browser.printout())
    assert printouts[0] == printouts[1], "a pasted poster doesn't print its first frame"


def draw_command_lines(rng):
    """There are few choices, so that a page often has one contest in two forms. One comes twice."""
    seeds = rng.sample(range(1000), 2)
    drawn = [
        f"-n {rng.choice([2, 2, 3])} -s {rng.choice(seeds)} {rng.choice(['', '-p 1', '-p 2'])} {rng.choice(['', '--sound'])}"
        for _ in range(3)
    ]
    return rng.sample([*drawn, drawn[0]], 4)


with Browser() as browser:
    rng = random.Random(1)
    pages = [draw_command_lines(rng) for _ in range(2)]
    pages.append(["-n 2", "-n 2 -p 1", "-n 2 -p 1 --sound"])
    pages.append(["-n 3 -s 2 --sound -p 1", "-n 3 -s 5 --sound -p 2"])
    for command_lines in pages:
        print("pasting", command_lines, flush=True)
        pictures = [program.make(arguments, text=True).stdout for arguments in command_lines]
        check_rest_of_page(browser, pictures)
        check_looks(browser, pictures)
        check_printout(browser, pictures, ["-p" in arguments for arguments in command_lines])
