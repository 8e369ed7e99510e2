#!/usr/bin/env python3
"""Checks the first frames that $PROGRAM draws, and that each poster is the usual loop, opened later.

test/printout.py checks what a poster puts on paper.
"""
import math

from casts import CASTS
from picture import watch
from sound import check_sound_join, listen
from svg import BEAT, numbers

POSTER_AFTER = 3  # beats


def check_still_pose(picture):
    """A viewer that doesn't animate shows each element's own attribute."""
    for element, animation in picture.animations.items():
        written = element.get(animation.attribute)
        if animation.kind:
            kind, written = written.rstrip(")").split("(")
            assert kind == animation.kind

        # A pose is written in whole pixels, degrees or percent.
        unit = 0.01 if animation.kind == "scale" or animation.attribute == "opacity" else 1
        for still, moving in zip(numbers(written), animation.at(0), strict=True):
            assert abs(still - moving) < unit, "the still pose isn't the first frame"


def check_opens_on_flourish(poster, worker):
    assert poster.raised(worker, 0) > 250, "the toga isn't overhead"
    assert poster.stains(0)[worker] == 0 and not poster.seen_against(worker, 0), "the toga isn't spotless"
    assert not poster.is_seen(worker, 0), "the judge is looking"


def check_opened_later(poster, picture, first):
    """The two differ only in their still poses, and in that each motion is `first` beats ahead."""
    for ours, theirs in zip(poster.depth, picture.depth, strict=True):
        timed = {"begin"}
        if theirs in picture.animations:
            ahead, usual = poster.animations[ours], picture.animations[theirs]
            lag = math.remainder(ahead.begin + first * BEAT - usual.begin, usual.period)
            assert abs(lag) < 1e-6, "a motion opens at the wrong time"
            timed.add(usual.attribute)
        changed = {name for name, _ in ours.attrib.items() ^ theirs.attrib.items()}
        assert (ours.tag, ours.text) == (theirs.tag, theirs.text) and changed <= timed, "it's another contest"


def check_posters(arguments):
    (picture, warnings), heard = watch(arguments), listen(arguments)
    check_still_pose(picture)
    for worker in range(len(picture.togas)):
        splat = min(throw.end for throw in picture.throws(picture.old_stain) if throw.target == worker)
        first = picture.last_stomp(worker, splat) + POSTER_AFTER
        command = f"{arguments} --poster {worker + 1}"
        (poster, poster_warnings), poster_heard = watch(command), listen(command)
        assert poster_warnings == warnings
        check_opens_on_flourish(poster, worker)
        check_still_pose(poster)
        check_opened_later(poster, picture, first)
        assert poster_heard == heard[first:] + heard[:first], "the sound doesn't open with the picture"
        check_sound_join(poster_heard)


for arguments, _ in CASTS:
    print("comparing the posters of", arguments, flush=True)
    check_posters(arguments)
