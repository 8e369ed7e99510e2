#!/usr/bin/env python3
"""Checks that the time $PROGRAM takes grows about as fast as the picture that it makes."""
import resource
import sys

import program

# Each larger cast loops for about 16 times as long as the smaller one. So if the time grew with the
# square of that, each byte would take 16 times as long to make.
MOST_SLOWDOWN = 5


def busy(beats):
    return ("LR" * beats)[:beats]


def lazy(beats):
    return "L".ljust(beats, ".")


def shifts(beats):
    """Each of two workers stomps while the other rests, so the tiles pile up."""
    return [busy(beats) + "." * beats, "." * beats + busy(beats)]


def seconds_per_byte(rhythms, runs):
    """This is processor time, so that other work on the machine counts for little."""
    arguments = program.rhythm_options(rhythms)
    before = resource.getrusage(resource.RUSAGE_CHILDREN)
    size = sum(len(program.make(arguments).stdout) for _ in range(runs))
    after = resource.getrusage(resource.RUSAGE_CHILDREN)
    return (after.ru_utime + after.ru_stime - before.ru_utime - before.ru_stime) / size


is_too_slow = False
for name, smaller, larger in [
    ("two that seldom line up", [busy(41), busy(43)], [busy(167), busy(169)]),
    ("three that seldom line up", [busy(7), busy(9), busy(11)], [busy(21), busy(23), busy(25)]),
    ("a lopsided four", [lazy(7), busy(2), lazy(13), busy(3)], [lazy(7), busy(2), lazy(13), busy(47)]),
    ("one who waits for his rival", [busy(2), lazy(300)], [busy(2), lazy(5000)]),
    ("two who wait for a third", [busy(2), busy(2), lazy(60)], [busy(2), busy(2), lazy(1000)]),
    ("a deep pile", shifts(100), shifts(1600)),
]:
    slowdown = seconds_per_byte(larger, runs=1) / seconds_per_byte(smaller, runs=8)
    print(f"{name}: each byte takes {slowdown:.1f} times as long", flush=True)
    is_too_slow |= slowdown > MOST_SLOWDOWN

sys.exit(is_too_slow)
