#!/usr/bin/env python3
"""Checks that $PROGRAM makes casts near the limit in under 30 seconds, however their pace changes.

To search for a slower one, give it the number of casts to draw.
"""
import itertools
import random
import re
import resource
import sys
import time

import program

MOST_SECONDS = 30  # This is processor time, so that other work on the machine counts for little.


def time_cast(name, rhythms):
    """Returns the beats in the loop, and the total of stomps."""
    limit = lambda: resource.setrlimit(resource.RLIMIT_CPU, (MOST_SECONDS, MOST_SECONDS))
    start = time.monotonic()
    run = program.run(program.rhythm_options(rhythms), preexec_fn=limit)
    print(f"{name}: {time.monotonic() - start:.1f} seconds", flush=True)
    assert run.returncode >= 0, f"{name} was stopped after {MOST_SECONDS} seconds"
    assert run.returncode == 0 and run.stdout.endswith(b"</svg>\n"), run.stderr[-200:]

    # Each foot has a splash, which swells to full size once for each stomp.
    splashes = re.findall(rb"stroke='#3fa9cf'.*?dur='([\d.]+)s'.*?values='([^']*)'", run.stdout)
    return 4 * float(splashes[0][0]), sum(sizes.count(b"1") for _, sizes in splashes)


def draw_rhythm(rng, beats, rest):
    """It has a few stretches, each at a pace of its own, and never rests for longer than `rest`."""
    paces = ["LR", "LR", "L" + "." * rng.randint(1, min(rest, 8)), "L" + "." * rest, "R" * rest + "." * rest]
    cuts = sorted(rng.randrange(beats) for _ in range(rng.choice([0, 1, 1, 2, 3, 8])))
    return "".join(
        "".join(itertools.islice(itertools.cycle(rng.choice(paces)), end - start))
        for start, end in zip([0, *cuts], [*cuts, beats])
    )


def draw_cast(rng):
    """Its loop is about as long as the limit allows, and has time for everyone's turn."""
    workers = rng.choice([2, 2, 3, 3, 4, 5, 6, 8, 11, 14, 20, 30])
    repeats = rng.choice([1, 1, 1, 2, 3, 10, 30])
    beats = 100_000 // workers // repeats
    rest = int(((beats * repeats // workers - 26) // 2) ** rng.random())
    kinds = [draw_rhythm(rng, beats, rest) for _ in range(rng.choice([2, 3, workers]))]
    rhythms = [kinds[worker % len(kinds)] for worker in range(workers)]
    rhythms[rng.randrange(workers)] = draw_rhythm(rng, beats * repeats, rest)
    return rhythms


for seed in range(int(sys.argv[1]) if sys.argv[1:] else 4):
    time_cast(f"drawn cast {seed}", draw_cast(random.Random(seed)))

# This is the slowest that a search of about 500 casts found.
pace = "LR" * 3006 + "LR......" * 512 + "LR..." * 644 + "L." * 1859 + "LRL..." * 309
time_cast("the slowest known", ["LR", pace, "LR", pace, "LR"])

for name, rhythms, beats, stomps in [
    ("a long rest", ["LR" * 100 + "." * 200, "LRL", "LRLRLRLRLRL"], 13_200, 31_960),
    ("a shorter rest", ["LR" * 50 + "." * 100, "LRLRLRLRLRLRL", "LRLRLRLRLRL"], 28_600, 68_400),
    ("a longer loop", ["LR" * 100 + "." * 200, "LRLRLRL", "LRLRLRLRLRL"], 30_800, 74_718),
    ("a change of pace", ["L......." * 432 + "LR" * 1728, "LR" * 1728 + "L.." * 1152] * 7, 6912, 57_604),
]:
    assert time_cast(name, rhythms) == (beats, stomps), f"{name} has another loop, or another total of stomps"
