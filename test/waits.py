#!/usr/bin/env python3
"""Checks that $PROGRAM makes casts near the limit in under 30 seconds, however their pace changes."""
import os
import re
import resource
import subprocess

MOST_SECONDS = 30  # This is processor time, so that other work on the machine counts for little.


def make(name, rhythms):
    """Returns the beats in the loop, and the total of stomps."""
    print("making", name, flush=True)
    command = [os.environ["PROGRAM"], *(word for rhythm in rhythms for word in ("-r", rhythm))]
    limit = lambda: resource.setrlimit(resource.RLIMIT_CPU, (MOST_SECONDS, MOST_SECONDS))
    run = subprocess.run(command, capture_output=True, preexec_fn=limit)
    assert run.returncode >= 0, f"{name} was stopped after {MOST_SECONDS} seconds"
    assert run.returncode == 0 and run.stdout.endswith(b"</svg>\n"), run.stderr[-200:]

    # Each foot has a splash, which swells to full size once for each stomp.
    splashes = re.findall(rb"stroke='#3fa9cf'.*?dur='([\d.]+)s'.*?values='([^']*)'", run.stdout)
    return 4 * float(splashes[0][0]), sum(sizes.count(b"1") for _, sizes in splashes)


for name, rhythms, beats, stomps in [
    ("a long rest", ["LR" * 100 + "." * 200, "LRL", "LRLRLRLRLRL"], 13_200, 31_960),
    ("a shorter rest", ["LR" * 50 + "." * 100, "LRLRLRLRLRLRL", "LRLRLRLRLRL"], 28_600, 68_400),
    ("a longer loop", ["LR" * 100 + "." * 200, "LRLRLRL", "LRLRLRLRLRL"], 30_800, 74_718),
    ("a change of pace", ["L......." * 432 + "LR" * 1728, "LR" * 1728 + "L.." * 1152] * 7, 6912, 57_604),
]:
    assert make(name, rhythms) == (beats, stomps), f"{name} has another loop, or another total of stomps"
