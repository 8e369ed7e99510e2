"""Starts $PROGRAM, for the other scripts."""
import os
import subprocess


def run(arguments, launcher=(), **options):
    """Returns the finished process, however it ended. The arguments are a list, or words in a string.

    The launcher is a command to start it through. The options go to subprocess.run, and both
    outputs are captured unless they say otherwise.
    """
    words = arguments.split() if isinstance(arguments, str) else arguments
    options = {"stdout": subprocess.PIPE, "stderr": subprocess.PIPE, **options}
    return subprocess.run([*launcher, os.environ["PROGRAM"], *words], **options)


def make(arguments, **options):
    """Runs it, and checks that it succeeded."""
    result = run(arguments, **options)
    assert result.returncode == 0, f"it exited with {result.returncode}: {result.stderr[-200:]}"
    return result


def rhythm_options(rhythms):
    return [word for rhythm in rhythms for word in ("-r", rhythm)]
