#!/usr/bin/env python3
"""Sends $PROGRAM's picture and sound to each kind of place, by each pair of names for it.

If they'd meet, the run has to be refused with nothing written. If not, each has to arrive whole.
"""
import concurrent.futures
import itertools
import os
import pathlib
import pty
import subprocess
import tempfile
import tty

import program

CAST = ["-r", "L.R.", "-r", "LR.."]
REFUSAL = b"same-old-stain: the picture and the sound need different files (see --help)\n"
STDOUT_NAMES = ["/dev/stdout", "/dev/fd/1", "/proc/self/fd/1", "link-to-stdout"]


class Place:
    """Somewhere to write, with a descriptor for it and the names that lead to it."""

    def __init__(self, kind):
        self.path, self.arriving = pathlib.Path(tempfile.mkdtemp(dir="."), "place"), None
        if kind == "file":
            self.descriptor = os.open(self.path, os.O_WRONLY | os.O_CREAT | os.O_APPEND)
            os.symlink("place", f"{self.path}.link")
            self.names = [str(self.path), str(self.path.resolve()), f"{self.path}.link"]
            return

        source, self.descriptor = os.pipe() if kind == "pipe" else pty.openpty()
        self.names = [f"/dev/fd/{self.descriptor}"]
        if kind == "terminal":
            tty.setraw(self.descriptor)
            self.names = [os.ttyname(self.descriptor)]
        self.arriving = concurrent.futures.ThreadPoolExecutor().submit(drain, source)

    def contents(self):
        os.close(self.descriptor)
        return self.arriving.result() if self.arriving else self.path.read_bytes()


def drain(source):
    pieces = []
    with open(source, "rb", buffering=0) as file:
        try:
            while piece := file.read(1 << 16):
                pieces.append(piece)
        except OSError:  # This is how a terminal ends.
            pass
    return b"".join(pieces)


def send(printed, other, picture_name, sound_name):
    """Standard output goes to `printed`, which is the program's own terminal if it's one."""
    arguments = ["--wav", sound_name, *(["-o", picture_name] if picture_name else [])]
    own = ["setsid", "--wait", "--ctty"] if os.isatty(printed.descriptor) else []
    return program.run(
        [*CAST, *arguments],
        launcher=own,
        stdin=printed.descriptor if own else subprocess.DEVNULL,
        stdout=printed.descriptor,
        pass_fds=[printed.descriptor, other.descriptor],
    )


def names(printed, other):
    """Returns each name, with the place that it leads to."""
    terminal = ["/dev/tty"] if os.isatty(printed.descriptor) else []
    return [(name, printed) for name in STDOUT_NAMES + printed.names + terminal] + [(other.names[0], other)]


program.make([*CAST, "-o", "a.svg", "--wav", "a.wav"])
picture, sound = pathlib.Path("a.svg").read_bytes(), pathlib.Path("a.wav").read_bytes()
os.symlink("/dev/stdout", "link-to-stdout")

for kind, count in [("file", 8), ("pipe", 6), ("terminal", 7)]:
    for picture_at, sound_at in itertools.product(range(count + 1), range(count)):
        printed, other = Place(kind), Place(kind)
        choices = names(printed, other)
        assert len(choices) == count
        picture_name, picture_place = [(None, printed), *choices][picture_at]
        sound_name, sound_place = choices[sound_at]

        result = send(printed, other, picture_name, sound_name)
        arrived = {printed: printed.contents(), other: other.contents()}
        case = f"to a {kind}, -o {picture_name} --wav {sound_name} exits with {result.returncode}: {result.stderr}"
        if picture_place is sound_place:
            assert (result.returncode, result.stderr) == (2, REFUSAL) and not any(arrived.values()), case
        else:
            assert result.returncode == 0 and arrived == {picture_place: picture, sound_place: sound}, case
