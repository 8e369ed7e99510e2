"""Reads where the tiles, feet, togas and judge are, from a picture's animation elements alone."""
import collections
import functools
import math
import re
import xml.etree.ElementTree as ET

import program
from svg import BEAT, SVG, Drawing, is_inside, marked

BAY, MARGIN, RIM = 240, 30, 510
GOLD = "#f2b632"

Throw = collections.namedtuple("Throw", "source target start end")


def watch(arguments):
    """Returns the picture that a command line makes, and its lines on standard error."""
    result = program.make(arguments, text=True)
    return Picture(on_screen(ET.fromstring(without_serial(result.stdout)))), result.stderr.splitlines()


def without_serial(text):
    """Leaves out the number that makes each id this picture's own, so that pictures can be compared."""
    return text.replace(re.search(r"id='wall-(\d+)", text)[1], "")


def on_screen(root):
    """Leaves out what a poster has for printing, which test/printout.py checks."""
    for moving in marked(root, "same-old-stain-unprinted"):
        *heading, style, _, still = root
        assert style.text.startswith("@media print") and still.get("display") == "none"
        root[:] = [*heading, *moving]
    return root


class Picture(Drawing):
    def __init__(self, root):
        super().__init__(root)
        self.find_workers(root)
        self.find_judge(root)
        self.find_tiles(root)
        self.beats = round(self.judge_place.period / BEAT)

    def find_workers(self, root):
        cast, bays = root.find(SVG + "desc").text.split(": ")[1].split(", "), marked(root, "bay")
        self.rhythms = [entry.split()[1] for entry in cast]
        self.togas = marked(root, "toga")
        self.cloths = [line for line in root.iter(SVG + "polyline") if self.parents[line].get("fill") == "#fff"]
        self.smirks = [marked(bay, "smirk")[0] for bay in bays]
        self.legs = [
            {"L": self.within(marked(bay, "left")[0])[0], "R": self.within(marked(bay, "right")[0])[0]}
            for bay in bays
        ]
        [self.home] = [
            worker
            for worker, bay in enumerate(bays)
            if any(path.get("fill") == GOLD for path in bay.findall(SVG + "path"))
        ]

    def find_judge(self, root):
        self.judge = marked(root, "judge")[0]
        self.judge_place, self.judge_facing = self.within(self.judge)[:2]

    def find_tiles(self, root):
        self.tiles = marked(root, "tile")
        [self.old_stain] = [tile for tile in self.tiles if tile.get("class") == "tile wine old"]

    def props(self):
        """Returns all that's painted over the tiles, apart from sparks, the judge and each other."""
        return [
            shape
            for shape, depth in self.depth.items()
            if self.depth[self.tiles[0]] < depth < self.depth[self.judge]
            and shape.tag not in (SVG + "g", SVG + "animate", SVG + "animateTransform")
            and self.parents[shape] not in self.tiles
            and (shape.tag, shape.get("fill")) != (SVG + "circle", GOLD)
        ]

    def pose(self, tile, beat):
        """Returns a tile's x, y, angle and height above its straight path."""
        spin, arc, path = self.around(tile)  # Nothing else moves or fades it.
        (x, y), (_, lift) = path.at(beat), arc.at(beat)
        return x, y + lift, spin.at(beat)[0], -lift

    def seen_against(self, worker, beat):
        """Returns the tiles of which a corner shows against this worker's toga."""
        toga = self.outline(self.togas[worker][0], beat)
        seen = []
        for tile in self.tiles:
            if abs(self.pose(tile, beat)[0] - tub_x(worker)) > BAY / 2:
                continue
            corners = [corner for corner in self.outline(tile[0], beat) if is_inside(corner, toga)]
            for cloth in self.cloths:
                if corners and self.depth[cloth] > self.depth[tile] and self.opacity(cloth, beat) > 0.99:
                    corners = [each for each in corners if not is_inside(each, self.outline(cloth, beat))]
            seen += [tile] if corners else []
        return seen

    def raised(self, worker, beat):
        return -self.around(self.togas[worker])[0].at(beat)[1]

    def is_seen(self, worker, beat):
        """Whether the worker is anywhere but squarely behind the judge."""
        side = tub_x(worker) - self.judge_place.at(beat)[0]
        return math.copysign(1, side) * self.judge_facing.at(beat)[0] > -0.99

    def watched(self, beat):
        """Returns the bay that's just in front of the judge."""
        return bay_of(self.judge_place.at(beat)[0] + self.judge_facing.at(beat)[0] * BAY / 2)

    @functools.cache
    def throws(self, tile):
        """Returns each of a tile's flights that starts in the first loop."""
        is_flying = lambda beat: self.pose(tile, beat + 0.5)[3] > 1
        bay_at = lambda beat: bay_of(self.pose(tile, beat)[0])
        found = []
        for start in range(self.beats):
            if is_flying(start) and not is_flying(start - 1):
                end = next(beat for beat in range(start, start + 99) if not is_flying(beat))
                found.append(Throw(bay_at(start), bay_at(end), start, end))
        return found

    def all_throws(self):
        return [throw for tile in self.tiles for throw in self.throws(tile)]

    def last_stomp(self, worker, before):
        return max(t.start for t in self.all_throws() if t.source == worker and t.start < before)

    def stains(self, beat):
        """Returns how many tiles lie on each toga, and checks that the rest are in the air."""
        counts = [0] * len(self.togas)
        for tile in self.tiles:
            x, y, _, lift = self.pose(tile, beat)
            assert 30 < y < 600, "a tile left the picture"
            if lift < 1:
                worker = bay_of(x)
                assert abs(x - tub_x(worker)) < 70, "a tile lies beside its toga"
                assert RIM < y + self.raised(worker, beat) < RIM + 80, "a tile lies off its toga"
                counts[worker] += 1
        return counts


def tub_x(worker):
    return MARGIN + BAY * worker + BAY // 2


def bay_of(x):
    return int(x - MARGIN) // BAY
