"""Plays an animated SVG as a viewer would, at any beat. It knows nothing of what's drawn."""
import bisect
import functools
import math
import re

BEAT = 0.25  # seconds
SVG = "{http://www.w3.org/2000/svg}"

# A point is a complex number.
TRANSFORMS = {
    "translate": lambda point, x, y: point + complex(x, y),
    "rotate": lambda point, degrees: point * 1j ** (degrees / 90),
    "scale": lambda point, factor: point * factor,
}


def numbers(text):
    return [float(word) for word in text.split()]


@functools.lru_cache(100_000)
def eased(spline, fraction):
    x1, y1, x2, y2 = spline
    curve = lambda a, b, t: 3 * a * t * (1 - t) ** 2 + 3 * b * t * t * (1 - t) + t**3
    low, high = 0.0, 1.0
    for _ in range(16):
        middle = (low + high) / 2
        low, high = (middle, high) if curve(x1, x2, middle) < fraction else (low, middle)
    return curve(y1, y2, low)


class Animation:
    def __init__(self, element):
        self.period = float(element.get("dur")[:-1])
        self.begin = float(element.get("begin")[:-1])
        self.times = [float(time) for time in element.get("keyTimes").split(";")]
        self.values = [numbers(value) for value in element.get("values").split(";")]
        splines = element.get("keySplines")
        self.splines = splines and [tuple(numbers(spline)) for spline in splines.split(";")]
        self.attribute, self.kind = element.get("attributeName"), element.get("type")

        # A browser ignores an animation that's malformed, and one that doesn't close would jump.
        assert self.begin <= 0 and element.get("repeatCount") == "indefinite"
        assert self.times[0] == 0 and self.times[-1] == 1 and self.times == sorted(set(self.times))
        assert len(self.times) == len(self.values) and self.values[0] == self.values[-1]
        assert len({len(value) for value in self.values}) == 1
        assert not self.splines or len(self.splines) == len(self.times) - 1
        assert (element.get("calcMode") == "spline") == bool(self.splines)

    def at(self, beat):
        time = (beat * BEAT - self.begin) % self.period / self.period
        index = min(bisect.bisect_right(self.times, time), len(self.times) - 1) - 1
        before, after = self.values[index : index + 2]
        if before == after:
            return before
        fraction = (time - self.times[index]) / (self.times[index + 1] - self.times[index])
        if self.splines:
            fraction = eased(self.splines[index], round(fraction, 6))
        return [a + (b - a) * fraction for a, b in zip(before, after)]


class Drawing:
    def __init__(self, root):
        self.parents = {child: parent for parent in root.iter() for child in parent}
        self.depth = {element: index for index, element in enumerate(root.iter())}  # from the back
        self.animations = {
            self.parents[element]: Animation(element)
            for element in root.iter()
            if element.tag.startswith(SVG + "animate")
        }

    def within(self, element):
        return [self.animations[inner] for inner in element.iter() if inner in self.animations]

    @functools.cache
    def around(self, element):
        """Returns the animations that carry an element, from the inside out."""
        found = []
        while element in self.parents:
            element = self.parents[element]
            found += [self.animations[element]] if element in self.animations else []
        return found

    def outline(self, shape, beat):
        """Returns where a shape's corners are in the picture, or a path's control points."""
        if shape.tag == SVG + "rect":
            x, y, side = (float(shape.get(name)) for name in ("x", "y", "width"))
            flat = [x, y, x + side, y, x + side, y + side, x, y + side]
        elif shape.tag == SVG + "polyline":
            flat = self.animations[shape].at(beat)
        else:
            flat = numbers(re.sub("[MQZ]", " ", shape.get("d")))

        points = [complex(x, y) for x, y in zip(flat[::2], flat[1::2])]
        while (shape := self.parents.get(shape)) is not None:
            if shape.get("transform"):
                kind, written = shape.get("transform").rstrip(")").split("(")
                value = self.animations[shape].at(beat) if shape in self.animations else numbers(written)
                points = [TRANSFORMS[kind](point, *value) for point in points]
        return points

    def opacity(self, shape, beat):
        return math.prod(each.at(beat)[0] for each in self.around(shape) if each.attribute == "opacity")


def marked(element, name):
    return [inner for inner in element.iter() if name in inner.get("class", "").split()]


def is_inside(point, polygon):
    crossings = 0
    for a, b in zip(polygon, polygon[1:] + polygon[:1]):
        if (a.imag > point.imag) != (b.imag > point.imag):
            crossings += point.real < a.real + (b - a).real * (point - a).imag / (b - a).imag
    return crossings % 2 == 1
