"""Reads the pieces in an SVG as a viewer would, and refuses any markup that it doesn't understand.
Lengths are in the SVG's units, which are tenths of a pixel."""
import math
import re

SVG = "{http://www.w3.org/2000/svg}"

# Each piece adds twice its half thickness to a pile.
HALF_THICKNESS = {"samara": 12, "beech": 18, "maple": 18, "oak": 18, "puff": 13, "crystal": 13}


def numbers(text):
    return [float(number) for number in re.findall(r"-?[\d.]+", text)]


def pairs(text):
    flat = numbers(text)
    return list(zip(flat[::2], flat[1::2]))


def reach(sprite):
    """How far a drawing extends from its origin. A curve stays among its control points."""
    def extent(shape):
        assert "transform" not in shape.attrib
        if shape.tag == SVG + "circle":
            assert "cx" not in shape.attrib and "cy" not in shape.attrib
            return float(shape.get("r"))
        assert set(re.findall("[A-Za-z]", shape.get("d"))) <= set("MLQCZ")
        return max(math.hypot(*point) for point in pairs(shape.get("d")))
    return max(extent(shape) + float(shape.get("stroke-width", 0)) / 2 for shape in sprite)


def filled_shapes(sprite):
    """The outlines of what a drawing fills, with short straight lines for its curves."""
    def curve(controls, share):
        while len(controls) > 1:
            controls = [(ax + (bx - ax) * share, ay + (by - ay) * share)
                        for (ax, ay), (bx, by) in zip(controls, controls[1:])]
        return controls[0]

    def corners(shape):
        if shape.tag == SVG + "circle":
            return [moved((float(shape.get("r")), 0), [("rotate", [angle])]) for angle in range(0, 360, 15)]
        found = []
        for command, arguments in re.findall(r"([MLQC])([^A-Z]*)", shape.get("d")):
            controls = found[-1:] + pairs(arguments)
            found += pairs(arguments) if command in "ML" else [curve(controls, i / 4) for i in range(1, 5)]
        return found

    return [corners(shape) for shape in sprite if shape.get("fill") != "none"]


def moved(point, transforms):
    x, y = point
    for name, values in reversed(transforms):
        if name == "scale":
            x, y = x * values[0], y * values[-1]
        elif name == "rotate":
            cos, sin = math.cos(math.radians(values[0])), math.sin(math.radians(values[0]))
            x, y = x * cos - y * sin, x * sin + y * cos
        else:
            x, y = x + values[0], y + values[1]
    return x, y


def transform(element):
    """The name and the numbers of an element's one transform."""
    name, arguments = re.fullmatch(r"(\w+)\(([-\d. ]+)\)", element.get("transform")).groups()
    return name, numbers(arguments)


class Piece:
    """Nested groups, of which the outermost places the piece and the others turn or squash it."""

    def __init__(self, group, reaches):
        layer, self.last_pose = group, []
        while layer.tag == SVG + "g":
            assert set(layer.attrib) == {"transform"}
            name, still = transform(layer)
            self.last_pose.append((name, still))
            *motions, inner = layer
            poses = [still]
            for motion in motions:
                assert motion.tag == SVG + "animateTransform" and len(motions) == 1
                assert set(motion.attrib) == {"attributeName", "type", "values", "keyTimes", "dur", "repeatCount"}
                assert (motion.get("attributeName"), motion.get("type")) == ("transform", name)
                assert motion.get("dur") == group[0].get("dur")
                times = numbers(motion.get("keyTimes"))
                poses = [numbers(value) for value in motion.get("values").split(";")]
                assert times[0] == 0 and times[-1] == 1 and times == sorted(set(times))
                assert len(times) == len(poses)
                assert still == poses[-1], "the still picture isn't the film's last"

            # A rotation with more numbers would be about some other point.
            assert (name == "translate") == (layer is group)
            assert all(len(pose) == {"translate": 2, "rotate": 1, "scale": 2}[name] for pose in poses)
            if name == "scale":
                assert all(0 < factor <= 1 for pose in poses for factor in pose), "is stretched"
            layer = inner

        assert layer.tag == SVG + "use" and set(layer.attrib) == {"href", "fill", "transform"}
        name, (scale,) = transform(layer)
        assert name == "scale"
        self.last_pose.append((name, [scale]))
        self.sprite = layer.get("href")[1:]
        self.radius = reaches[self.sprite] * scale
        self.half_thickness = HALF_THICKNESS[self.sprite]
        self.length = round(numbers(group[0].get("dur"))[0] * 10)
        frames = [round(time * self.length) for time in numbers(group[0].get("keyTimes"))]
        points = pairs(group[0].get("values"))
        self.steps = list(zip(frames, frames[1:], points, points[1:]))
        self.released = next(start for start, _, a, b in self.steps if a != b)
        self.first_stop = next(start for start, _, a, b in self.steps if a == b and start > self.released)
        self.first_flight = [point for frame, point in zip(frames, points) if frame <= self.first_stop]
