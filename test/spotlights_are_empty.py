#!/usr/bin/env python3
"""Measures the shapes in a saved score, and checks that no figure reaches into a spotlight.

The proofs and the other tests only know where each block is placed, and not how it's cut. This goes
by the outlines, and leaves out their lettering and the thickness of the ink.
"""
import math
import os
import re
import subprocess
from xml.etree import ElementTree

SVG = "{http://www.w3.org/2000/svg}"
ARGUMENT_COUNTS = {"M": 2, "L": 2, "H": 1, "V": 1, "Q": 4, "C": 6, "A": 7}


def on_curve(points, part):
    while len(points) > 1:
        points = [a + (b - a) * part for a, b in zip(points, points[1:])]
    return points[0]


def corners(center, x_radius, y_radius):
    return [center - complex(x_radius, y_radius), center + complex(x_radius, y_radius)]


def along_path(path):
    """Yields points, as complex numbers, that reach as far as the path does."""
    here = start = 0j
    for command, text in re.findall("([A-Za-z])([^A-Za-z]*)", path):
        if command in "Zz":
            here = start
            continue
        kind, base = command.upper(), here if command.islower() else 0j
        numbers = [float(number) for number in re.findall(r"-?[\d.]+", text)]
        assert len(numbers) == ARGUMENT_COUNTS[kind], command + text
        if kind == "H":
            points = [complex(base.real + numbers[0], here.imag)]
        elif kind == "V":
            points = [complex(here.real, base.imag + numbers[0])]
        elif kind == "A":
            points = [base + complex(*numbers[5:])]
            # The circle's center is at most this far from the middle of the chord.
            radius = max(numbers[:2])
            reach = radius + math.sqrt(max(radius**2 - abs(points[0] - here) ** 2 / 4, 0))
            yield from corners((here + points[0]) / 2, reach, reach)
        else:
            points = [base + complex(x, y) for x, y in zip(numbers[0::2], numbers[1::2])]
        if kind == "M":
            start = points[0]
        else:
            yield from (on_curve([here] + points, step / 50) for step in range(51))
        here = points[-1]


def outline(block):
    for shape in block.iter():
        assert "transform" not in shape.attrib, block.get("id")
        if shape.tag == SVG + "path":
            yield from along_path(shape.get("d"))
        elif shape.tag in (SVG + "circle", SVG + "ellipse"):
            center = complex(float(shape.get("cx", 0)), float(shape.get("cy", 0)))
            yield from corners(center, *(float(shape.get(axis, shape.get("r"))) for axis in ("rx", "ry")))
        else:
            assert shape.tag in (SVG + "g", SVG + "text"), shape.tag


def box(score, name):
    """Returns the block's left, top, right and bottom."""
    points = list(outline(score.find(f".//{SVG}g[@id='{name}']")))
    xs, ys = [point.real for point in points], [point.imag for point in points]
    return min(xs), min(ys), max(xs), max(ys)


# This has every excuse just to the right of a spotlight, and just to the left of one. He stands
# beside one on either side too, and enters on a later cue.
song = "[? C ] . [? C ] . [? C ] [? C ]\n" + "[? C ] D E [? C ] " + ". " * 4 + "\n"
for mark, beats in zip("~#&^@", [4, 7, 10, 13, 17]):
    song += f"[{mark} C ] . " * beats + ". " * 24 + "\n"
subprocess.run([os.environ["PROGRAM"], "perform", "-", "--score", "score.svg"],
               input=song, text=True, check=True, stdout=subprocess.DEVNULL)
score = ElementTree.parse("score.svg").getroot()

places = {}
for use in score.findall(SVG + "use"):
    places.setdefault(use.get("href")[1:], []).append((int(use.get("x")), int(use.get("y"))))
figures = [name for name in places if name == "broccoli" or name.startswith("detained-")]
assert len(figures) == 7 and len(places["spotlight"]) == song.count("[")

light_left, light_top, light_right, light_bottom = box(score, "spotlight")
for name in figures:
    left, top, right, bottom = box(score, name)
    offsets = {(x - light_x, y - light_y) for x, y in places[name] for light_x, light_y in places["spotlight"]}
    assert {(-88, 0), (88, 0)} <= offsets, f"{name} isn't tried on both sides"
    assert name != "broccoli" or any(x == 0 for x, _ in offsets), "he isn't tried on a cue"
    for x, y in offsets:
        is_beside = x + right < light_left or light_right < x + left
        assert is_beside or light_bottom < y + top, f"{name} is in the light, at {x},{y} from it"
