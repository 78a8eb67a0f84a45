#!/usr/bin/env python3
"""Prints pages to PDF with Chromium's default settings, and measures the sheet and a beat."""
import glob
import os
import re
import shutil
import subprocess
import sys
import zlib

MM_PER_POINT = 25.4 / 72
UNITS_PER_BEAT = 88


def printed(page):
    options = ["--headless", "--no-sandbox", "--disable-gpu", "--disable-background-networking"]
    command = ["chromium", *options, "--user-data-dir=profile", f"--print-to-pdf={page}.pdf", page]
    subprocess.run(command, check=True, capture_output=True, timeout=120)
    with open(f"{page}.pdf", "rb") as pdf:
        return pdf.read()


def sheets(pdf):
    """Gives each sheet's width and height, in whole millimetres."""
    boxes = re.findall(rb"/MediaBox \[0 0 (\S+) (\S+)\]", pdf)
    return [tuple(round(float(side) * MM_PER_POINT) for side in box) for box in boxes]


def beat_in_mm(pdf):
    """Goes by the scale at which the page's white background is drawn, which comes first."""
    number = re.search(rb"/Contents (\d+)", pdf)[1]
    start = re.search(rb"\n" + number + rb" 0 obj.*?stream\n", pdf, re.S).end()
    drawing = zlib.decompressobj().decompress(pdf[start:])
    beat = UNITS_PER_BEAT * MM_PER_POINT
    for scale in re.findall(rb"^(\S+) .* cm$", drawing[: drawing.index(b"\n-56 -33 ")], re.M):
        beat *= float(scale)
    return beat


if not shutil.which("chromium"):
    print("There's no Chromium here, so no page was printed.")
    sys.exit()

# With a cue on every beat, the first page is crowded.
song = b"[? C ] " * 25
perform = [os.environ["PROGRAM"], "perform", "-", "--pages", "out"]
subprocess.run(perform, input=song, check=True, capture_output=True)
pages = sorted(glob.glob(os.path.abspath("out/*.svg")))
assert len(pages) == 2
for page in pages:
    pdf = printed(page)
    measured = (sheets(pdf), round(beat_in_mm(pdf), 2))
    assert measured == ([(297, 210)], 10), measured
