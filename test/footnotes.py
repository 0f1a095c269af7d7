#!/usr/bin/env python3
"""Checks the lettering below the gates on finished sheets, against every stroke that's drawn."""
import re

from paper import centre, lettered, numbers, on_sheet, placements, sheet


def extents(mark):
    """A box around a circle, or around each line and curve of a path."""
    if mark.get("cx"):
        (x, y), radius = centre(mark), float(mark.get("r"))
        yield x - radius, y - radius, x + radius, y + radius
    at = start = 0j
    for command, text in re.findall(r"([A-Za-z])([^A-Za-z]*)", mark.get("d", "")):
        values, origin, bulge = numbers(text), at if command.islower() else 0j, 0
        if command in "hH":
            points = [complex(origin.real + values[0], at.imag)]
        elif command in "vV":
            points = [complex(at.real, origin.imag + values[0])]
        elif command == "a":
            points, bulge = [at + complex(*values[5:])], values[0]
        else:
            points = [origin + complex(x, y) for x, y in zip(values[::2], values[1::2])] or [start]
        if command in "mM":
            start = points[-1]
        else:
            xs, ys = zip(*((point.real, point.imag) for point in [at, *points]))
            yield min(xs) - bulge, min(ys) - bulge, max(xs) + bulge, max(ys) + bulge
        at = points[-1]


def check_footnotes(drawing):
    """A sheet with arcs says once what they are. That line and the gates' captions are on bare paper."""
    lines = lettered(drawing)
    notes = [line for line in lines if re.search("arc is how far a breath carried.*may lie beyond", line[0])]
    assert len(notes) == any(re.fullmatch(r"R\d+", text) for text, _ in lines), \
        f"the arcs are explained {len(notes)} times"
    notes += [line for line in lines if line[0].startswith(("ELEVATION, AS FOUND", "ironwork and frost"))]

    # A detail's scene is cut off at its rim, which is a mark of its own.
    clipped = {mark for scene in drawing.iterfind(".//*[@clip-path]") for mark in scene.iter()}
    for mark, *place in placements(drawing):
        if mark in clipped or mark.get("class") in ["paper", "grid"]:
            continue
        for a in (on_sheet(extent, *place) for extent in extents(mark)):
            for text, b in notes:
                descender = (b[3] - b[1]) * 0.24 / 0.76
                assert a[2] < b[0] or b[2] < a[0] or a[3] < b[1] or b[3] + descender < a[1], \
                    f"{text} covers a stroke at {a}"


# One breath has the nearest last arc. The long speeches have the most frost and the most arcs.
for sentence in ["mm", "I did it for science", "hhh", "ee " * 30, "mum oh " * 18_000, "wow" * 9_000,
                 "凍った舌 " * 99]:
    print(sentence[:20])
    for command in [["draw"], ["rescue"], ["compare", sentence]]:
        check_footnotes(sheet(*command, sentence, "--seed", str(2**64 - 1)))
