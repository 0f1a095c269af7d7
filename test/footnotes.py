#!/usr/bin/env python3
"""Checks the lettering below the gates on finished sheets, against every stroke that's drawn."""
import re

from paper import are_apart, extents, lettered, on_sheet, placements, sheet


def with_descenders(left, top, right, bottom):
    return left, top, right, bottom + (bottom - top) * 0.24 / 0.76


def check_footnotes(drawing):
    """A sheet with arcs says once what they are. That line and the gates' captions are on bare paper."""
    lines = lettered(drawing)
    notes = [line for line in lines if re.search("arc is how far a breath carried.*may lie beyond", line[0])]
    assert len(notes) == any(re.fullmatch(r"R\d+", text) for text, _ in lines), \
        f"the arcs are explained {len(notes)} times"
    notes += [line for line in lines if line[0].startswith(("ELEVATION, AS FOUND", "ironwork and frost"))]
    rooms = [(text, with_descenders(*box)) for text, box in notes]

    # A detail's scene is cut off at its rim, which is a mark of its own.
    clipped = {mark for scene in drawing.iterfind(".//*[@clip-path]") for mark in scene.iter()}
    for mark, *place in placements(drawing):
        if mark in clipped or mark.get("class") in ["paper", "grid"]:
            continue
        for box in (on_sheet(extent, *place) for extent in extents(mark)):
            for text, room in rooms:
                assert are_apart(box, room), f"{text} covers a stroke at {box}"


# One breath has the nearest last arc. The long speeches have the most frost and the most arcs.
for sentence in ["mm", "I did it for science", "hhh", "ee " * 30, "mum oh " * 18_000, "wow" * 9_000,
                 "凍った舌 " * 99]:
    print(sentence[:20])
    for command in [["draw"], ["rescue"], ["compare", sentence]]:
        check_footnotes(sheet(*command, sentence, "--seed", str(2**64 - 1)))
