#!/usr/bin/env python3
"""Checks that what's lettered on a finished sheet can be read, and that callouts and notes keep clear."""
import itertools
import math
import re
import unicodedata

import cases
from paper import SVG, centre, distance, groups, numbers, placements, sheet, views

EVERY_SOUND = "See, they buy no new far corner cow; it gets that hot, young ugly mum, wow"


def box_of(text):
    """The left, top, right and bottom of a line of DejaVu Sans Mono, without its descenders."""
    size, x, y = (float(text.get(name)) for name in ["font-size", "x", "y"])
    width = 0.602 * size * sum(2 if unicodedata.east_asian_width(char) in "WF" else 1
                               for char in text.text if unicodedata.category(char) not in ["Mn", "Cf"])
    left = x - width * {"start": 0, "middle": 0.5, "end": 1}[text.get("text-anchor")]
    return left, y - 0.76 * size, left + width, y


def on_sheet(box, x, y, scale):
    return [origin + scale * edge for origin, edge in zip([x, y] * 2, box)]


def lettered(drawing):
    """Each line of text, with its box on the sheet."""
    return [(element.text, on_sheet(box_of(element), *place)) for element, *place in placements(drawing)
            if element.tag == SVG + "text" and element.text]


def check_lettering(drawing):
    lines = lettered(drawing)
    for text, (left, top, right, bottom) in lines:
        assert 18 < left and right < 1982 and 18 < top and bottom < 1396, f"{text} is off the sheet"
    for (one, a), (other, b) in itertools.combinations(lines, 2):
        assert a[2] < b[0] or b[2] < a[0] or a[3] < b[1] or b[3] < a[1], f"{one} runs into {other}"


def extents(mark):
    """A box around a circle, or around each line and curve of a path."""
    if mark.get("cx"):
        (x, y), radius = centre(mark), float(mark.get("r"))
        yield x - radius, y - radius, x + radius, y + radius
    at = start = 0j
    for command, text in re.findall(r"([A-Za-z])([^A-Za-z]*)", mark.get("d", "")):
        values, origin, bulge = numbers(text), at if command.islower() else 0j, 0
        if command in "hH":
            points = [complex(origin.real + values[0], at.imag)]
        elif command in "vV":
            points = [complex(at.real, origin.imag + values[0])]
        elif command == "a":
            points, bulge = [at + complex(*values[5:])], values[0]
        else:
            points = [origin + complex(x, y) for x, y in zip(values[::2], values[1::2])] or [start]
        if command in "mM":
            start = points[-1]
        else:
            xs, ys = zip(*((point.real, point.imag) for point in [at, *points]))
            yield min(xs) - bulge, min(ys) - bulge, max(xs) + bulge, max(ys) + bulge
        at = points[-1]


def check_footnotes(drawing):
    """A sheet with arcs says once what they are. That line and the gates' captions are on bare paper."""
    lines = lettered(drawing)
    notes = [line for line in lines if re.search("arc is how far a breath carried.*may lie beyond", line[0])]
    assert len(notes) == any(re.fullmatch(r"R\d+", text) for text, _ in lines), \
        f"the arcs are explained {len(notes)} times"
    notes += [line for line in lines if line[0].startswith(("ELEVATION, AS FOUND", "ironwork and frost"))]

    # A detail's scene is cut off at its rim, which is a mark of its own.
    clipped = {mark for scene in drawing.iterfind(".//*[@clip-path]") for mark in scene.iter()}
    for mark, *place in placements(drawing):
        if mark in clipped or mark.get("class") in ["paper", "grid"]:
            continue
        for a in (on_sheet(extent, *place) for extent in extents(mark)):
            for text, b in notes:
                descender = (b[3] - b[1]) * 0.24 / 0.76
                assert a[2] < b[0] or b[2] < a[0] or a[3] < b[1] or b[3] + descender < a[1], \
                    f"{text} covers a stroke at {a}"


def strikes(leader, box):
    (x1, y1), (x2, y2), _ = leader
    ticks = math.ceil(math.dist((x1, y1), (x2, y2)))
    return any(box[0] < x1 + (x2 - x1) * tick / ticks < box[2]
               and box[1] < y1 + (y2 - y1) * tick / ticks < box[3] for tick in range(ticks + 1))


def check_callouts(drawing):
    """A leader, with its halo, touches no other callout's dot or balloon, and strikes out no word."""
    for view in views(drawing, "frost"):
        callouts = groups(view, "callout")
        letters = groups(view, "bold")
        for callout in callouts:
            name = groups(callout, "bold")[0].text
            leader = (*(centre(circle) for circle in groups(callout, "blank")), name)
            others = [other for other in callouts if other is not callout]
            for circle in (circle for other in others for circle in groups(other, "blank")):
                assert distance(centre(circle), leader) > float(circle.get("r")) + 2.25, \
                    f"the leader of {name} runs into another callout at {centre(circle)}"
            for text in letters + [groups(other, "quiet")[0] for other in callouts]:
                assert not strikes(leader, box_of(text)), f"the leader of {name} strikes out {text.text}"


def check(*arguments):
    drawing = sheet(*arguments)
    check_lettering(drawing)
    check_callouts(drawing)
    return drawing


# One breath has the nearest last arc, and the longest speeches below have the most arcs.
check_footnotes(check("draw", "mm"))
check_footnotes(check("compare", "I did it for science", "hhh"))

for seed in range(1, 21):
    print(f"every sound, seed {seed}")
    check("draw", EVERY_SOUND, "--seed", str(seed))

# These have the most twigs, the most breaths, the longest word and the widest letters.
longest = ["ee " * 30, "mum oh " * 18_000, "wow" * 9_000, "凍った舌 " * 99]
for sentence in longest:
    print(sentence[:20])
    for command in [["draw"], ["rescue"], ["compare", sentence]]:
        check_footnotes(check(*command, sentence, "--seed", str(2**64 - 1)))

# All the heavy twigs of this speech's "ah" are beside the letter of a detail.
*_, hemmed_in = cases.drawn(dice_seed=77, rounds=45)
check("draw", hemmed_in.sentence, *hemmed_in.options)

for case in cases.drawn(dice_seed=4, rounds=28):
    for command in [["draw"], ["rescue"], ["compare", case.other]]:
        check(*command, case.sentence, *case.options)
