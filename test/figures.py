#!/usr/bin/env python3
"""Measures and counts what's drawn on finished sheets, and checks the figures printed beside it."""
import collections
import math
import re

import cases
from paper import (breadth, check_metres, corners, elevations, ends, groups, heard, legend, metres,
                   numbers, panel, placements, sheet, sounds_in, stated, texts)

TONGUE = (296, 450)  # The middle of its tip, on the gate.
GROUND, GATE_WIDTH, LENS_RADIUS = 860, 1280, 132


def by_sound(found):
    return collections.Counter(sound for _, _, sound in found)


def inside(polygons, found, margin):
    """The twigs whose tips are at least `margin` inside one of these convex, clockwise shapes."""
    def holds(shape, x, y):
        return all((bx - ax) * (y - ay) - (by - ay) * (x - ax) >= margin * math.hypot(bx - ax, by - ay)
                   for (ax, ay), (bx, by) in zip(shape, shape[1:] + shape[:1]))

    shapes = [corners(polygon) for polygon in polygons]
    return [twig for twig in found if any(holds(s, twig[1][0] / 10, twig[1][1] / 10) for s in shapes)]


def check_notes(drawing, breaths):
    def note(pattern):
        return stated(drawing, "INSPECTOR'S NOTES", pattern)

    assert note(r"achieved (\S+) sounds?, in (\S+) breath") \
        == (f"{len(sounds_in(' '.join(breaths))):,}", f"{len(breaths):,}")
    ((view, found),) = elevations(drawing)
    assert bool(note(r"(Nothing grew)")) == (not found)
    if not found:
        return

    length, count = note(r"runs to (\S+) m, in (\S+) twig")
    check_metres(length, found)
    assert count == f"{len(found):,}"
    counts = by_sound(found)
    assert counts[note(r"most prolific sound is “(.*?)”")[0]] == max(counts.values())

    # A tip that's exactly on a hinge's edge may count either way.
    near = inside(groups(view, "fitting"), found, -1e-6)
    least, most = metres(inside(groups(view, "fitting"), near, 1e-6)), metres(near)
    assert least - 0.0501 < float(note(r"hinges carry (\S+) m")[0]) < most + 0.0501


def check_fronts(drawing):
    """Each breath's radius is that of its arc, and of its arrow along the ground."""
    ((view, _),) = elevations(drawing)
    marks = list(view)
    radii = [at for at, mark in enumerate(marks) if re.fullmatch(r"R\d+", mark.text or "")]
    assert radii
    for at in radii:
        arc, _, arrow, _, _, figure = marks[at - 5:at + 1]
        measured = [math.dist(point, TONGUE) for point in corners(arc)]
        measured.append(corners(arrow)[1][0] - TONGUE[0])
        assert all(abs(radius - int(figure.text[1:])) < 0.6 for radius in measured), figure.text


def check_scales(drawing):
    """Each gate and each detail is at the scale that's lettered below it, or else at full size."""
    figures, views = [], []
    for element, x, y, scale in placements(drawing):
        if figure := re.search(r"×([\d.]+)$", element.text or ""):
            figures.append((x + scale * float(element.get("x")), y + scale * float(element.get("y")),
                            float(figure[1])))
        elif groups(element, "fitting"):
            views.append(("a gate", x, y + scale * GROUND, x + scale * GATE_WIDTH, scale))
        elif element.get("clip-path"):
            magnified = scale * numbers(element[0].get("transform"))[2]
            views.append(("a detail", x - LENS_RADIUS, y + LENS_RADIUS, x + LENS_RADIUS, magnified))

    assert views
    for name, left, bottom, right, scale in views:
        lettered = [figure for x, y, figure in figures if left < x < right and 0 < y - bottom < 60]
        assert (lettered or [1]) == [scale], f"{name} is drawn ×{scale:g}, and lettered {lettered}"


def check_fit(entry, count):
    """A sound that grew has a specimen of its own twigs, which lies between its cell and its name."""
    if entry.specimen is None:
        assert count == 0, f"{entry.sound} has {count} twigs, but no specimen"
        return
    own, handed_over, scale, side, (left, top) = entry.specimen
    assert {twig[2] for twig, _ in own} == {entry.sound}
    assert all(twig[2] != entry.sound for twig, _ in handed_over)
    for across, down in ends(own + handed_over):
        assert 0 < left + across * scale / 10 < entry.name_left
        assert 0 < top + down * scale / 10 < entry.height

    # It's large enough to make out: three times life size, or nearly as large as there's room for.
    assert scale == 3 or breadth(own + handed_over) * scale > 0.94 * side


def check_legend(drawing, sentence, seed, breaths):
    """It counts each spoken sound's twigs, and its rules, copied off the sheet, grow this frost."""
    ((_, found),) = elevations(drawing)
    counts, listed, rules = by_sound(found), [], dict.fromkeys(cases.SOUNDS, "")
    for entry in legend(drawing):
        sound, note = entry.sound, entry.note
        assert re.search(r", (\S+) twigs?$", note)[1] == f"{counts[sound]:,}", f"{sound}: {note}"
        check_fit(entry, counts[sound])
        assert entry.rule.startswith(f"{sound} =")
        listed.append(sound)
        rules[sound] = entry.rule.removeprefix(f"{sound} =")

    assert listed == list(dict.fromkeys(sounds_in(" ".join(breaths))))
    regrown = sheet("draw", sentence, "--seed", seed, *cases.with_rules("legend", rules))
    assert elevations(regrown)[0][1] == found, "the legend's rules grow other frost"


def check_findings(drawing, left_breaths, right_breaths):
    def note(pattern):
        return stated(drawing, "FINDINGS", pattern)

    (_, left), (_, right) = elevations(drawing)
    is_alike = left_breaths == right_breaths
    assert note("(IDENTICAL|DIFFERENT)") == ("IDENTICAL" if is_alike else "DIFFERENT",)
    if is_alike:
        assert left == right
        return check_metres(note(r"Each runs to (\S+) m")[0], left)

    left_length, right_length = note(r"left grew (\S+) m of frost, and the right (\S+) m")
    check_metres(left_length, left)
    check_metres(right_length, right)
    one, other = (set(sounds_in(" ".join(breaths))) for breaths in (left_breaths, right_breaths))
    for title, sounds in [("in common", one & other), ("on the left", one - other),
                          ("on the right", other - one)]:
        assert set(note(title + r": (.*?)\.")[0].split(", ")) == (sounds or {"none"}), title


def check_tally(drawing):
    """Each bar stands beside its sound's name, and its figure and its height are that many twigs."""
    (_, left), (_, right) = elevations(drawing)
    counts = {"solid": by_sound(left), "medium": by_sound(right)}
    marks = list(panel(drawing, "TWIGS GROWN BY EACH SOUND"))
    names = {float(mark.get("x")): mark.text for mark in groups(marks, "bold")[1:]}
    baseline = corners(groups(marks, "thin")[0])[0][1]
    shown, bars = {"solid": {}, "medium": {}}, []
    for bar, figure in zip(marks, marks[1:]):
        if bar.get("class") in shown:
            x, top, width, height, _ = numbers(bar.get("d"))
            middle = min(names, key=lambda name_x: abs(name_x - x - width / 2))
            assert (x < middle) == (bar.get("class") == "solid") and abs(top + height - baseline) < 0.11
            shown[bar.get("class")][names[middle]] = int(figure.text)
            bars.append((int(figure.text), height))

    assert shown == counts, f"the tally has {shown}, but the gates have {counts}"
    most, tallest = max(bars, default=(0, 1))
    assert tallest > 0 and all(abs(height - tallest * count / most) < 0.11 for count, height in bars)


for case in cases.drawn(dice_seed=2, rounds=8):
    said = heard(case.sentence)
    as_found = sheet("draw", case.sentence, *case.options)
    check_notes(as_found, said)
    check_fronts(as_found)
    seed = texts(as_found)[texts(as_found).index("SEED") + 1]
    assert seed == case.options[1]
    check_legend(as_found, case.sentence, seed, said)

    compared = sheet("compare", case.sentence, case.other, *case.options)
    check_findings(compared, said, heard(case.other))
    check_tally(compared)

    for drawing in [as_found, compared, sheet("rescue", case.sentence, *case.options)]:
        check_scales(drawing)

alike = sheet("compare", "tin lid", "Did it!")
check_findings(alike, heard("tin lid"), heard("Did it!"))
check_tally(alike)
