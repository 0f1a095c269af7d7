#!/usr/bin/env python3
"""Reads the built program's drawings as a stranger would, and checks what's really on the paper."""
import collections
import functools
import math

import cases
from paper import (centre, check_in_ring, distance, elevations, groups, lens, numbers, rings, sheet,
                   strokes, twigs, views)


def turn(a, b, c):
    return (b[0] - a[0]) * (c[1] - a[1]) - (b[1] - a[1]) * (c[0] - a[0])


def is_inside(point, a, b):
    return turn(a, b, point) == 0 and min(a, b) < point < max(a, b)


def clash(one, other):
    """Whether two twigs have anything in common but an end."""
    a, b, c, d = one[0], one[1], other[0], other[1]
    sides = turn(a, b, c) * turn(a, b, d)
    if sides > 0:
        return False
    if sides < 0 and turn(c, d, a) * turn(c, d, b) < 0:
        return True
    return ({a, b} == {c, d} or is_inside(a, c, d) or is_inside(b, c, d)
            or is_inside(c, a, b) or is_inside(d, a, b))


def smudge(one, other, reach):
    """Whether the ink of two twigs overlaps, though they have no joint in common."""
    (a, b, _), (c, d, _) = one, other
    if a == c or a == d or b == c:
        return False
    return min(distance(a, other), distance(b, other), distance(c, one), distance(d, one)) < reach - 1e-9


@functools.lru_cache(2)  # The same frost is often on two sheets.
def check_nothing_crosses(drawn):
    squares = collections.defaultdict(list)
    for twig, width in drawn:
        (x1, y1), (x2, y2), _ = twig
        edge = math.ceil(width / 2)
        left, top, right, bottom = box = (min(x1, x2) - edge, min(y1, y2) - edge,
                                          max(x1, x2) + edge, max(y1, y2) + edge)
        near = {}
        for column in range(left // 40, right // 40 + 1):
            for row in range(top // 40, bottom // 40 + 1):
                square = squares[column, row]
                for (west, north, east, south), other, other_width in square:
                    if left <= east and west <= right and top <= south and north <= bottom:
                        near[other] = other_width
                square.append((box, twig, width))
        for other, other_width in near.items():
            assert not clash(twig, other), f"{twig} crosses {other}"
            assert not smudge(twig, other, (width + other_width) / 2), f"{twig} runs into {other}"

    # Two branches could also cross at a joint, but only if both ran into it.
    assert len({twig[1] for twig, _ in drawn}) == len(drawn), "two branches run into one joint"


def check_callout(callout, found, to_gate=lambda x, y: (x, y)):
    """Returns the sound that the callout names, which has to be that of the twig under its dot."""
    dot, balloon = centre(groups(callout, "solid")[0]), centre(groups(callout, "blank")[1])
    assert numbers(groups(callout, "medium")[0].get("d")) == [*balloon, *dot], "a leader is astray"
    point = [mm * 10 for mm in to_gate(*dot)]
    near = [twig for twig in found if math.dist(point, twig[0]) < 200]
    assert near, "a callout points at bare iron"
    nearest = min(near, key=lambda twig: distance(point, twig))
    name = groups(callout, "bold")[0].text
    assert distance(point, nearest) < 1, f"the callout for {name} points at nothing"
    assert nearest[2] == name, f"the callout for {name} points at a branch of {nearest[2]}"
    return name


def check_elevations(drawing):
    """Returns the sounds that are called out on each elevation."""
    named = []
    for view, found in elevations(drawing):
        check_nothing_crosses(strokes(groups(view, "frost")[0]))
        names = sorted(check_callout(callout, found) for callout in groups(view, "callout"))
        assert names == sorted({sound for _, _, sound in found}), "a sound has no callout"
        named.append(names)
    return named


def check_details(drawing):
    """Returns how many details there are. Each has to show just what its ring has around it."""
    details = [view for view in views(drawing, "callout") if view.find("*[@clip-path]") is not None]
    for view in details:
        letter, field, scene = lens(view)
        ((gate, whole),) = [pair for pair in elevations(drawing) if letter in rings(pair[0])]
        found = twigs(groups(scene, "own")[0]) + twigs(groups(scene, "dim")[0])
        check_in_ring(found, whole, rings(gate)[letter], field)
        left, top, scale = numbers(scene.get("transform"))
        check_callout(groups(view, "callout")[0], found,
                      lambda x, y: ((x - left) / scale, (y - top) / scale))
    return len(details)


assert clash(((0, 0), (9, 9)), ((0, 9), (9, 0))) and not clash(((0, 0), (9, 9)), ((9, 9), (9, 0)))

science = sheet("draw", "I did it for science")
assert check_elevations(science) == [["eh", "h", "i", "ih", "or", "y"]]
assert check_details(science) == 3
assert check_elevations(sheet("draw", "\x01 \uffff")) == [["m"]]
assert len(check_elevations(sheet("draw", cases.EVERY_SOUND, "--seed", "7"))[0]) == 20

# These rules never shrink, double back and aim at each other.
hostile = cases.with_rules("hostile", {"oh": "F [+180 self] [+1 next] [~360 self] +91 self",
                                       "ee": "F [+170 F] -7 101% next"})
assert check_elevations(sheet("draw", "oh ee", *hostile)) == [["ee", "oh"]]

compared = sheet("compare", "Ow", "Help me")
assert check_elevations(compared) == [["ow"], ["ee", "eh", "h", "m"]]
assert check_details(compared) == 4

for case in cases.drawn(dice_seed=1, rounds=8):
    as_found = sheet("draw", case.sentence, *case.options)
    (named,) = check_elevations(as_found)
    detail_count = check_details(as_found)
    assert not case.is_standard or (named and detail_count == 3)

    compared = sheet("compare", case.other, case.sentence, *case.options)
    assert check_elevations(compared)[1] == named
    check_details(compared)
