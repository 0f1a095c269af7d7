#!/usr/bin/env python3
"""Reads the built program's drawings as a stranger would, and checks what's really on the paper."""
import collections
import functools
import math
import re

import cases
from paper import centre, distance, groups, numbers, sheet, twigs, views

EVERY_SOUND = "See, they buy no new far corner cow; it gets that hot, young ugly mum, wow"


def turn(a, b, c):
    return (b[0] - a[0]) * (c[1] - a[1]) - (b[1] - a[1]) * (c[0] - a[0])


def is_inside(point, a, b):
    return turn(a, b, point) == 0 and min(a, b) < point < max(a, b)


def clash(one, other):
    """Whether two twigs have anything in common but an end."""
    a, b, c, d = one[0], one[1], other[0], other[1]
    sides = turn(a, b, c) * turn(a, b, d)
    if sides > 0:
        return False
    if sides < 0 and turn(c, d, a) * turn(c, d, b) < 0:
        return True
    return ({a, b} == {c, d} or is_inside(a, c, d) or is_inside(b, c, d)
            or is_inside(c, a, b) or is_inside(d, a, b))


@functools.lru_cache(2)  # The same frost is often on two sheets.
def check_nothing_crosses(found):
    squares = collections.defaultdict(list)
    for twig in found:
        (x1, y1), (x2, y2), _ = twig
        for column in range(min(x1, x2) // 30, max(x1, x2) // 30 + 1):
            for row in range(min(y1, y2) // 30, max(y1, y2) // 30 + 1):
                for other in squares[column, row]:
                    assert not clash(twig, other), f"{twig} crosses {other}"
                squares[column, row].append(twig)

    # Two branches could also cross at a joint, but only if both ran into it.
    assert len({tip for _, tip, _ in found}) == len(found), "two branches run into one joint"


def check_callout(callout, found, to_gate=lambda x, y: (x, y)):
    """Returns the sound that the callout names, which has to be that of the twig under its dot."""
    dot, balloon = centre(groups(callout, "solid")[0]), centre(groups(callout, "blank")[1])
    assert numbers(groups(callout, "medium")[0].get("d")) == [*balloon, *dot], "a leader is astray"
    point = [mm * 10 for mm in to_gate(*dot)]
    near = [twig for twig in found if math.dist(point, twig[0]) < 200]
    assert near, "a callout points at bare iron"
    nearest = min(near, key=lambda twig: distance(point, twig))
    name = groups(callout, "bold")[0].text
    assert distance(point, nearest) < 1, f"the callout for {name} points at nothing"
    assert nearest[2] == name, f"the callout for {name} points at a branch of {nearest[2]}"
    return name


def check_elevations(drawing):
    """Returns the sounds that are called out on each elevation."""
    named = []
    for view in views(drawing, "frost"):
        found = twigs(groups(view, "frost")[0])
        check_nothing_crosses(found)
        names = sorted(check_callout(callout, found) for callout in groups(view, "callout"))
        assert names == sorted({sound for _, _, sound in found}), "a sound has no callout"
        named.append(names)
    return named


def check_details(drawing):
    """Returns how many details there are. Each has to show frost that's on an elevation."""
    whole = {twig for view in views(drawing, "frost") for twig in twigs(groups(view, "frost")[0])}
    details = [view for view in views(drawing, "callout") if view.find("*[@clip-path]") is not None]
    for view in details:
        scene = views(view, "own")[0]
        left, top, scale = numbers(scene.get("transform"))
        found = twigs(groups(scene, "own")[0]) + twigs(groups(scene, "dim")[0])
        assert whole.issuperset(found), "a detail shows frost that isn't on the gate"
        check_callout(groups(view, "callout")[0], found,
                      lambda x, y: ((x - left) / scale, (y - top) / scale))
    return len(details)


def check_rescue(found_sheet, rescue_sheet):
    """The rescue has the same frost, melted where the water is drawn and nowhere else.

    Returns how many twigs melted.
    """
    whole = twigs(groups(views(found_sheet, "frost")[0], "frost")[0])
    view = views(rescue_sheet, "standing")[0]
    standing, melted = twigs(groups(view, "standing")[0]), twigs(groups(view, "melted")[0])
    assert sorted(standing + melted) == sorted(whole)

    squares = collections.defaultdict(list)
    for pool in re.findall(r"M([\d.]+) ([\d.]+)m-([\d.]+)", groups(view, "pool")[0].get("d")):
        x, y, radius = (round(float(mm) * 10) for mm in pool)
        for column in range((x - radius) // 100 - 1, (x + radius) // 100 + 2):
            for row in range((y - radius) // 100 - 1, (y + radius) // 100 + 2):
                squares[column, row].append(((x, y), radius))

    def depth(twig):
        near = squares[twig[0][0] // 100, twig[0][1] // 100]
        return max((radius - distance(centre, twig) for centre, radius in near), default=-1)

    assert all(depth(twig) < 1e-9 for twig in standing), "frost is standing in the water"
    assert all(depth(twig) > 0 for twig in melted), "dry frost has melted"
    return len(melted)


assert clash(((0, 0), (9, 9)), ((0, 9), (9, 0))) and not clash(((0, 0), (9, 9)), ((9, 9), (9, 0)))

science = sheet("draw", "I did it for science")
assert check_elevations(science) == [["eh", "h", "i", "ih", "or", "y"]]
assert check_details(science) == 3
assert check_rescue(science, sheet("rescue", "I did it for science")) > 0
assert check_elevations(sheet("draw", "\x01 \uffff")) == [["m"]]
assert len(check_elevations(sheet("draw", EVERY_SOUND, "--seed", "7"))[0]) == 20

# These rules never shrink, double back and aim at each other.
with open("hostile.rules", "w") as file:
    file.write("oh = F [+180 self] [+1 next] [~360 self] +91 self\nee = F [+170 F] -7 101% next\n")
assert check_elevations(sheet("draw", "oh ee", "--rules", "hostile.rules")) == [["ee", "oh"]]

compared = sheet("compare", "Ow", "Help me")
assert check_elevations(compared) == [["ow"], ["ee", "eh", "h", "m"]]
assert check_details(compared) == 4

for case in cases.drawn(dice_seed=1, rounds=8):
    as_found = sheet("draw", case.sentence, *case.options)
    (named,) = check_elevations(as_found)
    detail_count = check_details(as_found)
    melted_count = check_rescue(as_found, sheet("rescue", case.sentence, *case.options))
    assert not case.is_standard or (named and detail_count == 3 and melted_count > 0)

    compared = sheet("compare", case.other, case.sentence, *case.options)
    assert check_elevations(compared)[1] == named
    check_details(compared)
