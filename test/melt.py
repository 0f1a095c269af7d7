#!/usr/bin/env python3
"""Checks that a finished rescue sheet has sheet 1's frost, melted just where its water is drawn."""
import collections
import math
import re

import cases
from paper import (check_in_ring, corners, distance, elevations, groups, lens, numbers, rings, sheet,
                   traced, twigs, views)


def layer(view, name):
    return twigs(groups(view, name)[0])


def pools_in(view):
    """The circles that the channel is made of, as (centre, radius), in tenths of a millimetre."""
    commands = groups(view, "pool")[0].get("d")
    circle = r"M([\d.]+) ([\d.]+)m-([\d.]+) 0a\3 \3 0 0 0 ([\d.]+) 0a\3 \3 0 0 0 -\4 0"
    assert not re.sub(circle, "", commands), "a pool isn't a circle"
    pools = [[round(float(mm) * 10) for mm in pool] for pool in re.findall(circle, commands)]
    assert all(across == 2 * radius for _, _, radius, across in pools)
    return [((x, y), radius) for x, y, radius, _ in pools]


def check_melt(view):
    squares = collections.defaultdict(list)
    for (x, y), radius in pools_in(view):
        for column in range((x - radius) // 100 - 1, (x + radius) // 100 + 2):
            for row in range((y - radius) // 100 - 1, (y + radius) // 100 + 2):
                squares[column, row].append(((x, y), radius))

    def depth(twig):
        near = squares[twig[0][0] // 100, twig[0][1] // 100]
        return max((radius - distance(centre, twig) for centre, radius in near), default=-1)

    assert all(depth(twig) < 1e-9 for twig in layer(view, "standing")), "frost is standing in the water"
    assert all(depth(twig) > 0 for twig in layer(view, "melted")), "dry frost has melted"


def check_no_other_water(view):
    """Whatever else is drawn as water has no standing frost under it."""
    for outline in (traced(path) for path in groups(view, "water")):
        edges = list(zip(outline, outline[1:] + outline[:1]))
        top, bottom = min(y for _, y in outline), max(y for _, y in outline)
        for x, y in ((x / 10, y / 10) for _, (x, y), _ in layer(view, "standing")):
            assert not (top < y < bottom and sum(
                (ay > y) != (by > y) and x < ax + (y - ay) * (bx - ax) / (by - ay)
                for (ax, ay), (bx, by) in edges) % 2), f"frost is standing under water at {x}, {y}"


def check_channel(view):
    """One body of water runs from the jug's lip to the puddle, and under the stuck tongue."""
    def is_wet(pools, x, y):
        return any(math.dist(centre, (x * 10, y * 10)) <= radius for centre, radius in pools)

    (puddle,) = (traced(path) for path in groups(view, "water"))
    (jug,) = [group for group in view if group.find("*[@transform='rotate(68)']") is not None]
    lip = numbers(jug.get("transform"))[:2]
    dry = pools_in(view)
    reached = [pool for pool in dry if is_wet([pool], *lip)]
    for centre, radius in reached:
        joined = [pool for pool in dry if math.dist(centre, pool[0]) < radius + pool[1]]
        dry = [pool for pool in dry if pool not in joined]
        reached += joined

    assert not dry, "some water isn't joined to the jug's"
    assert is_wet(reached, sum(x for x, _ in puddle) / len(puddle), puddle[0][1])
    post = min(x for x, _ in corners(groups(view, "iron")[0]))
    stuck = [(x, y) for x, y in traced(groups(view, "dashed")[0]) if x >= post]
    assert stuck and all(is_wet(reached, x, y) for x, y in stuck), "the tongue is still stuck"


def check_details(drawing, view):
    """Each ring has two details, which show its frost before the melt and after it."""
    details = [group for group in drawing.iter() if group.find("*[@clip-path]") is not None]
    standing, melted = layer(view, "standing"), layer(view, "melted")
    assert [lens(detail)[0] for detail in details] == ["E", "E", "F", "F"]
    for detail, is_after in zip(details, [False, True] * 2):
        letter, field, scene = lens(detail)
        ring = rings(view)[letter]
        assert groups(detail, "quiet")[0].text.startswith("after" if is_after else "before")
        if is_after:
            assert pools_in(scene) == pools_in(view)
            check_in_ring(layer(scene, "standing"), standing, ring, field)
            check_in_ring(layer(scene, "melted"), melted, ring, field)
        else:
            check_in_ring(layer(scene, "own"), standing + melted, ring, field)


def check_rescue(*arguments):
    """Returns how many twigs melted."""
    ((_, whole),) = elevations(sheet("draw", *arguments))
    drawing = sheet("rescue", *arguments)
    view = views(drawing, "standing")[0]
    assert sorted(layer(view, "standing") + layer(view, "melted")) == sorted(whole)
    check_melt(view)
    check_no_other_water(view)
    check_channel(view)
    check_details(drawing, view)
    return len(layer(view, "melted"))


assert check_rescue("I did it for science") > 0
for case in cases.drawn(dice_seed=1, rounds=8):
    assert check_rescue(case.sentence, *case.options) > 0 or not case.is_standard
