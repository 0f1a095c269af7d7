#!/usr/bin/env python3
"""Checks that the legend's specimens can be made out, when rewritten rules grow on and on."""
import collections
import math
import os
import random
import xml.etree.ElementTree as xml

import cases
from paper import breadth, legend, run, sheet

POST_WIDTH = 240  # in millimetres


def specimens(drawing):
    return {entry.sound: entry.specimen for entry in legend(drawing) if entry.specimen}


def check_legible(sound, specimen):
    """No patch of it is solid ink, its own twigs can be seen, and it's in one piece. Returns its foot."""
    own, handed_over, scale, side, _ = specimen
    patch = side / 5 / (scale / 10)  # a fifth of the square, in a twig's units
    ink = collections.Counter()
    for (root, tip, _), width in own + handed_over:
        ink[tip[0] // patch, tip[1] // patch] += math.dist(root, tip) * width / patch**2
    assert max(ink.values()) < 0.6, f"{sound} is a blot, with ink for {max(ink.values()):.0%} of a patch"

    # What it hands over may dwarf it, but only by growth that would fit across the post.
    assert breadth(own) * scale > side / 5 or POST_WIDTH * scale > side, f"{sound} is a speck"

    # Every twig can be reached from the one root.
    onward = collections.defaultdict(list)
    for (root, tip, _), _ in own + handed_over:
        onward[root].append(tip)
    (foot,) = set(onward).difference(*onward.values())
    reached = [foot]
    for joint in reached:
        reached += onward.pop(joint, [])
    assert not onward, f"{sound} is broken"
    return foot


def check_stem(sound, specimen):
    """It's a stem, whose first three joints have a side branch at 60 degrees on either hand."""
    joint = check_legible(sound, specimen)
    for _ in range(3):
        leans = {}
        while len(leans) < 2:
            joint = leans.get(0, joint)
            leans = {5 * round(math.degrees(math.atan2(tip[0] - root[0], root[1] - tip[1])) / 5): tip
                     for (root, tip, _), _ in specimen.own if root == joint}
            assert 0 in leans, f"the stem of {sound} ends too soon"
        assert set(leans) == {-60, 0, 60}, f"{sound} branches at {set(leans)}"
        joint = leans[0]


# Each of these specimens could fill the gate. The sheet takes a few seconds, on a quiet machine.
maze = "10% F 400% 250% [+60 self] [-60 self] self"
mazes = cases.with_rules("mazes", dict.fromkeys(cases.SOUNDS, maze))
started = os.times().children_user
svg = run("draw", "Please tell mum that I will be late for tea because of the gate", *mazes)
seconds = os.times().children_user - started
assert len(svg) < 5_000_000 and seconds < 15, f"{len(svg):,} bytes took {seconds:.0f} s"
found = specimens(xml.fromstring(svg))
assert len(found) == 12
for sound, specimen in found.items():
    check_legible(sound, specimen)

spurs = cases.with_rules("spurs", {"ih": "F [+60 50% self] [-60 50% self] self"})
found = specimens(sheet("draw", "I did it for science", *spurs))
for sound in ["ih", "i"]:
    check_stem(sound, found[sound])
    assert breadth(found[sound].own) * found[sound].scale > 0.8 * found[sound].side, f"{sound} is small"


def endless(dice):
    """A rule whose stem hardly shrinks, if at all. Its side branches may not either."""
    sides = [f"[{dice.choice('+-~')}{dice.randint(15, 130)} {dice.randint(20, 110)}% "
             f"{dice.choice(['F', 'self', 'self', 'next'])}]" for _ in range(dice.randint(0, 4))]
    stem = dice.choice([100, 100, dice.randint(97, 130), 400])
    return f"{'F ' * dice.randint(1, 3)}{' '.join(sides)} {dice.choice(['', 'flip', '~3'])} {stem}% self"


# Half of the sounds keep their standard rules, and hand over to the others.
dice = random.Random(os.environ.get("DICE", 5))
for _ in range(int(os.environ.get("ROUNDS", 6))):
    rules = {sound: endless(dice) for sound in dice.sample(cases.SOUNDS, 10)}
    sentence = " ".join(dice.sample(cases.EVERY_SOUND_WORDS, len(cases.EVERY_SOUND_WORDS)))
    print(sentence, rules, sep="\n")
    found = specimens(sheet("draw", sentence, *cases.with_rules("endless", rules)))
    assert len(found) == 20
    for sound, specimen in found.items():
        check_legible(sound, specimen)
