#!/usr/bin/env python3
"""Checks that what's lettered on a finished sheet can be read, and that no callout covers another."""
import math
import unicodedata

import cases
from paper import centre, distance, groups, sheet, views

EVERY_SOUND = "See, they buy no new far corner cow; it gets that hot, young ugly mum, wow"


def box_of(text):
    """The left, top, right and bottom of a line of DejaVu Sans Mono, without its descenders."""
    size, x, y = (float(text.get(name)) for name in ["font-size", "x", "y"])
    width = 0.602 * size * sum(2 if unicodedata.east_asian_width(char) in "WF" else 1
                               for char in text.text if unicodedata.category(char) not in ["Mn", "Cf"])
    left = x - width * {"start": 0, "middle": 0.5, "end": 1}[text.get("text-anchor")]
    return left, y - 0.76 * size, left + width, y


def strikes(leader, box):
    (x1, y1), (x2, y2), _ = leader
    ticks = math.ceil(math.dist((x1, y1), (x2, y2)))
    return any(box[0] < x1 + (x2 - x1) * tick / ticks < box[2]
               and box[1] < y1 + (y2 - y1) * tick / ticks < box[3] for tick in range(ticks + 1))


def check_callouts(drawing):
    """A leader, with its halo, touches no other callout's dot or balloon, and strikes out no word."""
    for view in views(drawing, "frost"):
        callouts = groups(view, "callout")
        letters = groups(view, "bold")
        for callout in callouts:
            name = groups(callout, "bold")[0].text
            leader = (*(centre(circle) for circle in groups(callout, "blank")), name)
            others = [other for other in callouts if other is not callout]
            for circle in (circle for other in others for circle in groups(other, "blank")):
                assert distance(centre(circle), leader) > float(circle.get("r")) + 2.25, \
                    f"the leader of {name} runs into another callout at {centre(circle)}"
            for text in letters + [groups(other, "quiet")[0] for other in callouts]:
                assert not strikes(leader, box_of(text)), f"the leader of {name} strikes out {text.text}"


for seed in range(1, 21):
    print(f"every sound, seed {seed}")
    check_callouts(sheet("draw", EVERY_SOUND, "--seed", str(seed)))

for case in cases.drawn(dice_seed=4, rounds=28):
    check_callouts(sheet("draw", case.sentence, *case.options))
    check_callouts(sheet("compare", case.sentence, case.other, *case.options))
