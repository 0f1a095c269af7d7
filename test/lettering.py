#!/usr/bin/env python3
"""Checks that what's lettered on a finished sheet can be read, and that no callout covers another."""
import math

import cases
from paper import (SVG, box_of, centre, check_lines_apart, corners, distance, groups, lettered, panel,
                   sheet, views)


def check_lettering(drawing):
    lines = lettered(drawing)
    for text, (left, top, right, bottom) in lines:
        assert 18 < left and right < 1982 and 18 < top and bottom < 1396, f"{text} is off the sheet"
    check_lines_apart(lines)


def strikes(leader, box):
    (x1, y1), (x2, y2), _ = leader
    ticks = math.ceil(math.dist((x1, y1), (x2, y2)))
    return any(box[0] < x1 + (x2 - x1) * tick / ticks < box[2]
               and box[1] < y1 + (y2 - y1) * tick / ticks < box[3] for tick in range(ticks + 1))


def check_callouts(drawing):
    """A leader, with its halo, touches no other callout's dot or balloon, and strikes out no word."""
    for view in views(drawing, "frost"):
        callouts = groups(view, "callout")
        letters = groups(view, "bold")
        for callout in callouts:
            name = groups(callout, "bold")[0].text
            leader = (*(centre(circle) for circle in groups(callout, "blank")), name)
            others = [other for other in callouts if other is not callout]
            for circle in (circle for other in others for circle in groups(other, "blank")):
                assert distance(centre(circle), leader) > float(circle.get("r")) + 2.25, \
                    f"the leader of {name} runs into another callout at {centre(circle)}"
            for text in letters + [groups(other, "quiet")[0] for other in callouts]:
                assert not strikes(leader, box_of(text)), f"the leader of {name} strikes out {text.text}"


def check_section(drawing):
    """The typed words are a callout's size, below the percentages, and inside the box."""
    section = panel(drawing, "SECTION THROUGH THE SENTENCE")
    quotes = groups(section, "quiet")[1:]
    assert quotes
    for quote in quotes:
        left, top, right, bottom = box_of(quote)
        assert quote.get("font-size") == "12"
        assert all(box_of(percent)[3] < top for percent in groups(section, "plain"))
        assert 0 < left and right < 1310 and bottom + 3 < 294, f"{quote.text} is out of the box"

    # A bracket and its ink stay in the box, and off the others, and all lettering with its halo.
    brackets = [corners(bracket) for bracket in groups(section, "medium")]
    assert all(one[-1][0] + 3 < other[0][0] for one, other in zip(brackets, brackets[1:]))
    for bracket in brackets:
        assert all(1 < x < 1309 and 1 < y < 293 for x, y in bracket), f"{bracket} is out of the box"
        for text in section.iter(SVG + "text"):
            left, top, right, bottom = box_of(text)
            around = left - 2.6, top - 2.6, right + 2.6, bottom + 2.6
            assert not any(strikes((a, b, None), around) for a, b in zip(bracket, bracket[1:])), \
                f"a bracket runs into {text.text}"


def check(*arguments):
    drawing = sheet(*arguments)
    check_lettering(drawing)
    check_callouts(drawing)
    if arguments[0] == "rescue":
        check_section(drawing)


for seed in range(1, 21):
    print(f"every sound, seed {seed}")
    check("draw", cases.EVERY_SOUND, "--seed", str(seed))

# These have the most twigs, the most breaths, the longest word and the widest letters.
longest = ["ee " * 30, "mum oh " * 18_000, "wow" * 9_000, "凍った舌 " * 99]
for sentence in longest:
    print(sentence[:20])
    for command in [["draw"], ["rescue"], ["compare", sentence]]:
        check(*command, sentence, "--seed", str(2**64 - 1))

# These have the narrowest columns, under words of every length, and then the tallest lettering.
for sentence in ["Достопримечательность " * 30, " ".join("t" * (7 * at % 13 + 1) for at in range(30)),
                 "I 凍った舌が痛い knoll's " * 10, "किताबों की " * 10, ""]:
    print(sentence[:20])
    check("rescue", sentence)

# These have brackets: under the tallest lettering, side by side in the narrowest columns, and open.
for sentence in ["I 25", "25", "99 " * 20, "knoll's 99 " * 9, "777,777,777"]:
    print(sentence[:20])
    check("rescue", sentence)

# This has all of the inspector's notes, with the longest quotation.
check("draw", "777,777,777 777777777th " * 300, *cases.with_words("lettering", {"and": "und"}))

# All the heavy twigs of this speech's "ah" are beside the letter of a detail.
*_, hemmed_in = cases.drawn(dice_seed=77, rounds=45)
check("draw", hemmed_in.sentence, *hemmed_in.options)

for case in cases.drawn(dice_seed=4, rounds=28):
    for command in [["draw"], ["rescue"], ["compare", case.other]]:
        check(*command, case.sentence, *case.options)
