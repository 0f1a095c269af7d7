#!/usr/bin/env python3
"""Puts a ruler to the tongue on a finished sheet, and checks each of its dimensions."""
from paper import SVG, corners, elevations, groups, numbers, panel, sheet, texts, traced

drawing = sheet("draw", "mm")
((gate, _),) = elevations(drawing)
detail = panel(drawing, "DETAIL T")
(view,) = detail.findall(SVG + "g")
plan, section = groups(view, "blank")

# The tongue that's dimensioned is the one on the post, at the scale that the caption gives.
assert plan.get("d") == groups(gate, "blank")[0].get("d")
scale = numbers(view.get("transform"))[2] / numbers(gate.get("transform"))[2]
assert texts(detail)[-1].endswith(f"×{scale}")

plan, section = traced(plan), traced(section)
post = min(x for x, _ in corners(groups(gate, "iron")[0]))
lips, tip = plan[0][0], max(x for x, _ in plan)
top, bottom = min(y for _, y in plan), max(y for _, y in plan)
shaft = [y for x, y in plan if lips < x < (post + tip) / 2]
middle = (top + bottom) / 2
waist = max(y for y in shaft if y < middle), min(y for y in shaft if y > middle)
lying = [y for x, y in section if x > (post + tip) / 2]
assert (section[0][0], max(x for x, _ in section)) == (lips, tip)

# What each dimension should span: its note, its axis and its two ends.
spans = [
    ("AT FULL STRETCH", 0, lips, tip),
    ("STUCK", 0, post, tip),
    ("", 1, top, bottom),
    ("", 1, *waist),
    ("", 1, min(lying), max(lying)),
]

# A dimension is two extension lines, two arrows that each have a shaft and a head, and a figure.
marks = list(view)
dimensions = [marks[at - 6:at + 1] for at, mark in enumerate(marks) if mark.get("class") == "plain"]
assert len(dimensions) == len(spans)
for (one, other, _, head, _, other_head, label), (note, axis, low, high) in zip(dimensions, spans):
    assert label.text == f"{round(high - low, 1):g} {note}".strip(), f"{label.text} is {high - low} mm"
    for pair in [(one, other), (head, other_head)]:
        ends = sorted(corners(mark)[0][axis] for mark in pair)
        assert abs(ends[0] - low) < 0.05 and abs(ends[1] - high) < 0.05, f"{label.text} spans {ends}"
