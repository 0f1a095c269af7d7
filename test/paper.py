"""Reads a finished sheet. It shares nothing with the program, so a slip there isn't repeated here."""
import collections
import functools
import itertools
import math
import os
import re
import subprocess
import unicodedata
import xml.etree.ElementTree as xml

import cases

SVG = "{http://www.w3.org/2000/svg}"


def run(*arguments):
    return subprocess.run([os.environ["PROGRAM"], *arguments], check=True, capture_output=True).stdout


def sheet(*arguments):
    return xml.fromstring(run(*arguments))


def groups(parent, name):
    return [child for child in parent if child.get("class") == name]


def views(drawing, name):
    """The elements that directly hold a group of this name."""
    return [view for view in drawing.iter(SVG + "g") if groups(view, name)]


def numbers(text):
    return [float(number) for number in re.findall(r"-?[\d.]+", text)]


def placements(element, x=0, y=0, scale=1):
    """Each element, with where its origin is on the sheet and its scale. Tilts are left out."""
    if element.get("transform", "").startswith("translate"):
        right, down, factor = numbers(element.get("transform"))
        x, y, scale = x + scale * right, y + scale * down, scale * factor
    elif element.get("transform", "").startswith("scale"):
        scale *= numbers(element.get("transform"))[0]
    yield element, x, y, scale
    for child in element:
        yield from placements(child, x, y, scale)


@functools.lru_cache(8)
def twigs(layer):
    """Each twig in a layer of frost, as (root, tip, sound), in tenths of a millimetre."""
    return tuple(twig for twig, _ in strokes(layer))


@functools.lru_cache(8)
def strokes(layer):
    """Each twig, with the width that it's drawn."""
    assert layer.get("transform") == "scale(0.1)"
    found = []
    for group in layer:
        sound = group.get("class").removeprefix("sound-")
        for path in group:
            assert re.fullmatch(r"([Ml]-?\d+ -?\d+)*", path.get("d")), "a twig isn't a straight line"
            for command, x, y in re.findall(r"([Ml])(-?\d+) (-?\d+)", path.get("d")):
                if command == "M":
                    at = (int(x), int(y))
                else:
                    root, at = at, (at[0] + int(x), at[1] + int(y))
                    found.append(((root, at, sound), float(path.get("stroke-width"))))
    return tuple(found)


def distance(point, twig):
    (x1, y1), (x2, y2), _ = twig
    dx, dy = x2 - x1, y2 - y1
    along = min(1, max(0, ((point[0] - x1) * dx + (point[1] - y1) * dy) / (dx * dx + dy * dy)))
    return math.dist(point, (x1 + along * dx, y1 + along * dy))


def centre(circle):
    return float(circle.get("cx")), float(circle.get("cy"))


def texts(element):
    return [text.text or "" for text in element.iter(SVG + "text")]


def box_of(text):
    """The left, top, right and bottom of a line of DejaVu Sans Mono, without its descenders."""
    size, x, y = (float(text.get(name)) for name in ["font-size", "x", "y"])
    width = 0.602 * size * sum(2 if unicodedata.east_asian_width(char) in "WF" else 1
                               for char in text.text if unicodedata.category(char) not in ["Mn", "Cf"])
    left = x - width * {"start": 0, "middle": 0.5, "end": 1}[text.get("text-anchor")]
    return left, y - 0.76 * size, left + width, y


def on_sheet(box, x, y, scale):
    return [origin + scale * edge for origin, edge in zip([x, y] * 2, box)]


def lettered(drawing):
    """Each line of text, with its box on the sheet."""
    return [(element.text, on_sheet(box_of(element), *place)) for element, *place in placements(drawing)
            if element.tag == SVG + "text" and element.text]


def are_apart(one, other):
    """Whether two boxes, each (left, top, right, bottom), have nothing in common."""
    return one[2] < other[0] or other[2] < one[0] or one[3] < other[1] or other[3] < one[1]


def check_lines_apart(lines):
    """No two of these lines of text overlap. Each comes with its box on the sheet."""
    for (one, box), (other, other_box) in itertools.combinations(lines, 2):
        assert are_apart(box, other_box), f"{one} runs into {other}"


def panel(drawing, title):
    """The group that has this title or caption."""
    (found,) = [group for group in drawing.iter(SVG + "g")
                if any(child.text == title for child in group)]
    return found


def corners(polygon):
    flat = numbers(polygon.get("d"))
    return list(zip(flat[::2], flat[1::2]))


def elevations(drawing):
    """Each view of a whole frosted gate, with its twigs."""
    return [(view, twigs(groups(view, "frost")[0])) for view in views(drawing, "frost")]


# One sound's cell in the legend. `name_left` is where its lettering starts, and `specimen` is None
# if it's lettered "nil".
Entry = collections.namedtuple("Entry", "sound note rule height name_left specimen")

# `own` and `handed_over` are strokes, and `scale` is how many times life size they're drawn. It's
# centred in a square of this `side`, and `origin` is where the gate's own falls in the cell.
Specimen = collections.namedtuple("Specimen", "own handed_over scale side origin")


def legend(drawing):
    """Each entry of the legend, in order."""
    for entry in panel(drawing, "LEGEND: THE GRAMMAR").findall(SVG + "g"):
        cell, square, name, note, rule = entry
        yield Entry(name.text, note.text, " ".join(texts(rule)), numbers(cell.get("d"))[3],
                    float(name.get("x")), specimen_in(square))


def specimen_in(square):
    if texts(square) == ["nil"]:
        return None
    (view,) = square
    (x, y, _), (left, top, scale) = numbers(square.get("transform")), numbers(view.get("transform"))
    return Specimen(strokes(groups(view, "own")[0]), strokes(groups(view, "dim")[0]), scale,
                    side=1.72 * x, origin=(x + left, y + top))


def ends(some):
    """Both ends of each of these strokes."""
    return [end for twig, _ in some for end in twig[:2]]


def breadth(some):
    """The longer side of the box around these strokes, in millimetres."""
    xs, ys = zip(*ends(some))
    return max(max(xs) - min(xs), max(ys) - min(ys)) / 10


def segments(path):
    """Each command of a path, with its numbers, and its start, control points and end as x + yj."""
    start, controls = 0j, [0j]
    for command, text in re.findall(r"([A-Za-z])([^A-Za-z]*)", path.get("d", "")):
        values, at = numbers(text), controls[-1]
        origin = at if command.islower() else 0j
        if command in "hH":
            given = [complex(origin.real + values[0], at.imag)]
        elif command in "vV":
            given = [complex(at.real, origin.imag + values[0])]
        elif command == "a":
            given = [at + complex(*values[5:])]
        elif command == "t":
            given = [2 * at - controls[-2], at + complex(*values)]
        elif command == "Z":
            given = [start]
        else:
            given = [origin + complex(x, y) for x, y in zip(values[::2], values[1::2])]
        if command in "mM":
            start = given[-1]
        controls = [at, *given]
        yield command, values, controls


def traced(path):
    """Points close together along a path. Its only arcs are half circles."""
    points, shares = [], [tick / 100 for tick in range(1, 101)]
    for command, values, controls in segments(path):
        if command in "MhH":
            points += controls[1:]
        elif command == "a":
            half = complex(*values[5:]) / 2
            assert abs(half) == values[0] == values[1]
            turn = 2 if values[4] else -2
            points += [controls[0] + half - half * 1j ** (share * turn) for share in shares]
        elif command != "Z":
            assert command in "LQqCt", command
            points += [on_curve(controls, share) for share in shares]
    return [(point.real, point.imag) for point in points]


def on_curve(controls, share):
    while len(controls) > 1:
        controls = [a + (b - a) * share for a, b in zip(controls, controls[1:])]
    return controls[0]


def extents(mark):
    """A box around a circle, or around each line and curve of a path."""
    if mark.get("cx"):
        (x, y), radius = centre(mark), float(mark.get("r"))
        yield x - radius, y - radius, x + radius, y + radius
    for command, values, controls in segments(mark):
        if command not in "mM":
            bulge = values[0] if command == "a" else 0
            xs, ys = zip(*((point.real, point.imag) for point in controls))
            yield min(xs) - bulge, min(ys) - bulge, max(xs) + bulge, max(ys) + bulge


def sounds_in(muffled):
    return re.findall("|".join(sorted(cases.SOUNDS, key=len, reverse=True)), muffled.lower())


def heard(sentence, *options):
    """The muffled text of each breath."""
    return [line.split(": ")[1] for line in run("say", sentence, *options).decode().splitlines()[1:]]


def stated(drawing, title, pattern):
    """The parts of a sentence in the notes that have this title, or None if it isn't there."""
    found = re.search(pattern, " ".join(texts(panel(drawing, title))))
    return found and found.groups()


def metres(found):
    return sum(math.dist(root, tip) for root, tip, _ in found) / 10_000


def check_metres(figure, found):
    assert abs(float(figure) - metres(found)) < 0.0501, f"{figure} m measures {metres(found)} m"


def rings(view):
    """The rings on an elevation, by their letters, each as (x, y, radius)."""
    marks = list(view)
    return {marks[at + 3].text: (*centre(mark), float(mark.get("r")))
            for at, mark in enumerate(marks) if mark.get("class") == "halo"}


def lens(view):
    """A detail's letter, the circle of the gate that it shows, and its scene."""
    scene = view.find("*[@clip-path]")[0]
    left, top, scale = numbers(scene.get("transform"))
    assert groups(view, "quiet")[0].text.endswith(f"×{scale:g}")
    radius = float(groups(view, "heavy")[0].get("r"))
    return groups(view, "bold")[0].text[-1], (-left / scale, -top / scale, radius / scale), scene


def check_in_ring(shown, whole, ring, field):
    """A detail shows all of `whole` that's in its ring, and nothing that isn't in `whole`."""
    assert math.dist(ring, field) < 0.1, f"the ring is at {ring}, but its detail shows {field}"
    assert set(whole).issuperset(shown), "a detail shows frost that isn't on the gate"
    middle, radius = (ring[0] * 10, ring[1] * 10), ring[2] * 10
    near = (twig for twig in whole if math.dist(middle, twig[0]) < 2 * radius)
    assert set(shown).issuperset(twig for twig in near if distance(middle, twig) < radius), \
        "a detail leaves out frost that's in its ring"
