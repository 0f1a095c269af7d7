#!/usr/bin/env python3
"""Has Chromium measure the lettering of finished sheets, in whichever fonts it takes letters from."""
import html
import json
import os
import random
import re
import shutil
import subprocess
import sys
import unicodedata
import xml.etree.ElementTree as xml

from paper import SVG, box_of, check_lines_apart, on_sheet, placements, run

CHROMIUM = shutil.which("chromium") or shutil.which("chromium-browser")
if not CHROMIUM:
    with open(os.environ["SKIP_FILE"], "w") as file:
        file.write("there's no Chromium")
    sys.exit()

# Beyond these are detail A, the jug and the other remark.
HEADING_ENDS = {"draw": 1320, "rescue": 1100, "compare": 970}

MEASURE = """<script>document.body.textContent = JSON.stringify([...document.querySelectorAll("svg")].map(
    svg => [...svg.querySelectorAll("text")].map(text => [text.getBBox().x, text.getBBox().width])))</script>"""


def measured(sheets):
    """For each line of each sheet, where it starts and how wide it is."""
    unfrosted = [re.sub(rb"<path stroke-width.*", b"", svg) for svg in sheets]
    with open("sheets.html", "wb") as file:
        file.write(b'<meta charset="utf-8"><body>' + b"".join(unfrosted) + MEASURE.encode())
    page = subprocess.run(
        [CHROMIUM, "--headless", "--no-sandbox", "--disable-gpu", "--disable-background-networking",
         "--user-data-dir=profile", "--dump-dom", os.path.abspath("sheets.html")],
        check=True, capture_output=True, text=True, timeout=200).stdout
    return json.loads(html.unescape(re.search(r"<body>(.*)</body>", page, re.S)[1]))


def check_sheet(command, svg, widths):
    """No two lines overlap. Each is as wide as the sheet takes it to be, and the heading fits."""
    texts = [placed for placed in placements(xml.fromstring(svg)) if placed[0].tag == SVG + "text"]
    assert len(texts) == len(widths)
    lines = []
    for (text, *place), (start, width) in zip(texts, widths):
        if text.text:
            left, top, right, bottom = box_of(text)
            room = float(text.get("textLength", right - left))
            assert width < room + 1 + 0.1 * float(text.get("font-size")), \
                f"{text.text} is {width:.0f} wide, and has room for {room:.0f}"
            lines.append((text.text, on_sheet((start, top, start + width, bottom), *place)))
    check_lines_apart(lines)
    _, heading = lines[[text for text, _ in lines].index("AS MEANT") + 1]
    assert heading[2] < HEADING_ENDS[command] + 2, f"the heading runs on to {heading[2]:.0f}"


commands = [["rescue", "𝐇𝐄𝐋𝐏 𝐌𝐄 𝐌𝐔𝐌𝐌𝐘 𝐒𝐎𝐌𝐄𝐁𝐎𝐃𝐘 𝐂𝐎𝐌𝐄 𝐍𝐎𝐖 " * 4]]

# Each remark is typed from one run of characters: bold, script and full-width letters, Inuktitut,
# Hebrew, Arabic, Hindi, Korean, Vietnamese, Georgian, arrows, emoji, and then any from anywhere.
RUNS = [(0x1D400, 0x1D433), (0x1D4D0, 0x1D503), (0xFF21, 0xFF5A), (0x1401, 0x166C), (0x5D0, 0x5EA),
        (0x621, 0x652), (0x905, 0x94D), (0xAC00, 0xD7A3), (0x1EA0, 0x1EF9), (0x10A0, 0x10C5),
        (0x27F0, 0x27FF), (0x1F600, 0x1F64F), (0xA1, 0x2FFF), (0xA1, 0x1FAFF)]
dice = random.Random(os.environ.get("DICE", 6))
for first, last in RUNS:
    keys = [chr(code) for code in range(first, last + 1) if unicodedata.category(chr(code))[0] != "C"]
    remark = " ".join("".join(dice.choices(keys, k=dice.randint(1, 26))) for _ in range(25))
    commands += [["draw", remark], ["rescue", remark], ["compare", remark, "I did it for science"]]

sheets = [run(*command) for command in commands]
for command, svg, widths in zip(commands, sheets, measured(sheets), strict=True):
    print(command[0], command[1][:30])
    check_sheet(command[0], svg, widths)
