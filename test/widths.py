#!/usr/bin/env python3
"""Asks Chromium how wide each line in a font is drawn, and how wide it would be by itself."""
import os
import random
import subprocess
import xml.etree.ElementTree as xml

import chromium

SVG = "{http://www.w3.org/2000/svg}"
ROOM = {"name": 23, "caption": 88, "note": 22.5, "reason": 17}
SCRIPT = """
const pen = document.createElement("canvas").getContext("2d");
function widthOf(line, family) {
  pen.font = `1000px ${family}`;
  return pen.measureText(line).width / 1000;
}

const family = "Arial, 'Liberation Sans'";
const hasFont = widthOf("il", family + ", monospace") != widthOf("il", "monospace");
return hasFont ? given.map(line => widthOf(line, family)) : null;
"""


def lines_of(name, *options):
    """Returns each line in a font, with its room, its drawn width and its font's size, in mm."""
    sheet = xml.fromstring(subprocess.check_output([os.environ["PROGRAM"], *options, "--", name, "7"]))
    lines = []
    for space, room in ROOM.items():
        for group in sheet.findall(f".//{SVG}g[@clip-path='url(#{space})']/{SVG}g[@transform]"):
            scale, text = float(group.get("transform")[len("matrix("):].split()[0]), group[0]
            drawn, size = float(text.get("textLength")), float(text.get("font-size"))
            lines.append((text.text, room, drawn * scale, size * scale))
    assert lines, f"{name!a} {options!a} has nothing in a font"
    return lines


def check(lines):
    """Each line is within 15% of its own width, or else has all the room that there is."""
    widths = chromium.ask(SCRIPT, given=[line[0] for line in lines])
    if widths is None:
        chromium.skip("neither Arial nor Liberation Sans is installed")

    wrong = []
    for (text, room, drawn, size), width in zip(lines, widths, strict=True):
        share = drawn / (width * size)
        is_squeezed_to_fit = share < 1 and drawn > room - 0.05
        if drawn > room + 0.05 or not (0.85 <= share <= 1.15 or is_squeezed_to_fit):
            wrong.append(f"{text!a} is {share:.0%} of its width")
    assert not wrong, f"{len(wrong)} of {len(lines)} lines are out of shape: {wrong[:5]}"


chromium.skip_unless_installed()

check(lines_of("François Lilli", "--note", "“It is ill”"))

# These are the Latin letters, the digits and the punctuation that every version of the fonts has.
CODES = [(0x21, 0x7e), (0xa1, 0xac), (0xae, 0x17f), (0x218, 0x21b), (0x1e80, 0x1e85),
         (0x2013, 0x2015), (0x2017, 0x201e), (0x2020, 0x2022), (0x2039, 0x203a)]
SIGNS = [chr(code) for low, high in CODES for code in range(low, high + 1)] + list("…‰′″ⁿ€ﬁﬂ")
KERNED = ["P.", "Y,", "T.", "AYAYA", "LTLT", "1111111", "A A A", "r.r.", "L’A"]
OTHERS = ["Nguyễn", "Thị", "Phương", "Ọlá", "Əliyev", "Kɔfi", "Liliʻu", "Lǐ", "i\u00a0i\u202f!", "l\u00adl"]


def alone(word):
    """Returns a text in the font, whose first line is just this word."""
    return word + " " + "ø" * 12


chance = random.Random(1)


def phrase(words):
    pool = chance.choice([SIGNS, "iljtfr.,’1", "MWmw@Œ—", "abcdefghijklmnopqrstuvwxyz"])
    return "“" + " ".join("".join(chance.choices(pool, k=chance.randint(1, 7))) for _ in range(words))


lines = []
for word in [sign * 3 for sign in SIGNS] + KERNED + OTHERS:
    lines += lines_of(alone(word))
for n in range(100):
    lines += lines_of(phrase(1 + n % 6), "--note", phrase(1 + n % 11), "--why", phrase(1 + n % 4))

# Near 1.6 mm, the giver's words are in a taller font, which is wider too.
for n in range(10, 19):
    lines += lines_of("Ada", "--note", "ł" * n + " Lilli " + "ø" * n, "--why", "ĭ" * (n - 4))
check(lines)
