#!/usr/bin/env python3
"""Asks Chromium where each character of a name lands, when the name is set in a font."""
import html
import json
import os
import random
import re
import shutil
import subprocess
import sys
import xml.etree.ElementTree as xml

SVG = "{http://www.w3.org/2000/svg}"
SCRIPT = """
function leftToRight(line, middleOf) {
  const places = [...Array(line.length).keys()].filter(i => !/[ \\p{Cf}]/u.test(line[i]));
  return places.sort((a, b) => middleOf(a) - middleOf(b)).map(i => line[i]).join("");
}

function printed(text) {
  return leftToRight(text.textContent, i => {
    const box = text.getExtentOfChar(i);
    return box.x + box.width / 2;
  });
}

// This is how a web page would show the same line, as part of a paragraph that holds the name.
function usual(line, name) {
  const paragraph = document.body.appendChild(document.createElement("pre"));
  paragraph.dir = "auto";
  paragraph.textContent = name;
  paragraph.dir = getComputedStyle(paragraph).direction;
  paragraph.textContent = line;
  return leftToRight(line, i => {
    const range = new Range();
    range.setStart(paragraph.firstChild, i);
    range.setEnd(paragraph.firstChild, i + 1);
    const box = range.getBoundingClientRect();
    return box.x + box.width / 2;
  });
}

const spaces = [...document.querySelectorAll("svg")].map(space => {
  return [...space.querySelectorAll("text")].map(text => {
    const cells = [...Array(text.getNumberOfChars()).keys()].map(i => text.getExtentOfChar(i));
    return {
      printed: printed(text),
      usual: usual(text.textContent, space.dataset.text),
      left: Math.min(...cells.map(cell => cell.x)),
      right: Math.max(...cells.map(cell => cell.x + cell.width)),
      width: text.textLength.baseVal.value,
    };
  });
});
document.body.textContent = JSON.stringify(spaces);
"""


def spaces_of(text, ids, *arguments):
    """Returns the spaces that a command writes the text in, as pictures of their own."""
    sheet = xml.fromstring(subprocess.check_output([os.environ["PROGRAM"], *arguments]))
    groups = [sheet.find(f".//{SVG}g[@clip-path='url(#{id})']") for id in ids]

    # Chromium rounds each run of text to a fraction of a pixel, so the spaces are magnified.
    start = f"<svg viewBox='0 0 1 1' width='20' height='20' data-text='{html.escape(text)}'>"
    return [start + xml.tostring(group, "unicode") + "</svg>" for group in groups]


def as_name(text):
    return spaces_of(text, ["name", "caption"], "--", text, "7")


def as_note(text):
    return spaces_of(text, ["note"], "Ada Finch", "7", "--note", text)


def lay_out(spaces):
    """Returns the lines in each space, with their characters from left to right."""
    with open("names.html", "w", encoding="utf-8") as page:
        page.write(f"<meta charset=utf-8><body>{''.join(spaces)}<script>{SCRIPT}</script>")
    shown = subprocess.run(
        ["chromium", "--headless", "--no-sandbox", "--disable-gpu", "--user-data-dir=profile",
         "--dump-dom", "file://" + os.path.abspath("names.html")],
        check=True, capture_output=True, timeout=120).stdout.decode()
    return json.loads(html.unescape(re.search(r"<body>(.*?)</body>", shown, re.S)[1]))


if not shutil.which("chromium"):
    open(os.environ["SKIP_FILE"], "w").write("Chromium isn't installed")
    sys.exit(0)

xml.register_namespace("", SVG[1:-1])

# This is George, in Hebrew. Each apostrophe is part of the letter before it.
GEORGE = "\u05d2'\u05d5\u05e8\u05d2'"
for [line] in lay_out(as_name(GEORGE)):
    assert line["printed"] == GEORGE[::-1], f"George is misspelled: {line['printed'][::-1]!a}"

# These go on from one line to the next in the direction that the whole text doesn't run.
MAZEL, TOV, GRAN = "\u05de\u05d6\u05dc", "\u05d8\u05d5\u05d1", "\u05e1\u05d1\u05ea\u05d0"
ABRAHAMSON = "\u05d0\u05d1\u05e8\u05d4\u05de\u05e1\u05d5\u05df"
note, name, _ = lay_out(
    as_note(f"{MAZEL} {TOV} {GRAN}! Happy 70 years") + as_name(f"Sarah {GEORGE} {ABRAHAMSON}"))
printed = [line["printed"] for line in note + name]
assert printed == [(MAZEL + TOV)[::-1], f"Happy!{GRAN[::-1]}", "70years",
                   "Sarah" + GEORGE[::-1], ABRAHAMSON[::-1]], f"out of order: {printed!a}"

[[line]] = lay_out(as_note(f"10\u00a0000 {TOV}"))
assert line["printed"] == f"{TOV[::-1]}10\u00a0000", f"the number is reversed: {line!a}"

# Any name reads as it would on a web page, whatever scripts it mixes and wherever its lines break.
ALPHABETS = [
    "\u0141ab", "\u0416\u0438\u043a", "\u03a9\u03b2\u03b3",  # Latin, Cyrillic and Greek
    "\u05d0\u05d1\u05d2", "\u062f\u0631\u0648", "\u07ca\u07d3\u07d5",  # Hebrew, Arabic and N'Ko
]
FORMS = ["{}", "{}'", "{}.", "({})", "{}, 3", "2 {}", "{}-"]
chance = random.Random(1)


def word():
    return chance.choice(FORMS).format("".join(chance.sample(chance.choice(ALPHABETS), 3)))


names = [" ".join(word() for _ in range(1 + n % 12)) for n in range(120)]
names += ["-".join(word() for _ in range(2 + n % 8)) for n in range(40)]
spaces = lay_out([space for name in names for space in as_name(name)])
assert len(spaces) == 2 * len(names)
for i, lines in enumerate(spaces):
    name = names[i // 2]
    assert lines, f"{name!a} isn't set in a font"
    for line in lines:
        assert line["printed"] == line["usual"], f"{name!a} is out of order: {line!a}"
        is_in_place = abs(line["left"]) < 0.1 and abs(line["right"] - line["width"]) < 0.1
        assert is_in_place, f"{name!a} isn't where its width was set aside: {line!a}"
