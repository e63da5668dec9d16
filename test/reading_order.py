#!/usr/bin/env python3
"""Asks Chromium where each character of a name lands, when the name is set in a font."""
import html
import json
import os
import re
import shutil
import subprocess
import sys
import xml.etree.ElementTree as xml

SVG = "{http://www.w3.org/2000/svg}"
SCRIPT = """
function leftToRight(line, from, middleOf) {
  const places = [...Array(line.length).keys()].slice(from).filter(i => line[i] != " ");
  return places.sort((a, b) => middleOf(a) - middleOf(b)).map(i => line[i]).join("");
}

function printed(text, from) {
  return leftToRight(text.textContent, from, i => {
    const box = text.getExtentOfChar(i);
    return box.x + box.width / 2;
  });
}

const spaces = [...document.querySelectorAll("svg")].map(space => {
  return [...space.querySelectorAll("text")].map(text => {
    const from = text.textContent.match(/^(Seed 7, for )?/)[0].length;
    return {printed: printed(text, from)};
  });
});
document.body.textContent = JSON.stringify(spaces);
"""


def spaces_of(name):
    """Returns the name's two spaces, on the ticket and in the caption, as pictures of their own."""
    sheet = xml.fromstring(subprocess.check_output([os.environ["PROGRAM"], "--", name, "7"]))
    groups = [sheet.find(f".//{SVG}g[@clip-path='url(#{id})']") for id in ["name", "caption"]]
    return [f"<svg>{xml.tostring(group, 'unicode')}</svg>" for group in groups]


def lay_out(names):
    """Returns the lines in each space of each name, with their characters from left to right."""
    spaces = "".join(space for name in names for space in spaces_of(name))
    with open("names.html", "w", encoding="utf-8") as page:
        page.write(f"<meta charset=utf-8><body>{spaces}<script>{SCRIPT}</script>")
    shown = subprocess.run(
        ["chromium", "--headless", "--no-sandbox", "--disable-gpu", "--user-data-dir=profile",
         "--dump-dom", "file://" + os.path.abspath("names.html")],
        check=True, capture_output=True, timeout=120).stdout.decode()
    return json.loads(html.unescape(re.search(r"<body>(.*?)</body>", shown, re.S)[1]))


if not shutil.which("chromium"):
    open(os.environ["SKIP_FILE"], "w").write("Chromium isn't installed")
    sys.exit(0)

xml.register_namespace("", SVG[1:-1])

# This is George, in Hebrew. Each apostrophe is part of the letter before it.
GEORGE = "\u05d2'\u05d5\u05e8\u05d2'"
for [line] in lay_out([GEORGE]):
    assert line["printed"] == GEORGE[::-1], f"George is misspelled: {line['printed'][::-1]!a}"
