#!/usr/bin/env python3
"""Asks Chromium where each character of a name, a note or a reason lands, when it's in a font."""
import html
import os
import random
import subprocess
import unicodedata
import xml.etree.ElementTree as xml

import chromium

SVG = "{http://www.w3.org/2000/svg}"
SCRIPT = r"""
// Formatting codes and accents have no place of their own.
function leftToRight(line, boxOf) {
  const signs = [...line.matchAll(/[^\p{Cf}\p{Mn}]/gu)].map(sign => {
    const box = boxOf(sign.index, sign.index + sign[0].length);
    return { text: sign[0], middle: box.x + box.width / 2 };
  });
  return signs.sort((a, b) => a.middle - b.middle).map(sign => sign.text).join("");
}

// This is how a web page shows the whole text as one paragraph, broken into the same lines.
function usual(text, lines) {
  const paragraph = document.body.appendChild(document.createElement("p"));
  paragraph.dir = "auto";
  paragraph.style = "width: 0; font: 100px sans-serif";
  const spans = lines.map(line => {
    const span = paragraph.appendChild(document.createElement("span"));
    span.style.whiteSpace = "nowrap";
    span.textContent = line;
    paragraph.append(text[paragraph.textContent.length] == " " ? " " : document.createElement("wbr"));
    return span;
  });
  if (paragraph.textContent != text) throw Error("the lines aren't the text");

  return spans.map(span => leftToRight(span.textContent, (start, end) => {
    const range = new Range();
    range.setStart(span.firstChild, start);
    range.setEnd(span.firstChild, end);
    return [...range.getClientRects()].find(box => box.width > 0);
  }));
}

return [...document.querySelectorAll("svg")].map(space => {
  const texts = [...space.querySelectorAll("text")];
  const usualLines = usual(space.dataset.text, texts.map(text => text.getAttribute("aria-label")));
  return texts.map((text, row) => {
    const cells = [...Array(text.getNumberOfChars()).keys()].map(i => text.getExtentOfChar(i));
    return {
      text: space.dataset.text,
      printed: leftToRight(text.textContent, start => cells[start]),
      usual: usualLines[row],
      left: Math.min(...cells.map(cell => cell.x)),
      right: Math.max(...cells.map(cell => cell.x + cell.width)),
      width: text.textLength.baseVal.value,
    };
  });
});
"""


def spaces_of(text, ids, *arguments):
    """Returns the spaces that a command writes the text in, as pictures of their own."""
    sheet = xml.fromstring(subprocess.check_output([os.environ["PROGRAM"], *arguments]))
    groups = [sheet.find(f".//{SVG}g[@clip-path='url(#{id})']") for id in ids]

    # Chromium rounds each run of text to a fraction of a pixel, so the spaces are magnified.
    start = f"<svg viewBox='0 0 1 1' width='20' height='20' data-text='{html.escape(text)}'>"
    return [start + xml.tostring(group, "unicode") + "</svg>" for group in groups]


def as_name(text):
    return spaces_of(text, ["name", "caption"], "--", text, "7")


def as_note(text, *options):
    return spaces_of(text, ["note"], "Ada Finch", "7", "--note", text, *options)


def as_reason(text):
    return spaces_of(text, ["reason"], "Ada Finch", "7", "--why", text)


def lay_out(spaces):
    """Returns the lines in each space, with their characters from left to right."""
    return chromium.ask(SCRIPT, body="".join(spaces))


chromium.skip_unless_installed()

xml.register_namespace("", SVG[1:-1])

# This is George, in Hebrew. Each apostrophe is part of the letter before it.
GEORGE = "\u05d2'\u05d5\u05e8\u05d2'"
for [line] in lay_out(as_name(GEORGE)):
    assert line["printed"] == GEORGE[::-1], f"George is misspelled: {line['printed'][::-1]!a}"

# These go on from one line to the next in the direction that the whole text doesn't run.
MAZEL, TOV, GRAN = "\u05de\u05d6\u05dc", "\u05d8\u05d5\u05d1", "\u05e1\u05d1\u05ea\u05d0"
ABRAHAMSON = "\u05d0\u05d1\u05e8\u05d4\u05de\u05e1\u05d5\u05df"
note, name, _ = lay_out(
    as_note(f"{MAZEL} {TOV} {GRAN}! Happy 70 years") + as_name(f"Sarah {GEORGE} {ABRAHAMSON}"))
printed = [line["printed"] for line in note + name]
assert printed == [f"{MAZEL} {TOV}"[::-1], f"Happy !{GRAN[::-1]}", "70 years",
                   "Sarah " + GEORGE[::-1], ABRAHAMSON[::-1]], f"out of order: {printed!a}"

[[line]] = lay_out(as_note(f"10\u00a0000 {TOV}"))
assert line["printed"] == f"{TOV[::-1]} 10\u00a0000", f"the number is reversed: {line!a}"

# Any text reads as it would on a web page, whatever scripts it mixes and wherever its lines break.
ALPHABETS = [
    "\u0141ab", "\u0416\u0438\u043a", "\u03a9\u03b2\u03b3",  # Latin, Cyrillic and Greek
    "\u05d0\u05d1\u05d2", "\u062f\u0631\u0648", "\u07ca\u07d3\u07d5",  # Hebrew, Arabic and N'Ko
]
FORMS = ["{}", "{}'", "{}.", "({})", "{}, 3", "2 {}", "{}-"]
chance = random.Random(1)


def word():
    return chance.choice(FORMS).format("".join(chance.sample(chance.choice(ALPHABETS), 3)))


names = [" ".join(word() for _ in range(1 + n % 12)) for n in range(120)]
names += ["-".join(word() for _ in range(2 + n % 8)) for n in range(40)]
spaces = [space for name in names for space in as_name(name)]

# Brackets, numbers and Unicode's direction codes all reach past the end of a line.
PUNCTUATION = [chr(code) for code in range(0x21, 0x2c00) if unicodedata.category(chr(code))[0] in "PS"
               and unicodedata.is_normalized("NFC", chr(code))]
SIGNS = ["(", ")", "[", "]", "()", "!", "7", "70", "\u0667", "\u06f7", "%", "$", "+", ",", "-", "1\u00a02",
         "\u05d0\u05b8", "\u05d1\u200d", "\U0001f382"]
CODES = "\u200e\u200f\u061c\u202a\u202b\u202c\u202d\u202e\u2066\u2067\u2068\u2069"


def piece(codes):
    letter = chance.choice(chance.choice(ALPHABETS))
    sign = chance.choice([letter, chance.choice(SIGNS), chance.choice(SIGNS), chance.choice(PUNCTUATION)])
    return chance.choice(codes) + sign if codes and chance.random() < 0.2 else sign


def phrase(count, codes):
    words = ["".join(piece(codes) for _ in range(chance.randint(1, 3))) for _ in range(count)]
    words.insert(chance.randint(0, count), chance.choice(ALPHABETS))
    return " ".join(words)


for n in range(240):
    codes = CODES if n % 3 == 0 else ""
    spaces += as_note(phrase(4 + n % 16, codes), *["--preview"] * (n % 2))
    spaces += as_reason(phrase(3, codes)) if n % 4 else as_name(phrase(1 + n // 4, codes))

# The isolate that begins on this note's first line takes its direction from the last.
spaces += as_note("Ben \u0631\u2068ab cd efghijk lmnopqr\u2069 12")

# This note only fits if it's broken at its hyphens, and this name has a caption of two lines.
spaces += as_note("-".join([MAZEL, "Happy", "years'n", TOV, GRAN, "love", "Ben!"]))
spaces += as_name(f"{GRAN} Happy 70 years (from all of us) " * 4 + "\u05d0")

laid_out = lay_out(spaces)
assert len(laid_out) == len(spaces) and all(laid_out), "a text isn't set in a font"
lines = [line for space in laid_out for line in space]
wrong = [line for line in lines if line["printed"] != line["usual"]]
assert not wrong, f"{len(wrong)} of {len(lines)} lines are out of order, such as {wrong[0]!a}"
for line in lines:
    is_in_place = abs(line["left"]) < 0.1 and abs(line["right"] - line["width"]) < 0.1
    assert is_in_place, f"a line isn't where its width was set aside: {line!a}"
