#!/usr/bin/env python3
"""Draws real sheets with Chromium, and looks through each hole at the ink on the ticket."""
import os
import re
import struct
import subprocess
import xml.etree.ElementTree as xml
import zlib

import chromium

PIXELS_PER_MM = 96 / 25.4
TRAVEL = 43
SVG = "{http://www.w3.org/2000/svg}"


def render(sheet):
    """Returns a function that gives the brightness, from 0 to 255, at a point of the sheet."""
    chromium.run(sheet, "--window-size=820,1000", "--screenshot=sheet.png")
    png, at, packed = open("sheet.png", "rb").read(), 8, b""
    while at < len(png):
        size, kind = struct.unpack(">I4s", png[at:at + 8])
        if kind == b"IDAT":
            packed += png[at + 8:at + 8 + size]
        at += size + 12

    width, height, _, color_type = struct.unpack(">IIBB", png[16:26])
    channels = {2: 3, 6: 4}[color_type]
    data, stride, rows = zlib.decompress(packed), width * channels + 1, [[0] * (width + 1)]
    for y in range(height):  # Only the green channel is unpacked.
        method, above, row = data[y * stride], rows[-1], [0]
        for x, byte in enumerate(data[y * stride + 2:(y + 1) * stride:channels]):
            left, up, corner = row[x], above[x + 1], above[x]
            if method == 4:
                guess = min((left, up, corner), key=lambda near: abs(left + up - corner - near))
            else:
                guess = (0, left, up, (left + up) // 2)[method]
            row.append((byte + guess) % 256)
        rows.append(row)

    return lambda x, y: rows[int(y * PIXELS_PER_MM) + 1][int(x * PIXELS_PER_MM) + 1]


def points_in(edge):
    """Returns the corners of a polygon, and a half-millimeter grid of the points inside it."""
    points, sides = list(edge), list(zip(edge, edge[1:] + edge[:1]))
    for row in range(2 * 279):
        y = row / 2 + 0.003
        xs = sorted(a + (c - a) * (y - b) / (d - b) for (a, b), (c, d) in sides if (b < y) != (d < y))
        for start, end in zip(xs[::2], xs[1::2]):
            points += [(start + step / 2, y) for step in range(int((end - start) * 2))]
    return points


def draw(name, seed, *options):
    command = [os.environ["PROGRAM"], name, str(seed), *options, "-o", "sheet.svg"]
    subprocess.run(command, check=True)
    return open("sheet.svg", encoding="utf-8").read()


def check(seed, *options, height=100):
    draw("Ada Finch", seed, *options, "--height", str(height))
    path = xml.parse("sheet.svg").find(f"{SVG}g[@id='cuts']/{SVG}path").get("d")
    _, _, _, around, between_legs, basket = [
        [(float(x), float(y)) for x, y in re.findall(r"([\d.]+),([\d.]+)", cut)]
        for cut in path.split("M")[1:]]
    brightness = render("sheet.svg")

    def seen_through(points, pull, error=(0, 0)):
        # The floor's corner is at (104, 72) on the sheet, and the ticket lies on its side.
        return [brightness(102.4 - (y - 72 + error[1]), 82 + x - 104 - pull + error[0])
                for x, y in points]

    shadow = points_in(around + between_legs[::-1])
    assert len(shadow) > 1500 * (height / 100) ** 2
    for error in [(0, 0), (1.5, 0), (-1.5, 0), (0, 1.5), (0, -1.5)]:
        assert max(seen_through(shadow, 0, error)) < 20, f"seed {seed}: the shadow isn't all dark"
        # Seams and nails are the darkest marks on the boards, and they're far lighter than slate.
        pulled = seen_through(shadow, TRAVEL, error)
        assert min(pulled) > 80 and sum(pulled) / len(pulled) > 190, f"seed {seed}: a shadow is left"

    def share_of_bright_chalk(pull):
        seen = seen_through(points_in(basket), pull)
        return sum(value > 120 for value in seen) / len(seen)

    assert share_of_bright_chalk(0) < 0.03, f"seed {seed}: the basket isn't empty"
    assert share_of_bright_chalk(TRAVEL) > 0.06, f"seed {seed}: nothing was bought"


def font_ink(name, *options):
    """Returns the points where the sheet differs from a copy that has no text in a font."""
    blank = re.sub(r"<text .*?</text>", "", draw(name, 1, *options))
    open("blank.svg", "w", encoding="utf-8").write(blank)
    named, unnamed = render("sheet.svg"), render("blank.svg")
    points = [(x / 4, y / 4) for x in range(4 * 210) for y in range(4 * 240)]
    return [(x, y) for x, y in points if abs(named(x, y) - unnamed(x, y)) > 8]


def check_name_stays_in_its_spaces(name):
    inked = font_ink(name)
    on_ticket = [(x, y) for x, y in inked if 63 < x < 76 and 177 < y < 202]
    in_caption = [(x, y) for x, y in inked if 8 < x < 100 and 215 < y < 222]
    assert on_ticket and in_caption, "the name can't be seen"
    assert len(on_ticket) + len(in_caption) == len(inked), "the name's ink strays"


def check_words_stay_in_their_spaces(words):
    inked = font_ink("Ada", "--note", words, "--why", words)
    in_note = [(x, y) for x, y in inked if 28 < x < 60.4 and 177 < y < 202]
    in_reason = [(x, y) for x, y in inked if 38.7 < x < 53 and 151.4 < y < 170.6]
    assert in_note and in_reason, "the words can't be seen"
    assert len(in_note) + len(in_reason) == len(inked), "the words' ink strays"


def check_capitals_in_a_font():
    """Measures an H at each size that a note or a reason shrinks to, down to the smallest."""
    sheets = [draw("Ada", 1, "--note", "ø" * n, "--why", "ø" * (n - 4)) for n in range(10, 19)]
    sheets.append(draw("Ada", 1, "--note", "øøøøøø øøøøøøøøøøøø " * 11))
    sizes = [float(scale) * float(size) for scale, size in re.findall(
        r"matrix\(([\d.]+) [^>]*>\s*<text [^>]*font-size='(\d+)'", "".join(sheets))]
    capital = chromium.ask("""
        const pen = document.createElement("canvas").getContext("2d");
        pen.font = "1000px sans-serif";
        return pen.measureText("H").actualBoundingBoxAscent / 1000;
        """)
    assert min(sizes) * capital >= 1.6, f"a capital is {min(sizes) * capital} mm tall ({capital})"


def check_inkless_names_are_refused():
    """Asks Chromium which characters leave no ink, and gives each of them as a name."""
    codes = chromium.ask(r"""
        const pen = document.createElement("canvas").getContext("2d"), inkless = [];
        pen.font = "26px sans-serif";
        for (let code = 1; code < 0x20000; code++) {
          const c = String.fromCodePoint(code);
          if (/\p{Surrogate}|\p{Unified_Ideograph}|[\uac00-\ud7a3]/u.test(c)) continue;
          const ink = pen.measureText(c);
          if (ink.actualBoundingBoxAscent + ink.actualBoundingBoxDescent <= 0) inkless.push(code);
        }
        return inkless;
        """)
    inkless = [chr(code) for code in codes]
    assert " " in inkless and "A" not in inkless

    def is_refused(name):
        return subprocess.run([os.environ["PROGRAM"], name, "1"], capture_output=True).returncode == 2

    accepted = [name for name in inkless if not is_refused(name)]
    assert not accepted, f"these names print nothing: {accepted!a}"


def check_prints_on_one_page(name):
    draw(name, 1)
    chromium.run("sheet.svg", "--print-to-pdf=sheet.pdf")
    assert open("sheet.pdf", "rb").read().count(b"/MediaBox") == 1, "the sheet isn't one page"


chromium.skip_unless_installed()

for seed in range(4):
    check(seed)

check(7, height=60)
check(4, "--build", "stout", height=75)

PILED = "Ada" + "\u0308\u030a\u0316" * 120
check(7, "--bought", "cake", "--build", "stout", "--why", f"{PILED} " * 12, "--note", PILED)
check_words_stay_in_their_spaces(PILED)
check_capitals_in_a_font()
check_name_stays_in_its_spaces(PILED)
check_inkless_names_are_refused()
check_prints_on_one_page(PILED)
