#!/usr/bin/env python3
"""Gives the built program awkward names, notes and reasons, and reads them with an XML parser."""
import os
import subprocess
import xml.etree.ElementTree as xml

SVG = "{http://www.w3.org/2000/svg}"


def run(name, *options):
    return subprocess.run([os.environ["PROGRAM"], *options, "--", name, "7"], capture_output=True)


for name in [
    "Ada Finch", "-o", "<b>&amp; 'x' \"y\" ]]>", "</title><script>alert(1)</script>", "<!-- <?xml",
    "{name} %s \\", "Ada\u00a0Finch", "10\u202f000 \u05e6\u05dc",
    "影 \U0001f3a9", "\u05e6\u05dc \u202e", "Ada\ufffd\ufeff\ufdd0\U0010ffff",
]:
    for options in [(), ("--preview",)]:
        drawn = run(name, *options)
        assert drawn.returncode == 0, f"{name!r} was refused"
        picture = xml.fromstring(drawn.stdout)
        assert picture.find(SVG + "title").text.endswith(": " + name)
        assert picture.find(f".//{SVG}script") is None
        lines = picture.findall(f".//{SVG}g[@clip-path='url(#name)']//*[@aria-label]")
        written = [line.text if line.tag == SVG + "text" else line.get("aria-label") for line in lines]
        assert " ".join(written) == name, f"{name!r} is on the ticket as {written!r}"

for name in [b"Ada\xff", b"\xed\xa0\x80", "Ada\tFinch", "Ada\x85", "\u200b", "\u2800", "Ada\uffff"]:
    refused = run(name)
    assert (refused.returncode, refused.stdout) == (2, b""), f"{name!r} wasn't refused"
    for option in ["--note", "--why"]:
        refused = run("Ada", option, name)
        assert (refused.returncode, refused.stdout) == (2, b""), f"{option} {name!r} wasn't refused"

for words in ["Tillykke, Søren <3", "<b>&amp; 'x' \"y\" ]]>", "</text> <script> <!--", "-o {x} 影"]:
    for options in [(), ("--preview",)]:
        picture = xml.fromstring(run("Ada", "--note", words, "--why", words, *options).stdout)
        for space in ["note", "reason"]:
            lines = picture.findall(f".//{SVG}g[@clip-path='url(#{space})']//{SVG}text")
            assert " ".join(line.text for line in lines) == words, f"{words!r} isn't the {space}"
