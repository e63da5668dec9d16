# Reviews
The three bugs below have since been fixed, and so have the stretched font and the reason that was refused
for its hyphen. The owner has decided that the other questions call for no change.

## 2027-01-07, at d5bb519
One bug, in writing that mixes directions. None in `--height`, the cuts or the command line.

### Bug: words that mix directions come out of order at a line break
    tmp/main "Ada Finch" 7 --note 'מזל טוב סבתא! Happy 70 years' -o note.svg

- **Right:** the note's last line reads "70 years". Rules 7 and 10 in NOTES.md say that a name and the
  giver's words are on the ticket in order. Chromium shows "70 years" for the same text in a
  `<p dir=auto>` that breaks at the same places.
- **Seen,** with the sheet open in Chromium: the last line reads **"years 70"**. The exit code is 0, and
  `--story` gives the words in the right order, so nothing warns the giver.

It happens in both directions, and in the reason and the name too:

| Input, with seed 7 | Right | Seen on the ticket |
|-|-|-|
| `--why 'סבתא Happy 70 years'` | The second line is "70 years". | "years 70" |
| `--note 'Dear Gran, מזל טוב עד 120 שנה'` | The last line has 120 on the right, where Hebrew starts. | 120 is on the left, so it's read after "years". |
| `--note 'מזל טוב! Happy birthday, Gran, from Ben'` | The third line is "birthday,". | ",birthday" |
| The name `Sarah ג'ורג' אברהמסון` | George's last apostrophe follows his last letter. | It's before his first letter, so he's misspelled. |

test/reading_order.py doesn't catch it. It compares each line with that line alone on a web page, and
not with the whole name.

### For the owner to decide
These are gaps that README.md or NOTES.md names. I don't count them as bugs.
- **Is a child's hand too fine to cut?** With `"Ada Finch" 9 --height 60 --build lanky`, the wrist is
  1.6 mm wide and the floor between the hand and the coat is 1.5 mm. The grown-up has about 2.7 and 2.4.
  They pass as "tips under 6 mm long", though NOTES.md takes a strip of 1.4 mm to break rule 5.
- **Should a child be dealt a moustache?** `"Ada Finch" 1 --height 60` has one, and a gray bun. The ticket
  asks for the same face, and `--face` changes it.
- **Should a curly apostrophe count?** `"Ada Finch" 7 --note "Shares a shelf with a bishop’s."` is chalked
  just as the straight one is, but that shop has no bishop. Phones and word processors type the curly one.
- **Should a name that's too small be refused, as a note is?** "Wolfeschlegelsteinhausenbergerdorff" is
  written 1.1 mm tall, with no warning.
- **Should writing in a font keep its shape?** `--note '“It is ill”'` is stretched to about twice its
  width, and each line of a note is stretched differently. A pasted curly quote is enough to cause it.
- **Does it work in real card?** I couldn't try that. The proofs leave out a ticket that twists, and the
  sleeve needs two sharp creases 0.6 mm apart.

### What I tried
- 3,000 random orders, with markup, emoji, accents and mixed scripts in the words, and heights from 60 to
  100. Of those, 68 were refused, alike for the sheet, the preview and the story. In the rest:
  - Every sheet and preview was well-formed XML, and the sheet held the whole note and reason.
  - Measured on the printed cuts, the height was within 0.02 mm and the width within 0.9 mm, and every
    heel was 5 mm wide or more.
  - Giving the story's lines back as options drew the same sheet.
  - With no height, the sheet matched that of 1a8993f, from before `--height`, byte for byte.
- In Chromium, I looked at a child's sheet and preview, 18 children at height 60, and about 35 tickets
  with awkward words.
- 23 odd or borderline heights, repeated options, notes that look like options, and bytes that aren't UTF-8.
- Saving through links, to a pipe, to a missing folder, and six at once to one file. A write that was cut
  short left the old file as it was.
- A name of 130 KB, and 60,000 accents on one letter. Each took a second or less.
- Every given case. All match, but for the two old stories that turns.jsonl replaces.

## 2027-01-07, a second look, at f4ef048
Two small bugs, in which the ticket doesn't keep the characters that were given. None in the model, the
printing or the command line. The code is the same as at d5bb519, so the bug above is still open. The
commands are for bash, in a UTF-8 locale.

### Bug: a kanji in a Japanese name is swapped for another
    tmp/main $'\uFA19田 花子' 7 -o kanda.svg

- **Right:** the name begins with U+FA19, the old form of 神 that some families keep, with 示 as its left
  half. Rule 7 says that whatever name I give is on the ticket, and NOTES.md lets only extra spaces and
  the encoding of accents make no difference. Unicode counts the two forms as equivalent, but Japanese
  Windows has a code for each, and they're drawn differently.
- **Seen:** U+FA19 is nowhere in the file. The ticket, the caption, the title and `--story` all have the
  ordinary U+795E, and the exit code is 0. I saw that in the file's text, since this machine has no
  Japanese font.

The variants of 塚 (U+FA10), 福 (U+FA1B) and 隆 (U+F9DC) are swapped too. So are all four in `--note` and
`--why`, though NOTES.md says that the giver's words are never changed.

### Bug: a no-break space becomes an ordinary one, which can reverse a number
    tmp/main "Ada Finch" 7 --note $'10\u00A0000 נשיקות' -o kisses.svg

- **Right:** the note says "10 000" kisses, by rule 10. Chromium shows "10 000" for the same text in a
  `<p dir=auto>`. The space isn't an extra one: it's what holds the number together.
- **Seen,** with the sheet open in Chromium: **"000 10"**, with exit code 0. Both halves are on one line,
  so this isn't the earlier bug at a line break.

Lines break at that space too. French puts one before a colon, and with
`--note $'Bon anniversaire\u00A0: «\u00A0Mamie\u00A0»\u00A0!'` the third line begins with the colon.

### For the owner to decide
- **Should a short greeting be refused as too long?** README.md says that lines break only at spaces. So
  `--note 'お誕生日おめでとう！'` ("Happy birthday!", ten characters) is refused, as are greetings in Chinese
  and Thai, and `--why 'For my great-granddaughter.'`, though a name may break at its hyphen.
- **Should a small child's shadow look more like them on the ticket?** Its 2 mm border doesn't shrink, so
  at height 60 the legs, arms and hat run together when it's pulled out. The hole in the floor is sharp.

### What I tried
- Every customer that can be dealt or ordered, at every height: 38,745 sheets, measured on the printed
  cuts. None was refused, and no cuts cross. The height is within 0.02 mm and the width within 0.9 mm.
  Heels are 5 mm or more, necks and gaps 2 mm or more (tips aside), and the hole is 2.4 mm from the reason.
- A ticket that twists in its sleeve, which the proofs leave out. Reckoned as stiff card, it's at most
  1.3 mm out of place when pushed in, which the shadow's border covers. Pulled, it's at most 2.4 mm out,
  and both holes are still 0.7 mm inside the right pictures.
- Printing from Chromium on A4 and on US Letter. Each is one page at full size, and the A4 PDF looks right.
- In Chromium, I looked at the previews of all twelve purchases, eight customers close up, and 18 tickets
  with Czech, Vietnamese, Arabic, Russian, French, emoji and invisible characters.
- README.md's counts of the characters that fit, on 100 pieces of English prose. They're about right.
- About 60 odd command lines: seeds at and past both ends, names that look like options, missing values,
  odd file names, a private file, and output that's full or closed.
