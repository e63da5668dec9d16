# The Shadow Pawnshop

Give it a name and a seed, and it draws one sheet that folds into a tiny pawnshop, in chalk on slate.
The customer stands up out of the floor, and the hole they leave is their shadow. Pull the ticket:
the shadow goes, and the basket shows what the loan bought. Push it back to redeem the shadow.

    stet build
    tmp/main "Ada Finch" 7 -o shop.svg                # the sheet, which is printed if there's no -o
    tmp/main "Ada Finch" 7 --preview -o folded.svg    # the finished model, before and after the pull

Open shop.svg in a browser, and print it at full size on one side of card 0.18 to 0.25 mm thick (about
160 to 200 gsm), A4 or US Letter. You'll need scissors, a craft knife and glue. The directions are on
the sheet. The shop is 92 mm wide, 96 deep and 64 tall, and the ticket travels 43 mm.

## Making a gift
Choose what matters, and the seed deals the rest. Read the story first, and then draw it:

    set -- "Ada Finch" 7 --bought cake --hat bun --build stout --outfit skirt \
      --coat violet --scarf white --skin peach --face spectacles \
      --note 'Happy birthday, Gran! It saved you a slice.' --why 'You are only seventy once.'
    tmp/main "$@" --story        # fifteen lines of text, the last eleven as their options take them
    tmp/main "$@" -o gift.svg

`--help` lists each option's words. A choice changes that thing and what follows from it: the purchase
brings its own reason and price, and the broker's "your hat" or "your scarf" follows the hat.

`--note` replaces the broker's note, and `--why` the reason that comes out with the shadow. Each shrinks
to fit, and is refused as too long if its capitals would be under 1.6 mm tall. About this many
characters fit:

| | In chalk | In the viewer's font | In one word |
|-|-|-|-|
| `--note` | 230 | 180 | 18, or 9 Chinese or Japanese |
| `--why` | 60 | 50 | 14, or 7 Chinese or Japanese |

Lines break at spaces, so a script that's written without spaces needs some put in. Words that can't fit
that way also break after a hyphen between letters, as in "great-grandmother". A no-break space keeps its
neighbors on one line, as in "10 000" or before a French colon.

The chalk alphabet has A to Z, a to z, common accents, the digits and `. , : ' ’ - % ! ? & ( ) ; "`. Any
other character but a space, even a curly “ or a long dash, puts that whole text in the viewer's font.
There, writing that mixes directions reads as it would in one paragraph of a web page.

The viewer's font can't be known, so each line is fitted to a width that's worked out beforehand:
- **In Arial or Liberation Sans,** a line of Latin letters, digits and punctuation is within 15% of its
  own width. One that's too wide for its space, such as a row of Ws, is squeezed to fit.
- **In any other font,** it's drawn just as wide, so the 15% doesn't hold. DejaVu Sans comes out about
  10 to 25% too narrow.
- **In other scripts,** and for emoji, the 15% doesn't hold either. Each character gets the same room
  whatever its shape, and a Chinese or Japanese one gets double. Most of the Hebrew, Arabic, Greek and
  Russian words that were tried are within 30%, but "ווי" is over twice its width, and "Щ" is 40% too
  narrow. Latin letters on the same line are stretched or squeezed with them.

A note that begins with exactly "Top shelf, out of the sun." or "Shares a shelf with a bishop's." has
the shelves arranged to match. The truth of any other is your affair.

## A shop for a child
`--height` makes the customer smaller. It's a percentage of their grown-up height, from 60 to 100:

    tmp/main "Wren Finch" 7 --height 65 --bought cake --hat bobble-hat --face freckles \
      --note 'Happy birthday, Wren! It has grown an inch.' -o child.svg

They're narrower to match, and their shadow follows them. The rest of the shop and all the writing keep
their size and place. Card is no easier to cut for a child, so the heels stay 5 mm wide and the legs
2 mm, which gives a small customer big shoes. An arm may be drawn a little smaller, to keep its shadow
off the reason, or wave a little farther out, to clear a sou'wester.

## How thickness is reckoned
Every crease is taken to be a sharp right angle in the middle of the card's thickness, and glue to take
no room. The lines are placed for 0.25 mm card:
- The base goes down round the ticket on two creases 0.6 mm apart. That leaves 0.35 mm between the
  floor and the base, which is the ticket's thickness and 0.1 mm more.
- The base is 0.25 mm longer at the back, so that C comes up behind the wall.
- A, B and D go 0.85 mm down before they turn under the base.
- The creases at the sleeve's front and its two ends are 0.13 mm outside the floor, so that the card's
  own thickness takes nothing from the ticket's room. The counter's end clears its top in the same way.
- The counter stands one thickness off the floor and the wall, on its tabs, and its marks allow for that.

Thinner card leaves A, B, C and D up to 0.07 mm of slack, and the sleeve a little looser.

## How sure it is
**Proved,** in src/slide.stet, of the mechanism's measurements, in card from 0.18 to 0.25 mm thick,
with the ticket taken to stay square in its sleeve:
- There's ticket under all the floor that's set aside for the two holes, at both ends of its travel
  and everywhere between, even if it's 2 mm out of place.
- At each end, each hole is over the right picture's part of the ticket and no other's, and the
  purchase's part is hidden while the ticket is pushed in. Both hold if the ticket is less than 2 mm
  out of place.
- Nothing is in the ticket's way, with half a millimeter to spare on each side, and more than its own
  thickness between the floor and the base. It can't drift as far as 0.8 mm to one side. It's stopped
  within 0.05 mm of both ends, even if it has drifted, and at least 25 mm always sticks out to pull it
  by.

Those proofs stop at the measurements, and take the sleeve's back and its closed end to run from corner
to corner, where tabs C and D stop 2 mm short. That the sheet is cut, folded and painted to them is only
tested, and so is that the ticket meets those tabs.

**Proved,** in src/wording.stet: a name that's accepted has only characters that an SVG file can hold.
Which names are accepted, and how they're drawn, is only tested.

**Proved,** in src/order.stet, of how your choices change the story:
- The purchase, hat, build, outfit, colors and face are the ones that you chose, or else the ones that
  the seed dealt. The story records the height that you asked for. No mix of these is refused.
- No choice changes the name, the seed, the ticket's number, the arms' poses, how much is lent over the
  price, or the random number behind the shelves and the floorboards.
- Only `--note` can change the rule for arranging the shelves.

Those proofs stop at the story. That your options are read correctly, that the note and the reason say
the right words, and that the drawing matches the story, with the customer at that height, are only
tested.

**Checked by the compiler:** the story and the drawing can't use a clock, the system's random numbers
or a file, so they depend on the name, the seed and the choices alone.

**Checked on every run:** each hole stays within the floor that's set aside for it.

**Tested on the finished SVG,** which the tests read back and paint for themselves, with no browser:
- Folded along its printed creases, as its own key says, the sheet makes the walls, the counter and
  the sleeve. Each tab lands on the mark with its letter (C behind the back wall), glued on the side
  that the sheet says, and no glue goes where the ticket slides. The sleeve and the ticket have the
  measurements that the proofs use. All sheets share these folds and marks.
- Folded in each thickness from 0.18 to 0.25 mm, with the floor flat, every tab reaches its mate and no
  card is in the way of any other. The ticket is free all along its travel, and stopped at both ends.
- For every purchase, the hole is all dark and then all floorboards, with the ticket up to 1.9 mm out
  of place. With it in place, the basket is empty and then shows all of that purchase's picture and
  its name.
- On sample seeds, the heels fold toward you, the holes are where the proofs expect, and cutting frees
  just the three pieces and the basket's middle.
- On awkward and generated names, the name and the note are on the ticket's exposed end, and the name
  changes nothing outside its two spaces. On one sheet, every line of writing stands out from its
  background.
- On generated orders, a child is the grown-up's picture made smaller on the same spot, give or take
  2.1 mm at the shoes and 1.8 mm elsewhere, and nothing else on the sheet changes but their shadow. In
  one preview, the standing customer, the hole and the shadow are all as tall as was asked.

**Tested for every grown-up, and for 84 children of each height,** apart from the sheet: the height to
within 0.5 mm and the width to within 3 mm, two sound heels, legs 2 mm wide, cuts that never meet, no
thin neck or sliver (but for tips under 6 mm long, such as a hat's brim), and a shadow that doesn't cover
the line beside it. The shadow is all dark for every grown-up, and for generated children.

**Tested on the drawn shelves,** for a thousand seeds and for generated names: what the note says of the
shelves or the customer's hat is true, and there are eleven different owners and one marked place.

**Tested on the drawn ticket,** for generated names in chalk and in a font: a name is as large as any
way of breaking it at spaces and hyphens allows, and breaks at a hyphen only if that makes it larger.

**Tested on the drawn ticket,** for awkward and generated notes and reasons: the words are whole, in
order and in their space, give or take 0.6 mm for a slant or an accent. Generated greetings are at least
1.6 mm tall, break at a hyphen only if they must, and are refused only if no way of breaking them fits.
For those same grown-ups and children, both spaces stay 2.3 mm from both holes, all along the ticket's
travel.

**Tested on the text,** for every character by itself: it's kept as it's given, but for spaces, encodings
of accents and ten signs that Unicode has twice. In generated texts, a lone no-break space and a variant
kanji are kept and don't change the deal, and no line on the ticket breaks at that space.

**Tested on the command:** every word of every option, every height, that a refusal prints and saves
nothing, and, for four commands, that adding the story's lines as options draws the same file.

**Pinned,** in src/same_shop.tests: the stories of 502 names and seeds, the pictures of twelve, one for
each purchase, the back walls of sixteen more, and one whole sheet and preview, with no height and with
100. So are a gift in chalk and one in other scripts. A change to any of them fails a test.

**Tested on the built program:** an XML parser reads the sheet and the preview for awkward names, notes
and reasons. If Chromium is installed, it draws seven sheets to check the ink under the holes, and two
more to check that a pile of accents stays in its space. It checks that the giver's words have capitals
1.6 mm tall in its own font, and that a character that leaves no ink is refused as a name. It also prints
a sheet on one page.

**Tested in Chromium,** if it's installed: each line of 640 generated names, notes and reasons in mixed
scripts reads as it does in the whole text on a web page. About 1,900 Latin lines are within 15% of their
own widths in Arial or Liberation Sans, or else fill their space. No other browser has been tried.

Nobody has built it from real card yet. Text that's set in the viewer's font looks only as good as
that font, and a very long name is too small to read.
