# The Shadow Pawnshop

This program makes a small paper toy, to keep or to give away. You give it a name and a seed, which is
any whole number, and it draws one sheet that folds into a pawnshop, in chalk on slate. The customer
stands up out of the floor, and the hole that they leave is their shadow. When you pull the ticket, the
shadow goes, and the basket shows what the loan bought. Push the ticket back to redeem the shadow.

## Making a shop
Run these commands in this folder. They build the program, save the sheet as shop.svg, and save a
picture of the finished model as folded.svg. Without `-o`, a picture goes to standard output.

    stet build
    tmp/main "Ada Finch" 7 -o shop.svg
    tmp/main "Ada Finch" 7 --preview -o folded.svg

Open shop.svg in a browser, and print it at full size on one side of A4 or US Letter card. The card
should be 0.18 to 0.25 mm thick, which is about 160 to 200 gsm. You'll need scissors, a craft knife and
glue, and the directions are on the sheet. The finished shop is 92 mm wide, 96 deep and 64 tall, and its
ticket travels 43 mm.

## Making a gift
You can choose the purchase, the customer's looks and the words on the ticket, and the seed deals the
rest. `tmp/main --help` lists the choices. With `--story`, you get the shop as fifteen lines of text, so
that you can read it before you draw it.

    tmp/main "Wren Finch" 7 --bought cake --hat bobble-hat --story
    tmp/main "Wren Finch" 7 --bought cake --hat bobble-hat --height 65 \
      --note 'Happy birthday, Wren! It has grown an inch.' --why 'You are only six once.' -o gift.svg

`--height` makes the customer a child. It's a whole percentage of their grown-up height, from 60 to 100,
and is 100 unless you choose it. A small customer has big shoes, so that the heels can still be cut.

`--note` replaces the broker's note on the end of the ticket, and `--why` replaces the reason that comes
out with the shadow. Each shrinks to fit, and is refused as too long if its capitals would be under
1.6 mm tall. About this many characters fit:

| | In chalk | In the viewer's font | In one word |
|-|-|-|-|
| `--note` | 230 | 180 | 18, or 9 Chinese or Japanese |
| `--why` | 60 | 50 | 14, or 7 Chinese or Japanese |

A note that begins with exactly "Top shelf, out of the sun." or "Shares a shelf with a bishop's." has the
shelves arranged to match. The truth of any other note is your affair.

## Limits
- Nobody has built a shop from real card yet, and no browser but Chromium has been tried.
- A name is never too long, but a very long one is written too small to read.
- Lines break only at spaces and hyphens, so a script that's written without spaces needs some put in.
  A no-break space keeps its neighbors on one line.
- The chalk alphabet has A to Z, a to z, common accents, the digits and `. , : ' ’ - % ! ? & ( ) ; "`.
  Any other character but a space, even a curly “, puts that whole name, note or reason in the viewer's font.
- Writing in that font may be stretched or squeezed. In Arial or Liberation Sans, a Latin line is within
  15% of its own width, unless it's squeezed to fit its space. DejaVu Sans comes out 10 to 25% too
  narrow. Other scripts and emoji get the same room whatever their shape, which also distorts any Latin
  letters on their line. Most words that were tried are within 30%, but "ווי" is over twice its width.

## What is proved
The mechanism's measurements are proved in src/slide.stet, for card from 0.18 to 0.25 mm thick.
- There's ticket under all the floor that's set aside for the two holes, all along its travel, even if
  it's 2 mm out of place.
- If it's less than 2 mm out, each hole is over only the right picture's part of the ticket at each end,
  and the purchase's part is hidden while the ticket is pushed in.
- The ticket isn't pinched, has half a millimeter to spare on each side, and can't drift as far as
  0.8 mm. It stops within 0.05 mm of both ends, and at least 25 mm always sticks out to pull it by.

Those proofs stop at the measurements. They assume that the ticket stays square in its sleeve, that each
crease is a sharp right angle in the middle of the card, and that glue takes no room. They also take tabs
C and D to run from corner to corner, though each stops 2 mm short. It's only tested that the sheet is
cut, folded and painted to those measurements, and that the ticket meets those tabs.

The effect of your choices on the story is proved in src/order.stet.
- The purchase, hat, build, outfit, colors and face are the ones that you chose, or else the ones that
  were dealt, and the story has the height that you asked for. No mix of these is refused.
- No choice changes the name, the seed, the ticket's number, the arms' poses, how much is lent over the
  price, or the random number behind the shelves and the floorboards. Only `--note` can change the rule
  for arranging the shelves.

Those proofs stop at the story. It's only tested that your options are read correctly, that the note and
the reason say the right words, and that the drawing matches the story.

It's proved in src/wording.stet that a name that's accepted has only characters that an SVG file can
hold. Which names are accepted, and how they're tidied and drawn, is only tested.

The compiler checks that the story and the drawing use no clock, file or system randomness. That each
hole stays within the floor that's set aside for it is checked on every run.

## What is only tested
Most tests read the finished SVG back, and then cut, fold and paint it for themselves.
- Folded in each thickness of card, every tab meets its mate, no glue touches the ticket, and the ticket
  slides and stops. On sample sheets, the cuts free only what they should.
- For every purchase, the shadow is all dark and then all floorboards, even with the ticket 1.9 mm out of
  place. The basket is empty and then shows the purchase.
- Every grown-up, and 84 children of each height, is the right size, stands on two sound heels, and keeps
  their shadow off the reason. None has a part or a gap under 2 mm wide, but for tips under 6 mm long,
  such as a hat's brim.
- Awkward and generated names, notes and reasons are whole, in order and within 0.6 mm of their spaces.
  The awkward ones change nothing else on the sheet.
- For a thousand seeds, what the broker's note says of the shelves or the customer's hat is true.
- The command takes every word of every option and every height, and a refusal saves nothing.
- About 500 stories and a few dozen pictures are pinned, so a change to any of those shops fails a test.

The scripts in test/ try the built program. If Chromium is installed, they also check the ink that it
draws, the order and width of writing in its font, and that a sheet prints on one page.

## Changing the program
NOTES.md has the rules to keep, and the tests cite them by number. The tests are beside the code in src/,
and the helpers that they share are in src/helpers/. These commands run every check.

    stet prove --thorough
    stet test --thorough --scripts
