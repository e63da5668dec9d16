# The Shadow Pawnshop

Give it a name and a seed, and it draws one sheet that folds into a tiny pawnshop, in chalk on slate.
The customer stands up out of the floor, and the hole they leave is their shadow. Pull the ticket:
the shadow goes, and the basket shows what the loan bought. Push it back to redeem the shadow.

    stet build
    tmp/main "Ada Finch" 7 -o shop.svg                # the sheet, which is printed if there's no -o
    tmp/main "Ada Finch" 7 --preview -o folded.svg    # the finished model, before and after the pull

Open shop.svg in a browser, and print it on one side of light card (160 to 200 gsm), A4 or US Letter.
You'll need scissors, a craft knife and glue. The directions are on the sheet. The shop is 92 mm wide,
96 deep and 64 tall, and the ticket travels 43 mm.

## How sure it is
**Proved,** in src/slide.stet, of the mechanism's measurements, with the card taken to have no
thickness:
- There's ticket under all the floor that's set aside for the two holes, at both ends of its travel
  and everywhere between, even if it's 2 mm out of place.
- At each end, each hole is over the part of the ticket that's set aside for the right picture, and
  over no other picture's, if the ticket is less than 2 mm out of place.
- Nothing is in the ticket's way, with half a millimeter to spare on each side, and it's stopped at
  both ends.

**Checked on every run:** each hole stays within the floor that's set aside for it.

**Tested for every case:** every tab lands on its mark with the glued sides facing, no glue goes where
the ticket slides, and the folded panels and the ticket's outline have the measurements that the proofs
use. Every possible customer has two sound heels, cuts that never meet, and no thin neck or sliver.

**Tested on samples:** cutting along the finished SVG's lines frees just the three pieces and the
basket's middle. As Chromium draws it, the ink under the hole is all dark and then all floorboards, the
basket fills, and the sheet prints on one page. The name and the note are on the ticket, and the same
name and seed give the same sheet.

Nobody has built it from real card yet.
