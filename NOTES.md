# Notes

## What must always hold
1. I never see past the ticket. It fills the whole silhouette, and the basket, at both ends of its
   travel and all the way between, even if I cut a little crooked.
2. With the ticket pushed in, the shadow is all dark and the basket is empty. With it pulled, the
   hole is all floorboards and the basket shows what the loan bought.
3. In card from 0.18 to 0.25 mm thick, the ticket slides freely, with half a millimeter to spare on
   each side. It stops at both ends, and can't fall out.
4. In that card, every tab meets its mate, with the floor flat, when I crease on the printed lines.
   No glue touches the ticket.
5. No cut frees anything but the shop, the ticket, the counter and the scrap from the basket. The
   customer stays on by both heels, and has no part too thin to cut.
6. The same name, seed and choices always give me the same shop, in later versions too.
7. Whatever name I give is on the ticket, and can't spoil the sheet. However it's broken, all of it is
   there, in order, and inside its space.
8. What the broker's note says of the shelves or my hat is true of the shop that I fold.
9. I get just what I chose, and all that doesn't follow from it is as the name and the seed dealt it.
   Choosing nothing, or what was dealt, gives me the dealt shop.
10. My own words are on the ticket whole, in order, inside their space and at least 1.6 mm tall, or I'm
    refused. They never spoil the sheet or show in either hole.
11. Whatever I choose, the model still cuts, folds and slides, and the shadow comes and goes.
12. Adding any of the last eleven lines of `--story` to my command, as an option, draws the very same file.
13. A refusal has exit code 2, prints nothing on standard output, and neither makes nor changes a file.
14. My customer is as tall as I asked, to within 0.5 mm, and narrower to match, to within 3 mm. Nothing
    changes but them and their shadow.
15. With no height, or with 100, I get the sheet and the preview that I got before there was `--height`,
    byte for byte. Only the writing may differ, where it has a no-break space or is in the viewer's font.

## Other rules
- A name is refused, with exit code 2, if it's blank or invisible, has a control character, or isn't
  UTF-8. A file that can't be saved gives exit code 1.
- Extra spaces in a name, and how its accents are encoded, make no difference. Capitals do.
- A lone no-break space (U+00A0, U+2007 or U+202F) between two other characters is kept, and no line
  breaks there. It takes the room of an ordinary space, and never puts a text into the font. It deals
  the same shop as an ordinary one, and arranges the same shelves. Any other run of spaces becomes one
  ordinary space, and those at either end go.
- A CJK compatibility ideograph, such as U+FA19, stays as it's given, but deals the same shop as its
  ordinary form. A sign that Unicode has twice, such as the ohm and omega, takes its usual code.
- A name has no limit on its length. A long one is written smaller, until it fits.
- A name breaks at spaces. If that makes it larger, it also breaks after a hyphen ("-") that has a
  letter on each side, on the ticket and in the caption. An accent or a vowel sign counts as part of
  its letter. No other dash breaks.
- A name with a character that the chalk alphabet lacks is set in the viewer's own font. Accents that
  pile up past the name's space are cut off there.
- In the font, a line of Latin letters, digits and punctuation is within 15% of its own width in Arial
  or Liberation Sans. It's only squeezed more if it then fills its space. That has no effect on its
  height or its breaks, which go by a count of its characters.
- A name runs the way that its first letter or direction mark does, so a Hebrew or Arabic one reads from
  right to left. Each line reads as it would on a web page that had the whole name as one paragraph,
  broken at the same places.
- In the SVG, a line that would read otherwise by itself has invisible direction codes, in place of any
  embeddings, overrides or isolates that it was given with. Its label and `--story` have it as given.
- The caption in the waste paper gives the seed, and then the name.
- A tab is glued on its tinted side, unless its label or the directions say otherwise (A, B and C).
- The broker's note is on the end of the ticket that always sticks out.
- The shelves hold eleven different owners' shadows, and one place that's marked for the customer's.
- If the note says "Top shelf", the marked place is there. If it was dealt lower, it trades with the
  shadow above it.
- If the note says "Shares a shelf with a bishop's", "the bishop" is on the marked place's shelf. If he
  was dealt elsewhere, he trades with its neighbor. If he wasn't dealt, that neighbor takes his label.
- The note says "your scarf", and not "your hat", to a customer with curls or a bun.
- A note may keep the shadow somewhere else, such as by the stove, while its place waits.
- The customer stands on the heels alone, with no prop.
- The empty basket has one loose button in it.
- The name only helps to pick the customer. It says nothing about how they look.
- A seed is any whole number that fits in 64 bits, with a sign.
- Pulling the ticket also brings the shadow itself out of the shop, with a line about why the money
  was needed.
- A choice takes one of its words exactly, so "top_hat" and "Bun" are refused, with the option's name
  and its words.
- The last of a repeated option wins, and the earlier ones aren't checked.
- A chosen purchase brings its picture, label, reason and price. The loan is that price, plus as many
  pence as the dealt loan was over its own.
- The broker's "your hat" or "your scarf" follows the chosen hat. The giver's words are never changed.
- `--note` and `--why` follow a name's rules for what's refused, spaces, accents, ideographs, the
  viewer's font and direction. Each is in chalk or in the font by itself.
- Each breaks at spaces. Only if it can't fit that way does it also break after the hyphens where a name
  may, and then it's written as large as those breaks allow.
- Each has the space and size of the writing that it replaces, and shrinks to fit. If it can't fit with
  capitals 1.6 mm tall, it's refused, with the option's name and "too long".
- A font's capitals are shorter than chalk's. So near 1.6 mm, the giver's words are set in a font up to
  15% taller than a name's would be, in the same lines.
- `--note` and `--why` take the next argument as their text, even if it starts with a dash.
- A giver's note that begins with exactly "Top shelf, out of the sun." or "Shares a shelf with a
  bishop's.", extra spaces aside, arranges the shelves as if the broker had written it. Any other leaves
  them as they'd be without it, even if they were arranged for the note that it replaces.
- `--story` refuses whatever the sheet would, and is refused with `--preview`.
- `--height` takes a whole number from 60 to 100, and the seed never deals one. Any other value is
  refused, with the option's name and both ends of its range.
- At any height, each heel is at least 5 mm wide, and each leg and the gap between them at least 2 mm. So
  a small customer has big shoes for their size.
- A small customer who waves in a sou'wester holds that hand farther out, to stay 2 mm from the brim.
- If a small customer's hand would bring their shadow's border onto the reason's space, that arm is drawn
  just enough smaller to clear it, whatever the reason says.
