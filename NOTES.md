# Notes

## What must always hold
These hold for every name and seed, and whatever I choose.

1. I never see past the ticket. It fills the whole silhouette, and the basket, at both ends of its
   travel and all the way between, even if I cut a little crooked.
2. With the ticket pushed in, the shadow is all dark and the basket is empty. With it pulled, the
   hole is all floorboards and the basket shows what the loan bought.
3. In card from 0.18 to 0.25 mm thick, the ticket slides freely, with half a millimeter to spare on
   each side. It stops at both ends, and can't fall out.
4. In that card, every tab meets its mate, with the floor flat, when I crease on the printed lines.
   No glue touches the ticket.
5. No cut frees anything but the shop, the ticket, the counter and the scrap from the basket. The
   customer stays on by both heels, and has no part too thin to cut.
6. The same name, seed and choices always give me the same shop, in later versions too.
7. My name and my own words are on the ticket whole, in order and inside their spaces, however they're
   broken. They never spoil the sheet or show in either hole. My words are at least 1.6 mm tall, or I'm
   refused.
8. What the broker's note says of the shelves or my hat is true of the shop that I fold.
9. I get just what I chose, and all that doesn't follow from it is as the name and the seed dealt it.
   Choosing nothing gives me the dealt shop. Choosing what I already have changes nothing, so adding any
   of the last eleven lines of `--story` to my command, as an option, draws the very same file.
10. A refusal has exit code 2, prints nothing on standard output, and neither makes nor changes a file.
11. My customer is as tall as I asked, to within 0.5 mm, and narrower to match, to within 3 mm. Nothing
    changes but them and their shadow.

## Other rules
### The command
- A seed has to fit in 64 bits, with a sign. A file that can't be saved gives exit code 1.
- A choice takes one of its words exactly, so "top_hat" and "Bun" are refused. A refusal names the
  option, and gives its words, both ends of its range or "too long".
- The last of a repeated option wins, and the earlier ones aren't checked. `--note` and `--why` take the
  next argument, even if it starts with a dash.
- `--story` refuses whatever the sheet would, and is refused with `--preview`.

### A name, a note or a reason
- It's refused if it's blank or invisible, has a control character, or isn't UTF-8.
- Spaces at either end go, and any other run of them becomes one ordinary space. But a lone no-break
  space (U+00A0, U+2007 or U+202F) is kept, and takes the room of an ordinary one.
- How an accent is encoded makes no difference, and a sign that Unicode has twice, such as the ohm and
  omega, takes its usual code. A CJK compatibility ideograph, such as U+FA19, stays as it's given.
- A no-break space, or such an ideograph, deals the same shop and arranges the same shelves as its
  ordinary form. Capitals do make a difference.
- A line may break after a "-" that has a letter on each side, where an accent or a vowel sign is part of
  its letter. A name breaks there if that makes it larger, and a note or a reason only if it can't fit
  otherwise. Each is as large as its breaks allow, up to the usual size for its space.
- In the font, its size and breaks go by a count of its characters, and accents that pile up past its
  space are cut off. Near 1.6 mm, a note's or a reason's font is up to 15% taller, in the same lines.
- It runs the way that its first letter or direction mark does, and each line reads as it would in one
  paragraph of a web page. Where that takes invisible direction codes, the SVG has them in place of any
  embeddings, overrides or isolates that were given. The line's label and `--story` have it as given.

### The shop
- The name only helps to pick the customer, and says nothing about how they look.
- A chosen purchase brings its picture, label, reason and price. The loan is that price, plus as many
  pence as the dealt loan was over its own.
- The broker's note says "your scarf", and not "your hat", to a customer with curls or a bun, whether
  those were dealt or chosen. The giver's words are never changed to suit.
- The shelves hold eleven different owners' shadows, and one place that's marked for the customer's. A
  note may keep the shadow somewhere else, such as by the stove, while its place waits.
- If the note says "Top shelf", a marked place that was dealt lower trades with the top one above it. If
  it speaks of the bishop and he's on another shelf, he trades with the place's neighbor, and if he
  wasn't dealt, that neighbor takes his label.
- A giver's note that doesn't arrange the shelves leaves them as they were for the note that it replaces.
- The customer stands on the heels alone, with no prop. At any height, each heel is at least 5 mm wide,
  and each leg and the gap between them at least 2 mm.
- A small customer who waves in a sou'wester holds that hand farther out, to stay 2 mm from the brim. An
  arm whose shadow's border would reach the reason's space is drawn just enough smaller to clear it.
- The empty basket has one loose button in it. The caption in the waste paper gives the seed, and then
  the name.
- A tab is glued on its tinted side, unless its label or the directions say otherwise (A, B and C).
