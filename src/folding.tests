// Rules 3, 4 and 5, on the finished sheet. These tests follow its key and fold along its lines.
import ./geometry { Rect }
import ./helpers/folded {
  Extent, Flap, Model, Spot, Turn, any_shop, extent_of, flaps_of, in_counter_front, in_floor,
  in_shop, lines_for, looks_like, patches_for, piece_around, sample_for, spot, tab_for,
}
import ./helpers/plane { box, is_inside, middle }
import ./helpers/printout { Printout, on_floor, on_ticket, printed }
import ./sheet
import ./sketch { Vec, vec }
import ./slide { Opening }
import ./story { Story }

const up = spot(0, 0, 1)
const down = spot(0, 0, -1)
const forward = spot(0, 1, 0)
const backward = spot(0, -1, 0)
const rightward = spot(1, 0, 0)

test "the key tells its three lines apart, and explains every cut and fold" {
  printout = printed(any_shop)
  samples = (["cut"] + Turn.all.map(turn => turn.meaning)).map(words => sample_for(printout, words))
  for mark in samples + printout.layer("cuts") + printout.layer("folds") {
    expect samples.count(sample => looks_like(mark, sample)) == 1
    expect mark.width >= 0.15 and mark.opacity == 1 and mark.clips.is_empty()
  }

  // The directions call the cuts red and the folds blue.
  expect samples.map(sample => sample.color) == ["#f0503c", "#3fa9d8", "#3fa9d8"]

  // No picture is painted over them.
  expect printout.marks.last_items(3).map(mark => mark.layer) == ["folds", "folds", "cuts"]
}

test "every printed crease runs right across a piece, but for the two at the heels" {
  printout = printed(any_shop)
  expect flaps_of(printout, in_floor).size == 10
  expect flaps_of(printout, in_counter_front).size == 5
  expect Turn.all.sum(turn => lines_for(printout, turn.meaning).size) == 10 + 5 + 2
}

test "the printed folds raise both walls, with their pictures facing the room" {
  printout = printed(any_shop)
  expect in_shop(printout, box(on_floor, 0, 0, 92, 96))
    == Extent { low: spot(0, 0, 0), high: spot(92, 96, 0), facing: up }
  expect in_shop(printout, box(on_floor, 0, -64, 92, 0))
    == Extent { low: spot(0, 0, 0), high: spot(92, 0, 64), facing: forward }
  expect in_shop(printout, box(on_floor, -96, -64, -0.13, 0))
    == Extent { low: spot(-0.13, 0, 0), high: spot(-0.13, 95.87, 64), facing: rightward }
}

// Returns an area's extent in the model, given in the proofs' hundredths of a millimeter.
fn in_proofs(low: (Int, Int, Int), high: (Int, Int, Int), facing: Spot) -> Extent {
  [from, to] = [low, high].map(((x, y, z)) => spot(F64(x), F64(y), F64(z)) / 100)
    else panic("expected two corners")
  Extent { low: from, high: to, facing }
}

test "the printed folds make the sleeve that the ticket is proved to slide in" {
  printout = printed(any_shop)
  Rect { left, top, right, bottom } = slide.sleeve
  (width, depth, stop) = (slide.floor.right, slide.floor.bottom, slide.stop_width)
  base = -slide.sleeve_height
  expect in_shop(printout, box(on_floor, 0, 96.13, 92, 96.73))
    == in_proofs((0, bottom, base), (width, bottom, 0), forward)
  expect in_shop(printout, box(on_floor, 0, 96.73, 92, 193.11))
    == in_proofs((0, top, base), (width, bottom, base), down)
  expect in_shop(printout, tab_for(printout, "C"))
    == in_proofs((200, top, base), (9000, top, 540), backward)
  expect in_shop(printout, box(on_floor, -94, 0, -2, 0.85))
    == in_proofs((left, 187, -85), (left, 9387, 0), rightward)

  // These are the only flaps that fold across the ticket's way out: each stop, and its tab.
  stops =
    flaps_of(printout, in_floor).filter(flap => flap.edge.all(at => at.x >= on_floor.origin.x + 92))
  expect stops.size == 4
  for (letter, back) in [("A", 0), ("B", depth - stop)] {
    y = F64(back) / 100
    expect in_shop(printout, box(on_floor, 92.13, y, 92.98, y + 6))
      == in_proofs((right, back, -85), (right, back + stop, 0), rightward)
    expect in_shop(printout, tab_for(printout, letter))
      == in_proofs((right - 600, back, -85), (right, back + stop, -85), down)
  }
}

test "the printed ticket is the one in the proofs, at its true size and not mirrored" {
  page = sheet.draw(any_shop)
  expect page.cut('>').0.contains(`width="210mm" height="279mm" viewBox="0 0 210 279"`)
  cut = piece_around(Printout(page), on_ticket.place(vec(5, 50)))
  expect cut.map(at => at.exact())
    == slide.ticket_outline().map(corner => on_ticket.place(Vec.of(corner)).exact())
}

test "the printed heels join the ends of the customer's cuts, and stand them up" (seed: Int) {
  set_time_limit(120s)
  printout = printed(Story("Ada", seed))
  [around, between_legs] = lines_for(printout, "cut").filter(cut => cut.first() != cut.last())
    else panic("expected two cuts that free nothing")
  heels = lines_for(printout, "fold toward you")
  expect heels.has([around[0], between_legs[0]])
  expect heels.has([between_legs[between_legs.size - 1], around[around.size - 1]])

  standing = extent_of(around, at => Flap { edge: around, turn: :toward }.turned(at))
  expect standing.low.z == 0 and standing.high.z > 40 and standing.facing.y > 0.9
}

test "the printed holes are within the floor that the ticket is proved to fill" (seed: Int) {
  set_time_limit(120s)
  floor_edge = box(on_floor, 0.1, 0.1, 91.9, 95.9)
  [around, between_legs, basket] = lines_for(printed(Story("Ada", seed)), "cut")
      .filter(cut => cut.any(at => is_inside(at, floor_edge)))
    else panic("expected three cuts in the floor")
  expect (around + between_legs).all(
    at => Opening.shadow.bounds.has((at - on_floor.origin).exact())
  )
  expect basket.all(at => Opening.basket.bounds.has((at - on_floor.origin).exact()))
}

fn Printout.directions(self) -> Text { @words_in(box(on_floor, 7, 96, 92, 193)) }

// Returns the way that a tab's glue faces. It goes on the tint, unless the sheet says otherwise.
fn Printout.glue_facing(self, letter: Str) -> Spot {
  tab = tab_for(self, letter)
  is_on_back = @words_in(tab).contains("glue the other side")
    or (letter is "A" | "B"
      and @directions().contains("A and B round the edge, and glue their blank"))
  Model(self, 0.25).tab(letter).facing * if is_on_back { -1.0 } else { 1.0 }
}

// Returns the part of its mate that a tab covers, from the thinnest card to the thickest. A tab
// that wraps round the base starts just past the base's side.
fn Printout.footprint(self, letter: Str, mate: Extent) -> Extent {
  [thin, thick] =
    [0.18, 0.25].map(card => Model(self, card).tab(letter)) else panic("expected two tabs")
  low = spot(max(thin.low.x, 0), thin.low.y, thin.low.z)
  high = spot(min(thick.high.x, 92), thick.high.y, thick.high.z)
  if mate.facing == forward {
    Extent { ..mate, low: Spot { ..low, y: mate.low.y }, high: Spot { ..high, y: mate.low.y } }
  } else {
    Extent { ..mate, low: Spot { ..low, z: mate.low.z }, high: Spot { ..high, z: mate.low.z } }
  }
}

// card.tests checks that each tab is close enough to its mate to touch it.
test "each lettered tab folds onto the mark with its letter, with its glue toward the mark" {
  set_time_limit(120s)
  printout = printed(any_shop)
  letter = each("A", "B", "D", "E", "F", "G")
  landing = Model(printout, 0.25).landing(letter)
  expect printout.footprint(letter, landing) == landing
  expect printout.glue_facing(letter) == landing.facing * -1
}

test "tab C, which has no mark, folds up behind the back wall, with its glue toward the wall" {
  printout = printed(any_shop)
  tab = Model(printout, 0.25).tab("C")
  expect printout.words_in(tab_for(printout, "C")) == "C: glue the other side, behind the back wall"
  expect (tab.low, tab.high) == (spot(2, -0.25, -0.6), spot(90, -0.25, 5.4))
  expect printout.glue_facing("C") == forward
}

test "the sheet has no glue marks but those of the seven tabs" {
  printout = printed(any_shop)
  tints = printout.layer("directions").filter(mark => mark.kind == :fill)
  expect tints.map(tint => printout.words_in(tint.strokes[0])).sorted() == [
    "A",
    "A",
    "B",
    "B",
    "C: glue the other side, behind the back wall",
    "D",
    "D: glue this side",
    "E",
    "E: glue this side",
    "F",
    "F: glue this side",
    "G",
    "G",
  ]
}

// The ticket lies between the floor and the base, so the printed side of each is out of its reach.
test "the printed directions send each tab to the right panel, and none to the ticket's side" {
  printout = printed(any_shop)
  (base, floor) = (box(on_floor, 0, 97, 92, 193), box(on_floor, 0, 0, 92, 96))
  wall = box(on_floor, 0, -64, 92, 0)
  for (letter, panel, words) in [
    ("A", base, "Wrap A and B round the edge, and glue their blank sides to this panel."),
    ("B", base, "Wrap A and B round the edge, and glue their blank sides to this panel."),
    ("D", base, "Fold D under the shop, and glue it to this panel."),
    ("E", floor, "Glue E to the floor"),
    ("F", wall, "F and G to the wall."),
    ("G", wall, "F and G to the wall."),
  ] {
    expect printout.directions().contains(words)
    expect is_inside(middle(patches_for(printout, letter, :landing)[0]), panel)
  }

  expect printout.directions().contains("Fold C up, and glue it to the back of that wall.")
  expect printout.directions().contains("Never cut the heels.")
}

test "the printed directions give the range of card, and say to crease both lines of a pair" {
  directions = printed(any_shop).directions()
  expect directions.contains("on card 0.18 to 0.25 mm thick")
  expect directions.contains("Where two run close together, crease both")
}

// C has to go down past the ticket and out behind the wall, and D under the ticket and the base.
test "the creases of C and D leave three thicknesses of 0.25 mm card for going round the ticket" {
  (letter, with_no_card) = each(("C", 96.0 + 96.0), ("D", 0.0))
  crease = tab_for(printed(any_shop), letter).map(at => at.y - on_floor.origin.y).min()
    else panic("an empty tab")
  expect crease >= with_no_card + 0.75
}
