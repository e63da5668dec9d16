// Rules 3, 4 and 5, on the finished sheet. These tests follow its key and fold along its lines, as
// a person would. They know nothing of net.stet, so they don't share its idea of a fold.
import ./geometry { Rect }
import ./helpers/plane { box, is_inside, middle }
import ./helpers/printout { Mark, Printout, on_floor, on_ticket, printed }
import ./sheet
import ./sketch { Stroke, Vec, vec }
import ./slide { Opening }
import ./story { Story }

// Returns the line in the key that's nearest to these words.
fn Printout.sample_for(self, meaning: Str) -> Mark {
  key = @layer("key")
  [caption] = key.filter(mark => mark.words == meaning) else panic("the key should say it once")
  start = caption.strokes[0][0]
  key.filter(mark => mark.words == "").min_by(line => (line.strokes[0][0] - start).length())
    else panic("the key has no lines")
}

fn looks_like(mark: Mark, sample: Mark) -> Bool {
  mark.kind == :line and mark.color == sample.color and mark.dashes == sample.dashes
}

// Returns all the lines outside the key that it gives this meaning to.
fn Printout.lines_for(self, meaning: Str) -> List<Stroke> {
  sample = @sample_for(meaning)
  @marks
    .filter(mark => mark.layer != "key" and looks_like(mark, sample))
    .flat_map(mark => mark.strokes)
}

// How far the key's words turn the paper, in degrees toward the reader.
table Turn | meaning: Str      | degrees: F64 {
  toward   | "fold toward you" | 90
  away     | "fold away"       | -90
}

// The paper that a crease moves. Its edge runs from one end of the crease round to the other.
data Flap { edge: Stroke, turn: Turn }

// A place in the model, in millimeters, where z is the height above the table.
pub data Spot { x: F64, y: F64, z: F64 }

pub Spot is vector

// The floor and the counter's front are held still. These are points in them, on the sheet.
const in_floor = vec(110, 120)
const in_counter_front = vec(29, 254)

fn Printout.piece_around(self, at: Vec) -> Stroke {
  [edge] = @lines_for("cut").filter(cut => cut.first() == cut.last() and is_inside(at, cut))
    else panic("expected one piece")
  edge[..edge.size - 1]
}

// Returns a flap for each crease that runs right across a piece, the smallest first.
fn Printout.flaps(self, held: Vec) -> List<Flap> {
  piece = @piece_around(held)
  var flaps = List<Flap>()
  for turn in Turn.all {
    for crease in @lines_for(turn.meaning) {
      [some(a), some(b)] = crease.map(end => piece.find(end)) else continue
      (first, last) = (min(a, b), max(a, b))
      between: Stroke = piece[first..=last]
      edge = if is_inside(held, between) { piece[last..] + piece[..=first] } else { between }
      flaps.push(Flap { edge, turn })
    }
  }

  flaps.sorted_by(flap => flap.edge.size)
}

fn Flap.turned(self, at: Spot) -> Spot {
  (start, end) = (@edge[0], @edge[@edge.size - 1])
  along = (end - start) / (end - start).length()
  side = vec(-along.y, along.x)
  out = if is_inside((start + end) / 2 + side * 0.1, @edge) { side } else { side * -1 }
  reach = (at.x - start.x) * out.x + (at.y - start.y) * out.y
  angle = @turn.degrees.to_radians()
  shift = out * (reach * angle.cos() - at.z * angle.sin() - reach)
  Spot { x: at.x + shift.x, y: at.y + shift.y, z: reach * angle.sin() + at.z * angle.cos() }
}

// Where a convex area of the sheet is once it's folded, and which way its printed side faces.
pub data Extent { low: Spot, high: Spot, facing: Spot }

pub fn spot(x: F64, y: F64, z: F64) -> Spot { Spot { x, y, z } }

// This rounds to a hundredth of a millimeter, as the sheet does.
fn Spot.rounded(self) -> Spot {
  spot((@x * 100).round(), (@y * 100).round(), (@z * 100).round()) / 100
}

fn extent_of(area: [Vec], place: fn(Spot) -> Spot) -> Extent {
  corners = area.map(at => place(spot(at.x, at.y, 0)))
  var low = corners[0], high = corners[0]
  for at in corners {
    low = spot(min(low.x, at.x), min(low.y, at.y), min(low.z, at.z))
    high = spot(max(high.x, at.x), max(high.y, at.y), max(high.z, at.z))
  }

  facing = place(spot(area[0].x, area[0].y, 1)) - corners[0]
  Extent { low: low.rounded(), high: high.rounded(), facing: facing.rounded() }
}

fn folded(flaps: [Flap], area: [Vec], start: Spot) -> Spot {
  var at = start
  for flap in flaps {
    if is_inside(middle(area), flap.edge) { at = flap.turned(at) }
  }

  at
}

// Folds the shop, and measures an area from the floor's back left corner.
fn in_shop(flaps: [Flap], area: [Vec]) -> Extent {
  extent_of(area, at => folded(flaps, area, at) - spot(on_floor.origin.x, on_floor.origin.y, 0))
}

fn Printout.in_shop(self, area: [Vec]) -> Extent { in_shop(@flaps(in_floor), area) }

const up = spot(0, 0, 1)
const down = spot(0, 0, -1)
const forward = spot(0, 1, 0)
const backward = spot(0, -1, 0)
const rightward = spot(1, 0, 0)

// All sheets share their folds and marks, so this one stands for the rest.
pub const any_shop = Story("Ada", 7)

test "the key tells its three lines apart, and explains every cut and fold" {
  printout = printed(any_shop)
  samples = (["cut"] + Turn.all.map(turn => turn.meaning)).map(words => printout.sample_for(words))
  for mark in samples + printout.layer("cuts") + printout.layer("folds") {
    expect samples.count(sample => looks_like(mark, sample)) == 1
    expect mark.width >= 0.15 and mark.opacity == 1 and mark.clips.is_empty()
  }

  // The directions call the cuts red and the folds blue.
  expect samples.map(sample => sample.color) == ["#f0503c", "#3fa9d8", "#3fa9d8"]

  // No picture is painted over them.
  expect printout.marks.last_items(3).map(mark => mark.layer) == ["folds", "folds", "cuts"]
}

test "every printed crease runs right across a piece, but for the two at the heels" {
  printout = printed(any_shop)
  expect printout.flaps(in_floor).size == 10
  expect printout.flaps(in_counter_front).size == 5
  expect Turn.all.sum(turn => printout.lines_for(turn.meaning).size) == 10 + 5 + 2
}

test "the printed folds raise both walls, with their pictures facing the room" {
  printout = printed(any_shop)
  expect printout.in_shop(box(on_floor, 0, 0, 92, 96))
    == Extent { low: spot(0, 0, 0), high: spot(92, 96, 0), facing: up }
  expect printout.in_shop(box(on_floor, 0, -64, 92, 0))
    == Extent { low: spot(0, 0, 0), high: spot(92, 0, 64), facing: forward }
  expect printout.in_shop(box(on_floor, -96, -64, -0.13, 0))
    == Extent { low: spot(-0.13, 0, 0), high: spot(-0.13, 95.87, 64), facing: rightward }
}

// Returns an area's extent in the model, given in the proofs' hundredths of a millimeter.
fn in_proofs(low: (Int, Int, Int), high: (Int, Int, Int), facing: Spot) -> Extent {
  [from, to] = [low, high].map(((x, y, z)) => spot(F64(x), F64(y), F64(z)) / 100)
    else panic("expected two corners")
  Extent { low: from, high: to, facing }
}

test "the printed folds make the sleeve that the ticket is proved to slide in" {
  printout = printed(any_shop)
  Rect { left, top, right, bottom } = slide.sleeve
  (width, depth, stop) = (slide.floor.right, slide.floor.bottom, slide.stop_width)
  base = -slide.sleeve_height
  expect printout.in_shop(box(on_floor, 0, 96.13, 92, 96.73))
    == in_proofs((0, bottom, base), (width, bottom, 0), forward)
  expect printout.in_shop(box(on_floor, 0, 96.73, 92, 193.11))
    == in_proofs((0, top, base), (width, bottom, base), down)
  expect printout.in_shop(printout.tab("C"))
    == in_proofs((200, top, base), (9000, top, 540), backward)
  expect printout.in_shop(box(on_floor, -94, 0, -2, 0.85))
    == in_proofs((left, 187, -85), (left, 9387, 0), rightward)

  // These are the only flaps that fold across the ticket's way out: each stop, and its tab.
  stops =
    printout.flaps(in_floor).filter(flap => flap.edge.all(at => at.x >= on_floor.origin.x + 92))
  expect stops.size == 4
  for (letter, back) in [("A", 0), ("B", depth - stop)] {
    y = F64(back) / 100
    expect printout.in_shop(box(on_floor, 92.13, y, 92.98, y + 6))
      == in_proofs((right, back, -85), (right, back + stop, 0), rightward)
    expect printout.in_shop(printout.tab(letter))
      == in_proofs((right - 600, back, -85), (right, back + stop, -85), down)
  }
}

test "the printed ticket is the one in the proofs, at its true size and not mirrored" {
  page = sheet.draw(any_shop)
  expect page.cut('>').0.contains(`width="210mm" height="279mm" viewBox="0 0 210 279"`)
  cut = Printout(page).piece_around(on_ticket.place(vec(5, 50)))
  expect cut.map(at => at.exact())
    == slide.ticket_outline().map(corner => on_ticket.place(Vec.of(corner)).exact())
}

test "the printed heels join the ends of the customer's cuts, and stand them up" (seed: Int) {
  set_time_limit(120s)
  printout = printed(Story("Ada", seed))
  [around, between_legs] = printout.lines_for("cut").filter(cut => cut.first() != cut.last())
    else panic("expected two cuts that free nothing")
  heels = printout.lines_for("fold toward you")
  expect heels.has([around[0], between_legs[0]])
  expect heels.has([between_legs[between_legs.size - 1], around[around.size - 1]])

  standing = extent_of(around, at => Flap { edge: around, turn: :toward }.turned(at))
  expect standing.low.z == 0 and standing.high.z > 40 and standing.facing.y > 0.9
}

test "the printed holes are within the floor that the ticket is proved to fill" (seed: Int) {
  set_time_limit(120s)
  floor_edge = box(on_floor, 0.1, 0.1, 91.9, 95.9)
  [around, between_legs, basket] = printed(Story("Ada", seed))
      .lines_for("cut")
      .filter(cut => cut.any(at => is_inside(at, floor_edge)))
    else panic("expected three cuts in the floor")
  expect (around + between_legs).all(
    at => Opening.shadow.bounds.has((at - on_floor.origin).exact())
  )
  expect basket.all(at => Opening.basket.bounds.has((at - on_floor.origin).exact()))
}

// The shop and the counter, folded and put together.
pub type Model {
  printout: Printout,
  pub shop: Stroke,
  pub counter: Stroke,
  shop_flaps: List<Flap>,
  counter_flaps: List<Flap>,
  counter_shift: Spot = Spot { x: 0, y: 0, z: 0 },
}

// The counter faces the front, in line with E's mark. It's pushed down until E touches the floor,
// and back until F touches the wall, so their middles are one thickness away from those.
pub fn Model.new(printout: Printout, card: F64) -> Model {
  var model = Model {
    printout,
    shop: printout.piece_around(in_floor),
    counter: printout.piece_around(in_counter_front),
    shop_flaps: printout.flaps(in_floor),
    counter_flaps: printout.flaps(in_counter_front),
  }

  (foot, mark) = (model.tab("E").low, model.landing("E").low)
  model.counter_shift = spot(mark.x - foot.x, card - model.tab("F").low.y, card - foot.z)
  model
}

// Measures an area of either piece from the floor's back left corner.
pub fn Model.extent(self, area: [Vec]) -> Extent {
  if is_inside(middle(area), @shop) { return in_shop(@shop_flaps, area) }
  extent_of(area, at => stood_up(folded(@counter_flaps, area, at)) + @counter_shift)
}

pub fn Model.tab(self, letter: Str) -> Extent { @extent(@printout.tab(letter)) }

pub fn Model.landing(self, letter: Str) -> Extent {
  [mark] = @printout.patches(letter, :landing) else panic("expected one mark with this letter")
  @extent(mark)
}

fn stood_up(at: Spot) -> Spot { spot(at.x, at.z, -at.y) }

type Role = tab | landing

// Returns the tinted patches that have this letter. One that's a whole flap is a tab.
fn Printout.patches(self, letter: Str, role: Role) -> List<Stroke> {
  flaps = @flaps(in_floor) + @flaps(in_counter_front)
  @layer("directions")
    .filter(mark => mark.kind == :fill)
    .map(tint => copy tint.strokes[0][1..])
    .filter(patch => @words_in(patch).cut(':').0 == letter)
    .filter(patch => flaps.any(flap => has_same_corners(flap.edge, patch)) == (role == :tab))
}

fn has_same_corners(a: [Vec], b: [Vec]) -> Bool {
  a.size == b.size and a.all(at => b.any(other => other.exact() == at.exact()))
}

fn Printout.tab(self, letter: Str) -> Stroke {
  [tab] = @patches(letter, :tab) else panic("expected one tab with this letter")
  tab
}

fn Printout.directions(self) -> Text { @words_in(box(on_floor, 7, 96, 92, 193)) }

// Returns the way that a tab's glue faces. It goes on the tint, unless the sheet says otherwise.
fn Printout.glue_facing(self, letter: Str) -> Spot {
  tab = @tab(letter)
  is_on_back = @words_in(tab).contains("glue the other side")
    or (letter is "A" | "B"
      and @directions().contains("A and B round the edge, and glue their blank"))
  Model(self, 0.25).tab(letter).facing * if is_on_back { -1.0 } else { 1.0 }
}

// Returns the part of its mate that a tab covers, from the thinnest card to the thickest. A tab
// that wraps round the base starts just past the base's side.
fn Printout.footprint(self, letter: Str, mate: Extent) -> Extent {
  [thin, thick] =
    [0.18, 0.25].map(card => Model(self, card).tab(letter)) else panic("expected two tabs")
  low = spot(max(thin.low.x, 0), thin.low.y, thin.low.z)
  high = spot(min(thick.high.x, 92), thick.high.y, thick.high.z)
  if mate.facing == forward {
    Extent { ..mate, low: Spot { ..low, y: mate.low.y }, high: Spot { ..high, y: mate.low.y } }
  } else {
    Extent { ..mate, low: Spot { ..low, z: mate.low.z }, high: Spot { ..high, z: mate.low.z } }
  }
}

// card.tests checks that each tab is close enough to its mate to touch it.
test "each lettered tab folds onto the mark with its letter, with its glue toward the mark" {
  set_time_limit(120s)
  printout = printed(any_shop)
  letter = each("A", "B", "D", "E", "F", "G")
  landing = Model(printout, 0.25).landing(letter)
  expect printout.footprint(letter, landing) == landing
  expect printout.glue_facing(letter) == landing.facing * -1
}

test "tab C, which has no mark, folds up behind the back wall, with its glue toward the wall" {
  printout = printed(any_shop)
  tab = Model(printout, 0.25).tab("C")
  expect printout.words_in(printout.tab("C")) == "C: glue the other side, behind the back wall"
  expect (tab.low, tab.high) == (spot(2, -0.25, -0.6), spot(90, -0.25, 5.4))
  expect printout.glue_facing("C") == forward
}

test "the sheet has no glue marks but those of the seven tabs" {
  printout = printed(any_shop)
  tints = printout.layer("directions").filter(mark => mark.kind == :fill)
  expect tints.map(tint => printout.words_in(tint.strokes[0])).sorted() == [
    "A",
    "A",
    "B",
    "B",
    "C: glue the other side, behind the back wall",
    "D",
    "D: glue this side",
    "E",
    "E: glue this side",
    "F",
    "F: glue this side",
    "G",
    "G",
  ]
}

// The ticket lies between the floor and the base, so the printed side of each is out of its reach.
test "the printed directions send each tab to the right panel, and none to the ticket's side" {
  printout = printed(any_shop)
  (base, floor) = (box(on_floor, 0, 97, 92, 193), box(on_floor, 0, 0, 92, 96))
  wall = box(on_floor, 0, -64, 92, 0)
  for (letter, panel, words) in [
    ("A", base, "Wrap A and B round the edge, and glue their blank sides to this panel."),
    ("B", base, "Wrap A and B round the edge, and glue their blank sides to this panel."),
    ("D", base, "Fold D under the shop, and glue it to this panel."),
    ("E", floor, "Glue E to the floor"),
    ("F", wall, "F and G to the wall."),
    ("G", wall, "F and G to the wall."),
  ] {
    expect printout.directions().contains(words)
    expect is_inside(middle(printout.patches(letter, :landing)[0]), panel)
  }

  expect printout.directions().contains("Fold C up, and glue it to the back of that wall.")
  expect printout.directions().contains("Never cut the heels.")
}

test "the printed directions give the range of card, and say to crease both lines of a pair" {
  directions = printed(any_shop).directions()
  expect directions.contains("on card 0.18 to 0.25 mm thick")
  expect directions.contains("Where two run close together, crease both")
}

// C has to go down past the ticket and out behind the wall, and D under the ticket and the base.
test "the creases of C and D leave three thicknesses of 0.25 mm card for going round the ticket" {
  (letter, with_no_card) = each(("C", 96.0 + 96.0), ("D", 0.0))
  crease = printed(any_shop).tab(letter).map(at => at.y - on_floor.origin.y).min()
    else panic("an empty tab")
  expect crease >= with_no_card + 0.75
}
