// Folds a printed sheet along its lines, as its key says and as a person would. It knows nothing of
// net.stet, so it doesn't share that module's idea of a fold.
import ../sketch { Stroke, Vec, vec }
import ../story { Story }
import ./plane { is_inside, middle }
import ./printout { Mark, Printout, on_floor }

// All sheets share their folds and marks, so this one stands for the rest.
pub const any_shop = Story("Ada", 7)

// Returns the line in the key that's nearest to these words.
pub fn sample_for(printout: Printout, meaning: Str) -> Mark {
  key = printout.layer("key")
  [caption] = key.filter(mark => mark.words == meaning) else panic("the key should say it once")
  start = caption.strokes[0][0]
  key.filter(mark => mark.words == "").min_by(line => (line.strokes[0][0] - start).length())
    else panic("the key has no lines")
}

pub fn looks_like(mark: Mark, sample: Mark) -> Bool {
  mark.kind == :line and mark.color == sample.color and mark.dashes == sample.dashes
}

// Returns all the lines outside the key that it gives this meaning to.
pub fn lines_for(printout: Printout, meaning: Str) -> List<Stroke> {
  sample = sample_for(printout, meaning)
  printout.marks
    .filter(mark => mark.layer != "key" and looks_like(mark, sample))
    .flat_map(mark => mark.strokes)
}

// How far the key's words turn the paper, in degrees toward the reader.
pub table Turn | meaning: Str      | degrees: F64 {
  toward       | "fold toward you" | 90
  away         | "fold away"       | -90
}

// The paper that a crease moves. Its edge runs from one end of the crease round to the other.
pub data Flap { edge: Stroke, turn: Turn }

// A place in the model, in millimeters, where z is the height above the table.
pub data Spot { x: F64, y: F64, z: F64 }

pub Spot is vector

// The floor and the counter's front are held still. These are points in them, on the sheet.
pub const in_floor = vec(110, 120)
pub const in_counter_front = vec(29, 254)

pub fn piece_around(printout: Printout, at: Vec) -> Stroke {
  [edge] = lines_for(printout, "cut")
      .filter(cut => cut.first() == cut.last() and is_inside(at, cut))
    else panic("expected one piece")
  edge[..edge.size - 1]
}

// Returns a flap for each crease that runs right across a piece, the smallest first.
pub fn flaps_of(printout: Printout, held: Vec) -> List<Flap> {
  piece = piece_around(printout, held)
  var flaps = List<Flap>()
  for turn in Turn.all {
    for crease in lines_for(printout, turn.meaning) {
      [some(a), some(b)] = crease.map(end => piece.find(end)) else continue
      (first, last) = (min(a, b), max(a, b))
      between: Stroke = piece[first..=last]
      edge = if is_inside(held, between) { piece[last..] + piece[..=first] } else { between }
      flaps.push(Flap { edge, turn })
    }
  }

  flaps.sorted_by(flap => flap.edge.size)
}

pub fn Flap.turned(self, at: Spot) -> Spot {
  (start, end) = (@edge[0], @edge[@edge.size - 1])
  along = (end - start) / (end - start).length()
  side = vec(-along.y, along.x)
  out = if is_inside((start + end) / 2 + side * 0.1, @edge) { side } else { side * -1 }
  reach = (at.x - start.x) * out.x + (at.y - start.y) * out.y
  angle = @turn.degrees.to_radians()
  shift = out * (reach * angle.cos() - at.z * angle.sin() - reach)
  Spot { x: at.x + shift.x, y: at.y + shift.y, z: reach * angle.sin() + at.z * angle.cos() }
}

// Where a convex area of the sheet is once it's folded, and which way its printed side faces.
pub data Extent { low: Spot, high: Spot, facing: Spot }

pub fn spot(x: F64, y: F64, z: F64) -> Spot { Spot { x, y, z } }

// This rounds to a hundredth of a millimeter, as the sheet does.
fn Spot.rounded(self) -> Spot {
  spot((@x * 100).round(), (@y * 100).round(), (@z * 100).round()) / 100
}

pub fn extent_of(area: [Vec], place: fn(Spot) -> Spot) -> Extent {
  corners = area.map(at => place(spot(at.x, at.y, 0)))
  var low = corners[0], high = corners[0]
  for at in corners {
    low = spot(min(low.x, at.x), min(low.y, at.y), min(low.z, at.z))
    high = spot(max(high.x, at.x), max(high.y, at.y), max(high.z, at.z))
  }

  facing = place(spot(area[0].x, area[0].y, 1)) - corners[0]
  Extent { low: low.rounded(), high: high.rounded(), facing: facing.rounded() }
}

fn folded(flaps: [Flap], area: [Vec], start: Spot) -> Spot {
  var at = start
  for flap in flaps {
    if is_inside(middle(area), flap.edge) { at = flap.turned(at) }
  }

  at
}

// Folds the shop, and measures an area from the floor's back left corner.
fn shop_extent(flaps: [Flap], area: [Vec]) -> Extent {
  extent_of(area, at => folded(flaps, area, at) - spot(on_floor.origin.x, on_floor.origin.y, 0))
}

pub fn in_shop(printout: Printout, area: [Vec]) -> Extent {
  shop_extent(flaps_of(printout, in_floor), area)
}

// The shop and the counter, folded and put together.
pub type Model {
  printout: Printout,
  pub shop: Stroke,
  pub counter: Stroke,
  shop_flaps: List<Flap>,
  counter_flaps: List<Flap>,
  counter_shift: Spot = Spot { x: 0, y: 0, z: 0 },
}

// The counter faces the front, in line with E's mark. It's pushed down until E touches the floor,
// and back until F touches the wall, so their middles are one thickness away from those.
pub fn Model.new(printout: Printout, card: F64) -> Model {
  var model = Model {
    printout,
    shop: piece_around(printout, in_floor),
    counter: piece_around(printout, in_counter_front),
    shop_flaps: flaps_of(printout, in_floor),
    counter_flaps: flaps_of(printout, in_counter_front),
  }

  (foot, mark) = (model.tab("E").low, model.landing("E").low)
  model.counter_shift = spot(mark.x - foot.x, card - model.tab("F").low.y, card - foot.z)
  model
}

// Measures an area of either piece from the floor's back left corner.
pub fn Model.extent(self, area: [Vec]) -> Extent {
  if is_inside(middle(area), @shop) { return shop_extent(@shop_flaps, area) }
  extent_of(area, at => stood_up(folded(@counter_flaps, area, at)) + @counter_shift)
}

pub fn Model.tab(self, letter: Str) -> Extent { @extent(tab_for(@printout, letter)) }

pub fn Model.landing(self, letter: Str) -> Extent {
  [mark] = patches_for(@printout, letter, :landing) else panic("expected one mark with this letter")
  @extent(mark)
}

fn stood_up(at: Spot) -> Spot { spot(at.x, at.z, -at.y) }

pub type Role = tab | landing

// Returns the tinted patches that have this letter. One that's a whole flap is a tab.
pub fn patches_for(printout: Printout, letter: Str, role: Role) -> List<Stroke> {
  flaps = flaps_of(printout, in_floor) + flaps_of(printout, in_counter_front)
  printout.layer("directions")
    .filter(mark => mark.kind == :fill)
    .map(tint => copy tint.strokes[0][1..])
    .filter(patch => printout.words_in(patch).cut(':').0 == letter)
    .filter(patch => flaps.any(flap => has_same_corners(flap.edge, patch)) == (role == :tab))
}

fn has_same_corners(a: [Vec], b: [Vec]) -> Bool {
  a.size == b.size and a.all(at => b.any(other => other.exact() == at.exact()))
}

pub fn tab_for(printout: Printout, letter: Str) -> Stroke {
  [tab] = patches_for(printout, letter, :tab) else panic("expected one tab with this letter")
  tab
}
