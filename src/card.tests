// Rules 3 and 4, in real card. These tests fold the finished sheet along its printed lines, with
// the middle of the card where thin paper would be, and half of its thickness on either side.
import ./helpers/folded { Extent, Model, Spot, any_shop, spot }
import ./helpers/plane { box, is_inside, middle }
import ./helpers/printout { on_floor, printed }
import ./sketch { Frame, vec }

const cards: List<F64> = [0.18, 0.19, 0.2, 0.21, 0.22, 0.23, 0.24, 0.25]
const rounding: F64 = 1e-6

data Solid { low: Spot, high: Spot }

// Returns how far two solids reach into each other each way. A gap between them is negative.
fn Solid.overlap(self, other: Solid) -> Spot {
  spot(
    min(@high.x, other.high.x) - max(@low.x, other.low.x),
    min(@high.y, other.high.y) - max(@low.y, other.low.y),
    min(@high.z, other.high.z) - max(@low.z, other.low.z),
  )
}

fn Solid.hits(self, other: Solid) -> Bool {
  overlap = @overlap(other)
  min(overlap.x, min(overlap.y, overlap.z)) > rounding
}

// A rectangle of card with no crease in it, where it's printed and where it ends up.
data Block { flat: Solid, folded: Solid }

// Divides both pieces along a line through each of their corners, which include the creases' ends.
fn blocks_of(model: Model, card: F64) -> List<Block> {
  var blocks = List<Block>()
  for piece in [model.shop, model.counter] {
    var xs = piece.map(at => at.x).sorted_by(x => x), ys = piece.map(at => at.y).sorted_by(y => y)
    xs.dedup()
    ys.dedup()
    for i in 1..xs.size {
      for j in 1..ys.size {
        area = box(Frame { origin: vec(0, 0) }, xs[i - 1], ys[j - 1], xs[i], ys[j])
        if not is_inside(middle(area), piece) { continue }
        extent = model.extent(area)
        half = spot(extent.facing.x.abs(), extent.facing.y.abs(), extent.facing.z.abs()) * card / 2
        blocks.push(Block {
          flat: Solid { low: spot(xs[i - 1], ys[j - 1], 0), high: spot(xs[i], ys[j], 0) },
          folded: Solid { low: extent.low - half, high: extent.high + half },
        })
      }
    }
  }

  blocks
}

// The card just before a crease and just after it shares the inside of the corner.
fn are_one_bend(one: Block, other: Block, card: F64) -> Bool {
  overlap = one.flat.overlap(other.flat)
  max(overlap.x, overlap.y) > rounding and min(overlap.x, overlap.y) > -card
}

test "with the floor flat and every crease square, no card is in the way of any other" {
  set_time_limit(120s)
  card = each(cards)
  blocks = blocks_of(Model(printed(any_shop), card), card)
  expect blocks.size > 50
  for i, one in blocks {
    clashes = blocks[..i].filter(other => {
      one.folded.hits(other.folded) and not are_one_bend(one, other, card)
    })

    expect clashes.map(other => (one.flat.low, other.flat.low)) == []
  }
}

// Thinner card leaves a little slack, which can only loosen the sleeve when the tab is pressed
// home.
test "every tab reaches its mate, and is never short of it" {
  set_time_limit(120s)
  card = each(cards)
  model = Model(printed(any_shop), card)
  wall = model.extent(box(on_floor, 2, -5, 90, 0))
  behind_wall = Extent { ..wall, facing: wall.facing * -1 }
  for letter in ["A", "B", "C", "D", "E", "F", "G"] {
    mate = if letter == "C" { behind_wall } else { model.landing(letter) }
    (apart, out) = (model.tab(letter).low - mate.low, mate.facing)
    gap = apart.x * out.x + apart.y * out.y + apart.z * out.z - card
    expect -rounding < gap < 0.25 - card + rounding
  }
}

// Returns the ticket's body and its tongue, pulled this far and pushed aside, with its face at `z`.
fn ticket_at(pull: F64, drift: F64, z: F64, card: F64) -> List<Solid> {
  [(0.0, 49.0, 0.6), (49.0, 122.0, 6.6)].map(((left, right, margin)) => Solid {
    low: spot(left + pull, margin + drift, z - card),
    high: spot(right + pull, 96 - margin + drift, z),
  })
}

// The ticket may be anywhere from up against the floor to lying on the base.
fn ticket_heights(model: Model, card: F64) -> List<F64> {
  [-card / 2, model.extent(box(on_floor, 40, 140, 50, 150)).low.z + 1.5 * card]
}

test "nothing is in the ticket's way along its travel, with half a millimeter to spare each side" {
  set_time_limit(120s)
  card = each(cards)
  model = Model(printed(any_shop), card)
  blocks = blocks_of(model, card)
  for z in ticket_heights(model, card) {
    for pull in 0..=43 {
      for part in ticket_at(F64(pull), -0.5, z, card) + ticket_at(F64(pull), 0.5, z, card) {
        expect blocks.filter(block => block.folded.hits(part)).map(block => block.flat.low) == []
      }
    }
  }
}

// Whether there's card all across the ticket's thickness at a place, with its face at `z`.
fn is_blocked(blocks: [Block], x: F64, y: F64, z: F64, card: F64) -> Bool {
  [z, z - card / 2, z - card].all(level => {
    point = Solid { low: spot(x, y, level), high: spot(x, y, level) }
    blocks.any(block => {
      overlap = block.folded.overlap(point)
      min(overlap.x, min(overlap.y, overlap.z)) > -rounding
    })
  })
}

test "the ticket meets card within 0.05 mm of both ends of its travel, and 0.8 mm to each side" {
  set_time_limit(120s)
  card = each(cards)
  model = Model(printed(any_shop), card)
  blocks = blocks_of(model, card)
  for z in ticket_heights(model, card) {
    for y in 2..=93 { expect is_blocked(blocks, -0.05, F64(y), z, card) }
    for y in [0, 1, 3, 5, 6, 90, 91, 93, 95, 96] {
      expect is_blocked(blocks, 92.05, F64(y), z, card)
    }

    // Tab C is the back of the sleeve, and this is the part of it that doesn't taper.
    for x in 3..=89 {
      expect is_blocked(blocks, F64(x), 0.6 - 0.8, z, card)
      expect is_blocked(blocks, F64(x), 95.4 + 0.8, z, card)
    }
  }
}
