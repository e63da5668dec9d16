// These tests cut up the finished SVG, so they know nothing of how its lines were worked out.
import ./helpers/printout { printed }
import ./order { Order }
import ./sketch { Vec }

const cells_per_mm = 4
const columns = page_width * cells_per_mm
const uncut = 0
const cut_away = -1

// The sheet as a grid. Each cell is cut away, or has the number of the scrap that it's part of.
type Paper { cells: List<Int>, scraps: Int = 0 }

fn cell_at(at: Vec) -> Int {
  point = at.exact()
  point.y * cells_per_mm / 100 * columns + point.x * cells_per_mm / 100
}

// The knife steps across and then down, so `lift` can't slip between the corners of its cells.
fn Paper.cut(edit self, stroke: Stroke) {
  var knife = stroke[0]
  for i in 1..stroke.size {
    step = stroke[i] - stroke[i - 1]
    count = (step.length() * 20).to_int_clamped(1, 10_000)
    for n in 0..=count {
      next = stroke[i - 1] + step * (F64(n) / F64(count))
      @cells[cell_at(vec(next.x, knife.y))] = cut_away
      @cells[cell_at(next)] = cut_away
      knife = next
    }
  }
}

// Numbers the scrap that a cell is part of, and returns its size in cells. Cells that meet at a
// corner are joined, as they are at the tip of a slanting notch.
fn Paper.lift(edit self, start: Int) -> Int {
  var pending: List<Int> = [start], size = 0
  while pending.pop() is some(cell) {
    if @cells.get(cell) != uncut { continue }
    @cells[cell] = @scraps + 1
    size += 1
    for middle in [cell - columns, cell, cell + columns] {
      for next in middle - 1..=middle + 1 {
        if @cells.get(next) == uncut { pending.push(next) }
      }
    }
  }

  size
}

fn cut_up(strokes: [Stroke]) -> Paper {
  var paper = Paper { cells: List.filled(columns * page_height * cells_per_mm, uncut) }
  for stroke in strokes { paper.cut(stroke) }
  for cell in 0..paper.cells.size {
    if paper.lift(cell) > 0 { paper.scraps += 1 }
  }

  paper
}

fn Paper.scrap_at(self, frame: Frame, at: Vec) -> Int { @cells[cell_at(frame.place(at))] }

test "cutting frees the shop, the ticket, the counter and the basket's middle, and nothing else" {
  set_time_limit(120s)
  story = Order { height: each(100, 60) }.fill(Story("Ada", each(0..12)))
  paper = cut_up(printed(story).cuts().all())
  shop = paper.scrap_at(place_of(:shop), vec(5, 50))
  counter = paper.scrap_at(place_of(:counter), vec(5, -5))
  ticket = paper.scrap_at(ticket_place, vec(5, 50))
  basket = paper.scrap_at(place_of(:shop), vec(66, 76))
  margin = paper.cells[0]
  expect [shop, counter, ticket, basket, margin].sorted() == [1, 2, 3, 4, 5]
  expect paper.scraps == 5

  for panel in Panel.all {
    expect paper.scrap_at(place_of(panel.piece), Vec.center_of(panel.area))
      == if panel.piece == :shop { shop } else { counter }
  }

  expect paper.scrap_at(ticket_place, vec(120, 50)) == ticket
  expect paper.scrap_at(place_of(:shop), story.customer.frame().place(vec(0, 40))) == shop
}

test "a slip of the knife that frees a crumb is seen, even if it runs from corner to corner" {
  crumb = each("10,10 11,11 10,12 9,11 10,10", "10,10 11,10.4 10.2,11.3 10,10")
  expect cut_up(Frame { origin: vec(0, 0) }.strokes(crumb)).scraps == 2
}

test "every cut is at least 7 mm from the edge of the paper" {
  for stroke in printed(Story("Ada", 1)).cuts().all() {
    expect stroke.all(at => 7 <= at.x <= 203 and 7 <= at.y <= 272)
  }
}
