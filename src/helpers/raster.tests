// Paints a printout's marks as a viewer would, so that a test can see which ink ends up on top.
// test/ink.py asks the same questions of Chromium.
import ../sketch { Stroke, Vec, vec }
import ./plane { bounds, distance_to_line }
import ./printout { Mark, Printout }

const dots_per_mm: F64 = 5

// A window onto the page. Each dot is the green in its color, from 0 to 255, which is close enough
// to its brightness.
pub type Raster { corner: Vec, columns: Int, rows: Int, dots: List<F64> }

// Paints the part of the page that's within `margin` of some points.
pub fn Raster.new(printout: Printout, points: [Vec], margin: F64) -> Raster {
  (low, high) = bounds(points, margin)
  size = (high - low) * dots_per_mm
  (columns, rows) = (size.x.to_int_clamped(0, 9999) + 1, size.y.to_int_clamped(0, 9999) + 1)
  var raster = Raster { corner: low, columns, rows, dots: List.filled(columns * rows, 255.0) }
  for mark in printout.marks {
    (start, end) = bounds(mark.points(), mark.width)
    is_in_window = start.x <= high.x and end.x >= low.x and start.y <= high.y and end.y >= low.y
    if is_in_window { raster.paint(mark) }
  }

  raster
}

// Returns the dots that can be seen through a hole.
pub fn Raster.through(self, hole: Stroke) -> List<F64> {
  var seen = List<F64>()
  for dot, is_open in @filled([hole]) {
    if is_open { seen.push(@dots[dot]) }
  }

  seen
}

pub fn Raster.dot_at(self, point: Vec) -> F64 {
  at = (point - @corner) * dots_per_mm
  @dots[at.y.to_int_clamped(0, @rows) * @columns + at.x.to_int_clamped(0, @columns)]
}

fn Raster.paint(edit self, mark: Mark) {
  var inked = match mark.kind {
    :fill => @filled(mark.strokes)
    :line => @stroked(mark.strokes.flat_map(stroke => dashed(stroke, mark.dashes)), mark.width / 2)
    :font => panic("there's no telling where a font's ink goes")
  }

  for clip in mark.clips {
    if clip.size != 1 { panic("a clip with holes in it") }
    for dot, is_open in @filled(clip) {
      if not is_open { inked[dot] = false }
    }
  }

  hex = if mark.color == "white" { "ff" } else { mark.color[3..5] }
  green = F64(hex.parse_digits(16) else panic("an unknown color"))
  for dot, is_inked in inked {
    if is_inked {
      @dots[dot] = @dots[dot] + (green - @dots[dot]) * mark.opacity
    }
  }
}

// Returns the first dot at or past a distance from the window's edge.
fn dot_after(distance: F64, count: Int) -> Int {
  (distance * dots_per_mm - 0.5).ceil().to_int_clamped(0, count)
}

fn center_of(dot: Int) -> F64 { (F64(dot) + 0.5) / dots_per_mm }

// Returns which dots the shapes wind around.
fn Raster.filled(self, shapes: [Stroke]) -> List<Bool> {
  var turns = List.filled((@columns + 1) * @rows, 0)
  for shape in shapes {
    for i, corner in shape {
      (from, to) = (corner - @corner, shape[(i + 1) % shape.size] - @corner)
      for row in dot_after(min(from.y, to.y), @rows)..dot_after(max(from.y, to.y), @rows) {
        x = from.x + (to.x - from.x) * (center_of(row) - from.y) / (to.y - from.y)
        turns[row * (@columns + 1) + dot_after(x, @columns)] += if to.y > from.y { 1 } else { -1 }
      }
    }
  }

  var inside = List<Bool>()
  for row in turns.chunks(@columns + 1) {
    var winding = 0
    for turn in row[..@columns] {
      winding += turn
      inside.push(winding != 0)
    }
  }

  inside
}

// Returns which dots are under a round pen that follows the strokes.
fn Raster.stroked(self, strokes: [Stroke], radius: F64) -> List<Bool> {
  var inked = List.filled(@dots.size, false)
  for stroke in strokes {
    for i in 1..stroke.size {
      (from, to) = (stroke[i - 1] - @corner, stroke[i] - @corner)
      (low, high) = bounds([from, to], radius)
      for row in dot_after(low.y, @rows)..dot_after(high.y, @rows) {
        for column in dot_after(low.x, @columns)..dot_after(high.x, @columns) {
          if distance_to_line(vec(center_of(column), center_of(row)), from, to) <= radius {
            inked[row * @columns + column] = true
          }
        }
      }
    }
  }

  inked
}

fn dashed(stroke: Stroke, pattern: [F64]) -> List<Stroke> {
  if pattern.is_empty() { return [stroke] }
  var dashes = List<Stroke>(), part = 0, left = pattern[0]
  for i in 1..stroke.size {
    step = stroke[i] - stroke[i - 1]
    var done: F64 = 0
    while done < step.length() {
      next = min(done + left, step.length())
      if part % 2 == 0 {
        dashes.push([done, next].map(along => stroke[i - 1] + step * (along / step.length())))
      }

      left -= next - done
      done = next
      if left < 1e-9 {
        part += 1
        left = pattern[part % pattern.size]
      }
    }
  }

  dashes
}

fn percent_inked(body: Str) -> Int {
  square: Stroke = [vec(0, 0), vec(10, 0), vec(10, 10), vec(0, 10)]
  dots = Raster(Printout("<svg>{body}</svg>"), square, 1).through(square)
  (100 - dots.sum() / 2.55 / F64(dots.size)).round().to_int_clamped(0, 100)
}

test percent_inked {
  "" => 0
  "<path d='M0,0 5,0 5,10 0,10' fill='#000000'/>" => 50
  "<path d='M0,0 5,0 5,10 0,10' fill='#000000' opacity='0.5'/>" => 25
  "<path d='M0,0 20,0 0,20' fill='#000000'/><path d='M0,0 2,0 2,10 0,10' fill='white'/>" => 80
  "<path d='M0,5 10,5' stroke='#000000' stroke-width='2'/>" => 20
  "<path d='M0,5 10,5' stroke='#000000' stroke-width='0.4' stroke-dasharray='4.8 9'/>" => 2
  "<clipPath id='c'><path d='M0,0 3,0 3,10 0,10'/></clipPath><g clip-path='url(#c)'><path d='M0,0 20,0 0,20' fill='#000000'/></g>" => 30
}
