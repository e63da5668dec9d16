// Chalk on slate. Each function turns a drawing, in the notation of sketch.stet, into marks.
//
// The unevenness depends only on where a mark is, so a picture that's drawn twice is the same
// twice.
import markup
import ./geometry { Rect }
import ./sketch { Frame, Stroke, Vec, vec }
import ./svg

pub table Chalk | color: Str {
  slate         | "#2c363d"
  soot          | "#07090c"
  white         | "#f1eee4"
  gray          | "#93a1a6"
  seam          | "#6d6553"
  lamplight     | "#e9ddb8"
  yellow        | "#f4cd62"
  orange        | "#ee9552"
  brown         | "#b88a5e"
  rose          | "#e68c93"
  peach         | "#f2c4a2"
  green         | "#8fc49b"
  blue          | "#86b6dd"
  violet        | "#b29ddb"
}

pub fn line(frame: Frame, drawing: Str, chalk: Chalk = :white, width: F64 = 0.3) -> Html {
  trace_over(frame.strokes(drawing), chalk, width)
}

// A line is drawn once firmly, and once more with a lighter hand that doesn't quite follow it.
pub fn trace_over(strokes: [Stroke], chalk: Chalk, width: F64) -> Html {
  firm = svg.line(strokes.map(stroke => shaken(stroke, 0, 0.05)), chalk.color, width, 0.9)
  light = svg.line(strokes.map(stroke => shaken(stroke, 2, 0.13)), chalk.color, width * 0.6, 0.4)
  "{firm}{light}"
}

// Chalk that's rubbed in with a finger. At a strength of 1 it hides what's under it.
pub fn rub(frame: Frame, drawing: Str, chalk: Chalk, strength: F64 = 1) -> Html {
  svg.fill(frame.strokes(drawing), chalk.color, strength)
}

// A closed shape, wiped clean, then shaded and outlined.
pub fn shape(frame: Frame, drawing: Str, chalk: Chalk, strength: F64 = 0.35) -> Html {
  shade(frame.strokes(drawing), chalk, strength)
}

pub fn shade(shapes: [Stroke], chalk: Chalk, strength: F64) -> Html {
  marks = [
    svg.fill(shapes, Chalk.slate.color),
    svg.fill(shapes, chalk.color, strength),
    svg.line(shapes.flat_map(edge => hatching(edge)), chalk.color, 0.22, 0.45),
    trace_over(shapes, chalk, 0.3),
  ]

  "{marks}"
}

// A pool of light, made of rings that fade outward.
pub fn glow(frame: Frame, radius: F64, chalk: Chalk, strength: F64) -> Html {
  rings = List.filled_by(8, i => rub(frame, "@0,0,{radius * F64(i + 2) / 9}", chalk, strength / 8))
  "{rings}"
}

// The pits in the slate that the chalk skips over. They're the dots of one long dotted zigzag.
pub fn grain(area: Rect) -> Html {
  corner = Vec.of(area.corners()[0])
  size = Vec.of(area.corners()[2]) - corner
  rows = (area.bottom - area.top) / 32
  zigzag = List.filled_by(rows + 1, row => {
    lean = 0.3 * (F64(row * row) * 1.7).sin()
    corner + vec(size.x * F64(row % 2), size.y * F64(row) / F64(rows) + lean)
  })

  dots = "0.01 0.71 0.09 0.43 0.01 1.13 0.02 0.29 0.16 0.97 0.01 0.53 0.04 1.37"
  svg.line([zigzag], Chalk.slate.color, 0.13, 0.38, dots)
}

fn shaken(stroke: Stroke, phase: F64, amount: F64) -> Stroke {
  var points: Stroke = [stroke[0]]
  for i in 1..stroke.size {
    step = stroke[i] - stroke[i - 1]
    count = (step.length() / 1.6).ceil().to_int_clamped(1, 1000)
    for n in 1..=count { points.push(stroke[i - 1] + step * (F64(n) / F64(count))) }
  }

  points.map(at => at + vec(tremor(at.y, at.x + phase), tremor(at.x + phase, at.y)) * amount)
}

fn tremor(along: F64, across: F64) -> F64 {
  (along * 1.3 + across * 2.9).sin() * 0.6 + (along * 0.47 - across * 1.1).sin() * 0.7
}

// Returns slanted lines that fill a closed shape. Each lies where x + y has one value.
fn hatching(edge: Stroke) -> List<Stroke> {
  levels = edge.map(at => at.x + at.y)
  highest = levels.max() else return []
  var level = levels.min() else return []
  var lines = List<Stroke>()
  while level < highest {
    level += 0.95 + 0.25 * (level * 5).sin()
    var crossings = Stroke()
    for i, from in edge {
      next = (i + 1) % edge.size
      if (levels[i] < level) != (levels[next] < level) {
        crossings.push(
          from + (edge[next] - from) * ((level - levels[i]) / (levels[next] - levels[i]))
        )
      }
    }

    crossings.sort_by(at => at.x)
    for pair in crossings.chunks(2) { lines.push(copy pair) }
  }

  lines
}

test "hatching stays inside its shape, and out of a notch" {
  lines = hatching(Frame { origin: vec(0, 0) }.stroke("0,0 9,0 9,9 6,9 6,3 3,3 3,9 0,9 z"))
  expect lines.size > 15
  for stroke in lines {
    middle = (stroke[0] + stroke[1]) / 2
    expect 0 <= middle.x <= 9 and 0 <= middle.y <= 9 and not (3 < middle.x < 6 and middle.y > 3)
  }
}

test "a shaky line stays within a quarter of a millimeter of its course" {
  expect shaken([vec(0, 5), vec(90, 5)], 2, 0.13).all(at => (at.y - 5).abs() < 0.25)
}
