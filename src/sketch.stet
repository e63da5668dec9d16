// A small notation for the drawings, in millimeters, with y running up.
//
//     0,0 4,0      a line from one point to the next
//     ~2,3         a point that the line curves toward, between two that it passes through
//     z            back to where the stroke began
//     |            the start of another stroke
//     @2,3,1       a circle's center and radius, or with a second radius, an ellipse's
import math { tau }
import ./geometry { Point, Rect, mm }

pub data Vec { x: F64, y: F64 }

pub Vec is vector

pub type Stroke = List<Vec>

pub fn vec(x: F64, y: F64) -> Vec { Vec { x, y } }

pub fn Vec.length(self) -> F64 { (@x * @x + @y * @y).sqrt() }

pub fn Vec.of(point: Point) -> Vec { vec(F64(point.x), F64(point.y)) / F64(mm) }

pub fn Vec.center_of(area: Rect) -> Vec {
  vec(F64(area.left + area.right), F64(area.top + area.bottom)) / F64(2 * mm)
}

pub fn Vec.exact(self) -> Point {
  scaled = self * F64(mm)
  Point {
    x: scaled.x.round().to_int() else panic("a drawing is far off the paper"),
    y: scaled.y.round().to_int() else panic("a drawing is far off the paper"),
  }
}

// Where a drawing goes: the place of its origin, and of one step along each of its axes.
pub data Frame { origin: Vec, x_axis: Vec = Vec { x: 1, y: 0 }, y_axis: Vec = Vec { x: 0, y: 1 } }

// A frame in which a drawing is upright on paper, where y runs down.
pub fn Frame.upright(origin: Vec, scale: F64 = 1) -> Frame {
  Frame { origin, x_axis: vec(scale, 0), y_axis: vec(0, -scale) }
}

pub fn Frame.place(self, at: Vec) -> Vec { @origin + @x_axis * at.x + @y_axis * at.y }

pub fn Frame.moved(self, x: F64, y: F64) -> Frame { Frame { ..self, origin: @place(vec(x, y)) } }

pub fn Frame.scaled(self, x: F64, y: F64) -> Frame {
  Frame { ..self, x_axis: @x_axis * x, y_axis: @y_axis * y }
}

pub fn Frame.mirrored(self) -> Frame { @scaled(-1, 1) }

// Returns a drawing's strokes, in this frame. Drawings are part of the program, so a bad one
// panics.
pub fn Frame.strokes(self, drawing: Str) -> List<Stroke> {
  drawing.split('|')
    .map(text => parse_stroke(text).map(at => @place(at)))
    .filter(stroke => not stroke.is_empty())
}

// Like `strokes`, for a drawing that has just one.
pub fn Frame.stroke(self, drawing: Str) -> Stroke {
  [stroke] = @strokes(drawing) else panic("expected one stroke")
  stroke
}

fn parse_stroke(text: Str) -> Stroke {
  var stroke = Stroke(), control: Vec? = none
  for word in text.words() {
    if word.strip_prefix("@") is some(rest) {
      stroke.append(ellipse(numbers(rest)))
    } else if word.strip_prefix("~") is some(rest) {
      control = parse_point(rest)
    } else {
      end = if word == "z" { stroke[0] } else { parse_point(word) }
      if control.take() is some(toward) {
        stroke.append(curve(stroke[stroke.size - 1], toward, end))
      }

      stroke.push(end)
    }
  }

  stroke
}

fn numbers(text: Str) -> List<F64> {
  text.split(',').map(number => number.to_float() else panic("a drawing has a bad number"))
}

fn parse_point(text: Str) -> Vec {
  [x, y] = numbers(text) else panic("a point needs two numbers")
  vec(x, y)
}

// Returns the points between the ends of a quadratic curve.
fn curve(from: Vec, toward: Vec, to: Vec) -> Stroke {
  steps = if (to - from).length() > 15 { 14 } else { 6 }
  List.filled_by(steps - 1, i => {
    t = F64(i + 1) / F64(steps)
    from * ((1 - t) * (1 - t)) + toward * (2 * t * (1 - t)) + to * (t * t)
  })
}

fn ellipse(values: [F64]) -> Stroke {
  (x_radius, y_radius) = (values[2], values[values.size - 1])
  steps = if max(x_radius, y_radius) > 4 { 48 } else { 16 }
  List.filled_by(steps + 1, i => {
    angle = tau * F64(i % steps) / F64(steps)
    vec(values[0] + x_radius * angle.cos(), values[1] + y_radius * angle.sin())
  })
}

test "strokes are split, closed and turned upright" {
  expect Frame.upright(vec(10, 10), 2).strokes("0,0 1,0 1,2 z | 3,3")
    == [[vec(10, 10), vec(12, 10), vec(12, 6), vec(10, 10)], [vec(16, 4)]]
}

test "a curve goes halfway toward its control point" {
  stroke = Frame { origin: vec(0, 0) }.stroke("0,0 ~2,4 4,0")
  expect stroke.size == 7 and stroke[3] == vec(2, 2) and stroke[6] == vec(4, 0)
}

test "an ellipse is closed, and has both of its radii" {
  stroke = Frame { origin: vec(0, 0) }.stroke("@1,1,3,2").map(at => at.exact())
  expect stroke.first() == stroke.last()
  expect stroke.has(Point { x: 400, y: 100 }) and stroke.has(Point { x: 100, y: 300 })
}
