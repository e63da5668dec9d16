// The tests' own geometry of flat shapes.
import ../sketch { Frame, Stroke, Vec, vec }

pub fn box(frame: Frame, left: F64, top: F64, right: F64, bottom: F64) -> Stroke {
  [vec(left, top), vec(right, top), vec(right, bottom), vec(left, bottom)].map(
    at => frame.place(at)
  )
}

pub fn middle(points: [Vec]) -> Vec {
  vec(points.sum(at => at.x), points.sum(at => at.y)) / F64(points.size)
}

pub fn bounds(points: [Vec], margin: F64) -> (Vec, Vec) {
  var low = vec(F64.infinity(), F64.infinity()), high = low * -1
  for at in points {
    low = vec(min(low.x, at.x), min(low.y, at.y))
    high = vec(max(high.x, at.x), max(high.y, at.y))
  }

  (low - vec(margin, margin), high + vec(margin, margin))
}

pub fn is_inside(at: Vec, edge: [Vec]) -> Bool {
  var is_in = false
  for i, from in edge {
    to = edge[(i + 1) % edge.size]
    if (from.y < at.y) != (to.y < at.y) {
      if at.x < from.x + (to.x - from.x) * (at.y - from.y) / (to.y - from.y) { is_in = not is_in }
    }
  }

  is_in
}

pub fn distance_to_line(at: Vec, from: Vec, to: Vec) -> F64 {
  (line, offset) = (to - from, at - from)
  if from == to { return offset.length() }
  along = (offset.x * line.x + offset.y * line.y) / (line.x * line.x + line.y * line.y)
  (offset - line * along.clamp(0, 1)).length()
}
