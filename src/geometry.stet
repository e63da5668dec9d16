// Exact geometry for whatever is cut, folded or glued. Lengths are in hundredths of a millimeter.
// On paper, x runs to the right and y runs down.

pub const mm = 100

pub data Point { x: Int, y: Int }

// A rectangle, including its edges.
pub data Rect { left: Int, top: Int, right: Int, bottom: Int }

pub fn Point.moved(self, x: Int, y: Int) -> Point { Point { x: @x + x, y: @y + y } }

pub fn Rect.has(self, point: Point) -> Bool {
  @left <= point.x <= @right and @top <= point.y <= @bottom
}

pub fn Rect.moved(self, x: Int, y: Int) -> Rect {
  Rect { left: @left + x, top: @top + y, right: @right + x, bottom: @bottom + y }
}

pub fn Rect.grown(self, by: Int) -> Rect {
  Rect { left: @left - by, top: @top - by, right: @right + by, bottom: @bottom + by }
}

// Returns the corners clockwise, starting at the top left.
pub fn Rect.corners(self) -> List<Point> {
  [
    Point { x: @left, y: @top },
    Point { x: @right, y: @top },
    Point { x: @right, y: @bottom },
    Point { x: @left, y: @bottom },
  ]
}
