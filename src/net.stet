// The panels of the shop and the counter: where they lie when flat, how they fold, and where each
// tab is glued. The shop's panels share the floor's coordinates.
import ./geometry { Point, Rect, mm }
import ./slide { floor, stop_width }

const width = floor.right
const depth = floor.bottom
const height = 64 * mm
const tab = 7 * mm
const inset = 2 * mm  // This keeps a tab clear of the corner at each end of its edge.

const counter_width = 40 * mm
const counter_depth = 14 * mm
const counter_height = 20 * mm

pub type Piece = shop | counter

// A valley fold turns the printed side inward, and a mountain fold turns it outward. Both are right
// angles. A wrap is a mountain fold that goes all the way, until the paper lies flat again.
pub type Fold = valley | mountain | wrap

// These are in the order of `Rect.corners`, so that each side ends at the corner with its number.
pub type Side = left | top | right | bottom

// `side` is the side of the panel that's attached to its parent.
pub data Hinge { parent: Panel, side: Side, fold: Fold }

// A panel comes after its parent.
pub table Panel   | piece: Piece | area: Rect {
  floor           | :shop        | floor
  back_wall       | :shop        | rect(0, -height, width, 0)
  left_wall       | :shop        | rect(-depth, -height, 0, 0)
  base            | :shop        | rect(0, depth, width, 2 * depth)
  back_stop       | :shop        | rect(width, 0, width + tab, stop_width)
  front_stop      | :shop        | rect(width, depth - stop_width, width + tab, depth)
  base_tab        | :shop        | rect(inset, 2 * depth, width - inset, 2 * depth + tab)
  wall_tab        | :shop        | rect(inset - depth, 0, -inset, tab)
  counter_front   | :counter     | rect(0, -counter_height, counter_width, 0)
  counter_top     | :counter     | rect(0, -top_reach, counter_width, -counter_height)
  counter_end     | :counter     | rect(counter_width, -counter_height, end_reach, 0)
  counter_foot    | :counter     | rect(inset, 0, counter_width - inset, tab)
  counter_top_tab | :counter     | rect(inset, -top_reach - tab, counter_width - inset, -top_reach)
  counter_end_tab | :counter     | rect(end_reach, -12 * mm, end_reach + tab, -inset)
}

const top_reach = counter_height + counter_depth
const end_reach = counter_width + counter_depth

pub table hinge_of(panel: Panel) -> Hinge? {
  :floor or :counter_front  => none
  :back_wall                => Hinge { parent: :floor, side: :bottom, fold: :valley }
  :left_wall                => Hinge { parent: :back_wall, side: :right, fold: :valley }
  :base                     => Hinge { parent: :floor, side: :top, fold: :wrap }
  :back_stop or :front_stop => Hinge { parent: :floor, side: :left, fold: :wrap }
  :base_tab                 => Hinge { parent: :base, side: :top, fold: :mountain }
  :wall_tab                 => Hinge { parent: :left_wall, side: :top, fold: :valley }
  :counter_top              => Hinge { parent: :counter_front, side: :bottom, fold: :mountain }
  :counter_end              => Hinge { parent: :counter_front, side: :left, fold: :mountain }
  :counter_foot             => Hinge { parent: :counter_front, side: :top, fold: :mountain }
  :counter_top_tab          => Hinge { parent: :counter_top, side: :bottom, fold: :mountain }
  :counter_end_tab          => Hinge { parent: :counter_end, side: :left, fold: :mountain }
}

pub type Face = printed | blank

// The glued joints, by their letters on the sheet. `landing` is where the tab lies on its mate.
pub table Joint | tab: Panel       | glue: Face | mate: Panel | onto: Face | landing: Rect {
  a             | :back_stop       | :blank     | :base       | :printed   | rect(8500, 18600, 9200, 19200)
  b             | :front_stop      | :blank     | :base       | :printed   | rect(8500, 9600, 9200, 10200)
  c             | :base_tab        | :blank     | :back_wall  | :blank     | rect(200, -700, 9000, 0)
  d             | :wall_tab        | :printed   | :base       | :printed   | rect(0, 9800, 700, 19000)
  e             | :counter_foot    | :printed   | :floor      | :printed   | rect(200, 700, 3800, 1400)
  f             | :counter_top_tab | :printed   | :back_wall  | :printed   | rect(200, -2000, 3800, -1300)
  g             | :counter_end_tab | :printed   | :back_wall  | :printed   | rect(3300, -1200, 4000, -200)
}

fn rect(left: Int, top: Int, right: Int, bottom: Int) -> Rect { Rect { left, top, right, bottom } }

// A place in the finished model. x and y are the floor's, and z is the height above it.
pub data Place { x: Int, y: Int, z: Int }

// Turns a place about one hinge. `out` is its distance past the hinge, into the panel.
fn turned(out: Int, z: Int, fold: Fold) -> (Int, Int) {
  match fold {
    :valley => (-z, out)
    :mountain => (z, -out)
    :wrap => (-out, -z)
  }
}

fn folded_once(area: Rect, hinge: Hinge, at: Place) -> Place {
  past_hinge = match hinge.side {
    :left => at.x - area.left
    :top => at.y - area.top
    :right => area.right - at.x
    :bottom => area.bottom - at.y
  }

  (out, z) = turned(past_hinge, at.z, hinge.fold)
  match hinge.side {
    :left => Place { x: area.left + out, y: at.y, z }
    :top => Place { x: at.x, y: area.top + out, z }
    :right => Place { x: area.right - out, y: at.y, z }
    :bottom => Place { x: at.x, y: area.bottom - out, z }
  }
}

// Returns where a point of a flat panel ends up. `lift` is a distance out from its printed side.
pub fn Panel.folded(self, point: Point, lift: Int = 0) -> Place {
  var panel = self, at = Place { x: point.x, y: point.y, z: lift }
  while hinge_of(panel) is some(hinge) {
    at = folded_once(panel.area, hinge, at)
    panel = hinge.parent
  }

  match @piece {
    :shop => at
    :counter => Place { x: at.x, y: counter_depth + at.z, z: -at.y }  // It stands facing the front.
  }
}

// Returns the panel's corners clockwise, from one end of its hinge round to the other. A tab
// tapers, so that its corners don't show.
pub fn Panel.outline(self) -> List<Point> {
  corners = @area.corners()
  hinge = hinge_of(self) else return corners
  var outline = List.filled_by(4, i => corners[(Int(hinge.side) + i) % 4])
  if Joint.all.any(joint => joint.tab == self) {
    x = (outline[2].x - outline[1].x).sign() * mm
    y = (outline[2].y - outline[1].y).sign() * mm
    outline[1] = outline[1].moved(x, y)
    outline[2] = outline[2].moved(-x, -y)
  }

  outline
}

// Returns the line that the piece is cut along, which goes round all of its panels.
pub fn Piece.outline(self) -> List<Point> {
  var outline = List<Point>()
  for panel in Panel.all.filter(panel => panel.piece == self) {
    detour = panel.outline()
    after = if outline.is_empty() { 0 } else { edge_through(outline, detour[0], detour[3]) + 1 }
    outline = outline[..after] + detour + outline[after..]
    outline.dedup()
  }

  outline
}

fn edge_through(outline: [Point], first: Point, second: Point) -> Int {
  for i, from in outline {
    to = outline[(i + 1) % outline.size]
    edge = rect(min(from.x, to.x), min(from.y, to.y), max(from.x, to.x), max(from.y, to.y))
    if edge.has(first) and edge.has(second) { return i }
  }

  panic("a panel's hinge isn't on an edge of its piece")
}
