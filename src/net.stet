// The panels of the shop and the counter: where they lie when flat, how they fold, and where each
// tab is glued. The shop's panels share the floor's coordinates.
//
// Card is reckoned to bend about the middle of its thickness, so that's where each panel is taken
// to be, and two that are glued together are one thickness apart. The creases allow for the
// thickest card. Thinner card leaves a little slack, which can't pinch the ticket.
import ./geometry { Point, Rect, mm }
import ./slide { floor, half_card, sleeve, sleeve_height, stop_width, thickest_card, thinnest_card }

const width = floor.right
const depth = floor.bottom
const height = 64 * mm
const tab = 7 * mm
const short_tab = 6 * mm  // This is for tabs that would come too near the edge of the paper.
const inset = 2 * mm      // This keeps a tab clear of the corner at each end of its edge.

const counter_width = 40 * mm
const counter_depth = 14 * mm
const counter_height = 20 * mm

pub type Piece = shop | counter

// A valley fold turns the printed side inward, and a mountain fold turns it outward. Both are right
// angles, so it takes two to go round the ticket, with a narrow spine between them.
pub type Fold = valley | mountain

// These are in the order of `Rect.corners`, so that each side ends at the corner with its number.
pub type Side = left | top | right | bottom

// `side` is the side of the panel that's attached to its parent. The crease is `setback` in from
// that side, so that the panel clears the edge of other card when it's folded.
pub data Hinge { parent: Panel, side: Side, fold: Fold, setback: Int = 0 }

// How far below the floor a tab is, once it's under the base.
const underside = sleeve_height + thickest_card

// Where the spines and the base end, as they lie flat.
const base_start = sleeve.bottom + sleeve_height
const base_end = base_start + sleeve.bottom - sleeve.top
const stop_start = sleeve.right + underside
const stop_end = stop_start + short_tab

// A panel comes after its parent.
pub table Panel   | piece: Piece | area: Rect {
  floor           | :shop        | floor
  back_wall       | :shop        | rect(0, -height, width, 0)
  left_wall       | :shop        | rect(-depth, -height, 0, 0)
  base_spine      | :shop        | rect(0, depth, width, base_start)
  base            | :shop        | rect(0, base_start, width, base_end)
  back_spine      | :shop        | rect(width, 0, stop_start, stop_width)
  back_stop       | :shop        | rect(stop_start, 0, stop_end, stop_width)
  front_spine     | :shop        | rect(width, depth - stop_width, stop_start, depth)
  front_stop      | :shop        | rect(stop_start, depth - stop_width, stop_end, depth)
  base_tab        | :shop        | rect(inset, base_end, width - inset, base_end + short_tab)
  wall_tab        | :shop        | rect(inset - depth, 0, -inset, underside + tab)
  counter_front   | :counter     | rect(0, -counter_height, counter_width, 0)
  counter_top     | :counter     | rect(0, -top_reach, counter_width, -counter_height)
  counter_end     | :counter     | rect(counter_width, -counter_height, end_reach, 0)
  counter_foot    | :counter     | rect(inset, 0, counter_width - inset, tab)
  counter_top_tab | :counter     | rect(inset, -top_reach - tab, counter_width - inset, -top_reach)
  counter_end_tab | :counter     | rect(end_reach, -12 * mm, end_reach + half_card + tab, -inset)
}

const top_reach = counter_height + counter_depth
const end_reach = counter_width + counter_depth

pub table hinge_of(panel: Panel) -> Hinge? {
  :floor or :counter_front    => none
  :back_wall                  => hinged(:floor, :bottom, :valley)
  :left_wall                  => hinged(:back_wall, :right, :valley, setback: half_card)
  :base_spine                 => hinged(:floor, :top, :mountain, setback: half_card)
  :base                       => hinged(:base_spine, :top, :mountain)
  :back_spine or :front_spine => hinged(:floor, :left, :mountain, setback: half_card)
  :back_stop                  => hinged(:back_spine, :left, :mountain)
  :front_stop                 => hinged(:front_spine, :left, :mountain)
  :base_tab                   => hinged(:base, :top, :mountain)
  :wall_tab                   => hinged(:left_wall, :top, :valley, setback: underside)
  :counter_top                => hinged(:counter_front, :bottom, :mountain)
  :counter_end                => hinged(:counter_front, :left, :mountain, setback: half_card)
  :counter_foot               => hinged(:counter_front, :top, :mountain)
  :counter_top_tab            => hinged(:counter_top, :bottom, :mountain)
  :counter_end_tab            => hinged(:counter_end, :left, :mountain, setback: half_card)
}

fn hinged(parent: Panel, side: Side, fold: Fold, setback: Int = 0) -> Hinge {
  Hinge { parent, side, fold, setback }
}

pub type Face = printed | blank

// The glued joints, by their letters on the sheet. `landing` is where the tab lies on its mate.
pub table Joint | tab: Panel       | glue: Face | mate: Panel | onto: Face | landing: Rect {
  a             | :back_stop       | :blank     | :base       | :printed   | under_floor(stop_tip, 0, width, stop_width)
  b             | :front_stop      | :blank     | :base       | :printed   | under_floor(stop_tip, depth - stop_width, width, depth)
  c             | :base_tab        | :blank     | :back_wall  | :blank     | rect(inset, sleeve_height - short_tab, width - inset, 0)
  d             | :wall_tab        | :printed   | :base       | :printed   | under_floor(0, inset - half_card, tab - half_card, depth - inset - half_card)
  e             | :counter_foot    | :printed   | :floor      | :printed   | rect(200, 700 + thinnest_card, 3800, 1400 + thickest_card)
  f             | :counter_top_tab | :printed   | :back_wall  | :printed   | rect(200, -2000 - thickest_card, 3800, -1300 - thinnest_card)
  g             | :counter_end_tab | :printed   | :back_wall  | :printed   | rect(3300 + half_card, -1200 - thickest_card, 4000 + half_card, -200 - thinnest_card)
}

const stop_tip = sleeve.right - short_tab

// Returns the part of the base that ends up under this part of the floor.
fn under_floor(left: Int, top: Int, right: Int, bottom: Int) -> Rect {
  back = base_start + sleeve.bottom
  rect(left, back - bottom, right, back - top)
}

fn rect(left: Int, top: Int, right: Int, bottom: Int) -> Rect { Rect { left, top, right, bottom } }

// A place in the finished model. x and y are the floor's, and z is the height above it.
pub data Place { x: Int, y: Int, z: Int }

// Turns a place about one hinge. `out` is its distance past the hinge, into the panel.
fn turned(out: Int, z: Int, fold: Fold) -> (Int, Int) {
  match fold {
    :valley => (-z, out)
    :mountain => (z, -out)
  }
}

// Returns the part of the panel that's past its crease.
pub fn Panel.flap(self) -> Rect {
  hinge = hinge_of(self) else return @area
  match hinge.side {
    :left => Rect { ..@area, left: @area.left + hinge.setback }
    :top => Rect { ..@area, top: @area.top + hinge.setback }
    :right => Rect { ..@area, right: @area.right - hinge.setback }
    :bottom => Rect { ..@area, bottom: @area.bottom - hinge.setback }
  }
}

fn folded_once(area: Rect, hinge: Hinge, at: Place) -> Place {
  past_hinge = match hinge.side {
    :left => at.x - area.left
    :top => at.y - area.top
    :right => area.right - at.x
    :bottom => area.bottom - at.y
  }

  (out, z) = turned(past_hinge, at.z, hinge.fold)
  match hinge.side {
    :left => Place { x: area.left + out, y: at.y, z }
    :top => Place { x: at.x, y: area.top + out, z }
    :right => Place { x: area.right - out, y: at.y, z }
    :bottom => Place { x: at.x, y: area.bottom - out, z }
  }
}

// Returns where a point of a flat panel ends up. `lift` is a distance out from its printed side.
pub fn Panel.folded(self, point: Point, lift: Int = 0, card: Int = thickest_card) -> Place {
  var panel = self, at = Place { x: point.x, y: point.y, z: lift }
  while hinge_of(panel) is some(hinge) {
    at = folded_once(panel.flap(), hinge, at)
    panel = hinge.parent
  }

  match @piece {
    :shop => at
    // It faces the front, with its tabs lying on the floor and against the wall.
    :counter => Place { x: at.x, y: card + counter_depth + at.z, z: card - at.y }
  }
}

// Returns the corners clockwise, from one end of the panel's hinged side round to the other.
fn Panel.corners_of(self, area: Rect) -> List<Point> {
  corners = area.corners()
  hinge = hinge_of(self) else return corners
  List.filled_by(4, i => corners[(Int(hinge.side) + i) % 4])
}

// Returns the corners of what the panel's crease turns, from one end of it round to the other. A
// tab tapers, so that its corners don't show.
pub fn Panel.outline(self) -> List<Point> {
  var outline = @corners_of(@flap())
  if Joint.all.any(joint => joint.tab == self) {
    x = (outline[2].x - outline[1].x).sign() * mm
    y = (outline[2].y - outline[1].y).sign() * mm
    outline[1] = outline[1].moved(x, y)
    outline[2] = outline[2].moved(-x, -y)
  }

  outline
}

// Returns the whole panel's edge, which takes in the card before its crease.
fn Panel.edge(self) -> List<Point> {
  corners = @corners_of(@area)
  [corners[0]] + @outline() + [corners[3]]
}

// Returns the line that the piece is cut along, which goes round all of its panels.
pub fn Piece.outline(self) -> List<Point> {
  var outline = List<Point>()
  for panel in Panel.all.filter(panel => panel.piece == self) {
    detour = panel.edge()
    after = if outline.is_empty() { 0 } else { edge_through(outline, detour[0], detour[5]) + 1 }
    outline = outline[..after] + detour + outline[after..]
    outline.dedup()
  }

  outline
}

fn edge_through(outline: [Point], first: Point, second: Point) -> Int {
  for i, from in outline {
    to = outline[(i + 1) % outline.size]
    edge = rect(min(from.x, to.x), min(from.y, to.y), max(from.x, to.x), max(from.y, to.y))
    if edge.has(first) and edge.has(second) { return i }
  }

  panic("a panel's hinge isn't on an edge of its piece")
}
