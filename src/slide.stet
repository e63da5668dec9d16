// The mechanism. The floor and the base fold into a flat sleeve, with the ticket inside. The left
// wall closes one end of it, and two stops narrow the other end to a mouth, which passes the
// ticket's tongue but not its shoulders.
//
// The origin is the floor's back left corner, and y runs toward the front. Points on the ticket are
// given as they lie when it's pushed in.
import ./geometry { Point, Rect, mm }

pub const floor = Rect { left: 0, top: 0, right: 92 * mm, bottom: 96 * mm }
pub const travel = 43 * mm
pub const stop_width = 6 * mm

// The range of card that the sheet is made for.
pub const thinnest_card = 18
pub const thickest_card = 25
pub const half_card = thickest_card.ceil_div(2)

// Card is reckoned to bend about the middle of its thickness, so this runs along the middle of the
// sleeve's four sides. Three of them stand just clear of the floor, and the fourth is tab C, which
// is behind the back wall.
pub const sleeve = Rect { ..floor.grown(half_card), top: floor.top - thickest_card }

// The gap above the ticket in the thickest card, so that it isn't gripped.
const headroom = 10

// This is from the middle of the floor, past the ticket, to the middle of the base.
pub const sleeve_height = 2 * thickest_card + headroom

// The gap on each side of the ticket, which lets it slide.
const clearance = 60

// How far the ticket may be from its true place, through that gap and a crooked cut or fold.
pub const slack = 2 * mm

pub const ticket_body = Rect {
  left: 0,
  top: clearance,
  right: floor.right - travel,
  bottom: floor.bottom - clearance,
}

pub const ticket_tongue = Rect {
  left: ticket_body.right,
  top: stop_width + clearance,
  right: floor.right + 30 * mm,
  bottom: floor.bottom - stop_width - clearance,
}

// The two holes in the floor. Each may have any shape that stays within its bounds.
pub table Opening | bounds: Rect {
  shadow          | Rect { left: 47 * mm, top: 9 * mm, right: 86 * mm, bottom: 61 * mm }
  basket          | Rect { left: 47 * mm, top: 66 * mm, right: 85 * mm, bottom: 87 * mm }
}

// The four pictures on the ticket, with the hole and the pull that each one is for.
pub table Patch | opening: Opening | pull: Int {
  darkness      | :shadow          | 0
  floorboards   | :shadow          | travel
  empty_basket  | :basket          | 0
  purchase      | :basket          | travel
}

// Returns the part of the ticket that this picture is painted on.
pub fn Patch.area(self) -> Rect { @opening.bounds.grown(slack).moved(-@pull, 0) }

// Returns the line that the ticket is cut along.
pub fn ticket_outline() -> List<Point> {
  body = ticket_body.corners()
  tongue = ticket_tongue.corners()
  [body[0], body[1]] + tongue + [body[2], body[3]]
}

spec fn is_within(area: Rect, x: Int, y: Int) -> Bool {
  area.left <= x <= area.right and area.top <= y <= area.bottom
}

spec fn is_on_ticket(x: Int, y: Int) -> Bool {
  is_within(ticket_body, x, y) or is_within(ticket_tongue, x, y)
}

// Whether this picture, and no other, is painted at a point of the ticket.
spec fn shows_only(patch: Patch, x: Int, y: Int) -> Bool {
  every other: Patch { is_within(other.area(), x, y) == (other == patch) }
}

// Whether a point is past a side of the sleeve, past its closed end, or out through a stop. Each of
// those takes half of the card's thickness from the room inside.
spec fn is_through_paper(x: Int, y: Int, card: Int) -> Bool {
  is_in_mouth = floor.top + stop_width < y < floor.bottom - stop_width
  2 * (x - sleeve.left) < card
    or 2 * (y - sleeve.top) <= card
    or 2 * (sleeve.bottom - y) <= card
    or (2 * (sleeve.right - x) < card and not is_in_mouth)
}

// There's ticket under every point of both holes, however far it's pulled, even if it's 2 mm out.
pub proof fn ticket_fills_the_holes(hole: Opening, at: Point, pull: Int, error: Point) {
  require hole.bounds.has(at), 0 <= pull <= travel
  require -200 <= error.x <= 200, -200 <= error.y <= 200
  claim is_on_ticket(at.x - pull + error.x, at.y + error.y)
}

// At each end of the travel, each hole shows just the right picture, if it's less than 2 mm out.
pub proof fn holes_show_the_right_pictures(at: Point, error: Point) {
  require -200 < error.x < 200, -200 < error.y < 200
  claim if Opening.shadow.bounds.has(at) {
    shows_only(:darkness, at.x + error.x, at.y + error.y)
      and shows_only(:floorboards, at.x - travel + error.x, at.y + error.y)
  }

  claim if Opening.basket.bounds.has(at) {
    shows_only(:empty_basket, at.x + error.x, at.y + error.y)
      and shows_only(:purchase, at.x - travel + error.x, at.y + error.y)
  }
}

// Nothing is in the ticket's way along its travel, with half a millimeter to spare on each side.
pub proof fn ticket_slides_freely(at: Point, pull: Int, drift: Int, card: Int) {
  require 0 <= pull <= travel, -50 <= drift <= 50, 18 <= card <= 25
  claim if is_on_ticket(at.x, at.y) { not is_through_paper(at.x + pull, at.y + drift, card) }
}

// The floor and the base leave more than the ticket's thickness between them.
pub proof fn ticket_is_not_pinched(card: Int) {
  require 18 <= card <= 25
  claim card < sleeve_height - card
}

// The sleeve's sides keep it from drifting as far as 0.8 mm.
pub proof fn ticket_stays_in_line(x: Int, card: Int) {
  require 18 <= card <= 25
  claim is_through_paper(x, ticket_body.top - 80, card)
  claim is_through_paper(x, ticket_body.bottom + 80, card)
}

// It can't go as far as 0.05 mm past either end: its heel meets the wall, and 4 mm of each shoulder
// meets a stop, even if it has drifted right over to one side.
pub proof fn ticket_stops_at_both_ends(pull: Int, along: Int, drift: Int, card: Int) {
  require 0 <= along <= 420, -80 <= drift <= 80, 18 <= card <= 25
  claim every y in [ticket_body.top + along, ticket_body.bottom - along] {
    is_on_ticket(ticket_body.left, y)
      and is_on_ticket(ticket_body.right, y)
      and (if pull <= -5 { is_through_paper(ticket_body.left + pull, y + drift, card) })
      and (if pull >= travel + 5 { is_through_paper(ticket_body.right + pull, y + drift, card) })
  }
}

// It's never lost inside the shop: a piece 25 mm by 80 always sticks out, to pull it by.
pub proof fn ticket_can_always_be_gripped(at: Point, pull: Int) {
  require 0 <= pull <= travel
  require floor.right <= at.x <= floor.right + 2500, 800 <= at.y <= 8800
  claim is_on_ticket(at.x - pull, at.y)
}

// Whether a point is past the floor's edge, or where a hole may be.
spec fn can_be_seen(x: Int, y: Int) -> Bool {
  not is_within(floor, x, y) or any hole: Opening { is_within(hole.bounds, x, y) }
}

// Nothing gives the purchase away before the pull, if the ticket is less than 2 mm out.
pub proof fn purchase_is_hidden_until_the_pull(at: Point, error: Point) {
  require -200 < error.x < 200, -200 < error.y < 200
  claim if Patch.purchase.area().has(at) { not can_be_seen(at.x + error.x, at.y + error.y) }
}

test "the ticket's outline goes around its body and its tongue" {
  expect ticket_outline().map(point => (point.x, point.y)) == [
    (0, 60),
    (4900, 60),
    (4900, 660),
    (12200, 660),
    (12200, 8940),
    (4900, 8940),
    (4900, 9540),
    (0, 9540),
  ]
}
