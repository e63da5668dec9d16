// The finished model, with the ticket pushed in and pulled out. It isn't a separate drawing: these
// are the sheet's own pictures, moved by the sheet's own folds.
import markup
import ./chalk
import ./customer { lying }
import ./directions
import ./geometry { Point, mm }
import ./holes
import ./lettering
import ./net { Panel, Piece, Place }
import ./pieces
import ./sketch { Frame, Stroke, Vec, vec }
import ./slide
import ./story { Story }
import ./svg
import ./ticket

const width = 360
const height = 170

// The view is from a little to the right of the front, and from above.
const turn: F64 = 0.42
const tilt: F64 = 0.74

// The panels that can be seen from there, the farthest first.
const in_view: List<Panel> = [
  :back_wall,
  :left_wall,
  :floor,
  :counter_front,
  :counter_end,
  :counter_top,
]

pub fn draw(story: Story) -> Text uses nothing {
  var parts = Piece.all.map(piece => {
    svg.group(piece.name, [pieces.draw(piece, story), directions.draw(piece)])
  })

  parts.push(svg.group("ticket", [
    svg.clipped("ticket-edge", [svg.closed(slide.ticket_outline())], ticket.draw(story)),
  ]))
  parts.push(svg.group("room", in_view.map(panel => face(panel, story)) + [standing(story)]))

  body: Html = """
    <defs>{parts}</defs>
    <rect width='{width}' height='{height}' fill='#d9d2c3'/>
    {scene(vec(46, 55), 0, "Ticket in")}{scene(vec(205, 55), slide.travel, "Ticket pulled")}
    """
  svg.document(width, height, "The Shadow Pawnshop, folded: {story.name}", body)
}

fn scene(corner: Vec, pull: Int, caption: Str) -> Html {
  slid = seen(point => Place { x: point.x + pull, y: point.y, z: 0 })
  marks = [
    svg.placed(slid, svg.reuse("ticket")),
    svg.reuse("room"),
    lettering.centered(Frame.upright(vec(24, 107)), caption, 4, :slate),
  ]

  svg.placed(Frame { origin: corner }, "{marks}")
}

fn face(panel: Panel, story: Story) -> Html {
  var edges: List<Stroke> = [svg.around(panel.area)]
  if panel == :floor {
    for hole in [holes.shadow_of(story.customer), holes.basket()] {
      edges.push(svg.closed(hole.edge))
    }
  }

  picture = svg.clipped(panel.name, edges, svg.reuse(panel.piece.name))
  crease = svg.line(edges[..1], chalk.Chalk.gray.color, 0.25, 0.7)
  svg.placed(seen(point => panel.folded(point)), "{picture}{crease}")
}

fn standing(story: Story) -> Html {
  edge = svg.closed(holes.shadow_of(story.customer).edge)
  svg.placed(seen(point => stood_up(point)), svg.clipped("standing", [edge], svg.reuse("shop")))
}

// Returns where a point of the customer goes when they're hinged upright at the heels.
fn stood_up(point: Point) -> Place {
  offset = Vec.of(point) - lying.origin
  above_heels = offset.x * lying.y_axis.x + offset.y * lying.y_axis.y
  below = (Vec.of(point) - lying.y_axis * above_heels).exact()
  Place { x: below.x, y: below.y, z: vec(above_heels, 0).exact().x }
}

// Returns the frame in which a flat picture is seen, given where its points are in the model.
fn seen(place_of: fn(Point) -> Place) -> Frame {
  step = 100  // A long step keeps the rounding of places from skewing the axes.
  origin = projected(place_of(Point { x: 0, y: 0 }))
  Frame {
    origin,
    x_axis: (projected(place_of(Point { x: step * mm, y: 0 })) - origin) / F64(step),
    y_axis: (projected(place_of(Point { x: 0, y: step * mm })) - origin) / F64(step),
  }
}

fn projected(place: Place) -> Vec {
  (x, y, z) = (F64(place.x), F64(place.y), F64(place.z))
  nearness = x * turn.sin() + y * turn.cos()
  vec(x * turn.cos() - y * turn.sin(), nearness * tilt.sin() - z * tilt.cos()) / F64(mm)
}

test "every panel in view is seen from its printed side" {
  panel = each(in_view)
  frame = seen(point => panel.folded(point))
  expect frame.x_axis.x * frame.y_axis.y > frame.x_axis.y * frame.y_axis.x
}

test "the customer's heels stay on the floor, and their head rises over them" {
  expect stood_up(lying.place(vec(13, 0)).exact()) == Place { x: 6700, y: 6260, z: 0 }
  expect stood_up(lying.place(vec(0, 39)).exact()) == Place { x: 5500, y: 5760, z: 3900 }
}
