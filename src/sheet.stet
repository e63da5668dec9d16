// The printable sheet: the three pieces side by side, with their cuts and folds.
import markup
import ./customer { Customer }
import ./directions
import ./holes
import ./lettering
import ./net { Fold, Panel, Piece, hinge_of }
import ./sketch { Frame, Stroke, vec }
import ./pieces
import ./slide
import ./space { Space }
import ./story { Story }
import ./svg
import ./ticket

// This is as wide as A4 and as tall as US Letter, so that it fits on either.
const page_width = 210
const page_height = 279

const cut_color = "#f0503c"
const fold_color = "#3fa9d8"

table place_of(piece: Piece) -> Frame {
  :shop    => Frame { origin: vec(104, 72) }
  :counter => Frame { origin: vec(9, 264) }
}

// The ticket lies on its side, under the left wall.
const ticket_place = Frame { origin: vec(102.4, 82), x_axis: vec(0, 1), y_axis: vec(-1, 0) }

table dashes_for(fold: Fold) -> Str {
  :valley   => "1.2 1.2"
  :mountain => "2.6 1 0.1 1"
}

pub fn draw(story: Story) -> Text uses nothing {
  customer = story.customer
  layers = [
    svg.group("pictures", pictures(story)),
    svg.group(
      "directions",
      Piece.all.map(piece => svg.placed(place_of(piece), directions.draw(piece))),
    ),
    svg.group("key", key(story)),
    svg.group("folds", Fold.all.map(fold => fold_line(creases(customer, fold), fold))),
    svg.group("cuts", [cut_line(cuts(customer))]),
  ]

  svg.document(page_width, page_height, "The Shadow Pawnshop: {story.name}", "{layers}")
}

fn pictures(story: Story) -> List<Html> {
  Piece.all.map(piece => svg.placed(place_of(piece), pieces.draw(piece, story)))
    + [svg.placed(ticket_place, ticket.draw(story))]
}

table meaning_of(fold: Fold) -> Str {
  :valley   => "fold toward you"
  :mountain => "fold away"
}

const caption_space = Space { content: :any_name, width: 88, height: 4, largest: 2.2 }

// This goes in the waste paper beside the counter.
fn key(story: Story) -> List<Html> {
  at = Frame.upright(vec(74, 230))
  var marks: List<Html> = [
    lettering.centered(Frame.upright(vec(54, 211)), "The Shadow Pawnshop", 4, :slate),
    lettering.centered(Frame.upright(vec(54, 215.6)), "Seed {story.seed}, for", 2.2, :slate),

    // The name is set apart from the seed, since it may run from right to left.
    caption_space.write("caption", Frame.upright(vec(54, 219)), story.name, :slate),
    cut_line(at.strokes("0,0 22,0")),
    lettering.write(at.moved(0, -3.6), "cut", 2, :slate),
  ]

  for row, fold in Fold.all {
    spot = at.moved(0, F64(row + 1) * -10)
    marks.push(fold_line(spot.strokes("0,0 22,0"), fold))
    marks.push(lettering.write(spot.moved(0, -3.6), meaning_of(fold), 2, :slate))
  }

  marks
}

fn cut_line(strokes: [Stroke]) -> Html { svg.line(strokes, cut_color, 0.18) }

fn fold_line(strokes: [Stroke], fold: Fold) -> Html {
  svg.line(strokes, fold_color, 0.28, dashes: dashes_for(fold))
}

fn cuts(customer: Customer) -> List<Stroke> {
  silhouette = customer.silhouette()
  in_floor = [
    svg.stroke_of(silhouette.around),
    svg.stroke_of(silhouette.between_legs),
    svg.closed(holes.basket().edge),
  ]

  Piece.all.map(piece => on_page(place_of(piece), svg.closed(piece.outline())))
    + [on_page(ticket_place, svg.closed(slide.ticket_outline()))]
    + in_floor.map(cut => on_page(place_of(:shop), cut))
}

fn creases(customer: Customer, fold: Fold) -> List<Stroke> {
  var creases = List<Stroke>()
  for panel in Panel.all {
    if hinge_of(panel) is some(hinge) and hinge.fold == fold {
      outline = panel.outline()
      creases.push(on_page(place_of(panel.piece), svg.stroke_of([outline[0], outline[3]])))
    }
  }

  if fold == :valley {
    for heel in customer.silhouette().heels() {
      creases.push(on_page(place_of(:shop), svg.stroke_of(heel)))
    }
  }

  creases
}

fn on_page(frame: Frame, stroke: Stroke) -> Stroke { stroke.map(at => frame.place(at)) }
