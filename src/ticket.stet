// What's printed on the ticket, as it lies when it's pushed in.
import markup
import ./chalk { Chalk, line, rub, shape }
import ./darkness
import ./floor
import ./geometry
import ./holes
import ./lettering { centered, paragraph }
import ./needs
import ./sketch { Frame, Vec, vec }
import ./slide { Patch }
import ./space { Space }
import ./story { Story }
import ./svg

const name_space = Space { content: :any_name, width: 23, height: 10.4, largest: 3.4 }
pub const note_space = Space { content: :own_words, width: 22.5, height: 30, largest: 2.8 }

pub fn draw(story: Story) -> Html {
  edge = [svg.closed(slide.ticket_outline())]
  slate = [svg.line(edge, Chalk.slate.color, 1.2), svg.fill(edge, Chalk.slate.color)]

  // The patches come last, so that nothing can be drawn over what the holes show.
  "{slate}{stub(story)}{Patch.all.map(patch => paint(patch, story))}"
}

// Each picture is drawn as it's to be seen from above the floor, and is then moved back by its
// pull.
fn paint(patch: Patch, story: Story) -> Html {
  picture = match patch {
    :darkness => darkness.draw(holes.shadow_of(story.customer).edge, story.reason)
    :floorboards => floor.boards(story)
    :empty_basket => empty_basket(holes.basket_frame())
    :purchase => purchase(holes.basket_frame(), story)
  }

  grain: Html = match patch {
    :darkness => ""
    :floorboards => chalk.grain(slide.floor)
    :empty_basket | :purchase => chalk.grain(patch.opening.bounds)
  }

  moved = Frame { origin: Vec.of(geometry.Point { x: -patch.pull, y: 0 }) }
  svg.clipped(patch.name, [svg.around(patch.area())], svg.placed(moved, "{picture}{grain}"))
}

fn empty_basket(at: Frame) -> Html {
  rings = List.filled_by(7, i => "@0,0,{3 + F64(i) * 2.8},{1 + F64(i) * 1.75}").join(" | ")
  spokes = "-20,0 20,0 | 0,-11.5 0,11.5 | -14,-8 14,8 | -14,8 14,-8"
  marks = [
    svg.line(at.strokes(spokes), Chalk.brown.color, 0.3, 0.4),
    svg.line(at.strokes(rings), Chalk.brown.color, 0.9, 0.45, "2.2 1.5"),
    shape(at, "@6,-3,1.9", :white, 0.6),
    rub(at, "@5.4,-2.4,.3 | @6.6,-2.4,.3 | @5.4,-3.6,.3 | @6.6,-3.6,.3", :slate),
  ]

  "{marks}"
}

fn purchase(at: Frame, story: Story) -> Html {
  marks = [
    chalk.glow(at.scaled(1, 0.6), 21, :lamplight, 0.14),
    needs.draw(at.moved(0, 1.5), story.need),
    paragraph(at.moved(0, -6.5), story.need.purchase, 2, 25, 3.4, :white),
  ]

  "{marks}"
}

// The end that sticks out of the shop.
fn stub(story: Story) -> Html {
  at = Frame.upright(vec(107.5, 48))
  marks = [
    line(at, "-13,39 12.5,39 12.5,-39 -13,-39 z"),
    line(at, "-11,25 10.5,25 | -11,5.6 10.5,5.6 | -11,-26 10.5,-26", :gray, 0.2),
    line(at, "@-2.6,35.4,1 | @2.2,35.4,1 | @-.2,33.4,1", :yellow, 0.5),
    centered(at.moved(0, 27.2), "No. {story.ticket_number}", 3),
    centered(at.moved(0, 21.4), "the shadow of", 1.8, :gray),
    name_space.write("name", at.moved(0, 15.2), story.name, :yellow),
    centered(at.moved(0, 7.4), "Lent {needs.money(story.pence_lent)}", 1.9),
    note_space.write("note", at.moved(0, -10.2), story.note, :white),
    lettering.write(at.moved(-10.6, -31), "pull to pawn", 1.9, :rose),
    line(at, "6,-30.3 10.5,-30.3 | 9.2,-29.3 10.5,-30.3 9.2,-31.3", :rose),
    lettering.write(at.moved(-6.8, -36), "push to redeem", 1.9, :green),
    line(at, "-8,-35.3 -11.4,-35.3 | -10.1,-34.3 -11.4,-35.3 -10.1,-36.3", :green),
    chalk.grain(geometry.Rect { ..slide.ticket_tongue, left: slide.floor.right }),
  ]

  "{marks}"
}
