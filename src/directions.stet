// The directions for building the model, and the letters that match each tab to its place.
import markup
import ./chalk { Chalk }
import ./holes
import ./lettering { centered, write }
import ./net { Joint, Panel, Piece }
import ./sketch { Frame, Vec, vec }
import ./slide { thickest_card, thinnest_card }
import ./svg

const steps: List<Text> = [
  "Print at full size, on card 0.{thinnest_card} to 0.{thickest_card} mm thick: about 160 to 200 gsm. Score every blue line, and the two at the customer's heels. Where two run close together, crease both: they make room for the ticket.",
  "With a knife, cut the red lines round the customer and between the legs. Never cut the heels. Cut out the middle of the basket.",
  "Cut out the shop, the ticket and the counter. Ease the customer's head up from behind.",
  "Hold the ticket under the floor, face up, with the note sticking out between A and B. Fold this panel under it, without squeezing it.",
  "Wrap A and B round the edge, and glue their blank sides to this panel. Keep all glue off the ticket.",
  "Raise the back wall. Fold C up, and glue it to the back of that wall.",
  "Swing the left wall forward. Fold D under the shop, and glue it to this panel.",
  "Fold the counter with its tabs inward. Glue E to the floor, and F and G to the wall.",
  "Bend the customer a little past upright, and let go. When the glue is dry, pull the ticket.",
]

// Returns the directions that are printed on a piece. The finished model hides them all.
pub fn draw(piece: Piece) -> Html {
  var marks = Joint.all.filter(joint => joint.tab.piece == piece).map(joint => tab_label(joint))
  for joint in Joint.all {
    if joint.mate.piece == piece and joint.onto == :printed { marks.push(landing_mark(joint)) }
  }

  if piece == :shop {
    marks.push(how_to_build(Frame.upright(Vec.of(Panel.base.area.corners()[0]))))
    marks.push(centered(holes.basket_frame().moved(0, -1), "cut this out", 2.2, :slate))
  }

  "{marks}"
}

fn letter(joint: Joint) -> Text { joint.name.upper_ascii() }

fn tab_label(joint: Joint) -> Html {
  area = joint.tab.flap()
  at = Frame.upright(Vec.center_of(area)).moved(0, -1.2)
  has_room = area.right - area.left > 3000
  advice = if joint.glue == :printed { "glue this side" } else { "glue the other side" }
  where_to = if joint.onto == :blank { ", behind the back wall" } else { "" }
  text = if has_room { "{letter(joint)}: {advice}{where_to}" } else { letter(joint) }
  tint = svg.fill([svg.closed(joint.tab.outline())], Chalk.gray.color, 0.3)
  "{tint}{centered(at, text, 2.4, :slate)}"
}

fn landing_mark(joint: Joint) -> Html {
  at = Frame.upright(Vec.center_of(joint.landing)).moved(0, -1.2)
  tint = svg.fill([svg.around(joint.landing)], Chalk.gray.color, 0.3)
  "{tint}{centered(at, letter(joint), 2.4, if joint.mate == :base { :slate } else { :white })}"
}

// These go on the base, between the landing marks. The frame's origin is its top left corner.
fn how_to_build(at: Frame) -> Html {
  var marks: List<Html> = [centered(at.moved(47, -8), "How to build it", 3.2, :slate)], y: F64 = -14
  for i, step in steps {
    marks.push(write(at.moved(10, y), "{i + 1}.", 2, :slate))
    for line in lettering.wrap(step, 2, 74) {
      marks.push(write(at.moved(14, y), line, 2, :slate))
      y -= 3.3
    }

    y -= 1.5
  }

  "{marks}"
}

test "the steps name every tab" {
  words = steps.flat_map(step => step.words().map(word => word.trim_chars(",")))
  expect words.has(letter(each(Joint.all)))
}

test "each tab's letter is on the tab, and again where it lands if that side is printed" {
  joint = each(Joint.all)
  marks = Piece.all.map(piece => draw(piece).into_text()).join("")
  count = marks.count("aria-label='{letter(joint)}'") + marks.count("aria-label='{letter(joint)}:")
  expect count == if joint.onto == :printed { 2 } else { 1 }
}
