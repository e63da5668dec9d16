// The ticket's dark patch, which has the customer's shadow and, beside it, the reason for the loan.
// Everything that keeps those two apart is measured here.
import markup
import ./chalk { Chalk }
import ./geometry { Point, Rect, mm }
import ./sketch { Frame, Vec, vec }
import ./slide { Patch }
import ./space { Space, overhang }
import ./svg

const reason_area = Rect { left: 7050, top: 5060, right: 8750, bottom: 6260 }

pub const reason_space = Space {
  content: :own_words,
  width: in_mm(reason_area.right - reason_area.left),
  height: in_mm(reason_area.bottom - reason_area.top),
  largest: 2,
}

// These are how far the shadow's border reaches past the hole. The soot covers the ticket's slack,
// and a rim of chalk goes round it.
const soot_reach = slide.slack
const chalk_reach = soot_reach + 30

// A hand stays this far from the reason, which leaves a little slate beyond the border.
const clearance = chalk_reach + 10

fn in_mm(length: Int) -> F64 { F64(length) / F64(mm) }

// Whether a hole that reached this point would bring its border too near the reason, whose lines
// may start before their space. The customer is always above that space or to its left.
pub fn is_near_reason(at: Vec) -> Bool {
  gap = Vec.of(reason_area.corners()[0]) - vec(overhang, 0) - at
  vec(max(gap.x, 0), max(gap.y, 0)).length() < in_mm(clearance)
}

// This comes out of the shop with the ticket, so it's chalked round to show whose shadow it is. The
// chalk keeps its distance from the hole, and the last coat of soot makes sure of that.
pub fn draw(hole: [Point], reason: Str) -> Html {
  edge = [svg.closed(hole)]
  marks = [
    svg.fill([svg.around(Patch.darkness.area())], Chalk.slate.color),
    reason_space.write("reason", Frame.upright(Vec.center_of(reason_area)), reason, :yellow),
    svg.line(edge, Chalk.white.color, 2 * in_mm(chalk_reach), 0.8),
    svg.line(edge, Chalk.soot.color, 2 * in_mm(soot_reach)),
    svg.fill(edge, Chalk.soot.color),
  ]

  "{marks}"
}
