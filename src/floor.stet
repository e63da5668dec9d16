// The lamplit floor, with the basket and the customer lying in it.
import markup
import random
import ./chalk { Chalk, line, rub, shape }
import ./holes
import ./portrait
import ./sketch { Frame, Stroke, vec }
import ./slide
import ./story { Story }
import ./svg

pub fn draw(story: Story) -> Html {
  marks = [
    svg.clipped("boards", [svg.around(slide.floor)], boards(story)),
    basket(holes.basket_frame()),
    portrait.draw(story.customer, story.looks),
    cat(Frame.upright(vec(15, 36))),
  ]

  "{marks}"
}

// The boards run the same way as the ticket, so that their seams meet however far it's pulled.
pub fn boards(story: Story) -> Html {
  at = Frame { origin: vec(0, 0) }
  var rng = random.new(story.decor_seed)
  var seams = "", veins = ""
  for row in 0..12 {
    top = F64(row * 8)
    joint = F64(rng.between(6, 86))
    if row > 0 { seams.add("0,{top} 92,{top} | ") }
    seams.add("{joint},{top} {joint},{top + 8} | ")
    for x in [joint - 1.3, joint + 1.3] { seams.add("@{x},{top + 2},.1 | @{x},{top + 6},.1 | ") }
    for _ in 0..7 {
      (x, y) = (rng.float() * 90 - 8, top + 1.2 + rng.float() * 5.6)
      veins.add("{x},{y} ~{x + 8},{y + rng.float() * 2 - 1} {x + 10 + rng.float() * 12},{y} | ")
    }

    knot = "{rng.between(4, 88)},{top + 4}"
    veins.add("@{knot},1.5,.7 | @{knot},.5,.2 | ")
  }

  marks = [
    lamplight(edit rng),
    svg.line(at.strokes(veins), "#8a7654", 0.16, 0.55),
    chalk.trace_over(at.strokes(seams), :seam, 0.3),
  ]

  "{marks}"
}

// The pool is laid on with the side of the chalk, in ragged coats. It's at full strength all round
// the shadow, and thins toward the corners.
fn lamplight(edit rng: random.Rng) -> Html {
  center = vec(63, 44)
  var coats = List<Html>()
  for coat in 0..9 {
    radius = 62 - F64(coat) * 3
    var strokes = List<Stroke>()
    for row in -60..=60 {
      y = F64(row) * 1.1 + rng.float() * 0.6
      if y.abs() >= radius { continue }
      reach = (radius * radius - y * y).sqrt() * 0.88 + rng.float() * 7 - 3.5
      strokes.push([center + vec(-reach, y), center + vec(reach, y + rng.float() - 0.5)])
    }

    coats.push(svg.line(strokes, Chalk.lamplight.color, 1.2, 0.07 + F64(coat) * 0.06))
  }

  "{coats}{rub(Frame { origin: center }, "@0,0,29,36", :lamplight, 0.7)}"
}

// The basket is seen from above and in front, with its handle laid back on the rim.
fn basket(at: Frame) -> Html {
  rim = "0,11.8 ~20,11.8 20,0 ~20,-11.8 0,-11.8 ~-20,-11.8 -20,0 ~-20,11.8 z"
  var weave = ""
  for i in -6..=6 {
    x = F64(i) * 2.9
    drop = 11.6 - 6 * (x / 18).powi(4)
    weave.add("{x},{-drop} {x * 0.9},{-drop - 5.6} | ")
  }

  for depth in [13.6, 15.4] {
    weave.add("-19.4,-4 ~-17.6,{-depth} 0,{-depth} ~17.6,{-depth} 19.4,-4 | ")
  }

  marks = [
    shape(at, "-20,0 ~-19,-17.4 0,-17.4 ~19,-17.4 20,0 z", :brown, 0.4),
    line(at, weave, :yellow, 0.25),
    shape(
      at,
      "-20,2 ~-22,14.4 -8,14.6 8,14.6 ~22,14.4 20,2 18,4 ~19,13 8,13.2 -8,13.2 ~-19,13 -18,4 z",
      :brown,
    ),
    shape(at, rim, :brown, 0.7),
    svg.line(at.scaled(0.95, 0.925).strokes(rim), Chalk.yellow.color, 0.9, 0.8, "0.7 1.6"),
    svg.fill([svg.closed(holes.basket().edge)], "white"),
  ]

  "{marks}"
}

// The cat is seen from above, curled up in front of the stove.
fn cat(at: Frame) -> Html {
  marks = [
    shape(at, "@0,0,11,9", :rose, 0.15),
    line(at, "@0,0,9.6,7.7", :rose, 0.2),
    shape(at, "@-.6,.6,6.6,5", :orange, 0.55),
    line(at, "-4.6,4.4 -3.4,2.2 | -1.8,5.4 -1.4,2.8 | 1.2,5.2 .6,3 | -6.8,2 -4.8,.8", :slate, 0.5),
    line(at, "-6.8,-1 ~-6,-6.4 1,-5.8", :orange, 1.5),
    shape(
      at,
      "1,0 1,2.8 3,1.2 4.6,1.2 6.8,2.6 6.6,-.2 ~7.8,-4.2 3.8,-4.2 ~-.2,-4.2 z",
      :orange,
      0.85,
    ),
    line(at, "1.8,-1.2 ~2.5,-2 3.2,-1.2 | 4.4,-1.2 ~5.1,-2 5.8,-1.2 | @3.8,-2.6,.12", :slate, 0.24),
  ]

  "{marks}"
}
