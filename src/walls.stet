// The two walls and the counter. Heights are measured up from the floor.
import markup
import random
import ./chalk { glow, line, rub, shape }
import ./customer { pick }
import ./lettering { centered, paragraph }
import ./shelves { shadow }
import ./sketch { Frame, vec }
import ./story { Story }
import ./svg

const notices: List<Text> = [
  "No reflections taken",
  "All shadows valued at noon",
  "Please do not step on the stock",
  "Echoes: try next door",
  "We do not lend on doubts",
]

// The counter hides the first 40 mm, up to a height of 20.
pub fn back(story: Story) -> Html {
  at = Frame.upright(vec(0, 0))
  var rng = random.stream(story.decor_seed, 1)
  marks = [
    wiped(at, edit rng),
    centered(at.moved(46, 56.6), "The Shadow Pawnshop", 4.4),
    line(at, "3,54.2 ~46,53.4 89,54.2", :yellow),
    three_balls(at.moved(7.4, 59.4)),
    three_balls(at.moved(84.6, 59.4)),
    shelves.draw(at.moved(43.5, 0.4), story.ticket_number, story.shelving, edit rng),
    shape(at, "23,39 40.6,39.4 40.4,50.4 22.8,50 z", :gray, 0.1),
    paragraph(at.moved(31.7, 44.7), pick(edit rng, notices), 1.9, 15.4, 10, :white),
    broker(at.moved(14, 20)),
    scales(at.moved(33, 20)),
  ]

  "{marks}"
}

// The dust that's left where the slate was wiped.
fn wiped(at: Frame, edit rng: random.Rng) -> Html {
  var marks = List<Html>()
  for _ in 0..26 {
    (x, y) = (5 + rng.float() * 56, 5 + rng.float() * 44)
    sweep = "{x},{y} ~{x + 10},{y + 4 + rng.float() * 8} {x + 14 + rng.float() * 12},{y + 8}"
    marks.push(svg.line(at.strokes(sweep), chalk.Chalk.white.color, 2 + rng.float() * 6, 0.02))
  }

  "{marks}"
}

fn three_balls(at: Frame) -> Html {
  shape(at, "@-2,1,1.4 | @2,1,1.4 | @0,-1.9,1.4", :yellow, 0.8)
}

fn broker(at: Frame) -> Html {
  marks = [
    glow(at.moved(0, 15), 14, :lamplight, 0.16),
    shape(at, "-10,0 ~-10.6,11.6 -3,13.4 3,13.4 ~10.6,11.6 10,0 z", :white, 0.45),
    shape(at, "-6,0 -6.2,12.2 -3,13.4 0,7 3,13.4 6.2,12.2 6,0 z", :violet, 0.35),
    line(at, "0,7 0,0 | @.9,5.4,.2 | @.9,3,.2 | 1,3 ~3,.6 4.8,3.4", :yellow),
    shape(at, "@-4.6,19,1.5,2.4 | @4.6,19,1.5,2.4", :white, 0.7),
    shape(at, "@0,18.6,4.3,5.4", :peach, 0.85),
    shape(at, "-4,17 ~-4.4,12 0,10 ~4.4,12 4,17 ~0,15 z", :white, 0.85),
    shape(at, "-4.4,21.2 ~0,23.6 4.4,21.2 5.8,20.6 ~0,21.4 -5.8,20.6 z", :green, 0.7),
    line(
      at,
      "@-1.7,18.6,1.3 | @1.7,18.6,1.3 | 0,18.4 ~1.2,16.2 -.2,16.5 | -1,14.8 ~0,14.1 1,14.8",
      :slate,
      0.22,
    ),
    rub(at, "@-1.4,18.6,.38 | @2,18.6,.38", :slate),
    shape(at, "@-6.6,1,2.2,1.1 | @6.6,1,2.2,1.1", :peach, 0.85),
  ]

  "{marks}"
}

// A shadow is weighed against a feather, and is the lighter.
fn scales(at: Frame) -> Html {
  marks = [
    line(at, "-2.4,.3 2.4,.3 | 0,.3 0,14 | -4.6,12 4.6,14 | @0,14.6,.5", :yellow, 0.4),
    line(at, "-7,5 -4.6,12 -2.2,5 | 2.2,7 4.6,14 7,7", :yellow, 0.15),
    shadow(at, "2.6,7 ~2.4,10.6 4.6,10 ~7.2,10.4 6.6,7 z"),
    shape(at, "-6.4,5.2 ~-6,8.4 -2.6,8.6 ~-3,5.6 z", :white, 0.7),
    shape(at, "-7.2,5 -2,5 ~-4.6,2.4 z | 2,7 7.2,7 ~4.6,4.4 z", :yellow, 0.6),
  ]

  "{marks}"
}

// This is drawn from the front of the shop to the back, where the counter hides the last 14 mm.
pub fn left(story: Story) -> Html {
  at = Frame.upright(vec(-96, 0))
  var rng = random.stream(story.decor_seed, 2)
  marks = [
    wiped(at, edit rng),
    line(at, "0,2.6 29,2.6 | 51,2.6 82,2.6 | 0,60.6 96,60.6", :gray),
    lamp(at.moved(14, 45)),
    washing_line(at.moved(2, 31), edit rng),
    door(at.moved(29, 0), edit rng),
    stove(at.moved(64, 0)),
    clock(at.moved(84, 46)),
  ]

  "{marks}"
}

fn lamp(at: Frame) -> Html {
  rays =
    "-7,3 -11,4.6 | 7,3 11,4.6 | -7,-1 -11.6,-2 | 7,-1 11.6,-2 | -5.6,-5 -9,-8.6 | 5.6,-5 9,-8.6"
  marks = [
    glow(at, 13.5, :yellow, 0.55),
    line(at, "0,15.6 0,8.6 | @0,8,.7 | {rays}", :yellow),
    shape(at, "-2.4,-4 ~-6,1 -2,4.6 2,4.6 ~6,1 2.4,-4 z", :lamplight, 0.95),
    rub(at, "0,-3.4 ~2.8,-1.6 0,2.8 ~-2.8,-1.6 z", :orange),
    shape(at, "-5.6,4.4 5.6,4.4 1.2,7.2 -1.2,7.2 z", :green, 0.6),
    shape(at, "-3,-4 3,-4 ~3.4,-7 0,-7.2 ~-3.4,-7 z", :brown, 0.7),
  ]

  "{marks}"
}

// Two shadows that came in wet hang by their heels.
fn washing_line(at: Frame, edit rng: random.Rng) -> Html {
  half = "0,-7 .9,0 ~5,.8 2.6,-1.6 2.7,-6.4 4,-6.2 3.3,-12 ~5.2,-14 5.9,-18.6 ~5.6,-20.6 4.4,-19 ~4,-15.8 2.8,-14.8 1,-15.4 ~3.6,-19.6 0,-20"
  var marks: List<Html> = [line(at, "0,.6 ~12,-1.2 25,.6", :gray)]
  for (x, length) in [(6.5, 1.1), (18.5, 0.7)] {
    spot = at.moved(x, -0.2).scaled(0.9, length + rng.float() * 0.15)
    edge = [spot.stroke(half) + spot.mirrored().stroke(half).reversed()]
    marks.push(svg.fill(edge, chalk.Chalk.soot.color))
    marks.push(chalk.trace_over(edge, :white, 0.18))
    marks.push(line(spot, "-1.9,1 -1.9,-1.2 | 1.9,1 1.9,-1.2", :orange, 0.6))
  }

  "{marks}"
}

fn door(at: Frame, edit rng: random.Rng) -> Html {
  var rain = ""
  for _ in 0..18 {
    (x, y) = (4.6 + rng.float() * 13.6, 29 + rng.float() * 19)
    rain.add("{x},{y} {x - 0.7},{y - 2} | ")
  }

  marks = [
    shape(at, "0,0 0,53 22,53 22,0 z", :brown, 0.14),
    shape(at, "3,26 19,26 19,49.6 3,49.6 z", :blue, 0.16),
    line(at, rain, :blue, 0.18),
    shape(at, "15,47.6 ~11,46.6 12.4,43.2 ~14,41 16.6,42.6 ~13,43.6 z", :lamplight, 0.9),
    line(at, "11,26 11,49.6 | 3,38 19,38 | 3,4 19,4 19,20 3,20 z", :brown, 0.45),
    shape(at, "@2.4,23,1 | 9.4,54.4 ~9.4,58.2 11,58.2 ~12.6,58.2 12.6,54.4 z", :yellow, 0.8),
    line(at, "11,58.2 11,60.6 | @11,53.9,.3", :yellow),
  ]

  "{marks}"
}

// Somebody's shadow sits warming its hands.
fn stove(at: Frame) -> Html {
  sitter = "17.4,.4 ~18.4,7 15.8,11 ~18,15.8 14.4,16.2 ~11.2,15.6 13.2,11.4 8.2,11.6 8.2,10.2 13,9 13,5.4 ~9.6,8.6 9,5.4 8.6,1.6 7,1.2 7,.4 z"
  marks = [
    glow(at.moved(2, 13), 13, :orange, 0.4),
    shape(at, "-2,21 -2,60.4 2,60.4 2,21 z", :gray, 0.2),
    line(at, "-2.4,33 2.4,33 | -2.4,46 2.4,46 | -4,4 -5.6,.3 | 4,4 5.6,.3", :gray, 0.6),
    shape(
      at,
      "-4.6,4 ~-9,12 -4.6,20 4.6,20 ~9,12 4.6,4 z | -6.6,20 6.6,20 6.6,21.6 -6.6,21.6 z",
      :gray,
      0.2,
    ),
    shape(at, "-3.4,7.6 -3.4,13 ~0,17 3.4,13 3.4,7.6 z", :orange, 0.8),
    rub(at, "-2.4,8 ~-2.8,10.6 -1.2,12 -.6,10.4 .6,13.6 ~3.2,10.6 2.4,8 z", :yellow),
    shadow(at, sitter),
  ]

  "{marks}"
}

// It's always about four o'clock.
fn clock(at: Frame) -> Html {
  marks = [
    shape(at, "-3,-5 -3,-16 0,-18 3,-16 3,-5 z | @0,0,6.6", :brown, 0.3),
    shape(at, "@0,0,5.2", :white, 0.8),
    line(at, "0,4 0,0 2.4,-1.4", :slate, 0.5),
    rub(at, "@4.3,0,.3 | @-4.3,0,.3 | @0,-4.3,.3", :slate),
    line(at, "0,-6.6 .6,-12.6 | @.7,-13.7,1", :yellow, 0.4),
  ]

  "{marks}"
}

// The counter's front is 40 mm by 20. Its top lies above that on the sheet, and its end to the
// right.
pub fn counter() -> Html {
  at = Frame.upright(vec(0, 0))
  marks = [
    shape(
      at,
      ".6,.6 39.4,.6 39.4,19.4 .6,19.4 z | 40.6,.6 53.4,.6 53.4,19.4 40.6,19.4 z",
      :brown,
      0.16,
    ),
    line(at, "3,3 37,3 37,17 3,17 z | 43,3 51,3 51,17 43,17 z", :brown),
    centered(at.moved(20, 11.2), "MONEY LENT", 3, :yellow),
    centered(at.moved(20, 6), "on shadows, any length", 2),
    shape(at, ".6,20.6 39.4,20.6 39.4,33.4 .6,33.4 z", :brown, 0.4),
    shape(at, "6,22.6 14,22 22,22.6 21.4,31.6 14,31 6.6,31.6 z", :white, 0.8),
    line(
      at,
      "14,22 14,31 | 8,29 12.6,29 | 8,27 12,27 | 8,25 12.6,25 | 15.6,29 20,29 | 15.6,27 18,27",
      :slate,
      0.2,
    ),
    shape(at, "@28,25,1.5 | @31.6,24,1.3 | @30.6,28,1.5", :yellow, 0.8),
    shadow(at, "@35.6,30,1.6"),
  ]

  "{marks}"
}
