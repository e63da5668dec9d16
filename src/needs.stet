// What people borrow the money for, and how each purchase looks in the basket.
import markup
import ./chalk { line, rub, shape }
import ./sketch { Frame }

// `pence` is the least that the broker lends for it.
pub table Need | purchase: Str          | pence: Int | reason: Str {
  boots        | "a child's boots"      | 54         | "School starts on Monday."
  fare         | "a fare home"          | 132        | "The letter said come soon."
  fiddle       | "a secondhand fiddle"  | 180        | "The tune would not leave."
  spectacles   | "mother's spectacles"  | 78         | "She pretends to read his letters."
  cake         | "a birthday cake"      | 24         | "You are only seven once."
  canary       | "a canary"             | 36         | "The flat is so quiet now."
  ring         | "a very thin ring"     | 240        | "Asking on Sunday."
  medicine     | "the doctor's bottle"  | 42         | "The cough is no better."
  telescope    | "a dented telescope"   | 150        | "The comet will not wait."
  teapot       | "a pot for two"        | 30         | "Someone said they might call."
  tulips       | "next spring's tulips" | 18         | "Means to be here in April."
  oranges      | "five oranges"         | 12         | "Visiting hour is at three."
}

// Each picture is about 28 mm by 13, centered on the frame's origin.
pub fn draw(at: Frame, need: Need) -> Html {
  marks: List<Html> = match need {
    :boots => [boot(at.moved(-11, -5)), boot(at.moved(1, -5.6))]
    :fare => fare(at)
    :fiddle => fiddle(at)
    :spectacles => spectacles(at)
    :cake => cake(at)
    :canary => canary(at)
    :ring => ring(at)
    :medicine => medicine(at)
    :telescope => telescope(at)
    :teapot => teapot(at)
    :tulips => [
      tulip(at.moved(-8, -0.6), :rose),
      tulip(at, :yellow),
      tulip(at.moved(8, -0.6), :violet),
    ]
    :oranges => [(-4.0, 2.6), (4.0, 2.6), (-8.0, -2.0), (8.0, -2.0), (0.0, -2.4)].map(
      ((x, y)) => orange(at.moved(x, y))
    )
  }

  "{marks}"
}

fn boot(at: Frame) -> Html {
  marks = [
    shape(at, "0,1 .2,10.4 5,10.8 5.2,5.4 ~10.6,5 10.4,1 z", :rose, 0.55),
    shape(at, "0,0 3,0 3.2,.6 4.4,0 10.6,0 10.6,1.1 0,1.1 z", :brown, 0.7),
    line(at, "3.4,9.4 5,8.4 3.4,7.6 5.1,6.6 3.6,5.6 5.6,5 | 8,4.4 ~7,3 7.6,1.3"),
    line(at, "5,9.8 ~7.8,12 7.4,9.8 z | 5,9.8 ~6.6,9 6.8,7.4"),
  ]

  "{marks}"
}

fn fare(at: Frame) -> List<Html> {
  [
    shape(at, "-13,-5.4 7,-4.8 6.8,6 -13.2,5.4 z", :green, 0.3),
    shape(
      at,
      "-10.6,-1.8 -10.6,3.4 -7,3.4 -7,1.4 -3.6,1.4 -4,3.4 -1.8,3.4 -2.2,1.4 -1,1.2 -1,-1.8 z",
      :white,
      0.6,
    ),
    shape(at, "@-8.6,-2.2,1.6 | @-5,-2.7,1.1 | @-2.2,-2.7,1.1", :white, 0.1),
    rub(at, "-9.8,1 -7.8,1 -7.8,2.7 -9.8,2.7", :slate),
    line(at, "1.2,-3 1.2,.6 3.3,3 5.4,.6 5.4,-3 z | 2.7,-3 2.7,-.8 3.9,-.8 3.9,-3", :yellow),
    shape(at, "@10.6,1.8,2.5", :yellow, 0.6),
    shape(at, "@11.4,-2.2,2.1", :orange, 0.6),
  ]
}

fn fiddle(at: Frame) -> List<Html> {
  half = "-14,0 ~-14,5 -9.6,4.8 ~-7.2,4.6 -6.8,3.2 ~-5,1.6 -3.4,3.2 ~2,5.4 2.2,0"
  body = at.stroke(half) + at.scaled(1, -1).stroke(half).reversed()
  [
    chalk.shade([body], :orange, 0.6),
    shape(at, "-3.4,.9 10.4,.6 10.4,-.6 -3.4,-.9 z | -13,.5 -9.6,1 -9.6,-1 -13,-.5 z", :brown, 0.1),
    shape(at, "@12,.2,1.5", :orange),
    line(at, "-8.6,2.9 ~-7.6,1.4 -5.4,1.7 | -8.6,-2.9 ~-7.6,-1.4 -5.4,-1.7", :soot),
    line(at, "-9.6,.6 10.4,.3 | -9.6,0 10.4,0 | -9.6,-.6 10.4,-.3", :white, 0.12),
    line(at, "-7,1.2 -7,-1.2 | 8.4,.7 8.4,2 | 9.6,-.7 9.6,-2 | @12,.2,.5"),
    line(at, "-6,6.6 13,-4.6 | -6,6.6 -6.2,5.8 12.4,-5.2", :peach, 0.25),
  ]
}

fn spectacles(at: Frame) -> List<Html> {
  [
    shape(at, "-9,-5.6 10,-5 9.4,6.4 -9.6,5.8 z", :white, 0.2),
    line(at, "-7,4.2 -1,4.4 | -7,2 7,2.4 | -7,-.2 7,.2 | -7,-2.4 4,-2 | 4,-4 8,-3.8", :gray),
    shape(at, "@-5,-.4,3.7 | @5,-.4,3.7", :blue, 0.4),
    line(at, "@-5,-.4,3.8 | @5,-.4,3.8 | -1.3,.4 ~0,2 1.3,.4", :yellow, 0.55),
    line(at, "-8.8,0 -13,4 ~-14.6,4.6 -14,2 | 8.8,0 13,4 ~14.6,4.6 14,2", :yellow, 0.45),
    line(at, "-7,0 ~-6.6,1.6 -5,1.8 | 3,0 ~3.4,1.6 5,1.8"),
  ]
}

fn cake(at: Frame) -> List<Html> {
  icing = "-9,1.6 9,1.6 9,-.6 ~7,-2.8 5.4,-.6 ~3.6,-3 1.8,-.6 ~0,-2.6 -1.8,-.6 ~-3.6,-3 -5.4,-.6 ~-7,-2.8 -9,-.6 z"
  [
    shape(at, "@0,-4.8,12,1.1", :blue),
    shape(at, "-8.6,-4.6 8.6,-4.6 8.6,1 -8.6,1 z", :rose, 0.6),
    shape(at, icing, :white, 0.8),
  ]
    + List.filled_by(7, i => {
      candle = at.moved(F64(i - 3) * 2.3, 1.8)
      flame: Html = rub(candle, "0,3 ~1.2,3.4 0,5.2 ~-1.2,3.4 z", :yellow)
      "{line(candle, "0,0 0,2.6", :blue, 0.6)}{flame}"
    })
}

fn canary(at: Frame) -> List<Html> {
  [
    line(at, "-12,-5 ~0,-4 10,-5.2 | -2,-2.4 -2,-4.5 | 0,-2.4 .2,-4.5", :brown, 0.45),
    shape(at, "4.6,4.6 6.8,3.8 4.6,3 z", :orange, 0.9),
    shape(
      at,
      "-11,-1.6 -5,.8 ~-2,3 -.4,3.6 ~.4,6.8 2.8,6.4 ~5,5.8 4.6,2.6 ~4.4,-3.2 -1.4,-2.6 ~-4,-2.2 -5.6,-1.2 -10,-3 z",
      :yellow,
      0.8,
    ),
    line(at, "1,1.6 ~0,-2 -5,-.2", :orange),
    rub(at, "@3,4.4,.4", :soot),
    line(at, "@9,1,.45 | 9.5,1 9.5,4.2 10.8,3.4 | @12.4,-.8,.45 | 12.9,-.8 12.9,2.4 14,1.6"),
  ]
}

fn ring(at: Frame) -> List<Html> {
  [
    shape(at, "-6.4,-1 -7.2,5 ~0,7.6 7.2,5 6.4,-1 z", :violet, 0.25),
    shape(at, "-7,-1 7,-1 6.4,-5.4 -6.4,-5.4 z", :violet, 0.6),
    line(at, "@0,.8,2.7", :yellow, 0.6),
    shape(at, "0,3.4 1.1,4.6 .6,5.3 -.6,5.3 -1.1,4.6 z", :white, 0.9),
    line(
      at,
      "2.2,4.6 3.6,5 | -2.2,4.6 -3.6,5 | 11,0 11,3 | 9.6,1.5 12.4,1.5 | -11,-2 -11,.4 | -12.2,-.8 -9.8,-.8",
    ),
  ]
}

fn medicine(at: Frame) -> List<Html> {
  [
    shape(at, "-12,-2.4 -12,5 1,5 ~3.6,5 4,2.6 7.4,2.6 7.4,0 4,0 ~3.6,-2.4 1,-2.4 z", :green, 0.5),
    shape(at, "7.4,.2 10,0 10,2.6 7.4,2.4 z", :brown, 0.8),
    shape(at, "-9,-1.4 -1,-1.4 -1,4 -9,4 z", :white, 0.85),
    line(at, "-5,-.4 -5,3 | -6.7,1.3 -3.3,1.3", :rose, 0.9),
    line(at, "-8,-4.8 7,-4", :white, 0.6),
    shape(at, "@9.6,-3.8,2.8,1.4", :white, 0.5),
  ]
}

fn telescope(at: Frame) -> List<Html> {
  [
    shape(at, "-13,-4.6 -6,-3.4 -6.4,-1.2 -13.4,-2.6 z", :yellow, 0.5),
    shape(at, "-6,-4 1,-2.7 .4,.7 -6.6,-.7 z", :yellow, 0.7),
    shape(at, "1,-3.3 9,-1.9 8.2,2.9 5,2.3 4.2,1.5 3.4,1.9 .2,1.3 z", :brown, 0.6),
    shape(at, "9,-2.3 10.6,-2 9.7,3.6 8.1,3.3 z", :yellow, 0.8),
    line(at, "-10,3.4 -2,5.4 | -9,5.2 -2,5.6 | @-1.2,5.6,.5 | 13,2 13,4 | 12,3 14,3 | @5,5.6,.1"),
  ]
}

fn teapot(at: Frame) -> List<Html> {
  cup = "0,-1.4 4.4,-1.4 ~4.2,-5 2.2,-5 ~.2,-5 z"
  [
    line(at, "-9.6,2 ~-14.6,3.4 -13.4,-.8 ~-12.6,-2.8 -10,-3", :blue, 0.7),
    shape(at, "-1,-3 ~2,-2 3.6,3 2.2,3 ~1,.2 -1,.2 z", :blue, 0.55),
    shape(
      at,
      "-8.6,-5 ~-12.6,1 -8,3.6 -3,3.6 ~1.6,1 -2.4,-5 z | -8,3.6 ~-5.5,6 -3,3.6 z | @-5.5,5.4,.6",
      :blue,
      0.55,
    ),
    line(
      at,
      "@-5.5,-.6,.5 | @-5.5,-.6,1.8 | 6.2,0 ~5,1.4 6.2,2.4 ~7.2,3.4 6.2,4.6 | 11.6,0 ~10.6,1.2 11.6,2.2",
    ),
    shape(at.moved(4, 0), cup, :white, 0.6),
    shape(at.moved(9.4, 0.4), cup, :rose, 0.6),
  ]
}

fn tulip(at: Frame, color: chalk.Chalk) -> Html {
  marks = [
    line(at, "0,-2 0,3 | 0,-1.4 ~-2.4,-.6 -2.8,2 | 0,-1.4 ~2.4,-.8 2.8,1.4", :green, 0.5),
    shape(at, "0,-1.6 ~3.8,-5.2 0,-5.2 ~-3.8,-5.2 z", :brown, 0.7),
    shape(at, "-1.9,6.6 -.8,5.4 0,6.8 .8,5.4 1.9,6.6 ~2.4,2.6 0,2.6 ~-2.4,2.6 z", color, 0.8),
  ]

  "{marks}"
}

fn orange(at: Frame) -> Html {
  leaf = "0,2.2 ~1,4.4 3.4,3.8 ~2.2,1.8 z"
  "{shape(at, "@0,0,3.5", :orange, 0.75)}{shape(at, leaf, :green, 0.7)}"
}

// Writes a sum in shillings and pence, at twelve pence to the shilling.
pub fn money(pence: Int) -> Text {
  if pence % 12 == 0 { "{pence / 12}s" } else { "{pence / 12}s {pence % 12}d" }
}

expect money(90) == "7s 6d"
expect money(24) == "2s"
