// Handwriting. A size is the height of a capital letter, in millimeters.
import markup
import unicode
import ./chalk { Chalk }
import ./glyphs
import ./sketch { Frame, Stroke, vec }
import ./svg

const capital_height: F64 = 7
const letter_gap: F64 = 1.35
const word_gap: F64 = 2.4
const slant: F64 = 0.1
const line_spacing: F64 = 1.65

// A line of writing, at the alphabet's own size.
type Writing { strokes: List<Stroke>, width: F64 }

// Returns none if the alphabet lacks one of the characters.
fn handwritten(text: Str) -> Writing? {
  var strokes = List<Stroke>(), x: F64 = 0
  var accent_at: Frame? = none
  letters = unicode.nfd(text).char_list()
  for i, c in letters {
    if c == ' ' {
      x += word_gap
    } else if glyphs.accent_for(c) is some(accent) {
      strokes.append((try accent_at.take()).strokes(accent))
    } else {
      drawing = try glyphs.strokes_for(c)
      is_dotless =
        c == 'i' and letters.get(i + 1) is some(next) and glyphs.accent_for(next) is not none
      letter =
        Frame { origin: vec(x, 0) }.strokes(if is_dotless { drawing.cut('|').0 } else { drawing })
      right = letter.flat_map(stroke => stroke.map(at => at.x)).max() else panic("an empty letter")
      is_short = "acegimnopqrsuvwxyz".char_list().has(c)
      accent_at = Frame { origin: vec((x + right) / 2, if is_short { 5.6 } else { 8 }) }
      strokes.append(letter)
      x = right + letter_gap
    }
  }

  Writing { strokes, width: max(x - letter_gap, 0) }
}

// Text in other scripts is set in a font, and is made to fit this estimate.
fn width_of(text: Str, size: F64) -> F64 {
  if handwritten(text) is some(writing) { return writing.width * size / capital_height }
  F64(max(unicode.display_width(text), 1)) * size * 0.75
}

// Writes one line, starting at the frame's origin.
pub fn write(frame: Frame, text: Str, size: F64, color: Chalk = :white) -> Html {
  writing = handwritten(text) else return typeset(frame, text, size, color)
  scale = size / capital_height
  strokes = writing.strokes.map(stroke => stroke.map(at => {
    frame.place(vec(at.x + at.y * slant, at.y + 0.12 * (at.x * 0.9).sin()) * scale)
  }))

  "<g aria-label='{text}'>{svg.line(strokes, color.color, 0.04 + size * 0.1)}</g>\n"
}

fn typeset(frame: Frame, text: Str, size: F64, color: Chalk) -> Html {
  width = width_of(text, 10).to_fixed(2)
  svg.placed(frame.scaled(size / 10, -size / 10), """
    <text aria-label='{text}' font-family='sans-serif' font-size='13' fill='{color.color}' textLength='{width}' lengthAdjust='spacingAndGlyphs'>{text}</text>
    """)
}

// Writes one line, centered on the frame's origin.
pub fn centered(frame: Frame, text: Str, size: F64, color: Chalk = :white) -> Html {
  write(frame.moved(-width_of(text, size) / 2, 0), text, size, color)
}

// Lines of text, and the size at which they fit.
type Block { lines: List<Text>, size: F64 }

fn Block.height(self) -> F64 { F64(@lines.size) * @size * line_spacing }

// Breaks text between words, so that a line is only too wide if one word is.
pub fn wrap(text: Str, size: F64, width: F64) -> List<Text> {
  var lines = List<Text>()
  for word in text.words() {
    if lines.last() is some(last) and width_of("{last} {word}", size) <= width {
      lines[lines.size - 1].add(" {word}")
    } else {
      lines.push(word)
    }
  }

  lines
}

fn fit(text: Str, largest: F64, width: F64, height: F64) -> Block {
  var size = largest
  loop {
    block = Block { lines: wrap(text, size, width), size }
    if block.height() <= height and block.lines.all(line => width_of(line, size) <= width) {
      return block
    }

    size *= 0.93
  }
}

// Writes text in a space that's centered on the frame's origin, as small as it takes to fit.
pub fn paragraph(
  frame: Frame,
  text: Str,
  largest: F64,
  width: F64,
  height: F64,
  color: Chalk,
) -> Html {
  block = fit(text, largest, width, height)
  var marks = List<Html>()
  for row, line in block.lines {
    baseline = block.height() / 2 - block.size * (1.25 + F64(row) * line_spacing)
    marks.push(centered(frame.moved(0, baseline), line, block.size, color))
  }

  "{marks}"
}

test "common names are handwritten, and others are set in a font" {
  expect handwritten(each("Ada O'Neill-Smith 3rd", "Zoë Núñez", "Åsa Dvořák")) is not none
  expect handwritten(each("影子", "Тень", "Łucja", "\u{301}")) is none
  expect write(Frame.upright(vec(0, 0)), "<影>", 3).text().contains(">&lt;影&gt;</text>")
}

test "an accent takes the place of the dot on an i" { expect handwritten("í")?.strokes.size == 2 }

test "any text is fitted into its space, with no word lost" (text: Text) {
  block = fit(text, 3, 24, 12)
  expect block.height() <= 12
  expect block.lines.join(" ") == text.words().list().join(" ")
  for line in block.lines { expect width_of(line, block.size) <= 24 }
}

test "short text keeps its size, and is broken between words" {
  block = fit("Kept by the stove.", 3, 24, 12)
  expect block.size == 3 and block.lines == ["Kept by the", "stove."]
}
