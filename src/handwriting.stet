// Measures and draws writing in the chalk alphabet.
import markup
import unicode
import ./chalk { Chalk }
import ./glyphs
import ./passage { Layout, Passage, Word }
import ./sketch { Frame, Stroke, vec }
import ./svg
import ./wording

// These are at the alphabet's own size.
const capital_height: F64 = 7
const letter_gap: F64 = 1.35
const word_gap: F64 = 2.4

const slant: F64 = 0.1

// A line of writing, at the alphabet's own size.
type Writing { strokes: List<Stroke>, width: F64 }

// Returns none if the alphabet lacks one of the characters.
fn handwritten(text: Str) -> Writing? {
  var strokes = List<Stroke>(), x: F64 = 0
  var accent_at: Frame? = none
  letters = unicode.nfd(text).char_list()
  for i, c in letters {
    if c == ' ' or wording.is_no_break_space(c) {
      x += word_gap
      accent_at = none
    } else if glyphs.accent_for(c) is some(accent) {
      strokes.append((try accent_at.take()).strokes(accent))
    } else {
      drawing = try glyphs.strokes_for(c)
      is_dotless =
        c == 'i' and letters.get(i + 1) is some(next) and glyphs.accent_for(next) is not none
      letter =
        Frame { origin: vec(x, 0) }.strokes(if is_dotless { drawing.cut('|').0 } else { drawing })
      right = letter.flat_map(stroke => stroke.map(at => at.x)).max() else panic("an empty letter")
      is_short = "acegimnopqrsuvwxyz".char_list().has(c)
      accent_at = Frame { origin: vec((x + right) / 2, if is_short { 5.6 } else { 8 }) }
      strokes.append(letter)
      x = right + letter_gap
    }
  }

  Writing { strokes, width: max(x - letter_gap, 0) }
}

// Returns none if the alphabet lacks one of the characters.
pub fn measure(words: [Word]) -> Passage? {
  var widths = List<F64>()
  for word in words {
    widths.push((try handwritten(word.text)).width / capital_height)
  }

  Passage {
    medium: :chalk,
    words,
    widths,
    gap: (letter_gap + word_gap) / capital_height,
    gap_after_hyphen: letter_gap / capital_height,
  }
}

// `start_of` says where a line begins, given its row and its width in millimeters.
pub fn draw(layout: Layout, color: Chalk, start_of: fn(Int, F64) -> Frame) -> Html {
  var marks = List<Html>()
  for row, line in layout.lines {
    marks.push(draw_line(start_of(row, line.width * layout.size), line.text, layout.size, color))
  }

  "{marks}"
}

fn draw_line(frame: Frame, text: Str, size: F64, color: Chalk) -> Html {
  writing = handwritten(text) else panic("the words were measured in this alphabet")
  scale = size / capital_height
  strokes = writing.strokes.map(stroke => stroke.map(at => {
    frame.place(vec(at.x + at.y * slant, at.y + 0.12 * (at.x * 0.9).sin()) * scale)
  }))

  "<g aria-label='{text}'>{svg.line(strokes, color.color, 0.04 + size * 0.1)}</g>\n"
}

test "common names are handwritten, and others can't be" {
  expect handwritten(each("Ada O'Neill-Smith 3rd", "Zoë Núñez", "Åsa Dvořák")) is not none
  expect handwritten(each("影子", "Тень", "Łucja", "\u{301}")) is none
}

test "a greeting is handwritten" {
  expect handwritten("Happy birthday, \"Gran\"! Seventy? (Love; Al & Zoë)") is not none
}

test "an accent takes the place of the dot on an i" { expect handwritten("í")?.strokes.size == 2 }

test "a line is as wide when it's written as its words were measured to be" {
  words = passage.words_of("Zoë-Ann van der Berg", at_hyphens: each(false, true))
  [line] =
    (measure(words) else panic("expected chalk")).lines(1, 99) else panic("expected one line")
  writing = handwritten(line.text) else panic("expected handwriting")
  expect (writing.width / capital_height - line.width).abs() < 0.001
}
