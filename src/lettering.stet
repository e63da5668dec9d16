// Handwriting. A size is the height of a capital letter, in millimeters.
import markup
import unicode
import ./bidi
import ./bidi_class { Direction }
import ./chalk { Chalk }
import ./font
import ./glyphs
import ./sketch { Frame, Stroke, vec }
import ./svg
import ./wording

const capital_height: F64 = 7
const letter_gap: F64 = 1.35
const word_gap: F64 = 2.4
const slant: F64 = 0.1
const line_spacing: F64 = 1.65
const overhang: F64 = 0.6  // An ordinary accent may go this many millimeters outside its space.

// What's set aside in a font for a narrow character and for a space, at a size of 1.
const font_column: F64 = 0.75
const font_gap: F64 = 0.4

// A font's size is given in tenths of the writing's.
const usual_font_size: F64 = 13

// The capitals of the common sans-serif fonts are from this share of the font's size up to 0.73.
const shortest_capital: F64 = 0.68

// A line of writing, at the alphabet's own size.
type Writing { strokes: List<Stroke>, width: F64 }

// Returns none if the alphabet lacks one of the characters.
fn handwritten(text: Str) -> Writing? {
  var strokes = List<Stroke>(), x: F64 = 0
  var accent_at: Frame? = none
  letters = unicode.nfd(text).char_list()
  for i, c in letters {
    if c == ' ' or wording.is_no_break_space(c) {
      x += word_gap
      accent_at = none
    } else if glyphs.accent_for(c) is some(accent) {
      strokes.append((try accent_at.take()).strokes(accent))
    } else {
      drawing = try glyphs.strokes_for(c)
      is_dotless =
        c == 'i' and letters.get(i + 1) is some(next) and glyphs.accent_for(next) is not none
      letter =
        Frame { origin: vec(x, 0) }.strokes(if is_dotless { drawing.cut('|').0 } else { drawing })
      right = letter.flat_map(stroke => stroke.map(at => at.x)).max() else panic("an empty letter")
      is_short = "acegimnopqrsuvwxyz".char_list().has(c)
      accent_at = Frame { origin: vec((x + right) / 2, if is_short { 5.6 } else { 8 }) }
      strokes.append(letter)
      x = right + letter_gap
    }
  }

  Writing { strokes, width: max(x - letter_gap, 0) }
}

// A word, a part of one or a line, and its width at a size of 1.
type Run { text: Text, width: F64, follows_hyphen: Bool }

// Cuts a word after each hyphen that has a letter on both sides. An accent or a vowel sign counts
// as part of its letter.
fn barrels_of(word: Str) -> List<Text> {
  signs = unicode.graphemes(word).list()
  var barrels: List<Text> = [""]
  for i, sign in signs {
    barrels[barrels.size - 1].add(sign)
    if sign == "-" and is_letter(signs.get(i - 1)) and is_letter(signs.get(i + 1)) {
      barrels.push("")
    }
  }

  barrels
}

fn is_letter(sign: Str?) -> Bool {
  sign is some(text) and unicode.is_letter(text.char_list()[0])
}

// Text that has been measured, a word at a time. If any of it is outside the alphabet, it's all set
// in a font, and its size and breaks go by an estimate of its width.
type Passage {
  words: List<Run>,
  gap: F64,
  gap_after_hyphen: F64,
  is_handwritten: Bool,
  direction: Direction = :ltr,
  font_size: F64 = usual_font_size,
}

fn estimated_width(word: Str) -> F64 {
  gaps = word.char_list().count(wording.is_no_break_space)
  F64(max(unicode.display_width(word) - gaps, 1)) * font_column + F64(gaps) * font_gap
}

// With `at_hyphens`, each barrel of a double-barreled word is measured as a word of its own.
fn measure(text: Str, at_hyphens: Bool = false) -> Passage {
  var words = List<Run>()
  for word in text.words() {
    barrels: List<Text> = if at_hyphens { barrels_of(word) } else { [word] }
    for i, barrel in barrels {
      words.push(Run { text: barrel, width: 0, follows_hyphen: i > 0 })
    }
  }

  written = words.filter_map(word => {
    Run { ..word, width: (try handwritten(word.text)).width / capital_height }
  })

  if written.size == words.size {
    return Passage {
      words: written,
      gap: (letter_gap + word_gap) / capital_height,
      gap_after_hyphen: letter_gap / capital_height,
      is_handwritten: true,
    }
  }

  Passage {
    words: words.map(word => Run { ..word, width: estimated_width(word.text) }),
    gap: font_gap,
    gap_after_hyphen: 0,
    is_handwritten: false,
    direction: bidi.direction_of(text),
  }
}

// Breaks between words, so that a line is only too wide if one word is.
fn Passage.lines(self, size: F64, width: F64) -> List<Run> {
  var lines = List<Run>()
  for word in @words {
    (space, gap) = if word.follows_hyphen { ("", @gap_after_hyphen) } else { (" ", @gap) }
    if edit lines.last() is some(last) and (last.width + gap + word.width) * size <= width {
      last.text.add("{space}{word.text}")
      last.width = last.width + gap + word.width
    } else {
      lines.push(word)
    }
  }

  lines
}

fn Passage.fits(self, size: F64, width: F64, height: F64) -> Bool {
  lines = @lines(size, width)
  F64(lines.size) * size * line_spacing <= height and lines.all(line => line.width * size <= width)
}

// Returns a size at which the text fits a space.
fn Passage.fit(self, largest: F64, width: F64, height: F64) -> F64 {
  var size = largest
  while not @fits(size, width, height) { size *= 0.93 }
  size
}

// A line as it's drawn, with its width at a size of 1. `for_viewer` is its text, with any invisible
// codes that a font needs to keep it in order.
type Line { text: Text, for_viewer: Text, width: F64 }

// A line in a font has its own width if that's known, and is only squeezed if there's no room.
fn Passage.drawn_lines(self, size: F64, width: F64) -> List<Line> {
  runs = @lines(size, width)
  if @is_handwritten or runs.is_empty() {
    return runs.map(run => Line { text: run.text, for_viewer: run.text, width: run.width })
  }

  whole = @lines(size, F64.infinity())[0].text
  ordered = bidi.in_order(whole, runs.map(run => run.text))
  em = @font_size / 10
  List.filled_by(runs.size, i => {
    own_width = font.width_of(runs[i].text, font_column / em)
    Line {
      text: runs[i].text,
      for_viewer: ordered[i],
      width: own_width.map(ems => min(ems * em, width / size)) else runs[i].width,
    }
  })
}

fn Passage.write(self, frame: Frame, line: Line, size: F64, color: Chalk) -> Html {
  if not @is_handwritten { return @typeset(frame, line, size, color) }
  writing = handwritten(line.text) else panic("the words were measured in this alphabet")
  scale = size / capital_height
  strokes = writing.strokes.map(stroke => stroke.map(at => {
    frame.place(vec(at.x + at.y * slant, at.y + 0.12 * (at.x * 0.9).sin()) * scale)
  }))

  "<g aria-label='{line.text}'>{svg.line(strokes, color.color, 0.04 + size * 0.1)}</g>\n"
}

// The line is anchored by its middle, which is in the same place whichever way it runs.
fn Passage.typeset(self, frame: Frame, line: Line, size: F64, color: Chalk) -> Html {
  length = line.width * 10
  svg.placed(frame.scaled(size / 10, -size / 10), """
    <text aria-label='{line.text}' x='{(length / 2).to_fixed(2)}' text-anchor='middle' direction='{@direction.name}' font-family='sans-serif' font-size='{@font_size}' fill='{color.color}' textLength='{length.to_fixed(2)}' lengthAdjust='spacingAndGlyphs'>{line.for_viewer}</text>
    """)
}

// Writes one line, starting at the frame's origin.
pub fn write(frame: Frame, text: Str, size: F64, color: Chalk = :white) -> Html {
  passage = measure(text)
  "{passage.drawn_lines(size, F64.infinity()).map(line => passage.write(frame, line, size, color))}"
}

// Writes one line, centered on the frame's origin.
pub fn centered(frame: Frame, text: Str, size: F64, color: Chalk = :white) -> Html {
  passage = measure(text)
  marks = passage.drawn_lines(size, F64.infinity())
    .map(line => passage.write(frame.moved(-line.width * size / 2, 0), line, size, color))
  "{marks}"
}

pub fn wrap(text: Str, size: F64, width: F64) -> List<Text> {
  measure(text).lines(size, width).map(line => line.text)
}

// Writes text in a space that's centered on the frame's origin, as small as it takes to fit.
pub fn paragraph(
  frame: Frame,
  text: Str,
  largest: F64,
  width: F64,
  height: F64,
  color: Chalk,
) -> Html {
  passage = measure(text)
  passage.write_lines(frame, passage.fit(largest, width, height), width, color)
}

fn Passage.write_lines(self, frame: Frame, size: F64, width: F64, color: Chalk) -> Html {
  lines = @drawn_lines(size, width)
  var marks = List<Html>()
  for row, line in lines {
    baseline = (F64(lines.size) / 2 - F64(row)) * line_spacing - 1.25
    marks.push(@write(frame.moved(-line.width * size / 2, baseline * size), line, size, color))
  }

  "{marks}"
}

// Like `paragraph`, for a name that someone else chose. It's broken at hyphens too, if that makes
// it larger. A font can pile accents up without limit, so any ink that strays from the space is cut
// off.
pub fn fenced(
  id: Literal,
  frame: Frame,
  text: Str,
  largest: F64,
  width: F64,
  height: F64,
  color: Chalk,
) -> Html {
  var passage = measure(text), size = passage.fit(largest, width, height)
  if text.has('-') {
    hyphenated = measure(text, at_hyphens: true)
    hyphenated_size = hyphenated.fit(largest, width, height)
    if hyphenated_size > size {
      passage = hyphenated
      size = hyphenated_size
    }
  }

  svg.clipped(id, fence(frame, width, height), passage.write_lines(frame, size, width, color))
}

fn fence(frame: Frame, width: F64, height: F64) -> List<Stroke> {
  frame.scaled(width / 2 + overhang, height / 2 + overhang).strokes("-1,-1 1,-1 1,1 -1,1 z")
}

// A place for writing that has to stay large enough to read.
pub data Space { width: F64, height: F64, largest: F64, smallest: F64 }

// Returns none if the text is too long. It's only broken at hyphens if it can't fit otherwise.
fn Space.passage_for(self, text: Str) -> Passage? {
  for at_hyphens in [false, true] {
    passage = measure(text, at_hyphens)
    if passage.fits(@smallest, @width, @height) { return passage }
  }

  none
}

pub fn Space.holds(self, text: Str) -> Bool { @passage_for(text) is not none }

// Like `paragraph`, for text that someone else may have chosen. Only a font's ink can stray, so
// chalk has no fence.
pub fn Space.write(self, id: Literal, frame: Frame, text: Str, color: Chalk) -> Html {
  require @holds(text)

  var passage = @passage_for(text) else panic("the space holds it")

  // The sizes that are tried may step past the smallest, which is known to fit.
  size = max(passage.fit(@largest, @width, @height), @smallest)

  // A font's capitals are usually a little shorter than chalk's, but mustn't be under the smallest.
  passage.font_size = max(usual_font_size, (10 * @smallest / (size * shortest_capital)).ceil())

  lines = passage.write_lines(frame, size, @width, color)
  if passage.is_handwritten { lines } else { svg.clipped(id, fence(frame, @width, @height), lines) }
}

test "common names are handwritten, and others are set in a font" {
  expect handwritten(each("Ada O'Neill-Smith 3rd", "Zoë Núñez", "Åsa Dvořák")) is not none
  expect handwritten(each("影子", "Тень", "Łucja", "\u{301}")) is none
  expect write(Frame.upright(vec(0, 0)), "<影>", 3).text().contains(">&lt;影&gt;</text>")
}

test "a greeting is handwritten" {
  expect handwritten("Happy birthday, \"Gran\"! Seventy? (Love; Al & Zoë)") is not none
}

test "every line of a passage runs the way that its first letter does" {
  lines = paragraph(Frame.upright(vec(0, 0)), "שרה Sarah Cohen", 3, 12, 30, :white).into_text()
  expect lines.count("<text ") == 3 and lines.count("direction='rtl'") == 3
}

test "an accent takes the place of the dot on an i" { expect handwritten("í")?.strokes.size == 2 }

test "any text is fitted into its space, with no word lost" (text: Text) {
  passage = measure(text)
  size = passage.fit(3, 24, 12)
  lines = passage.lines(size, 24)
  expect F64(lines.size) * size * line_spacing <= 12
  expect lines.map(line => line.text).join(" ") == text.words().list().join(" ")
  for line in lines { expect line.width * size <= 24 }
}

test "a line is as wide when it's written as its words were measured to be" {
  passage = measure("Zoë-Ann van der Berg", at_hyphens: each(false, true))
  [line] = passage.lines(1, 99) else panic("expected one line")
  writing = handwritten(line.text) else panic("expected handwriting")
  expect (writing.width / capital_height - line.width).abs() < 0.001
}

test "short text keeps its size, and is broken between words" {
  expect measure("Kept by the stove.").fit(3, 24, 12) == 3
  expect wrap("Kept by the stove.", 3, 24) == ["Kept by the", "stove."]
}
