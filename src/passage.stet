// Breaks text into lines, and finds a size at which they fit. A size is the height of a capital
// letter, in millimeters. The widths of words, gaps and lines are all given at a size of 1.
import unicode

pub const line_spacing: F64 = 1.65

// What a line may break after: a whole word, or one barrel of a double-barreled word.
pub data Word { text: Text, follows_hyphen: Bool }

pub fn words_of(text: Str, at_hyphens: Bool) -> List<Word> {
  var words = List<Word>()
  for word in text.words() {
    barrels: List<Text> = if at_hyphens { barrels_of(word) } else { [word] }
    for i, barrel in barrels { words.push(Word { text: barrel, follows_hyphen: i > 0 }) }
  }

  words
}

fn Word.space_before(self) -> Str {
  if @follows_hyphen { "" } else { " " }
}

// Cuts a word after each hyphen that has a letter on both sides. An accent or a vowel sign counts
// as part of its letter.
fn barrels_of(word: Str) -> List<Text> {
  signs = unicode.graphemes(word).list()
  var barrels: List<Text> = [""]
  for i, sign in signs {
    barrels[barrels.size - 1].add(sign)
    if sign == "-" and is_letter(signs.get(i - 1)) and is_letter(signs.get(i + 1)) {
      barrels.push("")
    }
  }

  barrels
}

fn is_letter(sign: Str?) -> Bool {
  sign is some(text) and unicode.is_letter(text.char_list()[0])
}

pub type Medium = chalk | font

// Text that has been measured, a word at a time, in the medium that it will be written in.
pub data Passage {
  medium: Medium,
  words: List<Word>,
  widths: List<F64>,
  gap: F64,
  gap_after_hyphen: F64,
} where words.size == widths.size

// Returns the whole text, with one space wherever it had any.
pub fn Passage.text(self) -> Text {
  var text = ""
  for i, word in @words {
    if i > 0 { text.add(word.space_before()) }
    text.add(word.text)
  }

  text
}

pub data Line { text: Text, width: F64 }

// Breaks between words, so that a line is only too wide if one word is.
pub fn Passage.lines(self, size: F64, width: F64) -> List<Line> {
  var lines = List<Line>()
  for i, word in @words {
    gap = if word.follows_hyphen { @gap_after_hyphen } else { @gap }
    if edit lines.last() is some(last) and (last.width + gap + @widths[i]) * size <= width {
      last.text.add(word.space_before())
      last.text.add(word.text)
      last.width = last.width + gap + @widths[i]
    } else {
      lines.push(Line { text: word.text, width: @widths[i] })
    }
  }

  lines
}

pub fn Passage.fits(self, size: F64, width: F64, height: F64) -> Bool {
  lines = @lines(size, width)
  F64(lines.size) * size * line_spacing <= height and lines.all(line => line.width * size <= width)
}

// Returns a size at which the text fits a space.
pub fn Passage.fit(self, largest: F64, width: F64, height: F64) -> F64 {
  var size = largest
  while not @fits(size, width, height) { size *= 0.93 }
  size
}

// A passage that's ready to draw. `room` is the most millimeters that a line may take.
pub data Layout { passage: Passage, lines: List<Line>, size: F64, room: F64 }

pub fn Passage.laid_out(take self, size: F64, room: F64) -> Layout {
  lines = @lines(size, room)
  Layout { passage: self, lines, size, room }
}
