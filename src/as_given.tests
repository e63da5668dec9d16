// Rule 7: my name and my words keep the characters that I gave.
import unicode
import ./helpers/writing { Slot, lines_of }
import ./order { Order }
import ./story { Story }
import ./wording

table Blank   | spelling: Str | is_no_break: Bool {
  ordinary    | " "           | false
  no_break    | "\u{a0}"      | true
  figure      | "\u{2007}"    | true
  narrow      | "\u{202f}"    | true
  thin        | "\u{2009}"    | false
  ideographic | "\u{3000}"    | false
}

table Word | spelling: Str {
  number   | "10"
  colon    | ":"
  short    | "Zoë"
  middling | "Mamie"
  long     | "anniversaire"
}

type Gap = List<Blank> where 1 <= it.size <= 2
type MoreWords = List<(Gap, Word)> where it.size <= 5

fn spelled(blanks: [Blank]) -> Text { blanks.map(blank => blank.spelling).join("") }

test "only a lone no-break space between words is kept, and no line breaks at it" (
  margin: List<Blank>,
  more: MoreWords,
  slot: Slot,
  is_in_font: Bool,
) {
  set_time_limit(120s)
  first: Text = if is_in_font { "Søren" } else { "Ada" }
  var given = spelled(margin) + first, kept = first, spaced = first
  for (gap, word) in more {
    given.add("{spelled(gap)}{word.spelling}")
    kept.add("{if gap is [blank] and blank.is_no_break { blank.spelling } else { " " }}")
    kept.add(word.spelling)
    spaced.add(" {word.spelling}")
  }

  given.add(spelled(margin))
  expect Story(given, 7) == Story { ..Story(spaced, 7), name: kept }

  for written in [some(lines_of(given)), slot.lines_for(given)] {
    lines = written else continue
    expect lines.map(line => line.words).join(" ") == kept
    expect lines.all(line => (line.kind == :font) == is_in_font)
  }
}

test "in chalk, a no-break space is an ordinary gap" {
  blank = each(Blank.all.filter(one => one.is_no_break))
  expect lines_of("Al{blank.spelling}Bo").map(line => line.strokes)
    == lines_of("Al Bo").map(line => line.strokes)
}

test "an accent that follows a no-break space isn't chalked over the letter before it" {
  expect lines_of("Ada\u{a0}\u{301}").all(line => line.kind == :font)
}

test "words that only fit if they're broken at a no-break space are refused" {
  slot = each(Slot.all)
  expect slot.lines_for("Congratulations everybody") is not none
  expect slot.lines_for("Congratulations\u{a0}everybody") is none
}

test "a note arranges the shelves whichever spaces it has" {
  story = Order { note: "Top\u{a0}shelf, out of the sun." }.fill(Story("Ada Finch", 10))
  expect story.shelving == :top_shelf
}

// Unicode has two codes for each of these signs, such as the ohm and omega, and they're drawn
// alike.
const duplicates = "\u{374}\u{37e}\u{387}\u{1fbe}\u{1fef}\u{1ffd}\u{2126}\u{212a}\u{2329}\u{232a}"

test "every character is kept, unless it's a space, a duplicate sign or an encoding of accents" {
  set_time_limit(120s)
  for code in 0..0x110000 {
    c = Char.of(u32(code)) else continue
    has_accent =
      unicode.nfd("{c}").char_list().any(part => unicode.category(part).label.starts_with("M"))
    if not (c.is_space() or has_accent or duplicates.char_list().has(c)) {
      expect wording.tidied("{c}") == "{c}"
    }
  }
}

table Sign | given: Str         | kept: Str {
  kanji    | "\u{795e}"         | "\u{795e}"
  variant  | "\u{fa19}"         | "\u{fa19}"
  rare     | "\u{2f800}"        | "\u{2f800}"
  accented | "\u{fa10}\u{301}"  | "\u{fa10}\u{301}"
  whole    | "\u{1ec7}"         | "\u{1ec7}"
  in_parts | "e\u{302}\u{323}"  | "\u{1ec7}"
  voiced   | "\u{304b}\u{3099}" | "\u{304c}"
}

type Signs = List<Sign> where 1 <= it.size <= 6

test "a kanji is kept among accents, however those are encoded" (signs: Signs) {
  given = signs.map(sign => sign.given).join("")
  kept = signs.map(sign => sign.kept).join("")
  story = Order { note: given, why: given }.fill(Story(given, 7))
  expect story.name == kept and story.note == kept and story.reason == kept
  expect Story(given, 7) == Story { ..Story(unicode.nfc(given), 7), name: kept }
}
