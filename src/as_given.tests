// Rules 7 and 10: my name and my words keep the characters that I gave.
import ./hyphens { lines_of }
import ./order { Order }
import ./own_words { Slot }
import ./story { Story }

table Blank   | spelling: Str | is_no_break: Bool {
  ordinary    | " "           | false
  no_break    | "\u{a0}"      | true
  figure      | "\u{2007}"    | true
  narrow      | "\u{202f}"    | true
  thin        | "\u{2009}"    | false
  ideographic | "\u{3000}"    | false
}

table Word | spelling: Str {
  number   | "10"
  colon    | ":"
  short    | "Zoë"
  middling | "Mamie"
  long     | "anniversaire"
}

type Gap = List<Blank> where 1 <= it.size <= 2
type MoreWords = List<(Gap, Word)> where it.size <= 5

fn spelled(blanks: [Blank]) -> Text { blanks.map(blank => blank.spelling).join("") }

test "only a lone no-break space between words is kept, and no line breaks at it" (
  margin: List<Blank>,
  more: MoreWords,
  slot: Slot,
  is_in_font: Bool,
) {
  set_time_limit(120s)
  first: Text = if is_in_font { "Søren" } else { "Ada" }
  var given = spelled(margin) + first, kept = first, spaced = first
  for (gap, word) in more {
    given.add("{spelled(gap)}{word.spelling}")
    kept.add("{if gap is [blank] and blank.is_no_break { blank.spelling } else { " " }}")
    kept.add(word.spelling)
    spaced.add(" {word.spelling}")
  }

  given.add(spelled(margin))
  expect Story(given, 7) == Story { ..Story(spaced, 7), name: kept }

  for written in [some(lines_of(given)), slot.lines_for(given)] {
    lines = written else continue
    expect lines.map(line => line.words).join(" ") == kept
    expect lines.all(line => (line.kind == :font) == is_in_font)
  }
}

test "in chalk, a no-break space is an ordinary gap" {
  blank = each(Blank.all.filter(one => one.is_no_break))
  expect lines_of("Al{blank.spelling}Bo").map(line => line.strokes)
    == lines_of("Al Bo").map(line => line.strokes)
}

test "an accent that follows a no-break space isn't chalked over the letter before it" {
  expect lines_of("Ada\u{a0}\u{301}").all(line => line.kind == :font)
}

test "words that only fit if they're broken at a no-break space are refused" {
  slot = each(Slot.all)
  expect slot.lines_for("Congratulations everybody") is not none
  expect slot.lines_for("Congratulations\u{a0}everybody") is none
}

test "a note arranges the shelves whichever spaces it has" {
  story = Order { note: "Top\u{a0}shelf, out of the sun." }.fill(Story("Ada Finch", 10))
  expect story.shelving == :top_shelf
}
