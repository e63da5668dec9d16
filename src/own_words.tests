// Rule 7, on the drawn ticket: my words are whole, in order, inside their space and at least 1.6
// mm tall, or I'm refused.
import ./chalk { Chalk }
import ./helpers/customers { customers_at }
import ./helpers/plane { distance_to_line, is_inside }
import ./helpers/printout { Mark, Printout, on_ticket, printed }
import ./helpers/writing { Slot, size_of, spells, width_of }
import ./holes
import ./order { Refusal }
import ./sketch { vec }
import ./story { Story }
import ./svg
import ./ticket
import ./wording { Name }

// Returns the lines that some words are written in, having checked them.
fn Slot.checked_lines(self, words: Text) -> List<Mark> {
  lines = @lines(@story(words))
  expect spells(lines.map(line => line.words), words)
  for line in lines {
    expect line.clips.all(clip => line.points().all(at => is_inside(at, clip[0])))
    if line.kind == :font {
      expect line.clips.any(clip => clip.flatten().all(at => is_inside(at, @reach())))
    }
  }

  lines
}

table Word | spelling: Str {
  short    | "Al"
  joining  | "&"
  greeting | "birthday!"
  aside    | "(Åsa's?)"
  quoted   | "\"jiggy\";"
  barreled | "much-loved"
  several  | "with love from all of us"
  long     | "Congratulations"
  longer   | "great-great-grandmother"
}

type Words = List<Word> where 1 <= it.size <= 30

// Whether any way of breaking between the pieces fits, at 1.6 mm. A piece keeps its last space.
fn Slot.has_room_for(self, pieces: [Text]) -> Bool {
  var fewest_lines: List<Int> = [0]
  for end in 1..=pieces.size {
    starts = List
      .filled_by(end, start => start)
      .filter(start => width_of(pieces[start..end].join("")) * 1.6 <= @width)
    fewest_lines.push(1 + (starts.map(start => fewest_lines[start]).min() else return false))
  }

  F64(fewest_lines[pieces.size]) * 1.6 * 1.65 <= @height
}

test "a greeting is written at least 1.6 mm tall, and only refused if it can't be" (
  slot: Slot,
  parts: Words,
  is_in_font: Bool,
) {
  set_time_limit(120s)
  words: List<Text> = parts.flat_map(part => part.spelling.words()
    .map(word => if is_in_font { "ø{word.replace("-", "-ø")}" } else { "{word}" }))
  text = words.join(" ")
  spaced: List<Text> = words.map(word => "{word} ")

  // Every hyphen in these words is between letters.
  barrels: List<Text> =
    spaced.flat_map(word => word.replace("-", "-|").split('|').map(barrel => "{barrel}"))
  if slot.has_room_for(barrels) {
    lines = slot.checked_lines(text)
    if slot.has_room_for(spaced) { expect lines.map(line => line.words).join(" ") == text }
    expect lines.all(line => (line.kind == :font) == is_in_font)

    // Ink is placed to 0.01 mm, so the longest line gives the best measure.
    longest = lines.max_by(line => line.words.size) else panic("no lines")
    expect 1.595 < size_of(longest) < slot.largest + 0.02

    // The ticket lies on its side, with its top to the right.
    expect lines.map(line => -line.points().sum(at => at.x) / F64(line.points().size)).is_sorted()
  } else {
    expect slot.story(text) fails Refusal { fault: :too_long, .. }
  }
}

test "any text that a name could be is written as a name is, or is too long" (
  slot: Slot,
  text: Name,
) {
  set_time_limit(120s)
  story = slot.story(text) catch Refusal { fault: :too_long, .. } { return }
  words = Story(text, 1).name
  expect slot.lines(story) == slot.checked_lines(words)
}

fn size_for(slot: Slot, words: Text) -> Text {
  _ = slot.story(words) catch Refusal { fault: :too_long, .. } { return "too long" }
  size_of(slot.checked_lines(words)[0]).to_fixed(2)
}

// Those at 1.60 don't fit at any of the usual sizes, which go down by 7% at a time.
test size_for {
  :note, "Happy birthday, Gran!"     => "2.80"
  :note, "ø".repeat(18)              => "1.60"
  :note, "ø".repeat(19)              => "too long"
  :why, "You are only seventy once." => "2.00"
  :why, "Emmmmmmmmmma"               => "1.60"
  :why, "Hmmmmmmmmmma"               => "too long"
}

fn breaks_for(slot: Slot, words: Text) -> List<Text>? {
  (try slot.lines_for(words)).map(line => line.words)
}

test breaks_for {
  :why, "For my great-grandmother."       => ["For my great-", "grandmother."]
  :why, "For my greatgreatgrandmother."   => none
  :why, "For my great-\u{a0}grandmother." => none
  :why, "For my much-loved Gran."         => ["For my", "much-loved", "Gran."]
}

test "a note in the viewer's font leaves the name and the reason in chalk" {
  marks = printed(Slot.note.story("  Tillykke,   Søren <3 ")).marks
  expect marks.filter(mark => mark.kind == :font).map(mark => mark.words).join(" ")
    == "Tillykke, Søren <3"
}

test "my words change nothing else on the sheet" {
  set_time_limit(120s)
  slot = each(Slot.all)
  words: Text = each(
    "Happy birthday!",
    "</text> </g> &amp;",
    "Al" + "\u{308}\u{30a}\u{316}".repeat(120),
    "מזל טוב\u{202e}",
  )
  usual = printed(Story("Ada Finch", 10)).marks
  marks = printed(slot.story(words)).marks
  expect marks.filter(mark => not mark.is_writing_in(slot.reach()))
    == usual.filter(mark => not mark.is_writing_in(slot.reach()))
}

// The shadow's chalk border reaches 2.3 mm past the hole, and the ticket may be 2 mm out of place.
test "neither space comes within 2.3 mm of a hole, for any customer, however far I pull" {
  set_time_limit(120s)
  slot = each(Slot.all)
  swept = slot.edge(0).map(at => if at.x > slot.center.x { at + vec(43, 0) } else { at })
  customers = customers_at(each(60..=100))
  for hole in customers.map(customer => holes.shadow_of(customer)) + [holes.basket()] {
    edge = svg.closed(hole.edge)
    for (corners, other) in [(edge, swept), (swept, edge)] {
      for at in corners {
        expect not is_inside(at, other)
        for i in 1..other.size { expect distance_to_line(at, other[i - 1], other[i]) > 2.3 }
      }
    }
  }
}

// This is in a jacket, since a stout skirt is nearer than that, and nearest on a grown-up.
test "no customer's hand comes within 2.3 mm of a letter that overhangs the start of its line" {
  set_time_limit(120s)
  [top, _, _, bottom, _] = Slot.why.edge(0).map(at => at - vec(0.6, 0)) else panic("not a box")
  for customer in customers_at(each(60..=100)).filter(one => one.outfit == :jacket) {
    edge = svg.closed(holes.shadow_of(customer).edge)
    for i in 1..edge.size {
      expect distance_to_line(edge[i], top, bottom) > 2.3
      expect distance_to_line(top, edge[i - 1], edge[i]) > 2.3
    }
  }
}

// A stout customer's skirt comes within 1.8 mm of the overhang at the space's top left corner.
test "only a pile of accents rises above the reason's space, and the shadow is painted over that" {
  tallest = Slot.why.checked_lines(List.filled(4, "Ĩmmmmmmmmmm").join(" "))
  top = on_ticket.place(Slot.why.edge(0)[0]).x
  expect tallest.size == 4 and tallest[0].points().all(at => at.x + tallest[0].width / 2 < top)

  piled = Slot.why.story("A" + "\u{30a}".repeat(40))
  marks = Printout(ticket.darkness_alone(piled).xml()).marks
  expect marks.any(mark => mark.kind == :font)
  expect marks.last() is some(last) and last.kind == :fill and last.color == Chalk.soot.color
}

test "the reason is under the floor until the pull, and then it's all outside" {
  expect Slot.why.edge(2.6).all(at => at.x < 92 and at.x + 43 > 92)
}
