// Finds and measures the giver's writing on a drawn ticket. The spaces are measured here afresh, so
// that a slip in the program's own measurements shows.
import unicode
import ../lettering
import ../order { Order, Refusal }
import ../sketch { Frame, Stroke, Vec, vec }
import ../story { Story }
import ../wording { Name }
import ./plane { bounds }
import ./printout { Mark, Printout, on_ticket, printed_ticket }

// The name's place on the ticket. Nothing else is in it.
pub const name_space = on_ticket.stroke("95,26.8 120,26.8 120,38.7 95,38.7")

// Returns the name's lines, from the top down.
pub fn lines_of(name: Name) -> List<Mark> { printed_ticket(Story(name, 7)).lines_in(name_space) }

// These are the spaces of the note and the reason, and the sizes of their largest writing.
pub table Slot | center: Vec      | width: F64 | height: F64 | largest: F64 {
  note         | vec(107.5, 58.2) | 22.5       | 30          | 2.8
  why          | vec(79, 56.6)    | 17         | 12          | 2
}

// Returns the edge of the space, in the ticket's own measurements.
pub fn Slot.edge(self, margin: F64) -> Stroke {
  Frame { origin: @center }.scaled(@width / 2 + margin, @height / 2 + margin)
    .stroke("-1,-1 1,-1 1,1 -1,1 z")
}

// Returns where the writing may be on the sheet. As with a name, a slanted letter or an accent may
// overhang by 0.6 mm.
pub fn Slot.reach(self) -> Stroke { @edge(0.61).map(at => on_ticket.place(at)) }

pub fn Slot.story(self, text: Text) -> Story {
  order = match self {
    :note => Order { note: text }
    :why => Order { why: text }
  }

  order.fill(Story("Ada Finch", 10))
}

pub fn Slot.lines(self, story: Story) -> List<Mark> { printed_ticket(story).lines_in(@reach()) }

// Returns none if the words are refused as too long.
pub fn Slot.lines_for(self, text: Text) -> List<Mark>? {
  @lines(@story(text) catch Refusal { fault: :too_long, .. } { return none })
}

// Returns the height of a capital. A chalk line's ink is compared with that of a large copy.
pub fn size_of(line: Mark) -> F64 {
  if line.kind == :font { return line.size }
  [large] = Printout(lettering.write(Frame { origin: vec(0, 0) }, line.words, 100).xml()).marks
    else panic("expected one line")
  (low, high) = bounds(line.points(), 0)
  (left, right) = bounds(large.points(), 0)
  100 * (high.y - low.y) / (right.x - left.x)  // The ticket lies on its side.
}

// Returns the width that one line takes up, at a size of 1.
pub fn width_of(line: Str) -> F64 { lettering.measure(line).lines(1, F64.infinity())[0].width }

// Whether the lines are the whole name, in order. Each break has to take the place of a space, or
// come after a hyphen that's between letters. An accent or a vowel sign is part of its letter.
pub fn spells(lines: [Text], name: Str) -> Bool {
  var rest = name
  for i, line in lines {
    rest = rest.strip_prefix(line) else return false
    if i == lines.size - 1 { break }
    if rest.strip_prefix(" ") is some(next) {
      rest = next
    } else {
      before = (line.strip_suffix("-") else return false).char_list()
        .last_where(c => not unicode.category(c).label.starts_with("M"))
      sides = [before, rest.char_list().first()]
      if not sides.all(side => side is some(c) and unicode.is_letter(c)) { return false }
    }
  }

  rest == ""
}
