// How a name is broken into lines on the ticket, and how large that lets it be.
import ./helpers/printout { Printout }
import ./helpers/writing { lines_of, size_of, spells, width_of }
import ./lettering
import ./sketch { Frame, vec }
import ./wording { Name }

fn written(name: Name) -> (List<Text>, Text) {
  lines = lines_of(name)
  (lines.map(line => line.words), size_of(lines[0]).to_fixed(2))
}

test written {
  "Mia Montgomery-Richardson"      => (["Mia Montgomery-", "Richardson"], "2.36")
  "Featherstonehaugh-Cholmondeley" => (["Featherstonehaugh-", "Cholmondeley"], "2.05")
  "Phoebe Waller-Bridge"           => (["Phoebe", "Waller-Bridge"], "2.94")
}

table Part  | spelling: Str       | starts_with_letter: Bool | ends_with_letter: Bool {
  short     | "Al"                | true                     | true
  accented  | "Émilié"            | true                     | true
  middling  | "Montgomery"        | true                     | true
  long      | "Featherstonehaugh" | true                     | true
  numbered  | "3rd"               | false                    | true
  shortened | "Esq."              | true                     | false
}

table Join | mark: Str {
  space    | " "
  hyphen   | "-"
  dash     | "--"
}

type MoreParts = List<(Join, Part)> where it.size <= 6

// A letter that the chalk alphabet lacks puts any line with this part in the viewer's font.
fn Part.text(self, is_in_font: Bool) -> Text {
  letters = @spelling.char_list().map(c => "{c}")
  if is_in_font { "{letters[0]}ł{letters[1..].join("")}" } else { letters.join("") }
}

// Returns every way to break a name into lines.
fn layouts(first: Part, more: MoreParts, is_in_font: Bool, at_hyphens: Bool) -> List<List<Text>> {
  var layouts: List<List<Text>> = [[first.text(is_in_font)]], previous = first
  for (join, part) in more {
    is_between_letters = previous.ends_with_letter and part.starts_with_letter
    may_break = join == :space or (at_hyphens and join == :hyphen and is_between_letters)
    layouts = layouts.flat_map(lines => {
      (done, last) = (lines[..lines.size - 1], lines[lines.size - 1])
      var ways: List<List<Text>> = [done + ["{last}{join.mark}{part.text(is_in_font)}"]]
      if may_break {
        ways.push(done + ["{last}{join.mark.trim()}", part.text(is_in_font)])
      }

      ways
    })

    previous = part
  }

  layouts
}

// The space is 23 mm by 10.4, and sizes go down from 3.4 mm in steps of 7%.
fn largest_size(layouts: [List<Text>]) -> F64 {
  var size: F64 = 3.4
  while not layouts.any(lines => {
    F64(lines.size) * 1.65 * size <= 10.4 and lines.all(line => width_of(line) * size <= 23)
  }) {
    size *= 0.93
  }

  size
}

test "a name is as large as any way of breaking it allows, and breaks at a hyphen only to gain" (
  first: Part,
  more: MoreParts,
  is_in_font: Bool,
) {
  set_time_limit(120s)
  at_spaces = layouts(first, more, is_in_font, false)
  anywhere = layouts(first, more, is_in_font, true)
  name = anywhere[0][0]
  lines = lines_of(name)
  words = lines.map(line => line.words)
  expect anywhere.has(words) and spells(words, name)
  expect lines.all(line => (line.kind == :font) == is_in_font)
  expect lines.all(line => (size_of(line) / largest_size(anywhere) - 1).abs() < 0.01)
  if largest_size(anywhere) == largest_size(at_spaces) {
    plain = lettering.paragraph(Frame.upright(vec(0, 0)), name, 3.4, 23, 10.4, :yellow)
    expect words == Printout(plain.xml()).marks.map(line => line.words)
  }
}

fn words_of(name: Name) -> List<Text> { lines_of(name).map(line => line.words) }

test words_of {
  "Достоевская-Преображенская"            => ["Достоевская-", "Преображенская"]
  "רוזנבלום-גולדשטיין"                    => ["רוזנבלום-", "גולדשטיין"]
  "चतुर्वेदी-श्रीवास्तव"                       => ["चतुर्वेदी-", "श्रीवास्तव"]
  "Featherstonehaugh-\u{301}Cholmondeley" => ["Featherstonehaugh-\u{301}Cholmondeley"]
  "Featherstonehaugh\u{2011}Cholmondeley" => ["Featherstonehaugh\u{2011}Cholmondeley"]
  "-Featherstonehaugh-"                   => ["-Featherstonehaugh-"]
  "-"                                     => ["-"]
}
