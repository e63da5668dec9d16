// Reads a finished SVG back as marks on paper, so that a test can judge what's really printed. It
// panics at anything that it doesn't know, since that might change how the marks look.
import ../sheet
import ../sketch { Frame, Stroke, Vec, vec }
import ../story { Story }
import ../svg
import ../ticket
import ./plane { is_inside, middle }

// Where the floor's and the ticket's own measurements start, as they lie on the sheet.
pub const on_floor = Frame { origin: vec(104, 72) }
pub const on_ticket = Frame { origin: vec(102.4, 82), x_axis: vec(0, 1), y_axis: vec(-1, 0) }

pub type Kind = fill | line | font

// Places and lengths are in millimeters on the page.
pub data Mark {
  kind: Kind = :line,
  strokes: List<Stroke> = [],  // For text in a font, this is its baseline.
  color: Text = "",
  width: F64 = 0,
  dashes: List<F64> = [],
  opacity: F64 = 1,
  words: Text = "",  // This is empty unless the mark is writing.
  size: F64 = 0,     // This is only known for text in a font, which is drawn at ten times its size.
  layer: Text = "",
  clips: List<List<Stroke>> = [],
}

// The marks are in the order that they're painted.
pub data Printout { marks: List<Mark> }

type Tag { name: Str, attributes: List<(Str, Str)>, text_after: Str }

// What a group passes on to the marks inside it.
type Group { frame: Frame, mark: Mark }

pub fn Printout.new(picture: Str) -> Printout {
  var marks = List<Mark>(), clip_paths = Map<Text, List<Stroke>>(), clip_id: Text? = none
  var groups: List<Group> = [Group { frame: Frame { origin: vec(0, 0) }, mark: Mark {} }]
  for source in picture.split_text("<")[1..] {
    tag = parse_tag(source)
    group = groups[groups.size - 1]
    match tag.name {
      "g" => groups.push(group.inner(tag, clip_paths))
      "/g" => _ = groups.pop()
      "clipPath" => clip_id = "url(#{tag.value("id")})"
      "path" => if clip_id.take() is some(id) {
        clip_paths[id] = group.strokes(tag.value("d"))
      } else {
        marks.push(group.path(tag))
      }
      "text" => marks.push(group.text(tag))
      "svg" | "/svg" | "style" | "/style" | "title" | "/title" | "/clipPath" | "/text" => {}
      else => panic("an unknown element")
    }
  }

  if groups.size != 1 { panic("a group isn't closed") }
  Printout { marks }
}

pub fn printed(story: Story) -> Printout { Printout(sheet.draw(story)) }

// This is quicker than the whole sheet. The ticket lies where it does there.
pub fn printed_ticket(story: Story) -> Printout {
  Printout(svg.placed(on_ticket, ticket.draw(story)).xml())
}

fn parse_tag(source: Str) -> Tag {
  (inside, some(text_after)) = source.cut('>') else panic("a tag isn't closed")
  (name, rest) = inside.cut(' ')
  parts = (rest else "").split_text("'")
  attributes =
    List.filled_by(parts.size / 2, i => (parts[2 * i].trim().trim_suffix("="), parts[2 * i + 1]))
  Tag { name, attributes, text_after }
}

fn Tag.value(self, name: Str) -> Str {
  (@attributes.first_where(pair => pair.0 == name) else panic("an attribute is missing")).1
}

fn number(text: Str) -> F64 { text.to_float() else panic("expected a number") }

fn unescaped(text: Str) -> Text {
  var plain: Text = text
  for (code, c) in [
    ("&lt;", "<"),
    ("&gt;", ">"),
    ("&quot;", "\""),
    ("&#39;", "'"),
    ("&amp;", "&"),
  ] {
    plain = plain.replace(code, c)
  }

  plain
}

fn Group.inner(self, tag: Tag, clip_paths: Map<Text, List<Stroke>>) -> Group {
  var frame = @frame, mark = @mark
  for (name, value) in tag.attributes {
    match name {
      "id" => mark.layer = value
      "aria-label" => mark.words = unescaped(value)
      "clip-path" => mark.clips.push(clip_paths.get(value) else panic("an unknown clip"))
      "transform" => {
        [a, b, c, d, x, y] = value.trim_prefix("matrix(")
            .trim_suffix(")")
            .words()
            .map(word => number(word))
          else panic("expected a matrix")
        frame = Frame {
          origin: @frame.place(vec(x, y)),
          x_axis: @frame.x_axis * a + @frame.y_axis * b,
          y_axis: @frame.x_axis * c + @frame.y_axis * d,
        }
      }
      else => panic("an unknown attribute of a group")
    }
  }

  Group { frame, mark }
}

fn Group.strokes(self, path_data: Str) -> List<Stroke> {
  path_data.split_text("M")[1..].map(stroke => stroke.words().map(point => {
    (x, some(y)) = point.cut(',') else panic("expected a point")
    @frame.place(vec(number(x), number(y)))
  }))
}

fn Group.path(self, tag: Tag) -> Mark {
  var mark = @mark
  scale = @frame.x_axis.length()
  for (name, value) in tag.attributes {
    match name {
      "d" => mark.strokes = @strokes(value)
      "fill" => mark = Mark { ..mark, kind: :fill, color: value }
      "stroke" => mark.color = value
      "stroke-width" => mark.width = number(value) * scale
      "stroke-dasharray" => if value != "none" {
        mark.dashes = value.words().map(word => number(word) * scale)
      }
      "opacity" => mark.opacity = number(value)
      else => panic("an unknown attribute of a path")
    }
  }

  mark
}

pub fn without_direction_codes(text: Str) -> List<Char> {
  text.char_list().filter(c => Int(c) is not 0x200e | 0x202a..=0x202e | 0x2066..=0x2069)
}

fn Group.text(self, tag: Tag) -> Mark {
  if tag.value("text-anchor") != "middle" { panic("an unknown anchor") }
  words = unescaped(tag.value("aria-label"))
  if without_direction_codes(unescaped(tag.text_after)) != without_direction_codes(words) {
    panic("a line isn't what its label says")
  }

  (middle, reach) = (number(tag.value("x")), number(tag.value("textLength")) / 2)
  baseline: Stroke = [@frame.place(vec(middle - reach, 0)), @frame.place(vec(middle + reach, 0))]
  Mark {
    ..@mark,
    kind: :font,
    strokes: [baseline],
    color: tag.value("fill"),
    words,
    size: @frame.y_axis.length() * 10,
  }
}

pub fn Printout.layer(self, id: Str) -> List<Mark> { @marks.filter(mark => mark.layer == id) }

// Two cuts go round the customer, and stop short of each other at the heels.
pub data Cuts { pieces: List<Stroke>, around: Stroke, between_legs: Stroke, basket: Stroke }

pub fn Printout.cuts(self) -> Cuts {
  [shop, counter, slider, around, between_legs, basket] =
    @layer("cuts")[0].strokes else panic("expected six cuts")
  Cuts { pieces: [shop, counter, slider], around, between_legs, basket }
}

pub fn Cuts.all(self) -> List<Stroke> { @pieces + [@around, @between_legs, @basket] }

// Returns the edge of the hole that the customer leaves.
pub fn Cuts.shadow(self) -> Stroke { @around + @between_legs.reversed() }

pub fn Printout.without_words(self) -> Printout {
  Printout { marks: @marks.filter(mark => mark.words == "") }
}

pub fn Mark.points(self) -> List<Vec> { @strokes.flat_map(stroke => stroke) }

pub fn Mark.is_writing_in(self, edge: [Vec]) -> Bool {
  @words != "" and @points().all(at => is_inside(at, edge))
}

// Returns the lines of writing that are wholly inside a shape.
pub fn Printout.lines_in(self, edge: [Vec]) -> List<Mark> {
  @marks.filter(mark => mark.is_writing_in(edge))
}

pub fn Printout.words_in(self, edge: [Vec]) -> Text {
  @lines_in(edge).map(line => line.words).join(" ")
}

test "a mark is read with its groups' moves, label, layer and clip" {
  printout = Printout("""
    <svg><g id='top'><g transform='matrix(0 2 -2 0 10 20)'>
    <clipPath id='c'><path d='M0,0 1,0 1,1' clip-rule='evenodd'/></clipPath>
    <g clip-path='url(#c)'><g aria-label='A &amp; B'>
    <path d='M1,0 1,3' stroke='#123456' stroke-width='0.5' stroke-dasharray='1 2' opacity='0.25'/>
    </g></g></g></g><path d='M0,0 1,1' fill='white'/></svg>
    """)
  expect printout.marks == [
    Mark {
      strokes: [[vec(10, 22), vec(4, 22)]],
      color: "#123456",
      width: 1,
      dashes: [2, 4],
      opacity: 0.25,
      words: "A & B",
      layer: "top",
      clips: [[[vec(10, 20), vec(10, 22), vec(8, 22)]]],
    },
    Mark { kind: :fill, strokes: [[vec(0, 0), vec(1, 1)]], color: "white" },
  ]
}
