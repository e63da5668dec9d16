// Puts writing on a picture, in chalk if it can and otherwise in the viewer's font. A size is the
// height of a capital letter, in millimeters.
import markup
import ./chalk { Chalk }
import ./font
import ./handwriting
import ./passage { Layout, Passage, line_spacing, words_of }
import ./sketch { Frame, vec }

// If any of the text is outside the chalk alphabet, it's all set in the font.
pub fn measure(text: Str, at_hyphens: Bool = false) -> Passage {
  words = words_of(text, at_hyphens)
  handwriting.measure(words) else font.measure(words)
}

// `start_of` says where a line begins, given its row and its width in millimeters. No font's
// capitals will be under `smallest` millimeters tall.
fn draw(layout: Layout, smallest: F64, color: Chalk, start_of: fn(Int, F64) -> Frame) -> Html {
  match layout.passage.medium {
    :chalk => handwriting.draw(layout, color, start_of)
    :font => font.draw(layout, smallest, color, start_of)
  }
}

fn one_line(text: Str, size: F64) -> Layout { measure(text).laid_out(size, F64.infinity()) }

// Writes one line, starting at the frame's origin.
pub fn write(frame: Frame, text: Str, size: F64, color: Chalk = :white) -> Html {
  draw(one_line(text, size), 0, color, (_, _) => frame)
}

// Writes one line, centered on the frame's origin.
pub fn centered(frame: Frame, text: Str, size: F64, color: Chalk = :white) -> Html {
  draw(one_line(text, size), 0, color, (_, width) => frame.moved(-width / 2, 0))
}

pub fn wrap(text: Str, size: F64, width: F64) -> List<Text> {
  measure(text).lines(size, width).map(line => line.text)
}

// Writes text in a space that's centered on the frame's origin, as small as it takes to fit.
pub fn paragraph(
  frame: Frame,
  text: Str,
  largest: F64,
  width: F64,
  height: F64,
  color: Chalk,
) -> Html {
  passage = measure(text)
  size = passage.fit(largest, width, height)
  block(frame, passage.laid_out(size, width), color)
}

// Writes lines one under another, centered on the frame's origin.
pub fn block(frame: Frame, layout: Layout, color: Chalk, smallest: F64 = 0) -> Html {
  draw(layout, smallest, color, (row, width) => {
    baseline = (F64(layout.lines.size) / 2 - F64(row)) * line_spacing - 1.25
    frame.moved(-width / 2, baseline * layout.size)
  })
}

test "what the chalk alphabet lacks is set in a font" {
  expect write(Frame.upright(vec(0, 0)), "<影>", 3).text().contains(">&lt;影&gt;</text>")
}

test "every line of a passage runs the way that its first letter does" {
  lines = paragraph(Frame.upright(vec(0, 0)), "שרה Sarah Cohen", 3, 12, 30, :white).into_text()
  expect lines.count("<text ") == 3 and lines.count("direction='rtl'") == 3
}

test "any text is fitted into its space, with no word lost" (text: Text) {
  passage = measure(text)
  size = passage.fit(3, 24, 12)
  lines = passage.lines(size, 24)
  expect F64(lines.size) * size * line_spacing <= 12
  expect lines.map(line => line.text).join(" ") == text.words().list().join(" ")
  for line in lines { expect line.width * size <= 24 }
}

test "short text keeps its size, and is broken between words" {
  expect measure("Kept by the stove.").fit(3, 24, 12) == 3
  expect wrap("Kept by the stove.", 3, 24) == ["Kept by the", "stove."]
}
