// A place on the sheet for text that the giver may have chosen.
import markup
import ./chalk { Chalk }
import ./lettering
import ./passage { Layout, Passage }
import ./sketch { Frame }
import ./svg

// A slant or an ordinary accent may go this many millimeters outside its space.
pub const overhang: F64 = 0.6

// When a text is broken after hyphens, as well as at spaces.
pub type Hyphens = if_larger | if_needed

// This is all that differs between a name and the words of a note or a reason. A text is too long
// if it doesn't fit at the smallest size, so a name never is.
pub table Content | smallest: F64 | hyphens: Hyphens | is_chalk_fenced: Bool {
  any_name        | 0             | :if_larger       | true
  own_words       | 1.6           | :if_needed       | false
}

// Lengths are in millimeters, and `largest` is the size of a text that has room to spare.
pub data Space { content: Content, width: F64, height: F64, largest: F64 }

pub fn Space.holds(self, text: Str) -> Bool { @layout_for(text) is not none }

// Writes text that the space holds, centered on the frame's origin.
pub fn Space.write(self, id: Literal, frame: Frame, text: Str, color: Chalk) -> Html {
  layout = @layout_for(text) else panic("the text is too long for its space")
  lines = lettering.block(frame, layout, color, @content.smallest)

  // A font can pile accents up without limit, so any ink that strays is cut off. Chalk can't stray,
  // but taking a name's fence away would change every sheet.
  if layout.passage.medium == :chalk and not @content.is_chalk_fenced { return lines }
  fence = frame.scaled(@width / 2 + overhang, @height / 2 + overhang)
  svg.clipped(id, fence.strokes("-1,-1 1,-1 1,1 -1,1 z"), lines)
}

// Returns none if the text is too long.
fn Space.layout_for(self, text: Str) -> Layout? {
  at_spaces = @fitted(lettering.measure(text))
  is_settled = @content.hyphens == :if_needed and at_spaces is not none
  if is_settled or not text.has('-') { return at_spaces }

  at_hyphens = @fitted(lettering.measure(text, at_hyphens: true))
  if (at_hyphens?.size else 0) > (at_spaces?.size else 0) { at_hyphens } else { at_spaces }
}

// Returns a passage at the largest size that fits, or none if it doesn't fit at the smallest.
fn Space.fitted(self, take passage: Passage) -> Layout? {
  smallest = @content.smallest
  if smallest > 0 and not passage.fits(smallest, @width, @height) { return none }

  // The sizes that are tried may step past the smallest, which is known to fit.
  size = max(passage.fit(@largest, @width, @height), smallest)
  passage.laid_out(size, @width)
}
