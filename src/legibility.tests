// The other tests read the sheet's words from their labels. These check that a person can read them
// from the ink.
import ./glyphs
import ./helpers/plane { bounds }
import ./helpers/printout { Printout, printed }
import ./helpers/raster { Raster }
import ./lettering
import ./sketch { Frame, Stroke, vec }
import ./story { Story }

test "every line of writing stands out from what's behind it, and isn't painted over" {
  set_time_limit(120s)
  printout = printed(Story("Ada Finch", 7))
  blank = printout.without_words()
  for line in printout.marks.filter(mark => mark.words != "") {
    points = line.points()
    (written, behind) = (Raster(printout, points, 1), Raster(blank, points, 1))

    // The thinnest pen is about one dot wide, so it misses some of the dots along its way.
    visible = points.count(at => (written.dot_at(at) - behind.dot_at(at)).abs() > 50)
    expect visible * 2 > points.size
    (low, high) = bounds(points, 0)
    expect min(high.x - low.x, high.y - low.y) >= 0.8
  }
}

test "a short name is written at least 3 mm tall" {
  [name] = printed(Story("Ada", 7)).layer("pictures").filter(mark => mark.words == "Ada")
    else panic("expected the name once")
  (low, high) = bounds(name.points(), 0)
  expect high.x - low.x >= 3  // The ticket lies on its side.
}

const alphabet = "ABCDEFGHIJKLMNOPQRSTUVWXYZabcdefghijklmnopqrstuvwxyz0123456789.,:'-%!?&();\""

fn glyph(c: Char) -> List<Stroke> {
  Frame { origin: vec(0, 0) }.strokes(glyphs.strokes_for(c) else panic("not in the alphabet"))
}

test "the ink under a label is its letters, from left to right, with no two alike" {
  [line] = Printout(lettering.write(Frame { origin: vec(0, 0) }, alphabet, 7).xml()).marks
    else panic("expected one line")
  expect line.words == alphabet
  var next = 0, right = -F64.infinity()
  for c in alphabet.chars {
    expect alphabet.char_list().count(other => glyph(other) == glyph(c)) == 1
    drawn =
      line.strokes[next..next + glyph(c).size].flatten().map(at => vec(at.x - at.y / 10, at.y))
    plain = glyph(c).flatten()
    expect drawn.size == plain.size
    for i, at in drawn {
      expect ((at - drawn[0]) - (plain[i] - plain[0])).length() < 0.3
    }

    (low, high) = bounds(drawn, 0)
    expect low.x > right
    right = high.x
    next += glyph(c).size
  }

  expect next == line.strokes.size
}
