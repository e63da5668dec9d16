// How a name is broken into lines on the ticket, and how large that lets it be.
import ./lettering
import ./printout { Mark, Printout, is_inside, on_ticket }
import ./raster { bounds }
import ./sketch { Frame, vec }
import ./story { Name, Story }
import ./svg
import ./ticket

const name_space = on_ticket.stroke("95,26.8 120,26.8 120,38.7 95,38.7")

// Returns the name's lines, from the top down.
fn lines_of(name: Name) -> List<Mark> {
  Printout(svg.placed(on_ticket, ticket.draw(Story(name, 7))).xml()).marks
    .filter(mark => mark.words != "" and mark.points().all(at => is_inside(at, name_space)))
}

// Returns the height of a capital, by comparing the line's ink with that of a large copy.
fn size_of(line: Mark) -> F64 {
  [large] = Printout(lettering.write(Frame { origin: vec(0, 0) }, line.words, 100).xml()).marks
    else panic("expected one line")
  (low, high) = bounds(line.points(), 0)
  (left, right) = bounds(large.points(), 0)
  100 * (high.y - low.y) / (right.x - left.x)  // The ticket lies on its side.
}

fn written(name: Name) -> (List<Text>, Text) {
  lines = lines_of(name)
  (lines.map(line => line.words), size_of(lines[0]).to_fixed(2))
}

test written {
  "Mia Montgomery-Richardson"      => (["Mia Montgomery-", "Richardson"], "2.37")
  "Featherstonehaugh-Cholmondeley" => (["Featherstonehaugh-", "Cholmondeley"], "2.05")
  "Phoebe Waller-Bridge"           => (["Phoebe", "Waller-Bridge"], "2.94")
}
