// Rule 8: what the broker's note says of the shelves or my hat is true of the shop that I fold.
import ./printout { Printout, on_floor, on_ticket }
import ./sheet
import ./story { Story }

// Returns the labels on each shelf of a printed back wall, from the top shelf down.
fn shelves_on(printout: Printout) -> List<List<Text>> {
  List.filled_by(4, row => List.filled_by(3, column => {
    label = on_floor.moved(44 + 15 * F64(column), -42.2 + 12.8 * F64(row))
    printout.words_in(label.stroke("0,-1 15,-1 15,4 0,4"))
  }))
}

fn note_on(printout: Printout) -> Text {
  printout.words_in(on_ticket.stroke("92,42.6 122,42.6 122,74 92,74"))
}

fn printed(seed: Int) -> Printout { Printout(sheet.draw(Story("Ada Finch", seed))) }

test "when the note says the top shelf, that's where my place is" {
  printout = printed(7)
  expect note_on(printout) == "Top shelf, out of the sun. Very small and quiet at noon."
  expect shelves_on(printout)[0].has("for No. 8858")
}

test "when the note says that my shadow shares with a bishop's, he's on my shelf" {
  (seed, place) = each((6, "for No. 4249"), (72, "for No. 6015"))
  printout = printed(seed)
  expect note_on(printout).starts_with("Shares a shelf with a bishop's.")
  expect shelves_on(printout).any(shelf => shelf.has(place) and shelf.has("the bishop"))
}

fn note_for(seed: Int) -> Text { note_on(printed(seed)) }

// The first three have curls or a bun, and the last a bowler.
test note_for {
  62 => "Kept near the window, by request. Waves at anyone in your scarf."
  71 => "Darned at the left heel, no charge. Waves at anyone in your scarf."
  72 => "Shares a shelf with a bishop's. Waves at anyone in your scarf."
  10 => "Sleeps under the cat. Waves at anyone in your hat."
}

test "a bishop who was already on my shelf stays where he was, and so does everyone else" {
  printout = printed(18)
  expect note_on(printout) == "Shares a shelf with a bishop's. Followed me home once."
  expect shelves_on(printout) == [
    ["Mr Singh", "a juggler", "Old Tam"],
    ["the bishop", "for No. 1478", "Capt. Bell"],
    ["the mayor", "the midwife", "Widow Amis"],
    ["Miss Okoro", "the bride", "Dr Lindqvist"],
  ]
}
