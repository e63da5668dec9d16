// Rule 8: what the broker's note says of the shelves or my hat is true of the shop that I fold.
import ./customer { Hat }
import ./helpers/printout { Printout, on_floor, on_ticket, printed }
import ./order { Order }
import ./preview
import ./sheet
import ./story { Story }
import ./svg
import ./ticket
import ./walls
import ./wording { Name }

// Returns the labels on each shelf of a printed back wall, from the top shelf down.
fn shelves_on(printout: Printout) -> List<List<Text>> {
  List.filled_by(4, row => List.filled_by(3, column => {
    label = on_floor.moved(44 + 15 * F64(column), -42.2 + 12.8 * F64(row))
    printout.words_in(label.stroke("0,-1 15,-1 15,4 0,4"))
  }))
}

fn note_on(printout: Printout) -> Text {
  printout.words_in(on_ticket.stroke("92,42.6 122,42.6 122,74 92,74"))
}

test "when the note says the top shelf, that's where my place is" {
  printout = printed(Story("Ada Finch", 7))
  expect note_on(printout) == "Top shelf, out of the sun. Very small and quiet at noon."
  expect shelves_on(printout)[0].has("for No. 8858")
}

test "when the note says that my shadow shares with a bishop's, he's on my shelf" {
  (seed, place) = each((6, "for No. 4249"), (72, "for No. 6015"))
  printout = printed(Story("Ada Finch", seed))
  expect note_on(printout).starts_with("Shares a shelf with a bishop's.")
  expect shelves_on(printout).any(shelf => shelf.has(place) and shelf.has("the bishop"))
}

fn note_for(seed: Int) -> Text { note_on(printed(Story("Ada Finch", seed))) }

// The first three have curls or a bun, and the last a bowler.
test note_for {
  62 => "Kept near the window, by request. Waves at anyone in your scarf."
  71 => "Darned at the left heel, no charge. Waves at anyone in your scarf."
  72 => "Shares a shelf with a bishop's. Waves at anyone in your scarf."
  10 => "Sleeps under the cat. Waves at anyone in your hat."
}

test "a bishop who was already on my shelf stays where he was, and so does everyone else" {
  printout = printed(Story("Ada Finch", 18))
  expect note_on(printout) == "Shares a shelf with a bishop's. Followed me home once."
  expect shelves_on(printout) == [
    ["Mr Singh", "a juggler", "Old Tam"],
    ["the bishop", "for No. 1478", "Capt. Bell"],
    ["the mayor", "the midwife", "Widow Amis"],
    ["Miss Okoro", "the bride", "Dr Lindqvist"],
  ]
}

table worn_by(hat: Hat) -> Str {
  :bowler or :top_hat or :flat_cap or :sou_wester or :bobble_hat => "hat"
  :bun or :curls => "scarf"
}

// Returns the sentences of a note that aren't true of its shop. One about the shelves that this
// doesn't know counts as untrue, so that a new note has to be given a meaning here.
fn untruths(story: Story) -> List<Text> {
  wall = Printout(svg.placed(on_floor, walls.back(story)).xml())
  shelves = shelves_on(wall)
  labels = shelves.flatten()
  expect Set.of(labels).size == 12 and not labels.has("")
  expect labels.filter(label => label.starts_with("for No.")) == ["for No. {story.ticket_number}"]

  mine = shelves.first_where(shelf => shelf.has("for No. {story.ticket_number}"))
    else panic("no place is kept")
  story.note.split('.').map(sentence => "{sentence.trim()}").filter(sentence => {
    not match sentence {
      "Top shelf, out of the sun" => mine == shelves[0]
      "Shares a shelf with a bishop's" => mine.has("the bishop")
      else => if sentence.cut_text("in your ").1 is some(worn) {
        worn == worn_by(story.customer.hat)
      } else {
        not sentence.contains("shel") and not sentence.words().has("hat")
      }
    }
  })
}

test "the note is true of the shop, for a thousand seeds" {
  set_time_limit(120s)
  expect untruths(Story("Ada Finch", each(0..1000))) == []
}

// Returns the first of my shops, counting up from a seed, whose note has these words.
fn shop_with(words: Str, name: Name, start: Int) -> Story {
  var seed = start
  while not Story(name, seed).note.contains(words) { seed = seed +% 1 }
  Story(name, seed)
}

test "anyone's note about the shelves or their hat is true" (name: Name, start: Int) {
  set_time_limit(120s)
  for words in ["Top shelf", "bishop", "Waves at"] {
    expect untruths(shop_with(words, name, start)) == []
  }
}

test "the note is true of any hat that I choose" (name: Name, start: Int, hat: Hat) {
  set_time_limit(120s)
  expect untruths(Order { hat }.fill(shop_with("Waves at", name, start))) == []
}

test "my own note can bring the bishop to a shop that lacks him" {
  note = "Shares a shelf with a bishop's. Hums all night."
  shelves = shelves_on(printed(Order { note }.fill(Story("Ada Finch", 7))))
  expect not shelves_on(printed(Story("Ada Finch", 7))).flatten().has("the bishop")
  expect shelves.any(shelf => shelf.has("for No. 8858") and shelf.has("the bishop"))
  expect Set.of(shelves.flatten()).size == 12
}

test "my own note is true, if it begins as the broker's do about the shelves" (
  name: Name,
  seed: Int,
) {
  set_time_limit(120s)
  for note in ["Top shelf, out of the sun. Hums.", "Shares a shelf with a bishop's. Hums."] {
    expect untruths(Order { note }.fill(Story(name, seed))) == []
  }
}

test "the sheet and the preview have that same wall, and the same ticket" {
  story = Story("Ada Finch", each(6, 7, 71, 72))
  for picture in [sheet.draw(story), preview.draw(story)] {
    expect picture.contains(walls.back(story).xml()) and picture.contains(ticket.draw(story).xml())
  }
}
