// Rule 7, on the finished sheet: whatever name I give is on the ticket, and can't spoil the sheet.
import ./needs
import ./printout { Printout, on_ticket }
import ./sheet
import ./story { Name, Story }

// Returns what's written on the part of the ticket that sticks out when it's pushed in.
fn exposed_words(printout: Printout) -> Text {
  printout.words_in(on_ticket.stroke("92,6.6 122,6.6 122,89.4 92,89.4"))
}

fn words_for(name: Str, story: Story) -> Text {
  loan = "Lent {needs.money(story.pence_lent)}"
  "No. {story.ticket_number} the shadow of {name} {loan} {story.note} pull to pawn push to redeem"
}

test "the printed ticket's end has my name and my note, and nothing about the purchase" {
  name: Name = each(
    "Ada Finch",
    "Zoë O'Neill",
    "影 <b>&amp; \"]]>",
    "</text></g><g id='cuts'>",
    "Wolfeschlegelsteinhausenbergerdorff",
    "María del Rosario Cayetana Fitz-James Stuart y de Silva",
  )
  story = Story(name, name.size)
  expect exposed_words(Printout(sheet.draw(story))) == words_for(name, story)
}

test "any name is on the printed ticket" (name: Name, seed: Int) {
  set_time_limit(120s)
  story = Story(name, seed)
  expect exposed_words(Printout(sheet.draw(story))) == words_for(story.name, story)
}
