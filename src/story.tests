import ./darkness
import ./ticket

test "all that the broker writes fits the ticket, so the giver may give it back" {
  for (lodging, _) in lodgings {
    for habit in habits(:bowler) + habits(:bun) {
      expect ticket.note_space.holds("{lodging} {habit}")
    }
  }

  expect Need.all.all(need => darkness.reason_space.holds(need.reason))
}
