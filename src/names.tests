// Rule 7, on the finished sheet: whatever name I give is on the ticket, and can't spoil the sheet.
import ./helpers/plane { is_inside }
import ./helpers/printout { Mark, Printout, on_ticket, printed }
import ./helpers/writing { name_space, spells }
import ./needs
import ./sketch { Frame, vec }
import ./story { Story }
import ./wording { Name }

// Returns what's written on the part of the ticket that sticks out when it's pushed in.
fn exposed_words(printout: Printout) -> Text {
  printout.words_in(on_ticket.stroke("92,6.6 122,6.6 122,89.4 92,89.4"))
}

// Returns what should be written there. The name's lines are checked here, since it may be broken
// in more than one way.
fn words_for(given_name: Str, story: Story, printout: Printout) -> Text {
  lines = printout.lines_in(name_space).map(line => line.words)
  expect spells(lines, given_name)
  name = lines.join(" ")
  loan = "Lent {needs.money(story.pence_lent)}"
  "No. {story.ticket_number} the shadow of {name} {loan} {story.note} pull to pawn push to redeem"
}

test "the printed ticket's end has my name and my note, and nothing about the purchase" {
  set_time_limit(120s)
  name: Name = each(
    "Ada Finch",
    "Zoë O'Neill",
    "Al & \"Bo\" (twins!?); &amp;",
    "影 <b>&",
    "影 <b>&amp; \"]]>",
    "</text></g><g id='cuts'>",
    "Wolfeschlegelsteinhausenbergerdorff",
    "María del Rosario Cayetana Fitz-James Stuart y de Silva",
    "Anne-Marie Cave-Browne-Cave - 3-D",
  )
  story = Story(name, each(name.size, 0, 1, 2, 3, 4, 5, 6, 7))
  printout = printed(story)
  expect exposed_words(printout) == words_for(name, story, printout)

  // A line that strayed over the end's edge isn't among those words. The purchase is named just
  // once, and ticket.tests finds that in the basket.
  all_lines = printout.marks.filter(mark => mark.words != "").map(mark => mark.words)
  expect all_lines.join(" ").count(story.need.purchase) == 1
}

test "any name is on the printed ticket" (name: Name, seed: Int) {
  set_time_limit(120s)
  story = Story(name, seed)
  printout = printed(story)
  expect exposed_words(printout) == words_for(story.name, story, printout)
}

// The caption's place in the waste paper. Nothing else is in it.
const caption_space = Frame { origin: vec(0, 0) }.stroke("8,216.3 100,216.3 100,222 8,222")

// There's no telling how far a font's ink goes, so only a clip will do.
fn is_kept_to_a_name_space(mark: Mark) -> Bool {
  mark.clips.any(clip => {
    [name_space, caption_space].any(space => clip.all(edge => edge.all(at => is_inside(at, space))))
  })
}

// Returns whether the name changes nothing outside its spaces, and is whole within them.
fn leaves_the_sheet_alone(name: Name) -> Bool {
  story = Story("Ada", 1)
  usual = printed(story).marks
  marks = printed(Story { ..story, name: Story(name, 1).name }).marks
  is_whole = marks
    .filter(mark => is_kept_to_a_name_space(mark))
    .all(mark => mark.clips.all(clip => mark.points().all(at => is_inside(at, clip[0]))))
  is_whole
    and marks.filter(mark => not is_kept_to_a_name_space(mark))
      == usual.filter(mark => not is_kept_to_a_name_space(mark))
}

test "a tall, wide or long name leaves the rest of the sheet alone" {
  expect leaves_the_sheet_alone(
    each(
      "Ada" + "\u{308}\u{30a}\u{316}".repeat(120),
      "Åsa Ångström Ǎjĩ jyg",
      "ĩĩĩĩĩĩĩĩĩĩĩĩĩĩĩĩĩĩĩĩĩĩÏ",
      "W".repeat(300),
      "Åsa-Ångström-Ǎjĩ-jyg",
      "Åg-".repeat(300),
      "影-".repeat(300),
      "影 ".repeat(300),
      "\u{fdfd}",
    )
  )
}

test "any name leaves the rest of the sheet alone" (name: Name) {
  set_time_limit(120s)
  expect leaves_the_sheet_alone(name)
}

test "the caption gives the seed before the name, which could otherwise turn 12 into 21" {
  printout = printed(Story("Ada\u{202e}", 12))
  caption = Frame { origin: vec(0, 0) }.stroke("8,213 100,213 100,222 8,222")
  expect printout.words_in(caption) == "Seed 12, for Ada\u{202e}"
}
