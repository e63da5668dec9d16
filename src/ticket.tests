import ./needs { Need }

pub fn darkness_alone(story: Story) -> Html { paint(:darkness, story) }

fn says(picture: Html, words: Str) -> Bool {
  written = picture.text().split_text("aria-label='").list()[1..].map(rest => rest.cut('\'').0)
  escaped: Html = "<p title='{words}'></p>"
  written.join(" ").contains(escaped.text().split('\'').get(1) else panic("no title"))
}

test "the end that sticks out has the name and the broker's note, and keeps the secret" {
  story = Story(each("Ada Finch", "Zoë O'Neill", "影 <b>&"), each(0..8))
  expect says(stub(story), story.name)
  expect says(stub(story), story.note)
  expect not says(stub(story), story.need.purchase)
}

test "only the pulled ticket's basket says what the loan bought" {
  story = Story { ..Story("Ada", 1), need: each(Need.all) }
  for patch in Patch.all {
    expect says(paint(patch, story), story.need.purchase) == (patch == :purchase)
  }
}
