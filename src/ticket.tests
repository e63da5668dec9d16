import ./needs { Need }

pub fn darkness_alone(story: Story) -> Html { paint(:darkness, story) }

fn says(picture: Html, words: Str) -> Bool {
  written = picture.text().split_text("aria-label='").list()[1..].map(rest => rest.cut('\'').0)
  escaped: Html = "<p title='{words}'></p>"
  written.join(" ").contains(escaped.text().split('\'').get(1) else panic("no title"))
}

test "only the pulled ticket's basket says what the loan bought" {
  story = Story { ..Story("Ada", 1), need: each(Need.all) }
  for patch in Patch.all {
    expect says(paint(patch, story), story.need.purchase) == (patch == :purchase)
  }
}
