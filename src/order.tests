// Rule 9: I get just what I chose, and the rest is as it was dealt.
import ./wording { Name }

fn loan_for(seed: Int, bought: Need) -> Int {
  Order { bought }.fill(Story("Ada Finch", seed)).pence_lent
}

// Seed 7 lends 3d over the price, and seed 72 lends 6d over.
test loan_for {
  7, :cake      => 27
  7, :telescope => 153
  72, :fiddle   => 186
}

fn note_with(seed: Int, hat: Hat) -> Text { Order { hat }.fill(Story("Ada Finch", seed)).note }

// Seed 72 was dealt no hat, and seed 10 a bowler.
test note_with {
  72, :top_hat  => "Shares a shelf with a bishop's. Waves at anyone in your hat."
  10, :curls    => "Sleeps under the cat. Waves at anyone in your scarf."
  10, :flat_cap => "Sleeps under the cat. Waves at anyone in your hat."
  7, :bun       => "Top shelf, out of the sun. Very small and quiet at noon."
}

test "choosing nothing, or what was dealt, gives the dealt shop" (name: Name, seed: Int) {
  dealt = Story(name, seed)
  same = Order {
    bought: dealt.need,
    hat: dealt.customer.hat,
    build: dealt.customer.build,
    outfit: dealt.customer.outfit,
    coat: dealt.looks.coat,
    scarf: dealt.looks.trim,
    skin: dealt.looks.skin,
    face: dealt.looks.feature,
    note: dealt.note,
    why: dealt.reason,
  }

  expect Order {}.fill(dealt) == dealt and same.fill(dealt) == dealt
}

test "my words lose their extra spaces, and aren't changed to suit the hat or the purchase" {
  order = Order {
    bought: :ring,
    hat: :bun,
    note: " Waves at  anyone in your hat.",
    why: "Zoe\u{308}\u{a0} asked. ",
  }

  story = order.fill(Story("Ada Finch", 10))
  expect story.note == "Waves at anyone in your hat." and story.reason == "Zoë asked."
}

fn shelving_with(seed: Int, note: Text) -> Text {
  Order { note }.fill(Story("Ada Finch", seed)).shelving.name
}

// The broker puts seed 7 on the top shelf, 72 with the bishop, and 10 anywhere.
test shelving_with {
  10, "Top shelf, out of the sun."           => "top_shelf"
  72, "  Top shelf,  out of the sun. Hums."  => "top_shelf"
  7, "Shares a shelf with a bishop's. Hums." => "with_bishop"
  7, "Happy birthday!"                       => "top_shelf"
  72, "Kept by the stove. Hums."             => "with_bishop"
  10, "Top shelf, out of the sun"            => "anywhere"
  10, "top shelf, out of the sun."           => "anywhere"
  10, "Hums. Top shelf, out of the sun."     => "anywhere"
  10, "Shares a shelf with a bishop’s."      => "anywhere"
}
