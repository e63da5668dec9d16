// Rule 6: the same name and seed always give me the same shop, in later versions too. If one of
// these fails, somebody's shop has changed. Adding a need, a hat or a note is enough to do that.
import codec
import sha256
import ./customer { Customer }
import ./needs { Need }
import ./order { Order }
import ./portrait { Looks }
import ./preview
import ./sheet
import ./story { Story }
import ./summary
import ./walls
import ./wording { Name }

fn digest(text: Str) -> Text { codec.hex(sha256.sha256(text)[..8]) }

test "known names and seeds keep their stories" {
  expect Story("Ada Finch", 7) == Story {
    name: "Ada Finch",
    seed: 7,
    customer: Customer {
      build: :lanky,
      outfit: :jacket,
      left_arm: :hanging,
      right_arm: :pocketed,
      hat: :flat_cap,
    },
    looks: Looks { coat: :green, trim: :orange, skin: :brown, feature: :spectacles },
    need: :telescope,
    reason: "The comet will not wait.",
    pence_lent: 153,
    ticket_number: 8858,
    note: "Top shelf, out of the sun. Very small and quiet at noon.",
    shelving: :top_shelf,
    decor_seed: 321554458800128401,
  }

  expect Story("Zoë 影", Int.min_value()) == Story {
    name: "Zoë 影",
    seed: Int.min_value(),
    customer: Customer {
      build: :stout,
      outfit: :overcoat,
      left_arm: :asking,
      right_arm: :hanging,
      hat: :bobble_hat,
    },
    looks: Looks { coat: :green, trim: :white, skin: :brown, feature: :plain },
    need: :teapot,
    reason: "Someone said they might call.",
    pence_lent: 30,
    ticket_number: 4164,
    note: "Will not stay folded. Waves at anyone in your hat.",
    shelving: :anywhere,
    decor_seed: 1034639907847235594,
  }
}

// Returns all that a story holds: what `--story` prints, and then what that leaves out.
fn told(story: Story) -> Text {
  untold = [story.customer.left_arm.name, story.customer.right_arm.name, story.shelving.name]
  "{summary.write(story)}{untold.join(" ")} {story.decor_seed}\n"
}

// This is enough for every row of every table to come up.
test "five hundred customers keep their stories" {
  stories = List.filled_by(500, n => told(Story("Customer {n}", n - 250)))
  expect digest(stories.join("")) == "996a71d7a685220b"
}

fn story_for(name: Name, seed: Int) -> Text { digest(told(Story(name, seed))) }

// main.tests starts from these stories, and spells out only the lines that a command changes.
test story_for {
  "Ada Finch", 10      => "134af03e8cf9ffe7"
  "Ada Finch", 72      => "c3ed79234094d8a3"
  "\u{795e}田 花子", 7 => "2edf32472d1cd1ab"
}

fn pictures_for(seed: Int) -> (Need, Text) {
  story = Story("Ada Finch", seed)
  page = sheet.draw(story)
  (_, some(layers)) = page.cut_text("<g id='pictures'>") else panic("no pictures")
  (story.need, digest(layers.cut_text("<g id='directions'>").0))
}

// These pin what the story leaves open, such as the shelves, and which picture each purchase gets.
// If you redraw something on purpose, look at the new sheets before you take their digests.
test pictures_for {
  4  => (:boots, "7c18cdeef8835721")
  9  => (:fare, "d11669ecd1092c6d")
  0  => (:fiddle, "df2f4b4f23623e84")
  22 => (:spectacles, "d6eefad0f94220a0")
  10 => (:cake, "2f460e86381478d2")
  17 => (:canary, "1544dc7de6d40265")
  14 => (:ring, "2b94ca0460aebb97")
  16 => (:medicine, "2b65547d1a3d21fc")
  2  => (:telescope, "3f7578dfec4eb06b")
  15 => (:teapot, "8418ecc86cb8f31e")
  1  => (:tulips, "26aa81f841ab5ae0")
  28 => (:oranges, "da446b52a1c3c06d")
}

// The first twelve are on the top shelf, and the rest share with the bishop, all by chance.
test "shops whose shelves agree with the note as they're dealt keep them" {
  seeds = [35, 64, 85, 98, 137, 149, 227, 284, 300, 301, 302, 341, 18, 113, 250, 411]
  expect digest(seeds.map(seed => walls.back(Story("Ada Finch", seed)).xml()).join(""))
    == "8976e944674f753b"
}

test "a dealt shop keeps its sheet and its preview, with no height or with 100" {
  story = each(Order {}, Order { height: 100 }).fill(Story("Ada Finch", 7))
  expect digest(sheet.draw(story)) == "4fbf5b32e5caf728"
  expect digest(preview.draw(story)) == "fcc1688649cfa348"
}

test "a gift that's all in chalk keeps its sheet and its preview" {
  story = Order {
    note: "Happy birthday to our much-loved, well-travelled Gran!",
    why: "A well-earned treat.",
  }.fill(Story("Zoë Montgomery-Richardson", 7))

  expect digest(sheet.draw(story)) == "3b0e68cdba921321"
  expect digest(preview.draw(story)) == "a7b3b9c23e328cd1"
}

test "a gift whose lines are each in one other script keeps its sheet" {
  story = Order { note: "מזל טוב, סבתא!", why: "花子 影" }.fill(Story("Анна Тень", 7))
  expect digest(sheet.draw(story)) == "0cb4da8aaf142fc6"
}

test "a name that's one long word keeps its sheet" {
  expect digest(sheet.draw(Story("Wolfeschlegelsteinhausenbergerdorff", 7))) == "5ea34d25c103144d"
}

fn ticket_number_for(name: Name) -> Int { Story(name, 7).ticket_number }

test ticket_number_for {
  "Ada\u{a0}Finch"   => 8858
  "Ada\u{2007}Finch" => 8858
  "Ada\u{202f}Finch" => 8858
  "\u{795e}田 花子"  => 9539
  "\u{fa19}田 花子"  => 9539
}
