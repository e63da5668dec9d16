// Who comes into the shop, and why. A story is dealt here from a name and a seed, and order.stet
// then puts the giver's choices in it.
import random
import ./customer { Customer, Hat, pick }
import ./needs { Need }
import ./portrait { Looks }
import ./shelves { Shelving }
import ./wording { Name }

pub data Story {
  name: Text,
  seed: Int,
  customer: Customer,
  looks: Looks,
  need: Need,
  reason: Text,
  pence_lent: Int,
  ticket_number: Int,
  note: Text,
  shelving: Shelving,
  decor_seed: Int,  // This is for whatever else varies in the shop, such as the floorboards.
}

// The broker's note says where the shadow is kept, and then how it's getting on.
const lodgings: List<(Text, Shelving)> = [
  ("Kept by the stove.", :anywhere),
  ("Folded in three, with lavender.", :anywhere),
  ("Top shelf, out of the sun.", :top_shelf),
  ("Hung behind the door.", :anywhere),
  ("Sleeps under the cat.", :anywhere),
  ("Shares a shelf with a bishop's.", :with_bishop),
  ("Aired on Tuesdays.", :anywhere),
  ("Kept near the window, by request.", :anywhere),
  ("Darned at the left heel, no charge.", :anywhere),
  ("Pressed in the big atlas.", :anywhere),
  ("Will not stay folded.", :anywhere),
  ("Has the drawer with the string.", :anywhere),
]

// Returns none unless a note begins with one of the broker's sentences about the shelves.
pub fn shelving_in(note: Str) -> Shelving? {
  words = wording.plain(note)
  lodgings
    .first_where(((lodging, shelving)) => shelving != :anywhere and words.starts_with(lodging))
    .map(found => found.1)
}

fn habits(hat: Hat) -> List<Text> {
  [
    "Misses you around four.",
    "Gets up when the bell rings.",
    "Grows long in the evenings.",
    "Still does your walk.",
    waving_at(hat),
    "Very small and quiet at noon.",
    "Afraid of the dark. Lamp left on.",
    "Followed me home once.",
    "Does rabbits for the others.",
    "Asks if you are eating.",
    "Points toward your street.",
    "Says not to hurry. Does not mean it.",
  ]
}

fn waving_at(hat: Hat) -> Text { "Waves at anyone in your {known_by(hat)}." }

// Curls and a bun aren't hats, but everyone has a scarf.
table known_by(hat: Hat) -> Str {
  :bowler or :top_hat or :flat_cap or :sou_wester or :bobble_hat => "hat"
  :bun or :curls => "scarf"
}

// This and the drawing use no port, so that nothing but the command line can change a shop.
pub fn Story.new(given_name: Name, seed: Int) -> Story uses nothing {
  name = wording.tidied(given_name)
  var rng = random.stream(hash(wording.plain(name)), seed)

  // These are picked in a fixed order, since any other would give everyone a different shop.
  need = pick(edit rng, Need.all)
  customer = Customer.invent(edit rng)
  looks = Looks.invent(edit rng)
  pence_lent = need.pence + 3 * rng.below(4)
  ticket_number = rng.between(100, 9999)
  (lodging, shelving) = pick(edit rng, lodgings)
  note = "{lodging} {pick(edit rng, habits(customer.hat))}"
  decor_seed = rng.below(1 << 60)
  Story {
    name,
    seed,
    customer,
    looks,
    need,
    reason: need.reason,
    pence_lent,
    ticket_number,
    note,
    shelving,
    decor_seed,
  }
}

// Returns the note that the broker would have written, had the customer worn this hat.
pub fn Story.note_for(self, hat: Hat) -> Text {
  lodging = @note.strip_suffix(waving_at(@customer.hat)) else return @note
  lodging + waving_at(hat)
}

// This is FNV-1a. Changing it would give everyone a different shop.
fn hash(text: Str) -> u64 {
  var hash: u64 = 0xcbf29ce484222325
  for byte in text.bytes { hash = (hash ^ u64(byte)) *% 0x100000001b3 }
  hash
}

// These are from FNV's published test vectors.
test hash {
  ""       => 0xcbf29ce484222325
  "a"      => 0xaf63dc4c8601ec8c
  "foobar" => 0x85944171f73967e8
}

test "capitals change the story" {
  expect Story("ada", 3).decor_seed != Story("Ada", 3).decor_seed
}

test "spacing, and how an accent is encoded, don't change the story" {
  expect Story("  Zoe\u{308}   Marsh ", 3) == Story("Zoë Marsh", 3)
}

test "the name and the seed each change who comes in" {
  expect Set.of(List.filled_by(40, seed => "{Story("Ada", seed - 20).customer}")).size > 30
  expect Set.of(List.filled_by(40, n => "{Story("Ada {n}", 1).customer}")).size > 30
}

test "every need comes up" {
  needs = List.filled_by(200, seed => Story("Ada", seed).need)
  expect Need.all.all(need => needs.has(need))
}
