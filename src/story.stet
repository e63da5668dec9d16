// Everything that the name and the seed decide.
import random
import system
import unicode
import ./customer { Customer, Hat, pick }
import ./lettering
import ./needs { Need }
import ./portrait { Looks }
import ./shelves { Shelving }

pub type Name = Text where is_name(it), "must be one line of UTF-8 text, and not blank"

pub fn is_name(text: Str) -> Bool {
  // Any other character would be lost from the ticket, or would spoil the file.
  claim if result {
    every c in text.char_list() { is_xml_character(c) }
  }

  letters = text.char_list()
  was_utf8 = system.raw_name_bytes(text)[..] == text.bytes
  was_utf8 and letters.all(is_allowed_in_name) and letters.any(is_visible)
}

// This is the rule `Char` of XML 1.0.
spec fn is_xml_character(c: Char) -> Bool {
  Int(c) is 0x9 | 0xa | 0xd | 0x20..=0xd7ff | 0xe000..=0xfffd | 0x10000..=0x10ffff
}

// A font needn't draw anything for a space, a formatting code or a code that's unassigned.
fn is_visible(c: Char) -> Bool {
  // These are Braille's space, music's, and the stand-in for a picture.
  is_blank_symbol = c is '\u{2800}' | '\u{1d159}' | '\u{fffc}'
  unicode.category(c).label is not "Zs" | "Cf" | "Cn"
    and not unicode.is_default_ignorable(c)
    and not is_blank_symbol
}

// XML has no way to write most control characters, or U+FFFE and U+FFFF.
fn is_allowed_in_name(c: Char) -> Bool {
  Int(c) is not 0..=0x1f | 0x7f..=0x9f | 0x2028 | 0x2029 | 0xfffe | 0xffff
}

// Removes extra spaces, and any difference in how accents are encoded. A lone no-break space isn't
// an extra one.
pub fn tidied(text: Str) -> Text {
  var kept = "", spaces = List<Char>()
  for c in composed(unicode.trim(text)).chars {
    if c.is_space() {
      spaces.push(c)
      continue
    }

    match spaces {
      [] => {}
      [space] if lettering.is_no_break_space(space) => kept.push_char(space)
      else => kept.push(' ')
    }

    spaces.clear()
    kept.push_char(c)
  }

  kept
}

// This is NFC, but for the CJK compatibility ideographs. NFC swaps those for their ordinary forms,
// which are drawn differently. No accent joins one, so the text between them can be done apart.
fn composed(text: Str) -> Text {
  var done = "", pending = ""
  for c in text.chars {
    if Int(c) is 0xf900..=0xfaff | 0x2f800..=0x2fa1f {
      done.add("{unicode.nfc(pending)}{c}")
      pending.clear()
    } else {
      pending.push_char(c)
    }
  }

  done + unicode.nfc(pending)
}

// Texts that are the same in this form have the same effect on the shop. Changing it would give
// some people a different one.
fn plain(text: Str) -> Text { unicode.words(unicode.nfc(text)).join(" ") }

pub data Story {
  name: Text,
  seed: Int,
  customer: Customer,
  looks: Looks,
  need: Need,
  reason: Text,
  pence_lent: Int,
  ticket_number: Int,
  note: Text,
  shelving: Shelving,
  decor_seed: Int,  // This is for whatever else varies in the shop, such as the floorboards.
}

// The broker's note says where the shadow is kept, and then how it's getting on.
const lodgings: List<(Text, Shelving)> = [
  ("Kept by the stove.", :anywhere),
  ("Folded in three, with lavender.", :anywhere),
  ("Top shelf, out of the sun.", :top_shelf),
  ("Hung behind the door.", :anywhere),
  ("Sleeps under the cat.", :anywhere),
  ("Shares a shelf with a bishop's.", :with_bishop),
  ("Aired on Tuesdays.", :anywhere),
  ("Kept near the window, by request.", :anywhere),
  ("Darned at the left heel, no charge.", :anywhere),
  ("Pressed in the big atlas.", :anywhere),
  ("Will not stay folded.", :anywhere),
  ("Has the drawer with the string.", :anywhere),
]

// Returns none unless a note begins with one of the broker's sentences about the shelves.
pub fn shelving_in(note: Str) -> Shelving? {
  words = plain(note)
  lodgings
    .first_where(((lodging, shelving)) => shelving != :anywhere and words.starts_with(lodging))
    .map(found => found.1)
}

fn habits(hat: Hat) -> List<Text> {
  [
    "Misses you around four.",
    "Gets up when the bell rings.",
    "Grows long in the evenings.",
    "Still does your walk.",
    waving_at(hat),
    "Very small and quiet at noon.",
    "Afraid of the dark. Lamp left on.",
    "Followed me home once.",
    "Does rabbits for the others.",
    "Asks if you are eating.",
    "Points toward your street.",
    "Says not to hurry. Does not mean it.",
  ]
}

fn waving_at(hat: Hat) -> Text { "Waves at anyone in your {known_by(hat)}." }

// Curls and a bun aren't hats, but everyone has a scarf.
table known_by(hat: Hat) -> Str {
  :bowler or :top_hat or :flat_cap or :sou_wester or :bobble_hat => "hat"
  :bun or :curls => "scarf"
}

// This and the drawing use no port, so that nothing but the command line can change a shop.
pub fn Story.new(given_name: Name, seed: Int) -> Story uses nothing {
  name = tidied(given_name)
  var rng = random.stream(hash(plain(name)), seed)

  // These are picked in a fixed order, since any other would give everyone a different shop.
  need = pick(edit rng, Need.all)
  customer = Customer.invent(edit rng)
  looks = Looks.invent(edit rng)
  pence_lent = need.pence + 3 * rng.below(4)
  ticket_number = rng.between(100, 9999)
  (lodging, shelving) = pick(edit rng, lodgings)
  note = "{lodging} {pick(edit rng, habits(customer.hat))}"
  decor_seed = rng.below(1 << 60)
  Story {
    name,
    seed,
    customer,
    looks,
    need,
    reason: need.reason,
    pence_lent,
    ticket_number,
    note,
    shelving,
    decor_seed,
  }
}

// Returns the note that the broker would have written, had the customer worn this hat.
pub fn Story.note_for(self, hat: Hat) -> Text {
  lodging = @note.strip_suffix(waving_at(@customer.hat)) else return @note
  lodging + waving_at(hat)
}

// This is FNV-1a. Changing it would give everyone a different shop.
fn hash(text: Str) -> u64 {
  var hash: u64 = 0xcbf29ce484222325
  for byte in text.bytes { hash = (hash ^ u64(byte)) *% 0x100000001b3 }
  hash
}

// These are from FNV's published test vectors.
test hash {
  ""       => 0xcbf29ce484222325
  "a"      => 0xaf63dc4c8601ec8c
  "foobar" => 0x85944171f73967e8
}

test "capitals change the story" {
  expect Story("ada", 3).decor_seed != Story("Ada", 3).decor_seed
}

test "spacing, and how an accent is encoded, don't change the story" {
  expect Story("  Zoe\u{308}   Marsh ", 3) == Story("Zoë Marsh", 3)
}

test "the name and the seed each change who comes in" {
  expect Set.of(List.filled_by(40, seed => "{Story("Ada", seed - 20).customer}")).size > 30
  expect Set.of(List.filled_by(40, n => "{Story("Ada {n}", 1).customer}")).size > 30
}

test "every need comes up" {
  needs = List.filled_by(200, seed => Story("Ada", seed).need)
  expect Need.all.all(need => needs.has(need))
}

test "a name has to be visible, and on one line" {
  expect not is_name(
    each("", " ", "\u{200b}\u{a0}", "\u{2800}\u{1d159}", "Ada\nFinch", "Ada\u{ffff}")
  )
  expect not is_name(system.decode_file_name([0x41, 0xff]))
  expect is_name(each("A", "影", " <Ada> & 'Co' "))
}

test "what's left of a pasted picture or annotation isn't a name" {
  expect not is_name(each("\u{fffc}", "\u{fff9}\u{fffa}\u{fffb}"))
}

test "any one letter or digit is a name, but for Hangul's four blank fillers" {
  for code in 0..0x110000 {
    c = Char.of(u32(code)) else continue
    if unicode.is_letter(c) or unicode.is_digit(c) {
      expect is_name("{c}") == (code is not 0x115f | 0x1160 | 0x3164 | 0xffa0)
    }
  }
}

// Refusing every name would keep `is_name`'s claim, so this checks that it refuses no more than it
// should. U+10FE80 to U+10FEFF are how an argument's stray bytes arrive.
test "any character may be in a name, but for controls, line breaks and what isn't text" {
  set_time_limit(120s)
  for code in 0..0x110000 {
    c = Char.of(u32(code)) else continue
    is_refused = unicode.category(c).label is "Cc" | "Zl" | "Zp"
      or code is 0xfffe | 0xffff | 0x10fe80..=0x10feff
    expect is_name("A{c}") != is_refused
  }
}
