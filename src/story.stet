// Everything that the name and the seed decide.
import random
import unicode
import ./customer { Customer }
import ./portrait { Looks }

pub type Name = Text where is_name(it), "must be one line of text, and not blank"

fn is_name(text: Str) -> Bool {
  not unicode.trim(text).is_empty() and text.char_list().all(is_allowed_in_name)
}

// XML has no way to write most control characters, or U+FFFE and U+FFFF.
fn is_allowed_in_name(c: Char) -> Bool {
  Int(c) is not 0..=0x1f | 0x7f..=0x9f | 0x2028 | 0x2029 | 0xfffe | 0xffff
}

pub data Story { name: Text, seed: Int, customer: Customer, looks: Looks }

pub fn Story.new(given_name: Name, seed: Int) -> Story {
  name = unicode.words(unicode.nfc(given_name)).join(" ")
  var rng = random.stream(hash(name), seed)
  Story { name, seed, customer: Customer.invent(edit rng), looks: Looks.invent(edit rng) }
}

// This is FNV-1a. Changing it would give everyone a different shop.
fn hash(text: Str) -> u64 {
  var hash: u64 = 0xcbf29ce484222325
  for byte in text.bytes { hash = (hash ^ u64(byte)) *% 0x100000001b3 }
  hash
}

test "spacing, and how an accent is encoded, don't change the story" {
  expect Story("  Zoe\u{308}   Marsh ", 3) == Story("Zoë Marsh", 3)
}

test "the name and the seed each change who comes in" {
  expect Set.of(List.filled_by(40, seed => "{Story("Ada", seed - 20).customer}")).size > 30
  expect Set.of(List.filled_by(40, n => "{Story("Ada {n}", 1).customer}")).size > 30
}
