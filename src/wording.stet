// The rules for text that the giver supplies, which are the same for a name, a note and a reason.
import system
import unicode

pub type Name = Text where is_writable(it), "must be one line of UTF-8 text, and not blank"

// This is Name's message, for refusing a note or a reason. A type's message can't be a constant, so
// main.tests holds the two to the same words.
pub const unwritable: LogLine = "must be one line of UTF-8 text, and not blank"

pub fn is_writable(text: Str) -> Bool {
  // Any other character would be lost from the ticket, or would spoil the file.
  claim if result {
    every c in text.char_list() { is_xml_character(c) }
  }

  letters = text.char_list()
  was_utf8 = system.raw_name_bytes(text)[..] == text.bytes
  was_utf8 and letters.all(is_allowed) and letters.any(is_visible)
}

// This is the rule `Char` of XML 1.0.
spec fn is_xml_character(c: Char) -> Bool {
  Int(c) is 0x9 | 0xa | 0xd | 0x20..=0xd7ff | 0xe000..=0xfffd | 0x10000..=0x10ffff
}

// A font needn't draw anything for a space, a formatting code or a code that's unassigned.
fn is_visible(c: Char) -> Bool {
  // These are Braille's space, music's, and the stand-in for a picture.
  is_blank_symbol = c is '\u{2800}' | '\u{1d159}' | '\u{fffc}'
  unicode.category(c).label is not "Zs" | "Cf" | "Cn"
    and not unicode.is_default_ignorable(c)
    and not is_blank_symbol
}

// XML has no way to write most control characters, or U+FFFE and U+FFFF.
fn is_allowed(c: Char) -> Bool {
  Int(c) is not 0..=0x1f | 0x7f..=0x9f | 0x2028 | 0x2029 | 0xfffe | 0xffff
}

// Such a space is part of a word, so no line breaks at it.
pub fn is_no_break_space(c: Char) -> Bool { c is '\u{a0}' | '\u{2007}' | '\u{202f}' }

// Removes extra spaces, and any difference in how accents are encoded. A lone no-break space isn't
// an extra one.
pub fn tidied(text: Str) -> Text {
  var kept = "", spaces = List<Char>()
  for c in composed(unicode.trim(text)).chars {
    if c.is_space() {
      spaces.push(c)
      continue
    }

    match spaces {
      [] => {}
      [space] if is_no_break_space(space) => kept.push_char(space)
      else => kept.push(' ')
    }

    spaces.clear()
    kept.push_char(c)
  }

  kept
}

// This is NFC, but for the CJK compatibility ideographs. NFC swaps those for their ordinary forms,
// which are drawn differently. No accent joins one, so the text between them can be done apart.
fn composed(text: Str) -> Text {
  var done = "", pending = ""
  for c in text.chars {
    if Int(c) is 0xf900..=0xfaff | 0x2f800..=0x2fa1f {
      done.add("{unicode.nfc(pending)}{c}")
      pending.clear()
    } else {
      pending.push_char(c)
    }
  }

  done + unicode.nfc(pending)
}

// Texts that are the same in this form have the same effect on the shop. Changing it would give
// some people a different one.
pub fn plain(text: Str) -> Text { unicode.words(unicode.nfc(text)).join(" ") }

test "a text has to be visible, and on one line" {
  expect not is_writable(
    each("", " ", "\u{200b}\u{a0}", "\u{2800}\u{1d159}", "Ada\nFinch", "Ada\u{ffff}")
  )
  expect not is_writable(system.decode_file_name([0x41, 0xff]))
  expect is_writable(each("A", "影", " <Ada> & 'Co' "))
}

test "what's left of a pasted picture or annotation isn't writable" {
  expect not is_writable(each("\u{fffc}", "\u{fff9}\u{fffa}\u{fffb}"))
}

test "any one letter or digit is writable, but for Hangul's four blank fillers" {
  for code in 0..0x110000 {
    c = Char.of(u32(code)) else continue
    if unicode.is_letter(c) or unicode.is_digit(c) {
      expect is_writable("{c}") == (code is not 0x115f | 0x1160 | 0x3164 | 0xffa0)
    }
  }
}

// Refusing every text would keep `is_writable`'s claim, so this checks that it refuses no more than
// it should. U+10FE80 to U+10FEFF are how an argument's stray bytes arrive.
test "any character may be in a text, but for controls, line breaks and what isn't text" {
  set_time_limit(120s)
  for code in 0..0x110000 {
    c = Char.of(u32(code)) else continue
    is_refused = unicode.category(c).label is "Cc" | "Zl" | "Zp"
      or code is 0xfffe | 0xffff | 0x10fe80..=0x10feff
    expect is_writable("A{c}") != is_refused
  }
}
