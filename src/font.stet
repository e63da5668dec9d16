// Measures and draws writing in the viewer's font, which can't be known. So a text's size and
// breaks go by a count of its characters. Each line is then drawn as wide as it would be in Arial,
// if that's known.
import markup
import unicode
import ./bidi
import ./chalk { Chalk }
import ./passage { Layout, Line, Passage, Word }
import ./sketch { Frame }
import ./svg
import ./wording

// What's set aside for a narrow character and for a space, at a size of 1.
const column: F64 = 0.75
const gap: F64 = 0.4

// A font's size is given in tenths of the writing's.
const usual_font_size: F64 = 13

// The capitals of the common sans-serif fonts are from this share of the font's size up to 0.73.
const shortest_capital: F64 = 0.68

pub fn measure(words: [Word]) -> Passage {
  estimates = words.map(word => estimated_width(word.text))
  Passage { medium: :font, words, widths: estimates, gap, gap_after_hyphen: 0 }
}

fn estimated_width(word: Str) -> F64 {
  gaps = word.char_list().count(wording.is_no_break_space)
  F64(max(unicode.display_width(word) - gaps, 1)) * column + F64(gaps) * gap
}

// `start_of` says where a line begins, given its row and its width in millimeters. A font's
// capitals are usually a little shorter than chalk's, so it's enlarged if they'd be under
// `smallest`.
pub fn draw(layout: Layout, smallest: F64, color: Chalk, start_of: fn(Int, F64) -> Frame) -> Html {
  Layout { passage, lines, size, room } = layout
  font_size = max(usual_font_size, (10 * smallest / (size * shortest_capital)).ceil())
  text = passage.text()
  direction = bidi.direction_of(text)
  var marks = List<Html>()
  for row, ordered in bidi.in_order(text, lines.map(line => line.text)) {
    width = drawn_width(lines[row], font_size / 10, room / size)
    length = width * 10

    // The line is anchored by its middle, which is in the same place whichever way it runs.
    element: Html = """
      <text aria-label='{lines[row].text}' x='{(length / 2).to_fixed(2)}' text-anchor='middle' direction='{direction.name}' font-family='sans-serif' font-size='{font_size}' fill='{color.color}' textLength='{length.to_fixed(2)}' lengthAdjust='spacingAndGlyphs'>{ordered}</text>
      """
    marks.push(svg.placed(start_of(row, width * size).scaled(size / 10, -size / 10), element))
  }

  "{marks}"
}

// A line has its own width if that's known, and is only squeezed if there's no room. All of these
// lengths are at a size of 1.
fn drawn_width(line: Line, em: F64, room: F64) -> F64 {
  width_of(line.text, column / em).map(ems => min(ems * em, room)) else line.width
}

// These are Arial's widths, and Liberation Sans has the same. They're in hundredths of the font's
// size, to the nearest two, as Chromium measures them. Where Liberation Sans lacks a rare letter,
// the width is that of DejaVu Sans. An accented letter is only here if its accent changes its
// width.
const characters_by_width: List<(Int, Text)> = [
  (8, "\u{31b}"),
  (14, "\u{202f}"),
  (16, "\u{2044}"),
  (18, "ʲ′"),
  (20, "'"),
  (22, "ijlłſ‘’‚‛\u{2035}"),
  (24, "⁁"),
  (26, "|¦ʳ"),
  (28, " !,./:;I[\\]ft\u{a0}·ìíîïĩīĭıŧƚȷɉɟɨɭʹ"),
  (30, "ľƗǀǃɈʝʴʵʾʿ"),
  (32, "ʻʼʽ‧"),
  (34, "()-`r\{}¡¨²³´¸¹ŀƪɩʃʄʆ‐‑“”„․‸‹›‾"),
  (36, "\"ºƖˀˁⁿẜẝỼỽỾỿ•\u{2033}"),
  (38, "*ªťɪʶʸ\u{2036}"),
  (40, "°ƫƭɫʇʈʰʱ⁅⁆"),
  (42, "ɍɹɺɻɼɽ"),
  (44, "ĳ"),
  (46, "^ǂǉʅ\u{2ba}"),
  (48, "ȴȶɂɬỻ"),
  (50, "Jcksvxyzĸǁʟ‖‼⁃ﬁﬂ"),
  (52, "ƨƶƺƾȝȥȿɀʂʐʑʔʕʖʗʡʢʬʭʷ\u{201f}‴‷"),
  (54, "±¶÷ƈȼɔɕɛɜɾɿ‽"),
  (56, "#$0123456789?L_abdeghnopqu¢£¤¥§«¯»ðþđħĿŁŋƒȽ\u{2007}–‗†‡€"),
  (58, "+<=>~¬µ×Ƒƙƹƽʒʓʙ‣−"),
  (60, "ŉƛɁɏɐɣɤʀʁʋʌʎʧ"),
  (62, "FTZ¿ßøďŦƍƐƬƮǝȜȣȾɇɎɘəɢɵʊʏẚẟ"),
  (64, "ƀƃƅƌƎƞƥƧƩƻƿǥɆɋɑɒɓɖɡɥɦɧɲɳɴʉ‒"),
  (66, "&ABEKPSVXYÞƤƷƸƼɞɸʚʜʞʫʮʯ‥"),
  (68, "ƂƄƋƔƵǷȤȺɃɅﬀ"),
  (70, "ƆƇƦȢȻɌɗɠɮʛʪ"),
  (72, "CDHNRUwÐĐĦŊƲɷʠ"),
  (74, "©®ĲƁƘƝƳƴȠɄ⁈⁉"),
  (76, "ƣƱẞỺ"),
  (78, "GOQØƉƏƓƟǈǤɊɝʘʨ"),
  (80, "ǌ‿⁀"),
  (82, "Ɗɚʍ"),
  (84, "Mm¼½¾Ǉȡȵʦʩ※"),
  (86, "ɶ"),
  (88, "%æ"),
  (92, "ǋ⁇"),
  (94, "WœƢǊ"),
  (96, "ﬃﬄ"),
  (98, "ƕƜɯɰɱ"),
  (100, "ÆŒȸȹ—―…‰⁂™"),
  (102, "@ʣʥ"),
  (106, "ʤ"),
  (112, "Ƕ"),
  (116, "ǆǳ"),
  (130, "ǅǲ"),
  (142, "ǄǱ"),
  (174, "‱"),
]

const widths: Map<Char, Int> =
  Map.of_pairs(characters_by_width.flat_map(((width, row)) => row.char_list().map(c => (c, width))))

// Kerning takes up to 14% from a line such as "P.", and nothing from most. This allows for either.
const kerned: F64 = 0.96

// Returns a share of the font's size, or none for a character whose width isn't known.
fn width_of_char(c: Char) -> F64? {
  if widths.get(c) is some(width) { return F64(width) / 100 * kerned }
  if unicode.category(c).label is "Mn" | "Cf" { return 0 }
  parts = unicode.nfd("{c}").char_list()
  if parts == [c] { return none }
  var total: F64 = 0
  for part in parts { total += try width_of_char(part) }
  total
}

// Returns a share of the font's size. Anything unknown in a Latin line, such as an emoji, counts as
// `guess` for each of its columns. A line that's all in other scripts has no known width.
fn width_of(line: Str, guess: F64) -> F64? {
  var total: F64 = 0, is_all_known = true
  for sign in unicode.graphemes(line) {
    letters = sign.char_list()
    known = letters.filter_map(width_of_char)
    if known.size == letters.size {
      total += known.sum()
    } else {
      total += F64(unicode.display_width(sign)) * guess
      is_all_known = false
    }
  }

  has_latin = line.char_list().any(c => unicode.script(c) == :latin)
  if total > 0 and (is_all_known or has_latin) { total } else { none }
}

fn percent(line: Str) -> Int? { ((try width_of(line, 0.5)) * 100).round().to_int() }

test percent {
  "Lilli"     => 138
  "70!"       => 134
  "ở"         => 61
  "Lilli 影"  => 265
  "Тень, 70!" => none
  "\u{200b}"  => none
}
