// test/reading_order.py compares whole lines with Chromium's. It can't see which way a lone bracket
// faces, which these levels decide.
import ./helpers/printout { without_direction_codes }

test direction_of {
  "Łucja"         => :ltr
  "影"            => :ltr
  "42 !"          => :ltr
  "Sarah שרה"     => :ltr
  "שרה Sarah"     => :rtl
  "2 (محمد)"      => :rtl
  "\u{1e900}"     => :rtl
  "\u{200f}Sarah" => :rtl
}

fn levels(text: Str) -> Text {
  levels_of(text, direction_of(text))
    .map(level => if level is some(n) { "{n}" } else { "x" })
    .join("")
}

test levels {
  "\u{5d0} a 70 b"              => "11222222"
  "a \u{5d0}' \u{5d1}"          => "001111"
  "a \u{5d0} 1,2%"              => "00112222"
  "a \u{627} 1+2"               => "0011212"
  "a \u{5d0} (\u{5d1}) b"       => "001111100"
  "a \u{5d0} (\u{5d1} b)"       => "001001000"
  "a\u{202e}b c\u{202c}d"       => "0x111x0"
  "\u{5d0}\u{2068}a!\u{2069} 1" => "1122112"
}

test "codes that nest deeper than level 125 are ignored, and so are those that close them" {
  (open, close) = each(("\u{202b}", "\u{202c}"), ("\u{2067}", "\u{2069}"))
  text = "{open.repeat(70)}!{close.repeat(7)}!{close}!"
  found = levels_of(text, :ltr)
  expect [70, 78, 80].all(at => text.char_list()[at] == '!')
  expect found[70] == 125 and found[78] == 125 and found[80] == 123
}

test "only a line that would be out of order by itself is marked" {
  expect in_order("\u{5d0} Happy 70 years!", ["\u{5d0} Happy", "70 years!"])
    == ["\u{5d0} Happy", "\u{202e}\u{202d}70 years\u{202c}!\u{202c}"]
}

test "marking a line adds and removes nothing but direction codes" (text: Text) {
  lines: List<Text> = "\u{5d0} a {text}".words().map(word => "{word}")
  for i, marked in in_order(lines.join(" "), lines) {
    expect without_direction_codes(marked) == without_direction_codes(lines[i])
  }
}
