// What Unicode 15 says of each character's part in bidirectional text.
import unicode

// These have SVG's names for left to right, and right to left.
pub type Direction = ltr | rtl

// The comments give Unicode's names.
pub type Class =
  | ltr                  // L
  | rtl                  // R
  | arabic               // AL
  | number               // EN
  | arabic_number        // AN
  | plus_or_minus        // ES
  | separator            // CS
  | unit                 // ET
  | accent               // NSM
  | ignored              // BN
  | neutral              // ON and WS
  | embed(Direction)     // LRE and RLE
  | force(Direction)     // LRO and RLO
  | end_embedding        // PDF
  | isolate(Direction?)  // LRI, RLI and FSI
  | end_isolate          // PDI

pub fn Direction.class(self) -> Class {
  if self == :ltr { :ltr } else { :rtl }
}

// The first arm that matches wins. Controls and line breaks are left out, since no name has one.
pub fn class_of(c: Char) -> Class {
  match Int(c) {
    0x202a => :embed(:ltr)
    0x202b => :embed(:rtl)
    0x202c => :end_embedding
    0x202d => :force(:ltr)
    0x202e => :force(:rtl)
    0x2066 => :isolate(Direction.ltr)
    0x2067 => :isolate(Direction.rtl)
    0x2068 => :isolate(none)
    0x2069 => :end_isolate
    0xcbf | 0xcc6 | 0x11a07..=0x11a08 | 0x11c3f | 0x200e => :ltr
    0x200f => :rtl
    _ if unicode.category(c).label is "Mn" | "Me" => :accent
    0xad | 0x180e | 0x200b..=0x200d | 0x2060..=0x2065 | 0x206a..=0x206f | 0xfdd0..=0xfdef | 0xfeff
      | 0xfff0..=0xfff8 | 0x1bca0..=0x1bca3 | 0x1d173..=0x1d17a | 0xe0000..=0xe0fff => :ignored
    0x30..=0x39 | 0xb2..=0xb3 | 0xb9 | 0x6f0..=0x6f9 | 0x2070 | 0x2074..=0x2079 | 0x2080..=0x2089
      | 0x2488..=0x249b | 0xff10..=0xff19 | 0x102e1..=0x102fb | 0x1d7ce..=0x1d7ff
      | 0x1f100..=0x1f10a | 0x1fbf0..=0x1fbf9 => :number
    0x600..=0x605 | 0x660..=0x669 | 0x66b..=0x66c | 0x6dd | 0x890..=0x891 | 0x8e2
      | 0x10d30..=0x10d39 | 0x10e60..=0x10e7e => :arabic_number
    0x2b | 0x2d | 0x207a..=0x207b | 0x208a..=0x208b | 0x2212 | 0xfb29 | 0xfe62..=0xfe63 | 0xff0b
      | 0xff0d => :plus_or_minus
    0x2c | 0x2e..=0x2f | 0x3a | 0xa0 | 0x60c | 0x202f | 0x2044 | 0xfe50 | 0xfe52 | 0xfe55 | 0xff0c
      | 0xff0e..=0xff0f | 0xff1a => :separator
    0x23..=0x25 | 0xa2..=0xa5 | 0xb0..=0xb1 | 0x58f | 0x609..=0x60a | 0x66a | 0x9f2..=0x9f3 | 0x9fb
      | 0xaf1 | 0xbf9 | 0xe3f | 0x17db | 0x2030..=0x2034 | 0x20a0..=0x20cf | 0x212e | 0x2213
      | 0xa838..=0xa839 | 0xfe5f | 0xfe69..=0xfe6a | 0xff03..=0xff05 | 0xffe0..=0xffe1
      | 0xffe5..=0xffe6 | 0x11fdd..=0x11fe0 | 0x1e2ff => :unit
    0x20..=0x40 | 0x5b..=0x60 | 0x7b..=0xa9 | 0xab..=0xb4 | 0xb6..=0xb8 | 0xbb..=0xbf | 0xd7 | 0xf7
      | 0x2b9..=0x2ba | 0x2c2..=0x2cf | 0x2d2..=0x2df | 0x2e5..=0x2ed | 0x2ef..=0x2ff
      | 0x374..=0x375 | 0x37e | 0x384..=0x385 | 0x387 | 0x3f6 | 0x58a..=0x58e | 0x606..=0x607
      | 0x60e..=0x60f | 0x6de | 0x6e9 | 0x7f6..=0x7f9 | 0xbf3..=0xbfa | 0xc78..=0xc7e
      | 0xf3a..=0xf3d | 0x1390..=0x1399 | 0x1400 | 0x1680 | 0x169b..=0x169c | 0x17f0..=0x180a
      | 0x1940..=0x1945 | 0x19de..=0x19ff | 0x1fbd | 0x1fbf..=0x1fc1 | 0x1fcd..=0x1fcf
      | 0x1fdd..=0x1fdf | 0x1fed..=0x1fef | 0x1ffd..=0x205f | 0x207c..=0x207e | 0x208c..=0x208e
      | 0x2100..=0x2101 | 0x2103..=0x2106 | 0x2108..=0x2109 | 0x2114 | 0x2116..=0x2118
      | 0x211e..=0x2123 | 0x2125 | 0x2127 | 0x2129 | 0x213a..=0x213b | 0x2140..=0x2144
      | 0x214a..=0x214d | 0x2150..=0x215f | 0x2189..=0x2335 | 0x237b..=0x2394 | 0x2396..=0x2487
      | 0x24ea..=0x26ab | 0x26ad..=0x27ff | 0x2900..=0x2bff | 0x2ce5..=0x2cea | 0x2cf9..=0x2cff
      | 0x2e00..=0x3004 | 0x3008..=0x3020 | 0x3030 | 0x3036..=0x3037 | 0x303d..=0x303f
      | 0x309b..=0x309c | 0x30a0 | 0x30fb | 0x31c0..=0x31ef | 0x321d..=0x321e | 0x3250..=0x325f
      | 0x327c..=0x327e | 0x32b1..=0x32bf | 0x32cc..=0x32cf | 0x3377..=0x337a | 0x33de..=0x33df
      | 0x33ff | 0x4dc0..=0x4dff | 0xa490..=0xa4c6 | 0xa60d..=0xa60f | 0xa673..=0xa67f
      | 0xa700..=0xa721 | 0xa788 | 0xa828..=0xa82b | 0xa874..=0xa877 | 0xab6a..=0xab6b
      | 0xfd3e..=0xfd4f | 0xfdcf | 0xfdfd..=0xfe6b | 0xff01..=0xff20 | 0xff3b..=0xff40
      | 0xff5b..=0xff65 | 0xffe2..=0xfffd | 0x10101 | 0x10140..=0x1018c | 0x10190..=0x101a0
      | 0x1091f | 0x10b39..=0x10b3f | 0x11052..=0x11065 | 0x11660..=0x1166c | 0x11fd5..=0x11ff1
      | 0x16fe2 | 0x1d1e9..=0x1d245 | 0x1d300..=0x1d356 | 0x1d6db | 0x1d715 | 0x1d74f | 0x1d789
      | 0x1d7c3 | 0x1eef0..=0x1eef1 | 0x1f000..=0x1f10f | 0x1f12f | 0x1f16a..=0x1f16f | 0x1f1ad
      | 0x1f260..=0x1fbef => :neutral
    0x600..=0x7bf | 0x860..=0x8ff | 0xfb50..=0xfdff | 0xfe70..=0xfefe | 0x10d00..=0x10d3f
      | 0x10ec0..=0x10eff | 0x10f30..=0x10f6f | 0x1ec70..=0x1ed4f | 0x1ee00..=0x1eeff => :arabic
    0x590..=0x85f | 0xfb1d..=0xfb4f | 0x10800..=0x10fff | 0x1e800..=0x1efff => :rtl
    else => :ltr
  }
}

// Returns the bracket that closes this one, or none if it doesn't open a pair.
pub fn closer_of(c: Char) -> Char? {
  if unicode.category(c).label != "Ps" { return none }
  closer = match Int(c) {
    0x201a | 0x201e | 0x2e42 | 0x301d | 0xfd3f | 0xfe17 | 0xfe35..=0xfe47 => return none
    0x5b | 0x7b | 0xff3b | 0xff5b => Int(c) + 2
    0x298d => 0x2990
    0x298f => 0x298e
    else => Int(c) + 1
  }

  Char.of(u32(closer))
}
