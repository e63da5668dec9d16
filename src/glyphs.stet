// A chalk alphabet of single strokes. Capitals are 7 tall and small letters 4.5, on a baseline
// of 0. Each letter starts at x = 0.

pub table strokes_for(c: Char) -> Str? {
  'A'         => "0,0 2.4,7 4.8,0 | .9,2.4 3.9,2.5"
  'B'         => "0,0 0,7 ~3.6,7.2 3.6,5.4 ~3.6,3.8 1,3.8 ~4.2,4 4.2,2 ~4.2,-.2 0,0"
  'C'         => "4.4,6.2 ~3.8,7 2.8,7 ~0,7 0,3.5 ~0,0 2.7,0 ~3.9,0 4.6,1"
  'D'         => "0,0 0,7 ~4.6,7.2 4.6,3.5 ~4.6,-.2 0,0"
  'E'         => "3.8,7 0,7 0,0 3.9,0 | 0,3.7 3,3.8"
  'F'         => "3.8,7 0,7 0,0 | 0,3.7 3,3.8"
  'G'         => "4.4,6.2 ~3.8,7 2.8,7 ~0,7 0,3.5 ~0,0 2.6,0 ~4.8,0 4.8,3.1 2.8,3.1"
  'H'         => "0,0 0,7 | 4.2,0 4.2,7 | 0,3.6 4.2,3.7"
  'I'         => "1,0 1,7 | 0,0 2,0 | 0,7 2,7"
  'J'         => "3,7 3,2 ~3,0 1.4,0 ~.2,0 0,1.4"
  'K'         => "0,0 0,7 | 4,7 0,3 | 1.2,4.1 4.2,0"
  'L'         => "0,7 0,0 3.7,0"
  'M'         => "0,0 .4,7 2.8,2 5.2,7 5.6,0"
  'N'         => "0,0 0,7 4.4,0 4.4,7"
  'O'         => "@2.6,3.5,2.6,3.5"
  'P'         => "0,0 0,7 ~4,7.2 4,5 ~4,2.8 0,3"
  'Q'         => "@2.6,3.5,2.6,3.5 | 3,1.6 5.2,-.8"
  'R'         => "0,0 0,7 ~3.9,7.2 3.9,5.2 ~3.9,3.2 0,3.3 | 1.6,3.3 4.2,0"
  'S'         => "3.8,6.3 ~3.2,7 2,7 ~.2,7 .2,5.4 ~.2,4.2 2,3.7 ~4,3.1 4,1.8 ~4,0 2,0 ~.7,0 0,.9"
  'T'         => "0,7 4.6,7 | 2.3,7 2.3,0"
  'U'         => "0,7 0,2.4 ~0,0 2.2,0 ~4.4,0 4.4,2.4 4.4,7"
  'V'         => "0,7 2.3,0 4.6,7"
  'W'         => "0,7 1.6,0 3.3,5.4 5,0 6.6,7"
  'X'         => "0,7 4.3,0 | 4.2,7 0,0"
  'Y'         => "0,7 2.2,3.4 4.4,7 | 2.2,3.4 2.2,0"
  'Z'         => ".2,7 4.2,7 0,0 4.3,0"
  'a'         => "3.2,3.7 ~2.7,4.5 1.9,4.5 ~0,4.5 0,2 ~0,0 1.4,0 ~2.6,0 3.2,1.4 | 3.2,4.5 3.2,1 3.5,0"
  'b'         => "0,7.2 0,0 | 0,3.2 ~.7,4.5 1.8,4.5 ~3.3,4.5 3.3,2.4 ~3.3,0 1.4,0 ~.6,0 0,.6"
  'c'         => "3,3.9 ~2.6,4.5 1.9,4.5 ~0,4.5 0,2.2 ~0,0 1.8,0 ~2.6,0 3.1,.7"
  'd'         => "3.2,3.7 ~2.7,4.5 1.9,4.5 ~0,4.5 0,2 ~0,0 1.4,0 ~2.6,0 3.2,1.4 | 3.2,7.2 3.2,1 3.5,0"
  'e'         => "0,2.2 3.2,2.6 ~3.2,4.5 1.7,4.5 ~0,4.5 0,2.2 ~0,0 1.8,0 ~2.6,0 3.2,.7"
  'f'         => "2.8,7 ~1,7.7 1,5.4 1,0 | 0,4.3 2.5,4.4"
  'g'         => "3.2,3.7 ~2.7,4.5 1.9,4.5 ~0,4.5 0,2.2 ~0,.2 1.4,.2 ~2.6,.2 3.2,1.6 | 3.2,4.5 3.2,-.4 ~3.2,-3.2 .3,-1.9"
  'h'         => "0,7.2 0,0 | 0,3 ~.8,4.5 1.9,4.5 ~3.1,4.5 3.1,3 3.1,0"
  'i'         => ".2,4.5 .2,0 | @.2,6.3,.15"
  'j'         => "1.4,4.5 1.4,-.8 ~1.4,-2.5 0,-2.2 | @1.4,6.3,.15"
  'k'         => "0,7.2 0,0 | 2.8,4.5 0,1.9 | 1,2.7 3,0"
  'l'         => "0,7.2 0,1 ~0,0 .9,0"
  'm'         => "0,4.5 0,0 | 0,3.2 ~.6,4.5 1.5,4.5 ~2.6,4.5 2.6,3 2.6,0 | 2.6,3.2 ~3.2,4.5 4.1,4.5 ~5.2,4.5 5.2,3 5.2,0"
  'n'         => "0,4.5 0,0 | 0,3 ~.8,4.5 1.9,4.5 ~3.1,4.5 3.1,3 3.1,0"
  'o'         => "@1.7,2.25,1.7,2.25"
  'p'         => "0,4.5 0,-2.4 | 0,3.2 ~.7,4.5 1.8,4.5 ~3.3,4.5 3.3,2.4 ~3.3,0 1.4,0 ~.6,0 0,.6"
  'q'         => "3.2,3.7 ~2.7,4.5 1.9,4.5 ~0,4.5 0,2 ~0,0 1.4,0 ~2.6,0 3.2,1.4 | 3.2,4.5 3.2,-2.4 3.9,-1.8"
  'r'         => "0,4.5 0,0 | 0,2.8 ~.8,4.9 2.4,4.4"
  's'         => "2.7,4 ~2.2,4.5 1.4,4.5 ~.1,4.5 .1,3.4 ~.1,2.7 1.4,2.3 ~2.9,1.9 2.9,1.1 ~2.9,0 1.4,0 ~.5,0 0,.6"
  't'         => "1,6.3 1,1.1 ~1,-.4 2.6,.2 | 0,4.3 2.5,4.4"
  'u'         => "0,4.5 0,1.5 ~0,0 1.2,0 ~2.3,0 3.1,1.5 | 3.1,4.5 3.1,0"
  'v'         => "0,4.5 1.7,0 3.4,4.5"
  'w'         => "0,4.5 1.2,0 2.5,3.8 3.8,0 5,4.5"
  'x'         => "0,4.5 3.2,0 | 3.1,4.5 0,0"
  'y'         => "0,4.5 1.8,.2 | 3.4,4.5 1.5,-.8 ~1,-2.4 0,-2.3"
  'z'         => ".1,4.5 3,4.5 0,0 3.1,0"
  '0'         => "@1.9,3.5,1.9,3.5"
  '1'         => "0,5.6 1.7,7 1.7,0"
  '2'         => ".1,5.7 ~.6,7 1.9,7 ~3.6,7 3.6,5.2 ~3.6,3.6 0,0 3.8,0"
  '3'         => ".2,6.2 ~.8,7 1.8,7 ~3.4,7 3.4,5.5 ~3.4,4 1.4,3.8 ~3.7,3.8 3.7,2 ~3.7,0 1.8,0 ~.6,0 0,.9"
  '4'         => "3,0 3,7 0,2 4.1,2"
  '5'         => "3.4,7 .6,7 .3,4 ~3.7,5 3.7,2.2 ~3.7,0 1.7,0 ~.6,0 0,.8"
  '6'         => "3.1,7 ~0,6.6 0,2.4 ~0,0 1.9,0 ~3.7,0 3.7,2.1 ~3.7,4.2 2,4.2 ~.7,4.2 0,2.8"
  '7'         => "0,7 3.8,7 1.3,0"
  '8'         => "@1.9,5.4,1.6 | @1.9,1.9,1.9"
  '9'         => ".6,0 ~3.7,.4 3.7,4.6 ~3.7,7 1.8,7 ~0,7 0,4.9 ~0,2.8 1.7,2.8 ~3,2.8 3.7,4.2"
  '.'         => "@.2,.2,.18"
  ','         => ".6,.4 0,-1.2"
  ':'         => "@.2,.2,.18 | @.2,3.8,.18"
  '\'' or '’' => ".4,7.2 0,5.4"
  '-'         => "0,2.8 2.3,2.9"
  '%'         => "0,0 4.6,7 | @1,5.6,1,1.3 | @3.8,1.4,1,1.3"
  '!'         => ".2,7.2 .2,2.2 | @.2,.2,.18"
  '?'         => "0,5.9 ~.4,7.1 1.7,7.1 ~3.3,7.1 3.3,5.5 ~3.3,4.5 2.4,3.9 ~1.6,3.4 1.6,2.2 | @1.6,.2,.18"
  '&'         => "5,0 1.6,4.3 ~.9,5.1 .9,5.8 ~.9,7 2.1,7 ~3.3,7 3.3,5.8 ~3.3,4.9 1.8,4 ~0,3 0,1.7 ~0,0 1.8,0 ~3.9,0 4.7,3.2"
  '('         => "1.7,7.4 ~0,5.6 0,3 ~0,.4 1.7,-1.4"
  ')'         => "0,7.4 ~1.7,5.6 1.7,3 ~1.7,.4 0,-1.4"
  ';'         => ".6,.4 0,-1.2 | @.5,3.8,.18"
  '"'         => ".4,7.2 0,5.4 | 1.8,7.2 1.4,5.4"
  else        => none
}

// Accents are centered on x = 0. One that goes above a letter starts at y = 0, and is raised.
pub table accent_for(c: Char) -> Str? {
  '\u{300}' => "-.8,1.4 .5,0"
  '\u{301}' => "-.5,0 .8,1.4"
  '\u{302}' => "-1.1,0 0,1.3 1.1,0"
  '\u{303}' => "-1.4,.2 ~-.7,1.5 0,.6 ~.7,-.3 1.4,1"
  '\u{308}' => "@-.9,.5,.15 | @.9,.5,.15"
  '\u{30a}' => "@0,.7,.7"
  '\u{30c}' => "-1.1,1.3 0,0 1.1,1.3"
  else      => none
}
