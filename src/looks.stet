// Decides when two texts read the same.
import unicode

// Two texts read the same if their looks are equal. A look ignores spacing, invisible characters
// and the different ways to encode one symbol. It keeps case and height, since n and N aren't the
// same thing, and nor are s² and s₂.
pub fn look(text: Str) -> Text {
  var visible = ""
  for c in text.chars {
    if not unicode.is_default_ignorable(c) {
      push_with_height(edit visible, if c == '−' { '-' } else { c })
    }
  }

  unicode.nfkc(visible).words().list().join(" ")
}

// Unicode's compatibility forms turn s², s₂ and s2 into the same text, though they mean different
// things. This puts a mark before each raised or lowered character, which those forms leave alone.
fn push_with_height(edit text: Text, c: Char) {
  kind = height(c)
  if kind is :plain { return text.push_char(c) }

  for part in unicode.nfkc("{c}").chars {
    if kind is :lowered {
      text.push_char(lowered_mark)
    } else if kind is :raised or part.is_digit() {
      text.push_char(raised_mark)
    }

    text.push_char(part)
  }
}

// The marks are invisible characters, so a text that's had those removed has none of its own.
const raised_mark = '\u{2063}'
const lowered_mark = '\u{2064}'

type Height = plain | raised | lowered | unit_with_power

// The characters whose decompositions in Unicode 17 are tagged <super> or <sub>, and the units
// such as ㎡ that have one of them inside.
fn height(c: Char) -> Height {
  match Int(c) {
    0xaa | 0xb2..=0xb3 | 0xb9..=0xba | 0x2b0..=0x2b8 | 0x2e0..=0x2e4 | 0x10fc => :raised
    0x1d2c..=0x1d2e | 0x1d30..=0x1d3a | 0x1d3c..=0x1d4d | 0x1d4f..=0x1d61 | 0x1d78 => :raised
    0x1d9b..=0x1dbf | 0x2070..=0x2071 | 0x2074..=0x207f | 0x2120 | 0x2122 | 0x2c7d => :raised
    0x2d6f | 0x3192..=0x319f | 0xa69c..=0xa69d | 0xa770 | 0xa7f1..=0xa7f4 => :raised
    0xa7f8..=0xa7f9 | 0xab5c..=0xab5f | 0xab69 | 0x10781..=0x10785 | 0x10787..=0x107b0 => :raised
    0x107b2..=0x107ba | 0x1e030..=0x1e050 | 0x1e06b..=0x1e06d | 0x1f16a..=0x1f16c => :raised
    0x1d62..=0x1d6a | 0x2080..=0x208e | 0x2090..=0x209c | 0x2c7c | 0x1e051..=0x1e06a => :lowered
    0x3378..=0x3379 | 0x339f..=0x33a6 | 0x33a8 | 0x33af => :unit_with_power
    else => :plain
  }
}
