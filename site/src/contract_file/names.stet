// The names that a file gives to its customers and plans.
import unicode

const dot_above = '\u{307}'

// Names match if they have the same key. It ignores capitals, the dot of an i, which Turkish
// capitals add or drop, and the kind and number of spaces between words.
pub fn key(name: Str) -> Text {
  var plain = "", is_on_i = false, is_in_gap = false

  // Each accent, and the dot of an İ, is then a character that follows its letter.
  for c in unicode.nfd(unicode.name_key(name)).chars {
    if unicode.mark_category(c) is none { is_on_i = c is 'i' | 'ı' }
    match c {
      'ı' => plain.push('i')
      _ if c.is_space() => if not is_in_gap { plain.push(' ') }
      _ if c == dot_above and is_on_i => {}
      else => plain.push_char(c)
    }

    is_in_gap = c.is_space()
  }

  unicode.nfc(plain)
}

pub fn has_line_break(name: Str) -> Bool {
  name.chars.any(c => c is '\n' | '\r' | '\u{c}' | '\u{85}' | '\u{2028}' | '\u{2029}')
}
