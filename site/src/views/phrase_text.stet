import unicode
import ../display/phrases { Phrase }

// A phrase runs from left to right, whatever the script of its names.
pub view PhraseText(phrase: Phrase) {
  for index, piece in phrase key index {
    match piece {
      :words(text) => "{text}"
      :name(text) => <Name text={text}/>
    }
  }
}

// A name runs in its own direction, and moves nothing around it.
pub view Name(text: Str) {
  <bdi>{unicode.split_where(text, can_break_out).join("")}</bdi>
}

// A browser sets a <bdi> apart by marks like these, so a stray one would move its end.
fn can_break_out(c: Char) -> Bool { c is '\u{2066}'..='\u{2069}' | '\u{1c}'..='\u{1e}' }
