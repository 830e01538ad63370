// Words that have names among them. A name may run from right to left, so the page has to know
// where each begins and ends.
pub type Piece = words(Text) | name(Text)
pub type Phrase = List<Piece>

pub fn words(text: Str) -> Phrase { [:words(text)] }

pub fn name(text: Str) -> Phrase { [:name(text)] }

pub fn join(parts: [Phrase], separator: Str) -> Phrase {
  var joined = List<Piece>()
  for index, part in parts {
    if index > 0 { joined.push(:words(separator)) }
    joined.extend(part)
  }

  joined
}

// For what's copied, downloaded or searched. It adds nothing to a name.
pub fn text(phrase: [Piece]) -> Text {
  var plain = ""
  for piece in phrase {
    match piece {
      :words(it) | :name(it) => plain.add(it)
    }
  }

  plain
}
