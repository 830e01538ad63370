// Names as an address or a file's name has them, as in "elm-clinic".
import unicode

pub fn slug(name: Str) -> Text { unicode.lower(name).replace(" ", "-") }
