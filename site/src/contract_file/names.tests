import test_tabs { css }
import ../pages { bridge_amounts, load, open_file }
import ../rules/bridge
import ../rules/books { Books }
import ../rules/months
import ./loaded
import ./samples { headings }

// Each list has ways to write one letter, which is like no other list's.
const letters: List<List<Text>> = [
  ["i", "I", "ı", "İ", "I\u{307}", "i\u{307}"],
  [" ", "  ", "\t", "\u{b}", "\u{a0}", "\u{1680}", "\u{2009}", "\u{202f}", " \u{3000}\t"],
  ["í", "Í", "ı\u{301}", "İ\u{301}"],
  ["ị", "Ị", "ı\u{323}", "İ\u{323}"],
  ["z", "Z"],
  ["ż", "Ż", "z\u{307}"],
  ["ß", "ss", "SS"],
  ["σ", "ς", "Σ"],
  ["-"],
  ["\u{200b}"],
  ["\u{feff}"],
]

// The second row follows on from the first. Each has its name as both its Customer and its Plan.
fn books_of(first: Str, second: Str) -> Books {
  text = """
    {headings}
    {first},Small,{first},monthly,100,2025-01,2026-03
    {second},Small,{second},monthly,200,2026-04,
    """
  loaded.read("Names.csv", months.of(2026, 12), text).books
}

fn expect_read_as(names: [Text], books: Books) {
  expect books.customers.map(it => it.name) == names and books.plans.map(it => it.label) == names
  expect bridge.of(books.customers, books.year_so_far(), []).has(:canceled) == (names.size > 1)
}

fn written(letter: u8, way: u8) -> Text {
  ways = letters[letter % letters.size]
  ways[way % ways.size]
}

test "however a name's letters and spaces are written, it's one customer and one plan" (
  spelling: List<(u8, u8, u8)>,
) {
  first = "A{spelling.map(((letter, way, _)) => written(letter, way)).join("")}b"
  second = "a{spelling.map(((letter, _, way)) => written(letter, way)).join("")}B"
  expect_read_as([first], books_of(first, second))
}

test "names that differ by a letter, an accent or a space are two" {
  (a, b) = (each(0..letters.size), each(0..letters.size))
  for one in letters[a] {
    first = "Pi{one}a"
    expect_read_as([first, "Pia"], books_of(first, "Pia"))
    for other in letters[b] {
      second = "Pi{other}a"
      expect_read_as(if a == b { [first] } else { [first, second] }, books_of(first, second))
    }
  }
}

test "names that Unicode's own rules match are one" (drawn: Text) {
  first = "A{unicode.split_where(drawn, c => c.is_space() or c is ',' | '"').join("")}b"
  second = each(unicode.upper(first), unicode.lower(first), unicode.nfd(first))
  if unicode.name_key(first) == unicode.name_key(second) {
    expect_read_as([first], books_of(first, second))
  }
}

const turkish = """
  {headings}
  Işık Ltd,Small,Solo,monthly,100,2025-01,2026-03
  IŞIK LTD,Small,Pro,monthly,200,2026-04,
  İpek,Small,Solo,monthly,40,2025-01,2026-03
  ipek,Small,Solo,monthly,40,2026-06,
  """

test "Turkish capitals don't split a customer" with test_tabs {
  set_time_limit(120s)
  tab = open_file(turkish)
  expect tab.has_text(css(".receipt"), "Read 2 customers,")
  expect tab.texts(css(".who button")) == ["Işık Ltd", "İpek"]
  expect bridge_amounts(tab) == "$140.00 $0.00 +$40.00 +$100.00 $0.00 −$40.00 $240.00"
}

const spaced = """
  {headings}
  Ash Co,Small,Pro Plus,monthly,100,2025-01,2026-03
  Ash\u{a0}Co,Small,Pro\u{a0}Plus,monthly,200,2026-04,2026-08
  Ash  Co,Small,Pro Plus,monthly,250,2026-09,
  AshCo,Small,Pro Plus,monthly,10,2026-05,
  """

test "the kind and the number of spaces don't split a customer or a plan" with test_tabs {
  set_time_limit(120s)
  tab = open_file(spaced)
  expect tab.has_text(css(".receipt"), "Read 2 customers,")
  expect tab.texts(css(".who button")) == ["Ash Co", "AshCo"]
  expect tab.texts(css(".plans .name")) == ["Pro Plus"]
  expect bridge_amounts(tab) == "$100.00 +$10.00 $0.00 +$150.00 $0.00 $0.00 $260.00"

  load(tab, spaced.replace("Ash\u{a0}Co,Small", "Ash\u{a0}Co,Large"))
  expect tab.texts(css(".refusal li b")) == ["Row 3, Size"]
}
