// The page keeps all that the reader has chosen in its address, so that Back undoes a click and a
// link shows someone else the same figures.
import codec
import sha256
import time { YearMonth }
import unicode
import ./companies/company { Company }
import ./contract_file/names
import ./display/slugs { slug }
import ./rules/books { Books }
import ./rules/contracts { CompanySize, Plan }
import ./rules/filter { Filter }
import ./rules/months { Month, Period }
import ./rules/movements { Kind }

pub type Source = invented(Company) | loaded

pub fn Source.word(self) -> Text {
  if self is :invented(company) { company.name } else { "loaded" }
}

pub fn source_named(word: Str) -> Source {
  if word == Source.loaded.word() { return :loaded }
  :invented(Company.from_name(word) else :larkspur)
}

// What stands for a customer or a plan in an address. A browser sends an address to the page's host
// and keeps it in its history, so a name from a file is only there as a digest.
pub fn Source.word_for(self, name: Str) -> Text {
  if self == :loaded { digest(names.key(name)) } else { slug(name) }
}

// The words that a link may have for a name. An older one has the digest of a key that tells ı from
// i, and one kind of space from another.
pub fn Source.words_for(self, name: Str) -> List<Text> {
  if self != :loaded { return [slug(name)] }
  (key, older) = (names.key(name), unicode.name_key(name))
  if key == older { [digest(key)] } else { [digest(key), digest(older)] }
}

fn digest(key: Str) -> Text { codec.hex(sha256.sha256(key)[..8]) }

// `customer` is the word for the one whose sheet is open, or else "".
pub data Address { source: Source, filter: Filter, customer: Text = "" }

// Anyone can edit an address, so whatever can't be read gets its usual value.
pub fn parse(books: Books, query: fn(Str) -> Text) -> Address {
  // The trend and the ledger only have entries for the reported months.
  spec reported = books.reported()
  claim reported.first <= result.filter.period.first and result.filter.period.last <= reported.last

  source = source_named(query("books"))
  (first, last) = (books.reported().first, books.closing)
  to = (parse_month(query("to")) else last).clamp(first, last)
  from = (parse_month(query("from")) else months.january_of(to)).clamp(first, last)
  chosen = Filter {
    period: Period { first: min(from, to), last: max(from, to) },
    kind: Kind.from_name(query("kind")),
    plans: books.plans.filter(
      plan => source.words_for(plan.label).any(word => lists(query("plans"), word))
    ),
    sizes: CompanySize.all.filter(size => lists(query("sizes"), size.name)),
  }

  Address { source, filter: chosen.without_stray_transfer(), customer: query("customer") }
}

pub fn Address.href(self) -> Href {
  parts: List<(Text, Text)> = [
    ("books", if @source == :invented(:larkspur) { "" } else { @source.word() }),
    ("from", months.code(@filter.period.first)),
    ("to", months.code(@filter.period.last)),
    ("kind", @filter.kind?.name else ""),
    ("plans", @filter.plans.map(plan => @source.word_for(plan.label)).join("-")),
    ("sizes", @filter.sizes.map(size => size.name).join("-")),
    ("customer", @customer),
  ]

  query = parts.filter(((_, value)) => value != "").map(((name, value)) => "{name}={value}")
  Href.on_this_site("/?{query.join("&")}") else panic("every part is a plain word")
}

fn parse_month(text: Str) -> Month? {
  found = try YearMonth.parse(text)
  months.of(found.year, found.month)
}

fn lists(text: Str, name: Str) -> Bool { text.split('-').list().has(name) }
