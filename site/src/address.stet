// The page keeps all that the reader has chosen in its address, so that Back undoes a click and a
// link shows someone else the same figures.
import time { YearMonth }
import ./companies/company { Company }
import ./rules/books { Books }
import ./rules/contracts { CompanySize, Plan }
import ./rules/filter { Filter }
import ./rules/months { Month, Period }
import ./rules/movements { Kind }

// `customer` is the slug of the one whose sheet is open, or else "".
pub data Address { company: Company, filter: Filter, customer: Text = "" }

pub fn slug(name: Str) -> Text { name.lower_ascii().replace(" ", "-") }

pub fn company_named(name: Str) -> Company { Company.from_name(name) else :larkspur }

// Anyone can edit an address, so whatever can't be read gets its usual value.
pub fn parse(books: Books, query: fn(Str) -> Text) -> Address {
  // The trend and the ledger only have entries for the reported months.
  spec reported = books.reported()
  claim reported.first <= result.filter.period.first and result.filter.period.last <= reported.last

  (first, last) = (books.reported().first, books.closing)
  to = (parse_month(query("to")) else last).clamp(first, last)
  from = (parse_month(query("from")) else months.january_of(to)).clamp(first, last)
  chosen = Filter {
    period: Period { first: min(from, to), last: max(from, to) },
    kind: Kind.from_name(query("kind")),
    plans: books.plans.filter(plan => lists(query("plans"), slug(plan.label))),
    sizes: CompanySize.all.filter(size => lists(query("sizes"), size.name)),
  }

  Address {
    company: company_named(query("books")),
    filter: chosen.without_stray_transfer(),
    customer: query("customer"),
  }
}

pub fn Address.href(self) -> Href {
  parts: List<(Text, Text)> = [
    ("books", if @company == :larkspur { "" } else { @company.name }),
    ("from", months.code(@filter.period.first)),
    ("to", months.code(@filter.period.last)),
    ("kind", @filter.kind?.name else ""),
    ("plans", @filter.plans.map(plan => slug(plan.label)).join("-")),
    ("sizes", @filter.sizes.map(size => size.name).join("-")),
    ("customer", @customer),
  ]

  query = parts.filter(((_, value)) => value != "").map(((name, value)) => "{name}={value}")
  Href.on_this_site("/?{query.join("&")}") else panic("every part is a plain word")
}

fn parse_month(text: Str) -> Month? {
  found = try YearMonth.parse(text)
  months.of(found.year, found.month)
}

fn lists(text: Str, name: Str) -> Bool { text.split('-').list().has(name) }
