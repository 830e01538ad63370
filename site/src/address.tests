import ./companies/tiers
import ./fixtures { Tier, reported }

fn parsed(query: Str) -> Address {
  pairs = query.split('&').list()
  parse(
    Company.example.books([]),
    name => pairs.first_where(pair => pair.starts_with("{name}="))?.cut('=').1 else "",
  )
}

type Offset = Int where 0 <= it < 36

test "a link opens the view that it was made from" (
  source: Source,
  a: Offset,
  b: Offset,
  kind: Kind?,
  plans: List<Tier>,
  sizes: List<CompanySize>,
) {
  var chosen = Filter {
    period: Period { first: reported.first + min(a, b), last: reported.first + max(a, b) },
  }

  for plan in plans { chosen = chosen.toggle_plan(tiers.all[plan], tiers.all) }
  for size in sizes { chosen = chosen.toggle_size(size) }

  place = Address {
    source,
    filter: Filter { ..chosen, kind }.without_stray_transfer(),
    customer: "elm-clinic",
  }

  expect parsed("{place.href()}".replace("/?", "")) == place
}

test "a period is put in order, and cut to the reported months" {
  expect parsed("from=9999-12&to=1999-01").filter.period == reported
}

test "a period has the ends that its address gives, whichever is missing or can't be read" (
  a: Offset,
  b: Offset,
) {
  (first, last) = (reported.first + min(a, b), reported.first + max(a, b))
  (from, to) = (months.code(first), months.code(last))
  unreadable = each("", "junk", "2025", "2025-13")
  expect ends_of("from={from}&to={to}") == (from, to)
  expect ends_of("from={unreadable}&to={to}") == ("{to.first_bytes(4)}-01", to)
  expect ends_of("from={from}&to={unreadable}") == (from, "2026-12")
  expect ends_of("from={unreadable}&to={unreadable}") == ("2026-01", "2026-12")
}

fn ends_of(query: Str) -> (Text, Text) {
  period = parsed(query).filter.period
  (months.code(period.first), months.code(period.last))
}

test "a period with no first month doesn't begin before the reported months" {
  books = Books("Acme", months.of(2027, 3), [], [])
  expect parse(books, name => if name == "to" { "2024-06" } else { "" }).filter.period.label()
    == "Apr 2024 – Jun 2024"
}
