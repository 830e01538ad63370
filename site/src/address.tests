import test_tabs { css, open_tab }
import ./companies/tiers
import ./contract_file/samples { headings, odd_file, odd_names }
import ./fixtures { Tier, reported }
import ./pages {
  bridge_amounts, button_for, example_bridge, load, open_example, open_file, open_northwind,
}

fn parsed(query: Str) -> Address {
  pairs = query.split('&').list()
  parse(
    Company.example.books([]),
    name => pairs.first_where(pair => pair.starts_with("{name}="))?.cut('=').1 else "",
  )
}

type Offset = Int where 0 <= it < 36

test "a link opens the view that it was made from" (
  source: Source,
  a: Offset,
  b: Offset,
  kind: Kind?,
  plans: List<Tier>,
  sizes: List<CompanySize>,
) {
  var chosen = Filter {
    period: Period { first: reported.first + min(a, b), last: reported.first + max(a, b) },
  }

  for plan in plans { chosen = chosen.toggle_plan(tiers.all[plan], tiers.all) }
  for size in sizes { chosen = chosen.toggle_size(size) }

  place = Address {
    source,
    filter: Filter { ..chosen, kind }.without_stray_transfer(),
    customer: "elm-clinic",
  }

  expect parsed("{place.href()}".replace("/?", "")) == place
}

test "a period is put in order, and cut to the reported months" {
  expect parsed("from=9999-12&to=1999-01").filter.period == reported
}

test "a period has the ends that its address gives, whichever is missing or can't be read" (
  a: Offset,
  b: Offset,
) {
  (first, last) = (reported.first + min(a, b), reported.first + max(a, b))
  (from, to) = (months.code(first), months.code(last))
  unreadable = each("", "junk", "2025", "2025-13")
  expect ends_of("from={from}&to={to}") == (from, to)
  expect ends_of("from={unreadable}&to={to}") == ("{to.first_bytes(4)}-01", to)
  expect ends_of("from={from}&to={unreadable}") == (from, "2026-12")
  expect ends_of("from={unreadable}&to={unreadable}") == ("2026-01", "2026-12")
}

fn ends_of(query: Str) -> (Text, Text) {
  period = parsed(query).filter.period
  (months.code(period.first), months.code(period.last))
}

test "a period with no first month doesn't begin before the reported months" {
  books = Books("Acme", months.of(2027, 3), [], [])
  expect parse(books, name => if name == "to" { "2024-06" } else { "" }).filter.period.label()
    == "Apr 2024 – Jun 2024"
}

test "an address that makes no sense shows the latest year" with test_tabs {
  query = each("from=soon&kind=lost&plans=gold", "kind=transferred_in", "from=2999-01&to=2026-01")
  expect bridge_amounts(open_example(query: query)) == example_bridge
}

test "a link that only has a last month opens that year up to it" with test_tabs {
  tab = open_tab(each("/?to=2025-06", "/?from=junk&to=2025-06"))
  expect tab.texts(css(".scope")) == ["Larkspur Software · Jan 2025 – Jun 2025"]
  expect tab.texts(css(".level .amount")) == ["$54,614.54", "$74,292.94"]
}

test "a link that only has one end stays within the reported months" with test_tabs {
  (link, period) = each(("/?to=1999-05", "Jan 2024"), ("/?from=2025-06", "Jun 2025 – Dec 2026"))
  expect open_tab(link).texts(css(".scope")) == ["Larkspur Software · {period}"]
}

test "a link finds its customer and its plan, however a later file spells them" with test_tabs {
  set_time_limit(120s)
  tab = open_file("{headings}\nIşık Ltd,Small,Pro\u{a0}Plus,monthly,100,2025-01,")
  tab.click(css(".plans button"))
  tab.click("Işık Ltd")
  link = tab.address()
  tab.click("Close")
  load(tab, "{headings}\nIŞIK LTD,Small,Pro Plus,monthly,100,2025-01,")
  tab.visit(link)
  expect tab.texts(css(".choice, .customer h2")) == ["Pro Plus plan", "IŞIK LTD"]
}

test "a link that was made when fewer names matched still opens its view" with test_tabs {
  set_time_limit(120s)
  tab = open_file("{headings}\nIşık Ltd,Small,Pro\u{a0}Plus,monthly,100,2025-01,")
  tab.visit("/?books=loaded&plans=49ef199c395cb58d&customer=aa5ceb23805d7038")
  expect tab.count(css(".choice")) == 1 and tab.texts(css(".customer h2")) == ["Işık Ltd"]
}

test "an address has none of a file's names" with test_tabs {
  tab = open_northwind()
  tab.click(button_for("Solo"))
  tab.click("Yew #1")
  expect tab.address().contains("plans=") and tab.address().contains("customer=")
  for word in ["northwind", "solo", "yew"] { expect not tab.address().lower_ascii().contains(word) }
}

test "plans, sheets and their links work whatever the names contain" with test_tabs {
  set_time_limit(120s)
  tab = open_example()
  load(tab, odd_file())
  for index, name in odd_names {
    tab.click(css(".plans button:nth-of-type({index + 1})"))
    tab.click(css(".who button", text: name))
    tab.reload()
    expect tab.texts(css(".customer h2")) == [name]
    tab.press("escape")
    expect tab.texts(css(".choice")) == ["{name} plan"]
    tab.click("Clear filters")
  }
}
