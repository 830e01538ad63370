import test_tabs { BrowserTab, TabStorageArea, css, open_tab }
import ./contract_file/samples { crowd, headings, northwind }
import ./pages { bridge_amounts, button_for, load, northwind_bridge, open_northwind, scope }

with test_tabs

fn menu(tab: BrowserTab) -> List<Text> { tab.texts(css(".books option")) }

fn asks_for_file(tab: BrowserTab) -> Bool {
  tab.texts(css("h1")) == ["This link needs a file of contracts"] and tab.count(css(".amount")) == 0
}

test "loaded books stay in the menu until they're forgotten, and then nothing of them is kept" {
  set_time_limit(120s)
  tab = open_northwind()
  tab.click(button_for("Pro Plus"))
  link = tab.address()
  tab.type("Books", "Larkspur Software")
  expect scope(tab) == "Larkspur Software · Jan 2026 – Dec 2026"
  expect menu(tab) == ["Larkspur Software", "Seven-customer example", "Northwind"]

  tab.click("Forget these books")
  expect menu(tab) == ["Larkspur Software", "Seven-customer example"]
  for area in TabStorageArea.all { expect tab.stored_keys(area) == [] }
  tab.visit(link)
  expect asks_for_file(tab)
}

test "switching to loaded books resets the view, and forgetting them there shows Larkspur" {
  tab = open_northwind()
  tab.visit("/?books=example&from=2026-04&kind=new&sizes=small")
  tab.type("Books", "Northwind")
  expect scope(tab) == "Northwind · Jan 2027 – Mar 2027"
  for control in ["Last month", "End of the period"] {
    expect tab.value(control) == "{months.of(2027, 3)}"
  }

  tab.click("Forget these books")
  expect scope(tab) == "Larkspur Software · Jan 2026 – Dec 2026"
}

test "books that can't be kept are shown anyway, and those that they replaced don't come back" {
  tab = open_northwind()
  expect tab.count(css(".receipt .alert")) == 0
  tab.set_storage_full(true)
  load(tab, crowd(50, 1), name: "Crowd.csv")
  expect scope(tab) == "Crowd · Jan 2027 – Mar 2027"
  expect tab.has_text(css(".receipt .alert"), "This browser couldn't keep these books")
  expect tab.texts(css(".keeping")) == ["Crowd isn't kept, and goes at a reload."]
  tab.reload()
  expect asks_for_file(tab)
}

test "each tab follows what another loads or forgets" {
  set_time_limit(120s)
  (first, second) = (open_tab("/?books=example"), open_tab("/?books=loaded"))
  load(first, northwind)
  expect bridge_amounts(second) == northwind_bridge

  // Neither this month nor the ledger's are in the next books.
  second.click("Month by month")
  second.hover("Show only Mar 2027")
  load(first, crowd(1, 1), name: "Crowd.csv", closing: "2000-01")
  expect scope(second) == "Crowd · Jan 2000"

  second.click("Forget these books")
  expect asks_for_file(first)
}

test "if what's kept has been damaged, the page asks for the file" {
  good = json.encode(KeptFile { name: "Northwind.csv", closing: 24_326, text: northwind })
  tab = open_tab("/?books=loaded")
  tab.store(:local, key, good)
  expect bridge_amounts(tab) == northwind_bridge

  tab.store(
    :local,
    key,
    each(good.first_bytes(99), good.replace("49.5", "x"), good.replace("24326", "-7")),
  )
  tab.reload()
  expect asks_for_file(tab)
}

test "kept books are read by today's rules, and the page asks for the file if those refuse them" {
  text = """
    {headings}
    Işık Ltd,Small,Solo,monthly,100,2026-03-01,2026-03-30
    IŞIK  LTD,Small,Pro,monthly,200,2026-06,
    """
  kept = KeptFile { name: "Old.csv", closing: months.of(2026, 12), text }
  tab = open_tab("/?books=loaded")
  tab.store(:local, key, json.encode(kept))
  tab.reload()
  expect bridge_amounts(tab) == "$0.00 $0.00 +$200.00 $0.00 $0.00 $0.00 $200.00"

  refused = each(text.replace("LTD,Small", "LTD,Large"), text.replace("Pro", "\"Pro\nPlus\""))
  tab.store(:local, key, json.encode(KeptFile { ..kept, text: refused }))
  tab.reload()
  expect asks_for_file(tab)
}

test "kept books that the rules refuse count as none, and stay until another file is loaded" {
  text = "{headings}\n\"Ash\nCo\",Small,Solo,monthly,100,2026-01,"
  stored = json.encode(KeptFile { name: "Old.csv", closing: months.of(2026, 12), text })
  tab = open_tab("/")
  tab.store(:local, key, stored)
  tab.reload()
  expect scope(tab) == "Larkspur Software · Jan 2026 – Dec 2026"
  expect menu(tab) == ["Larkspur Software", "Seven-customer example"]
  expect not tab.is_visible("Forget these books")
  expect tab.stored(:local, key) == stored

  load(tab, northwind)
  expect tab.is_visible("Forget these books")
  expect tab.stored(:local, key)?.contains("Old.csv") == false
}
