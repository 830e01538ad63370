// Helpers for the page tests. Most of those open the seven-customer example, whose figures can be
// worked out by hand from companies/example.stet.
import csv
import test_tabs { BrowserTab, TestFile, css, open_tab }
import ./companies/company { Accounts, Company }
import ./contract_file/samples { northwind }
import ./fixtures { acme }
import ./rules/contracts { Contract, Customer }

pub fn open_example(query: Str = "") -> BrowserTab { open_tab("/?books=example&{query}") }

pub fn bridge_amounts(tab: BrowserTab) -> Text { tab.texts(css(".bridge .amount")).join(" ") }

pub fn bar_for(kind: Str) -> Text { css(".bridge .kind-{kind}") }

pub fn button_for(plan_or_size: Str) -> Text { css(".segment .name", text: plan_or_size) }

// With no `closing`, it's left as it's offered.
pub fn load(
  tab: BrowserTab,
  contents: [u8],
  name: Str = "Northwind.csv",
  closing: Str? = "2027-03",
) {
  tab.add_file(name, "text/csv", contents)
  tab.click("Load contracts")
  tab.type(css("dialog [type=file]"), name)
  if closing is some(month) { tab.type("Closing month", month) }
  tab.click("Load")
}

// It closes in Dec 2026.
pub fn open_file(text: Str) -> BrowserTab {
  tab = open_example()
  load(tab, text, name: "Contracts.csv", closing: "2026-12")
  tab
}

pub fn open_northwind() -> BrowserTab {
  tab = open_example()
  load(tab, northwind)
  tab
}

// What `bridge_amounts` gives as the example opens, and as each of these two samples does.
pub const example_bridge = "$2,033.33 +$1,500.00 +$240.00 +$850.00 −$380.00 −$300.00 $3,943.33"
pub const dated_bridge = "$540.00 +$470.00 $0.00 +$150.00 $0.00 −$610.00 $550.00"
pub const northwind_bridge = "$674.50 +$60.00 +$120.00 +$458.83 $0.00 −$100.00 $1,213.33"

pub fn scope(tab: BrowserTab) -> Text { tab.texts(css(".scope")).join("") }

// Downloads the view's movements, from the board summary.
pub fn movements_file(tab: BrowserTab) -> TestFile {
  tab.click("Board summary")
  tab.click("Download movements (CSV)")
  tab.click("Close")
  latest_download(tab)
}

pub fn contracts_file(tab: BrowserTab) -> TestFile {
  tab.click("Download contracts")
  latest_download(tab)
}

fn latest_download(tab: BrowserTab) -> TestFile {
  tab.downloads().last() else panic("nothing was downloaded")
}

// The rows under a file's headings.
pub fn rows_in(file: TestFile) -> List<List<Text>> { csv.rows(file.text(), ',')[1..].list() }

// Each movement in the view, as in "2026-01 Ash New 100.00".
pub fn movements_in_view(tab: BrowserTab) -> List<Text> {
  rows_in(movements_file(tab))
    .filter(cells => cells[4] != "Opening")
    .map(cells => "{cells[0]} {cells[1]} {cells[4]} {cells[6]}")
}

// Gives the page one customer, Acme, in place of an invented company's.
pub data OneCustomer { contracts: List<Contract> }

pub OneCustomer is Accounts {
  fn customers(self, _company: Company) -> List<Customer> { [acme(@contracts)] }
}
