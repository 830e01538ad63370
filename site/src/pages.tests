// Helpers for the page tests. Most of those open the seven-customer example, whose figures can be
// worked out by hand from companies/example.stet.
import test_tabs { BrowserTab, css, open_tab }
import ./companies/company { Accounts, Company }
import ./rules/contracts { Contract, Customer }

pub fn open_example(query: Str = "") -> BrowserTab { open_tab("/?books=example&{query}") }

pub fn bridge_amounts(tab: BrowserTab) -> Text { tab.texts(css(".bridge .amount")).join(" ") }

pub fn bar_for(kind: Str) -> Text { css(".bridge .kind-{kind}") }

pub fn button_for(plan_or_size: Str) -> Text { css(".segment .name", text: plan_or_size) }

// Gives the page one customer, Acme, in place of an invented company's.
pub data OneCustomer { contracts: List<Contract> }

pub OneCustomer is Accounts {
  fn customers(self, _company: Company) -> List<Customer> {
    [Customer { name: "Acme", size: :small, contracts: @contracts }]
  }
}
