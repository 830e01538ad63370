// The sets of books that the page can show, and the months that they cover.
import ../rules/contracts { Customer }
import ../rules/months { Period }
import ./example
import ./invented

pub table Company | label: Str {
  larkspur        | "Larkspur Software"
  example         | "Seven-customer example"
}

pub fn Company.customers(self) -> List<Customer> {
  match self {
    :larkspur => invented.customers(2)
    :example => example.customers()
  }
}

// The page gets its customers from here, so that a test can draw some that neither company has.
pub port Accounts {
  customers(company: Company) pure -> List<Customer>
}

pub data InventedAccounts {}

pub InventedAccounts is Accounts {
  fn customers(self, company: Company) -> List<Customer> { company.customers() }
}

// Contracts go back further than this, which is how an early month knows who's returning.
pub const reported = Period { first: months.of(2024, 1), last: months.of(2026, 12) }
pub const latest_year = months.whole_year(2026)
