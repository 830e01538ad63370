// The invented companies.
import ../rules/books { Books }
import ../rules/contracts { Customer }
import ../rules/months
import ./example
import ./invented
import ./tiers

pub table Company | label: Str {
  larkspur        | "Larkspur Software"
  example         | "Seven-customer example"
}

pub fn Company.customers(self) -> List<Customer> {
  match self {
    :larkspur => invented.customers(2)
    :example => example.customers()
  }
}

// The page gets its customers from here, so that a test can draw some that neither company has.
pub port Accounts {
  customers(company: Company) pure -> List<Customer>
}

pub data InventedAccounts {}

pub InventedAccounts is Accounts {
  fn customers(self, company: Company) -> List<Customer> { company.customers() }
}

pub fn Company.books(self, take customers: List<Customer>) -> Books {
  Books(@label, months.of(2026, 12), tiers.all, customers)
}
