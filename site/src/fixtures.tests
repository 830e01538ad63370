// Customers and contracts that several tests build or draw.
import ./companies/tiers
import ./rules/contracts { Billing, Contract, Customer, Discount, Percent }
import ./rules/dates { Date }
import ./rules/months { Period }

// The months that both invented companies report.
pub const reported = Period { first: months.of(2024, 1), last: months.of(2026, 12) }

pub fn acme(contracts: List<Contract>) -> Customer {
  Customer { name: "Acme", size: :small, contracts }
}

// A position in `tiers.all`.
pub type Tier = Int where 0 <= it < 4

// With so few months, contracts often overlap, touch, come out of order or begin while paused.
pub type Early = Int where 0 <= it <= 6
pub data Run { first: Early, more: Early }

pub fn Run.period(self) -> Period {
  Period { first: reported.first + @first, last: reported.first + @first + @more }
}

pub data Terms {
  tier: Tier,
  price: u16,
  term: Run,
  billing: Billing = :monthly,
  renews: Bool = false,
  discount: (Percent, Run)? = none,
  pause: Run? = none,
}

pub fn Terms.contract(self) -> Contract {
  Contract {
    plan: tiers.all[@tier],
    billing: @billing,
    price: @price,
    first: Date(@term.period().first),
    last: if @renews { none } else { Date(@term.period().last) },
    discount: @discount.map(((percent, run)) => Discount { percent, during: run.period() }),
    pauses: if @pause is some(run) { [run.period()] } else { [] },
  }
}
