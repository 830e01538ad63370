// The share of revenue that's kept from one month to a later one.
import ./contracts { Customer, Plan, allows }
import ./months { Month, Period }

// What became of the customers who were subscribed in the earlier month.
pub type Kept {
  pub readonly opening: Int = 0,  // What they paid then.
  pub readonly net: Int = 0,  // What they pay now.
  pub readonly gross: Int = 0,  // The same, but with nobody counted for more than they paid then.
  pub readonly elsewhere: Int = 0,  // The part of `net` that's now on plans outside the filter.
  pub readonly customers: Int = 0,
  pub readonly customers_kept: Int = 0,
}
  claim 0 <= @gross <= @opening and @gross <= @net
  claim 0 <= @elsewhere <= @net
  claim 0 <= @customers_kept <= @customers

// `plans` only chooses who's counted at the start. They're then followed to any plan, so that a
// change of plan never looks like a loss.
fn of_customer(customer: Customer, from: Month, to: Month, plans: [Plan]) -> Kept {
  claim result.opening == customer.revenue(from, plans)
  claim result.gross == min(result.opening, customer.revenue(to, []))
  claim if result.opening > 0 { result.net == customer.revenue(to, []) }
  claim if customer.subscription(from) is none { result.net == 0 }

  before = customer.subscription(from) else return Kept {}
  if not allows(plans, before.plan) { return Kept {} }
  after = customer.subscription(to) else return Kept { opening: before.cents, customers: 1 }
  Kept {
    opening: before.cents,
    net: after.cents,
    gross: min(before.cents, after.cents),
    elsewhere: if allows(plans, after.plan) { 0 } else { after.cents },
    customers: 1,
    customers_kept: 1,
  }
}

pub fn between(customers: [Customer], from: Month, to: Month, plans: [Plan]) -> Kept {
  combined(customers.map(customer => of_customer(customer, from, to, plans)))
}

fn combined(parts: [Kept]) -> Kept {
  var whole = Kept {}
  for part in parts { whole.add(part) }
  whole
}

fn Kept.add(edit self, other: Kept) {
  @opening += other.opening
  @net += other.net
  @gross += other.gross
  @elsewhere += other.elsewhere
  @customers += other.customers
  @customers_kept += other.customers_kept
}

pub table Basis  | label: Str {
  since_opening  | "Since opening"
  month_to_month | "Monthly"
}

// `points` has one for each month of `span`.
pub data Series { span: Period, points: List<Kept>, overall: Kept }

pub fn series(customers: [Customer], period: Period, plans: [Plan], basis: Basis) -> Series {
  match basis {
    :since_opening => {
      span = Period { ..period, first: period.first - 1 }
      points = span.months().map(month => between(customers, span.first, month, plans))
      Series { span, overall: points[points.size - 1], points }
    }
    :month_to_month => {
      points = period.months().map(month => between(customers, month - 1, month, plans))
      Series { span: period, overall: combined(points), points }
    }
  }
}
