// The share of revenue that's kept from one month to a later one.
import ./contracts { Customer, Plan, allows }
import ./definitions {
  is_counted, is_shown, is_under_contract, paid, paid_on, plan_held, revenue_of,
}
import ./months { Month, Period }

// What became of the customers who were subscribed in the earlier month.
pub type Kept {
  pub readonly opening: Int = 0,  // What they paid then.
  pub readonly net: Int = 0,  // What those who paid anything then pay now.
  pub readonly gross: Int = 0,  // The same, but with nobody counted for more than they paid then.
  pub readonly elsewhere: Int = 0,  // The part of `net` that's now on plans outside the filter.
  pub readonly customers: Int = 0,
  pub readonly customers_kept: Int = 0,
}
  claim 0 <= @gross <= @opening and @gross <= @net
  claim 0 <= @elsewhere <= @net
  claim 0 <= @customers_kept <= @customers

  // Nothing can be kept of nothing. Each customer has a Kept of their own, so nobody can add to a
  // share without having added to what it's a share of.
  claim if @opening == 0 { @net == 0 }

spec fn has_stayed(customer: Customer, from: Int, to: Int, plans: [Plan]) -> Bool {
  is_counted(customer, from, plans) and is_under_contract(customer, to)
}

spec fn net_kept(customer: Customer, from: Int, to: Int, plans: [Plan]) -> Int {
  if paid_on(customer, from, plans) > 0 { paid(customer, to) } else { 0 }
}

spec fn kept_elsewhere(customer: Customer, from: Int, to: Int, plans: [Plan]) -> Int {
  if is_shown(plan_held(customer, to), plans) { 0 } else { net_kept(customer, from, to, plans) }
}

spec fn Kept.is_for(self, customers: [Customer], from: Int, to: Int, plans: [Plan]) -> Bool {
  @opening == revenue_of(customers, from, plans)
    and @net == customers.sum(it => net_kept(it, from, to, plans))
    and @gross == customers.sum(it => min(paid_on(it, from, plans), paid(it, to)))
    and @elsewhere == customers.sum(it => kept_elsewhere(it, from, to, plans))
    and @customers == customers.count(it => is_counted(it, from, plans))
    and @customers_kept == customers.count(it => has_stayed(it, from, to, plans))
}

// `plans` only chooses who's counted at the start. They're then followed to any plan, so that a
// change of plan never looks like a loss.
fn of_customer(customer: Customer, from: Month, to: Month, plans: [Plan]) -> Kept {
  claim result.opening == customer.revenue(from, plans)
  claim result.gross == min(result.opening, customer.revenue(to, []))
  claim if result.opening > 0 { result.net == customer.revenue(to, []) }
  claim if customer.subscription(from) is none { result.net == 0 }
  claim result.net == net_kept(customer, from, to, plans)
  claim result.elsewhere == kept_elsewhere(customer, from, to, plans)
  claim result.customers == if is_counted(customer, from, plans) { 1 } else { 0 }
  claim result.customers_kept == if has_stayed(customer, from, to, plans) { 1 } else { 0 }

  before = customer.subscription(from) else return Kept {}
  if not allows(plans, before.plan) { return Kept {} }
  after = customer.subscription(to) else return Kept { opening: before.cents, customers: 1 }
  if before.cents == 0 { return Kept { customers: 1, customers_kept: 1 } }
  Kept {
    opening: before.cents,
    net: after.cents,
    gross: min(before.cents, after.cents),
    elsewhere: if allows(plans, after.plan) { 0 } else { after.cents },
    customers: 1,
    customers_kept: 1,
  }
}

pub fn between(customers: [Customer], from: Month, to: Month, plans: [Plan]) -> Kept {
  claim result.is_for(customers, from, to, plans)

  combined(customers.map(customer => of_customer(customer, from, to, plans)))
}

spec fn Kept.is_sum_of(self, parts: [Kept]) -> Bool {
  @opening == parts.sum(it => it.opening)
    and @net == parts.sum(it => it.net)
    and @gross == parts.sum(it => it.gross)
    and @elsewhere == parts.sum(it => it.elsewhere)
    and @customers == parts.sum(it => it.customers)
    and @customers_kept == parts.sum(it => it.customers_kept)
}

fn combined(parts: [Kept]) -> Kept {
  claim result.is_sum_of(parts)

  var whole = Kept {}
  for part in parts { whole.add(part) }
  whole
}

fn Kept.add(edit self, other: Kept) {
  @opening += other.opening
  @net += other.net
  @gross += other.gross
  @elsewhere += other.elsewhere
  @customers += other.customers
  @customers_kept += other.customers_kept
}

pub table Basis  | label: Str {
  since_opening  | "Since opening"
  month_to_month | "Monthly"
}

// `points` has one for each month of `span`.
pub data Series { span: Period, points: List<Kept>, overall: Kept }

pub fn series(customers: [Customer], period: Period, plans: [Plan], basis: Basis) -> Series {
  spec is_monthly = basis == :month_to_month
  spec first = if is_monthly { period.first } else { period.first - 1 }
  claim result.span.first == first and result.span.last == period.last
  claim result.points.size == period.last - first + 1
  claim every i, point in result.points {
    point.is_for(customers, if is_monthly { first + i - 1 } else { first }, first + i, plans)
  }

  claim if is_monthly {
    result.overall.is_sum_of(result.points)
  } else {
    result.overall.is_for(customers, first, period.last, plans)
  }

  match basis {
    :since_opening => {
      span = Period { ..period, first: period.first - 1 }
      points = span.months().map(month => between(customers, span.first, month, plans))
      Series { span, overall: points[points.size - 1], points }
    }
    :month_to_month => {
      points = period.months().map(month => between(customers, month - 1, month, plans))
      Series { span: period, overall: combined(points), points }
    }
  }
}
