// The books for a period: opening revenue, every movement, and closing revenue.
import ./contracts { Customer, Plan }
import ./months { Period }
import ./movements { Kind, Movement, has_no_transfers, line }

// Only this file can make a Bridge, so any that the page shows is balanced.
pub type Bridge {
  pub readonly opening: Int,
  pub readonly movements: List<Movement>,
  pub readonly closing: Int,
  is_by_plan: Bool,
}
  claim @opening + movements.total(@movements) == @closing
  claim @is_by_plan or has_no_transfers(@movements)

// Opening and closing revenue are both read from the contracts. Neither is derived from the other.
pub fn of_customer(customer: Customer, period: Period, plans: [Plan]) -> Bridge {
  claim result.opening == customer.revenue(period.first - 1, plans)
  claim result.closing == customer.revenue(period.last, plans)
  claim if plans.is_empty() { has_no_transfers(result.movements) }

  opening = customer.revenue(period.first - 1, plans)
  var found = List<Movement>()
  for month in period.first..=period.last {
    invariant opening + movements.total(found) == customer.revenue(month - 1, plans)
    invariant if plans.is_empty() { has_no_transfers(found) }

    found.append(movements.in_month(customer, month, plans))
  }

  closing = customer.revenue(period.last, plans)
  Bridge { opening, movements: found, closing, is_by_plan: not plans.is_empty() }
}

pub fn of(customers: [Customer], period: Period, plans: [Plan]) -> Bridge {
  claim result.opening == customers.sum(customer => customer.revenue(period.first - 1, plans))
  claim result.closing == customers.sum(customer => customer.revenue(period.last, plans))

  var opening = 0, found = List<Movement>(), closing = 0
  for done, customer in customers {
    invariant opening == customers[..done].sum(it => it.revenue(period.first - 1, plans))
    invariant closing == customers[..done].sum(it => it.revenue(period.last, plans))
    invariant opening + movements.total(found) == closing
    invariant if plans.is_empty() { has_no_transfers(found) }

    own = of_customer(customer, period, plans)
    opening += own.opening
    found.extend(own.movements)
    closing += own.closing
  }

  Bridge { opening, movements: found, closing, is_by_plan: not plans.is_empty() }
}

// The kinds that get a line or a column.
pub fn Bridge.kinds(self) -> List<Kind> {
  // No cent is in a kind that's left out.
  claim @opening + result.sum(kind => line(@movements, kind)) == @closing

  if not @is_by_plan { return [:new, :returned, :upgraded, :downgraded, :canceled] }
  [:new, :returned, :upgraded, :transferred_in, :transferred_out, :downgraded, :canceled]
}

pub fn Bridge.total(self, kind: Kind) -> Int {
  claim result == line(@movements, kind)

  @movements.sum(movement => if movement.kind == kind { movement.cents } else { 0 })
}

pub fn Bridge.has(self, kind: Kind) -> Bool { @movements.any(movement => movement.kind == kind) }

pub fn Bridge.net(self) -> Int { @closing - @opening }
