// A bridge has a period's opening revenue, every movement, and its closing revenue.
import ./contracts { Customer, Plan }
import ./definitions {
  is_former_customer, is_in_view, is_real, is_under_contract, line_of, moved, moved_in, revenue_of,
  times_moved,
}
import ./months { Month, Period }
import ./movements { Kind, Movement, count, has_no_repeats, has_no_transfers, line }

// Only this file can make a Bridge, so any that the page shows is balanced.
pub type Bridge {
  pub readonly opening: Int,
  pub readonly movements: List<Movement>,
  pub readonly closing: Int,
  is_by_plan: Bool,
}
  claim @opening + movements.total(@movements) == @closing
  claim @is_by_plan or has_no_transfers(@movements)

// Opening and closing revenue are both read from the contracts. Neither is derived from the other.
pub fn of_customer(customer: Customer, period: Period, plans: [Plan]) -> Bridge {
  claim result.opening == customer.revenue(period.first - 1, plans)
  claim result.closing == customer.revenue(period.last, plans)
  claim if plans.is_empty() { has_no_transfers(result.movements) }

  // It has each of the customer's movements in the view, once, and nothing else.
  claim every movement in result.movements {
    period.first <= movement.month <= period.last and is_real(movement, customer, plans)
  }

  claim has_no_repeats(result.movements)
  claim every kind: Kind {
    count(result.movements, kind) == times_moved(customer, period, kind, plans)
  }

  claim every kind: Kind {
    line(result.movements, kind) == moved(customer, period, kind, plans)
  }

  // Nobody is canceled while they have a contract, and a former customer is never new.
  claim every movement in result.movements {
    if movement.kind == :canceled { not is_under_contract(customer, movement.month) }
  }

  claim every movement in result.movements {
    if movement.kind == :new { not is_former_customer(customer, movement.month) }
  }

  opening = customer.revenue(period.first - 1, plans)
  var found = List<Movement>()
  for month in period.first..=period.last {
    invariant opening + movements.total(found) == customer.revenue(month - 1, plans)
    invariant if plans.is_empty() { has_no_transfers(found) }
    invariant every movement in found {
      period.first <= movement.month < month and is_real(movement, customer, plans)
    }

    invariant has_no_repeats(found)
    invariant every kind: Kind {
      count(found, kind)
        == range_list(period.first, month).count(it => is_in_view(customer, it, kind, plans))
    }

    invariant every kind: Kind {
      line(found, kind)
        == range_list(period.first, month).sum(it => moved_in(customer, it, kind, plans))
    }

    found.append(movements.in_month(customer, month, plans))
  }

  closing = customer.revenue(period.last, plans)
  Bridge { opening, movements: found, closing, is_by_plan: not plans.is_empty() }
}

pub fn of(customers: [Customer], period: Period, plans: [Plan]) -> Bridge {
  claim result.opening == revenue_of(customers, period.first - 1, plans)
  claim result.closing == revenue_of(customers, period.last, plans)
  claim every movement in result.movements {
    period.first <= movement.month <= period.last
      and any customer in customers { is_real(movement, customer, plans) }
  }

  // Each line has the amount and the number of its customers' movements of that kind.
  claim every kind: Kind {
    line(result.movements, kind) == line_of(customers, period, kind, plans)
  }

  claim every kind: Kind {
    count(result.movements, kind) == customers.sum(it => times_moved(it, period, kind, plans))
  }

  var opening = 0, found = List<Movement>(), closing = 0
  for done, customer in customers {
    // This is the bridge of the customers so far.
    invariant opening == revenue_of(customers[..done], period.first - 1, plans)
    invariant closing == revenue_of(customers[..done], period.last, plans)

    invariant every kind: Kind {
      line(found, kind) == line_of(customers[..done], period, kind, plans)
    }

    invariant every kind: Kind {
      count(found, kind) == customers[..done].sum(it => times_moved(it, period, kind, plans))
    }

    own = of_customer(customer, period, plans)
    opening += own.opening
    found.extend(own.movements)
    closing += own.closing
  }

  Bridge { opening, movements: found, closing, is_by_plan: not plans.is_empty() }
}

// The kinds that get a line or a column.
pub fn Bridge.kinds(self) -> List<Kind> {
  // No cent is in a kind that's left out.
  claim @opening + result.sum(kind => line(@movements, kind)) == @closing
  claim every movement in @movements { result.count(kind => kind == movement.kind) == 1 }

  if not @is_by_plan { return [:new, :returned, :upgraded, :downgraded, :canceled] }
  [:new, :returned, :upgraded, :transferred_in, :transferred_out, :downgraded, :canceled]
}

pub fn Bridge.total(self, kind: Kind) -> Int {
  claim result == line(@movements, kind)

  @movements.sum(movement => if movement.kind == kind { movement.cents } else { 0 })
}

pub fn Bridge.has(self, kind: Kind) -> Bool {
  claim result == (count(@movements, kind) > 0)

  @movements.any(movement => movement.kind == kind)
}

pub fn Bridge.net(self) -> Int { @closing - @opening }
