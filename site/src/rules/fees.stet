// One-time fees are excluded from every view. These claims are about the definitions, which the
// bridge, the ledger, the filter and revenue kept are each proved to follow.
import ./contracts { Customer, Plan }
import ./definitions {
  has_had, is_in_view, line_of, moved, moved_in, months_of, paid, plan_held, revenue_of,
}
import ./months { Period }
import ./movements { Kind }

// `a` and `b` may have any fees.
pub proof fn change_no_customer(
  a: Customer,
  b: Customer,
  period: Period,
  kind: Kind,
  plans: [Plan],
) {
  require identical(a.contracts, b.contracts)
  claim every month: Int {
    paid(a, month) == paid(b, month) and plan_held(a, month) == plan_held(b, month)
  }

  claim moved(a, period, kind, plans) == moved(b, period, kind, plans)
  claim has_had(a, period, kind, plans) == has_had(b, period, kind, plans)
}

pub proof fn change_no_bridge(
  a: [Customer],
  b: [Customer],
  period: Period,
  kind: Kind,
  plans: [Plan],
) {
  require a.size == b.size
  require every i in 0..a.size { identical(a[i].contracts, b[i].contracts) }
  claim revenue_of(a, period.first - 1, plans) == revenue_of(b, period.first - 1, plans)
  claim revenue_of(a, period.last, plans) == revenue_of(b, period.last, plans)
  claim line_of(a, period, kind, plans) == line_of(b, period, kind, plans)
}
