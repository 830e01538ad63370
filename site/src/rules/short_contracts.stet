// A short contract, which sees no month's end, has no revenue and no movement of its own. These
// claims are about the definitions, which the bridge, the ledger, the filter and revenue kept are
// each proved to follow.
import ./contracts { Contract, Customer, Plan }
import ./definitions { applies, contract_held, is_in_view, is_short, moved_in, paid, plan_held }
import ./movements { Kind }

// `a` is `b` with a short contract added at `at`.
spec fn has_extra_short_contract(a: [Contract], b: [Contract], at: Int) -> Bool {
  0 <= at < a.size
    and a.size == b.size + 1
    and is_short(a[at])
    and (every i in 0..at { identical(a[i], b[i]) })
    and (every i in at..b.size { identical(a[i + 1], b[i]) })
}

pub proof fn only_make_a_former_customer(
  a: Customer,
  b: Customer,
  at: Int,
  month: Int,
  kind: Kind,
  plans: [Plan],
) {
  require has_extra_short_contract(a.contracts, b.contracts, at)
  claim paid(a, month) == paid(b, month) and plan_held(a, month) == plan_held(b, month)

  // All that it does, if it has a price, is to make a start in a later month a return.
  spec makes_a_return = a.contracts[at].price > 0 and a.contracts[at].first.month < month
  claim match kind {
    :new if makes_a_return => not is_in_view(a, month, :new, plans)
    :returned if makes_a_return => is_in_view(a, month, :returned, plans)
        == (is_in_view(b, month, :new, plans) or is_in_view(b, month, :returned, plans))
      and moved_in(a, month, :returned, plans)
        == moved_in(b, month, :new, plans) + moved_in(b, month, :returned, plans)
    else => is_in_view(a, month, kind, plans) == is_in_view(b, month, kind, plans)
      and moved_in(a, month, kind, plans) == moved_in(b, month, kind, plans)
  }

  hold_the_same(a, b, at, month)
}

proof fn hold_the_same(a: Customer, b: Customer, at: Int, month: Int) {
  require has_extra_short_contract(a.contracts, b.contracts, at)
  claim identical(contract_held(a, month), contract_held(b, month))

  // Those before the short one keep their places, and those after it are one further on in `a`.
  prove every i in 0..at {
    applies(a.contracts, i, month) == applies(b.contracts, i, month)
  } by {
    apply_alike(a.contracts, b.contracts, at, i, i, month)
  }

  prove every i in at..b.contracts.size {
    applies(a.contracts, i + 1, month) == applies(b.contracts, i, month)
  } by {
    apply_alike(a.contracts, b.contracts, at, i + 1, i, month)
  }
}

proof fn apply_alike(a: [Contract], b: [Contract], at: Int, in_a: Int, in_b: Int, month: Int) {
  require has_extra_short_contract(a, b, at)
  require 0 <= in_b < b.size and in_a == if in_b < at { in_b } else { in_b + 1 }
  claim applies(a, in_a, month) == applies(b, in_b, month)
}
