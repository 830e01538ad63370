// How one customer's revenue moved from one month to the next.
//
// Every movement is booked to a single plan, as in double-entry bookkeeping. So filtering by plan
// only picks out movements, and each plan's bridge balances by itself.
import ./contracts { Customer, Plan, Subscription, allows }
import ./definitions { is_former_customer, is_in_view, is_real, is_under_contract, moved_in }
import ./months { Month }

pub table Kind    | label: Str        | is_gain: Bool | is_transfer: Bool {
  new             | "New"             | true          | false
  returned        | "Returned"        | true          | false
  upgraded        | "Upgraded"        | true          | false
  transferred_in  | "Transferred in"  | true          | true
  transferred_out | "Transferred out" | false         | true
  downgraded      | "Downgraded"      | false         | false
  canceled        | "Canceled"        | false         | false
}

pub data Movement { month: Month, kind: Kind, plan: Plan, cents: Int }

// Classes the change since the month before. It's none if the customer pays what they did.
pub fn change(customer: Customer, month: Month) -> Movement? {
  claim (result?.cents else 0) == customer.revenue(month, []) - customer.revenue(month - 1, [])

  spec had_contract = is_under_contract(customer, month - 1)
  spec has_contract = is_under_contract(customer, month)
  spec is_former = is_former_customer(customer, month)
  spec rise = customer.revenue(month, []) - customer.revenue(month - 1, [])
  claim (result?.kind == :new) == (has_contract and not is_former)
  claim (result?.kind == :returned) == (has_contract and is_former and not had_contract)
  claim (result?.kind == :canceled) == (had_contract and not has_contract)
  claim (result?.kind == :upgraded) == (had_contract and has_contract and rise > 0)
  claim (result?.kind == :downgraded) == (had_contract and has_contract and rise < 0)

  match (customer.subscription(month - 1), customer.subscription(month)) {
    (none, none) => none
    (none, some(after)) => {
      kind = if customer.is_former_customer(month) { Kind.returned } else { Kind.new }
      Movement { month, kind, plan: after.plan, cents: after.cents }
    }
    (some(before), none) => Movement {
      month,
      kind: :canceled,
      plan: before.plan,
      cents: -before.cents,
    }
    (some(before), some(after)) => change_in_price(month, before, after)
  }
}

// A rise is booked to the plan that earns it, and a fall to the plan that lost it.
fn change_in_price(month: Month, before: Subscription, after: Subscription) -> Movement? {
  cents = after.cents - before.cents
  if cents > 0 {
    return Movement { month, kind: :upgraded, plan: after.plan, cents }
  }

  if cents < 0 {
    return Movement { month, kind: :downgraded, plan: before.plan, cents }
  }

  none
}

// At a change of plan, the revenue that carries over leaves the old plan and enters the new one.
fn transfers(customer: Customer, month: Month) -> List<Movement> {
  before = customer.subscription(month - 1) else return []
  after = customer.subscription(month) else return []
  if before.plan == after.plan { return [] }

  carried = min(before.cents, after.cents)
  [
    Movement { month, kind: :transferred_out, plan: before.plan, cents: -carried },
    Movement { month, kind: :transferred_in, plan: after.plan, cents: carried },
  ]
}

// The customer's movements in a month, as seen from `plans`. With no plan chosen there are no
// transfers, since each pair would cancel out.
pub fn in_month(customer: Customer, month: Month, plans: [Plan]) -> List<Movement> {
  // It has each movement that's in the view, once, and nothing else.
  claim every movement in result {
    movement.month == month and is_real(movement, customer, plans)
  }

  claim has_no_repeats(result)
  claim every kind: Kind {
    count(result, kind) == if is_in_view(customer, month, kind, plans) { 1 } else { 0 }
  }

  claim every kind: Kind { line(result, kind) == moved_in(customer, month, kind, plans) }

  claim customer.revenue(month - 1, plans) + total(result) == customer.revenue(month, plans)
  claim if plans.is_empty() { has_no_transfers(result) }
  claim every movement in result {
    if movement.kind.is_gain { movement.cents >= 0 } else { movement.cents <= 0 }
  }

  // Whatever the filter, someone who has a contract on any plan hasn't canceled.
  claim every movement in result {
    if movement.kind == :canceled { not is_under_contract(customer, month) }
  }

  // A former customer of any plan is never new, and nobody else has returned.
  claim every movement in result {
    if movement.kind == :new { not is_former_customer(customer, month) }
  }

  claim every movement in result {
    if movement.kind == :returned { is_former_customer(customer, month) }
  }

  var found = List<Movement>()
  if not plans.is_empty() {
    found = transfers(customer, month).filter(transfer => plans.has(transfer.plan))
  }

  if change(customer, month) is some(movement) and allows(plans, movement.plan) {
    found.push(movement)
  }

  found
}

// This checks the definition of a former customer from their own side: they signed for a price, or
// had a contract at a month's end. A contract may never apply, but one does in the first month that
// any covers.
pub proof fn a_former_customer_had_a_price_or_a_contract(customer: Customer, month: Int) {
  claim is_former_customer(customer, month) == any contract in customer.contracts {
    contract.first.month < month
      and (contract.price > 0 or is_under_contract(customer, contract.first.month))
  }
}

pub spec fn total(movements: [Movement]) -> Int { movements.sum(movement => movement.cents) }

pub spec fn line(movements: [Movement], kind: Kind) -> Int {
  movements.sum(movement => if movement.kind == kind { movement.cents } else { 0 })
}

pub spec fn count(movements: [Movement], kind: Kind) -> Int {
  movements.count(movement => movement.kind == kind)
}

pub spec fn has_no_repeats(movements: [Movement]) -> Bool {
  every later in 0..movements.size {
    every earlier in 0..later {
      movements[earlier].month != movements[later].month
        or movements[earlier].kind != movements[later].kind
    }
  }
}

pub spec fn has_no_transfers(movements: [Movement]) -> Bool {
  every movement in movements { not movement.kind.is_transfer }
}

// A change of plan is a transfer out of a chosen plan that's left, and into one that's joined.
pub proof fn plan_changes_are_transfers(
  customer: Customer,
  month: Month,
  plans: [Plan],
  before: Subscription,
  after: Subscription,
) {
  require month > Int.min_value()
  require customer.subscription(month - 1) == before and customer.subscription(month) == after

  spec found = in_month(customer, month, plans)
  spec has_moved = before.plan != after.plan
  claim found.any(it => it.kind == :transferred_out) == (has_moved and plans.has(before.plan))
  claim found.any(it => it.kind == :transferred_in) == (has_moved and plans.has(after.plan))
}

// Two customers who differ only in their one-time fees have the same revenue and movements.
pub proof fn fees_are_excluded(a: Customer, b: Customer, month: Month, plans: [Plan]) {
  require identical(a.contracts, b.contracts)
  claim a.revenue(month, plans) == b.revenue(month, plans)
  claim in_month(a, month, plans) == in_month(b, month, plans)
}
