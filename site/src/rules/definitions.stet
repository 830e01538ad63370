// What the figures mean, as SPEC.md and README.md define them. The claims hold the code to these.
//
// They're never built, and their numbers can't overflow. They read the contracts' fields and call
// none of the code that they judge, so that one slip can't change both.
import ./contracts { Contract, Customer, Plan }
import ./months { Period }
import ./movements { Kind, Movement }

pub spec fn is_during(period: Period, month: Int) -> Bool { period.first <= month <= period.last }

// The number of a month's last day.
pub spec fn end_of(month: Int) -> Int {
  (year, index) = (month.floor_div(12), month.floor_mod(12))
  is_leap = year % 400 == 0 or (year % 4 == 0 and year % 100 != 0)
  [31, if is_leap { 29 } else { 28 }, 31, 30, 31, 30, 31, 31, 30, 31, 30, 31][index]
}

// The contract is in force on the month's last day.
pub spec fn is_in_term(contract: Contract, month: Int) -> Bool {
  opaque

  claim if result { contract.first.month <= month }

  day = (month, end_of(month))
  has_ended = contract.last is some(last) and (last.month, last.day else end_of(last.month)) < day
  (contract.first.month, contract.first.day else 1) <= day and not has_ended
}

// The contract at `index` shares this month with one that was signed later, by their own dates.
pub spec fn is_shared(signed: [Contract], index: Int, month: Int) -> Bool {
  require 0 <= index < signed.size

  is_in_term(signed[index], month) and any later in signed[index + 1..] { is_in_term(later, month) }
}

// A contract ends for good just before the first month that it shares.
pub spec fn applies(signed: [Contract], index: Int, month: Int) -> Bool {
  require 0 <= index < signed.size
  claim if result {
    every later in index + 1..signed.size { not is_in_term(signed[later], month) }
  }

  is_in_term(signed[index], month)
    and every earlier in signed[index].first.month..=month { not is_shared(signed, index, earlier) }
}

pub spec fn is_under_contract(customer: Customer, month: Int) -> Bool {
  any index in 0..customer.contracts.size { applies(customer.contracts, index, month) }
}

// The discounted bill, spread over its months and rounded to the nearest cent. Half a cent goes up.
pub spec fn monthly_share(contract: Contract, month: Int) -> Int {
  claim result >= 0

  if any pause in contract.pauses { is_during(pause, month) } { return 0 }
  percent_paid = match contract.discount {
    some(discount) if is_during(discount.during, month) => 100 - discount.percent
    else => 100
  }

  match contract.billing {
    :monthly => (contract.price * percent_paid + 50) / 100
    :annual => (contract.price * percent_paid + 600) / 1200
  }
}

// No two contracts apply at once, since they'd share the month.
pub spec fn contract_held(customer: Customer, month: Int) -> Contract? {
  claim (result is none) == not is_under_contract(customer, month)
  claim every index, contract in customer.contracts {
    if applies(customer.contracts, index, month) { identical(result, some(contract)) }
  }

  signed = customer.contracts
  index = try range_list(0, signed.size).last_where(it => applies(signed, it, month))
  signed[index]
}

pub spec fn plan_held(customer: Customer, month: Int) -> Plan? {
  claim (result is not none) == is_under_contract(customer, month)

  contract_held(customer, month)?.plan
}

// A customer's MRR, whatever their plan.
pub spec fn paid(customer: Customer, month: Int) -> Int {
  claim result >= 0
  claim if plan_held(customer, month) is none { result == 0 }

  contract = contract_held(customer, month) else return 0
  monthly_share(contract, month)
}

// `all` has each plan that the customers have signed for, and has none twice.
pub spec fn lists_plans(all: [Plan], customers: [Customer]) -> Bool {
  (every plan in all { all.count_of(plan) == 1 }) and every customer in customers {
    every contract in customer.contracts { all.has(contract.plan) }
  }
}

// Choosing no plan shows them all.
pub spec fn is_shown(plan: Plan?, plans: [Plan]) -> Bool {
  plan is some(held) and (plans.size == 0 or plans.has(held))
}

// Whoever had a contract on one of the plans is counted as a customer, even if they were paused.
pub spec fn is_counted(customer: Customer, month: Int, plans: [Plan]) -> Bool {
  is_shown(plan_held(customer, month), plans)
}

pub spec fn paid_on(customer: Customer, month: Int, plans: [Plan]) -> Int {
  if is_shown(plan_held(customer, month), plans) { paid(customer, month) } else { 0 }
}

// A short contract sees no month's end. It may have any price.
pub spec fn is_short(contract: Contract) -> Bool {
  opaque

  claim result == not is_in_term(contract, contract.first.month)

  every month: Int { not is_in_term(contract, month) }
}

pub spec fn is_free_trial(contract: Contract) -> Bool { contract.price == 0 and is_short(contract) }

// This is the rule that tells Returned from New. Any contract but a free trial makes someone a
// former customer, from the month after it starts.
pub spec fn is_former_customer(customer: Customer, month: Int) -> Bool {
  any contract in customer.contracts {
    contract.first.month < month and not is_free_trial(contract)
  }
}

// Whether a customer has a movement of this kind in a month.
pub spec fn happens(customer: Customer, month: Int, kind: Kind) -> Bool {
  (before, after) = (plan_held(customer, month - 1), plan_held(customer, month))
  stays = before is not none and after is not none
  match kind {
    :new => after is not none and not is_former_customer(customer, month)
    :returned => before is none and after is not none and is_former_customer(customer, month)
    :upgraded => stays and paid(customer, month) > paid(customer, month - 1)
    :downgraded => stays and paid(customer, month) < paid(customer, month - 1)
    :transferred_in | :transferred_out => stays and before != after
    :canceled => before is not none and after is none
  }
}

// A transfer carries the lower of the two prices, and any other movement is their difference.
pub spec fn size_of(customer: Customer, month: Int, kind: Kind) -> Int {
  (before, after) = (paid(customer, month - 1), paid(customer, month))
  match kind {
    :transferred_in => min(before, after)
    :transferred_out => -min(before, after)
    else => after - before
  }
}

// A gain is booked to the plan that's held now, and a loss to the one that was held before.
pub spec fn plan_booked(customer: Customer, month: Int, kind: Kind) -> Plan? {
  match kind {
    :new | :returned | :upgraded | :transferred_in => plan_held(customer, month)
    :transferred_out | :downgraded | :canceled => plan_held(customer, month - 1)
  }
}

// A view has the movements that are booked to its plans. With no plan chosen it has no transfers.
pub spec fn is_in_view(customer: Customer, month: Int, kind: Kind, plans: [Plan]) -> Bool {
  is_hidden = plans.size == 0 and kind is :transferred_in | :transferred_out
  happens(customer, month, kind)
    and is_shown(plan_booked(customer, month, kind), plans)
    and not is_hidden
}

// What one customer's month adds to one line of a view.
pub spec fn moved_in(customer: Customer, month: Int, kind: Kind, plans: [Plan]) -> Int {
  if is_in_view(customer, month, kind, plans) { size_of(customer, month, kind) } else { 0 }
}

// The customer did have this movement, and its plan and its amount are right.
pub spec fn is_real(movement: Movement, customer: Customer, plans: [Plan]) -> Bool {
  is_in_view(customer, movement.month, movement.kind, plans)
    and movement.plan == plan_booked(customer, movement.month, movement.kind)
    and movement.cents == size_of(customer, movement.month, movement.kind)
}

pub spec fn months_of(period: Period) -> List<Int> { range_list(period.first, period.last + 1) }

pub spec fn has_had(customer: Customer, period: Period, kind: Kind, plans: [Plan]) -> Bool {
  any month in period.first..=period.last { is_in_view(customer, month, kind, plans) }
}

pub spec fn times_moved(customer: Customer, period: Period, kind: Kind, plans: [Plan]) -> Int {
  months_of(period).count(month => is_in_view(customer, month, kind, plans))
}

pub spec fn moved(customer: Customer, period: Period, kind: Kind, plans: [Plan]) -> Int {
  months_of(period).sum(month => moved_in(customer, month, kind, plans))
}

// A view's revenue in one month.
pub spec fn revenue_of(customers: [Customer], month: Int, plans: [Plan]) -> Int {
  customers.sum(customer => paid_on(customer, month, plans))
}

// The amount on one line of a view.
pub spec fn line_of(customers: [Customer], period: Period, kind: Kind, plans: [Plan]) -> Int {
  customers.sum(customer => moved(customer, period, kind, plans))
}
