// What the figures mean, as SPEC.md and README.md define them. The claims hold the code to these.
//
// They're never built, and their numbers can't overflow. They read the contracts' fields and call
// none of the code that they judge, so that one slip can't change both.
import ./contracts { Contract, Customer, Plan }
import ./months { Period }

pub spec fn is_during(period: Period, month: Int) -> Bool { period.first <= month <= period.last }

pub spec fn is_in_term(contract: Contract, month: Int) -> Bool {
  has_ended = contract.last is some(last) and last < month
  contract.first <= month and not has_ended
}

pub spec fn is_under_contract(customer: Customer, month: Int) -> Bool {
  any contract in customer.contracts { is_in_term(contract, month) }
}

// The discounted bill, spread over its months and rounded to the nearest cent. Half a cent goes up.
pub spec fn monthly_share(contract: Contract, month: Int) -> Int {
  claim result >= 0

  if any pause in contract.pauses { is_during(pause, month) } { return 0 }
  percent_paid = match contract.discount {
    some(discount) if is_during(discount.during, month) => 100 - discount.percent
    else => 100
  }

  match contract.billing {
    :monthly => (contract.price * percent_paid + 50) / 100
    :annual => (contract.price * percent_paid + 600) / 1200
  }
}

// Where contracts overlap, the one that was signed later applies.
pub spec fn contract_held(customer: Customer, month: Int) -> Contract? {
  customer.contracts.last_where(contract => is_in_term(contract, month))
}

pub spec fn plan_held(customer: Customer, month: Int) -> Plan? {
  claim (result is not none) == is_under_contract(customer, month)

  contract_held(customer, month)?.plan
}

// A customer's MRR, whatever their plan.
pub spec fn paid(customer: Customer, month: Int) -> Int {
  claim result >= 0
  claim if plan_held(customer, month) is none { result == 0 }

  contract = contract_held(customer, month) else return 0
  monthly_share(contract, month)
}

// Choosing no plan shows them all.
pub spec fn is_shown(plan: Plan?, plans: [Plan]) -> Bool {
  plan is some(held) and (plans.size == 0 or plans.has(held))
}

pub spec fn paid_on(customer: Customer, month: Int, plans: [Plan]) -> Int {
  if is_shown(plan_held(customer, month), plans) { paid(customer, month) } else { 0 }
}
