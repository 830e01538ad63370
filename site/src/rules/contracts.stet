// What customers have signed, and the monthly recurring revenue (MRR) that follows from it.
// All money is in whole cents.
import ./definitions { is_in_term, monthly_share, paid, paid_on, plan_held }
import ./months { Month, Period }

pub table Plan | label: Str {
  starter      | "Starter"
  team         | "Team"
  business     | "Business"
  enterprise   | "Enterprise"
}

pub table CompanySize | label: Str | people: Str {
  small               | "Small"    | "Under 50 people"
  medium              | "Mid-size" | "50 to 499 people"
  large               | "Large"    | "500 or more people"
}

pub table Billing | months: Int {
  monthly         | 1
  annual          | 12
}

pub type Amount = Int where it >= 0
pub type Percent = Int where 0 <= it <= 100

pub data Discount { percent: Percent, during: Period }

// A contract lasts at least a month. Otherwise someone could "return" who was never a customer.
pub data Contract {
  plan: Plan,
  seats: Int = 1,
  billing: Billing = :monthly,
  price: Amount,  // This is one bill for all the seats, before any discount.
  first: Month,
  last: Month? = none,  // This is none while the contract goes on renewing.
  discount: Discount? = none,
  pauses: List<Period> = [],
} where first <= (last else first)

// A charge that's made once, such as for onboarding.
pub data Fee { month: Month, label: Text, cents: Amount }

pub data Customer {
  name: Text,
  size: CompanySize,
  contracts: List<Contract>,  // These are in the order that they were signed.
  fees: List<Fee> = [],
}

pub fn Contract.covers(self, month: Month) -> Bool {
  claim result == is_in_term(self, month)

  @first <= month and month <= (@last else month)
}

pub fn Contract.is_paused(self, month: Month) -> Bool { @pauses.any(pause => pause.has(month)) }

pub fn Contract.percent_off(self, month: Month) -> Percent {
  if @discount is some(discount) and discount.during.has(month) { discount.percent } else { 0 }
}

// This is the only place where revenue is rounded. Every other amount is a sum of these.
pub fn Contract.revenue(self, month: Month) -> Amount {
  claim result == monthly_share(self, month)
  claim result <= @price
  claim if @is_paused(month) { result == 0 }

  // Otherwise it's within half a cent of the discounted bill, spread evenly over its months.
  spec error = result * @billing.months * 100 - @price * (100 - @percent_off(month))
  claim @is_paused(month) or -50 * @billing.months < error <= 50 * @billing.months

  if @is_paused(month) { return 0 }
  hundredths = @price * (100 - @percent_off(month))
  (hundredths + 50 * @billing.months) / (100 * @billing.months)
}

// If several contracts cover the month, the one that was signed last has replaced the others.
pub fn Customer.contract_in(self, month: Month) -> read Contract? {
  @contracts.last_where(contract => contract.covers(month))
}

// What a customer has in one month. One who's paused still has a subscription, at no cents.
pub data Subscription { plan: Plan, cents: Amount }

pub fn Customer.subscription(self, month: Month) -> Subscription? {
  claim (result is none) == every contract in @contracts { not contract.covers(month) }
  claim result?.plan == plan_held(self, month)
  claim (result?.cents else 0) == paid(self, month)

  contract = try @contract_in(month)
  Subscription { plan: contract.plan, cents: contract.revenue(month) }
}

// An empty choice lets everything through.
pub fn allows<T: Equal>(chosen: [T], item: T) -> Bool { chosen.is_empty() or chosen.has(item) }

pub fn revenue_on(subscription: Subscription?, plans: [Plan]) -> Amount {
  if subscription is some(held) and allows(plans, held.plan) { held.cents } else { 0 }
}

// The customer's MRR in a month, if they're on one of `plans`. Pass [] for any plan.
pub fn Customer.revenue(self, month: Month, plans: [Plan]) -> Int {
  claim result == paid_on(self, month, plans)

  revenue_on(@subscription(month), plans)
}

// A fee belongs to the plan that the customer was on when it was charged.
pub fn Customer.fees_in(self, period: Period, plans: [Plan]) -> Int {
  @fees.filter(fee => period.has(fee.month)).sum(fee => {
    plan = @subscription(fee.month)?.plan
    if plans.is_empty() or plans.any(chosen => chosen == plan) { fee.cents } else { 0 }
  })
}
