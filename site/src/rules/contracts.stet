// What customers have signed, and the monthly recurring revenue (MRR) that follows from it.
// All money is in whole cents.
import ./dates { Date }
import ./definitions {
  contract_held, is_in_term, is_shared, is_under_contract, monthly_share, paid, paid_on, plan_held,
}
import ./months { Month, Period }

pub data Plan { key label: Text }

pub table CompanySize | label: Str | people: Str {
  small               | "Small"    | "Under 50 people"
  medium              | "Mid-size" | "50 to 499 people"
  large               | "Large"    | "500 or more people"
}

pub table Billing | months: Int {
  monthly         | 1
  annual          | 12
}

pub type Amount = Int where it >= 0
pub type Percent = Int where 0 <= it <= 100

pub data Discount { percent: Percent, during: Period }

// It's in force from `first` through `last`. Where one of those has no day, it has the whole month.
pub data Contract {
  plan: Plan,
  seats: Int = 1,
  billing: Billing = :monthly,
  price: Amount,  // This is one bill for all the seats, before any discount.
  first: Date,
  last: Date? = none,  // This is none while the contract goes on renewing.
  discount: Discount? = none,
  pauses: List<Period> = [],
} where last is not some(end) or dates.are_in_order(first, end)

// A charge that's made once, such as for onboarding. Its day changes no figure.
pub data Fee { date: Date, label: Text, cents: Amount }

pub data Customer {
  name: Text,
  size: CompanySize,
  contracts: List<Contract>,  // These are in the order that they were signed.
  fees: List<Fee> = [],
}

// Whether it's in force on the month's last day, which is when a board sees revenue.
pub fn Contract.covers(self, month: Month) -> Bool {
  claim result == is_in_term(self, month)

  // One that gives only months counts in all of them, and in no others.
  claim if @first.day is none and @last?.day is none {
    result == (@first.month <= month <= (@last?.month else month))
  }

  if month < @first.month { return false }
  last = @last else return true
  if month == last.month and last.day is some(day) { return day == dates.days_in(month) }
  month <= last.month
}

// A short contract sees no month's end, so it has no revenue, and no movement of its own.
pub fn Contract.is_short(self) -> Bool {
  claim result == definitions.is_short(self)

  not @covers(@first.month)
}

fn Contract.is_free_trial(self) -> Bool { @price == 0 and @is_short() }

pub fn Contract.is_paused(self, month: Month) -> Bool { @pauses.any(pause => pause.has(month)) }

pub fn Contract.percent_off(self, month: Month) -> Percent {
  if @discount is some(discount) and discount.during.has(month) { discount.percent } else { 0 }
}

// This is the only place where revenue is rounded. Every other amount is a sum of these.
pub fn Contract.revenue(self, month: Month) -> Amount {
  claim result == monthly_share(self, month)
  claim result <= @price
  claim if @is_paused(month) { result == 0 }

  // Otherwise it's within half a cent of the discounted bill, spread evenly over its months.
  spec error = result * @billing.months * 100 - @price * (100 - @percent_off(month))
  claim @is_paused(month) or -50 * @billing.months < error <= 50 * @billing.months

  if @is_paused(month) { return 0 }
  hundredths = @price * (100 - @percent_off(month))
  (hundredths + 50 * @billing.months) / (100 * @billing.months)
}

fn Contract.first_month_shared(self, other: Contract) -> Month? {
  month = max(@first.month, other.first.month)
  if @covers(month) and other.covers(month) { month } else { none }
}

// The first month that the contract at `index` shares with one that was signed later. That goes by
// the dates that both were signed with, even if the later one has been replaced too.
pub fn Customer.replaced_in(self, index: Int) -> Month? {
  require 0 <= index < @contracts.size
  claim if result is some(month) { is_shared(@contracts, index, month) }
  claim every month: Month {
    if is_shared(@contracts, index, month) { result is some(first) and first <= month }
  }

  var earliest: Month? = none
  for later in index + 1..@contracts.size {
    shared = @contracts[index].first_month_shared(@contracts[later]) else continue
    earliest = min(shared, earliest else shared)
  }

  earliest
}

// If several contracts cover the month, the one that was signed last has replaced the others. It
// may have been replaced too, by one that has since ended.
pub fn Customer.contract_in(self, month: Month) -> read Contract? {
  claim identical(result, contract_held(self, month))

  index = try @contracts.find_last_where(contract => contract.covers(month))
  if @replaced_in(index) is some(replaced) and replaced <= month { return none }
  @contracts[index]
}

// A former customer who starts again in this month has returned, and isn't new.
pub fn Customer.is_former_customer(self, month: Month) -> Bool {
  claim result == definitions.is_former_customer(self, month)

  @contracts.any(it => it.first.month < month and not it.is_free_trial())
}

// What a customer has in one month. One who's paused still has a subscription, at no cents.
pub data Subscription { plan: Plan, cents: Amount }

pub fn Customer.subscription(self, month: Month) -> Subscription? {
  claim (result is none) == not is_under_contract(self, month)
  claim result?.plan == plan_held(self, month)
  claim (result?.cents else 0) == paid(self, month)

  contract = try @contract_in(month)
  Subscription { plan: contract.plan, cents: contract.revenue(month) }
}

// An empty choice lets everything through.
pub fn allows<T: Equal>(chosen: [T], item: T) -> Bool { chosen.is_empty() or chosen.has(item) }

pub fn revenue_on(subscription: Subscription?, plans: [Plan]) -> Amount {
  if subscription is some(held) and allows(plans, held.plan) { held.cents } else { 0 }
}

// The customer's MRR in a month, if they're on one of `plans`. Pass [] for any plan.
pub fn Customer.revenue(self, month: Month, plans: [Plan]) -> Int {
  claim result == paid_on(self, month, plans)

  // No revenue is shown that isn't from a contract in force on the month's last day.
  claim result == 0 or any contract in @contracts {
    is_in_term(contract, month) and result == monthly_share(contract, month)
  }

  revenue_on(@subscription(month), plans)
}

// A fee belongs to the plan that the customer was on when it was charged.
pub fn Customer.fees_in(self, period: Period, plans: [Plan]) -> Int {
  @fees.filter(fee => period.has(fee.date.month)).sum(fee => {
    plan = @subscription(fee.date.month)?.plan
    if plans.is_empty() or plans.any(chosen => chosen == plan) { fee.cents } else { 0 }
  })
}

// Once a later contract has taken over a month from an earlier one, the earlier one never brings in
// revenue again. So `a` and `b`, who differ only in what it charges, pay the same from then on.
pub proof fn a_replaced_contract_never_comes_back(
  a: Customer,
  b: Customer,
  earlier: Int,
  later: Int,
  taken: Month,
  month: Month,
) {
  require 0 <= earlier < later < a.contracts.size and a.contracts.size == b.contracts.size
  require every i in 0..a.contracts.size {
    i == earlier or identical(a.contracts[i], b.contracts[i])
  }

  require a.contracts[earlier].first.month == b.contracts[earlier].first.month
  require a.contracts[earlier].last == b.contracts[earlier].last
  require a.contracts[earlier].covers(taken) and a.contracts[later].covers(taken) and taken <= month
  claim a.subscription(month) == b.subscription(month)
}

// Nor is any revenue lost from a contract until a later one does take over a month from it.
pub proof fn a_contract_pays_until_replaced(customer: Customer, index: Int, month: Month) {
  require 0 <= index < customer.contracts.size and customer.contracts[index].covers(month)
  require every later in customer.contracts[index + 1..] {
    every earlier in customer.contracts[index].first.month..=month {
      not is_in_term(later, earlier)
    }
  }

  claim customer.revenue(month, []) == monthly_share(customer.contracts[index], month)
}
