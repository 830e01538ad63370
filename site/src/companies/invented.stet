// Invents five years of a software company's contracts. The same seed gives the same company.
import random { Rng }
import ../rules/contracts { Billing, CompanySize, Contract, Customer, Discount, Fee, Plan }
import ../rules/dates { Date }
import ../rules/months { Month, Period }
import ./tiers

const lifetime = Period { first: months.of(2022, 1), last: months.of(2026, 12) }

const first_words = """
  Alder Amber Anchor Aspen Basalt Beacon Birch Bramble Cedar Cinder Cobalt Copper Delta Dune Ember
  Fable Fennel Fjord Garnet Grove Harbor Heron Indigo Juniper Kestrel Lantern Marlow Meridian
  Nimbus Orchard Pelican Quarry Rowan Saffron Tandem Thistle Umber Vesper Willow Zephyr
  """

const second_words = """
  Analytics Architects Bakery Capital Clinic Energy Foods Freight Health Labs Legal Media
  Outfitters Robotics Studio Tours
  """

const seat_prices = [19_00, 32_00, 49_00, 79_00]  // There's one for each of the tiers.

fn rank(plan: Plan) -> Int { tiers.all.find(plan) else panic("only those plans are sold") }

// How companies of one size behave. `leaves` and `grows` are their chances in each month.
data Habits { lowest_plan: Plan, seats: Int, pays_annually: F64, leaves: F64, grows: F64 }

table habits(size: CompanySize) -> Habits {
  :small  => Habits { lowest_plan: tiers.starter, seats: 4, pays_annually: 0.15, leaves: 0.034, grows: 0.05 }
  :medium => Habits { lowest_plan: tiers.team, seats: 8, pays_annually: 0.4, leaves: 0.014, grows: 0.09 }
  :large  => Habits { lowest_plan: tiers.business, seats: 14, pays_annually: 0.7, leaves: 0.006, grows: 0.12 }
}

pub fn customers(seed: Int) -> List<Customer> {
  var rng = random.new(seed)
  var names = first_words.words()
    .list()
    .flat_map(first => second_words.words().list().map(second => "{first} {second}"))
  rng.shuffle(edit names)

  var signed = List<Customer>()
  for month in lifetime.months() {
    age = month - lifetime.first
    for _ in 0..age / 8 + rng.between(1, 4) {
      signed.push(invent_customer(edit rng, names[signed.size], month))
    }
  }

  signed
}

fn invent_customer(edit rng: Rng, name: Str, first: Month) -> Customer {
  size = CompanySize.all[rng.weighted([0.56, 0.31, 0.13]) else panic("the weights are positive")]
  var ended = List<Contract>(), current = first_contract(edit rng, size, first)
  for month in first + 1..=lifetime.last {
    if next_contract(edit rng, size, current, month) is some(next) {
      ended.push(Contract { ..current, last: current.last else Date(month - 1) })
      current = next
    } else {
      maybe_stop(edit rng, size, edit current, month)
    }
  }

  ended.push(current)
  Customer { name, size, fees: invent_fees(edit rng, ended), contracts: ended }
}

fn first_contract(edit rng: Rng, size: CompanySize, month: Month) -> Contract {
  usual = habits(size)
  plan = stepped(usual.lowest_plan, if rng.chance(0.35) { 1 } else { 0 })
  billing = if rng.chance(usual.pays_annually) { Billing.annual } else { Billing.monthly }
  var contract = priced(plan, rng.between(usual.seats, usual.seats * 2), billing, month)

  // There's a sale each November.
  if rng.chance(if months.number_of(month) == 11 { 0.8 } else { 0.2 }) {
    during = Period { first: month, last: month + max(billing.months, 3) - 1 }
    contract.discount = Discount { percent: 5 * rng.between(2, 6), during }
  }

  contract
}

// The contract that the customer signs this month, if they sign one.
fn next_contract(edit rng: Rng, size: CompanySize, current: Contract, month: Month) -> Contract? {
  if not current.covers(month) {
    return if rng.chance(0.018) { first_contract(edit rng, size, month) } else { none }
  }

  if current.is_paused(month) or current.percent_off(month) > 0 { return none }
  var plan = current.plan, seats = current.seats, billing = current.billing
  renewed = months_renewed(current, month)
  if rng.chance(habits(size).grows) {
    seats += rng.between(1, 1 + seats / 4)
  } else if rng.chance(0.011) {
    plan = stepped(plan, 1)
  } else if rng.chance(0.006 * renewed) {
    plan = stepped(plan, -1)
  } else if rng.chance(0.016 * renewed) {
    seats -= seats / 4
  } else if rng.chance(0.005) {
    billing = :annual
  }

  if (plan, seats, billing) == (current.plan, current.seats, current.billing) { return none }
  priced(plan, seats, billing, month)
}

// The customer may cancel, or pause. Pauses are commonest in the summer.
fn maybe_stop(edit rng: Rng, size: CompanySize, edit current: Contract, month: Month) {
  if not current.covers(month) or current.is_paused(month) { return }
  pauses = if months.number_of(month) is 6 | 7 { 0.025 } else { 0.004 }
  if rng.chance(habits(size).leaves * months_renewed(current, month)) {
    current.last = Date(month - 1)
  } else if current.billing == :monthly and size != :large and rng.chance(pauses) {
    current.pauses.push(Period { first: month, last: month + rng.below(3) })
  }
}

// A customer can only cut back as a bill falls due. This is how many months that bill is for.
fn months_renewed(contract: Contract, month: Month) -> F64 {
  is_due = (month - contract.first.month) % contract.billing.months == 0
  if is_due { F64(contract.billing.months) } else { 0.0 }
}

fn stepped(plan: Plan, steps: Int) -> Plan { tiers.all.get(rank(plan) + steps) else plan }

// A year costs as much as ten months.
fn priced(plan: Plan, seats: Int, billing: Billing, first: Month) -> Contract {
  Contract {
    plan,
    seats,
    billing,
    price: seat_prices[rank(plan)] * seats * min(billing.months, 10),
    first: Date(first),
  }
}

fn invent_fees(edit rng: Rng, signed: [Contract]) -> List<Fee> {
  var fees = List<Fee>()
  for index, contract in signed {
    if contract.plan == tiers.starter or not rng.chance(if index == 0 { 0.6 } else { 0.1 }) {
      continue
    }

    label = if index == 0 { "Onboarding" } else { "Training" }
    fees.push(Fee { date: contract.first, label, cents: 250_00 * contract.seats.ceil_div(4) })
  }

  fees
}
