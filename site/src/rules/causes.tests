import ../companies/company { Company }
import ../companies/tiers
import ../display/phrases
import ../display/wording
import ../fixtures { acme }
import ./contracts { Discount, Percent }
import ./dates { Date }

const team = Contract { plan: tiers.team, seats: 5, price: 1200, first: Date(1) }
const next = Contract { ..team, first: Date(3) }

// The causes in months 3 and 4, for a customer on `team` who signs `contract`.
fn causes_after(contract: Contract) -> List<Cause> {
  customer = acme([team, contract])
  bridge.of_customer(customer, Period { first: 3, last: 4 }, []).movements
    .flat_map(it => of(customer, it))
}

test "each change to a contract has its own cause" {
  discount = Discount { percent: 10, during: months.only(3) }
  expect causes_after(Contract { ..next, discount }) == [:discount_began, :discount_ended]
  expect causes_after(Contract { ..next, pauses: [months.only(3)] }) == [:paused, :resumed]
  expect causes_after(Contract { ..next, seats: 6, price: 1400 }) == [:added_seats]
  expect causes_after(Contract { ..next, seats: 4, price: 1000 }) == [:removed_seats]
  expect causes_after(Contract { ..next, billing: :annual, price: 12000 }) == [:changed_billing]
}

test "more seats don't explain a fall" {
  expect causes_after(Contract { ..next, seats: 6, price: 1000 }) == [:changed_price]
}

test "fewer seats or a discount don't explain a movement in the opposite direction" {
  expect causes_after(Contract { ..next, seats: 4, price: 1400 }) == [:changed_price]

  discount = Discount { percent: 10, during: months.only(3) }
  dearer = Contract { ..next, price: 2000, discount }
  customer = acme([team, dearer, Contract { ..team, first: Date(4) }])

  expect tally([customer], Period { first: 3, last: 4 }, []) == [
    Tally { kind: :upgraded, cause: :changed_price, count: 1, cents: 600 },
    Tally { kind: :downgraded, cause: :changed_price, count: 1, cents: -600 },
  ]
}

test "a pause on a new plan explains the fall, but not the transfer" {
  paused = Contract { ..next, plan: tiers.business, pauses: [months.only(3)] }
  customer = acme([team, paused])
  expect tally([customer], months.only(3), [tiers.team]) == [
    Tally { kind: :downgraded, cause: :paused, count: 1, cents: -1200 },
    Tally { kind: :transferred_out, cause: :changed_plan(tiers.team, tiers.business), count: 1 },
  ]
}

fn upgrades_of(name: Str, month: Int) -> List<(Cause, Int)> {
  named = Company.larkspur.customers().filter(it => it.name == name)
  tally(named, months.only(month), []).map(it => (it.cause, it.cents))
}

test "a sale is told from a discount or a pause that ends in the same month" {
  // 30% off $588 ran out as they moved up to $948.
  expect upgrades_of("Amber Media", months.of(2025, 8))
    == [(:changed_plan(tiers.business, tiers.enterprise), 360_00), (:discount_ended, 176_40)]

  // They paused with eight seats at $32, and resumed with nine.
  expect upgrades_of("Fjord Studio", months.of(2026, 3))
    == [(:resumed, 256_00), (:added_seats, 32_00)]
}

// With no `percent`, it's a pause. That either ends as the price rises, or begins as it falls.
test "each cause gets as much whether new terms come with a discount or a pause, or a month later" (
  percent: Percent?,
  plan: Plan?,
  seats: u8,
  old_price: u16,
  new_price: u16,
) {
  during = if new_price > old_price { months.only(2) } else { Period { first: 3, last: 4 } }
  earlier = Contract {
    ..team,
    price: old_price,
    discount: percent.map(it => Discount { percent: it, during }),
    pauses: if percent is none { [during] } else { [] },
  }

  later = Contract { ..earlier, plan: plan else earlier.plan, seats, price: new_price }
  expect tally_of([earlier, Contract { ..later, first: Date(3) }])
    == tally_of([earlier, Contract { ..later, first: Date(4) }])
}

fn tally_of(signed: List<Contract>) -> List<Tally> {
  tally([acme(signed)], Period { first: 3, last: 4 }, [])
    .sorted_by(it => phrases.text(wording.of_cause(it.cause)))
}
