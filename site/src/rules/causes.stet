// Why revenue moved. A board will ask how much of "upgraded" is only a discount running out.
import ./bridge
import ./contracts { Contract, Customer, Plan }
import ./definitions { line_of }
import ./months { Period }
import ./movements { Kind, Movement, line }

pub type Cause =
  | joined(Plan)
  | came_back(Plan)
  | left(Plan)
  | changed_plan(from: Plan, to: Plan)
  | paused
  | resumed
  | added_seats
  | removed_seats
  | discount_began
  | discount_ended
  | changed_billing
  | changed_price

// `movement` has to be one of this customer's.
pub fn of(customer: Customer, movement: Movement) -> List<Cause> {
  parts_of(customer, movement).map(part => part.cause)
}

// What one cause adds to a movement.
data Part { cause: Cause, cents: Int }

fn parts_of(customer: Customer, movement: Movement) -> List<Part> {
  claim result.sum(part => part.cents) == movement.cents

  (month, plan, cents) = (movement.month, movement.plan, movement.cents)
  before = customer.contract_in(month - 1) else {
    cause: Cause = if movement.kind == :new { :joined(plan) } else { :came_back(plan) }
    return [Part { cause, cents }]
  }

  after = customer.contract_in(month) else return [Part { cause: :left(plan), cents }]
  terms = change_of_terms(before, after, movement)
  if movement.kind.is_transfer { return [Part { cause: terms, cents }] }

  // A discount or a pause gets what it would have moved at the old price, and new terms get the
  // rest. If they pull opposite ways, the stronger one gets the whole movement.
  at_old_price = Contract { ..after, price: before.price, billing: before.billing }.revenue(month)
  conceded = (at_old_price - before.revenue(month - 1)).clamp(min(cents, 0), max(cents, 0))
  concession = change_of_concession(before, after, movement)
  [
    Part { cause: concession, cents: conceded },
    Part { cause: terms, cents: cents - conceded },
  ].filter(part => part.cents != 0)
}

fn change_of_concession(before: Contract, after: Contract, movement: Movement) -> Cause {
  if after.is_paused(movement.month) { return :paused }
  if before.is_paused(movement.month - 1) { return :resumed }
  if movement.kind.is_gain { :discount_ended } else { :discount_began }
}

// If several terms changed in one month, this is the first of them.
fn change_of_terms(before: Contract, after: Contract, movement: Movement) -> Cause {
  if before.plan != after.plan { return :changed_plan(before.plan, after.plan) }
  if movement.kind.is_gain and after.seats > before.seats { return :added_seats }
  if not movement.kind.is_gain and after.seats < before.seats { return :removed_seats }
  if before.billing != after.billing { :changed_billing } else { :changed_price }
}

pub data Tally { kind: Kind, cause: Cause, count: Int = 0, cents: Int = 0 }

// Adds up a view's movements by kind and cause, with the largest first.
pub fn tally(customers: [Customer], period: Period, plans: [Plan]) -> List<Tally> {
  // A line's causes add up to that line.
  claim every kind: Kind {
    explained(result, kind) == line_of(customers, period, kind, plans)
  }

  var tallies = Map<(Kind, Cause), Tally>()
  for done, customer in customers {
    invariant every key, it in tallies { it.kind == key.0 }
    invariant every it: Kind {
      explained(tallies.values(), it) == line_of(customers[..done], period, it, plans)
    }

    moves = bridge.of_customer(customer, period, plans).movements
    for at, movement in moves {
      invariant every it: Kind {
        explained(tallies.values(), it)
          == line_of(customers[..done], period, it, plans) + line(moves[..at], it)
      }

      add_parts(edit tallies, movement.kind, parts_of(customer, movement))
    }
  }

  tallies.values().sorted_by(it => -it.cents.abs())
}

fn add_parts(edit tallies: Map<(Kind, Cause), Tally>, kind: Kind, parts: [Part]) {
  proved require every key, it in tallies { it.kind == key.0 }
  claim every key, it in tallies { it.kind == key.0 }
  claim every it: Kind {
    explained(tallies.values(), it)
      == explained((old tallies).values(), it)
        + if it == kind { parts.sum(part => part.cents) } else { 0 }
  }

  for done, part in parts {
    invariant every key, it in tallies { it.kind == key.0 }
    invariant every it: Kind {
      explained(tallies.values(), it)
        == explained((old tallies).values(), it)
          + if it == kind { parts[..done].sum(earlier => earlier.cents) } else { 0 }
    }

    edit found = tallies.get_or_insert((kind, part.cause), Tally { kind, cause: part.cause })
    found.count += 1
    found.cents += part.cents
  }
}

spec fn explained(tallies: [Tally], kind: Kind) -> Int {
  tallies.sum(it => if it.kind == kind { it.cents } else { 0 })
}
