// Why revenue moved. A board will ask how much of "upgraded" is only a discount running out.
import ./bridge
import ./contracts { Contract, Customer, Plan }
import ./definitions { line_of }
import ./months { Period }
import ./movements { Kind, Movement, line }

pub type Cause =
  | joined(Plan)
  | came_back(Plan)
  | left(Plan)
  | changed_plan(from: Plan, to: Plan)
  | paused
  | resumed
  | added_seats
  | removed_seats
  | discount_began
  | discount_ended
  | changed_billing
  | changed_price

pub fn Cause.label(self) -> Text {
  match self {
    :joined(plan) => "Joined {plan.label}"
    :came_back(plan) => "Came back to {plan.label}"
    :left(plan) => "Left {plan.label}"
    :changed_plan(from, to) => "{from.label} → {to.label}"
    :paused => "Paused"
    :resumed => "Resumed after a pause"
    :added_seats => "Added seats"
    :removed_seats => "Removed seats"
    :discount_began => "Discount began"
    :discount_ended => "Discount ended"
    :changed_billing => "Changed billing period"
    :changed_price => "Price changed"
  }
}

// `movement` has to be one of this customer's.
pub fn of(customer: Customer, movement: Movement) -> Cause {
  before = customer.contract_in(movement.month - 1) else {
    return if movement.kind == :new { :joined(movement.plan) } else { :came_back(movement.plan) }
  }

  after = customer.contract_in(movement.month) else return :left(movement.plan)
  difference(before, after, movement)
}

// If several things changed in one month, the first of these gets the whole movement.
fn difference(before: Contract, after: Contract, movement: Movement) -> Cause {
  (month, is_gain) = (movement.month, movement.kind.is_gain)
  if not movement.kind.is_transfer {
    if after.is_paused(month) { return :paused }
    if before.is_paused(month - 1) { return :resumed }
  }

  if before.plan != after.plan { return :changed_plan(before.plan, after.plan) }
  if is_gain and after.seats > before.seats { return :added_seats }
  if not is_gain and after.seats < before.seats { return :removed_seats }

  more_off = after.percent_off(month) - before.percent_off(month - 1)
  if is_gain and more_off < 0 { return :discount_ended }
  if not is_gain and more_off > 0 { return :discount_began }
  if before.billing != after.billing { :changed_billing } else { :changed_price }
}

pub data Tally { kind: Kind, cause: Cause, count: Int = 0, cents: Int = 0 }

// Adds up a view's movements by kind and cause, with the largest first.
pub fn tally(customers: [Customer], period: Period, plans: [Plan]) -> List<Tally> {
  // A line's causes add up to that line.
  claim every kind: Kind {
    explained(result, kind) == line_of(customers, period, kind, plans)
  }

  var tallies = Map<(Kind, Cause), Tally>()
  for done, customer in customers {
    invariant every key, it in tallies { it.kind == key.0 }
    invariant every it: Kind {
      explained(tallies.values(), it) == line_of(customers[..done], period, it, plans)
    }

    moves = bridge.of_customer(customer, period, plans).movements
    for at, movement in moves {
      invariant every key, it in tallies { it.kind == key.0 }
      invariant every it: Kind {
        explained(tallies.values(), it)
          == line_of(customers[..done], period, it, plans) + line(moves[..at], it)
      }

      (kind, cause) = (movement.kind, of(customer, movement))
      edit found = tallies.get_or_insert((kind, cause), Tally { kind, cause })
      found.count += 1
      found.cents += movement.cents
    }
  }

  tallies.values().sorted_by(it => -it.cents.abs())
}

spec fn explained(tallies: [Tally], kind: Kind) -> Int {
  tallies.sum(it => if it.kind == kind { it.cents } else { 0 })
}
