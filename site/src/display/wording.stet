// Sentences about the figures.
import ../rules/bridge { Bridge }
import ../rules/causes { Cause }
import ../rules/contracts { CompanySize, Customer, Plan }
import ../rules/filter { Filter }
import ../rules/movements { Kind, Movement }
import ./figures { exact, share }
import ./phrases { Phrase, name, words }

// A filtered headline mustn't read as if it were about the whole company.
pub fn headline(bridge: Bridge, filter: Filter) -> Text {
  subject = if filter.is_narrowed() { "Revenue in this view" } else { "Recurring revenue" }
  "{subject} {outcome(bridge)}"
}

fn outcome(bridge: Bridge) -> Text {
  (opening, closing) = (bridge.opening, bridge.closing)
  if opening == 0 and closing == 0 {
    return if bridge.movements.all(it => it.cents == 0) {
      "was zero throughout"
    } else {
      "came and went"
    }
  }

  if opening == closing { return "held at {exact(closing)} a month" }
  if opening == 0 { return "grew from nothing to {exact(closing)} a month" }
  if closing == 0 { return "fell from {exact(opening)} a month to nothing" }
  verb = if closing > opening { "grew" } else { "fell" }
  "{verb} {share(bridge.net().abs(), opening)} to {exact(closing)} a month"
}

pub table customers_with(kind: Kind) -> Str {
  :new             => "New customers"
  :returned        => "Customers who returned"
  :upgraded        => "Customers who upgraded"
  :transferred_in  => "Customers who transferred in"
  :transferred_out => "Customers who transferred out"
  :downgraded      => "Customers who downgraded"
  :canceled        => "Customers who canceled"
}

pub fn on_plan(plan: Plan) -> Phrase { name(plan.label) + words(" plan") }

pub fn of_size(size: CompanySize) -> Text { "{size.label} companies" }

pub fn of_cause(cause: Cause) -> Phrase {
  match cause {
    :joined(plan) => words("Joined ") + name(plan.label)
    :came_back(plan) => words("Came back to ") + name(plan.label)
    :left(plan) => words("Left ") + name(plan.label)
    :changed_plan(from, to) => name(from.label) + words(" → ") + name(to.label)
    :paused => words("Paused")
    :resumed => words("Resumed after a pause")
    :added_seats => words("Added seats")
    :removed_seats => words("Removed seats")
    :discount_began => words("Discount began")
    :discount_ended => words("Discount ended")
    :changed_billing => words("Changed billing period")
    :changed_price => words("Price changed")
  }
}

// As in "Discount ended + Added seats". `movement` has to be one of this customer's.
pub fn why_it_moved(customer: Customer, movement: Movement) -> Phrase {
  phrases.join(causes.of(customer, movement).map(of_cause), " + ")
}
