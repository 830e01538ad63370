// Sentences about the figures.
import ../rules/bridge { Bridge }
import ../rules/contracts { CompanySize, Plan }
import ../rules/filter { Filter }
import ../rules/movements { Kind }
import ../rules/phrases { Phrase, name, words }
import ./figures { exact, share }

// A filtered headline mustn't read as if it were about the whole company.
pub fn headline(bridge: Bridge, filter: Filter) -> Text {
  subject = if filter.is_narrowed() { "Revenue in this view" } else { "Recurring revenue" }
  "{subject} {outcome(bridge)}"
}

fn outcome(bridge: Bridge) -> Text {
  (opening, closing) = (bridge.opening, bridge.closing)
  if opening == 0 and closing == 0 {
    return if bridge.movements.all(it => it.cents == 0) {
      "was zero throughout"
    } else {
      "came and went"
    }
  }

  if opening == closing { return "held at {exact(closing)} a month" }
  if opening == 0 { return "grew from nothing to {exact(closing)} a month" }
  if closing == 0 { return "fell from {exact(opening)} a month to nothing" }
  verb = if closing > opening { "grew" } else { "fell" }
  "{verb} {share(bridge.net().abs(), opening)} to {exact(closing)} a month"
}

pub table customers_with(kind: Kind) -> Str {
  :new             => "New customers"
  :returned        => "Customers who returned"
  :upgraded        => "Customers who upgraded"
  :transferred_in  => "Customers who transferred in"
  :transferred_out => "Customers who transferred out"
  :downgraded      => "Customers who downgraded"
  :canceled        => "Customers who canceled"
}

pub fn on_plan(plan: Plan) -> Phrase { name(plan.label) + words(" plan") }

pub fn of_size(size: CompanySize) -> Text { "{size.label} companies" }
