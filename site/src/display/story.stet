// One customer's whole history, in words.
import ../rules/bridge
import ../rules/contracts { Contract, Customer }
import ../rules/definitions { is_under_contract }
import ../rules/months { Month, Period }
import ../rules/movements { Kind }
import ./figures { exact }
import ./phrases { Phrase }
import ./wording

// The months that a customer's sheet covers.
pub fn span(customer: Customer, last: Month) -> Period {
  // It leaves out none in which they had a contract, up to `last`.
  claim result.last == last
  claim every month: Month {
    if is_under_contract(customer, month) { result.first <= month }
  }

  earliest = customer.contracts.map(contract => contract.first.month).min() else last
  Period { first: min(earliest, last), last }
}

// An event with no kind is a one-time fee.
pub data Event { month: Month, kind: Kind?, detail: Phrase, cents: Int }

// The newest comes first.
pub fn events(customer: Customer, lifetime: Period) -> List<Event> {
  moves = bridge.of_customer(customer, lifetime, []).movements.map(it => {
    Event {
      month: it.month,
      kind: it.kind,
      detail: wording.why_it_moved(customer, it),
      cents: it.cents,
    }
  })

  fees = customer.fees.map(it => Event {
    month: it.date.month,
    kind: none,
    detail: phrases.name(it.label),
    cents: it.cents,
  })

  (fees + moves).sorted_by(event => -event.month)
}

pub fn dates(contract: Contract) -> Text {
  first = contract.first
  last = contract.last else return "Since {first.label()}"
  if first == last { first.label() } else { "{first.label()} – {last.label()}" }
}

// Shows how a contract's bill becomes monthly revenue.
pub fn working(contract: Contract) -> List<Text> {
  usual = Contract { ..contract, discount: none, pauses: [] }
  var lines: List<Text> = [
    match contract.billing {
      :monthly => "{exact(contract.price)} billed monthly"
      :annual => "{exact(contract.price)} billed yearly, or {exact(usual.revenue(usual.first.month))} a month"
    },
  ]

  if contract.discount is some(discount) {
    cents = Contract { ..usual, discount }.revenue(discount.during.first)
    lines.push("{discount.percent}% off in {discount.during.label()}, so {exact(cents)} a month")
  }

  for pause in contract.pauses { lines.push("Paused in {pause.label()}") }
  if contract.is_short() { lines.push("Not counted, since it sees no month's end") }
  lines
}
