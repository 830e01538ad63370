// The rows of the customer list.
import fields
import ../rules/bridge { Bridge }
import ../rules/contracts { Customer }
import ../rules/filter { Filter }
import ../rules/months { Period }
import ../rules/movements { Kind }

// `chosen` is the total of the chosen kind of movement, and `moved` is that of all the others.
pub data Row {
  name: Text,
  size: Text,
  plans: Text,
  kinds: List<Kind>,
  opening: Int,
  chosen: Int,
  moved: Int,
  closing: Int,
}

pub Row is fields.Fields

// Lists whoever had revenue or a movement in the view, with the largest movers first.
pub fn of(picked: [Customer], filter: Filter) -> List<Row> {
  var listed = List<Row>()
  for customer in picked {
    books = bridge.of_customer(customer, filter.period, filter.plans)
    if books.opening > 0 or not books.movements.is_empty() {
      listed.push(row(customer, books, filter))
    }
  }

  listed.sort_by(it => (-it.chosen.abs(), -it.moved.abs(), -it.closing))
  listed
}

fn row(customer: Customer, books: Bridge, filter: Filter) -> Row {
  claim result.opening + result.chosen + result.moved == result.closing

  chosen = if filter.kind is some(kind) { books.total(kind) } else { 0 }
  Row {
    name: customer.name,
    size: customer.size.label,
    plans: plans_held(customer, filter.period),
    kinds: kinds_in_order(books),
    opening: books.opening,
    chosen,
    moved: books.net() - chosen,
    closing: books.closing,
  }
}

// Each kind is listed once, where it first happened.
fn kinds_in_order(books: Bridge) -> List<Kind> {
  var kinds = List<Kind>()
  for movement in books.movements {
    if not kinds.has(movement.kind) { kinds.push(movement.kind) }
  }

  kinds
}

// As in "Starter → Team". It begins with the plan that was held at the opening.
fn plans_held(customer: Customer, period: Period) -> Text {
  var labels = List<Text>()
  for month in period.first - 1..=period.last {
    held = customer.subscription(month) else continue
    if labels.last() != held.plan.label { labels.push(held.plan.label) }
  }

  labels.join(" → ")
}
