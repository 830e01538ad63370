// The rows of the customer list.
import fields
import ../rules/bridge { Bridge }
import ../rules/contracts { Customer, allows }
import ../rules/definitions {
  contract_held, is_counted, is_during, line_of, moved, paid_on, revenue_of, times_moved,
}
import ../rules/filter { Filter }
import ../rules/months { Period }
import ../rules/movements { Kind, line }
import ./phrases { Phrase }

// `chosen` is the total of the chosen kind of movement, and `moved` is that of all the others.
pub data Row {
  name: Text,
  size: Text,
  plans: Phrase,
  searched_plans: Text,  // The table can't search a phrase.
  kinds: List<Kind>,
  opening: Int,
  chosen: Int,
  moved: Int,
  closing: Int,
  is_paused: Bool,  // This is at the close.
}

pub Row is fields.Fields

// Lists whoever was subscribed at the opening or had a movement, with the largest movers first.
pub fn of(picked: [Customer], filter: Filter) -> List<Row> {
  spec period = filter.period
  spec plans = filter.plans
  claim is_permutation(
    result.map(it => it.name),
    picked.filter(it => is_listed(it, filter)).map(it => it.name),
  )
  claim every it in result {
    any customer in picked { is_row_of(it, customer, filter) }
  }

  claim every it in result { it.opening + it.chosen + it.moved == it.closing }

  // The columns add up to the bridge.
  claim result.sum(it => it.opening) == revenue_of(picked, period.first - 1, plans)
  claim result.sum(it => it.closing) == revenue_of(picked, period.last, plans)
  claim if filter.kind is some(kind) {
    result.sum(it => it.chosen) == line_of(picked, period, kind, plans)
  }

  var listed = List<Row>()
  for done, customer in picked {
    invariant listed.map(it => it.name)
      == picked[..done].filter(it => is_listed(it, filter)).map(it => it.name)
    invariant every it in listed {
      any owner in picked { is_row_of(it, owner, filter) }
    }

    invariant every it in listed { it.opening + it.chosen + it.moved == it.closing }
    invariant listed.sum(it => it.opening) == revenue_of(picked[..done], period.first - 1, plans)
    invariant listed.sum(it => it.closing) == revenue_of(picked[..done], period.last, plans)
    invariant if filter.kind is some(kind) {
      listed.sum(it => it.chosen) == line_of(picked[..done], period, kind, plans)
    }

    bridge = bridge.of_customer(customer, filter.period, filter.plans)
    prove if bridge.movements.first() is some(first) {
      times_moved(customer, period, first.kind, plans) > 0
    }

    was_subscribed = customer.subscription(filter.period.first - 1) is some(held)
      and allows(filter.plans, held.plan)
    prove is_listed(customer, filter) == (was_subscribed or bridge.movements.size > 0)
    if was_subscribed or not bridge.movements.is_empty() {
      listed.push(row(customer, bridge, filter))
    }
  }

  listed.sort_by(it => (-it.chosen.abs(), -it.moved.abs(), -it.closing))
  listed
}

// Everyone who's counted as a customer at the opening has exactly one row. Rows go by name.
pub proof fn a_counted_customer_has_one_row(picked: [Customer], filter: Filter, index: Int) {
  require 0 <= index < picked.size
  require is_counted(picked[index], filter.period.first - 1, filter.plans)
  require picked.count(it => it.name == picked[index].name) == 1
  claim of(picked, filter).map(it => it.name).count_of(picked[index].name) == 1

  name = picked[index].name
  listed = picked.filter(it => is_listed(it, filter))
  prove listed.count(it => it.name == name)
    == picked.count(it => is_listed(it, filter) and it.name == name)
  prove listed.count(it => it.name == name) == 1
}

spec fn is_listed(customer: Customer, filter: Filter) -> Bool {
  is_counted(customer, filter.period.first - 1, filter.plans)
    or any kind: Kind { times_moved(customer, filter.period, kind, filter.plans) > 0 }
}

spec fn is_row_of(it: Row, customer: Customer, filter: Filter) -> Bool {
  (period, plans) = (filter.period, filter.plans)
  it.name == customer.name
    and it.opening == paid_on(customer, period.first - 1, plans)
    and it.closing == paid_on(customer, period.last, plans)
    and it.is_paused == is_paused_in(customer, period.last)
    and it.chosen
      == if filter.kind is some(kind) { moved(customer, period, kind, plans) } else { 0 }
}

spec fn is_paused_in(customer: Customer, month: Int) -> Bool {
  contract_held(customer, month) is some(contract)
    and any pause in contract.pauses { is_during(pause, month) }
}

fn row(customer: Customer, bridge: Bridge, filter: Filter) -> Row {
  claim result.name == customer.name
    and result.opening == bridge.opening
    and result.closing == bridge.closing
  claim result.chosen == if filter.kind is some(kind) { line(bridge.movements, kind) } else { 0 }
  claim every kind: Kind { result.kinds.has(kind) == bridge.has(kind) }
  claim result.is_paused == is_paused_in(customer, filter.period.last)
  claim result.opening + result.chosen + result.moved == result.closing

  chosen = if filter.kind is some(kind) { bridge.total(kind) } else { 0 }
  close = filter.period.last
  plans = plans_held(customer, filter.period)
  Row {
    name: customer.name,
    size: customer.size.label,
    searched_plans: phrases.text(plans),
    plans,
    kinds: kinds_in_order(bridge),
    opening: bridge.opening,
    chosen,
    moved: bridge.movements.sum(it => if it.kind == filter.kind { 0 } else { it.cents }),
    closing: bridge.closing,
    is_paused: customer.contract_in(close) is some(contract) and contract.is_paused(close),
  }
}

// Each kind is listed once, where it first happened.
fn kinds_in_order(bridge: Bridge) -> List<Kind> {
  var kinds = List<Kind>()
  for movement in bridge.movements {
    if not kinds.has(movement.kind) { kinds.push(movement.kind) }
  }

  kinds
}

// As in "Starter → Team". It begins with the plan that was held at the opening.
fn plans_held(customer: Customer, period: Period) -> Phrase {
  var labels = List<Text>()
  for month in period.first - 1..=period.last {
    held = customer.subscription(month) else continue
    if labels.last() != held.plan.label { labels.push(held.plan.label) }
  }

  phrases.join(labels.map(it => phrases.name(it)), " → ")
}
