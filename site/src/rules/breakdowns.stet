// The parts of a view add up to the whole, line by line. These claims are about `revenue_of` and
// `line_of`, which `bridge.of` is proved to give as its two ends and its lines.
import ./contracts { CompanySize, Customer, Plan }
import ./definitions {
  happens, has_had, is_shown, line_of, lists_plans, moved, moved_in, months_of, paid, paid_on,
  plan_booked, plan_held, revenue_of, size_of,
}
import ./filter { Filter, fits }
import ./months { Period }
import ./movements { Kind }

// That's all of them if none is chosen.
spec fn plans_shown(plans: [Plan], all: [Plan]) -> List<Plan> {
  all.filter(plan => is_shown(plan, plans))
}

// The whole company's bridge has no lines for transfers.
spec fn has_line(plans: [Plan], kind: Kind) -> Bool { plans.size > 0 or not kind.is_transfer }

pub proof fn revenue_adds_up_by_plan(
  customers: [Customer],
  month: Int,
  plans: [Plan],
  all: [Plan],
) {
  require lists_plans(all, customers)
  claim revenue_of(customers, month, plans)
    == plans_shown(plans, all).sum(plan => revenue_of(customers, month, [plan]))

  prove every customer in customers {
    paid_on(customer, month, plans)
      == plans_shown(plans, all).sum(plan => paid_on(customer, month, [plan]))
  } by {
    counts_once(
      plans,
      all,
      plan_held(customer, month),
      paid(customer, month),
      plan => paid_on(customer, month, [plan]),
    )
  }

  sum_by_rows_or_columns(
    customers,
    plans_shown(plans, all),
    (customer, plan) => paid_on(customer, month, [plan]),
    customer => paid_on(customer, month, plans),
    plan => revenue_of(customers, month, [plan]),
  )
}

pub proof fn lines_add_up_by_plan(
  customers: [Customer],
  period: Period,
  kind: Kind,
  plans: [Plan],
  all: [Plan],
) {
  require lists_plans(all, customers) and has_line(plans, kind)
  claim line_of(customers, period, kind, plans)
    == plans_shown(plans, all).sum(plan => line_of(customers, period, kind, [plan]))

  prove every customer in customers {
    moved(customer, period, kind, plans)
      == plans_shown(plans, all).sum(plan => moved(customer, period, kind, [plan]))
  } by {
    prove every month in months_of(period) {
      moved_in(customer, month, kind, plans)
        == plans_shown(plans, all).sum(plan => moved_in(customer, month, kind, [plan]))
    } by {
      a_month_adds_up_by_plan(customer, month, kind, plans, all)
    }

    sum_by_rows_or_columns(
      months_of(period),
      plans_shown(plans, all),
      (month, plan) => moved_in(customer, month, kind, [plan]),
      month => moved_in(customer, month, kind, plans),
      plan => moved(customer, period, kind, [plan]),
    )
  }

  sum_by_rows_or_columns(
    customers,
    plans_shown(plans, all),
    (customer, plan) => moved(customer, period, kind, [plan]),
    customer => moved(customer, period, kind, plans),
    plan => line_of(customers, period, kind, [plan]),
  )
}

// Each movement is booked to just one plan.
proof fn a_month_adds_up_by_plan(
  customer: Customer,
  month: Int,
  kind: Kind,
  plans: [Plan],
  all: [Plan],
) {
  require lists_plans(all, [customer]) and has_line(plans, kind)
  claim moved_in(customer, month, kind, plans)
    == plans_shown(plans, all).sum(plan => moved_in(customer, month, kind, [plan]))

  cents = if happens(customer, month, kind) { size_of(customer, month, kind) } else { 0 }
  counts_once(
    plans,
    all,
    plan_booked(customer, month, kind),
    cents,
    plan => moved_in(customer, month, kind, [plan]),
  )
}

// An amount that's on just one plan is in the sum once, if that plan is shown.
proof fn counts_once(
  plans: [Plan],
  all: [Plan],
  booked: Plan?,
  cents: Int,
  amount: fn(Plan) -> Int,
) {
  require if booked is some(plan) { all.count_of(plan) <= 1 }
  require every plan in all {
    amount(plan) == if plan == booked { cents } else { 0 }
  }

  claim plans_shown(plans, all).sum(amount)
    == if booked is some(plan) and all.has(plan) and is_shown(plan, plans) { cents } else { 0 }

  shown = if is_shown(booked, plans) { cents } else { 0 }
  if booked is some(held) { one_plan_counts(all, held, shown) }
}

proof fn one_plan_counts(all: [Plan], held: Plan, cents: Int) {
  require all.count_of(held) <= 1
  claim all.sum(plan => if plan == held { cents } else { 0 })
    == if all.has(held) { cents } else { 0 }

  if all.size > 0 { one_plan_counts(all[..all.size - 1], held, cents) }
}

// Every cent that's transferred out of one plan is transferred into another.
pub proof fn transfers_cancel_out(customers: [Customer], period: Period, all: [Plan]) {
  require lists_plans(all, customers)
  claim line_of(customers, period, :transferred_in, all)
    == -line_of(customers, period, :transferred_out, all)
}

// That's all three if none is chosen.
spec fn sizes_shown(filter: Filter) -> List<CompanySize> {
  CompanySize.all.filter(size => filter.sizes.size == 0 or filter.sizes.has(size))
}

spec fn picked(everyone: [Customer], filter: Filter) -> List<Customer> {
  everyone.filter(customer => fits(customer, filter))
}

spec fn only(filter: Filter, size: CompanySize) -> Filter { Filter { ..filter, sizes: [size] } }

pub proof fn revenue_adds_up_by_size(everyone: [Customer], filter: Filter, month: Int) {
  claim revenue_of(picked(everyone, filter), month, filter.plans) == sizes_shown(filter)
    .sum(size => revenue_of(picked(everyone, only(filter, size)), month, filter.plans))

  adds_up_by_size(everyone, filter, customer => paid_on(customer, month, filter.plans))
}

pub proof fn lines_add_up_by_size(everyone: [Customer], filter: Filter, kind: Kind) {
  claim line_of(picked(everyone, filter), filter.period, kind, filter.plans)
    == sizes_shown(filter)
      .sum(size => line_of(picked(everyone, only(filter, size)), filter.period, kind, filter.plans))

  adds_up_by_size(everyone, filter, customer => moved(customer, filter.period, kind, filter.plans))
}

proof fn adds_up_by_size(everyone: [Customer], filter: Filter, amount: fn(Customer) -> Int) {
  claim picked(everyone, filter).sum(amount)
    == sizes_shown(filter).sum(size => picked(everyone, only(filter, size)).sum(amount))

  filter_sum(everyone, customer => fits(customer, filter), amount)
  prove every size in sizes_shown(filter) {
    picked(everyone, only(filter, size)).sum(amount)
      == everyone.sum(it => if fits(it, only(filter, size)) { amount(it) } else { 0 })
  } by {
    filter_sum(everyone, customer => fits(customer, only(filter, size)), amount)
  }

  sum_by_rows_or_columns(
    everyone,
    sizes_shown(filter),
    (it, size) => if fits(it, only(filter, size)) { amount(it) } else { 0 },
    it => if fits(it, filter) { amount(it) } else { 0 },
    size => picked(everyone, only(filter, size)).sum(amount),
  )
}

// Clicking a movement picks customers who account for all of that line.
pub proof fn a_chosen_kind_keeps_its_line(everyone: [Customer], filter: Filter, kind: Kind) {
  require filter.kind is none

  spec narrowed = Filter { ..filter, kind }
  claim line_of(picked(everyone, narrowed), filter.period, kind, filter.plans)
    == line_of(picked(everyone, filter), filter.period, kind, filter.plans)

  prove every customer in everyone {
    has_had(customer, filter.period, kind, filter.plans)
      or moved(customer, filter.period, kind, filter.plans) == 0
  }
}
