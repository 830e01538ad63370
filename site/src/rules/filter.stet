// What the reader has chosen to look at.
import ./bridge
import ./contracts { CompanySize, Customer, Plan, allows }
import ./definitions { has_had }
import ./months { Period }
import ./movements { Kind }

pub data Filter {
  period: Period,
  kind: Kind? = none,
  plans: List<Plan> = [],
  sizes: List<CompanySize> = [],
}

// A kind picks the customers who had such a movement, and they bring all their other movements
// with them. If it dropped those, opening and closing revenue would no longer meet.
pub fn Filter.pick(self, customers: [Customer]) -> List<Customer> {
  claim identical(result, customers.filter(customer => fits(customer, self)))

  customers.filter(customer => allows(@sizes, customer.size) and @has_kind(customer))
}

pub spec fn fits(customer: Customer, filter: Filter) -> Bool {
  (filter.sizes.size == 0 or filter.sizes.has(customer.size))
    and if filter.kind is some(kind) {
      has_had(customer, filter.period, kind, filter.plans)
    } else {
      true
    }
}

fn Filter.has_kind(self, customer: Customer) -> Bool {
  claim if @kind is some(kind) {
    result == has_had(customer, @period, kind, @plans)
  } else {
    result
  }

  kind = @kind else return true
  bridge.of_customer(customer, @period, @plans).has(kind)
}

pub fn Filter.fees_of(self, picked: [Customer]) -> Int {
  picked.sum(customer => customer.fees_in(@period, @plans))
}

pub fn Filter.is_narrowed(self) -> Bool { self != @cleared() }

pub fn Filter.cleared(self) -> Filter { Filter { period: @period } }

pub fn Filter.toggle_kind(self, kind: Kind) -> Filter {
  Filter { ..self, kind: if @kind == kind { none } else { kind } }
}

// The chosen plans stay in the order of `all`.
pub fn Filter.toggle_plan(self, plan: Plan, all: [Plan]) -> Filter {
  require all.has(plan) and @plans.all(chosen => all.has(chosen))
  claim every other: Plan {
    result.plans.has(other) == if other == plan { not @plans.has(plan) } else { @plans.has(other) }
  }

  claim result.period == @period and result.sizes == @sizes

  Filter { ..self, plans: toggled(all, @plans, plan) }.without_stray_transfer()
}

pub fn Filter.toggle_size(self, size: CompanySize) -> Filter {
  claim every other: CompanySize {
    result.sizes.has(other) == if other == size { not @sizes.has(size) } else { @sizes.has(other) }
  }

  claim result.period == @period and result.plans == @plans and result.kind == @kind

  Filter { ..self, sizes: toggled(CompanySize.all, @sizes, size) }
}

// Transfers only show while a plan is chosen, so otherwise there'd be no button to turn one off.
pub fn Filter.without_stray_transfer(self) -> Filter {
  is_stray = @plans.is_empty() and (@kind?.is_transfer else false)
  Filter { ..self, kind: if is_stray { none } else { @kind } }
}

fn toggled<T: Equal + Copy + Owned>(all: [T], chosen: [T], item: T) -> List<T> {
  all.filter(other => chosen.has(other) != (other == item))
}
