// A company's contracts, and the months that are reported from them.
import ./contracts { Customer, Plan }
import ./definitions { lists_plans }
import ./months { Month, Period }

const months_reported = 36

// Contracts may go back further than the reported months, which is how an early month knows who's
// returning.
pub type Books {
  pub readonly name: Text,
  pub readonly closing: Month,
  pub readonly plans: List<Plan>,
  pub readonly customers: List<Customer>,
}
  // No revenue is on a plan that can't be chosen, or on one that's listed twice.
  claim lists_plans(@plans, @customers)

// The plans are those of `leading`, in that order, and then any others that were signed for.
pub fn Books.new(
  name: Str,
  closing: Month,
  leading: [Plan],
  take customers: List<Customer>,
) -> Books {
  claim result.name == name and result.closing == closing and identical(result.customers, customers)

  signed = customers.flat_map(customer => customer.contracts.map(contract => contract.plan))
  var plans = List<Plan>()
  for plan in leading + signed {
    if not plans.has(plan) { plans.push(plan) }
  }

  Books { name, closing, plans, customers }
}

pub fn Books.reported(self) -> Period {
  claim result.last == @closing and result.last - result.first + 1 == 36

  Period { first: @closing - months_reported + 1, last: @closing }
}

pub fn Books.year_so_far(self) -> Period {
  Period { first: months.january_of(@closing), last: @closing }
}

pub data Preset { key label: Text, period: Period }

pub fn Books.presets(self) -> List<Preset> {
  claim every it in result {
    @closing - 36 < it.period.first and it.period.last <= @closing
  }

  year = months.year_of(@closing)
  quarter = Period { first: @closing - @closing.floor_mod(3), last: @closing }
  [
    Preset { label: "Q{months.number_of(@closing).ceil_div(3)}", period: quarter },
    Preset { label: "{year}", period: @year_so_far() },
    Preset { label: "{year - 1}", period: months.whole_year(year - 1) },
    Preset { label: "All", period: @reported() },
  ]
}
