// A bridge for each month.
import ./bridge { Bridge }
import ./contracts { Customer, Plan }
import ./definitions { line_of, moved, moved_in, months_of, revenue_of }
import ./months { Month, Period }
import ./movements { Kind, line }

pub data Entry { key month: Month, bridge: Bridge }

pub fn of(customers: [Customer], period: Period, plans: [Plan]) -> List<Entry> {
  // There's an entry for each month, in order, and it has that month's bridge.
  claim result.size == period.last - period.first + 1
  claim every i, entry in result {
    entry.month == period.first + i and is_right(entry, customers, plans)
  }

  // The months add up to the period's bridge, line by line.
  claim every kind: Kind {
    result.sum(entry => line(entry.bridge.movements, kind))
      == line_of(customers, period, kind, plans)
  }

  // Each month opens where the one before it closed.
  claim every i in 1..result.size { result[i].bridge.opening == result[i - 1].bridge.closing }

  var entries = List<Entry>()
  for month in period.first..=period.last {
    invariant entries.size == month - period.first
    invariant every i, entry in entries {
      entry.month == period.first + i and is_right(entry, customers, plans)
    }

    invariant every kind: Kind {
      entries.sum(entry => line(entry.bridge.movements, kind))
        == range_list(period.first, month).sum(it => line_in(customers, it, kind, plans))
    }

    entries.push(Entry { month, bridge: bridge.of(customers, months.only(month), plans) })
  }

  prove every kind: Kind {
    line_of(customers, period, kind, plans)
      == months_of(period).sum(it => line_in(customers, it, kind, plans))
  } by {
    months_add_up(customers, period, kind, plans)
  }

  entries
}

spec fn is_right(entry: Entry, customers: [Customer], plans: [Plan]) -> Bool {
  entry.bridge.opening == revenue_of(customers, entry.month - 1, plans)
    and entry.bridge.closing == revenue_of(customers, entry.month, plans)
    and every kind: Kind {
      line(entry.bridge.movements, kind) == line_in(customers, entry.month, kind, plans)
    }
}

spec fn line_in(customers: [Customer], month: Int, kind: Kind, plans: [Plan]) -> Int {
  customers.sum(customer => moved_in(customer, month, kind, plans))
}

proof fn months_add_up(customers: [Customer], period: Period, kind: Kind, plans: [Plan]) {
  claim line_of(customers, period, kind, plans)
    == months_of(period).sum(month => line_in(customers, month, kind, plans))

  sum_by_rows_or_columns(
    customers,
    months_of(period),
    (customer, month) => moved_in(customer, month, kind, plans),
    customer => moved(customer, period, kind, plans),
    month => line_in(customers, month, kind, plans),
  )
}
