// The books, a month at a time.
import ./bridge { Bridge }
import ./contracts { Customer, Plan }
import ./months { Month, Period }

pub data Entry { key month: Month, books: Bridge }

pub fn of(customers: [Customer], period: Period, plans: [Plan]) -> List<Entry> {
  // Each month opens where the one before it closed.
  claim every i in 1..result.size { result[i].books.opening == result[i - 1].books.closing }

  var entries = List<Entry>()
  for month in period.first..=period.last {
    entries.push(Entry { month, books: bridge.of(customers, months.only(month), plans) })
  }

  entries
}
