// What the downloads are called.
import ../rules/filter { Filter }
import ../rules/months
import ./slugs { slug }

pub fn of_contracts(company: Str) -> Text { csv_name("{company} contracts") }

// It names the company and every filter, so that a part is never taken for the whole.
pub fn of_movements(company: Str, filter: Filter) -> Text {
  (first, last) = (months.code(filter.period.first), months.code(filter.period.last))
  var parts: List<Text> = [company, "movements", first, "to", last]
  if filter.kind is some(kind) { parts.push(kind.label) }
  for plan in filter.plans { parts.push(plan.label) }
  for size in filter.sizes { parts.push(size.label) }
  csv_name(parts.join(" "))
}

// A disk takes 255 bytes for a name, and a browser may add to it.
const max_name_bytes = 220

fn csv_name(words: Str) -> Text {
  name = slug(words)
  if name.size > max_name_bytes {
    "{name.first_bytes(max_name_bytes)}-etc.csv"
  } else {
    "{name}.csv"
  }
}

expect csv_name("É".repeat(111)) == "{"é".repeat(110)}-etc.csv"
