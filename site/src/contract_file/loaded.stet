// The books that a file gives.
import ../rules/books { Books }
import ../rules/months { Month }
import ./entries { Entry }
import ./mistakes { Mistakes }
import ./reading

// Only `read` makes one, so no books are ever shown or kept from a file that has a mistake.
pub type Loaded { pub readonly books: Books, pub readonly signed: List<Entry> }

pub fn read(file_name: Str, closing: Month, text: Str) -> Loaded fails Mistakes {
  claim if succeeds {
    result.books.customers.sum(it => it.contracts.size + it.fees.size) == result.signed.size
  }

  signed = reading.read(text)
  plans = signed.filter_map(entry => entry.contract()?.plan)
  Loaded { books: Books(title(file_name), closing, plans, entries.customers(signed)), signed }
}

fn title(file_name: Str) -> Str {
  (stem, some(extension)) = file_name.cut_last('.') else return file_name
  if extension.equals_no_case_ascii("csv") and not stem.is_blank() { stem } else { file_name }
}

pub data Replacement { key row: Int, customer: Text, month: Month }

// The replaced contracts, in the order of their rows.
pub fn Loaded.replacements(self) -> List<Replacement> {
  var rows = Map<Text, List<Int>>(), found = List<Replacement>()
  for entry in @signed {
    if entry.sale is :contract(_) { rows.get_or_insert(entry.customer, []).push(entry.row) }
  }

  for customer in @books.customers {
    own_rows = rows.get(customer.name) else continue  // They only have fees.
    for index, row in own_rows {
      month = customer.replaced_in(index) else continue
      found.push(Replacement { row, customer: customer.name, month })
    }
  }

  found.sorted_by(it => it.row)
}
