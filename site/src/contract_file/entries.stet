// What the rows of a file say, and the customers that they add up to.
import ../rules/contracts { CompanySize, Contract, Customer, Fee }

pub type Sale = contract(Contract) | fee(Fee)

// `row` is as a spreadsheet numbers it.
pub data Entry { row: Int, customer: Text, size: CompanySize, sale: Sale }

pub fn of(customers: [Customer]) -> List<Entry> {
  var found = List<Entry>()
  for customer in customers {
    sales = customer.contracts.map(it => Sale.contract(it)) + customer.fees.map(it => Sale.fee(it))
    for sale in sales {
      found.push(Entry { row: found.size + 2, customer: customer.name, size: customer.size, sale })
    }
  }

  found
}
