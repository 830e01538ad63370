// What the rows of a file say, and the customers that they add up to.
import ../rules/contracts { CompanySize, Contract, Customer, Fee }

pub type Sale = contract(Contract) | fee(Fee)

// `row` is as a spreadsheet numbers it.
pub data Entry { row: Int, customer: Text, size: CompanySize, sale: Sale }

pub fn of(customers: [Customer]) -> List<Entry> {
  var found = List<Entry>()
  for customer in customers {
    sales = customer.contracts.map(it => Sale.contract(it)) + customer.fees.map(it => Sale.fee(it))
    for sale in sales {
      found.push(Entry { row: found.size + 2, customer: customer.name, size: customer.size, sale })
    }
  }

  found
}

pub fn Entry.contract(self) -> Contract? {
  if @sale is :contract(it) { it } else { none }
}

pub fn Entry.fee(self) -> Fee? {
  if @sale is :fee(it) { it } else { none }
}

// They're in order of first appearance.
pub fn customers(signed: [Entry]) -> List<Customer> {
  // No row is lost or counted twice.
  claim result.sum(it => it.contracts.size + it.fees.size) == signed.size

  // Each name is one customer, who has the contracts and fees of their own rows, in order.
  claim every entry in signed { result.count(it => it.name == entry.customer) == 1 }
  claim every customer in result { has_own_rows(customer, signed) }

  var found = Map<Text, Customer>()
  for done, entry in signed {
    invariant every key, it in found { it.name == key and has_own_rows(it, signed[..done]) }
    invariant every it in signed[..done] { found.has(it.customer) }
    invariant found.values().sum(it => it.contracts.size + it.fees.size) == done

    name = entry.customer
    edit customer = found.get_or_insert(name, Customer { name, size: entry.size, contracts: [] })
    match entry.sale {
      :contract(it) => customer.contracts.push(it)
      :fee(it) => customer.fees.push(it)
    }
  }

  found.values()
}

spec fn has_own_rows(customer: Customer, signed: [Entry]) -> Bool {
  own = signed.filter(it => it.customer == customer.name)
  customer.contracts == own.filter_map(it => it.contract())
    and customer.fees == own.filter_map(it => it.fee())
}
