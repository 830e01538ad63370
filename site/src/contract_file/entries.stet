// What the rows of a file say, and the customers that they add up to.
import ../rules/contracts { CompanySize, Contract, Customer, Fee }

pub type Sale = contract(Contract) | fee(Fee)
pub data Entry { customer: Text, size: CompanySize, sale: Sale }

pub fn of(customers: [Customer]) -> List<Entry> {
  customers.flat_map(customer => {
    sales = customer.contracts.map(it => Sale.contract(it)) + customer.fees.map(it => Sale.fee(it))
    sales.map(sale => Entry { customer: customer.name, size: customer.size, sale })
  })
}
