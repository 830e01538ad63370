import icons { Icon }
import ../contract_file/loaded { Loaded }
import ../rules/months

const max_listed = 20

// Says what was read from a file that has just been loaded.
pub view Receipt(own: Loaded, is_kept: Bool, on.dismiss) {
  live customers = own.books.customers
  live replaced = own.replacements()

  <section class="panel receipt" role="status">
    <header>
      <p>
        <b>
          "Read {@customers.size.with_noun("customer", "customers")}, "
          "{@customers.sum(it => it.contracts.size).with_noun("contract", "contracts")} and "
          "{@customers.sum(it => it.fees.size).with_noun("fee", "fees")}. "
        </b>
        if @replaced.is_empty() {
          "No contract is replaced."
        } else {
          "{@replaced.size.with_noun("contract is", "contracts are")} replaced by a later one. "
          "An overlap may be a slip, so check:"
        }
      </p>
      <button class="ghost icon small" aria-label="Dismiss what was read" on.click={on.dismiss()}>
        <Icon name={icons.x}/>
      </button>
    </header>
    if not @replaced.is_empty() {
      <ul>
        for it in @replaced[..min(max_listed, @replaced.size)] {
          <li>"Row {it.row}, {it.customer}, in {months.label(it.month)}"</li>
        }
      </ul>
    }
    if @replaced.size > max_listed {
      <p>"And {(@replaced.size - max_listed).with_commas()} more."</p>
    }
    if not is_kept {
      <p class="alert warning">
        "This browser couldn't keep these books, so after a reload you'll have to load the file again."
      </p>
    }
  </section>
}
