import widgets/dialog
import ../display/axis
import ../display/figures { exact, signed }
import ../display/story { Event }
import ../rules/contracts { Contract, Customer }
import ../rules/months { Month, Period }
import ../rules/movements
import ./dialog_header { DialogHeader }
import ./plot { Plot }
import ./phrase_text { Name, PhraseText }

pub view CustomerSheet(customer: Customer, closing: Month, on.close) {
  live lifetime = story.span(customer, closing)

  <dialog.Sheet side={:right} class="customer" aria-label={customer.name} on.close={on.close()}>
    <DialogHeader title={customer.name} on.close={on.close()}>
      "{customer.size.people}. This is their whole history, whatever the filters."
    </DialogHeader>
    <h3>
      "Recurring revenue in {months.label(closing)}"
      <span class="latest">{exact(customer.revenue(closing, []))}</span>
    </h3>
    <RevenueBars customer={customer} lifetime={@lifetime}/>
    <h3>"Movements"</h3>
    <ul class="list events">
      for index, entry in story.events(customer, @lifetime) key index { <EventRow entry={entry}/> }
    </ul>
    <h3>"Contracts"</h3>
    <ul class="list contracts">
      for index in reverse 0..customer.contracts.size {
        <ContractRow contract={customer.contracts[index]} replaced={customer.replaced_in(index)}/>
      }
    </ul>
  </dialog.Sheet>
}

// A month that has a movement takes its color.
view RevenueBars(customer: Customer, lifetime: Period) {
  live levels = lifetime.months().map(month => customer.revenue(month, []))
  live scale = axis.covering(0, @levels.max() else 0, 100)

  <Plot scale={@scale} class="life" style.--months={@levels.size}>
    for index, cents in @levels key index {
      month = lifetime.first + index
      <i
        class="kind-{movements.change(customer, month)?.kind.name else "none"}"
        style.height="{@scale.height_of(cents)}%"
        data-tip="{months.label(month)}: {exact(cents)}"
      ></i>
    }
  </Plot>
  <p class="note">{lifetime.label()}</p>
}

view EventRow(entry: Event) {
  <li>
    <div>
      if entry.kind is some(kind) {
        <span class="keyed kind-{kind.name}">{kind.label}</span>
      } else {
        <span class="muted">"One-time fee, not counted"</span>
      }
      <small>"{months.label(entry.month)} · "<PhraseText phrase={entry.detail}/></small>
    </div>
    if entry.kind is none {
      <span class="muted">{exact(entry.cents)}</span>
    } else {
      <span>{signed(entry.cents)}</span>
    }
  </li>
}

view ContractRow(contract: Contract, replaced: Month?) {
  <li>
    <div>
      <span>
        <Name text={contract.plan.label}/>
        ", {contract.seats.with_noun("seat", "seats")} · {story.dates(contract)}"
      </span>
      if replaced is some(month) { <small>"Replaced in {months.label(month)}"</small> }
      for line in story.working(contract) { <small>{line}</small> }
    </div>
  </li>
}
