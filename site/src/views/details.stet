import widgets/tabs
import ./cause_lists { CauseLists }
import ./customer_list { CustomerList }
import ./ledger_table { LedgerTable }
import ./method { Method }

table Detail | label: Str {
  customers  | "Customers"
  causes     | "Why it moved"
  ledger     | "Month by month"
  method     | "Definitions"
}

pub view Details() {
  var shown = Detail.customers

  <section class="panel" aria-label="Details">
    <tabs.Tabs
      id="details"
      aria-label="Details"
      items={Detail.all}
      selected={@shown}
      on.select={@shown = value}
    >
      view label(detail) { {detail.label} }
    </tabs.Tabs>
    <tabs.Panel id="details">
      match @shown {
        :customers => <CustomerList/>
        :causes => <CauseLists/>
        :ledger => <LedgerTable/>
        :method => <Method/>
      }
    </tabs.Panel>
  </section>
}
