import widgets/toasts
import widgets/tooltips
import ./companies/company { Accounts, InventedAccounts }
import ./shelf
import ./state
import ./views/bridge_chart { BridgeChart }
import ./views/customer_sheet { CustomerSheet }
import ./views/details { Details }
import ./views/headline { Headline }
import ./views/kept_panel { KeptPanel }
import ./views/load_form { AskForFile }
import ./views/receipt { Receipt }
import ./views/sidebar { Sidebar }
import ./views/trend_chart { TrendChart }

with Accounts = InventedAccounts {}

view Page() {
  <div class="dashboard">
    <Sidebar/>
    <main>
      if state.needs_file { <AskForFile/> } else { <Figures key={state.edition}/> }
    </main>
    if state.opened is some(customer) {
      <CustomerSheet
        customer={customer}
        closing={state.books.closing}
        on.close={state.close_customer()}
      />
    }
    <toasts.ToastList/>
    <tooltips.Tooltips/>
  </div>
}

view Figures() {
  if shelf.shows_receipt and state.own_on_show is some(own) {
    <Receipt own={own} is_kept={shelf.is_kept} on.dismiss={shelf.dismiss_receipt()}/>
  }
  <Headline/>
  <BridgeChart/>
  <div class="side-by-side">
    <TrendChart/>
    <KeptPanel/>
  </div>
  <Details/>
}
