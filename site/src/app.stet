import widgets/tooltips
import ./views/bridge_chart { BridgeChart }
import ./views/customer_list { CustomerList }
import ./views/headline { Headline }
import ./views/kept_panel { KeptPanel }
import ./views/sidebar { Sidebar }
import ./views/trend_chart { TrendChart }

view Page() {
  <div class="dashboard">
    <Sidebar/>
    <main>
      <Headline/>
      <BridgeChart/>
      <div class="side-by-side">
        <TrendChart/>
        <KeptPanel/>
      </div>
      <section class="panel"><CustomerList/></section>
    </main>
    <tooltips.Tooltips/>
  </div>
}
