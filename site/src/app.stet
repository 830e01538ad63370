import widgets/tooltips
import ./views/bridge_chart { BridgeChart }
import ./views/headline { Headline }
import ./views/sidebar { Sidebar }
import ./views/trend_chart { TrendChart }

view Page() {
  <div class="dashboard">
    <Sidebar/>
    <main>
      <Headline/>
      <BridgeChart/>
      <TrendChart/>
    </main>
    <tooltips.Tooltips/>
  </div>
}
