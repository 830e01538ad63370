import widgets/tooltips
import ./views/bridge_chart { BridgeChart }
import ./views/details { Details }
import ./views/headline { Headline }
import ./views/kept_panel { KeptPanel }
import ./views/sidebar { Sidebar }
import ./views/trend_chart { TrendChart }

view Page() {
  <div class="dashboard">
    <Sidebar/>
    <main>
      <Headline/>
      <BridgeChart/>
      <div class="side-by-side">
        <TrendChart/>
        <KeptPanel/>
      </div>
      <Details/>
    </main>
    <tooltips.Tooltips/>
  </div>
}
