import widgets/tooltips
import ./views/bridge_chart { BridgeChart }
import ./views/headline { Headline }
import ./views/sidebar { Sidebar }

view Page() {
  <div class="dashboard">
    <Sidebar/>
    <main>
      <Headline/>
      <BridgeChart/>
    </main>
    <tooltips.Tooltips/>
  </div>
}
