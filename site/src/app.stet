import ./views/bridge_chart { BridgeChart }

view Page() {
  <main>
    <BridgeChart/>
  </main>
}
