import widgets/list_keys
import ../display/axis { Axis }
import ../display/figures

// A chart's frame, with a labeled line at each tick. Its axis is in cents unless `tick` is given.
pub view Plot(
  scale: Axis,
  children: view(),
  tick: view(Int) = view(cents) { {figures.rough(cents)} },
  ...div,
) {
  <div class="plot" ...>
    for value in scale.ticks() {
      <div class="tick" aria-hidden="true" style.bottom="{scale.height_of(value)}%">
        <span>tick(value)</span>
      </div>
    }
    children()
  </div>
}

// A chart is one stop for Tab, and the arrows, Home and End then move along its `count` months.
// Those have the ids "CHART-0", "CHART-1" and so on.
pub fn move_along(event: KeyEvent, chart: Str, index: Int, count: Int) {
  if event.alt or event.ctrl or event.meta { return }  // Alt+Left is the browser's Back.
  move = list_keys.move_for(event.key, :row) else return
  next = list_keys.item_after(move, index, count, :stop, _ => true) else return
  event.prevent_default()
  Window.focus("{chart}-{next}")
}
