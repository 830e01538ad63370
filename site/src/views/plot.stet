import ../display/axis { Axis }
import ../display/figures

// A chart's frame, with a labeled line at each tick. Its axis is in cents unless `tick` is given.
pub view Plot(
  scale: Axis,
  children: view(),
  tick: view(Int) = view(cents) { {figures.rough(cents)} },
  ...div,
) {
  <div class="plot" ...>
    for value in scale.ticks() {
      <div class="tick" aria-hidden="true" style.bottom="{scale.height_of(value)}%">
        <span>tick(value)</span>
      </div>
    }
    children()
  </div>
}
