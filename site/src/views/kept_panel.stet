import ../display/axis { Axis }
import ../display/figures { exact, share }
import ../rules/months
import ../rules/retention { Basis, Kept, Series }
import ../state
import ./plot { Plot, move_along }

pub view KeptPanel() {
  var preferred = Basis.since_opening

  // New customers had nothing at the opening, but can still be followed from month to month.
  live has_opening = state.bridge.opening > 0
  live basis = if @has_opening { @preferred } else { Basis.month_to_month }
  live series = retention.series(state.picked, state.chosen.period, state.plans, @basis)

  <section class="panel kept" aria-label="Revenue kept">
    <header>
      <h2>"Revenue kept"</h2>
      <div class="segmented">
        for option in Basis.all {
          <button
            class="small"
            aria-pressed={@basis == option}
            disabled={option == :since_opening and not @has_opening}
            on.click={@preferred = option}
          >
            {option.label}
          </button>
        }
      </div>
    </header>
    if @series.overall.opening == 0 {
      <p class="empty">
        "Nobody in this view began a month as a paying customer, so there was nothing to keep."
      </p>
    } else {
      <Shares kept={@series.overall}/>
      <Curves series={@series}/>
      <p class="note">{explanation(@series, @basis)}</p>
    }
  </section>
}

fn explanation(series: Series, basis: Basis) -> Text {
  if basis == :month_to_month {
    return "What an average month kept of what it opened with. Larger months count for more."
  }

  kept = series.overall
  moved = if kept.elsewhere > 0 {
    ", with {exact(kept.elsewhere)} of it on other plans"
  } else {
    ""
  }

  "Those who paid {exact(kept.opening)} in {months.label(series.span.first)} "
    + "paid {exact(kept.net)} in {months.label(series.span.last)}{moved}."
}

view Shares(kept: Kept) {
  <dl>
    <div class="net">
      <dt class="keyed">"Net"</dt>
      <dd><b>{share(kept.net, kept.opening)}</b><small>"with upgrades"</small></dd>
    </div>
    <div class="gross">
      <dt class="keyed">"Gross"</dt>
      <dd><b>{share(kept.gross, kept.opening)}</b><small>"losses only"</small></dd>
    </div>
    <div>
      <dt>"Customers"</dt>
      <dd><b>{share(kept.customers_kept, kept.customers)}</b><small>"still subscribed"</small></dd>
    </div>
  </dl>
}

// The shares are in hundredths of a percent.
data Point { key index: Int, net: Int, gross: Int, tip: Text }

// A month that opened with nothing has no share, and so no point.
fn points_of(series: Series) -> List<Point> {
  var points = List<Point>()
  for index, kept in series.points {
    if kept.opening == 0 { continue }
    month = months.label(series.span.first + index)
    points.push(Point {
      index,
      net: kept.net * 100_00 / kept.opening,
      gross: kept.gross * 100_00 / kept.opening,
      tip: "{month}: {share(kept.net, kept.opening)} net, {share(kept.gross, kept.opening)} gross",
    })
  }

  points
}

fn scale_for(points: [Point]) -> Axis {
  least = points.map(point => point.gross).min() else 100_00
  most = points.map(point => point.net).max() else 100_00
  axis.covering(least, max(most, 100_00), 1_00)
}

view Curves(series: Series) {
  live points = points_of(series)
  live scale = scale_for(@points)
  var focused: Int? = none
  live tab_stop = if @focused is some(at) and at < @points.size { at } else { @points.size - 1 }

  <Plot scale={@scale} class="curves" style.--count={series.points.size}>
    view tick(value) { "{value / 100}%" }
    <svg viewBox="-0.5 0 {series.points.size} 100" preserveAspectRatio="none" aria-hidden="true">
      <polyline
        class="gross"
        points={@points.map(it => @scale.point(it.index, it.gross)).join(" ")}
      />
      <polyline class="net" points={@points.map(it => @scale.point(it.index, it.net)).join(" ")}/>
    </svg>
    for position, point in @points {
      <div
        id="kept-{position}"
        class="point"
        role="img"
        aria-label={point.tip}
        data-tip={point.tip}
        style.--index={point.index}
        tabindex={if position == @tab_stop { 0 } else { -1 }}
        on.focus={@focused = position}
        on.blur={@focused = none}
        on.keydown={move_along(event, "kept", position, @points.size)}
      >
        <i class="gross" style.bottom="{@scale.height_of(point.gross)}%"></i>
        <i class="net" style.bottom="{@scale.height_of(point.net)}%"></i>
      </div>
    }
  </Plot>
  <div class="span" style.--count={series.points.size}>
    <span>{months.label(series.span.first)}</span>
    if series.span.length() > 1 { <span>{months.label(series.span.last)}</span> }
  </div>
}
