import browser
import widgets/range_slider { Range }
import ../display/axis
import ../display/figures
import ../display/stacks
import ../rules/ledger { Entry }
import ../rules/months { Month, Period }
import ../state
import ./plot { Plot, move_along }

// The trend always has all the reported months, so that the period is seen in its setting.
pub view TrendChart() {
  var pointed_at: Month? = none
  live read_out = @pointed_at else state.chosen.period.last

  <section class="panel trend" aria-label="Trend">
    <Readout entry={state.history[@read_out - state.reported.first]}/>
    <div class="charts">
      <RevenueLine/>
      <MovementBars/>
      <div class="months" on.pointerleave={@pointed_at = none}>
        for index, month in state.reported.months() key month {
          <button
            id="trend-{index}"
            class="plain"
            class.outside={not state.chosen.period.has(month)}
            tabindex={if month == @read_out { 0 } else { -1 }}
            aria-label="Show only {months.label(month)}"
            on.pointerenter={@pointed_at = month}
            on.focus={@pointed_at = month}
            on.blur={@pointed_at = none}
            on.keydown={move_along(event, "trend", index, state.reported.length())}
            on.click={state.set_period(months.only(month))}
          >
            if months.number_of(month) is 1 | 7 { <span>{months.label(month)}</span> }
          </button>
        }
      </div>
    </div>
    <PeriodSlider/>
  </section>
}

// The legend doubles as the figures for the month that has the pointer or the focus.
view Readout(entry: Entry) {
  <header>
    <h2>"Trend"</h2>
    <p class="readout">
      <b>{months.label(entry.month)}</b>
      " {figures.exact(entry.bridge.opening)} → {figures.exact(entry.bridge.closing)}"
    </p>
  </header>
  <div class="legend">
    for kind in entry.bridge.kinds() {
      <button
        class="plain kind-{kind.name}"
        aria-pressed={state.chosen.kind == kind}
        on.click={state.toggle_kind(kind)}
      >
        <small class="keyed">{kind.label}</small>
        <b>{figures.signed(entry.bridge.total(kind))}</b>
      </button>
    }
  </div>
}

// Each month's stretch of the line runs from its opening revenue to its closing.
view RevenueLine() {
  live levels = [state.history[0].bridge.opening] + state.history.map(entry => entry.bridge.closing)
  live scale = axis.covering(0, @levels.max() else 0, 100)
  live line = @scale.points(@levels)

  <Plot scale={@scale} class="revenue">
    <span class="caption">"Monthly recurring revenue (MRR)"</span>
    <svg
      viewBox="0 0 {state.reported.length()} 100"
      preserveAspectRatio="none"
      role="img"
      aria-label="Monthly recurring revenue, {state.reported.label()}"
    >
      <polygon points="0,100 {@line} {state.reported.length()},100"/>
      <polyline points={@line}/>
    </svg>
  </Plot>
}

view MovementBars() {
  live columns = state.history.map(entry => stacks.of(entry.bridge, state.chosen.kind))
  live ends = @columns.flat_map(blocks => blocks.flat_map(block => [block.low, block.high]))
  live scale = axis.covering(@ends.min() else 0, @ends.max() else 0, 100)

  <Plot scale={@scale} class="bars">
    <span class="caption">"Movements"</span>
    for index, blocks in @columns key index {
      <div class="column" data-month={months.code(state.reported.first + index)}>
        for block in blocks {
          <i
            class="kind-{block.kind.name}"
            class.faint={(state.chosen.kind else block.kind) != block.kind}
            style.bottom="{@scale.height_of(block.low)}%"
            style.height="{@scale.length_of(block.high - block.low)}%"
          ></i>
        }
      </div>
    }
  </Plot>
}

view PeriodSlider() {
  live chosen = Range { low: state.chosen.period.first, high: state.chosen.period.last }
  var thumbs = @chosen

  task follow_period {
    restart on @chosen

    @thumbs = @chosen
  }

  // The widget takes no words for its values, so a screen reader would say 24312 for Jan 2026.
  task name_months {
    restart on @thumbs

    await next_draw()
    ends = [@thumbs.low, @thumbs.high]
    for index, thumb in document.query_selector_all("#period-slider input") {
      thumb.set_attribute("aria-valuetext", months.label(ends[index]))
    }
  }

  <range_slider.Slider
    id="period-slider"
    class="slider"
    aria-label="Period"
    low_label="Start of the period"
    high_label="End of the period"
    min={state.reported.first}
    max={state.reported.last}
    value={edit @thumbs}
    on.input={state.drag_period(Period { first: @thumbs.low, last: @thumbs.high })}
  />
}
