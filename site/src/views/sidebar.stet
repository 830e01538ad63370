import icons { Icon }
import ../display/figures { percent }
import ../rules/contracts { CompanySize, Customer, Plan, allows }
import ../rules/filter { Filter }
import ../rules/months { Month, Period }
import ../rules/retention { Kept }
import ../state
import ./books_menu { BooksMenu }
import ./load_form { LoadDialog }
import ./phrase_text { Name }

pub view Sidebar() {
  // On a phone, the filters fold away so that the figures come first.
  var is_unfolded = false
  var is_loading = false

  <aside class="dark" aria-label="Filters">
    <header>
      <Icon name={icons.chart_no_axes_combined}/>
      <b>"Recurring Revenue Movements"</b>
      <button
        class="small fold"
        aria-expanded={@is_unfolded}
        on.click={@is_unfolded = not @is_unfolded}
      >
        "Filters"
      </button>
    </header>
    <div class="filters" class.unfolded={@is_unfolded}>
      if not state.needs_file {
        <PeriodPicker/>
        <PlanPicker/>
        <SizePicker/>
      }
      <BooksMenu on.load={@is_loading = true}/>
    </div>
  </aside>
  if @is_loading {
    <LoadDialog
      on.close={
        @is_loading = false
        @is_unfolded = false
      }
    />
  }
}

view PeriodPicker() {
  live period = state.chosen.period

  <section>
    <h2>"Period"</h2>
    <div class="presets">
      for preset in state.books.presets() {
        <button
          class="plain"
          aria-pressed={@period == preset.period}
          on.click={state.set_period(preset.period)}
        >
          {preset.label}
        </button>
      }
    </div>
    <div class="ends">
      <MonthSelect
        label="First month"
        month={@period.first}
        on.pick={state.set_period(Period { first: value, last: max(value, @period.last) })}
      />
      <MonthSelect
        label="Last month"
        month={@period.last}
        on.pick={state.set_period(Period { first: min(value, @period.first), last: value })}
      />
    </div>
  </section>
}

view MonthSelect(label: Str, month: Month, on.pick: Month) {
  <select aria-label={label} value={month} on.change={on.pick(value)}>
    for option in state.reported.months() {
      <option value="{option}">{months.label(option)}</option>
    }
  </select>
}

// One plan's or one size's part of the closing revenue. Those in the view add up to the bridge's,
// and one that's left out has the part that it would have if it were added.
data Segment { closing: Int, kept: Kept }

fn segment(customers: [Customer], period: Period, plans: [Plan]) -> Segment {
  Segment {
    closing: customers.sum(customer => customer.revenue(period.last, plans)),
    kept: retention.between(customers, period.first - 1, period.last, plans),
  }
}

view PlanPicker() {
  live segments = state.books.plans.map(plan => {
    // A chosen movement picks its customers by plan, so adding a plan may bring more of them.
    with_plan = if allows(state.plans, plan) {
      state.chosen
    } else {
      state.chosen.toggle_plan(plan, state.books.plans)
    }

    segment(with_plan.pick(state.everyone), state.chosen.period, [plan])
  })

  <section class="plans">
    <h2>"Plan" <small>"Closing MRR"</small></h2>
    for index, plan in state.books.plans key index {
      <SegmentButton
        label={plan.label}
        all={@segments}
        index={index}
        aria-pressed={state.chosen.plans.has(plan)}
        on.click={state.toggle_plan(plan)}
      />
    }
  </section>
}

view SizePicker() {
  live segments = CompanySize.all.map(size => {
    of_size = Filter { ..state.chosen, sizes: [size] }.pick(state.everyone)
    segment(of_size, state.chosen.period, state.chosen.plans)
  })

  <section class="sizes">
    <h2>"Company size" <small>"Closing MRR"</small></h2>
    for index, size in CompanySize.all key index {
      <SegmentButton
        label={size.label}
        all={@segments}
        index={index}
        data-tip={size.people}
        aria-pressed={state.chosen.sizes.has(size)}
        on.click={state.toggle_size(size)}
      />
    }
  </section>
}

view SegmentButton(label: Str, all: List<Segment>, index: Int, ...button) {
  own = all[index]
  <button class="plain segment" ...>
    <span class="name"><Name text={label}/></span>
    <b>{figures.exact(own.closing)}</b>
    <span class="meter" style.--filled="{percent(own.closing, all.sum(it => it.closing))}%"></span>
    <small>
      if own.kept.opening > 0 {
        "{figures.share(own.kept.net, own.kept.opening)} kept, net"
      } else {
        "None at opening"
      }
    </small>
  </button>
}
