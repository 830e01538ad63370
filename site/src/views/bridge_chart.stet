import icons { Icon }
import ../display/figures
import ../display/waterfall { Bar }
import ../rules/months
import ../state

pub view BridgeChart() {
  live layout = waterfall.of(state.bridge)
  live moved = @layout.steps.sum(step => step.cents)
  live amounts = @layout.steps.map(step => figures.signed(step.cents))
    + [figures.exact(state.bridge.opening), figures.exact(state.bridge.closing)]
  live fees = state.chosen.fees_of(state.picked)

  <section class="panel bridge" aria-label="How revenue moved">
    <header>
      <hgroup>
        <h2>"How revenue moved"</h2>
        <p>
          "Click a movement to follow its customers. "
          <span class="fees">"{figures.exact(@fees)} of one-time fees is left out."</span>
        </p>
      </hgroup>
      <p class="balance">
        <Icon name={icons.scale}/>
        "{figures.exact(state.bridge.opening)} {if @moved < 0 { "−" } else { "+" }} "
        "{figures.exact(@moved.abs())} = {figures.exact(state.bridge.closing)}"
      </p>
    </header>
    <div
      class="steps"
      class.has-choice={state.chosen.kind is not none}
      style.--steps={@amounts.size}
      style.--longest={@amounts.map(amount => amount.char_count()).max() else 1}
    >
      <Level
        label="Opening"
        cents={state.bridge.opening}
        month={state.chosen.period.first - 1}
        bar={@layout.opening}
      />
      for step in @layout.steps {
        count = state.bridge.movements.count(movement => movement.kind == step.kind)
        <button
          class="plain step kind-{step.kind.name}"
          aria-pressed={state.chosen.kind == step.kind}
          on.click={state.toggle_kind(step.kind)}
        >
          <Track bar={step.bar}/>
          <span class="name">{step.kind.label}</span>
          <b class="amount">{figures.signed(step.cents)}</b>
          <small>{count.with_noun("movement", "movements")}</small>
        </button>
      }
      <Level
        label="Closing"
        cents={state.bridge.closing}
        month={state.chosen.period.last}
        bar={@layout.closing}
      />
    </div>
  </section>
}

view Level(label: Str, cents: Int, month: Int, bar: Bar) {
  <div class="step level">
    <Track bar={bar}/>
    <span class="name">{label}</span>
    <b class="amount">{figures.exact(cents)}</b>
    <small>"End of {months.label(month)}"</small>
  </div>
}

view Track(bar: Bar) {
  <span class="track" style.--from="{bar.from}%" style.--to="{bar.to}%"></span>
}
