import icons { Icon }
import ../display/phrases { Phrase, words }
import ../display/wording
import ../state
import ./board_summary { BoardSummary }
import ./phrase_text { PhraseText }

pub view Headline() {
  <header class="headline">
    <h1 aria-live="polite">{wording.headline(state.bridge, state.chosen)}</h1>
    <BoardSummary/>
    <div class="scope" tabindex="-1">
      <span>"{state.books.name} · {state.chosen.period.label()}"</span>
      if state.chosen.kind is some(kind) {
        <Chip label={words(wording.customers_with(kind))} on.remove={state.toggle_kind(kind)}/>
      }
      for plan in state.chosen.plans {
        <Chip label={wording.on_plan(plan)} on.remove={state.toggle_plan(plan)}/>
      }
      for size in state.chosen.sizes {
        <Chip label={words(wording.of_size(size))} on.remove={state.toggle_size(size)}/>
      }
      if state.chosen.is_narrowed() {
        <button class="link" on.click={state.clear_filters()}>"Clear filters"</button>
      }
    </div>
  </header>
}

view Chip(label: Phrase, on.remove) {
  <button
    class="plain choice"
    aria-label="Remove filter: {phrases.text(label)}"
    on.click={on.remove()}
  >
    <span><PhraseText phrase={label}/></span> <Icon name={icons.x}/>
  </button>
}
