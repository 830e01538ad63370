import ../display/figures { percent, signed }
import ../display/wording
import ../rules/causes
import ../state
import ./phrase_text { PhraseText }

pub view CauseLists() {
  live tallies = causes.tally(state.picked, state.chosen.period, state.plans)
  live largest = @tallies.first()?.cents.abs() else 0

  if @tallies.is_empty() { <p class="empty">"Nothing moved in this view."</p> }
  <div class="causes">
    for kind in state.bridge.kinds() if state.bridge.has(kind) {
      <section class="kind-{kind.name}">
        <h3>
          <span class="keyed">{kind.label}</span><span>{signed(state.bridge.total(kind))}</span>
        </h3>
        <ul>
          for index, tally in @tallies.filter(it => it.kind == kind) key index {
            <li style.--filled="{percent(tally.cents.abs(), @largest)}%">
              <span>
                <PhraseText phrase={wording.of_cause(tally.cause)}/>" "
                <small>"×{tally.count}"</small>
              </span>
              <span class="cents">{signed(tally.cents)}</span>
            </li>
          }
        </ul>
      </section>
    }
  </div>
}
