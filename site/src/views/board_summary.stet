import browser
import icons { Icon }
import widgets/dialog
import widgets/toasts
import ../display/file_names
import ../display/journal
import ../display/summary
import ../state
import ./dialog_header { DialogHeader }
import ./phrase_text { PhraseText }

pub view BoardSummary() {
  var is_open = false

  <button class="primary opener" on.click={@is_open = true}>
    <Icon name={icons.presentation}/>"Board summary"
  </button>
  if @is_open { <SummaryDialog on.close={@is_open = false}/> }
}

view SummaryDialog(on.close) {
  live brief = summary.of(state.books.name, state.picked, state.chosen)

  <dialog.Dialog class="summary" aria-label="Board summary" on.close={on.close()}>
    <DialogHeader title={@brief.headline} on.close={on.close()}>
      <PhraseText phrase={@brief.scope}/>
    </DialogHeader>
    <div class="parts">
      for part in @brief.parts {
        <section>
          <h3>{part.title}</h3>
          <dl>
            for line in part.lines { <div><dt>{line.label}</dt><dd>{line.figure}</dd></div> }
          </dl>
        </section>
      }
    </div>
    <footer>
      <button on.click={download_journal()}>
        <Icon name={icons.download}/>"Download movements (CSV)"
      </button>
      <button class="primary" on.click={copy_text(@brief.plain_text())}>
        <Icon name={icons.clipboard}/>"Copy summary"
      </button>
    </footer>
  </dialog.Dialog>
}

action copy_text(text: Text) {
  skip if running

  if await Clipboard.write(text) {
    toasts.show("Summary copied", kind: :success)
  } else {
    toasts.show("This browser wouldn't copy it. Select the text instead.", kind: :error)
  }
}

fn download_journal() {
  name = file_names.of_movements(state.books.name, state.chosen)
  Files.download(File([journal.of(state.picked, state.chosen)], name))
}
