import icons { Icon }
import locale
import uploads
import widgets/dialog
import ../contract_file/cells
import ../contract_file/columns { Column, form_of }
import ../contract_file/limits { max_entries, max_plans, spelled }
import ../contract_file/mistakes { Mistakes }
import ../rules/months { Month }
import ../state
import ./dialog_header { DialogHeader }

fn last_month() -> Month {
  today = locale.local_date(Clock.now()) else panic("a browser knows its own time zone")
  months.of(today.year, today.month) - 1
}

fn read_and_load(file: File, closing: Month) {
  text = await Files.read_text(file) else fail Mistakes.of_file(
    "It can't be read as text. Save it as “CSV UTF-8”, and choose it again."
  )
  state.load(Files.name(file), closing, text)
}

const privacy = "The file is read in this browser, and sent nowhere."

pub view LoadDialog(on.close) {
  <dialog.Dialog class="loading" aria-label="Load a file of contracts" on.close={on.close()}>
    <DialogHeader title="Load your contracts" on.close={on.close()}>{privacy}</DialogHeader>
    <LoadForm on.load={on.close()}/>
  </dialog.Dialog>
}

pub view AskForFile() {
  <section class="panel asking">
    <hgroup>
      <h1>"This link needs a file of contracts"</h1>
      <p>"It's to loaded books, and this browser has none. {privacy}"</p>
    </hgroup>
    <LoadForm/>
  </section>
}

view LoadForm(on.load) {
  var chosen: File? = none
  var chosen_name = ""
  var closing = months.code(last_month())
  var refusal: (Text, Mistakes)? = none

  fn choose(files: [File]) {
    file = files.first() else return
    @chosen = file
    @chosen_name = Files.name(file)
  }

  action submit() {
    skip if running

    file = @chosen else return
    month = cells.month(@closing) else return
    @refusal = none
    await read_and_load(file, month) catch found {
      // A browser won't read a file that has changed since it was chosen.
      @chosen = none
      @refusal = (Files.name(file), found)
      return
    }

    await on.load()
  }

  <form class="load" on.submit={submit()}>
    <uploads.DropZone class="zone" on.files={choose(value)}>
      <uploads.FileButton accept=".csv,text/csv" multiple={false} on.files={choose(value)}>
        <Icon name={icons.file_spreadsheet}/>"Choose a CSV file"
      </uploads.FileButton>
      if @chosen is none {
        <span class="muted">"or drop one here"</span>
      } else {
        <b>{@chosen_name}</b>
      }
    </uploads.DropZone>
    <div class="closing">
      <label>
        "Closing month"
        <input type="month" min="2000-01" max="2099-12" required value={edit @closing}/>
      </label>
      <p class="note">
        if cells.month(@closing) is some(month) {
          "The books will cover the 36 months up to {months.label(month)}."
        } else {
          "This should be a month from 2000-01 to 2099-12, as in 2026-03."
        }
      </p>
      <button class="primary" disabled={@chosen is none or cells.month(@closing) is none}>
        "Load"
      </button>
    </div>
    if @refusal is some((name, found)) { <Refusal name={name} found={found}/> }
    <FileForm/>
  </form>
}

view Refusal(name: Str, found: Mistakes) {
  more = found.count - found.explained.size

  <div class="alert danger refusal" role="alert">
    <p>
      <b>"{name} was refused for {found.count.with_noun("mistake", "mistakes")}."</b>
      " None of it was loaded."
    </p>
    <ul>
      for index, mistake in found.explained key index {
        <li><b>{mistake.place}</b>": {mistake.problem}"</li>
      }
    </ul>
    if more > 0 { <p>"And {more.with_commas()} more."</p> }
  </div>
}

table remark(column: Column) -> Text {
  :customer            => "Rows with the same name are one customer."
  :size                => "It has to be the same in all of a customer's rows."
  :plan                => "A file can have up to {spelled(max_plans)} plans. For a fee, this is only a label."
  :billing             => "“Once” is a one-time fee, whose Last, Seats, Discount and Pauses stay empty."
  :price               => "It's for one bill, before any discount."
  :first               => "It's a contract's first day in force, and a month means its first day. A fee belongs to the month of its date."
  :last                => "It's a contract's last day in force, and a month means its last day. Leave it empty for one that goes on renewing."
  :seats               => "It's 1 if empty."
  :discount or :pauses => ""
}

view FileForm() {
  <section class="form" aria-label="The file's form">
    <p>
      "Row 1 names these columns, in any order, and no others. Each later row is a contract or a "
      "fee, in the order of signing, up to {spelled(max_entries)} in all. Empty rows, spaces "
      "around a cell and capitals make no difference. For a template, show the seven-customer "
      "example and click “Download contracts”."
    </p>
    <dl>
      for column in Column.all {
        <dt>
          {column.heading} if column.is_optional { <small>" optional"</small> }
        </dt>
        <dd>"Write {form_of(column)}. {remark(column)}"</dd>
      }
    </dl>
    <p>
      "A contract counts in just the months on whose last day it's in force, and nothing is "
      "prorated. One that sees no month's end, such as a two-week trial, has no revenue and no "
      "movement of its own. But if its Price is above $0, a start in any later month is Returned. "
      "In a spreadsheet, format dates as yyyy-mm-dd and months as yyyy-mm. If it turns a Last of "
      "2026-03 into 2026-03-01, March no longer counts."
    </p>
  </section>
}
