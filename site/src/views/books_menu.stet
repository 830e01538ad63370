import browser
import icons { Icon }
import ../address { Source, source_named }
import ../companies/company { Company }
import ../contract_file/entries
import ../contract_file/writing
import ../display/file_names
import ../shelf
import ../state

pub view BooksMenu(on.load) {
  <section class="books">
    <label>
      "Books"
      <select value={state.whose_books.word()} on.change={state.open_books(source_named(value))}>
        for company in Company.all {
          <option value={Source.invented(company).word()}>{company.label}</option>
        }
        if shelf.own is some(own) {
          <option value={Source.loaded.word()}>{own.books.name}</option>
        } else if state.needs_file {
          <option value={Source.loaded.word()} disabled>"None loaded"</option>
        }
      </select>
    </label>
    <button class="small" on.click={on.load()}>
      <Icon name={icons.upload}/>"Load contracts"
    </button>
    <button class="small" disabled={state.needs_file} on.click={download_contracts()}>
      <Icon name={icons.download}/>"Download contracts"
    </button>
    if shelf.own is some(own) {
      <p class="keeping">
        <b>{own.books.name}</b>
        if shelf.is_kept {
          " is kept in this browser."
        } else {
          " isn't kept, and goes at a reload."
        }
      </p>
      <button class="small" on.click={state.forget()}>
        <Icon name={icons.trash}/>"Forget these books"
      </button>
    }
  </section>
}

fn download_contracts() {
  // A file's rows keep their order, and so its plans do too.
  text = if state.own_on_show is some(own) {
    writing.write(own.signed)
  } else {
    writing.write(entries.of(state.everyone))
  }

  Files.download(File([text], file_names.of_contracts(state.books.name)))
}
