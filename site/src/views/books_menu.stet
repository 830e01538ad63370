import browser
import icons { Icon }
import ../address { slug }
import ../companies/company { Company }
import ../contract_file/entries
import ../contract_file/writing
import ../state

pub view BooksMenu() {
  <section class="books">
    <label>
      "Books"
      <select value={state.whose_books} on.change={state.open_books(value)}>
        for books in Company.all { <option value={books.name}>{books.label}</option> }
      </select>
    </label>
    <button class="small" on.click={download_contracts()}>
      <Icon name={icons.download}/>"Download contracts"
    </button>
  </section>
}

fn download_contracts() {
  text = writing.write(entries.of(state.everyone))
  Files.download(File([text], "{slug(state.shown.name)}-contracts.csv"))
}
