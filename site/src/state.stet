// What the reader has chosen, and the figures that several panels share.
import router
import ./address { Address, Source }
import ./companies/company { Accounts }
import ./rules/books { Books }
import ./rules/bridge
import ./rules/contracts { CompanySize, Plan }
import ./rules/filter { Filter }
import ./rules/ledger
import ./rules/months { Month, Period }
import ./rules/movements { Kind }
import ./shelf

pub live whose_books = address.source_named(router.query("books") else "")

// The founder's own books, if they're the ones on show.
pub live own_on_show = if @whose_books == :loaded { shelf.own } else { none }

// A link may be to loaded books where there are none.
pub live needs_file = @whose_books == :loaded and @own_on_show is none

// These stand in while the page needs a file, and nobody sees them. It then draws no figures or
// filters, the download is disabled, and they have no customer whose sheet could open.
const no_books = Books("", 0, [], [])

pub live books = match @whose_books {
  :invented(company) => company.books(Accounts.customers(company))
  :loaded => @own_on_show?.books else no_books
}

// The panels start over when this changes. The invented companies share their months and plans.
pub live edition = if @whose_books == :loaded { shelf.edition } else { 0 }
pub live reported = @books.reported()

live place = address.parse(@books, name => router.query(name) else "")
pub live chosen = @place.filter
pub live plans = @chosen.plans

pub live everyone = @books.customers
pub live picked = @chosen.pick(@everyone)
pub live bridge = bridge.of(@picked, @chosen.period, @plans)
pub live history = ledger.of(@picked, @reported, @plans)

pub live opened = if @place.customer == "" {
  none
} else {
  @everyone.first_where(it => @whose_books.words_for(it.name).has(@place.customer))
}

fn choose(next: Filter) {
  router.step(Address { source: @whose_books, filter: next }.href())
}

pub fn toggle_kind(kind: Kind) { choose(@chosen.toggle_kind(kind)) }

pub fn toggle_plan(plan: Plan) { choose(@chosen.toggle_plan(plan, @books.plans)) }

pub fn toggle_size(size: CompanySize) { choose(@chosen.toggle_size(size)) }

pub fn clear_filters() { choose(@chosen.cleared()) }

pub fn set_period(period: Period) { choose(Filter { ..@chosen, period }) }

// A whole drag is one step for Back to undo.
pub fn drag_period(period: Period) {
  next = Filter { ..@chosen, period }
  router.step(Address { source: @whose_books, filter: next }.href(), name: "period")
}

// The period and the filters only carry over from one invented company to the other.
pub fn open_books(source: Source) {
  if source == :loaded or @whose_books == :loaded {
    router.push("/?books={source.word()}")
  } else {
    router.step(Address { source, filter: @chosen }.href())
  }
}

pub fn load(file_name: Str, closing: Month, text: Str) {
  shelf.put(file_name, closing, text)
  open_books(:loaded)
}

pub fn forget() {
  shelf.forget()
  if @whose_books == :loaded { open_books(:invented(:larkspur)) }
}

pub fn open_customer(name: Str) {
  router.step(Address { ..@place, customer: @whose_books.word_for(name) }.href())
}

pub fn close_customer() { router.return_to(Address { ..@place, customer: "" }.href()) }
