// What the reader has chosen, and the figures that several panels share.
import router
import ./address { Address }
import ./rules/bridge
import ./companies/company { Accounts, Company }
import ./rules/contracts { CompanySize, Plan }
import ./rules/filter { Filter }
import ./rules/ledger
import ./rules/months { Period }
import ./rules/movements { Kind }

pub live whose_books = address.company_named(router.query("books") else "")
pub live shown = @whose_books.books(Accounts.customers(@whose_books))
pub live reported = @shown.reported()

live place = address.parse(@shown, name => router.query(name) else "")
pub live chosen = @place.filter
pub live plans = @chosen.plans

pub live everyone = @shown.customers
pub live picked = @chosen.pick(@everyone)
pub live books = bridge.of(@picked, @chosen.period, @plans)
pub live history = ledger.of(@picked, @reported, @plans)
pub live opened = @everyone.first_where(it => address.slug(it.name) == @place.customer)

fn choose(next: Filter) {
  router.step(Address { company: @whose_books, filter: next }.href())
}

pub fn toggle_kind(kind: Kind) { choose(@chosen.toggle_kind(kind)) }

pub fn toggle_plan(plan: Plan) { choose(@chosen.toggle_plan(plan, @shown.plans)) }

pub fn toggle_size(size: CompanySize) { choose(@chosen.toggle_size(size)) }

pub fn clear_filters() { choose(@chosen.cleared()) }

pub fn set_period(period: Period) { choose(Filter { ..@chosen, period }) }

// A whole drag is one step for Back to undo.
pub fn drag_period(period: Period) {
  next = Filter { ..@chosen, period }
  router.step(Address { company: @whose_books, filter: next }.href(), name: "period")
}

pub fn open_books(whose: Company) {
  router.step(Address { company: whose, filter: @chosen }.href())
}

pub fn open_customer(name: Str) {
  router.step(Address { ..@place, customer: address.slug(name) }.href())
}

pub fn close_customer() { router.return_to(Address { ..@place, customer: "" }.href()) }
