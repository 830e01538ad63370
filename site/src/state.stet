// What the reader has chosen, and the figures that several panels share.
import router
import ./address { Address }
import ./rules/bridge
import ./rules/filter { Filter }
import ./rules/movements { Kind }

live place = address.parse(name => router.query(name) else "")

pub live whose_books = @place.company
pub live chosen = @place.filter

pub live everyone = @whose_books.customers()
pub live picked = @chosen.pick(@everyone)
pub live books = bridge.of(@picked, @chosen.period, @chosen.plans)

pub fn choose(next: Filter) { router.step(Address { ..@place, filter: next }.href()) }

pub fn toggle_kind(kind: Kind) { choose(@chosen.toggle_kind(kind)) }
