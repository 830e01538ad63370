// The current view as a short statement, for a board pack.
import ../rules/bridge { Bridge }
import ../rules/causes
import ../rules/contracts { Customer }
import ../rules/filter { Filter }
import ../rules/months { Month }
import ../rules/retention
import ./figures { exact, share, signed }
import ./phrases { Phrase, words }
import ./wording

pub data Line { key label: Text, figure: Text }
pub data Part { key title: Text, lines: List<Line> }
pub data Summary { headline: Text, scope: Phrase, parts: List<Part> }

pub fn of(company: Str, picked: [Customer], filter: Filter) -> Summary {
  bridge = bridge.of(picked, filter.period, filter.plans)
  changes = changes_of(picked, filter)
  gains = changes.net.filter(it => it.cents > 0)
  losses = changes.net.filter(it => it.cents < 0)
  parts: List<Part> = [
    Part { title: "Monthly recurring revenue", lines: bridge_lines(bridge) },
    Part { title: "Revenue kept", lines: kept_lines(picked, filter) },
    Part { title: "Largest net gains", lines: top_three(gains, who) },
    Part { title: "Largest net losses", lines: top_three(losses, who) },
    Part { title: "Largest cancellations", lines: top_three(changes.canceled, who_and_when) },
    Part { title: "Background", lines: background_lines(bridge, picked, filter) },
  ]

  Summary {
    headline: wording.headline(bridge, filter),
    scope: scope_of(company, filter),
    parts: parts.filter(part => not part.lines.is_empty()),
  }
}

pub fn Summary.plain_text(self) -> Text {
  var text = "{@headline}\n{phrases.text(@scope)}"
  for part in @parts {
    text.add("\n\n{part.title}")
    for it in part.lines { text.add("\n- {it.label}: {it.figure}") }
  }

  text
}

fn line(label: Str, figure: Str) -> Line { Line { label, figure } }

fn scope_of(company: Str, filter: Filter) -> Phrase {
  var parts: List<Phrase> = [words(company), words(filter.period.label())]
  if filter.kind is some(kind) { parts.push(words(wording.customers_with(kind))) }
  for plan in filter.plans { parts.push(wording.on_plan(plan)) }
  for size in filter.sizes { parts.push(words(wording.of_size(size))) }
  phrases.join(parts, " · ")
}

fn bridge_lines(bridge: Bridge) -> List<Line> {
  [line("Opening", exact(bridge.opening))]
    + bridge.kinds().map(kind => line(kind.label, signed(bridge.total(kind))))
    + [line("Closing", exact(bridge.closing))]
}

fn kept_lines(picked: [Customer], filter: Filter) -> List<Line> {
  kept = retention.between(picked, filter.period.first - 1, filter.period.last, filter.plans)
  if kept.opening == 0 { return [] }

  var lines: List<Line> = [
    line("Net", share(kept.net, kept.opening)),
    line("Gross", share(kept.gross, kept.opening)),
    line("Customers", "{kept.customers_kept} of {kept.customers}"),
  ]

  if kept.elsewhere > 0 {
    lines.push(line("Kept, but on other plans", exact(kept.elsewhere)))
  }

  lines
}

// One of a customer's cancellations, or their net change as of the period's last month.
data Change { name: Text, cents: Int, month: Month }

// Both lists are in the order of the books.
data Changes { net: List<Change> = [], canceled: List<Change> = [] }

fn changes_of(picked: [Customer], filter: Filter) -> Changes {
  var found = Changes {}
  for customer in picked {
    moves = bridge.of_customer(customer, filter.period, filter.plans).movements

    // A transfer is neither a gain nor a loss.
    cents = moves.filter(it => not it.kind.is_transfer).sum(it => it.cents)
    found.net.push(Change { name: customer.name, cents, month: filter.period.last })

    // A net change can hide these, as it does for someone who joined and left within the period.
    for it in moves.filter(movement => movement.kind == :canceled) {
      found.canceled.push(Change { name: customer.name, cents: it.cents, month: it.month })
    }
  }

  found
}

// Ties go to the earlier month. The sort is stable, so those that still tie keep their order.
fn top_three(changes: [Change], label: fn(Change) -> Text) -> List<Line> {
  largest = changes.sorted_by(it => (-it.cents.abs(), it.month))
  largest[..min(3, largest.size)].map(it => line(label(it), signed(it.cents)))
}

fn who(change: Change) -> Text { change.name }

fn who_and_when(change: Change) -> Text { "{change.name} in {months.label(change.month)}" }

fn background_lines(bridge: Bridge, picked: [Customer], filter: Filter) -> List<Line> {
  tallies = causes.tally(picked, filter.period, filter.plans)
  ended = tallies.filter(it => it.cause is :discount_ended | :resumed).sum(it => it.cents)
  began = tallies.filter(it => it.cause is :discount_began | :paused).sum(it => it.cents)
  [
    line("Annual run rate at closing", exact(bridge.closing * 12)),
    line("Discounts and pauses that ended", signed(ended)),
    line("Discounts and pauses that began", signed(began)),
    line("One-time fees, left out", exact(filter.fees_of(picked))),
  ]
}
