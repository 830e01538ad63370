// The current view as a short statement, for a board pack.
import ../rules/bridge { Bridge }
import ../rules/causes
import ../rules/contracts { Customer }
import ../rules/filter { Filter }
import ../rules/months
import ../rules/retention
import ./figures { exact, share, signed }
import ./phrases { Phrase, words }
import ./wording

pub data Line { key label: Text, figure: Text }
pub data Part { key title: Text, lines: List<Line> }
pub data Summary { headline: Text, scope: Phrase, parts: List<Part> }

pub fn of(company: Str, picked: [Customer], filter: Filter) -> Summary {
  bridge = bridge.of(picked, filter.period, filter.plans)
  movers = picked.map(customer => mover(customer, filter)).sorted_by(it => -it.cents.abs())
  parts: List<Part> = [
    Part { title: "Monthly recurring revenue", lines: bridge_lines(bridge) },
    Part { title: "Revenue kept", lines: kept_lines(picked, filter) },
    Part { title: "Largest net gains", lines: top_three(movers.filter(it => it.cents > 0)) },
    Part { title: "Largest net losses", lines: top_three(movers.filter(it => it.cents < 0)) },
    Part { title: "Largest cancellations", lines: cancellation_lines(picked, filter) },
    Part { title: "Background", lines: background_lines(bridge, picked, filter) },
  ]

  Summary {
    headline: wording.headline(bridge, filter),
    scope: scope_of(company, filter),
    parts: parts.filter(part => not part.lines.is_empty()),
  }
}

pub fn Summary.plain_text(self) -> Text {
  var text = "{@headline}\n{phrases.text(@scope)}"
  for part in @parts {
    text.add("\n\n{part.title}")
    for it in part.lines { text.add("\n- {it.label}: {it.figure}") }
  }

  text
}

fn line(label: Str, figure: Str) -> Line { Line { label, figure } }

fn scope_of(company: Str, filter: Filter) -> Phrase {
  var parts: List<Phrase> = [words(company), words(filter.period.label())]
  if filter.kind is some(kind) { parts.push(words(wording.customers_with(kind))) }
  for plan in filter.plans { parts.push(wording.on_plan(plan)) }
  for size in filter.sizes { parts.push(words(wording.of_size(size))) }
  phrases.join(parts, " · ")
}

fn bridge_lines(bridge: Bridge) -> List<Line> {
  [line("Opening", exact(bridge.opening))]
    + bridge.kinds().map(kind => line(kind.label, signed(bridge.total(kind))))
    + [line("Closing", exact(bridge.closing))]
}

fn kept_lines(picked: [Customer], filter: Filter) -> List<Line> {
  kept = retention.between(picked, filter.period.first - 1, filter.period.last, filter.plans)
  if kept.opening == 0 { return [] }

  var lines: List<Line> = [
    line("Net", share(kept.net, kept.opening)),
    line("Gross", share(kept.gross, kept.opening)),
    line("Customers", "{kept.customers_kept} of {kept.customers}"),
  ]

  if kept.elsewhere > 0 {
    lines.push(line("Kept, but on other plans", exact(kept.elsewhere)))
  }

  lines
}

data Mover { name: Text, cents: Int }

// A transfer is neither a gain nor a loss.
fn mover(customer: Customer, filter: Filter) -> Mover {
  moves = bridge.of_customer(customer, filter.period, filter.plans).movements
  cents = moves.filter(it => not it.kind.is_transfer).sum(it => it.cents)
  Mover { name: customer.name, cents }
}

fn top_three(movers: [Mover]) -> List<Line> {
  movers[..min(3, movers.size)].map(it => line(it.name, signed(it.cents)))
}

// A net change can hide these, as it does for someone who joined and left within the period.
fn cancellation_lines(picked: [Customer], filter: Filter) -> List<Line> {
  var found = picked.flat_map(customer => {
    moves = bridge.of_customer(customer, filter.period, filter.plans).movements
    moves.filter(it => it.kind == :canceled).map(it => (it.cents, it.month, copy customer.name))
  })

  // The sort is stable, so those that still tie stay in the order of the books.
  found.sort_by(((cents, month, _)) => (cents, month))
  found.truncate(3)
  found.map(((cents, month, name)) => line("{name} in {months.label(month)}", signed(cents)))
}

fn background_lines(bridge: Bridge, picked: [Customer], filter: Filter) -> List<Line> {
  tallies = causes.tally(picked, filter.period, filter.plans)
  ended = tallies.filter(it => it.cause is :discount_ended | :resumed).sum(it => it.cents)
  began = tallies.filter(it => it.cause is :discount_began | :paused).sum(it => it.cents)
  [
    line("Annual run rate at closing", exact(bridge.closing * 12)),
    line("Discounts and pauses that ended", signed(ended)),
    line("Discounts and pauses that began", signed(began)),
    line("One-time fees, left out", exact(filter.fees_of(picked))),
  ]
}
