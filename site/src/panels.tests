// No claim says what a view draws. So these tests read each panel back from the large company,
// under several filters at once, and compare it with what the proved rules give for that filter.
import test_tabs { BrowserTab, css, open_tab }
import ./address { Address }
import ./companies/company { Company }
import ./companies/tiers
import ./display/axis
import ./display/figures { exact, share, signed }
import ./display/rows
import ./fixtures { reported }
import ./rules/bridge { Bridge }
import ./rules/causes
import ./rules/contracts { CompanySize, Customer, Plan }
import ./rules/filter { Filter }
import ./rules/months { Month, Period }
import ./rules/retention { Kept }

with test_tabs

// None is a year long, or ends with the reported months, as the usual period does.
const short = Period { first: months.of(2025, 2), last: months.of(2025, 9) }
const long = Period { first: reported.first, last: months.of(2026, 10) }

const filters: List<Filter> = [
  Filter { period: long },
  Filter { period: long, plans: [tiers.starter, tiers.team], sizes: [:small, :medium] },
  Filter { period: short, kind: :upgraded, plans: [tiers.business], sizes: [:large] },
  Filter { period: long, kind: :transferred_out, plans: [tiers.team] },
  Filter { period: long, kind: :downgraded, sizes: [:small] },
]

fn open_view(view: Filter) -> BrowserTab {
  open_tab("{Address { source: :invented(:larkspur), filter: view }.href()}")
}

fn picked(view: Filter) -> List<Customer> { view.pick(Company.larkspur.customers()) }

fn bridge_of(view: Filter) -> Bridge { bridge.of(picked(view), view.period, view.plans) }

fn bridges_by_month(view: Filter, span: Period) -> List<Bridge> {
  customers = picked(view)
  span.months().map(month => bridge.of(customers, months.only(month), view.plans))
}

fn kept_on(view: Filter, plans: [Plan]) -> Kept {
  retention.between(picked(view), view.period.first - 1, view.period.last, plans)
}

fn lines(bridge: Bridge) -> List<Text> { bridge.kinds().map(kind => signed(bridge.total(kind))) }

fn between_ends(bridge: Bridge, middle: List<Text>) -> List<Text> {
  [exact(bridge.opening)] + middle + [exact(bridge.closing)]
}

test "the bridge has the view's amounts and counts" {
  view = filters[each(0..filters.size)]
  (tab, bridge) = (open_view(view), bridge_of(view))
  expect tab.texts(css(".bridge .amount")) == between_ends(bridge, lines(bridge))
  expect tab.texts(css(".bridge button small")) == bridge.kinds().map(kind => {
    bridge.movements.count(it => it.kind == kind).with_noun("movement", "movements")
  })

  change = signed(bridge.closing - bridge.opening).replace("$", " $")
  expect tab.texts(css(".balance"))
    == ["{exact(bridge.opening)} {change} = {exact(bridge.closing)}"]
}

test "the trend has the view's customers in every reported month" {
  view = filters[each(0..filters.size)]
  (tab, history) = (open_view(view), bridges_by_month(view, reported))
  levels = history.map(it => it.opening) + [history[history.size - 1].closing]
  expect tab.attribute(css(".revenue polyline"), "points")
    == axis.covering(0, levels.max() else 0, 100).points(levels)
  expect tab.texts(css(".legend b")) == lines(history[view.period.last - reported.first])
  for kind in history[0].kinds() {
    expect tab.count(css(".column .kind-{kind.name}")) == history.count(it => it.total(kind) != 0)
  }
}

test "the shares kept are the view's, on either basis" {
  view = filters[each(0..filters.size)]
  (tab, kept) = (open_view(view), kept_on(view, view.plans))
  expect tab.texts(css(".kept dd b")) == shares(kept)
  expect tab.has_text(css(".kept .note"), "with {exact(kept.elsewhere)} of it")
    == (kept.elsewhere > 0)

  tab.click("Monthly")
  monthly = retention.series(picked(view), view.period, view.plans, :month_to_month)
  expect tab.texts(css(".kept dd b")) == shares(monthly.overall)
}

fn shares(kept: Kept) -> List<Text> {
  [
    share(kept.net, kept.opening),
    share(kept.gross, kept.opening),
    share(kept.customers_kept, kept.customers),
  ]
}

test "each plan and size in the sidebar follows the other filters" {
  view = filters[each(0..filters.size)]
  tab = open_view(view)
  expect tab.texts(css(".plans b"))
    == tiers.all.map(it => exact(bridge.of(picked(including(view, it)), view.period, [it]).closing))
  expect tab.texts(css(".plans button small"))
    == tiers.all.map(it => caption(kept_on(including(view, it), [it])))

  by_size = CompanySize.all.map(size => Filter { ..view, sizes: [size] })
  expect tab.texts(css(".sizes b")) == by_size.map(it => exact(bridge_of(it).closing))
  expect tab.texts(css(".sizes button small")) == by_size.map(it => caption(kept_on(it, it.plans)))
}

fn including(view: Filter, plan: Plan) -> Filter {
  if view.plans.is_empty() { view } else { Filter { ..view, plans: view.plans + [plan] } }
}

fn caption(kept: Kept) -> Text {
  if kept.opening == 0 { "None at opening" } else { "{share(kept.net, kept.opening)} kept, net" }
}

test "the list begins with the view's largest movers" {
  view = filters[each(0..filters.size)]
  (tab, listed) = (open_view(view), rows.of(picked(view), view))
  sizes = listed.map(it => (it.chosen.abs(), it.moved.abs()))
  expect sizes == sizes.sorted().reversed()

  page = listed[..min(10, listed.size)]
  expect tab.texts(css(".who button")) == page.map(it => it.name)
  expect tab.texts(css(".customers .cents")).join(" ")
    == page
      .map(it => {
        chosen = if view.kind is none { "" } else { " {signed(it.chosen)}" }
        "{exact(it.opening)}{chosen} {signed(it.moved)} {exact(it.closing)}"
      })
      .join(" ")
}

test "each line that has a movement lists its causes" {
  view = filters[each(0..filters.size)]
  (tab, tallies) = (open_view(view), causes.tally(picked(view), view.period, view.plans))
  tab.click("Why it moved")
  for kind in bridge_of(view).kinds() {
    expect tab.texts(css(".causes .kind-{kind.name} .cents"))
      == tallies.filter(it => it.kind == kind).map(it => signed(it.cents))
  }
}

test "the ledger has each month's bridge, with a dash only where nothing moved" {
  view = filters[each(0..filters.size)]
  tab = open_view(view)
  tab.click("Month by month")
  expect tab.texts(css(".ledger tr > :not(:first-child) .entry"))
    == bridges_by_month(view, view.period).flat_map(ledger_row)
}

fn ledger_row(bridge: Bridge) -> List<Text> {
  cells =
    bridge.kinds().map(kind => if bridge.has(kind) { signed(bridge.total(kind)) } else { "–" })
  between_ends(bridge, cells)
}

test "the board summary has the view's figures" {
  view = filters[each(0..filters.size)]
  (tab, bridge, kept) = (open_view(view), bridge_of(view), kept_on(view, view.plans))
  tab.click("Board summary")
  expect tab.texts(css(".summary section:first-child dd")) == between_ends(bridge, lines(bridge))

  var kept_lines = shares(kept)[..2] + ["{kept.customers_kept} of {kept.customers}"]
  if kept.elsewhere > 0 { kept_lines.push(exact(kept.elsewhere)) }
  expect tab.texts(css(".summary section:nth-child(2) dd")) == kept_lines

  tallies = causes.tally(picked(view), view.period, view.plans)
  expect tab.texts(css(".summary section:last-child dd")) == [
    exact(bridge.closing * 12),
    signed(tallies.filter(it => it.cause is :discount_ended | :resumed).sum(it => it.cents)),
    signed(tallies.filter(it => it.cause is :discount_began | :paused).sum(it => it.cents)),
    exact(view.fees_of(picked(view))),
  ]
}
