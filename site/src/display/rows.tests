import csv
import ../companies/company { Company }
import ../companies/tiers
import ../fixtures { Run, Terms, Tier, acme, reported }
import ../rules/causes
import ../rules/contracts { Plan }
import ../rules/ledger
import ../rules/retention
import ./journal

const plan_choices: List<List<Plan>> = [
  [],
  [tiers.team],
  [tiers.starter, tiers.team, tiers.enterprise],
]

test "the list, causes, ledger, retention and CSV all agree with the bridge" {
  set_time_limit(120s)
  everyone = Company.larkspur.customers()
  unfiltered = Filter {
    period: reported,
    plans: plan_choices[each(0..3)],
    sizes: [:small, :medium],
  }

  whole = bridge.of(unfiltered.pick(everyone), reported, unfiltered.plans)
  expect_agreement(unfiltered.pick(everyone), unfiltered)
  for kind in whole.kinds() {
    filter = unfiltered.toggle_kind(kind)
    picked = filter.pick(everyone)
    expect_agreement(picked, filter)

    // Clicking an amount lists just the customers who add up to it.
    expect of(picked, filter).sum(it => it.chosen) == whole.total(kind)
  }
}

test "the list, causes, ledger, retention and CSV agree with the bridge on drawn contracts" (
  signed: List<Terms>,
  run: Run,
  chosen: List<Tier>,
  kind: Kind?,
) {
  filter = Filter { period: run.period(), plans: chosen.map(it => tiers.all[it]), kind }
  expect_agreement([acme(signed.map(it => it.contract()))], filter)
}

fn expect_agreement(picked: [Customer], filter: Filter) {
  (period, plans) = (filter.period, filter.plans)
  bridge = bridge.of(picked, period, plans)
  listed = of(picked, filter)
  expect listed.sum(it => it.opening) == bridge.opening
  expect listed.sum(it => it.closing) == bridge.closing
  expect retention.between(picked, period.first - 1, period.last, plans).opening == bridge.opening

  tallies = causes.tally(picked, period, plans)
  entries = ledger.of(picked, period, plans)
  for kind in Kind.all {
    expect tallies.filter(it => it.kind == kind).sum(it => it.cents) == bridge.total(kind)
    expect entries.sum(it => it.bridge.total(kind)) == bridge.total(kind)
  }

  lines = csv.rows(journal.of(picked, filter), ',')
  cents = lines[1..].map(cells => cells[6].replace(".", "").to_int() else panic("it's an amount"))
  expect cents.sum() == bridge.closing
}
