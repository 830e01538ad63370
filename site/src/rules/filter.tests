import ../companies/example
import ../companies/tiers

const year = Filter { period: months.whole_year(2026) }

fn names(filter: Filter) -> List<Text> { filter.pick(example.customers()).map(it => it.name) }

test "a kind picks the customers who had it in the period, on the chosen plans" {
  upgraded = year.toggle_kind(:upgraded)
  expect names(upgraded) == ["Alder Bakery", "Cedar Tours", "Fjord Freight"]
  expect names(upgraded.toggle_plan(tiers.team, tiers.all)) == ["Alder Bakery", "Cedar Tours"]
  expect names(upgraded.toggle_size(:large)) == ["Fjord Freight"]
  expect names(year.toggle_kind(:canceled)) == ["Dune Studio"]
}

test "toggling a kind, a plan or a size twice leaves the filter as it was" (
  kind: Kind,
  plan: Plan,
  size: CompanySize,
) {
  expect year.toggle_kind(kind).toggle_kind(kind) == year
  expect year.toggle_plan(plan, [plan]).toggle_plan(plan, [plan]) == year
  expect year.toggle_size(size).toggle_size(size) == year
}

test "dropping the last plan drops a transfer, and no other kind" {
  team = year.toggle_plan(tiers.team, tiers.all)
  expect team.toggle_kind(:transferred_in).toggle_plan(tiers.team, tiers.all) == year
  expect team.toggle_kind(:new).toggle_plan(tiers.team, tiers.all).kind == :new
}
