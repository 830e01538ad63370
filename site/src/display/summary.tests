import ../companies/tiers
import ../fixtures { Early, Run, Terms }
import ../rules/contracts { CompanySize, Contract }
import ../rules/months { Period }
import ../rules/movements { Kind }

type Few = Int where 0 <= it <= 2

// With so few prices and lengths, cancellations often tie, are of $0, or are one customer's.
fn cheap_and_brief(drawn: Terms) -> Contract {
  term = Run { ..drawn.term, more: drawn.term.more % 3 }
  Terms { tier: drawn.tier % 3, price: drawn.price % 3, term }.contract()
}

// Every cancellation in the view, by month and then in the order of the books.
fn cancellations_by_walking(picked: [Customer], filter: Filter) -> List<(Text, Int)> {
  var found = List<(Text, Int)>()
  for month in filter.period.months() {
    for customer in picked {
      held = customer.subscription(month - 1) else continue
      is_shown = filter.plans.is_empty() or filter.plans.has(held.plan)
      if is_shown and customer.subscription(month) is none {
        found.push(("{customer.name} in {months.label(month)}", held.cents))
      }
    }
  }

  found
}

test "any view's summary names its three largest cancellations, after the net lists" (
  accounts: List<(CompanySize, List<Terms>)>,
  first: Few,
  length: Early,
  chosen: List<Few>,
  sizes: List<CompanySize>,
  kind: Kind?,
) {
  // The names run backwards, so that their order can't be taken for the books'.
  everyone = List.filled_by(accounts.size, index => Customer {
    name: "Firm {accounts.size - index}",
    size: accounts[index].0,
    contracts: accounts[index].1.map(cheap_and_brief),
  })

  period = Run { first, more: length }.period()
  whole = Filter { period }
  filter = each(whole, Filter { period, plans: chosen.map(it => tiers.all[it]), sizes, kind })
  picked = filter.pick(everyone)

  var left = cancellations_by_walking(picked, filter), expected = ""
  for _ in 0..3 {
    most = left.map(it => it.1).max() else break
    (words, cents) = left.remove(left.find_where(it => it.1 == most) else panic("it's one of them"))
    expected.add("\n- {words}: {signed(-cents)}")
  }

  text = of("Acme", picked, filter).plain_text()
  expect text.cut_text("Largest cancellations").1?.cut_text("\n\nBackground").0
    == if expected.is_empty() { none } else { some(expected[..]) }
}
