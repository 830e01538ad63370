// Seven customers who show every rule between them, and are few enough to check by hand.
import ../rules/contracts { Contract, Customer, Discount, Fee }
import ../rules/dates { Date }
import ../rules/months { Period }
import ./tiers

pub fn customers() -> List<Customer> {
  [moves_up, pays_annually, pauses, cancels, comes_back, joins_with_discount, moves_down]
}

const moves_up = Customer {
  name: "Alder Bakery",
  size: :small,
  contracts: [
    Contract {
      plan: tiers.starter,
      seats: 5,
      price: 100_00,
      first: Date(months.of(2025, 3)),
      last: Date(months.of(2026, 3)),
    },
    Contract { plan: tiers.team, seats: 8, price: 250_00, first: Date(months.of(2026, 4)) },
  ],
}

const pays_annually = Customer {
  name: "Birch Legal",
  size: :medium,
  contracts: [
    Contract {
      plan: tiers.business,
      seats: 20,
      billing: :annual,
      price: 10_000_00,
      first: Date(months.of(2025, 1)),
    },
  ],
  fees: [
    Fee { date: Date(months.of(2025, 1)), label: "Onboarding", cents: 1_500_00 },
    Fee { date: Date(months.of(2026, 2)), label: "Training", cents: 500_00 },
  ],
}

const pauses = Customer {
  name: "Cedar Tours",
  size: :small,
  contracts: [
    Contract {
      plan: tiers.team,
      seats: 6,
      price: 200_00,
      first: Date(months.of(2025, 6)),
      pauses: [Period { first: months.of(2026, 2), last: months.of(2026, 3) }],
    },
  ],
}

const cancels = Customer {
  name: "Dune Studio",
  size: :small,
  contracts: [
    Contract {
      plan: tiers.team,
      seats: 9,
      price: 300_00,
      first: Date(months.of(2025, 2)),
      last: Date(months.of(2026, 6)),
    },
  ],
}

const comes_back = Customer {
  name: "Elm Clinic",
  size: :medium,
  contracts: [
    Contract {
      plan: tiers.starter,
      seats: 4,
      price: 80_00,
      first: Date(months.of(2024, 2)),
      last: Date(months.of(2024, 8)),
    },
    Contract { plan: tiers.team, seats: 7, price: 240_00, first: Date(months.of(2026, 9)) },
  ],
}

const joins_with_discount = Customer {
  name: "Fjord Freight",
  size: :large,
  contracts: [
    Contract {
      plan: tiers.enterprise,
      seats: 30,
      billing: :annual,
      price: 24_000_00,
      first: Date(months.of(2026, 1)),
      discount: Discount {
        percent: 25,
        during: Period { first: months.of(2026, 1), last: months.of(2026, 11) },
      },
    },
  ],
  fees: [Fee { date: Date(months.of(2026, 1)), label: "Onboarding", cents: 3_000_00 }],
}

const moves_down = Customer {
  name: "Grove Media",
  size: :medium,
  contracts: [
    Contract {
      plan: tiers.business,
      seats: 12,
      price: 600_00,
      first: Date(months.of(2025, 10)),
      last: Date(months.of(2026, 7)),
    },
    Contract { plan: tiers.team, seats: 12, price: 420_00, first: Date(months.of(2026, 8)) },
  ],
}
