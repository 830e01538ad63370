// The plans that both invented companies sell, from the cheapest up.
import ../rules/contracts { Plan }

pub const starter = Plan { label: "Starter" }
pub const team = Plan { label: "Team" }
pub const business = Plan { label: "Business" }
pub const enterprise = Plan { label: "Enterprise" }

pub const all: List<Plan> = [starter, team, business, enterprise]
