// Lays out a bridge as bars that step from the opening revenue to the closing.
import ../rules/bridge { Bridge }
import ../rules/movements { Kind, line }
import ./figures { percent }

// `from` and `to` are percentages of the highest level that the steps reach.
pub data Bar { from: F64, to: F64 }
pub data Step { key kind: Kind, cents: Int, bar: Bar }
pub data Waterfall { opening: Bar, steps: List<Step>, closing: Bar }

pub fn of(bridge: Bridge) -> Waterfall {
  // Each line has a step, and the steps lead from the opening to the closing.
  claim result.steps.map(step => step.kind) == bridge.kinds()
  claim every step in result.steps { step.cents == line(bridge.movements, step.kind) }
  claim bridge.opening + result.steps.sum(step => step.cents) == bridge.closing

  peak = bridge.opening + bridge.kinds().sum(kind => max(bridge.total(kind), 0))
  var steps = List<Step>(), level = bridge.opening
  for kind in bridge.kinds() {
    cents = bridge.total(kind)
    steps.push(Step { kind, cents, bar: bar(level, level + cents, peak) })
    level += cents
  }

  Waterfall { opening: bar(0, bridge.opening, peak), steps, closing: bar(0, bridge.closing, peak) }
}

fn bar(from: Int, to: Int, peak: Int) -> Bar {
  Bar { from: percent(from, peak), to: percent(to, peak) }
}
