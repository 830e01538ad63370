// Stacks a month's gains above the zero line, and its losses below.
import ../rules/bridge { Bridge }
import ../rules/movements { Kind }

pub data Block { key kind: Kind, low: Int, high: Int }

// The `leading` kind goes against the zero line, where its months are easiest to compare.
pub fn of(bridge: Bridge, leading: Kind?) -> List<Block> {
  var blocks = List<Block>(), top = 0, bottom = 0
  for kind in bridge.kinds().sorted_by(kind => kind != leading) {
    cents = bridge.total(kind)
    if cents > 0 {
      blocks.push(Block { kind, low: top, high: top + cents })
      top += cents
    } else if cents < 0 {
      blocks.push(Block { kind, low: bottom + cents, high: bottom })
      bottom += cents
    }
  }

  blocks
}
