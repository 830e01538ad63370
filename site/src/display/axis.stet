// A chart's vertical scale, whose ends and ticks are round numbers.
import ./figures { percent }

pub type Axis { low: Int, high: Int, step: Int } where low < high and step >= 1

// Covers `least` to `most` in about four steps, each of which is 1, 2 or 5 `unit`s times a power
// of ten.
pub fn covering(least: Int, most: Int, unit: Int) -> Axis {
  require least <= most and unit >= 1

  step = round_step((most - least).ceil_div(4), unit)
  low = least.floor_div(step) * step
  Axis { low, high: max(most.ceil_div(step) * step, low + step), step }
}

fn round_step(wanted: Int, unit: Int) -> Int {
  var power = unit
  while power * 5 < wanted { power *= 10 }
  if power >= wanted { power } else if power * 2 >= wanted { power * 2 } else { power * 5 }
}

pub fn Axis.ticks(self) -> List<Int> {
  List.filled_by((@high - @low) / @step + 1, i => @low + i * @step)
}

// How far up the chart a value is, as a percentage.
pub fn Axis.height_of(self, value: Int) -> F64 { percent(value - @low, @high - @low) }

pub fn Axis.length_of(self, amount: Int) -> F64 { percent(amount, @high - @low) }

// A point of an SVG line, for a viewBox that's 100 high and has one unit between points.
pub fn Axis.point(self, index: Int, value: Int) -> Text {
  "{index},{(100.0 - @height_of(value)).to_fixed(1)}"
}

pub fn Axis.points(self, values: [Int]) -> Text {
  List.filled_by(values.size, i => @point(i, values[i])).join(" ")
}

expect covering(0, 3943, 1).ticks() == [0, 1000, 2000, 3000, 4000]
expect covering(-300, 1500, 1).ticks() == [-500, 0, 500, 1000, 1500]
expect covering(0, 0, 100).ticks() == [0, 100]
expect covering(0, 40, 1).points([0, 30]) == "0,100.0 1,25.0"

test "every value fits on its axis" (a: i32, b: i32) {
  scale = covering(min(a, b), max(a, b), 100)
  expect 0.0 <= scale.height_of(a) <= 100.0 and 2 <= scale.ticks().size <= 6
}
