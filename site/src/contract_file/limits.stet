// How much a file may hold.

pub const max_entries = 10_000  // This counts contracts and fees together.
pub const max_plans = 8

const small_numbers: List<Text> = [
  "zero", "one", "two", "three", "four", "five", "six", "seven", "eight", "nine", "ten",
]

// How a sentence gives a limit: in a word up to ten, and in digits from there on.
pub fn spelled(limit: Int) -> Text { small_numbers.get(limit) else limit.with_commas() }

expect [8, 10, 11, 10_000].map(spelled) == ["eight", "ten", "11", "10,000"]
