fn presets_for(year: Int, number: Int) -> Text {
  Books("Acme", months.of(year, number), [], [])
    .presets()
    .map(it => "{it.label}: {it.period.label()}")
    .join(", ")
}

test "the presets run up to the closing month" {
  expect presets_for(2027, 1)
    == "Q1: Jan 2027, 2027: Jan 2027, 2026: Jan 2026 – Dec 2026, All: Feb 2024 – Jan 2027"
  expect presets_for(2027, 5)
    == "Q2: Apr 2027 – May 2027, 2027: Jan 2027 – May 2027, 2026: Jan 2026 – Dec 2026, "
      + "All: Jun 2024 – May 2027"
  expect presets_for(2026, 12)
    == "Q4: Oct 2026 – Dec 2026, 2026: Jan 2026 – Dec 2026, 2025: Jan 2025 – Dec 2025, "
      + "All: Jan 2024 – Dec 2026"
}
