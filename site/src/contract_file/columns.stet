// The columns of a file of contracts, in the order that they're written.

// An optional column may be left out of a file.
pub table Column | heading: Str | is_optional: Bool {
  customer       | "Customer"   | false
  size           | "Size"       | false
  plan           | "Plan"       | false
  billing        | "Billing"    | false
  price          | "Price"      | false
  first          | "First"      | false
  last           | "Last"       | false
  seats          | "Seats"      | true
  discount       | "Discount"   | true
  pauses         | "Pauses"     | true
}

// Each of these completes the sentence "It should be …".
pub table form_of(column: Column) -> Str {
  :customer or :plan => "a name"
  :size              => "Small, Mid-size or Large"
  :billing           => "monthly, annual or once"
  :price             => "dollars from 0 to 10,000,000, with two decimals at most, as in 49.50 or $1,200"
  :first or :last    => "a real day from 2000-01-01 to 2099-12-31, as in 2026-03-15, or a month, as in 2026-03"
  :seats             => "a whole number from 1 to 1,000,000"
  :discount          => "a whole percentage up to 100, and its months in order, as in 25% 2026-01 to 2026-11"
  :pauses            => "each pause's months in order, as in 2026-02 to 2026-03; 2026-08 to 2026-08"
}
