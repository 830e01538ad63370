// The columns of a file of contracts, in the order that they're written.

// An optional column may be left out of a file.
pub table Column | heading: Str | is_optional: Bool {
  customer | "Customer" | false
  size | "Size" | false
  plan | "Plan" | false
  billing | "Billing" | false
  price | "Price" | false
  first | "First" | false
  last | "Last" | false
  seats | "Seats" | true
  discount | "Discount" | true
  pauses | "Pauses" | true
}
