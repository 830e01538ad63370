// Files that several tests load.
import csv

pub const northwind = """
  Customer,Size,Plan,Billing,Price,First,Last,Seats,Discount,Pauses
  "Ames & Co., Ltd",Small,Solo,monthly,49.5,2026-05,,,,
  Café Noir,Mid-size,Pro Plus,annual,"$10,000",2026-01,,12,25% 2026-01 to 2027-01,
  " ames & co., ltd ",small,PRO PLUS,Monthly,200,2027-02,,,,
  CAFÉ NOIR,Mid-size,Onboarding,once,750.00,2027-01,,,,
  Old Mill,Large,Solo,monthly,80,2019-03,2019-08,,,
  Old Mill,Large,Pro,monthly,120,2027-03,,,,
  Old-Mill,Small,Pro,monthly,100,2026-06,2027-02,,,2026-08 to 2026-08; 2026-12 to 2026-12
  Yew #1,Small,Solo,monthly,60,2027-01,,,,
  Zinc Works,Large,Pro,monthly,500,2027-05,,,,
  """

pub const headings = "Customer,Size,Plan,Billing,Price,First,Last"

pub const dated = """
  {headings}
  Ash,Small,Solo,monthly,100,2026-01-15,2026-04-14
  Ash,Small,Pro,monthly,250,2026-04-14,
  Bay,Large,Pro,annual,6000,2025-06-10,2026-06-09
  Cob,Small,Solo,monthly,40,2025-11,2026-02-28
  Dell,Mid-size,Trial,monthly,20,2026-05-04,2026-05-17
  Dell,Mid-size,Pro,monthly,300,2026-05-18,2026-12
  Dell,Mid-size,Setup,once,500,2026-05-20,
  Elm,Small,Trial,monthly,20,2026-07-01,2026-07-30
  Fir,Small,Solo,monthly,70,2026-09-30,2026-09-30
  """

pub const six_mistakes = """
  {headings}
  Ash,Small,Solo,monthly,10,2026-01,2026-03
  ,,,,,,
  Ash,Large,Solo,monthly,10,2026-04,
  Bay,Small,Solo,monthly,"12,50",2026-05,2026-04
  Cob,Small,Solo,weekly,10,2026-13,
  ,Small,Solo,monthly,10,2026-01,
  """

// Each customer has one contract, at the highest price and from the earliest month.
pub fn crowd(customers: Int, plans: Int) -> Text {
  rows = List.filled_by(customers, i => "Firm {i},Large,Plan {i % plans},monthly,10000000,2000-01,")
  "{headings}\n{rows.join("\n")}"
}

// Each is a customer and a plan. The changes from the first plan and from the third read the same.
pub const odd_names: List<Text> = [
  "A → B",
  "C",
  "A",
  "B → C",
  "=1+1",
  `<b>"100%" & ?\/#</b>`,
  "__proto__",
  "東京".repeat(2000),
]

pub fn odd_file() -> Text {
  var sheet = csv.Writer.for_programs(',')
  for index, name in odd_names {
    sheet.write_row([name, "Small", name, "monthly", "10", "2026-01", "2027-01"])
    sheet.write_row([
      name,
      "Small",
      odd_names[(index + 1) % 8],
      "monthly",
      "{11 + index}",
      "2027-02",
    ])
  }

  "{headings}\n{sheet.take_text()}"
}
