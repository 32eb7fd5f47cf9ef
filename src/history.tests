import ./helpers { day, example, shipment }
import ./sheet { Mistake }

test "repeats count once, from their first date, and another code is another example" {
  history = read_history("""
    entry,date,description,code
    1,2026-01-09,Cotton T-shirt,6109.10
    2,2026-01-02,"T-shirt, cotton",610910
    3,2026-01-05,cotton tshirt,6109.10
    4,2026-01-07,Cotton T-shirt,6109.90
    5,2026-01-08,1234,6109.90
    """)
  expect history == History {
    examples: [example(2, "cotton tshirt", "610910"), example(7, "cotton tshirt", "610990")],
    repeats: 2,
    wordless: 1,
  }
}

test "a mistake in the history is reported with its line" {
  header = "date,description,code\n"
  expect read_history("{header}2026-02-30,hat,65\n") fails Mistake {
    line: 2,
    message: "\"2026-02-30\" isn't a date such as 2026-03-31",
  }

  expect read_history("{header}2026-02-03,\"two\nlines\",65\n2026-02-03,hat,TBD\n") fails Mistake {
    line: 4,
    message: "\"TBD\" isn't a tariff code",
  }

  expect read_history("{header}2026-02-03,hat, felt,65\n") fails Mistake { line: 2, .. }
  expect read_history("description,code\n") fails Mistake {
    line: 1,
    message: "the header has no \"date\" column",
  }
}

table Product | description: Str | words: Str | code: Str {
  hat         | "felt hat"       | "felt hat" | "65"
  reworded    | "HAT of felt"    | "felt hat" | "65"
  recoded     | "felt hat"       | "felt hat" | "6505"
  cap         | "cap"            | "cap"      | "65"
}

type Day = Int where 1 <= it <= 4

test "in any order of rows, each example has the date of its first shipment" (
  rows: List<(Day, Product)>,
) {
  lines = rows.map(((number, product)) => "{day(number)},{product.description},{product.code}\n")
  history = read_history("date,description,code\n" + lines.join(""))
  expected = Set.of(rows.map(((_, product)) => {
    same = rows.filter(((_, other)) => other.words == product.words and other.code == product.code)
    first = same.map(((number, _)) => number).min() else panic("a row is the same as itself")
    "{day(first)} {product.words} {product.code}"
  }))

  found = history.examples.map(known => "{known.date} {known.words.join(" ")} {known.code}")
  expect found.sorted() == expected.keys().sorted()
  expect history.repeats == rows.size - expected.size
}

test "a part number or a word with non is the same with hyphens or without" {
  history = read_history("""
    date,description,code
    2026-01-01,non-woven hat XK-200,65
    2026-01-02,nonwoven hat XK200,65
    """)
  expect history.examples == [example(1, "nonwoven hat xk200", "65")] and history.repeats == 1
}

test "every row is a shipment, as it was written and in the file's order" {
  shipments = read_shipments("""
    code,date,description
    6109.10,2026-01-09," T-shirt,  COTTON "
    610910,2026-01-02,cotton tshirt
    6109.90,2026-01-08,1234
    """)
  expect shipments == [
    shipment(9, "T-shirt,  COTTON", "610910"),
    shipment(2, "cotton tshirt", "610910"),
    shipment(8, "1234", "610990"),
  ]
}
