import ./helpers { example }
import ./sheet { Mistake }

test "repeats count once, from their first date, and another code is another example" {
  history = read_history("""
    entry,date,description,code
    1,2026-01-09,Cotton T-shirt,6109.10
    2,2026-01-02,"T-shirt, cotton",610910
    3,2026-01-05,cotton tshirt,6109.10
    4,2026-01-07,Cotton T-shirt,6109.90
    5,2026-01-08,1234,6109.90
    """)
  expect history == History {
    examples: [example(2, "cotton tshirt", "610910"), example(7, "cotton tshirt", "610990")],
    repeats: 2,
    wordless: 1,
  }
}

test "a mistake in the history is reported with its line" {
  header = "date,description,code\n"
  expect read_history("{header}2026-02-30,hat,65\n") fails Mistake {
    line: 2,
    message: "\"2026-02-30\" isn't a date such as 2026-03-31",
  }

  expect read_history("{header}2026-02-03,\"two\nlines\",65\n2026-02-03,hat,TBD\n") fails Mistake {
    line: 4,
    message: "\"TBD\" isn't a tariff code",
  }

  expect read_history("{header}2026-02-03,hat, felt,65\n") fails Mistake { line: 2, .. }
  expect read_history("description,code\n") fails Mistake {
    line: 1,
    message: "the header has no \"date\" column",
  }
}
