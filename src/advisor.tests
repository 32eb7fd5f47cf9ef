import ./helpers { day, describe, example }

type Word = red | wool | hat | cap | bolt | acme

// The list lacks the last one.
table Code     | digits: Str {
  chapter_only | "01"
  heading_only | "0102"
  hats         | "010210"
  caps         | "010290"
  bolts        | "02011000"
  retired      | "0103"
}

type Copies = Int where 1 <= it <= 3

data Row { words: List<Word>, code: Code, is_late: Bool, copies: Copies }

type Rows = List<Row> where it.size <= 12

// Mixes the rows into a history that would give each depth a threshold without them.
fn history_with(rows: [Row]) -> List<Example> {
  var shipments = List<(Int, Text, Code)>()
  for number in [1, 2] {
    shipments.grow_by(12, (number, "wool hat", :hats))
    shipments.grow_by(4, (number, "wool cap", :caps))
    shipments.grow_by(20, (number, "bolt", :bolts))
  }

  for row in rows {
    shipments.grow_by(row.copies, (1 + Int(row.is_late), describe(row.words), row.code))
  }

  List.filled_by(shipments.size, at => {
    (number, description, code) = shipments[at]
    example(number, "{description} p{at}", code.digits)
  })
}

fn advisor_for(examples: [Example]) -> Advisor {
  var list = CodeList.new()
  for code in [Code.hats, :caps, :bolts] { list.add(code.digits, "") }
  learn(examples, list, Policy { accuracy: 90, min_examples: 3, test_from: day(2) })
}

test "a clean history gets full codes" {
  learned = advisor_for(history_with([]))
  expect ["wool hat", "wool cap", "bolt"].map(
    asked => learned.suggest(asked).steps.last()?.to.prefix else ""
  ) == ["010210", "010290", "02011000"]
}

// The claims only cover calls that return, so this also shows that they do.
test "whatever the history, the tests that passed a depth are those whose suggestions reach it" (
  rows: Rows,
) {
  learned = advisor_for(history_with(rows))
  suggested = learned.examples.testing.map(tested => {
    (learned.suggest(tested.words.join(" ")).steps.last()?.to.prefix else "", tested.code)
  })

  for level in learned.levels {
    lowest = level.threshold else threshold.certain + 1
    passed = level.outcomes.filter(outcome => outcome.confidence >= lowest)
    expect passed.map(outcome => outcome.is_right) == suggested.filter_map(((code, approved)) => {
      prefix = try code.slice(0, level.digits)
      if approved.size < prefix.size and prefix.starts_with(approved) { return none }
      approved.starts_with(prefix)
    })
  }
}

test "whatever the history, a step is no surer than the one above, and is never an alternative" (
  rows: Rows,
  asked: List<Word>,
) {
  found = advisor_for(history_with(rows)).suggest(describe(asked))
  for depth, step in found.steps {
    expect depth == 0 or step.to.confidence <= found.steps[depth - 1].to.confidence
    expect found.alternatives.all(other => not step.to.prefix.starts_with(other.prefix))
  }
}
