import ./codes
import ./helpers { describe, example, small_model, variants }
import ./history { Example }
import ./score { Score }
import ./threshold { Confidence }
import ./words { words_of }

fn levels_at(thresholds: [Confidence?]) -> List<Level> {
  List.filled_by(thresholds.size, at => Level {
    digits: 2 * at + 2,
    outcomes: [],
    threshold: thresholds[at],
  })
}

fn ask(
  description: Str,
  thresholds: [Confidence?] = [600_000, 600_000, 600_000, 600_000],
) -> Suggestion {
  suggest(small_model(), levels_at(thresholds), words_of(description))
}

fn Suggestion.code(self) -> Text { @steps.last()?.to.prefix else "" }
fn Suggestion.others(self) -> List<Text> { @alternatives.map(other => other.prefix) }

test "a full description gets a full code" {
  found = ask("Acme cotton T-shirt")
  expect found.steps.map(step => step.to.prefix) == ["61", "6109", "610910"]
  expect found.stop == :complete and found.unknown_words == ["acme"]
  expect found.others() == ["610990", "6110"]
}

test "a vague description stops early, and the branches below lead the alternatives" {
  found = ask("T-shirt")
  expect found.code() == "6109" and found.stop == :nothing_tips
  expect found.others() == ["610910", "610990", "85"]
}

test "a threshold is met exactly, and not by a millionth less" {
  reached = ask("cotton tshirt").steps[1].to
  expect ask("cotton tshirt", [600_000, reached.confidence]).code() == "6109"
  found = ask("cotton tshirt", [600_000, reached.confidence + 1, 600_000])
  expect found.code() == "61" and found.stop == :below_threshold(reached, reached.confidence + 1)
}

test "a depth with no threshold isn't reached" {
  expect ask("cotton tshirt", [600_000, none]).stop == :no_threshold(4)
  expect ask("cotton tshirt", [600_000]).stop == :no_threshold(4)
  expect ask("cotton tshirt", []).code() == ""
}

test "that a branch is withheld is the reason, even if it's below the threshold" {
  failed = Score { tests: 5, right: 2 }
  var levels = levels_at([600_000, 1_000_000])
  levels[1].withheld["6109"] = failed
  found = suggest(small_model(), levels, ["cotton", "tshirt"])
  expect found.code() == "61" and found.stop == :withheld("6109", failed)
  expect found.others() == ["6109", "6110"]
}

test "a retired or a rare branch isn't even an alternative" {
  expect ask("mobile phone").code() == "8517" and not ask("mobile phone").others().has("851712")
  expect ask("wool sweater").code() == "6110" and not ask("wool sweater").others().has("611011")
}

// Asks about a hat, where each chapter has that many examples of its goods.
fn ask_for_hat(chapters: [(Str, Int, Str)]) -> Suggestion {
  var list = codes.CodeList.new()
  for (code, _, _) in chapters { list.add(code, "") }
  examples =
    chapters.flat_map(((code, count, goods)) => List.filled(count, example(1, goods, code)))
  suggest(Model.new(examples, list, 1), levels_at([0]), ["hat"])
}

test "the alternatives are the three likeliest, whether or not a step is taken" {
  taken = ask_for_hat([
    ("01", 1, "cap"),
    ("02", 3, "cap"),
    ("03", 9, "hat"),
    ("04", 2, "cap"),
    ("05", 4, "cap"),
  ])
  expect taken.code() == "03" and taken.others() == ["05", "02", "04"]
  stopped = ask_for_hat([("01", 1, "hat"), ("02", 3, "hat"), ("03", 9, "hat"), ("04", 2, "hat")])
  expect stopped.code() == "" and stopped.others() == ["03", "02", "04"]
}

test "an alternative needs 0.1%, and not a millionth more" {
  candidates = [
    Candidate { prefix: "61", confidence: 999 },
    Candidate { prefix: "73", confidence: 1_000 },
  ]
  expect leading(small_model(), candidates) == [candidates[1]]
}

expect ask("live horse") == Suggestion {
  steps: [],
  stop: :no_known_words,
  alternatives: [],
  unknown_words: ["horse", "live"],
}

type Word = red | wool | hat | cap
type MinExamples = Int where 1 <= it <= 3

table Code  | digits: Str {
  short     | "01"
  first     | "0101"
  second    | "010210"
  third     | "010290"
  elsewhere | "0201"
}

test "whatever the history, what's offered is listed and has enough examples" (
  rows: List<(List<Word>, Code)>,
  listed: List<Code>,
  asked: List<Word>,
  min_examples: MinExamples,
) {
  examples = rows.map(((words, code)) => example(1, describe(words), code.digits))
  var list = codes.CodeList.new()
  for code in listed { list.add(code.digits, "") }
  model = Model.new(examples, list, min_examples)
  found = suggest(model, levels_at([0, 0, 0]), words_of(describe(asked)))
  offered = found.steps.map(step => step.to.prefix) + found.others()
  expect Set.of(offered).size == offered.size
  for prefix in offered {
    expect listed.any(code => code.digits.starts_with(prefix))
    expect rows.count(((_, code)) => code.digits.starts_with(prefix)) >= min_examples
    expect rows.any(((words, _)) => words.any(word => asked.has(word)))
  }

  for depth, step in found.steps {
    expect step.to.prefix.size == 2 * depth + 2 and found.code().starts_with(step.to.prefix)
  }
}

test "whatever the history, an unknown word stops just one-word chapters and the only branch used" (
  rows: List<(List<Word>, Code)>,
  asked: List<Word>,
) {
  examples = rows.map(((words, code)) => example(1, describe(words), code.digits))
  var list = codes.CodeList.new()
  for code in Code.all { list.add(code.digits, "") }
  model = Model.new(examples, list, 1)
  levels = levels_at([0, 0, 0])

  known = asked.filter(word => rows.any(((words, _)) => words.has(word)))
  plain = suggest(model, levels, words_of(describe(known)))
  expect suggest(model, levels, words_of("{describe(known)} xk200")).steps == plain.steps

  chapters = Set.of(rows.map(((_, code)) => Text(code.digits[..2])))
  telling = if chapters.size == 1 {
    Set.of(known).size
  } else {
    plain.steps.first()?.tipping_words.size else 0
  }

  found = suggest(model, levels, words_of("{describe(known)} shoes"))

  // Below the chapters, only 0201 has no sibling in the list.
  first_untipped = plain.steps.find_where(step => {
    step.tipping_words.is_empty() and step.to.prefix.size > 2 and step.to.prefix != "0201"
  })

  if telling < 2 {
    expect found.steps.is_empty()
  } else if first_untipped is some(depth) {
    expect found.steps == plain.steps[..depth] and found.unknown_words == ["shoes"]
    expect found.stop == :stray_words(plain.steps[depth].to.prefix, ["shoes"])
  } else {
    stop = match plain.stop {
      :stray_words(prefix, strays) => Stop.stray_words(prefix, (strays + ["shoes"]).sorted())
      other => other
    }

    expect found == Suggestion { ..plain, stop, unknown_words: ["shoes"] }
  }
}

type Kinds = Int where 1 <= it <= 20
type Enough = Int where 5 <= it <= 15
type Few = Int where 1 <= it <= 6

test "a few unrelated goods, at any fork, never cost familiar goods their code" (
  kinds: Kinds,
  each_kind: Enough,
  unrelated: Few,
) {
  familiar = List.filled_by(kinds, at => ("kind{at}", "6101{at + 10}"))
  other_code: Text = each("420221", "610210", "610199")
  var list = codes.CodeList.new(), examples = variants(unrelated, "leather handbag", other_code)
  list.add(other_code, "")
  for (goods, code) in familiar {
    list.add(code, "")
    examples += variants(each_kind, goods, code)
  }

  model = Model.new(examples, list, 5)
  for (goods, code) in familiar {
    expect suggest(model, levels_at([0, 0, 0]), [goods]).code() == code
  }
}

test "a foreign word is the reason ahead of a withheld branch or a missing threshold" {
  var levels = levels_at([0, 0, none])
  levels[2].withheld["610910"] = Score { tests: 5, right: 2 }
  expect suggest(small_model(), levels, words_of("cotton tshirt toy")).stop
    == :foreign_words("6109", ["toy"])
}

// 0102 forks at once, and 0103 only after a step to its one listed branch.
table Approved | digits: Str {
  chapter_only | "01"
  heading_only | "0102"
  hats         | "010210"
  caps         | "010290"
  boots        | "01031010"
  clogs        | "01031090"
  next_door    | "0104"
  elsewhere    | "020110"
}

type Detail = wool | silk | xk200
type Details = List<Detail> where it.size <= 3
type OtherRows = List<(Details, Approved)> where it.size <= 8

// There are enough of these to outweigh any details.
fn telling_words(code: Approved) -> Text {
  List.filled_by(6, at => "t{code.digits}x{at}").join(" ")
}

test "whatever the history, just the foreign words stop a step, at the first listed fork" (
  rows: OtherRows,
  asked: Details,
) {
  var list = codes.CodeList.new(), examples = List<Example>()
  for code in Approved.all {
    list.add(code.digits, "")
    examples += variants(30, telling_words(code), code.digits)
  }

  for (details, code) in rows { examples.push(example(1, describe(details), code.digits)) }

  model = Model.new(examples, list, 5)
  for (code, heading, fork) in [(Approved.hats, "0102", "0102"), (:boots, "0103", "010310")] {
    foreign = [Detail.silk, :wool].filter(detail => {
      uses = rows.filter(row => row.0.has(detail)).map(row => row.1.digits.first_bytes(4))
      asked.has(detail)
        and not uses.has(heading)
        and uses.any(home => home.size == 4 and 2 * uses.count(other => other == home) > uses.size)
    })

    words = words_of("{telling_words(code)} {describe(asked)}")
    found = suggest(model, levels_at([0, 0, 0, 0]), words)
    if foreign.is_empty() {
      expect found.code() == code.digits
    } else {
      expect found.code() == fork
      expect found.stop == :foreign_words(heading, foreign.map(detail => Text(detail.name)))
    }
  }
}
