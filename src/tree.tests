import ./helpers { describe, example, variants }
import ./words { words_of }

fn shirts() -> Tree {
  train([
    example(1, "cotton shirt", "610910"),
    example(1, "cotton jersey shirt", "610910"),
    example(1, "blue cotton shirt", "610910"),
    example(1, "blue nylon shirt", "610990"),
    example(1, "steel bolt", "7318"),
  ])
}

test "a probability that was worked out by hand" {
  // 3 * 0.2 / (3 + 0.8) = 3/19 for cotton, against 1 * 1.2 / (1 + 0.8) = 2/3.
  ranked = shirts().rank("6109", ["nylon"])
  expect ranked.map(child => child.prefix) == ["610990", "610910"]
  expect (ranked[0].probability - 38.0 / 47.0).abs() < 1e-12
}

test "a shared word, or one from another branch, leaves the odds as the examples have them" {
  ranked = shirts().rank("6109", [each("shirt", "steel", "unheard")])
  expect (ranked[0].probability - 0.75).abs() < 1e-12
}

test "only words that set the leader apart tip a decision" {
  expect shirts().tipping_words("6109", "610910", "610990", words_of("blue cotton shirt bolt"), 5)
    == ["cotton"]
  expect shirts().tipping_words("", "73", "61", words_of("steel bolt shirt"), 5)
    == ["bolt", "steel"]
  expect shirts().tipping_words("6109", "610910", "610990", ["shirt"], 5).is_empty()
}

// A tenth of 0101 is red, and its rival 0102 is a single cap.
fn red_tips_hats(others: [Example], min_examples: Int = 5) -> Bool {
  tree = train(
    variants(5, "red hat", "0101")
      + variants(45, "hat", "0101")
      + variants(1, "cap", "0102")
      + others
  )
  tree.tipping_words("01", "0101", "0102", ["red"], min_examples) == ["red"]
}

test "on plain counts, a word needs enough of the leader's examples and none of the rival's" {
  expect red_tips_hats([]) and not red_tips_hats([], min_examples: 6)
  bolts = variants(40, "bolt", "0103")
  expect red_tips_hats(bolts) and not red_tips_hats(bolts + variants(1, "red cap", "0102"))
}

test "exactly twice the share in the fork's other branches is enough" {
  red_bolt = variants(1, "red bolt", "0103")
  expect red_tips_hats(red_bolt + variants(18, "nut", "0104"))
  expect not red_tips_hats(red_bolt + variants(17, "nut", "0104"))
}

test "a code that ends at the fork, or is outside it, isn't one of its other branches" {
  code = each("01", "0201")
  expect red_tips_hats(variants(9, "red bolt", code))
  expect not red_tips_hats(variants(1, "red bolt", "0103") + variants(40, "nut", code))
}

test "a leaf, and the root of an empty tree, have nothing to rank" {
  expect shirts().rank("7318", ["bolt"]).is_empty() and train([]).rank("", ["bolt"]).is_empty()
}

test "thousands of words don't underflow" {
  words = List.filled_by(3_000, at => "word{at}")
  tree = train([Example { ..example(1, "", "01"), words }, example(1, "other", "02")])
  expect tree.rank("", words).map(child => child.probability) == [1.0, 0.0]
}

type Word = red | wool | hat | cap

table Code     | digits: Str {
  chapter_only | "01"
  first        | "0101"
  second       | "0102"
  third        | "0103"
  elsewhere    | "0201"
}

// Bayes' rule straight from the examples, with no tree and no logarithms.
fn plain_weight(examples: [Example], prefix: Str, words: [Text]) -> F64 {
  above = examples.filter(known => known.code.starts_with(prefix[..prefix.size - 2]))
  inside = examples.filter(known => known.code.starts_with(prefix))
  var weight = F64(inside.size)
  for word in words {
    seen_above = F64(above.count(known => known.words.has(word)))
    seen_inside = F64(inside.count(known => known.words.has(word)))
    if seen_above > 0.0 {
      weight *= (seen_inside + 0.2) / (F64(inside.size) + 0.2 * F64(above.size) / seen_above)
    }
  }

  weight
}

test "ranking matches a plain version of Bayes' rule" (
  rows: List<(List<Word>, Code)>,
  asked: List<Word>,
) {
  examples = rows.map(((words, code)) => example(1, describe(words), code.digits))
  words = words_of(describe(asked))
  tree = train(examples)
  for (parent, siblings) in [("", ["01", "02", "03"]), ("01", ["0101", "0102", "0103"])] {
    if tree.example_count(parent) == 0 { continue }
    total = siblings.sum(prefix => plain_weight(examples, prefix, words))
    ranked = tree.rank(parent, words)
    expect ranked.size == siblings.count(prefix => plain_weight(examples, prefix, words) > 0.0)
    for at, child in ranked {
      expect (child.probability - plain_weight(examples, child.prefix, words) / total).abs() < 1e-9
      expect at == 0 or ranked[at - 1].probability >= child.probability
    }
  }
}

test "branches that tie are ranked by their codes, whichever was learned first" {
  tree = train(["03", "01", "02"].map(code => example(1, "hat", code)))
  expect tree.rank("", ["hat"]).map(child => child.prefix) == ["01", "02", "03"]
}
