import ./model { root }

test "only a step's three strongest words are shown" {
  step = Step { to: root(), tipping_words: ["wool", "knit", "sweater", "crew"] }
  expect strongest_words(step) == "wool, knit, sweater"
}

expect reason(:retired) == "the likeliest branch isn't in the current list"
expect reason(:no_deeper_examples) == "the training examples go no deeper"
