import ./helpers { small_model, variants }
import ./words { words_of }

fn decision(parent: Str, description: Str) -> Decision {
  model = small_model()
  words = words_of(description)
  model.decide(parent, model.candidates(Candidate { ..root(), prefix: parent }, words), words)
}

fn goes(parent: Str, description: Str) -> (Text, List<Text>)? {
  :go(step) = decision(parent, description) else return none
  (step.to.prefix, step.tipping_words)
}

test "a step needs a word that tips it, however common the leader is" {
  expect goes("6109", "cotton tshirt") == ("610910", ["cotton"])
  expect decision("6109", "tshirt") == :stop(:nothing_tips)
}

test "a branch with just enough examples is chosen, and one with fewer doesn't lose to its sibling" {
  expect goes("6109", "nylon tshirt") == ("610990", ["nylon"])
  expect decision("6110", "wool sweater") == :stop(:too_few_examples("611011", 4))
}

test "the goods of a retired code aren't pushed into its sibling" {
  expect decision("8517", "mobile phone") == :stop(:retired)
  expect goes("8517", "router") == ("851762", ["router"])
}

test "the only branch ever used is taken, unless a stray word could mean another in the list" {
  expect goes("7318", each("bolt", "steel bolt xk200")) == ("731815", [])
  expect decision("7318", "shiny steel bolt") == :stop(:stray_words("731815", ["shiny"]))
  expect decision("7318", "nylon bolt") == :stop(:stray_words("731815", ["nylon"]))
  expect goes("731815", each("nylon bolt", "shiny steel bolt")) == ("73181500", [])
}

test "a step goes no deeper than the list or the training examples" {
  expect decision("851762", "router") == :stop(:complete)
  expect decision("9503", "toy") == :stop(:no_deeper_examples)
}

expect decision("", each("", "live horse")) == :stop(:no_known_words)

test "a candidate's confidence is a share of its parent's" {
  found = small_model().candidates(Candidate { prefix: "6109", confidence: 700_001 }, ["tshirt"])
  expect found.map(candidate => candidate.confidence) == [600_000, 100_000]
}

test "one familiar word doesn't classify unfamiliar goods" {
  expect decision("", "cotton bed sheet") == :stop(:mostly_unknown_words)
  expect decision("", "acme tshirt") == :stop(:only_one_word("61", "tshirt"))
  expect goes("", "tshirt zx81 qr7") == ("61", ["tshirt"])
}

test "a retired or a rare chapter is the reason, ahead of a lone word" {
  training = variants(4, "leather handbag", "42") + variants(5, "wool sweater", "61")
  model = Model.new(training, codes.read_list("code\n42\n64"), 5)
  stops = ["leather shoes", "wool coat"].map(description => {
    words = words_of(description)
    model.decide("", model.candidates(root(), words), words)
  })

  expect stops == [:stop(:too_few_examples("42", 4)), :stop(:retired)]
}
