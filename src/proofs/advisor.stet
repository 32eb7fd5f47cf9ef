// These show that the outcomes which pass a threshold are the verdicts on the tests' suggestions,
// and that the model finds the words that the training examples make foreign.
part of advisor

proof fn sound_level_is_accurate(learned: Advisor, depth: Size, accuracy: Accuracy) {
  spec is_open = learned.levels.get(depth) is some(level)
    and level.threshold is not none
    and level.is_sound(accuracy)
  claim if is_open and every example in learned.examples.testing {
    suggestion.suggest(learned.model, learned.levels, example.words) returns _
  } {
    learned.is_accurate_at(depth, accuracy)
  }

  if is_open
      and learned.levels[depth].threshold is some(lowest)
      and every example in learned.examples.testing {
        suggestion.suggest(learned.model, learned.levels, example.words) returns _
      } {
    verdicts_are_outcomes(learned, learned.examples.testing, depth, lowest)
  }
}

proof fn verdicts_are_outcomes(learned: Advisor, testing: [Example], depth: Size, lowest: Int) {
  require depth < learned.levels.size
    and learned.levels[depth].threshold is some(set)
    and set == lowest
  require every example in testing {
    suggestion.suggest(learned.model, learned.levels, example.words) returns _
  }

  spec outcomes = calibration.outcomes_below(
    learned.model,
    learned.levels[..depth],
    learned.levels[depth].withheld,
    testing,
  )
  claim outcomes.count(outcome => outcome.confidence >= lowest)
    == testing.count(example => learned.verdict_on(example, depth) is not none)
  claim outcomes.count(outcome => outcome.confidence >= lowest and outcome.is_right)
    == testing.count(example => learned.verdict_on(example, depth) == true)

  if testing.last() is some(last) {
    verdicts_are_outcomes(learned, testing[..testing.size - 1], depth, lowest)
    verdict_is_outcome(learned, last, depth, lowest)
  }
}

proof fn verdict_is_outcome(learned: Advisor, example: Example, depth: Size, lowest: Int) {
  require depth < learned.levels.size
    and learned.levels[depth].threshold is some(set)
    and set == lowest
  require suggestion.suggest(learned.model, learned.levels, example.words) returns _

  spec tried = calibration.outcome_below(
    learned.model,
    learned.levels[..depth],
    learned.levels[depth].withheld,
    example,
  )
  claim learned.verdict_on(example, depth)
    == if tried is some(outcome) and outcome.confidence >= lowest { outcome.is_right } else { none }
}

proof fn foreign_words_are_found(learned: Advisor, steps: [Step], depth: Int, words: [Text]) {
  require suggestion.is_chain(steps) and 1 <= depth < steps.size

  spec heading = steps[1].to.prefix
  claim if any word in words { learned.is_foreign(word, heading) } {
    learned.model.has_foreign_word(steps[depth].to.prefix, words)
  }

  chain_keeps_its_heading(steps, depth)
  if words.first_where(word => learned.is_foreign(word, heading)) is some(foreign) {
    foreign_by_the_examples(learned, foreign, heading)
  }
}

proof fn chain_keeps_its_heading(steps: [Step], depth: Int) {
  require suggestion.is_chain(steps) and 1 <= depth < steps.size

  claim steps[depth].to.prefix.starts_with(steps[1].to.prefix)

  if depth > 1 { chain_keeps_its_heading(steps, depth - 1) }
}
