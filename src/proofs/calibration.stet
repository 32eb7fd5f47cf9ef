// `calibrate` takes all the tests down the tree together, a level at a time. These show that each
// ends up where it would have gone alone.
part of calibration

// Returns an example's trial after these levels, unless it has dropped out.
spec fn trial_past(model: Model, levels: [Level], example: Example) -> Trial? {
  reached = try destination(model, levels, example.words)
  if is_under(reached.prefix, example.code) and reached.prefix != example.code { return none }
  Trial { example, reached }
}

spec fn trials_past(model: Model, levels: [Level], testing: [Example]) -> [Trial] {
  testing.filter_map(example => trial_past(model, levels, example))
}

spec fn trials_below(model: Model, above: [Level], testing: [Example]) -> [Trial] {
  trials_past(model, above, testing).filter_map(trial => trial.after_step(model))
}

spec fn trials_kept(
  model: Model,
  above: [Level],
  withheld: Map<Text, Score>,
  testing: [Example],
) -> [Trial] {
  trials_below(model, above, testing).filter(trial => not withheld.has(trial.reached.prefix))
}

spec fn trials_on(trials: [Trial], prefix: Text) -> (Int, Int) {
  tests = trials.count(trial => trial.reached.prefix == prefix)
  right =
    trials.count(trial => trial.reached.prefix == prefix and trial.example.code.starts_with(prefix))
  (tests, right)
}

proof fn no_trial_is_lost(model: Model, above: [Level], testing: [Example]) {
  claim trials_below(model, above, testing).is_empty()
    == every example in testing { branch_below(model, above, example) is none }

  if testing.size > 0 { no_trial_is_lost(model, above, testing[..testing.size - 1]) }
}

proof fn trials_on_branch(model: Model, above: [Level], testing: [Example], prefix: Text) {
  claim trials_on(trials_below(model, above, testing), prefix)
    == tests_on(model, above, testing, prefix)

  if testing.size > 0 {
    trials_on_branch(model, above, testing[..testing.size - 1], prefix)
  }
}

proof fn outcomes_of_trials(
  model: Model,
  above: [Level],
  withheld: Map<Text, Score>,
  testing: [Example],
) {
  claim trials_kept(model, above, withheld, testing).map(trial => trial.outcome())
    == outcomes_below(model, above, withheld, testing)

  if testing.size > 0 {
    outcomes_of_trials(model, above, withheld, testing[..testing.size - 1])
  }
}

proof fn trials_that_pass(model: Model, above: [Level], level: Level, testing: [Example]) {
  claim trials_kept(model, above, level.withheld, testing)
      .filter(trial => level.trusts(trial.reached))
    == trials_past(model, above + [level], testing)

  if testing.last() is some(last) {
    earlier = testing[..testing.size - 1]
    trials_that_pass(model, above, level, earlier)
    prove identical((above + [level])[..above.size], above)
    tried = if trial_past(model, above, last) is some(trial) {
      trial.after_step(model)
    } else {
      none
    }

    prove trial_past(model, above + [level], last)
      == if tried is some(trial) and level.trusts(trial.reached) { tried } else { none }
    prove trials_below(model, above, [last]) == if tried is some(trial) { [trial] } else { [] }
    prove trials_below(model, above, testing)
      == trials_below(model, above, earlier) + trials_below(model, above, [last])
  }
}
