// `calibrate` takes all the tests down the tree together, a level at a time. These show that each
// ends up where it would have gone alone.
part of calibration

// Returns an example's trial after these levels, unless it has dropped out.
spec fn trial_past(model: Model, levels: [Level], example: Example) -> Trial? {
  reached = try destination(model, levels, example.words)
  if is_under(reached.prefix, example.code) and reached.prefix != example.code { return none }
  Trial { example, reached }
}

spec fn trials_past(model: Model, levels: [Level], testing: [Example]) -> [Trial] {
  testing.filter_map(example => trial_past(model, levels, example))
}

spec fn trials_below(model: Model, above: [Level], testing: [Example]) -> [Trial] {
  trials_past(model, above, testing).filter_map(trial => trial.after_step(model))
}

proof fn outcomes_of_trials(model: Model, above: [Level], testing: [Example]) {
  claim trials_below(model, above, testing).map(trial => trial.outcome())
    == outcomes_below(model, above, testing)

  if testing.size > 0 {
    outcomes_of_trials(model, above, testing[..testing.size - 1])
  }
}

proof fn trials_that_pass(model: Model, above: [Level], level: Level, testing: [Example]) {
  claim trials_below(model, above, testing).filter(trial => level.trusts(trial.reached))
    == trials_past(model, above + [level], testing)

  if testing.last() is some(last) {
    earlier = testing[..testing.size - 1]
    trials_that_pass(model, above, level, earlier)
    prove (above + [level])[..above.size] == above
    tried = if trial_past(model, above, last) is some(trial) {
      trial.after_step(model)
    } else {
      none
    }

    prove trial_past(model, above + [level], last)
      == if tried is some(trial) and level.trusts(trial.reached) { tried } else { none }
    prove trials_below(model, above, [last]) == if tried is some(trial) { [trial] } else { [] }
    prove trials_below(model, above, testing)
      == trials_below(model, above, earlier) + trials_below(model, above, [last])
  }
}
