// Tries the model on shipments that it wasn't trained on, to withhold the branches that fail and
// set a threshold for each depth.
part proofs/calibration

import ./codes { is_under, level_digits }
import ./history { Example }
import ./model { Candidate, Model, root }
import ./score { Score }
import ./threshold { Accuracy, Confidence, Outcome }

pub data Level {
  digits: Int,
  // The branches at this depth that failed their own tests, by prefix.
  withheld: Map<Text, Score> = Map(),
  // There's one for each test that the model could take to any other branch at this depth.
  outcomes: List<Outcome>,
  threshold: Confidence?,
}

// A test example, and how far down the tree its suggestion has got.
data Trial { example: Example, reached: Candidate }

// Returns the trials that can take another step, once they've taken it.
fn advance(model: Model, take trials: List<Trial>) -> List<Trial> {
  claim result == trials.filter_map(trial => trial.after_step(model))

  var advanced = List<Trial>()
  for at, trial in take trials {
    invariant advanced == (old trials)[..at].filter_map(done => done.after_step(model))

    Trial { example, reached } = take trial

    // An approved code that ends here can't say whether a longer one is right.
    if example.code == reached.prefix { continue }
    candidates = model.candidates(reached, example.words)
    if model.decide(reached.prefix, candidates, example.words) is :go(step) {
      advanced.push(Trial { example, reached: step.to })
    }
  }

  advanced
}

spec fn Trial.after_step(self, model: Model) -> Trial? {
  if @example.code == @reached.prefix { return none }
  step = try model.step_from(@reached, @example.words)
  Trial { example: @example, reached: step.to }
}

fn Trial.outcome(self) -> Outcome {
  Outcome { confidence: @reached.confidence, is_right: @example.code.starts_with(@reached.prefix) }
}

fn failing_branches(trials: [Trial]) -> Map<Text, Score> {
  claim every prefix: Text {
    is_right_entry(result.get(prefix), trials_on(trials, prefix))
  }

  var scores = Map<Text, Score>()
  for at, trial in trials {
    invariant every prefix: Text {
      so_far = scores.get(prefix) else Score {}
      (so_far.tests, so_far.right) == trials_on(trials[..at], prefix)
    }

    edit branch = scores.get_or_insert(trial.reached.prefix, Score {})
    branch.tests += 1
    if trial.outcome().is_right { branch.right += 1 }
  }

  scores.retain((_, branch) => branch.is_failing())
  scores
}

// Returns the levels from the top down. Each is tested only on what passed the ones above it, just
// as it will be used, so they end at the first that has no threshold.
pub fn calibrate(model: Model, testing: [Example], accuracy: Accuracy) -> List<Level> {
  claim every level in result { level.is_sound(accuracy) }
  claim every depth, level in result { level.digits == 2 * (depth + 1) }
  claim were_tested_on(testing, model, result)

  var levels = List<Level>(), trials = testing.map(example => Trial { example, reached: root() })
  loop {
    invariant trials == trials_past(model, levels, testing)
    invariant every depth, level in levels { level.was_tested_on(testing, model, levels[..depth]) }

    spec above = levels
    proof no_trial_is_lost(model, above, testing)
    trials = advance(model, trials)
    if trials.is_empty() { return levels }

    withheld = failing_branches(trials)
    prove every prefix: Text {
      trials_on(trials, prefix) == tests_on(model, above, testing, prefix)
    } by {
      trials_on_branch(model, above, testing, prefix)
    }

    trials.retain(trial => not withheld.has(trial.reached.prefix))
    proof outcomes_of_trials(model, above, withheld, testing)
    outcomes = trials.map(trial => trial.outcome())
    chosen = threshold.choose(outcomes, accuracy)
    levels.push(Level {
      digits: (levels.size + 1) * level_digits,
      withheld,
      outcomes,
      threshold: chosen,
    })

    proof trials_that_pass(model, above, levels[above.size], testing)
    proof no_trial_is_lost(model, levels, testing)
    lowest = chosen else return levels
    trials.retain(trial => trial.reached.confidence >= lowest)
  }
}

// Says that the outcomes bear out the threshold, or else that they bear out none above even odds.
pub spec fn Level.is_sound(self, accuracy: Accuracy) -> Bool {
  if @threshold is some(lowest) {
    lowest > threshold.certain / 2 and threshold.is_borne_out(lowest, @outcomes, accuracy)
  } else {
    every other in threshold.certain / 2 + 1..=threshold.certain {
      not threshold.is_borne_out(other, @outcomes, accuracy)
    }
  }
}

pub spec fn Level.trusts(self, candidate: Candidate) -> Bool {
  not @withheld.has(candidate.prefix)
    and @threshold is some(lowest)
    and candidate.confidence >= lowest
}

// Returns where some words lead after a step at each of these levels. It's none if the model stops
// on the way, or a step is withheld or falls short of its threshold.
pub spec fn destination(model: Model, levels: [Level], words: [Text]) -> Candidate? {
  deepest = levels.last() else return root()
  from = try destination(model, levels[..levels.size - 1], words)
  step = try model.step_from(from, words)
  if deepest.trusts(step.to) { step.to } else { none }
}

// Returns the branch that a test example would be tried on, at the depth below these levels.
// There's none once the steps have reached the whole of its approved code.
pub spec fn branch_below(model: Model, above: [Level], example: Example) -> Candidate? {
  from = try destination(model, above, example.words)
  if is_under(from.prefix, example.code) { return none }
  model.step_from(from, example.words)?.to
}

// Counts the tests that would be tried on a branch, and those of them that were approved under it.
pub spec fn tests_on(model: Model, above: [Level], testing: [Example], prefix: Text) -> (Int, Int) {
  tests = testing.count(example => branch_below(model, above, example)?.prefix == prefix)
  right = testing.count(example => {
    branch_below(model, above, example)?.prefix == prefix and example.code.starts_with(prefix)
  })

  (tests, right)
}

pub spec fn are_mostly_wrong(counts: (Int, Int)) -> Bool {
  (tests, right) = counts
  tests >= 5 and 2 * right < tests
}

// Says that a branch has an entry among the withheld just if its tests are mostly wrong, and that
// the entry has their counts.
spec fn is_right_entry(entry: Score?, counts: (Int, Int)) -> Bool {
  found = entry else return not are_mostly_wrong(counts)
  are_mostly_wrong(counts) and (found.tests, found.right) == counts
}

// Returns how a test example does at the depth below these levels, if it's tried there.
pub spec fn outcome_below(
  model: Model,
  above: [Level],
  withheld: Map<Text, Score>,
  example: Example,
) -> Outcome? {
  to = try branch_below(model, above, example)
  if withheld.has(to.prefix) { return none }
  Outcome { confidence: to.confidence, is_right: example.code.starts_with(to.prefix) }
}

pub spec fn outcomes_below(
  model: Model,
  above: [Level],
  withheld: Map<Text, Score>,
  testing: [Example],
) -> [Outcome] {
  testing.filter_map(example => outcome_below(model, above, withheld, example))
}

// Says that a level withholds just the branches that fail these examples, and has the outcomes of
// the rest.
spec fn Level.was_tested_on(self, testing: [Example], model: Model, above: [Level]) -> Bool {
  @outcomes == outcomes_below(model, above, @withheld, testing) and every prefix: Text {
    is_right_entry(@withheld.get(prefix), tests_on(model, above, testing, prefix))
  }
}

// Says that each level was tested on these examples, and that none could be tried deeper.
pub spec fn were_tested_on(testing: [Example], model: Model, levels: [Level]) -> Bool {
  (every example in testing { branch_below(model, levels, example) is none })
    and every depth, level in levels { level.was_tested_on(testing, model, levels[..depth]) }
}
