// Sets a threshold for each depth, by trying the model on shipments that it wasn't trained on.
import ./codes { level_digits }
import ./history { Example }
import ./model { Candidate, Model, root }
import ./threshold { Accuracy, Confidence, Outcome }

pub data Level {
  digits: Int,
  // There's one for each test that the model could take to this depth.
  outcomes: List<Outcome>,
  threshold: Confidence?,
}

// A test example, and how far down the tree its suggestion has got.
data Trial { example: Example, reached: Candidate }

// Returns the trials that can take another step, once they've taken it.
fn advance(model: Model, take trials: List<Trial>) -> List<Trial> {
  var advanced = List<Trial>()
  for trial in take trials {
    Trial { example, reached } = take trial

    // An approved code that ends here can't say whether a longer one is right.
    if example.code == reached.prefix { continue }
    candidates = model.candidates(reached, example.words)
    if model.decide(reached.prefix, candidates, example.words) is :go(step) {
      advanced.push(Trial { example, reached: step.to })
    }
  }

  advanced
}

fn Trial.outcome(self) -> Outcome {
  Outcome { confidence: @reached.confidence, is_right: @example.code.starts_with(@reached.prefix) }
}

// Returns the levels from the top down. Each is tested only on what passed the ones above it, just
// as it will be used, so they end at the first that has no threshold.
pub fn calibrate(model: Model, testing: [Example], accuracy: Accuracy) -> List<Level> {
  claim every level in result { level.is_sound(accuracy) }
  claim every depth, level in result { level.digits == 2 * (depth + 1) }

  var levels = List<Level>(), trials = testing.map(example => Trial { example, reached: root() })
  loop {
    trials = advance(model, trials)
    if trials.is_empty() { return levels }
    outcomes = trials.map(trial => trial.outcome())
    chosen = threshold.choose(outcomes, accuracy)
    levels.push(Level { digits: (levels.size + 1) * level_digits, outcomes, threshold: chosen })
    lowest = chosen else return levels
    trials.retain(trial => trial.reached.confidence >= lowest)
  }
}

// Says that the outcomes bear out the threshold, or else that they bear out none above even odds.
pub spec fn Level.is_sound(self, accuracy: Accuracy) -> Bool {
  if @threshold is some(lowest) {
    lowest > threshold.certain / 2 and threshold.is_borne_out(lowest, @outcomes, accuracy)
  } else {
    every other in threshold.certain / 2 + 1..=threshold.certain {
      not threshold.is_borne_out(other, @outcomes, accuracy)
    }
  }
}

pub spec fn Level.trusts(self, candidate: Candidate) -> Bool {
  @threshold is some(lowest) and candidate.confidence >= lowest
}

// Returns where some words lead after a step at each of these levels. It's none if the model stops
// on the way, or a step falls short of its threshold.
pub spec fn destination(model: Model, levels: [Level], words: [Text]) -> Candidate? {
  deepest = levels.last() else return root()
  from = try destination(model, levels[..levels.size - 1], words)
  step = try model.step_from(from, words)
  if deepest.trusts(step.to) { step.to } else { none }
}
