// Follows a description down the tree for as long as each step can be trusted.
import ./calibration { Level, destination }
import ./model { Candidate, Decision, Model, Step, Stop, root }

const max_alternatives = 3

// Anything under 0.1% would only be noise.
const min_alternative_confidence = 1_000

pub data Suggestion {
  // The last step's prefix is the suggested code. There's no suggestion if there are no steps.
  steps: List<Step>,
  stop: Stop,
  // The likeliest branches that weren't taken, on the way down or where the steps ended.
  alternatives: List<Candidate>,
  unknown_words: List<Text>,
}

// Returns the reason that testing doesn't back a step to this candidate.
fn doubt(levels: [Level], depth: Size, candidate: Candidate) -> Stop? {
  if levels.get(depth)?.withheld.get(candidate.prefix) is some(score) {
    return :withheld(candidate.prefix, score)
  }

  lowest = levels.get(depth)?.threshold else return :no_threshold(candidate.prefix.size)
  if candidate.confidence < lowest { :below_threshold(candidate, lowest) } else { none }
}

// Says that the steps begin with a chapter, and that each adds two digits to the one before.
pub spec fn is_chain(steps: [Step]) -> Bool {
  every depth, step in steps {
    step.to.prefix.size == 2 * (depth + 1)
      and (depth == 0 or step.to.prefix.starts_with(steps[depth - 1].to.prefix))
  }
}

// Says that each step is the model's own from the one before, with just its tipping words. So
// each keeps the rules about words, which `Model.step_from` claims.
pub spec fn follows_model(steps: [Step], model: Model, words: [Text]) -> Bool {
  every depth, step in steps {
    model.step_from(if depth == 0 { root() } else { steps[depth - 1].to }, words) == step
  }
}

pub fn suggest(model: Model, levels: [Level], words: [Text]) -> Suggestion {
  claim is_chain(result.steps)
  claim follows_model(result.steps, model, words)
  claim every depth in 0..levels.size {
    result.steps.get(depth)?.to == destination(model, levels[..depth + 1], words)
  }

  claim every step in result.steps { model.is_fit_to_offer(step.to.prefix) }
  claim every other in result.alternatives { model.is_fit_to_offer(other.prefix) }
  claim every depth, step in result.steps {
    depth < levels.size and levels[depth].threshold is some(lowest) and step.to.confidence >= lowest
  }

  claim every depth, step in result.steps { not levels[depth].withheld.has(step.to.prefix) }
  claim if not words.any(word => model.tree.knows(word)) {
    result.steps.is_empty() and result.alternatives.is_empty()
  }

  unknown_words = words.filter(word => not model.tree.knows(word))
  var steps = List<Step>(), others = List<Candidate>(), reached = root()
  loop {
    invariant is_chain(steps) and reached == (steps.last()?.to else root())
    invariant follows_model(steps, model, words)
    invariant steps.size <= levels.size
      and destination(model, levels[..steps.size], words) == reached
    invariant every depth, step in steps {
      destination(model, levels[..depth + 1], words) == step.to
    }

    candidates = model.candidates(reached, words)
    decision = match model.decide(reached.prefix, candidates, words) {
      :go(step) if doubt(levels, steps.size, step.to) is some(reason) => Decision.stop(reason)
      decided => decided
    }

    match decision {
      :go(step) => {
        others.extend(candidates[1..])
        reached = step.to
        steps.push(step)
      }
      :stop(stop) => {
        prove if steps.size < levels.size {
          destination(model, levels[..steps.size + 1], words) is none
        }

        prove every depth in steps.size..levels.size {
          destination(model, levels[..depth + 1], words) is none
        } by {
          a_stop_is_final(model, levels, words, steps.size + 1, depth + 1)
        }

        // With no known words, the candidates only show what is shipped most.
        if stop is not :no_known_words { others.extend(candidates) }
        return Suggestion { steps, stop, alternatives: leading(model, others), unknown_words }
      }
    }
  }
}

fn leading(model: Model, candidates: [Candidate]) -> List<Candidate> {
  var offered = candidates.filter(candidate => {
    candidate.confidence >= min_alternative_confidence and model.objection(candidate.prefix) is none
  })

  offered.sort_by(candidate => -candidate.confidence)
  offered.truncate(max_alternatives)
  offered
}

proof fn a_stop_is_final(model: Model, levels: [Level], words: [Text], stopped: Int, deeper: Int) {
  require 0 <= stopped <= deeper <= levels.size
  require destination(model, levels[..stopped], words) is none

  claim destination(model, levels[..deeper], words) is none

  if deeper > stopped { a_stop_is_final(model, levels, words, stopped, deeper - 1) }
}
