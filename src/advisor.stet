// Joins the parts: splits the history, trains on one side and sets the thresholds on the other.
part proofs/advisor

import time { Date }
import ./calibration { Level, are_mostly_wrong, destination, tests_on }
import ./codes { CodeList, is_under }
import ./history { Example }
import ./model { MinExamples, Model, Step }
import ./split { Split, is_tested }
import ./suggestion { Suggestion }
import ./threshold { Accuracy }
import ./tree { sightings_in }
import ./words { words_of }

pub data Policy { accuracy: Accuracy, min_examples: MinExamples, test_from: Date? }

pub table CannotLearn | message: Str {
  too_few_dates       | "it needs described shipments on two dates or more, to train and then test"
  no_training         | "it has nothing to train on before the test shipments"
  no_testing          | "it has no new descriptions to test with from the --test-from date on"
}

pub type Advisor {
  pub readonly test_from: Date,
  pub readonly examples: Split,
  pub readonly model: Model,
  pub readonly levels: List<Level>,
}
  claim @model.tree.is_backed_by(@examples.training)
  claim calibration.were_tested_on(@examples.testing, @model, @levels)
  claim every depth, level in @levels { level.digits == 2 * (depth + 1) }

pub fn learn(examples: [Example], take list: CodeList, policy: Policy) -> Advisor {
  claim if succeeds {
    identical(result.model.list, old list) and result.model.min_examples == policy.min_examples
  }

  claim if succeeds {
    every level in result.levels { level.is_sound(policy.accuracy) }
  }

  // No example is lost or counted twice, and the date that was asked for is the one that's used.
  claim if succeeds {
    result.test_from == (policy.test_from else split.last_quarter_start(examples))
      and result.examples.testing == examples.filter(example => example.date >= result.test_from)
      and result.examples.training
        == examples.filter(example => not is_tested(example, examples, result.test_from))
  }

  // A history is only refused if it has one date, or nothing on one side.
  claim if fails and split.last_quarter_start(examples) is some(usual) {
    start = policy.test_from else usual
    (every example in examples { example.date < start })
      or every example in examples { is_tested(example, examples, start) }
  }

  default_start = split.last_quarter_start(examples) else fail CannotLearn.too_few_dates
  test_from = policy.test_from else default_start
  halves = split.split_at(examples, test_from)
  if halves.training.is_empty() { fail CannotLearn.no_training }
  if halves.testing.is_empty() { fail CannotLearn.no_testing }

  model = Model.new(halves.training, list, policy.min_examples)
  levels = calibration.calibrate(model, halves.testing, policy.accuracy)
  Advisor { test_from, examples: halves, model, levels }
}

// Says that a prefix is current, and that enough of the training examples were approved under it.
spec fn Advisor.may_offer(self, prefix: Str) -> Bool {
  @model.list.has_code_under(prefix)
    and @examples.training.count(example => example.code.starts_with(prefix)) >= @model.min_examples
}

spec fn Advisor.was_trained_on(self, word: Text) -> Bool {
  any example in @examples.training { example.words.has(word) }
}

// Says that a word tipped the step to a chapter. Any trained word will do if it had no rival.
spec fn Advisor.points_to(self, word: Text, chapter: Step) -> Bool {
  @was_trained_on(word) and (chapter.tipping_words.has(word) or @model.tree.child_count("") == 1)
}

// Counts the training examples under a prefix that have the word. None has it twice.
spec fn Advisor.sightings(self, prefix: Str, word: Text) -> Int {
  @examples.training.sum(example => sightings_in(example, prefix, word))
}

// Says that a word with no digit was never trained on under a heading, and mostly under one other.
spec fn Advisor.is_foreign(self, word: Text, heading: Str) -> Bool {
  not word.chars.any(c => c.is_digit())
    and (every example in @examples.training {
      not (is_under(example.code, heading) and example.words.has(word))
    })
    and any other: Text {
      other.size == 4 and 2 * @sightings(other, word) > @sightings("", word)
    }
}

pub fn Advisor.suggest(self, description: Str) -> Suggestion {
  claim every step in result.steps { @may_offer(step.to.prefix) }
  claim every other in result.alternatives { @may_offer(other.prefix) }
  claim suggestion.is_chain(result.steps)
  claim suggestion.follows_model(result.steps, @model, words_of(description))

  // It takes every step that the model decides on and the thresholds allow, and no other.
  claim every depth in 0..@levels.size {
    result.steps.get(depth)?.to == destination(@model, @levels[..depth + 1], words_of(description))
  }

  // Each step meets the threshold that was set for its number of digits.
  claim every depth, step in result.steps {
    depth < @levels.size
      and @levels[depth].digits == step.to.prefix.size
      and @levels[depth].threshold is some(lowest)
      and step.to.confidence >= lowest
  }

  // The steps are a chain, so this also rules out any code below a branch that fails its tests.
  claim every depth, step in result.steps {
    not are_mostly_wrong(tests_on(@model, @levels[..depth], @examples.testing, step.to.prefix))
  }

  claim if every word in words_of(description) {
    every example in @examples.training { not example.words.has(word) }
  } {
    result.steps.is_empty() and result.alternatives.is_empty()
  }

  // An unknown word may name the goods, unless it's a part number. Beside one, a chapter never
  // rests on one word.
  claim if result.steps.first() is some(chapter) and any word in words_of(description) {
    not @was_trained_on(word) and not word.chars.any(c => c.is_digit())
  } {
    any first in words_of(description) {
      any second in words_of(description) {
        first != second and @points_to(first, chapter) and @points_to(second, chapter)
      }
    }
  }

  // Such a word may also mean a branch that was never used, so beside one, no step below the
  // chapter picks one of several listed branches just because it's the only branch used.
  claim if any word in words_of(description) {
    not @was_trained_on(word) and not word.chars.any(c => c.is_digit())
  } {
    every depth in 1..result.steps.size {
      not @model.picks_only_branch_used(result.steps[depth - 1].to.prefix, result.steps[depth])
    }
  }

  // Beside a word that's foreign to the heading, no step below it picks among listed branches.
  claim every depth in 2..result.steps.size {
    if any word in words_of(description) { @is_foreign(word, result.steps[1].to.prefix) } {
      every branch: Text {
        if @model.list.has_child(result.steps[depth - 1].to.prefix, branch) {
          branch == result.steps[depth].to.prefix
        }
      }
    }
  }

  words = words_of(description)

  // The model's counts are those of the training examples, so its rules carry over to them.
  proof {
    prove every prefix: Text {
      if @model.is_fit_to_offer(prefix) { @may_offer(prefix) }
    }

    prove every word in words { @model.tree.knows(word) == @was_trained_on(word) }
  }

  found = suggestion.suggest(@model, @levels, words)
  prove every depth in 2..found.steps.size {
    if any word in words { @is_foreign(word, found.steps[1].to.prefix) } {
      @model.has_foreign_word(found.steps[depth - 1].to.prefix, words)
    }
  } by {
    foreign_words_are_found(self, found.steps, depth - 1, words)
  }

  found
}

// Says whether a suggestion is right at a depth. That's none if it doesn't go so deep, or if it has
// gone on below the whole of the approved code.
spec fn verdict(found: Suggestion, depth: Int, approved: Str) -> Bool? {
  prefix = try found.steps.get(depth)?.to.prefix
  if is_under(prefix, approved) and prefix != approved {
    none
  } else {
    approved.starts_with(prefix)
  }
}

spec fn Advisor.verdict_on(self, example: Example, depth: Int) -> Bool? {
  verdict(suggestion.suggest(@model, @levels, example.words), depth, example.code)
}

spec fn Advisor.is_accurate_at(self, depth: Int, accuracy: Accuracy) -> Bool {
  judged = @examples.testing.count(example => @verdict_on(example, depth) is not none)
  right = @examples.testing.count(example => @verdict_on(example, depth) == true)
  judged >= 20 and right * 100 >= judged * accuracy
}

// This is the promise from the user's side, with no mention of thresholds. If any suggestion goes
// to a depth, then the suggestions for the test examples are accurate enough at that depth.
pub proof fn no_depth_fails_the_tests(
  examples: [Example],
  list: CodeList,
  policy: Policy,
  description: Str,
  depth: Size,
) {
  claim if learn(examples, list, policy) returns learned
      and learned.suggest(description) returns found
      and depth < found.steps.size
      and every example in learned.examples.testing {
        suggestion.suggest(learned.model, learned.levels, example.words) returns _
      } {
    learned.is_accurate_at(depth, policy.accuracy)
  }

  if learn(examples, list, policy) returns learned
      and learned.suggest(description) returns found
      and found.steps.get(depth) is some(step) {
    sound_level_is_accurate(learned, depth, policy.accuracy)
  }
}

// The model takes a word for foreign just if the training examples make it so.
pub proof fn foreign_by_the_examples(learned: Advisor, word: Text, heading: Text) {
  claim learned.model.is_foreign(word, heading) == learned.is_foreign(word, heading)

  prove learned.sightings("", word) >= 0
}
