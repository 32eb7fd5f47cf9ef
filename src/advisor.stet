// Joins the parts: splits the history, trains on one side and sets the thresholds on the other.
import time { Date }
import ./calibration { Level }
import ./codes { CodeList }
import ./history { Example }
import ./model { MinExamples, Model }
import ./split { Split }
import ./suggestion { Suggestion }
import ./threshold { Accuracy }
import ./words { words_of }

pub data Policy { accuracy: Accuracy, min_examples: MinExamples, test_from: Date? }

pub table CannotLearn | message: Str {
  too_few_dates       | "it needs described shipments on two dates or more, to train and then test"
  no_training         | "it has nothing to train on before the test shipments"
  no_testing          | "it has no new descriptions to test with from the --test-from date on"
}

pub type Advisor {
  pub readonly test_from: Date,
  pub readonly examples: Split,
  pub readonly model: Model,
  pub readonly levels: List<Level>,
}

pub fn learn(examples: [Example], take list: CodeList, policy: Policy) -> Advisor {
  default_start = split.last_quarter_start(examples) else fail CannotLearn.too_few_dates
  test_from = policy.test_from else default_start
  halves = split.split_at(examples, test_from)
  if halves.training.is_empty() { fail CannotLearn.no_training }
  if halves.testing.is_empty() { fail CannotLearn.no_testing }

  model = Model.new(halves.training, list, policy.min_examples)
  levels = calibration.calibrate(model, halves.testing, policy.accuracy)
  Advisor { test_from, examples: halves, model, levels }
}

pub fn Advisor.suggest(self, description: Str) -> Suggestion {
  suggestion.suggest(@model, @levels, words_of(description))
}
