// Shows how the history was used, and how each depth did in testing.
import unicode
import ./advisor { Advisor }
import ./calibration { Level }
import ./history { History }
import ./percent
import ./threshold { Accuracy, certain }

fn share(part: Int, whole: Int) -> Text { percent.rounded(part * certain / whole) }

fn level_row(level: Level, test_count: Int) -> List<Text> {
  tried = level.outcomes.size.with_commas()
  lowest = level.threshold else return ["{level.digits}", tried, "none"]
  passed = level.outcomes.filter(outcome => outcome.confidence >= lowest)
  right = passed.count(outcome => outcome.is_right)
  [
    "{level.digits}",
    tried,
    percent.exact(lowest),
    passed.size.with_commas(),
    share(right, passed.size),
    share(passed.size, test_count),
  ]
}

fn counts(history: History, advisor: Advisor) -> Text {
  trained = advisor.examples.training.size
  tested = advisor.examples.testing.size
  rows = [
    (trained, "trained on, from before {advisor.test_from}"),
    (tested, "tested with, from that date on"),
    (history.repeats, "left out as repeats of a description and its code"),
    (
      history.examples.size - trained - tested,
      "left out as the description is tested with another code",
    ),
    (history.wordless, "left out as they have no words"),
  ].filter(((count, _)) => count > 0)
  unicode.format_table(rows.map(((count, label)) => [count.with_commas(), label]), [:right])
}

fn withheld_lines(levels: [Level]) -> Text {
  levels
    .flat_map(level => level.withheld.entry_list())
    .sorted_by(branch => branch.key[..])
    .map(branch => "Withheld: {branch.value.explain(branch.key)}.\n")
    .join("")
}

pub fn text(history: History, advisor: Advisor, accuracy: Accuracy) -> Text {
  var output = "Shipments:\n{counts(history, advisor)}\n"

  // The last level has no outcomes if all of its branches were withheld.
  tried = advisor.levels.filter(level => not level.outcomes.is_empty())
  if not tried.is_empty() {
    var rows: List<List<Text>> = [["Digits", "Tried", "Threshold", "Passed", "Right", "Coverage"]]
    for level in tried { rows.push(level_row(level, advisor.examples.testing.size)) }
    output.add(unicode.format_table(rows, List.filled(6, unicode.Align.right)) + "\n")
  }

  if advisor.levels.last_where(level => level.threshold is not none) is some(deepest) {
    output.add("Suggestions can go as deep as {deepest.digits} digits.\n")
  } else {
    output.add("Nothing can be suggested yet.\n")
  }

  output
    + "A depth needs {threshold.tests_needed(accuracy)} tests to pass, with {accuracy}% right.\n"
    + withheld_lines(advisor.levels)
}
