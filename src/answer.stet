// Words a suggestion and its precedents for the person who asked.
import printf
import unicode
import ./codes { CodeList, dotted }
import ./model { Candidate, Step, Stop }
import ./percent
import ./precedent { Precedent, ShownCode }
import ./suggestion { Suggestion }

const max_tipping_words = 3

pub fn reason(stop: Stop) -> Text {
  match stop {
    :no_known_words => "none of its words was seen in training"
    :mostly_unknown_words => "most of its words weren't seen in training"
    :complete => "the current list goes no deeper"
    :no_deeper_examples => "the training examples go no deeper"
    :retired => "the likeliest branch isn't in the current list"
    :too_few_examples(prefix, count) =>
      "the likeliest branch, {dotted(prefix)}, has only {count.with_noun("example", "examples")}"
    :nothing_tips => "no word sets the likeliest branch apart from the next"
    :stray_words(prefix, words) =>
      "only {dotted(prefix)} has been used here, and never with: {words.join(", ")}"
    :only_one_word(prefix, word) =>
      "only one word, {word}, points to {dotted(prefix)}, and an unknown word may name the goods"
    :foreign_words(heading, words) => "{heading} has never been used with: {words.join(", ")}"
    :withheld(prefix, score) => score.explain(prefix)
    :no_threshold(digits) => "testing hasn't shown that {digits} digits can be trusted"
    :below_threshold(candidate, lowest) => {
      confidence = percent.exact(candidate.confidence)
      "{dotted(candidate.prefix)} has {confidence}, and the threshold is {percent.exact(lowest)}"
    }
  }
}

pub fn strongest_words(step: Step) -> Text {
  step.tipping_words.first_items(max_tipping_words).join(", ")
}

fn candidate_row(candidate: Candidate, note: Str) -> List<Text> {
  ["", dotted(candidate.prefix), percent.rounded(candidate.confidence), note]
}

// Puts a label on the first of the rows.
fn labeled(label: Str, take rows: List<List<Text>>) -> List<List<Text>> {
  if edit rows.get(0) is some(first) { first[0] = "  {label}" }
  rows
}

// Returns a paragraph for a terminal.
pub fn text(description: Str, found: Suggestion, list: CodeList) -> Text {
  var output = "{printf.replace_control_chars(description)}\n"
  steps = found.steps.map(step => {
    candidate_row(
      step.to,
      if step.tipping_words.is_empty() { "(the only branch used)" } else { strongest_words(step) },
    )
  })

  alternatives = found.alternatives.map(other => candidate_row(other, list.title(other.prefix)))
  var rows = labeled("Tipped by", steps) + labeled("Alternatives", alternatives)
  if found.steps.last() is some(last) {
    rows = labeled("Suggestion", [candidate_row(last.to, list.title(last.to.prefix))]) + rows
    output.add(table_of(rows))
    output.add("  Stops there, as {reason(found.stop)}.\n")
  } else {
    output.add("  No suggestion, as {reason(found.stop)}.\n")
    output.add(table_of(rows))
  }

  if not found.unknown_words.is_empty() {
    output.add("  Unknown words: {found.unknown_words.join(", ")}\n")
  }

  output
}

fn table_of(rows: [List<Text>]) -> Text { unicode.format_table(rows, [:left, :left, :right]) }

pub fn shown_code(shown: ShownCode) -> Text {
  match shown {
    :current(code) => dotted(code)
    :under(listed) => "under {dotted(listed)}"
    :retired => "retired code"
  }
}

pub fn notes_on(precedent: Precedent, found: Suggestion) -> Text {
  var notes: List<Text> = [if precedent.is_same { "same" } else { "similar" }]
  if not precedent.lacking_words.is_empty() {
    notes.push("lacks: {precedent.lacking_words.join(", ")}")
  }

  if precedent.is_disputed { notes.push("disputed") }
  if found.steps.last() is some(last) and precedent.is_against(last.to.prefix) {
    notes.push("against the suggestion")
  }

  if precedent.former is some(former) {
    notes.push("was {shown_code(former.code)} on {former.date}")
  }

  notes.join("; ")
}

// Returns the lines that end a paragraph, if precedents were asked for.
pub fn precedent_lines(precedents: [Precedent], found: Suggestion) -> Text {
  if precedents.is_empty() { return "  No precedent.\n" }

  var output = ""
  for precedent in precedents {
    code = shown_code(precedent.code)
    description = printf.replace_control_chars(precedent.description)
    notes = notes_on(precedent, found)
    output.add("  Precedent: {code}, {precedent.date}, \"{description}\" ({notes})\n")
  }

  output
}
