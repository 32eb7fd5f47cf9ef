// The command line. Only this module reads files or prints.
import cli
import io
import system
import time { Date }
import ./advisor { Advisor, Policy }
import ./answer
import ./codes
import ./history { History }
import ./model { MinExamples }
import ./precedent { Finder }
import ./report
import ./search { Index, Limit }
import ./sheet { Mistake }
import ./spreadsheet
import ./threshold { Accuracy }

// Suggests tariff codes from past classifications, only as deep as a description supports.
data Options {
  history: cli.File,  // CSV of past shipments, with the columns date, description and code
  codes: cli.File,  // CSV of the current codes, with the column code and perhaps title
  accuracy: Accuracy = 95,  // the percentage that each depth has to get right in testing
  min_examples: MinExamples = 5,  // the fewest training examples that a chosen branch may have
  test_from: Date?,  // the first day to test with, in place of the last quarter of the examples
  command: Command,
}

type Command =
  | suggest(descriptions: List<Text>, Output)  // suggest codes, for lines of input if none is given
  | report                                     // show the thresholds, and how they did in testing

data Output {
  csv: Bool,           // print a row for each description, for a spreadsheet
  precedents: Limit?,  // show up to N close past approvals for each description
}

Options is cli.Cli { test_from as "--test-from DATE", command as "COMMAND" }

// A file was read, but what it holds can't be used.
data BadInput { message: Text }

fn read_sheet<T: Owned>(file: cli.File, parse: fn(Str) -> T fails Mistake) -> T {
  text = io.read_text(file.path())
  parse(text) catch e {
    fail BadInput { message: "{file.text()}: line {e.line}: {e.message}" }
  }
}

// The index takes time and memory, so it's only built if precedents were asked for. It needs every
// row, so it parses the text again. The first pass merges repeats as it goes, which saves other
// runs from keeping every row.
fn read_past(text: Str, command: Command) -> (History, Finder?) {
  past = history.read_history(text)
  if command is :suggest(_, output) and output.precedents is some(limit) {
    (past, Finder { index: Index.new(history.read_shipments(text)), limit })
  } else {
    (past, none)
  }
}

fn each_description(given: [Text], visit: fn(Str) fails io.Error) {
  if not given.is_empty() {
    for description in given { visit(description) }
    return
  }

  var line_number = 0
  io.each_stdin_line(line => {
    line_number += 1
    visit(line.utf8()
      else fail BadInput { message: "standard input: line {line_number}: it isn't UTF-8" })
  })
}

fn print_paragraphs(learned: Advisor, finder: Finder?, descriptions: [Text]) {
  io.with_stdout(add => each_description(descriptions, description => {
    found = learned.suggest(description)
    var paragraph = answer.text(description, found, learned.model.list)
    if finder?.find(description, learned.model.list) is some(precedents) {
      paragraph.add(answer.precedent_lines(precedents, found))
    }

    add(paragraph + "\n")
  }))
}

fn print_rows(learned: Advisor, finder: Finder?, descriptions: [Text]) {
  precedent_count: Size = finder?.limit else 0
  io.with_stdout(add => {
    add(spreadsheet.header(precedent_count))
    each_description(descriptions, description => {
      found = learned.suggest(description)
      precedents = finder?.find(description, learned.model.list) else []
      add(spreadsheet.row(description, found, learned.model.list, precedents, precedent_count))
    })
  })
}

fn run(options: Options) {
  list = read_sheet(options.codes, codes.read_list)
  (past, finder) = read_sheet(options.history, text => read_past(text, options.command))
  policy = Policy {
    accuracy: options.accuracy,
    min_examples: options.min_examples,
    test_from: options.test_from,
  }

  learned = advisor.learn(past.examples, list, policy) catch e {
    fail BadInput { message: "{options.history.text()}: {e.message}" }
  }

  match options.command {
    :suggest(descriptions, output) if output.csv => print_rows(learned, finder, descriptions)
    :suggest(descriptions, _) => print_paragraphs(learned, finder, descriptions)
    :report => io.with_stdout(add => add(report.text(past, learned, options.accuracy)))
  }
}

fn read_options() -> Options {
  options = cli.read<Options>("tariff", reject_repeats: true)

  // That only rejects options that take a value. Whatever follows "--" is a description.
  arguments = Env.args()
  options_end = arguments.find_where(argument => argument == "--") else arguments.size
  if arguments[..options_end].count(argument => argument == "--csv") > 1 {
    fail cli.invalid("tariff", "--csv was given twice")
  }

  options
}

fn main() -> u8 {
  options = read_options() catch e { return cli.report(e) }
  run(options) catch failure {
    return match failure {
      BadInput(bad) => io.report(1, "tariff: {system.unquoted_line(bad.message)}")
      io.Error(e) => io.report(2, "tariff: {e}")
    }
  }

  0
}
