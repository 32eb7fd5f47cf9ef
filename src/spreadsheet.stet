// Lays out the answers as CSV, with a row for each description.
import csv
import ./answer
import ./codes { CodeList, dotted }
import ./percent
import ./precedent { Precedent }
import ./suggestion { Suggestion }

// A row has these columns, under these names and in this order.
type Column =
  | description
  | code
  | confidence
  | title
  | tipped_by
  | alternatives
  | stopped_because
  | unknown_words

// It ends with these for each precedent that was asked for, and any that are unused are empty.
type PrecedentColumn = code | date | description | notes

data Cell { text: Text, format: csv.ColumnFormat }

fn plain_cell(take text: Text) -> Cell { Cell { text, format: :general } }

// A bare code is marked as text, or a spreadsheet would read 0101.20 as 101.2. That's decided for
// each cell, since a column of codes would have "under 0101.20" marked too.
fn code_cell(code: Str) -> Cell { Cell { text: dotted(code), format: :codes } }

fn suggestion_cell(column: Column, description: Str, found: Suggestion, list: CodeList) -> Cell {
  suggested = found.steps.last()?.to
  match column {
    :description => plain_cell(description)
    :code => code_cell(suggested?.prefix else "")
    :confidence => plain_cell(suggested.map(to => percent.rounded(to.confidence)) else "")
    :title => plain_cell(if suggested is some(to) { list.title(to.prefix) } else { "" })
    :tipped_by => plain_cell(tipped_by(found))
    :alternatives => plain_cell(alternatives(found))
    :stopped_because => plain_cell(answer.reason(found.stop))
    :unknown_words => plain_cell(found.unknown_words.join(", "))
  }
}

fn tipped_by(found: Suggestion) -> Text {
  found.steps
    .filter(step => not step.tipping_words.is_empty())
    .map(step => "{dotted(step.to.prefix)}: {answer.strongest_words(step)}")
    .join("; ")
}

fn alternatives(found: Suggestion) -> Text {
  found.alternatives
    .map(other => "{dotted(other.prefix)} ({percent.rounded(other.confidence)})")
    .join("; ")
}

fn precedent_cell(column: PrecedentColumn, precedent: Precedent, found: Suggestion) -> Cell {
  match column {
    :code if precedent.code is :current(code) => code_cell(code)
    :code => plain_cell(answer.shown_code(precedent.code))
    :date => plain_cell("{precedent.date}")
    :description => plain_cell(precedent.description)
    :notes => plain_cell(answer.notes_on(precedent, found))
  }
}

fn line_of(take cells: List<Cell>) -> Text {
  formats = cells.map(cell => cell.format)
  var texts = List<Text>()
  texts.reserve(cells.size)
  for cell in take cells { texts.push(take cell.text) }

  var writer = csv.Writer.for_people(',', line_ending: :lf)
  writer.write_row_with_nulls(texts, nulls: [], kinds: formats)
  writer.take_text()
}

pub fn header(precedent_count: Size) -> Text {
  var cells = Column.all.map(column => plain_cell(column.name))
  for number in 1..=precedent_count {
    for column in PrecedentColumn.all { cells.push(plain_cell("precedent_{number}_{column.name}")) }
  }

  // Without a byte-order mark, Excel garbles letters that aren't ASCII.
  "\u{feff}{line_of(cells)}"
}

pub fn row(
  description: Str,
  found: Suggestion,
  list: CodeList,
  precedents: [Precedent],
  precedent_count: Size,
) -> Text {
  var cells = Column.all.map(column => suggestion_cell(column, description, found, list))
  for precedent in precedents {
    for column in PrecedentColumn.all { cells.push(precedent_cell(column, precedent, found)) }
  }

  cells.grow_to(Column.all.size + precedent_count * PrecedentColumn.all.size, plain_cell(""))
  line_of(cells)
}
