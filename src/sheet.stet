// Reads the CSV files that people export from a spreadsheet.
import csv

// A mistake in a file, in words for the person who has to mend it.
pub data Mistake { line: Int, message: Text }

pub type Row { pub readonly line: Int, names: [Text], cells: [Text] }

// Returns the cell without its surrounding spaces, or "" if the file has no such column.
pub fn Row.cell(self, column: Str) -> Str {
  at = @names.find_where(name => name == column) else return ""
  @cells[at].trim()
}

pub fn Row.mistake(self, message: Str) -> Mistake { Mistake { line: @line, message } }

// Calls `visit` on each row that isn't blank. The header has to name the `required` columns.
pub fn each_row(text: Str, required: [Str], visit: fn(Row) fails Mistake) {
  {
    var reader = csv.named_reader(text, csv.guess_separator(text))
    reader.rename_columns(name => name.trim().lower_ascii())
    for column in required {
      if not reader.names.any(name => name == column) {
        fail Mistake { line: reader.line, message: "the header has no \"{column}\" column" }
      }
    }

    while reader.next() {
      if reader.row.all(cell => cell.is_blank()) { continue }
      visit(Row { line: reader.line, names: reader.names, cells: reader.row })
    }
  } catch csv.ParseError(e) {
    fail Mistake { line: e.line, message: "{e.kind.message()}" }
  }
}
