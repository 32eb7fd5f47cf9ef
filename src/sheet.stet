// Reads the CSV files that people export from a spreadsheet.
import csv
import unicode

// A mistake in a file, in words for the person who has to mend it.
pub data Mistake { line: Int, message: Text }

pub type Row { pub readonly line: Int, names: [Text], cells: [Text] }

// Returns the cell without its surrounding spaces, or "" if the file has no such column.
pub fn Row.cell(self, column: Str) -> Str {
  at = @names.find_where(name => name == column) else return ""
  unicode.trim(@cells[at])
}

pub fn Row.mistake(self, message: Str) -> Mistake { Mistake { line: @line, message } }

// Moves to the next row that isn't blank, or returns false if there's none.
fn next_filled(edit reader: csv.Reader) -> Bool {
  while reader.next() {
    if reader.row.any(cell => not cell.is_blank()) { return true }
  }

  false
}

fn read_header(edit reader: csv.Reader) -> List<Text> {
  if not next_filled(edit reader) { return [] }
  reader.row.map(name => unicode.trim(name).lower_ascii())
}

// Other columns can mislead the guess, so it gives way to a separator that finds the required ones.
fn separator_of(text: Str, required: [Str]) -> csv.Separator {
  guess = csv.guess_separator(text)
  choices: List<csv.Separator> = [guess, ',', ';', '\t', '|']
  choices.first_where(separator => {
    var reader = csv.reader(text, separator)
    names = read_header(edit reader) catch _ { return false }
    required.all(column => names.has(column))
  }) else guess
}

// Calls `visit` on each row that isn't blank. The header has to name the `required` columns, and
// may name the `optional` ones. Any others are ignored.
pub fn each_row(text: Str, required: [Str], optional: [Str] = [], visit: fn(Row) fails Mistake) {
  {
    var reader = csv.reader(text, separator_of(text, required))
    names = read_header(edit reader)
    if required.first_where(column => not names.has(column)) is some(missing) {
      fail Mistake { line: reader.line, message: "the header has no \"{missing}\" column" }
    }

    used = names.filter(name => required.has(name) or optional.has(name))
    if Set.of(used).size < used.size {
      fail csv.ParseError { line: reader.line, kind: :duplicate_column }
    }

    while next_filled(edit reader) {
      if reader.row.size != names.size {
        fail csv.ParseError { line: reader.line, kind: :wrong_cell_count }
      }

      visit(Row { line: reader.line, names, cells: reader.row })
    }
  } catch csv.ParseError(e) {
    fail Mistake { line: e.line, message: "{e.kind.message()}" }
  }
}
