import ./codes
import ./history

test "a blank row is ignored, however many cells it has" {
  expect codes.read_list("code,title\n61,Knitted\n{each("  ", ",,,")}\n").title("61") == "Knitted"
}

test "other columns are ignored, even if they share a name" {
  expect codes.read_list("code,Duty,title,Duty\n61,12,Knitted,0\n").title("61") == "Knitted"
}

test "commas in another column don't hide that semicolons separate the cells" {
  past = history.read_history("date;description;code;size, in cm, L, W, H\n2026-01-01;hat;65;1,5\n")
  expect past.examples.map(example => example.code) == ["65"]
}

table Separator | mark: Str {
  comma         | ","
  semicolon     | ";"
  tab           | "\t"
  bar           | "|"
}

table Other | cell: Str {
  empty     | ""
  plain     | "Duty"
  commas    | "net, gross, tare, kg"
  mixed     | "a;b;c|d|e"
}

type Width = Int where 0 <= it <= 6

// As a spreadsheet does, this only quotes a cell that has the separator in it.
fn Separator.row(self, cells: [Text]) -> Text {
  cells.map(cell => if cell.contains(@mark) { "\"{cell}\"" } else { copy cell }).join(@mark) + "\n"
}

test "a list reads the same with any separator, other columns and blank rows" (
  separator: Separator,
  others: List<(u8, Other, Other)>,
  blanks: List<(u8, Width)>,
) {
  var rows: List<List<Text>> = [["code", "title"], ["61", "Knitted, or not"], ["73", "Steel"]]
  for (position, heading, value) in others {
    for at in 0..rows.size {
      cell = if at == 0 { heading.cell } else { value.cell }
      rows[at].insert(Int(position) % (rows[at].size + 1), cell)
    }
  }

  for (position, width) in blanks {
    rows.insert(Int(position) % (rows.size + 1), List.filled(width, Text(" ")))
  }

  list = codes.read_list(rows.map(cells => separator.row(cells)).join(""))
  expect list.child_count("") == 2
  expect list.title("61") == "Knitted, or not" and list.title("73") == "Steel"
}

test "a file is refused if it's unclear which cell is meant" {
  expect codes.read_list("code,title,{each("Code", "title")}\n61,Knitted,62\n") fails Mistake {
    line: 1,
    message: "two columns have the same name",
  }

  expect codes.read_list("code,title\n{each("61", "61,Knitted,or not")}\n") fails Mistake {
    line: 2,
    message: "a row has a different number of cells than the header",
  }
}

test "any kind of space may surround a cell, or be inside a code" {
  space = each(" ", "\u{a0}", "\u{2009}", "\u{202f}", "\u{3000}")
  text = "date , description,code\n 2026-01-01 ,hat, 6505 00.30 \n".replace(" ", space)
  expect history.read_history(text).examples.map(example => example.code) == ["65050030"]
}
