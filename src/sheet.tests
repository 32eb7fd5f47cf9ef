import ./codes
import ./history

test "a blank row is ignored, however many cells it has" {
  expect codes.read_list("code,title\n61,Knitted\n{each("  ", ",,,")}\n").title("61") == "Knitted"
}

test "other columns are ignored, even if they share a name" {
  expect codes.read_list("code,Duty,title,Duty\n61,12,Knitted,0\n").title("61") == "Knitted"
}

test "commas in another column don't hide that semicolons separate the cells" {
  past = history.read_history("date;description;code;size, in cm, L, W, H\n2026-01-01;hat;65;1,5\n")
  expect past.examples.map(example => example.code) == ["65"]
}
