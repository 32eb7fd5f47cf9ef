import ./sheet { Mistake }

test "every prefix of a listed code is current, and nothing else is" {
  list = read_list("code\n6109.10.00\n6109 90\n0101\n")
  expect list.is_current(each("61", "6109", "610910", "61091000", "610990", "01", "0101"))
  expect not list.is_current(each("62", "610920", "61099000", "1091", "10"))
  expect ["", "61", "6109", "610910", "610990"].map(at => list.child_count(at)) == [2, 1, 2, 1, 0]
}

test "a list may come from a spreadsheet, with headings, repeats and other columns" {
  list = read_list(
    "\u{feff}Duty; Code ;TITLE\r\n;6109;T-shirts\r\n;;\r\n12;6109.10; Cotton \r\n;6109;Again"
  )
  expect ["6109", "610910", "61"].map(at => list.title(at)) == ["T-shirts", "Cotton", ""]
  expect list.child_count("61") == 1
}

test "a mistake in the list is reported with its line" {
  expect read_list("code\n61\n101.21\n") fails Mistake {
    line: 3,
    message: "\"101.21\" has an odd number of digits. Did a spreadsheet drop a zero?",
  }

  expect read_list("code\n6.1E+09\n") fails Mistake {
    line: 2,
    message: "\"6.1E+09\" isn't a tariff code",
  }

  expect read_list("code,title\n,Horses\n") fails Mistake {
    line: 2,
    message: "\"\" isn't a tariff code",
  }

  expect read_list(each("", "hs\n61\n")) fails Mistake {
    line: 1,
    message: "the header has no \"code\" column",
  }

  expect read_list("code\n") fails Mistake { line: 1, message: "the list has no codes" }
  expect read_list("code\n\"61\n") fails Mistake { line: 2, message: "a quote isn't closed" }
}

test "a code that lost a zero at each end isn't read as another chapter's" {
  expect read_list("code\n4202.21\n901.9\n") fails Mistake {
    line: 3,
    message: "\"901.9\" has an odd number of digits before its dot. Did a spreadsheet drop a zero?",
  }
}

test "a code that a spreadsheet took for a number is refused, or still leads to the same goods" {
  // Every place for a zero is tried. No tariff has a chapter 00.
  var code: Text = each("09", "10", "61")
  for _ in 0..each(0..=3) { code.add(each("00", "01", "90", "21")) }
  dot = each(1..=code.size / 2) * 2
  written = if dot < code.size { "{code[..dot]}.{code[dot..]}" } else { code }
  expect read_list("code\n{written}").titles.keys() == [code]

  number = written.to_float() else panic("it has one dot at most")
  list = read_list("code\n{number}") catch mistake {
    expect mistake.message.ends_with("Did a spreadsheet drop a zero?")
    return
  }

  expect list.titles.all((found, _) => code.starts_with(found))
}

// Some tariffs print the last digits in groups that aren't pairs.
expect read_list("code\n{each("6109 10 000 0", "6109.10.000.0")}").is_current("6109100000")

expect prefixes("610910") == ["61", "6109", "610910"]

expect ["01", "6109", "610910", "6109100010"].map(code => dotted(code))
  == ["01", "6109", "6109.10", "6109.10.00.10"]
