// Files and options that the command refuses.
import server/scenarios { CommandResult, run_command, write_file }
import ../main { refusal, tariff, with_files, with_history, with_mixed_goods }
import ./fixtures { bags_and_socks, code_list, history_of, mixed_goods, shirts_phones_and_toys }

test "a bad file or option is named" with scenarios {
  with_mixed_goods(() => {
    expect run_command("report --history h --codes x")
      == refusal(2, "\"x\": no such file or folder")
    expect tariff(
      "report {each("--accuracy 100", "--min-examples 0", "--test-from soon")}"
    ).exit_code == 2
    write_file("h", "date,description,code\n3/1/26,hat,65\n")
    expect tariff("report") == refusal(1, "h: line 2: \"3/1/26\" isn't a date such as 2026-03-31")
  })
}

test "only suggest takes a number of precedents, and only from 1 to 10" with scenarios {
  wrong = ["0", "11", "-1", "1.5", "some", ""].map(number => "suggest bolt --precedents {number}")
  with_mixed_goods(() => {
    for arguments in wrong + ["report --precedents 1"] {
      ran = tariff(arguments)
      expect ran.exit_code == 2 and ran.stdout == "" and ran.stderr.contains("precedents")
    }
  })
}

fn refuses_repeat(ran: CommandResult, option: Str) -> Bool {
  ran.exit_code == 2 and ran.stdout == "" and ran.stderr.contains("{option} was given twice")
}

test "a second history is refused, and doesn't replace the first" with scenarios {
  towels = """
    date,description,code
    2025-03-01,terry towel,6302.60
    2025-09-01,terry bath towel,6302.60
    """
  shirts = """
    date,description,code
    2026-03-01,cotton T-shirt,6109.10
    2026-09-01,red cotton T-shirt,6109.10
    """
  with_files(towels, "code\n6109.10\n6302.60\n", () => {
    write_file("b", shirts)
    ran = run_command("suggest --history h --history b --codes c --precedents 1 'terry towel'")
    expect refuses_repeat(ran, "--history")
  })
}

test "any option is refused a second time, on either side of the command" with scenarios {
  once = "--accuracy 95 --min-examples 5 --test-from 2026-09-01"
  again = [
    "--history=h", "--codes=c", "--accuracy=95", "--min-examples=6", "--test-from=2026-08-01",
  ]
  with_mixed_goods(() => {
    expect tariff("{once} suggest bolt --csv --precedents 1").exit_code == 0
    expect tariff("suggest --csv bolt bolt -- --csv --csv").exit_code == 0
    for option in again {
      expect refuses_repeat(tariff("{once} {option} report"), option.cut('=').0)
    }

    for option in again[..] + ["--csv", "--precedents=1"] {
      ran = tariff("{once} suggest bolt --csv --precedents 1 {option}")
      expect refuses_repeat(ran, option.cut('=').0)
    }
  })
}

test "a history that can't be split is refused" with scenarios {
  with_mixed_goods(() => {
    expect tariff("report --test-from 2026-01-05")
      == refusal(1, "h: it has nothing to train on before the test shipments")
    expect tariff("report --test-from 2026-09-02")
      == refusal(1, "h: it has no new descriptions to test with from the --test-from date on")
    write_file("h", history_of([("hat", "65", each(0, 9), 0)]))
    expect tariff("report")
      == refusal(1, "h: it needs described shipments on two dates or more, to train and then test")
  })
}

test "a history is refused in the same way with precedents" with scenarios {
  row = each("", "2026-01-05,hat,65", "2026-02-30,hat,65", "2026-01-05,12,TBD")
  with_history("date,description,code\n{row}", () => {
    refused = tariff("suggest hat")
    expect refused.exit_code == 1 and tariff("suggest --precedents 1 hat") == refused
  })
}

test "either file may have a code of 16 digits, and is refused for a longer one" with scenarios {
  longest = "6115.99.00.00.00.00.00"
  too_long = longest + each("1", ".10", "0".repeat(40_000))
  past = history_of(bags_and_socks) + "2026-01-05,hosiery,{longest}\n"
  list = "{code_list}{longest},Sixteen digits\n"
  with_files(past, list, () => {
    expect tariff("report").exit_code == 0
    write_file("h", "{past}2026-01-05,tights,{too_long}\n")
    expect tariff("report") == refusal(1, "h: line 91: \"{too_long}\" has more than 16 digits")
    write_file("c", "{list}{too_long},More digits\n")
    expect tariff("report") == refusal(1, "c: line 23: \"{too_long}\" has more than 16 digits")
  })
}

test "a damaged history is used or refused, and never crashes the tool" (
  position: u16,
  new_byte: u8?,
) with scenarios {
  var damaged = copy history_of(mixed_goods).bytes
  at = Int(position) % damaged.size
  if new_byte is some(byte) { damaged[at] = byte } else { damaged.truncate(at) }
  with_mixed_goods(() => {
    write_file("h", damaged)
    ran = tariff("suggest 'cotton T-shirt'")
    if damaged.utf8() is none {
      expect ran.exit_code == 2 and ran.stdout == ""
    } else if ran.exit_code == 0 {
      expect ran.stdout.starts_with("cotton T-shirt\n") and ran.stderr == ""
    } else {
      expect ran.exit_code == 1 and ran.stdout == "" and ran.stderr.starts_with("tariff: h: ")
    }
  })
}

test "a flag is refused a second time, even right after the first" with scenarios {
  with_history(history_of(shirts_phones_and_toys), () => {
    expect refuses_repeat(tariff("suggest --csv --csv 'cotton T-shirt'"), "--csv")
  })
}

test "a history is refused for a code whose zeros a spreadsheet dropped" with scenarios {
  with_history(history_of(shirts_phones_and_toys) + "2026-03-01,roasted coffee,901.9\n", () => {
    expect tariff("report") == refusal(
      1,
      "h: line 97: \"901.9\" has an odd number of digits before its dot."
        + " Did a spreadsheet drop a zero?",
    )
  })
}
