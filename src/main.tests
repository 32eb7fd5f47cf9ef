// Runs the real main on a simulated machine, for the tests in end_to_end/.
import server/scenarios { CommandResult, run_command }
import ./end_to_end/fixtures {
  Goods, code_list, history_of, longer_codes, mixed_goods, sample_history, sample_list,
  shirts_then_towels,
}

// On that machine, the file h is the history and c is the list.
pub fn with_files(past: Text, list: Text, scene: fn()) {
  scenarios.run(main, autostart: false, files: [("h", past), ("c", list)], scene)
}

pub fn with_history(past: Text, scene: fn()) { with_files(past, code_list, scene) }

pub fn with_mixed_goods(scene: fn()) {
  with_files(history_of(mixed_goods), code_list + "6110.20,Sweaters of cotton\n", scene)
}

pub fn tariff(arguments: Str, input: Str = "") -> CommandResult {
  run_command("--history h --codes c {arguments}", input: input)
}

pub fn refusal(exit_code: u8, message: Str) -> CommandResult {
  CommandResult { exit_code, stderr: "tariff: {message}\n" }
}

test "a suggestion shows its steps, their words and the alternatives" with scenarios {
  with_mixed_goods(() => {
    expect tariff(`suggest "Acme cotton T-shirt"`) == CommandResult {
      stdout: """
        Acme cotton T-shirt
          Suggestion    6109.10  98.8%  T-shirts of cotton
          Tipped by     61       99.9%  cotton, tshirt
                        6109     99.5%  tshirt
                        6109.10  98.8%  cotton
          Alternatives  6109.90   0.6%  Other T-shirts
                        6110      0.4%
          Stops there, as the current list goes no deeper.
          Unknown words: acme


        """,
    }
  })
}

// The first two bolts were p1 and p2, which here outweigh "nylon" on the way to 7318.
table Case    | description: Str         | says: Str {
  unknown     | "live horse"             | "No suggestion, as none of its words was seen in training."
  only_tested | "kayak paddle"           | "No suggestion, as none of its words was seen in training."
  bare        | "T-shirt"                | "Stops there, as no word sets the likeliest branch apart from the next."
  stray       | "steel bolt p1 p2 nylon" | "only 7318.15 has been used here, and never with: nylon"
  mixed       | "cotton nylon T-shirt"   | "Stops there, as 6109.10 has"
  rare        | "wool sweater"           | "the likeliest branch, 6110.11, has only 4 examples."
  only_branch | "steel bolt"             | "(the only branch used)"
  escape      | "a\u{1b}[2Jb"            | "a\u{fffd}[2Jb\n"
}

test "each answer says why it went no further" with scenarios {
  asked = each(Case.all)
  with_mixed_goods(() => {
    expect tariff("suggest", input: asked.description).stdout.contains(asked.says)
  })
}

test "lines of input are answered as arguments are, up to one that isn't text" with scenarios {
  with_mixed_goods(() => {
    both = tariff("suggest bolt 'nylon T-shirt'")
    expect tariff("suggest", input: "bolt\r\nnylon T-shirt\n") == both
    expect run_command("suggest --history h --codes c", input: concat([
      "bolt\nnylon T-shirt\n",
      [0xff],
    ]))
      == CommandResult {
        ..refusal(1, "standard input: line 3: it isn't UTF-8"),
        stdout: both.stdout,
      }
  })
}

test "one handbag among ten kinds of clothing doesn't stop their suggestions" with scenarios {
  goods: List<Goods> = [
    ("coat", "6101.20", 6, 3),
    ("jacket", "6103.32", 7, 3),
    ("dress", "6104.42", 8, 3),
    ("shirt", "6105.10", 9, 3),
    ("blouse", "6106.10", 10, 3),
    ("briefs", "6107.11", 11, 3),
    ("nightdress", "6108.31", 12, 3),
    ("T-shirt", "6109.10", 13, 3),
    ("socks", "6115.95", 14, 3),
    ("sweater", "6110.11", 6, 3),
    ("ribbed sweater", "6110.11", 5, 0),
    ("hooded sweater", "6110.11", 4, 0),
    ("leather handbag", "4202.21", 1, 0),
  ]
  list = code_list + goods.map(((_, code, _, _)) => "{code},\n").join("")
  with_files(history_of(goods), list, () => {
    asked = "sweater 'Acme ribbed sweater' 'Acme hooded sweater' 'leather handbag'"
    expect tariff("suggest {asked}").stdout == """
      sweater
        Suggestion    6110.11  89.3%  Sweaters of wool
        Tipped by     61       99.4%  sweater
                      6110     89.3%  sweater
                      6110.11  89.3%  (the only branch used)
        Alternatives  6115      1.1%  Socks and hosiery
                      6109      1.1%  T-shirts
                      6108      1.1%
        Stops there, as the current list goes no deeper.

      Acme ribbed sweater
        Suggestion  6110.11  98.9%  Sweaters of wool
        Tipped by   61       99.5%  sweater, ribbed
                    6110     98.9%  sweater, ribbed
                    6110.11  98.9%  (the only branch used)
        Stops there, as the current list goes no deeper.
        Unknown words: acme

      Acme hooded sweater
        No suggestion, as only one word, sweater, points to 61, and an unknown word may name the goods.
        Alternatives  61  99.5%  Knitted clothing
        Unknown words: acme

      leather handbag
        No suggestion, as the likeliest branch, 42, has only 1 example.
        Alternatives  61  8.2%  Knitted clothing


      """
  })
}

test "a word that the runner-up lacks doesn't tip if it's common in a third branch" with scenarios {
  past = history_of([
    ("cotton T-shirt", "6109.10", 83, 11),
    ("wool sweater", "6110.11", 57, 11),
    ("navy cotton T-shirt", "6109.10", 3, 0),
    ("navy wool sweater", "6110.11", 2, 0),
    ("grey cotton T-shirt", "6109.10", 3, 0),
    ("grey wool sweater", "6110.11", 2, 0),
    ("large leather handbag", "4202.21", 4, 0),
    ("navy boots", "6403.99", 1, 0),
    ("large wool sweater", "6110.11", 4, 0),
  ])
  with_history(past, () => {
    expect tariff("suggest 'large navy' 'large grey'").stdout == """
      large navy
        No suggestion, as no word sets the likeliest branch apart from the next.
        Alternatives  61  71.6%  Knitted clothing

      large grey
        No suggestion, as 61 has 76.0724%, and the threshold is 95.0000%.
        Alternatives  61  76.0%  Knitted clothing


      """
  })
}

test "goods that were never trained on have precedents" with scenarios {
  with_history(shirts_then_towels(), () => {
    asked = "'White bath towel, terry' 'terry bath towel XK-200' 'wool coat'"
    expect tariff("suggest --precedents 3 {asked}").stdout == """
      White bath towel, terry
        No suggestion, as none of its words was seen in training.
        Unknown words: bath, terry, towel, white
        Precedent: 6302.60, 2026-10-02, "white terry bath towel" (same)
        Precedent: 6302.60, 2026-11-03, "grey terry bath towel" (similar; lacks: white)

      terry bath towel XK-200
        No suggestion, as none of its words was seen in training.
        Unknown words: bath, terry, towel, xk200
        Precedent: 6302.60, 2026-11-03, "grey terry bath towel" (similar; lacks: xk200)
        Precedent: 6302.60, 2026-10-02, "white terry bath towel" (similar; lacks: xk200)
        Precedent: 6302.60, 2026-11-20, "terry hand towel" (similar; lacks: bath, xk200)

      wool coat
        No suggestion, as none of its words was seen in training.
        Unknown words: coat, wool
        No precedent.


      """
  })
}

test "a precedent is the first row of its description's last day" with scenarios {
  past = """
    date,description,code
    2026-01-05,canvas tote,4202.22
    2026-08-01," Tote, CANVAS ",4202.22
    2026-08-01,canvas tote,4202.22
    2026-04-01,canvas tote,4202.21
    2026-06-01,tea towel,6302.91
    2026-02-01,tea towel,6302.60
    2026-03-01,tea towel,6302.60
    2026-01-05,cotton vest,6109.10
    """
  with_history(past, () => {
    asked = "'canvas tote' 'tea towel'"
    expect tariff("suggest --precedents 3 {asked}").stdout == """
      canvas tote
        No suggestion, as none of its words was seen in training.
        Unknown words: canvas, tote
        Precedent: 4202.22, 2026-08-01, "Tote, CANVAS" (same; was 4202.21 on 2026-04-01)

      tea towel
        No suggestion, as none of its words was seen in training.
        Unknown words: tea, towel
        Precedent: 6302.91, 2026-06-01, "tea towel" (same; was 6302.60 on 2026-03-01)


      """
  })
}

test "a precedent's code may be retired, disputed or short" with scenarios {
  past = """
    date,description,code
    2026-01-05,cotton vest,6109.10
    2026-01-05,suede clutch,4202.21
    2026-05-01,suede clutch,4202.29
    2026-02-01,waffle towel,6302.60
    2026-06-01,waffle towel,6302.91
    2026-06-01,Waffle Towel,6302.60
    2026-03-01,mesh top,6109
    """
  with_history(past, () => {
    asked = "'suede clutch' 'waffle towel' 'mesh top'"
    expect tariff("suggest --precedents 3 {asked}").stdout == """
      suede clutch
        No suggestion, as none of its words was seen in training.
        Unknown words: clutch, suede
        Precedent: retired code, 2026-05-01, "suede clutch" (same; was 4202.21 on 2026-01-05)

      waffle towel
        No suggestion, as none of its words was seen in training.
        Unknown words: towel, waffle
        Precedent: 6302.91, 2026-06-01, "waffle towel" (same; disputed)
        Precedent: 6302.60, 2026-06-01, "Waffle Towel" (same; disputed)

      mesh top
        No suggestion, as the likeliest branch, 61, has only 2 examples.
        Precedent: 6109, 2026-03-01, "mesh top" (same)


      """
  })
}

test "rare words matter most to a precedent" with scenarios {
  past = """
    date,description,code
    2026-01-05,navy cotton vest,6109.10
    2026-01-06,navy viscose vest,6109.90
    2026-01-07,navy leather handbag,4202.21
    2026-01-08,navy canvas handbag,4202.22
    2026-01-09,suede clutch,4202.21
    2026-01-10,canvas tote XK-200,4202.22
    2026-06-01,terry towel,6302.60
    2026-06-02,cotton tea towel,6302.91
    2026-06-03,navy cotton vest,6109.10
    2026-06-04,12,6109.10
    """
  with_history(past, () => {
    asked = "'navy clutch' 'leather clutch' 'Acme suede clutch' 'Acme terry towel' XK-200 ZZ-9"
    expect tariff("suggest --precedents 3 {asked}").stdout == """
      navy clutch
        No suggestion, as the likeliest branch, 42, has only 4 examples.
        Precedent: 4202.21, 2026-01-09, "suede clutch" (similar; lacks: navy)

      leather clutch
        No suggestion, as the likeliest branch, 42, has only 4 examples.
        No precedent.

      Acme suede clutch
        No suggestion, as the likeliest branch, 42, has only 4 examples.
        Unknown words: acme
        Precedent: 4202.21, 2026-01-09, "suede clutch" (similar; lacks: acme)

      Acme terry towel
        No suggestion, as none of its words was seen in training.
        Unknown words: acme, terry, towel
        No precedent.

      XK-200
        No suggestion, as the likeliest branch, 42, has only 4 examples.
        Precedent: 4202.22, 2026-01-10, "canvas tote XK-200" (similar)

      ZZ-9
        No suggestion, as none of its words was seen in training.
        Unknown words: zz9
        No precedent.


      """
  })
}

test "the closest precedent comes first" with scenarios {
  past = """
    date,description,code
    2026-01-05,bath towel,6302.60
    2026-07-01,large white bath towel,6302.60
    2026-03-01,white bath towel,6302.91
    2026-03-01,grey bath towel,6302.60
    2026-04-01,navy bath towel,6302.60
    2026-08-01,large grey ribbed bath towel,6302.60
    2026-02-01,cotton vest,6109.10
    2026-02-01,white towel,6302.91
    """
  with_history(past, () => {
    asked = "'bath towel' 'white bath towel'"
    expect tariff("suggest --precedents 5 {asked}").stdout == """
      bath towel
        No suggestion, as testing hasn't shown that 2 digits can be trusted.
        Alternatives  63  99.3%
        Precedent: 6302.60, 2026-01-05, "bath towel" (same)
        Precedent: 6302.60, 2026-04-01, "navy bath towel" (similar)
        Precedent: 6302.91, 2026-03-01, "white bath towel" (similar)
        Precedent: 6302.60, 2026-03-01, "grey bath towel" (similar)
        Precedent: 6302.60, 2026-07-01, "large white bath towel" (similar)

      white bath towel
        No suggestion, as testing hasn't shown that 2 digits can be trusted.
        Alternatives  63  99.7%
        Precedent: 6302.91, 2026-03-01, "white bath towel" (same)
        Precedent: 6302.60, 2026-07-01, "large white bath towel" (similar)
        Precedent: 6302.91, 2026-02-01, "white towel" (similar; lacks: bath)


      """
  })
}

test "a precedent is against the suggestion if neither code begins the other" with scenarios {
  with_history(shirts_then_towels(), () => {
    asked = "'cotton T-shirt MX-5' 'cotton T-shirt MX-6'"
    expect tariff("suggest --precedents 1 {asked}").stdout == """
      cotton T-shirt MX-5
        Suggestion    6109.10  99.2%  T-shirts of cotton
        Tipped by     61       99.9%  tshirt, cotton
                      6109     99.9%  (the only branch used)
                      6109.10  99.2%  cotton
        Alternatives  6109.90   0.7%  Other T-shirts
        Stops there, as the current list goes no deeper.
        Unknown words: mx5
        Precedent: 6109.90, 2026-12-01, "cotton T-shirt MX-5" (same; against the suggestion)

      cotton T-shirt MX-6
        Suggestion    6109.10  99.2%  T-shirts of cotton
        Tipped by     61       99.9%  tshirt, cotton
                      6109     99.9%  (the only branch used)
                      6109.10  99.2%  cotton
        Alternatives  6109.90   0.7%  Other T-shirts
        Stops there, as the current list goes no deeper.
        Unknown words: mx6
        Precedent: 6109, 2026-12-02, "cotton T-shirt MX-6" (same)


      """
  })
}

test "neither a deeper code nor a retired one is against the suggestion" with scenarios {
  past = history_of(mixed_goods) + "2026-01-01,T-shirt,6109.90\n2026-01-01,T-shirt,8517.12\n"
  with_history(past, () => {
    printed = tariff("suggest --precedents 2 'T-shirt'").stdout
    expect printed.starts_with("T-shirt\n  Suggestion    6109 ")
    expect printed.ends_with("""
        Precedent: 6109.90, 2026-01-01, "T-shirt" (same; disputed)
        Precedent: retired code, 2026-01-01, "T-shirt" (same; disputed)


      """)
  })
}

test "a precedent's notes are in order, and its control characters are replaced" with scenarios {
  past = shirts_then_towels()
    + "2026-12-03,\"cotton\nT-shirt\u{1b} MX-7\",6109.90\n2026-12-03,cotton T-shirt MX-7,6109\n"
  with_history(past, () => {
    printed = tariff("suggest --accuracy 80 --precedents 1 'Z9 cotton T-shirt MX-7 A1'").stdout
    expect printed.ends_with(
      "\n  Precedent: 6109.90, 2026-12-03, \"cotton\u{fffd}T-shirt\u{fffd} MX-7\""
        + " (similar; lacks: a1, z9; disputed; against the suggestion)\n\n"
    )
  })
}

test "precedents only add lines to an answer" with scenarios {
  input = Case.all.map(asked => asked.description).join("\n")
  with_mixed_goods(() => {
    lines = tariff("suggest --precedents 10", input).stdout.lines()
    expect lines.filter(line => not line.starts_with("  Precedent: ") and line != "  No precedent.")
      == tariff("suggest", input).stdout.lines()
  })
}

test "a precedent whose code goes on below the list is under the listed one" with scenarios {
  asked = "whisk ladle handset 'cotton T-shirt MX-5' sieve clutch"
  with_files(sample_history + longer_codes, sample_list + "4202.29.10,Handbags of beads", () => {
    expect tariff("suggest --precedents 2 {asked}").stdout == """
      whisk
        No suggestion, as none of its words was seen in training.
        Unknown words: whisk
        Precedent: under 7323.93, 2026-09-01, "whisk" (same)

      ladle
        No suggestion, as none of its words was seen in training.
        Unknown words: ladle
        Precedent: 7323.93, 2026-10-01, "ladle" (same; was under 3924.10 on 2026-09-01)

      handset
        No suggestion, as none of its words was seen in training.
        Unknown words: handset
        Precedent: retired code, 2026-09-01, "handset" (same)

      cotton T-shirt MX-5
        Suggestion    6109.10  98.8%  T-shirts of cotton
        Tipped by     61       99.9%  cotton, tshirt
                      6109     99.2%  tshirt
                      6109.10  98.8%  cotton
        Alternatives  6115      0.5%  Socks and hosiery
                      6109.90   0.3%  T-shirts of other materials
                      6110      0.1%  Sweaters and pullovers
        Stops there, as the current list goes no deeper.
        Unknown words: mx5
        Precedent: under 6109.90, 2026-09-01, "cotton T-shirt MX-5" (same; against the suggestion)

      sieve
        No suggestion, as none of its words was seen in training.
        Unknown words: sieve
        Precedent: under 7323.93, 2026-09-01, "sieve" (same; disputed)
        Precedent: under 7323.93, 2026-09-01, "sieve" (same; disputed)

      clutch
        Suggestion    4202     95.7%  Bags and cases
        Tipped by     42       95.7%  clutch
                      4202     95.7%  (the only branch used)
        Alternatives  4202.22  63.4%  Handbags of plastic sheeting or textile
                      4202.21  32.2%  Handbags of leather
                      61        1.1%  Knitted clothing
        Stops there, as no word sets the likeliest branch apart from the next.
        Precedent: retired code, 2026-09-01, "clutch" (same)
        Precedent: 4202.21, 2026-11-18, "navy clutch with zip" (similar)


      """
  })
}
