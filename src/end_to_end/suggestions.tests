// What a suggestion shows, and how far it goes.
import server/scenarios { CommandResult, run_command }
import ../main { refusal, tariff, with_files, with_history, with_mixed_goods }
import ./fixtures { Goods, code_list, history_of, shirts_phones_and_toys }

test "a suggestion shows its steps, their words and the alternatives" with scenarios {
  with_mixed_goods(() => {
    expect tariff(`suggest "Acme cotton T-shirt"`) == CommandResult {
      stdout: """
        Acme cotton T-shirt
          Suggestion    6109.10  98.8%  T-shirts of cotton
          Tipped by     61       99.9%  cotton, tshirt
                        6109     99.5%  tshirt
                        6109.10  98.8%  cotton
          Alternatives  6109.90   0.6%  Other T-shirts
                        6110      0.4%
          Stops there, as the current list goes no deeper.
          Unknown words: acme


        """,
    }
  })
}

// The first two bolts were p1 and p2, which here outweigh "nylon" on the way to 7318.
table Case    | description: Str         | says: Str {
  unknown     | "live horse"             | "No suggestion, as none of its words was seen in training."
  only_tested | "kayak paddle"           | "No suggestion, as none of its words was seen in training."
  bare        | "T-shirt"                | "Stops there, as no word sets the likeliest branch apart from the next."
  stray       | "steel bolt p1 p2 nylon" | "only 7318.15 has been used here, and never with: nylon"
  mixed       | "cotton nylon T-shirt"   | "Stops there, as 6109.10 has"
  rare        | "wool sweater"           | "the likeliest branch, 6110.11, has only 4 examples."
  only_branch | "steel bolt"             | "(the only branch used)"
  escape      | "a\u{1b}[2Jb"            | "a\u{fffd}[2Jb\n"
}

test "each answer says why it went no further" with scenarios {
  asked = each(Case.all)
  with_mixed_goods(() => {
    expect tariff("suggest", input: asked.description).stdout.contains(asked.says)
  })
}

test "precedents only add lines to an answer" with scenarios {
  input = Case.all.map(asked => asked.description).join("\n")
  with_mixed_goods(() => {
    lines = tariff("suggest --precedents 10", input).stdout.lines()
    expect lines.filter(line => not line.starts_with("  Precedent: ") and line != "  No precedent.")
      == tariff("suggest", input).stdout.lines()
  })
}

test "lines of input are answered as arguments are, up to one that isn't text" with scenarios {
  with_mixed_goods(() => {
    both = tariff("suggest bolt 'nylon T-shirt'")
    expect tariff("suggest", input: "bolt\r\nnylon T-shirt\n") == both
    expect run_command("suggest --history h --codes c", input: concat([
      "bolt\nnylon T-shirt\n",
      [0xff],
    ]))
      == CommandResult {
        ..refusal(1, "standard input: line 3: it isn't UTF-8"),
        stdout: both.stdout,
      }
  })
}

test "one handbag among ten kinds of clothing doesn't stop their suggestions" with scenarios {
  goods: List<Goods> = [
    ("coat", "6101.20", 6, 3),
    ("jacket", "6103.32", 7, 3),
    ("dress", "6104.42", 8, 3),
    ("shirt", "6105.10", 9, 3),
    ("blouse", "6106.10", 10, 3),
    ("briefs", "6107.11", 11, 3),
    ("nightdress", "6108.31", 12, 3),
    ("T-shirt", "6109.10", 13, 3),
    ("socks", "6115.95", 14, 3),
    ("sweater", "6110.11", 6, 3),
    ("ribbed sweater", "6110.11", 5, 0),
    ("hooded sweater", "6110.11", 4, 0),
    ("leather handbag", "4202.21", 1, 0),
  ]
  list = code_list + goods.map(((_, code, _, _)) => "{code},\n").join("")
  with_files(history_of(goods), list, () => {
    asked = "sweater 'Acme ribbed sweater' 'Acme hooded sweater' 'leather handbag'"
    expect tariff("suggest {asked}").stdout == """
      sweater
        Suggestion    6110.11  89.3%  Sweaters of wool
        Tipped by     61       99.4%  sweater
                      6110     89.3%  sweater
                      6110.11  89.3%  (the only branch used)
        Alternatives  6115      1.1%  Socks and hosiery
                      6109      1.1%  T-shirts
                      6108      1.1%
        Stops there, as the current list goes no deeper.

      Acme ribbed sweater
        Suggestion  6110.11  98.9%  Sweaters of wool
        Tipped by   61       99.5%  sweater, ribbed
                    6110     98.9%  sweater, ribbed
                    6110.11  98.9%  (the only branch used)
        Stops there, as the current list goes no deeper.
        Unknown words: acme

      Acme hooded sweater
        No suggestion, as only one word, sweater, points to 61, and an unknown word may name the goods.
        Alternatives  61  99.5%  Knitted clothing
        Unknown words: acme

      leather handbag
        No suggestion, as the likeliest branch, 42, has only 1 example.
        Alternatives  61  8.2%  Knitted clothing


      """
  })
}

test "a word that the runner-up lacks doesn't tip if it's common in a third branch" with scenarios {
  past = history_of([
    ("cotton T-shirt", "6109.10", 83, 11),
    ("wool sweater", "6110.11", 57, 11),
    ("navy cotton T-shirt", "6109.10", 3, 0),
    ("navy wool sweater", "6110.11", 2, 0),
    ("grey cotton T-shirt", "6109.10", 3, 0),
    ("grey wool sweater", "6110.11", 2, 0),
    ("large leather handbag", "4202.21", 4, 0),
    ("navy boots", "6403.99", 1, 0),
    ("large wool sweater", "6110.11", 4, 0),
  ])
  with_history(past, () => {
    expect tariff("suggest 'large navy' 'large grey'").stdout == """
      large navy
        No suggestion, as no word sets the likeliest branch apart from the next.
        Alternatives  61  71.6%  Knitted clothing

      large grey
        No suggestion, as 61 has 76.0724%, and the threshold is 95.0000%.
        Alternatives  61  76.0%  Knitted clothing


      """
  })
}

test "a suggestion stops above a retired code, and where the training examples end" with scenarios {
  with_history(history_of(shirts_phones_and_toys), () => {
    expect tariff("suggest 'mobile phone' 'wooden toy'").stdout == """
      mobile phone
        Suggestion  8517  99.8%  Telephones
        Tipped by   85    99.8%  mobile, phone
                    8517  99.8%  (the only branch used)
        Stops there, as the likeliest branch isn't in the current list.

      wooden toy
        Suggestion  9503  99.8%
        Tipped by   95    99.8%  toy, wooden
                    9503  99.8%  (the only branch used)
        Stops there, as the training examples go no deeper.


      """
  })
}
