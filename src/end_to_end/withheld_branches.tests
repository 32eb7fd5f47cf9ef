// Branches that fail their own tests.
import csv
import server/scenarios
import ../main { tariff, with_history }
import ./fixtures { history_of }

test "a heading whose tests all went elsewhere is withheld, and they aren't tried" with scenarios {
  past = history_of([
    ("leather handbag", "4202.21", 14, 7),
    ("canvas handbag", "4202.22", 12, 7),
    ("cotton T-shirt", "6109.10", 16, 31),
    ("wool sweater", "6110.11", 18, 0),
    ("wool sweater", "6102.10", 0, 5),
  ])
  with_history(past, () => {
    expect tariff("suggest --accuracy 90 'wool sweater' 'cotton T-shirt'").stdout == """
      wool sweater
        Suggestion    61    99.9%  Knitted clothing
        Tipped by     61    99.9%  sweater, wool
        Alternatives  6110  99.9%
        Stops there, as 6110 was right in only 0 of its 5 tests.

      cotton T-shirt
        Suggestion  6109.10  99.9%  T-shirts of cotton
        Tipped by   61       99.9%  cotton, tshirt
                    6109     99.9%  cotton, tshirt
                    6109.10  99.9%  (the only branch used)
        Stops there, as the current list goes no deeper.


      """
    expect tariff("report --accuracy 90").stdout == """
      Shipments:
      60  trained on, from before 2026-09-01
      50  tested with, from that date on

      Digits  Tried  Threshold  Passed   Right  Coverage
           2     50   90.0000%      50  100.0%    100.0%
           4     45   90.0000%      45  100.0%     90.0%
           6     45   90.0000%      45  100.0%     90.0%

      Suggestions can go as deep as 6 digits.
      A depth needs 20 tests to pass, with 90% right.
      Withheld: 6110 was right in only 0 of its 5 tests.

      """
  })
}

test "2 right of 5 withholds a branch, but 3 of 6 or 0 of 4 doesn't" with scenarios {
  past = history_of([
    ("leather handbag", "4202.21", 14, 3),
    ("leather handbag", "4202.22", 0, 3),
    ("canvas handbag", "4202.22", 12, 0),
    ("canvas handbag", "4202.21", 0, 4),
    ("cotton T-shirt", "6109.10", 16, 31),
    ("wool sweater", "6110.11", 18, 2),
    ("wool sweater", "6102.10", 0, 3),
  ])
  with_history(past, () => {
    expect tariff("report --accuracy 80").stdout == """
      Shipments:
      60  trained on, from before 2026-09-01
      46  tested with, from that date on

      Digits  Tried  Threshold  Passed   Right  Coverage
           2     46   80.0000%      46  100.0%    100.0%
           4     41   80.0000%      41  100.0%     89.1%
           6     41   99.9666%      31  100.0%     67.3%

      Suggestions can go as deep as 6 digits.
      A depth needs 20 tests to pass, with 80% right.
      Withheld: 6110 was right in only 2 of its 5 tests.

      """
  })
}

test "withheld branches are reported in tariff order, whatever their depths" with scenarios {
  past = history_of([
    ("boots", "6403.99", 9, 1),
    ("boots", "6110.11", 0, 6),
    ("wool sweater", "6110.11", 18, 0),
    ("wool sweater", "6109.10", 0, 5),
    ("canvas handbag", "4202.22", 12, 0),
    ("canvas handbag", "4202.21", 0, 8),
    ("leather handbag", "4202.21", 14, 0),
    ("cotton T-shirt", "6109.10", 16, 30),
  ])
  with_history(past, () => {
    expect tariff("report").stdout.lines().last_items(4) == [
      "A depth needs 20 tests to pass, with 95% right.",
      "Withheld: 4202.22 was right in only 0 of its 8 tests.",
      "Withheld: 6110 was right in only 0 of its 5 tests.",
      "Withheld: 64 was right in only 1 of its 7 tests.",
    ]
    printed = csv.rows(tariff("suggest --csv boots 'Acme boots' 'canvas handbag'").stdout, ',')
    expect printed[1..].map(row => "{row[1]}|{row[6]}") == [
      "|64 was right in only 1 of its 7 tests",
      "|only one word, boots, points to 64, and an unknown word may name the goods",
      "4202|4202.22 was right in only 0 of its 8 tests",
    ]
  })
}

test "a depth whose only tested branch is withheld has no row, but still names it" with scenarios {
  past = history_of([
    ("cotton T-shirt", "6109.10", 40, 0),
    ("wool sweater", "6110.11", 40, 0),
    ("wool sweater", "6109.10", 0, 20),
  ])
  with_history(past, () => {
    expect tariff("report").stdout == """
      Shipments:
      80  trained on, from before 2026-09-01
      20  tested with, from that date on

      Digits  Tried  Threshold  Passed   Right  Coverage
           2     20   95.0000%      20  100.0%    100.0%

      Suggestions can go as deep as 2 digits.
      A depth needs 20 tests to pass, with 95% right.
      Withheld: 6110 was right in only 0 of its 20 tests.

      """
    printed = csv.rows(tariff("suggest --csv sweater T-shirt").stdout, ',')
    expect printed[1..].map(row => "{row[1]}|{row[6]}") == [
      "61|6110 was right in only 0 of its 20 tests",
      "61|testing hasn't shown that 4 digits can be trusted",
    ]
  })
}
