// What `report` prints.
import csv
import server/scenarios { write_file }
import ../main { tariff, with_history, with_mixed_goods }
import ./fixtures {
  bags, bags_and_clothes, black_and_red, clothes, history_of, mixed_goods, shirts_phones_and_toys,
}

test "the report accounts for every shipment, and shows each depth" with scenarios {
  with_mixed_goods(() => {
    write_file(
      "h",
      history_of(mixed_goods) + """
        2026-09-02,Steel bolt P1,7318.15
        2026-01-01,hex fastener,7318.15
        2026-09-02,hex fastener,7318.16
        2026-09-02,1234,7318.16
        """,
    )
    expect tariff("report").stdout == """
      Shipments:
      75  trained on, from before 2026-09-01
      26  tested with, from that date on
       1  left out as repeats of a description and its code
       1  left out as the description is tested with another code
       1  left out as they have no words

      Digits  Tried  Threshold  Passed   Right  Coverage
           2     24   95.0000%      24  100.0%     92.3%
           4     24   95.0000%      24  100.0%     92.3%
           6     24   95.0000%      24  100.0%     92.3%

      Suggestions can go as deep as 6 digits.
      A depth needs 20 tests to pass, with 95% right.

      """
  })
}

test "the options change the policy" with scenarios {
  with_mixed_goods(() => {
    expect tariff("report --accuracy 99").stdout.ends_with("""
           2     24       none

      Nothing can be suggested yet.
      A depth needs 100 tests to pass, with 99% right.

      """)
    expect tariff("report --min-examples 100 --test-from 2026-02-01").stdout == """
      Shipments:
      75  trained on, from before 2026-02-01
      25  tested with, from that date on

      Nothing can be suggested yet.
      A depth needs 20 tests to pass, with 95% right.

      """
  })
}

test "the report counts the tests that were wrong, and those that fell short" with scenarios {
  past = history_of(
    bags_and_clothes + [
      ("cotton T-shirt", "6403.99", 0, 1),
      ("handbag", "6403.99", 0, 3),
      ("wool sweater", "6110", 0, 2),
    ]
  )
  with_history(past, () => {
    expect tariff("report").stdout == """
      Shipments:
      64  trained on, from before 2026-09-01
      30  tested with, from that date on

      Digits  Tried  Threshold  Passed  Right  Coverage
           2     30   99.9847%      27  96.2%     90.0%
           4     27   95.0000%      27  96.2%     90.0%
           6     25   95.0000%      25  96.0%     83.3%

      Suggestions can go as deep as 6 digits.
      A depth needs 20 tests to pass, with 95% right.

      """
  })
}

test "a depth that the later shipments contradict is neither reported nor suggested"
    with scenarios {
  past = history_of(bags_and_clothes + [("cotton T-shirt", "6109.90", 0, 2)])
  with_history(past, () => {
    expect tariff("report").stdout.contains("Suggestions can go as deep as 4 digits.")
    row = csv.rows(tariff("suggest --csv 'cotton T-shirt'").stdout, ',')[1]
    expect row[1] == "6109" and row[6] == "testing hasn't shown that 6 digits can be trusted"
  })
}

test "one early shipment doesn't push a bulk import into the tests" with scenarios {
  past = history_of(black_and_red(bags + clothes, 12, 3)) + "2025-12-01,wool sweater,6110.11\n"
  with_history(past, () => {
    expect tariff("report").stdout.lines()[1..3]
      == ["97  trained on, from before 2026-09-01", "24  tested with, from that date on"]
  })
}

test "a report with no threshold still accounts for every shipment" with scenarios {
  past = history_of(shirts_phones_and_toys) + """
    2026-09-02,Cotton T-shirt P1,6109.10
    2026-02-01,canvas tote,4202.21
    2026-09-02,canvas tote,4202.22
    2026-09-03,1234,6109.10
    """
  with_history(past, () => {
    expect tariff("report --accuracy 99").stdout == """
      Shipments:
      67  trained on, from before 2026-09-01
      29  tested with, from that date on
       1  left out as repeats of a description and its code
       1  left out as the description is tested with another code
       1  left out as they have no words

      Digits  Tried  Threshold  Passed  Right  Coverage
           2     28       none

      Nothing can be suggested yet.
      A depth needs 100 tests to pass, with 99% right.

      """
  })
}
