// How a word that belongs to another heading stops a suggestion.
import server/scenarios
import ../main { tariff, with_files }
import ./fixtures { code_list, history_of, sample_history, sample_list }

test "a word from another heading stops a suggestion at its own" with scenarios {
  asked = "'organic wool T-shirt' 'organic wool cashmere jersey T-shirt'"
    + " 'organic cotton T-shirt' 'wool ankle socks'"
  with_files(sample_history, sample_list, () => {
    expect tariff("suggest {asked}").stdout == """
      organic wool T-shirt
        Suggestion    6109     99.2%  T-shirts and vests
        Tipped by     61       99.9%  tshirt, wool, organic
                      6109     99.2%  tshirt, organic
        Alternatives  6109.10  97.9%  T-shirts of cotton
                      6109.90   1.3%  T-shirts of other materials
                      6110      0.6%  Sweaters and pullovers
        Stops there, as 6109 has never been used with: wool.

      organic wool cashmere jersey T-shirt
        Suggestion    6109     99.7%  T-shirts and vests
        Tipped by     61       99.9%  tshirt, wool, organic
                      6109     99.7%  tshirt, organic, jersey
        Alternatives  6109.10  99.7%  T-shirts of cotton
                      6110      0.2%  Sweaters and pullovers
        Stops there, as 6109 has never been used with: cashmere, wool.

      organic cotton T-shirt
        Suggestion  6109.10  99.9%  T-shirts of cotton
        Tipped by   61       99.9%  cotton, tshirt, organic
                    6109     99.9%  tshirt, organic
                    6109.10  99.9%  cotton, organic
        Stops there, as the current list goes no deeper.

      wool ankle socks
        Suggestion    6115     99.8%  Socks and hosiery
        Tipped by     61       99.9%  socks, wool, ankle
                      6115     99.8%  socks, ankle
        Alternatives  6115.95  99.8%  Socks of cotton
                      6110      0.1%  Sweaters and pullovers
        Stops there, as only 6115.95 has been used here, and never with: wool.


      """
  })
}

test "a foreign word has no digit, and over half of its uses in one heading" with scenarios {
  past = sample_history + """
    2025-03-01,wool socks,6115.94
    2025-03-01,Nordia wool sweater,6110.11
    2025-03-01,Nordia leather handbag LH-7,4202.21
    2025-03-01,Umi wool sweater,6110.11
    2025-03-01,Umi wool cardigan,6110.11
    2025-03-01,Umi leather handbag,4202.21
    """
  asked = "'nylon ankle socks' 'Nordia cotton T-shirt' 'Umi cotton T-shirt' 'cotton T-shirt LH-7'"
  with_files(past, sample_list, () => {
    expect tariff("suggest {asked}").stdout == """
      nylon ankle socks
        Suggestion    6115     99.8%  Socks and hosiery
        Tipped by     61       99.8%  socks, ankle
                      6115     99.8%  socks, ankle
        Alternatives  6115.95  98.6%  Socks of cotton
        Stops there, as 6115 has never been used with: nylon.

      Nordia cotton T-shirt
        Suggestion    6109.10  97.2%  T-shirts of cotton
        Tipped by     61       99.9%  cotton, tshirt
                      6109     97.6%  tshirt
                      6109.10  97.2%  cotton
        Alternatives  6110      1.2%  Sweaters and pullovers
                      6115      1.0%  Socks and hosiery
                      6109.90   0.4%  T-shirts of other materials
        Stops there, as the current list goes no deeper.

      Umi cotton T-shirt
        Suggestion    6109     96.4%  T-shirts and vests
        Tipped by     61       99.9%  cotton, tshirt
                      6109     96.4%  tshirt
        Alternatives  6109.10  96.0%  T-shirts of cotton
                      6110      2.2%  Sweaters and pullovers
                      6115      1.3%  Socks and hosiery
        Stops there, as 6109 has never been used with: umi.

      cotton T-shirt LH-7
        Suggestion    6109.10  98.7%  T-shirts of cotton
        Tipped by     61       99.9%  cotton, tshirt
                      6109     99.2%  tshirt
                      6109.10  98.7%  cotton
        Alternatives  6115      0.5%  Socks and hosiery
                      6109.90   0.4%  T-shirts of other materials
                      6110      0.1%  Sweaters and pullovers
        Stops there, as the current list goes no deeper.


      """
  })
}

test "a test shipment with a foreign word isn't tried below its heading" with scenarios {
  past = sample_history + """
    2026-09-01,red organic wool T-shirt,6109.90
    2026-09-01,green organic wool T-shirt,6109.90
    2026-09-01,navy organic wool T-shirt,6109.90
    """
  with_files(past, sample_list, () => {
    expect tariff("report --test-from 2026-06-01").stdout == """
      Shipments:
      373  trained on, from before 2026-06-01
      128  tested with, from that date on
       40  left out as repeats of a description and its code

      Digits  Tried  Threshold  Passed   Right  Coverage
           2    128   95.0000%     128  100.0%    100.0%
           4    128   94.1782%     128  100.0%    100.0%
           6    119   84.6025%     114  100.0%     89.0%

      Suggestions can go as deep as 6 digits.
      A depth needs 20 tests to pass, with 95% right.

      """
  })
}

test "a foreign word is the reason ahead of a withheld branch or a missing threshold"
    with scenarios {
  past = history_of([
    ("cotton T-shirt", "6109.10", 23, 40),
    ("viscose T-shirt", "6109.90", 11, 0),
    ("viscose T-shirt", "6109.10", 0, 6),
    ("leather handbag", "4202.21", 17, 8),
    ("heavy wool sweater", "6110.11.10", 13, 0),
    ("fine wool sweater", "6110.11.90", 8, 0),
    ("leather trim heavy wool sweater", "6110.11.10", 1, 0),
    ("suede handbag", "4202.21", 2, 0),
  ])
  list = code_list + "6110.11.10,Heavy wool sweaters\n6110.11.90,Other wool sweaters\n"
  asked = "'viscose T-shirt' 'suede viscose T-shirt'"
    + " 'leather heavy wool sweater' 'suede heavy wool sweater'"
  with_files(past, list, () => {
    expect tariff("suggest --test-from 2026-09-01 {asked}").stdout == """
      viscose T-shirt
        Suggestion    6109     99.9%  T-shirts
        Tipped by     61       99.9%  tshirt, viscose
                      6109     99.9%  tshirt, viscose
        Alternatives  6109.90  98.1%  Other T-shirts
                      6109.10   1.8%  T-shirts of cotton
        Stops there, as 6109.90 was right in only 0 of its 6 tests.

      suede viscose T-shirt
        Suggestion    6109     99.2%  T-shirts
        Tipped by     61       99.2%  tshirt, viscose
                      6109     99.2%  tshirt, viscose
        Alternatives  6109.90  97.4%  Other T-shirts
                      6109.10   1.7%  T-shirts of cotton
                      42        0.7%  Leather and travel goods
        Stops there, as 6109 has never been used with: suede.

      leather heavy wool sweater
        Suggestion    6110.11     99.9%  Sweaters of wool
        Tipped by     61          99.9%  sweater, wool, heavy
                      6110        99.9%  sweater, wool, heavy
                      6110.11     99.9%  (the only branch used)
        Alternatives  6110.11.10  99.6%  Heavy wool sweaters
                      6110.11.90   0.3%  Other wool sweaters
        Stops there, as testing hasn't shown that 8 digits can be trusted.

      suede heavy wool sweater
        Suggestion    6110.11     99.9%  Sweaters of wool
        Tipped by     61          99.9%  sweater, wool, heavy
                      6110        99.9%  sweater, wool, heavy
                      6110.11     99.9%  (the only branch used)
        Alternatives  6110.11.10  98.6%  Heavy wool sweaters
                      6110.11.90   1.3%  Other wool sweaters
        Stops there, as 6110 has never been used with: suede.


      """
  })
}
