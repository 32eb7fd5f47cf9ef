// How a word that training never had stops a suggestion.
import server/scenarios
import ../main { tariff, with_history }
import ./fixtures { bags_and_clothes, bags_and_socks, black_and_red, clothes, history_of }

test "a familiar material doesn't classify unfamiliar goods" with scenarios {
  with_history(history_of(bags_and_clothes), () => {
    expect tariff("suggest 'leather shoes' 'wool coat'").stdout == """
      leather shoes
        No suggestion, as only one word, leather, points to 42, and an unknown word may name the goods.
        Alternatives  42  98.7%  Leather and travel goods
                      61   1.2%  Knitted clothing
        Unknown words: shoes

      wool coat
        No suggestion, as only one word, wool, points to 61, and an unknown word may name the goods.
        Alternatives  61  98.7%  Knitted clothing
                      42   1.2%  Leather and travel goods
        Unknown words: coat


      """
  })
}

test "neither a neutral word nor a repeat is a second tipping word" with scenarios {
  with_history(history_of(bags_and_clothes), () => {
    expect tariff("suggest 'black leather shoes' 'leather LEATHER shoes'").stdout == """
      black leather shoes
        No suggestion, as only one word, leather, points to 42, and an unknown word may name the goods.
        Alternatives  42  98.7%  Leather and travel goods
                      61   1.2%  Knitted clothing
        Unknown words: shoes

      leather LEATHER shoes
        No suggestion, as only one word, leather, points to 42, and an unknown word may name the goods.
        Alternatives  42  98.7%  Leather and travel goods
                      61   1.2%  Knitted clothing
        Unknown words: shoes


      """
  })
}

test "beside a new brand, the chapter needs two tipping words and deeper steps don't"
    with scenarios {
  with_history(history_of(bags_and_clothes), () => {
    expect tariff("suggest 'Acme leather handbag' 'Acme handbag'").stdout == """
      Acme leather handbag
        Suggestion    4202.21  98.7%  Handbags of leather
        Tipped by     42       99.9%  handbag, leather
                      4202     99.9%  (the only branch used)
                      4202.21  98.7%  leather
        Alternatives  4202.22   1.2%  Handbags of textile
        Stops there, as the current list goes no deeper.
        Unknown words: acme

      Acme handbag
        No suggestion, as only one word, handbag, points to 42, and an unknown word may name the goods.
        Alternatives  42  99.3%  Leather and travel goods
                      61   0.6%  Knitted clothing
        Unknown words: acme


      """
  })
}

test "one tipping word is enough alone, or beside a part number" with scenarios {
  with_history(history_of(bags_and_clothes), () => {
    expect tariff("suggest 'sweater XK200' sweater").stdout == """
      sweater XK200
        Suggestion    6110.11  97.5%  Sweaters of wool
        Tipped by     61       98.7%  sweater
                      6110     97.5%  sweater
                      6110.11  97.5%  (the only branch used)
        Alternatives  42        1.2%  Leather and travel goods
                      6109      1.2%  T-shirts
        Stops there, as the current list goes no deeper.
        Unknown words: xk200

      sweater
        Suggestion    6110.11  97.5%  Sweaters of wool
        Tipped by     61       98.7%  sweater
                      6110     97.5%  sweater
                      6110.11  97.5%  (the only branch used)
        Alternatives  42        1.2%  Leather and travel goods
                      6109      1.2%  T-shirts
        Stops there, as the current list goes no deeper.


      """
  })
}

test "no tipping word, or mostly unknown words, is the reason where it applies" with scenarios {
  with_history(history_of(bags_and_clothes), () => {
    expect tariff("suggest 'black shoes' 'cotton bed sheet'").stdout == """
      black shoes
        No suggestion, as no word sets the likeliest branch apart from the next.
        Alternatives  42  50.0%  Leather and travel goods
                      61  50.0%  Knitted clothing
        Unknown words: shoes

      cotton bed sheet
        No suggestion, as most of its words weren't seen in training.
        Alternatives  61  98.7%  Knitted clothing
                      42   1.2%  Leather and travel goods
        Unknown words: bed, sheet


      """
  })
}

test "if training has one chapter, an unknown word calls for two known ones" with scenarios {
  past = history_of(black_and_red(clothes, 8, 5))
  with_history(past, () => {
    expect tariff("suggest 'wool coat' 'Acme wool sweater'").stdout == """
      wool coat
        No suggestion, as only one word, wool, points to 61, and an unknown word may name the goods.
        Alternatives  61  100.0%  Knitted clothing
        Unknown words: coat

      Acme wool sweater
        Suggestion  6110.11   99.9%  Sweaters of wool
        Tipped by   61       100.0%  (the only branch used)
                    6110      99.9%  sweater, wool
                    6110.11   99.9%  (the only branch used)
        Stops there, as the current list goes no deeper.
        Unknown words: acme


      """
  })
}

test "a test shipment whose chapter would rest on one word isn't tried" with scenarios {
  past = history_of(bags_and_clothes)
    + "2026-09-01,leather shoes,6403.99\n2026-09-01,Acme leather handbag,4202.21\n"
  with_history(past, () => {
    expect tariff("report").stdout == """
      Shipments:
      64  trained on, from before 2026-09-01
      26  tested with, from that date on

      Digits  Tried  Threshold  Passed   Right  Coverage
           2     25   95.0000%      25  100.0%     96.1%
           4     25   95.0000%      25  100.0%     96.1%
           6     25   95.0000%      25  100.0%     96.1%

      Suggestions can go as deep as 6 digits.
      A depth needs 20 tests to pass, with 95% right.

      """
  })
}

test "an unknown word stops the step to the only branch used, if the list has others"
    with scenarios {
  with_history(history_of(bags_and_socks), () => {
    asked = "'silk ankle socks' 'zip silk ankle socks' 'ankle socks XK200' 'Acme wool sweater'"
    expect tariff("suggest {asked}").stdout == """
      silk ankle socks
        Suggestion    6115     99.9%  Socks and hosiery
        Tipped by     61       99.9%  ankle, socks
                      6115     99.9%  ankle, socks
        Alternatives  6115.95  99.9%  Socks of cotton
        Stops there, as only 6115.95 has been used here, and never with: silk.
        Unknown words: silk

      zip silk ankle socks
        Suggestion    6115     99.9%  Socks and hosiery
        Tipped by     61       99.9%  ankle, socks, zip
                      6115     99.9%  ankle, socks
        Alternatives  6115.95  99.9%  Socks of cotton
        Stops there, as only 6115.95 has been used here, and never with: silk, zip.
        Unknown words: silk

      ankle socks XK200
        Suggestion  6115.95  99.9%  Socks of cotton
        Tipped by   61       99.9%  ankle, socks
                    6115     99.9%  ankle, socks
                    6115.95  99.9%  (the only branch used)
        Stops there, as the current list goes no deeper.
        Unknown words: xk200

      Acme wool sweater
        Suggestion  6110.11  99.9%  Sweaters of wool
        Tipped by   61       99.9%  sweater, wool
                    6110     99.9%  sweater, wool
                    6110.11  99.9%  (the only branch used)
        Stops there, as the current list goes no deeper.
        Unknown words: acme


      """
  })
}
