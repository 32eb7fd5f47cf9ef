// How marks, hyphens, measurements and capitals are read.
import server/scenarios
import ../main { tariff, with_files, with_history }
import ./fixtures {
  bags_and_clothes, bags_and_socks, history_of, sample_history, sample_list, shirts_phones_and_toys,
}

test "a trained description isn't tested for being typed with other marks" with scenarios {
  retyped = each("men's wool sweater™", "men´s wool sweater")
  past = history_of(bags_and_clothes)
    + "2026-01-05,men's wool sweater,6110.11\n2026-09-01,{retyped},6110.11\n"
  with_history(past, () => {
    expect tariff("report").stdout.lines()[1..4] == [
      "65  trained on, from before 2026-09-01",
      "24  tested with, from that date on",
      " 1  left out as repeats of a description and its code",
    ]
  })
}

test "a hyphenated part number stops nothing, and non-leather isn't leather" with scenarios {
  with_history(history_of(bags_and_socks), () => {
    asked = """
      sweater TS-100-BLK-XL
      leather shoes-42
      sweater XK 200
      non-leather handbag
      non-woven handbag
      """
    expect tariff("suggest", input: asked).stdout == """
      sweater TS-100-BLK-XL
        Suggestion    6110.11  97.8%  Sweaters of wool
        Tipped by     61       98.9%  sweater
                      6110     97.8%  sweater
                      6110.11  97.8%  (the only branch used)
        Alternatives  42        1.0%  Leather and travel goods
                      6115      1.0%  Socks and hosiery
        Stops there, as the current list goes no deeper.
        Unknown words: ts100blkxl

      leather shoes-42
        No suggestion, as only one word, leather, points to 42, and an unknown word may name the goods.
        Alternatives  42  98.6%  Leather and travel goods
                      61   1.3%  Knitted clothing
        Unknown words: shoes

      sweater XK 200
        No suggestion, as only one word, sweater, points to 61, and an unknown word may name the goods.
        Alternatives  61  98.9%  Knitted clothing
                      42   1.0%  Leather and travel goods
        Unknown words: xk

      non-leather handbag
        No suggestion, as only one word, handbag, points to 42, and an unknown word may name the goods.
        Alternatives  42  99.3%  Leather and travel goods
                      61   0.6%  Knitted clothing
        Unknown words: nonleather

      non-woven handbag
        Suggestion    4202.22  97.6%  Handbags of textile
        Tipped by     42       99.9%  handbag, nonwoven
                      4202     99.9%  (the only branch used)
                      4202.22  97.6%  nonwoven
        Alternatives  4202.21   2.3%  Handbags of leather
        Stops there, as the current list goes no deeper.


      """
  })
}

const motor_codes = """
  8501.51,AC motors up to 750 W
  8501.52,AC motors from 750 W to 75 kW
  """

test "a measurement isn't taken for its last digits" with scenarios {
  past = sample_history + """
    2025-03-01,red AC motor 55kW,8501.52
    2025-03-01,red AC motor 250W,8501.51
    2025-03-01,green AC motor 55kW,8501.52
    2025-03-01,green AC motor 250W,8501.51
    2025-03-01,navy AC motor 55kW,8501.52
    2025-03-01,navy AC motor 250W,8501.51
    2025-03-01,black AC motor 55kW,8501.52
    2025-03-01,black AC motor 250W,8501.51
    2025-03-01,white AC motor 55kW,8501.52
    2025-03-01,white AC motor 250W,8501.51
    2025-03-01,grey motor 250W,8501.51
    """
  asked = "'AC motor 0.55kW' 'AC motor .55kW XK-1.5' 'AC motor 1,250W 0.55' 'AC motor,55kW.'"
  with_files(past, sample_list + motor_codes, () => {
    expect tariff("suggest {asked}").stdout == """
      AC motor 0.55kW
        Suggestion    8501     99.8%
        Tipped by     85       99.8%  motor, ac
                      8501     99.8%  motor, ac
        Alternatives  8501.51  50.0%  AC motors up to 750 W
                      8501.52  49.7%  AC motors from 750 W to 75 kW
        Stops there, as no word sets the likeliest branch apart from the next.
        Unknown words: 0.55kw

      AC motor .55kW XK-1.5
        Suggestion    8501     99.8%
        Tipped by     85       99.8%  motor, ac
                      8501     99.8%  motor, ac
        Alternatives  8501.51  50.0%  AC motors up to 750 W
                      8501.52  49.7%  AC motors from 750 W to 75 kW
        Stops there, as no word sets the likeliest branch apart from the next.
        Unknown words: .55kw, xk1.5

      AC motor 1,250W 0.55
        Suggestion    8501     99.8%
        Tipped by     85       99.8%  motor, ac
                      8501     99.8%  motor, ac
        Alternatives  8501.51  50.0%  AC motors up to 750 W
                      8501.52  49.7%  AC motors from 750 W to 75 kW
        Stops there, as no word sets the likeliest branch apart from the next.
        Unknown words: 1,250w

      AC motor,55kW.
        Suggestion    8501.52  96.8%  AC motors from 750 W to 75 kW
        Tipped by     85       99.9%  motor, ac, 55kw
                      8501     99.9%  motor, ac, 55kw
                      8501.52  96.8%  55kw
        Alternatives  8501.51   3.1%  AC motors up to 750 W
        Stops there, as the current list goes no deeper.


      """
  })
}

test "one measurement doesn't overrule another that ends in the same digits" with scenarios {
  past = sample_history + """
    2026-09-01,motor 0.55kW,8501.51
    2026-10-01,motor 55kW,8501.52
    2026-09-02,"motor 1,500W",8501.52
    2026-10-02,motor 500W,8501.51
    2026-09-03,motor 1/2HP,8501.51
    2026-10-03,motor 2HP,8501.52
    """
  asked = "'motor 0.55kW' 'motor 1,500W' 'motor ½HP' 'motor 55kW'"
  with_files(past, sample_list + motor_codes, () => {
    expect tariff("suggest --precedents 1 {asked}").stdout == """
      motor 0.55kW
        No suggestion, as none of its words was seen in training.
        Unknown words: 0.55kw, motor
        Precedent: 8501.51, 2026-09-01, "motor 0.55kW" (same)

      motor 1,500W
        No suggestion, as none of its words was seen in training.
        Unknown words: 1,500w, motor
        Precedent: 8501.52, 2026-09-02, "motor 1,500W" (same)

      motor ½HP
        No suggestion, as none of its words was seen in training.
        Unknown words: 1/2hp, motor
        Precedent: 8501.51, 2026-09-03, "motor 1/2HP" (same)

      motor 55kW
        No suggestion, as none of its words was seen in training.
        Unknown words: 55kw, motor
        Precedent: 8501.52, 2026-10-01, "motor 55kW" (same)


      """
  })
}

test "Turkish capitals don't make a different description" with scenarios {
  past = sample_history + """
    2026-09-01,pamuklu tişört,6109.10
    2026-09-02,kırmızı çorap,6115.95
    """
  with_files(past, sample_list, () => {
    expect tariff("suggest --precedents 3 'PAMUKLU TİŞÖRT' 'KIRMIZI ÇORAP'").stdout == """
      PAMUKLU TİŞÖRT
        No suggestion, as none of its words was seen in training.
        Unknown words: pamuklu, tişört
        Precedent: 6109.10, 2026-09-01, "pamuklu tişört" (same)

      KIRMIZI ÇORAP
        No suggestion, as none of its words was seen in training.
        Unknown words: kirmizi, çorap
        Precedent: 6115.95, 2026-09-02, "kırmızı çorap" (same)


      """
  })
}

test "the rules for hyphens, measurements and marks hold side by side" with scenarios {
  asked = """
    shoes--XK-200--navy
    XK-200-navy V-neck-42
    bag-non-woven canon-lens non- slip
    1½HP 1-1/2HP 0,55kW 1..5kW M8/M10 1.5-2.5
    kid´s Größe™ İpek
    """
  with_history(history_of(shirts_phones_and_toys), () => {
    expect tariff("suggest", input: asked).stdout == """
      shoes--XK-200--navy
        No suggestion, as none of its words was seen in training.
        Unknown words: navy, shoes, xk200

      XK-200-navy V-neck-42
        No suggestion, as none of its words was seen in training.
        Unknown words: navy, vneck, xk

      bag-non-woven canon-lens non- slip
        No suggestion, as none of its words was seen in training.
        Unknown words: bag, canon, lens, non, nonwoven, slip

      1½HP 1-1/2HP 0,55kW 1..5kW M8/M10 1.5-2.5
        No suggestion, as none of its words was seen in training.
        Unknown words: 0,55kw, 11/2hp, 5kw, m10, m8

      kid´s Größe™ İpek
        No suggestion, as none of its words was seen in training.
        Unknown words: grösse, ipek, kids


      """
  })
}
