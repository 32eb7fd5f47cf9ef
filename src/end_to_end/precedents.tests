// Which precedents are shown, in what order, and with what codes and notes.
import csv
import server/scenarios
import ../main { tariff, with_files, with_history }
import ./fixtures {
  code_list, history_of, longer_codes, mixed_goods, sample_history, sample_list,
  shirts_phones_and_toys, shirts_then_towels,
}

test "goods that were never trained on have precedents" with scenarios {
  with_history(shirts_then_towels(), () => {
    asked = "'White bath towel, terry' 'terry bath towel XK-200' 'wool coat'"
    expect tariff("suggest --precedents 3 {asked}").stdout == """
      White bath towel, terry
        No suggestion, as none of its words was seen in training.
        Unknown words: bath, terry, towel, white
        Precedent: 6302.60, 2026-10-02, "white terry bath towel" (same)
        Precedent: 6302.60, 2026-11-03, "grey terry bath towel" (similar; lacks: white)

      terry bath towel XK-200
        No suggestion, as none of its words was seen in training.
        Unknown words: bath, terry, towel, xk200
        Precedent: 6302.60, 2026-11-03, "grey terry bath towel" (similar; lacks: xk200)
        Precedent: 6302.60, 2026-10-02, "white terry bath towel" (similar; lacks: xk200)
        Precedent: 6302.60, 2026-11-20, "terry hand towel" (similar; lacks: bath, xk200)

      wool coat
        No suggestion, as none of its words was seen in training.
        Unknown words: coat, wool
        No precedent.


      """
  })
}

test "a precedent is the first row of its description's last day" with scenarios {
  past = """
    date,description,code
    2026-01-05,canvas tote,4202.22
    2026-08-01," Tote, CANVAS ",4202.22
    2026-08-01,canvas tote,4202.22
    2026-04-01,canvas tote,4202.21
    2026-06-01,tea towel,6302.91
    2026-02-01,tea towel,6302.60
    2026-03-01,tea towel,6302.60
    2026-01-05,cotton vest,6109.10
    """
  with_history(past, () => {
    asked = "'canvas tote' 'tea towel'"
    expect tariff("suggest --precedents 3 {asked}").stdout == """
      canvas tote
        No suggestion, as none of its words was seen in training.
        Unknown words: canvas, tote
        Precedent: 4202.22, 2026-08-01, "Tote, CANVAS" (same; was 4202.21 on 2026-04-01)

      tea towel
        No suggestion, as none of its words was seen in training.
        Unknown words: tea, towel
        Precedent: 6302.91, 2026-06-01, "tea towel" (same; was 6302.60 on 2026-03-01)


      """
  })
}

test "rare words matter most to a precedent" with scenarios {
  past = """
    date,description,code
    2026-01-05,navy cotton vest,6109.10
    2026-01-06,navy viscose vest,6109.90
    2026-01-07,navy leather handbag,4202.21
    2026-01-08,navy canvas handbag,4202.22
    2026-01-09,suede clutch,4202.21
    2026-01-10,canvas tote XK-200,4202.22
    2026-06-01,terry towel,6302.60
    2026-06-02,cotton tea towel,6302.91
    2026-06-03,navy cotton vest,6109.10
    2026-06-04,12,6109.10
    """
  with_history(past, () => {
    asked = "'navy clutch' 'leather clutch' 'Acme suede clutch' 'Acme terry towel' XK-200 ZZ-9"
    expect tariff("suggest --precedents 3 {asked}").stdout == """
      navy clutch
        No suggestion, as the likeliest branch, 42, has only 4 examples.
        Precedent: 4202.21, 2026-01-09, "suede clutch" (similar; lacks: navy)

      leather clutch
        No suggestion, as the likeliest branch, 42, has only 4 examples.
        No precedent.

      Acme suede clutch
        No suggestion, as the likeliest branch, 42, has only 4 examples.
        Unknown words: acme
        Precedent: 4202.21, 2026-01-09, "suede clutch" (similar; lacks: acme)

      Acme terry towel
        No suggestion, as none of its words was seen in training.
        Unknown words: acme, terry, towel
        No precedent.

      XK-200
        No suggestion, as the likeliest branch, 42, has only 4 examples.
        Precedent: 4202.22, 2026-01-10, "canvas tote XK-200" (similar)

      ZZ-9
        No suggestion, as none of its words was seen in training.
        Unknown words: zz9
        No precedent.


      """
  })
}

test "the closest precedent comes first" with scenarios {
  past = """
    date,description,code
    2026-01-05,bath towel,6302.60
    2026-07-01,large white bath towel,6302.60
    2026-03-01,white bath towel,6302.91
    2026-03-01,grey bath towel,6302.60
    2026-04-01,navy bath towel,6302.60
    2026-08-01,large grey ribbed bath towel,6302.60
    2026-02-01,cotton vest,6109.10
    2026-02-01,white towel,6302.91
    """
  with_history(past, () => {
    asked = "'bath towel' 'white bath towel'"
    expect tariff("suggest --precedents 5 {asked}").stdout == """
      bath towel
        No suggestion, as testing hasn't shown that 2 digits can be trusted.
        Alternatives  63  99.3%
        Precedent: 6302.60, 2026-01-05, "bath towel" (same)
        Precedent: 6302.60, 2026-04-01, "navy bath towel" (similar)
        Precedent: 6302.91, 2026-03-01, "white bath towel" (similar)
        Precedent: 6302.60, 2026-03-01, "grey bath towel" (similar)
        Precedent: 6302.60, 2026-07-01, "large white bath towel" (similar)

      white bath towel
        No suggestion, as testing hasn't shown that 2 digits can be trusted.
        Alternatives  63  99.7%
        Precedent: 6302.91, 2026-03-01, "white bath towel" (same)
        Precedent: 6302.60, 2026-07-01, "large white bath towel" (similar)
        Precedent: 6302.91, 2026-02-01, "white towel" (similar; lacks: bath)


      """
  })
}

test "a precedent's code may be retired, disputed or short" with scenarios {
  past = """
    date,description,code
    2026-01-05,cotton vest,6109.10
    2026-01-05,suede clutch,4202.21
    2026-05-01,suede clutch,4202.29
    2026-02-01,waffle towel,6302.60
    2026-06-01,waffle towel,6302.91
    2026-06-01,Waffle Towel,6302.60
    2026-03-01,mesh top,6109
    """
  with_history(past, () => {
    asked = "'suede clutch' 'waffle towel' 'mesh top'"
    expect tariff("suggest --precedents 3 {asked}").stdout == """
      suede clutch
        No suggestion, as none of its words was seen in training.
        Unknown words: clutch, suede
        Precedent: retired code, 2026-05-01, "suede clutch" (same; was 4202.21 on 2026-01-05)

      waffle towel
        No suggestion, as none of its words was seen in training.
        Unknown words: towel, waffle
        Precedent: 6302.91, 2026-06-01, "waffle towel" (same; disputed)
        Precedent: 6302.60, 2026-06-01, "Waffle Towel" (same; disputed)

      mesh top
        No suggestion, as the likeliest branch, 61, has only 2 examples.
        Precedent: 6109, 2026-03-01, "mesh top" (same)


      """
  })
}

test "a precedent whose code goes on below the list is under the listed one" with scenarios {
  asked = "whisk ladle handset 'cotton T-shirt MX-5' sieve clutch"
  with_files(sample_history + longer_codes, sample_list + "4202.29.10,Handbags of beads", () => {
    expect tariff("suggest --precedents 2 {asked}").stdout == """
      whisk
        No suggestion, as none of its words was seen in training.
        Unknown words: whisk
        Precedent: under 7323.93, 2026-09-01, "whisk" (same)

      ladle
        No suggestion, as none of its words was seen in training.
        Unknown words: ladle
        Precedent: 7323.93, 2026-10-01, "ladle" (same; was under 3924.10 on 2026-09-01)

      handset
        No suggestion, as none of its words was seen in training.
        Unknown words: handset
        Precedent: retired code, 2026-09-01, "handset" (same)

      cotton T-shirt MX-5
        Suggestion    6109.10  98.8%  T-shirts of cotton
        Tipped by     61       99.9%  cotton, tshirt
                      6109     99.2%  tshirt
                      6109.10  98.8%  cotton
        Alternatives  6115      0.5%  Socks and hosiery
                      6109.90   0.3%  T-shirts of other materials
                      6110      0.1%  Sweaters and pullovers
        Stops there, as the current list goes no deeper.
        Unknown words: mx5
        Precedent: under 6109.90, 2026-09-01, "cotton T-shirt MX-5" (same; against the suggestion)

      sieve
        No suggestion, as none of its words was seen in training.
        Unknown words: sieve
        Precedent: under 7323.93, 2026-09-01, "sieve" (same; disputed)
        Precedent: under 7323.93, 2026-09-01, "sieve" (same; disputed)

      clutch
        Suggestion    4202     95.7%  Bags and cases
        Tipped by     42       95.7%  clutch
                      4202     95.7%  (the only branch used)
        Alternatives  4202.22  63.4%  Handbags of plastic sheeting or textile
                      4202.21  32.2%  Handbags of leather
                      61        1.1%  Knitted clothing
        Stops there, as no word sets the likeliest branch apart from the next.
        Precedent: retired code, 2026-09-01, "clutch" (same)
        Precedent: 4202.21, 2026-11-18, "navy clutch with zip" (similar)


      """
  })
}

test "a precedent is against the suggestion if neither code begins the other" with scenarios {
  with_history(shirts_then_towels(), () => {
    asked = "'cotton T-shirt MX-5' 'cotton T-shirt MX-6'"
    expect tariff("suggest --precedents 1 {asked}").stdout == """
      cotton T-shirt MX-5
        Suggestion    6109.10  99.2%  T-shirts of cotton
        Tipped by     61       99.9%  tshirt, cotton
                      6109     99.9%  (the only branch used)
                      6109.10  99.2%  cotton
        Alternatives  6109.90   0.7%  Other T-shirts
        Stops there, as the current list goes no deeper.
        Unknown words: mx5
        Precedent: 6109.90, 2026-12-01, "cotton T-shirt MX-5" (same; against the suggestion)

      cotton T-shirt MX-6
        Suggestion    6109.10  99.2%  T-shirts of cotton
        Tipped by     61       99.9%  tshirt, cotton
                      6109     99.9%  (the only branch used)
                      6109.10  99.2%  cotton
        Alternatives  6109.90   0.7%  Other T-shirts
        Stops there, as the current list goes no deeper.
        Unknown words: mx6
        Precedent: 6109, 2026-12-02, "cotton T-shirt MX-6" (same)


      """
  })
}

test "neither a deeper code nor a retired one is against the suggestion" with scenarios {
  past = history_of(mixed_goods) + "2026-01-01,T-shirt,6109.90\n2026-01-01,T-shirt,8517.12\n"
  with_history(past, () => {
    printed = tariff("suggest --precedents 2 'T-shirt'").stdout
    expect printed.starts_with("T-shirt\n  Suggestion    6109 ")
    expect printed.ends_with("""
        Precedent: 6109.90, 2026-01-01, "T-shirt" (same; disputed)
        Precedent: retired code, 2026-01-01, "T-shirt" (same; disputed)


      """)
  })
}

test "a precedent's notes are in order, and its control characters are replaced" with scenarios {
  past = shirts_then_towels()
    + "2026-12-03,\"cotton\nT-shirt\u{1b} MX-7\",6109.90\n2026-12-03,cotton T-shirt MX-7,6109\n"
  with_history(past, () => {
    printed = tariff("suggest --accuracy 80 --precedents 1 'Z9 cotton T-shirt MX-7 A1'").stdout
    expect printed.ends_with(
      "\n  Precedent: 6109.90, 2026-12-03, \"cotton\u{fffd}T-shirt\u{fffd} MX-7\""
        + " (similar; lacks: a1, z9; disputed; against the suggestion)\n\n"
    )
  })
}

test "a spreadsheet's export gives precedents with every kind of note" with scenarios {
  plain = history_of(shirts_phones_and_toys) + """
    2026-10-01,cotton T-shirt MX-7,4202.29
    2026-12-03,cotton T-shirt MX-7,6109.90
    2026-12-03,"T-shirt, cotton MX-7",6109
    """
  var exported = "\u{feff}Code;Entry;DATE;Description;Size, in cm\r\n;;;;\r\n"
  for at, row in csv.rows(plain, ',')[1..] {
    exported.add("{row[2].replace(".", " ")};{at + 1};{row[0]}; {row[1]} ;1,5\r\n")
  }

  with_files(exported, code_list.replace(",", "\t"), () => {
    expect tariff("suggest --accuracy 80 --precedents 2 'cotton T-shirt MX-7 Z9'").stdout == """
      cotton T-shirt MX-7 Z9
        Suggestion    6109.10  99.1%  T-shirts of cotton
        Tipped by     61       99.9%  tshirt, cotton
                      6109     99.9%  (the only branch used)
                      6109.10  99.1%  cotton
        Alternatives  6109.90   0.8%  Other T-shirts
        Stops there, as the current list goes no deeper.
        Unknown words: mx7, z9
        Precedent: 6109.90, 2026-12-03, "cotton T-shirt MX-7" (similar; lacks: z9; disputed; against the suggestion; was retired code on 2026-10-01)
        Precedent: 6109, 2026-12-03, "T-shirt, cotton MX-7" (similar; lacks: z9; disputed; was retired code on 2026-10-01)


      """
  })
}
