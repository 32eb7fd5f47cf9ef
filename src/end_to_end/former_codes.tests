// The `was` note on a precedent whose code has changed.
import csv
import server/scenarios
import ../main { tariff, with_history }
import ./fixtures { shirts_then_towels }

test "a precedent says what its code was, but only if that has changed" with scenarios {
  past = """
    date,description,code
    2026-01-05,cotton vest,6109.10
    2026-01-06,leather handbag,4202.21
    2026-06-01,tea towel,6302.91
    2026-03-01,"Towel, TEA",630260
    2026-02-01,tea towel,6302.60
    2026-05-01,tea towel,6302.91
    2026-07-01,cotton vest,6109.10
    """
  with_history(past, () => {
    expect tariff("suggest --precedents 2 'tea towel' 'cotton vest'").stdout == """
      tea towel
        No suggestion, as none of its words was seen in training.
        Unknown words: tea, towel
        Precedent: 6302.91, 2026-06-01, "tea towel" (same; was 6302.60 on 2026-03-01)

      cotton vest
        No suggestion, as the likeliest branch, 61, has only 1 example.
        Precedent: 6109.10, 2026-07-01, "cotton vest" (same)


      """
  })
}

test "the latest former code is noted, even if the code then changed back" with scenarios {
  past = """
    date,description,code
    2026-01-05,cotton vest,6109.10
    2026-01-06,leather handbag,4202.21
    2026-04-01,mesh top,6109.10
    2026-02-01,mesh top,6109
    2026-08-01,mesh top,6109.90
    2026-02-02,canvas tote,4202.22
    2026-03-02,canvas tote,4202.21
    2026-05-02,canvas tote,4202.22
    2026-07-02,canvas tote,4202.22
    """
  with_history(past, () => {
    expect tariff("suggest --precedents 1 'mesh top' 'canvas tote'").stdout == """
      mesh top
        No suggestion, as none of its words was seen in training.
        Unknown words: mesh, top
        Precedent: 6109.90, 2026-08-01, "mesh top" (same; was 6109.10 on 2026-04-01)

      canvas tote
        No suggestion, as the likeliest branch, 42, has only 3 examples.
        Precedent: 4202.22, 2026-07-02, "canvas tote" (same; was 4202.21 on 2026-03-02)


      """
  })
}

test "of several former codes on one day, the file's first is noted" with scenarios {
  past = """
    date,description,code
    2026-01-05,cotton vest,6109.10
    2026-01-06,leather handbag,4202.21
    2026-03-01,waffle towel,6302.91
    2026-03-01,waffle towel,6302
    2026-06-01,waffle towel,6302.60
    2026-03-02,mesh top,6109
    2026-03-02,mesh top,6109.10
    2026-06-02,mesh top,6109.90
    """
  with_history(past, () => {
    expect tariff("suggest --precedents 1 'waffle towel' 'mesh top'").stdout == """
      waffle towel
        No suggestion, as none of its words was seen in training.
        Unknown words: towel, waffle
        Precedent: 6302.60, 2026-06-01, "waffle towel" (same; was 6302.91 on 2026-03-01)

      mesh top
        No suggestion, as none of its words was seen in training.
        Unknown words: mesh, top
        Precedent: 6109.90, 2026-06-02, "mesh top" (same; was 6109 on 2026-03-02)


      """
  })
}

test "disputed precedents share a note, which names none of their codes" with scenarios {
  past = """
    date,description,code
    2026-01-05,cotton vest,6109.10
    2026-01-06,leather handbag,4202.21
    2026-02-01,waffle towel,6302
    2026-04-01,waffle towel,6302.60
    2026-06-01,waffle towel,6302.91
    2026-06-01,waffle towel,6302.60
    2026-03-01,mesh top,6109.10
    2026-07-01,mesh top,6109.90
    2026-07-01,mesh top,6109.10
    """
  with_history(past, () => {
    expect tariff("suggest --precedents 3 'waffle towel' 'mesh top'").stdout == """
      waffle towel
        No suggestion, as none of its words was seen in training.
        Unknown words: towel, waffle
        Precedent: 6302.91, 2026-06-01, "waffle towel" (same; disputed; was 6302 on 2026-02-01)
        Precedent: 6302.60, 2026-06-01, "waffle towel" (same; disputed; was 6302 on 2026-02-01)

      mesh top
        No suggestion, as none of its words was seen in training.
        Unknown words: mesh, top
        Precedent: 6109.90, 2026-07-01, "mesh top" (same; disputed)
        Precedent: 6109.10, 2026-07-01, "mesh top" (same; disputed)


      """
  })
}

test "a similar precedent is noted with its own former code" with scenarios {
  past = """
    date,description,code
    2026-01-05,cotton vest,6109.10
    2026-01-06,leather handbag,4202.21
    2026-02-01,bath towel,6302.60
    2026-03-01,grey bath towel,6302.91
    2026-06-01,grey bath towel,6302.60
    2026-04-01,white bath towel,6302.91
    """
  with_history(past, () => {
    expect tariff("suggest --precedents 3 'bath towel'").stdout == """
      bath towel
        No suggestion, as the likeliest branch, 63, has only 1 example.
        Precedent: 6302.60, 2026-02-01, "bath towel" (same)
        Precedent: 6302.60, 2026-06-01, "grey bath towel" (similar; was 6302.91 on 2026-03-01)
        Precedent: 6302.91, 2026-04-01, "white bath towel" (similar)


      """
  })
}

test "a former code is the last of a precedent's notes" with scenarios {
  past = shirts_then_towels() + "2026-11-15,cotton T-shirt MX-5,6109.10\n"
  with_history(past, () => {
    expect tariff("suggest --precedents 1 'cotton T-shirt MX-5'").stdout == """
      cotton T-shirt MX-5
        Suggestion    6109.10  99.2%  T-shirts of cotton
        Tipped by     61       99.9%  tshirt, cotton
                      6109     99.9%  (the only branch used)
                      6109.10  99.2%  cotton
        Alternatives  6109.90   0.7%  Other T-shirts
        Stops there, as the current list goes no deeper.
        Unknown words: mx5
        Precedent: 6109.90, 2026-12-01, "cotton T-shirt MX-5" (same; against the suggestion; was 6109.10 on 2026-11-15)


      """
  })
}

test "a retired former code keeps its note and its date, but is never shown" with scenarios {
  past = """
    date,description,code
    2026-01-05,cotton vest,6109.10
    2026-02-01,suede clutch,4202.22
    2026-03-01,suede clutch,4202.29
    2026-03-01,suede clutch,4202.22
    2026-06-01,suede clutch,4202.21
    """
  notes = "same; was retired code on 2026-03-01"
  with_history(past, () => {
    paragraph = tariff("suggest --precedents 1 'suede clutch'").stdout
    expect paragraph.ends_with("  Precedent: 4202.21, 2026-06-01, \"suede clutch\" ({notes})\n\n")
    printed = csv.rows(tariff("suggest --csv --precedents 1 'suede clutch'").stdout, ',')
    expect printed[1][8..] == ["'4202.21", "2026-06-01", "suede clutch", notes]
  })
}
