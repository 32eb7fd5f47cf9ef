// What `suggest --csv` prints.
import csv
import server/scenarios
import ../main { tariff, with_files, with_history, with_mixed_goods }
import ./fixtures {
  bags_and_clothes, code_list, history_of, longer_codes, mixed_goods, sample_history, sample_list,
  shirts_phones_and_toys, shirts_then_towels,
}

test "CSV has a row for every line, and no cell that a spreadsheet would run" with scenarios {
  with_mixed_goods(() => {
    printed = csv.rows(
      tariff("suggest --csv", input: "Acme cotton T-shirt\n\n=horse(\"a\",b)\n").stdout,
      ',',
    )
    expect tariff("suggest --csv").stdout.starts_with("\u{feff}description,")
    unknown = "none of its words was seen in training"
    expect printed.map(row => row.join("|")) == [
      "description|code|confidence|title|tipped_by|alternatives|stopped_because|unknown_words",
      "Acme cotton T-shirt|'6109.10|98.8%|T-shirts of cotton|61: cotton, tshirt; 6109: tshirt; 6109.10: cotton"
        + "|6109.90 (0.6%); 6110 (0.4%)|the current list goes no deeper|acme",
      "||||||{unknown}|",
      "'=horse(\"a\",b)||||||{unknown}|b, horse",
    ]
  })
}

test "CSV names the lone word too, even if the chapter has no threshold" with scenarios {
  accuracy = each(95, 99)
  with_history(history_of(bags_and_clothes), () => {
    printed = csv.rows(tariff("suggest --csv --accuracy {accuracy} 'leather shoes'").stdout, ',')
    expect printed[1].join("|")
      == "leather shoes|||||42 (98.7%); 61 (1.2%)"
        + "|only one word, leather, points to 42, and an unknown word may name the goods|shoes"
  })
}

test "CSV ends with four columns for each precedent, and unused ones are empty" with scenarios {
  input = "cotton T-shirt MX-5\nviscose T-shirt\nsuede clutch\ncoat\n"
  with_history(shirts_then_towels() + "2026-12-03,suede clutch,4202.29\n", () => {
    printed = csv.rows(tariff("suggest --csv --precedents 2", input).stdout, ',')
    expect printed.map(row => copy row[..8]) == csv.rows(tariff("suggest --csv", input).stdout, ',')
    expect printed.map(row => row[8..].join("|")) == [
      "precedent_1_code|precedent_1_date|precedent_1_description|precedent_1_notes"
        + "|precedent_2_code|precedent_2_date|precedent_2_description|precedent_2_notes",
      "'6109.90|2026-12-01|cotton T-shirt MX-5|same; against the suggestion||||",
      "'6109.90|2026-09-01|viscose T-shirt p58|similar"
        + "|'6109.90|2026-09-01|viscose T-shirt p59|similar",
      "retired code|2026-12-03|suede clutch|same||||",
      "|||||||",
    ]
  })
}

test "a spreadsheet won't run a precedent's description" with scenarios {
  with_files(
    history_of(mixed_goods) + "2026-12-03,\"=felt(\"\"hat\"\",\nred)\",6109.10\n",
    code_list,
    () => {
      printed = csv.rows(tariff("suggest --csv --precedents 1 'red felt hat'").stdout, ',')
      expect printed.size == 2
      expect printed[1][8..] == ["'6109.10", "2026-12-03", "'=felt(\"hat\",\nred)", "same"]
    },
  )
}

test "in CSV, a former code ends the notes and adds no column" with scenarios {
  past = shirts_then_towels() + "2026-11-15,cotton T-shirt MX-5,6109.10\n"
  input = "cotton T-shirt MX-5\nterry hand towel\n"
  with_history(past, () => {
    printed = csv.rows(tariff("suggest --csv --precedents 1", input).stdout, ',')
    expect printed.map(row => copy row[..8]) == csv.rows(tariff("suggest --csv", input).stdout, ',')
    expect printed.map(row => row[8..].join("|")) == [
      "precedent_1_code|precedent_1_date|precedent_1_description|precedent_1_notes",
      "'6109.90|2026-12-01|cotton T-shirt MX-5"
        + "|same; against the suggestion; was 6109.10 on 2026-11-15",
      "'6302.60|2026-11-20|terry hand towel|same",
    ]
  })
}

test "CSV says under too, with no mark, since a spreadsheet won't alter that" with scenarios {
  with_files(sample_history + longer_codes, sample_list, () => {
    printed = csv.rows(tariff("suggest --csv --precedents 1 whisk ladle handset").stdout, ',')
    expect printed[1..].map(row => row[8..].join("|")) == [
      "under 7323.93|2026-09-01|whisk|same",
      "'7323.93|2026-10-01|ladle|same; was under 3924.10 on 2026-09-01",
      "retired code|2026-09-01|handset|same",
    ]
  })
}

test "each precedent's code is marked, or not, whatever the others in its row are" with scenarios {
  past = history_of(shirts_phones_and_toys) + """
    2026-09-01,whisk,7323.93.00
    2026-03-01,ladle,7323.93.10
    2026-10-01,ladle,7323.93
    2026-09-02,handset,8517.12
    2026-10-02,handset,8517.13
    2026-10-03,=pager,8517.12
    2026-10-04,cotton T-shirt MX-5,6109.90.20
    2026-10-04,cotton T-shirt MX-5,6109.10
    """
  input = "whisk\nladle\nhandset\n=pager\n\ncotton T-shirt MX-5\n"
  unknown = "none of its words was seen in training"
  with_files(past, code_list + "7323.93,Household articles of stainless steel\n", () => {
    printed = csv.rows(tariff("suggest --csv --precedents 2", input).stdout, ',')
    expect printed[1..].map(row => row.join("|")) == [
      "whisk||||||{unknown}|whisk|under 7323.93|2026-09-01|whisk|same||||",
      "ladle||||||{unknown}|ladle"
        + "|'7323.93|2026-10-01|ladle|same; was under 7323.93 on 2026-03-01||||",
      "handset||||||{unknown}|handset"
        + "|'8517.13|2026-10-02|handset|same; was retired code on 2026-09-02||||",
      "'=pager||||||{unknown}|pager|retired code|2026-10-03|'=pager|same||||",
      "||||||{unknown}|||||||||",
      "cotton T-shirt MX-5|'6109.10|99.1%|T-shirts of cotton|61: tshirt, cotton; 6109.10: cotton"
        + "|6109.90 (0.8%)|the current list goes no deeper|mx5"
        + "|under 6109.90|2026-10-04|cotton T-shirt MX-5|same; disputed; against the suggestion"
        + "|'6109.10|2026-10-04|cotton T-shirt MX-5|same; disputed",
    ]
  })
}
