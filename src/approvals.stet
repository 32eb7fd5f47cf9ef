// Decides which of the history's approvals still stand.
import time { Date }
import ./history { Shipment }

// A code that a description doesn't have on its last day, and when it was last shipped with it.
pub data FormerCode { code: Text, date: Date }

pub data Approval {
  shipment: Shipment,
  // The description was approved with another code on the same day.
  is_disputed: Bool,
  // The latest of the description's former codes, if it has any.
  former: FormerCode? = none,
}

// Says that a shipment is in the history, and that no later one has its description.
pub spec fn is_latest(shipment: Shipment, shipments: [Shipment]) -> Bool {
  shipments.has(shipment)
    and not any other in shipments { other.words == shipment.words and other.date > shipment.date }
}

spec fn is_same_day(one: Shipment, other: Shipment) -> Bool {
  one.words == other.words and one.date == other.date
}

spec fn is_disputed(shipment: Shipment, shipments: [Shipment]) -> Bool {
  any other in shipments { is_same_day(other, shipment) and other.code != shipment.code }
}

// Says that a row's description doesn't have the row's code on its last day.
pub spec fn has_former_code(row: Shipment, shipments: [Shipment]) -> Bool {
  not any other in shipments {
    other.words == row.words and other.code == row.code and is_latest(other, shipments)
  }
}

// Returns the latest of the history's first rows to have these words and a former code, or the
// first of several on that day.
pub spec fn former_row(words: [Text], first_rows: [Shipment], shipments: [Shipment]) -> Shipment? {
  claim if result is some(row) {
    first_rows.has(row) and row.words == words and has_former_code(row, shipments)
  }

  claim every row in first_rows {
    if row.words == words and has_former_code(row, shipments) {
      result is some(latest) and row.date <= latest.date
    }
  }

  last = first_rows.last() else return none
  above = former_row(words, first_rows[..first_rows.size - 1], shipments)
  if last.words != words or not has_former_code(last, shipments) { return above }
  if above is some(row) and row.date >= last.date { above } else { last }
}

spec fn is_from(former: FormerCode?, source: Shipment?) -> Bool {
  row = source else return former is none
  former is some(found) and found.code == row.code and found.date == row.date
}

pub spec fn Approval.has_right_former(self, shipments: [Shipment]) -> Bool {
  is_from(@former, former_row(@shipment.words, shipments, shipments))
}

// Returns those of the history's first rows that stand.
spec fn rows_that_stand(first_rows: [Shipment], shipments: [Shipment]) -> [Shipment] {
  last = first_rows.last() else return []
  above = first_rows[..first_rows.size - 1]
  stands = not last.words.is_empty()
    and is_latest(last, shipments)
    and not any other in above { is_same_day(other, last) and other.code == last.code }
  rows_that_stand(above, shipments) + if stands { [last] } else { [] }
}

// Returns the day on which each description was last shipped.
fn last_days(shipments: [Shipment]) -> Map<List<Text>, Date> {
  claim every shipment in shipments {
    result.get(shipment.words) is some(last) and shipment.date <= last
  }

  claim every words, last in result {
    any shipment in shipments { shipment.words == words and shipment.date == last }
  }

  var days = Map<List<Text>, Date>()
  for shipment in shipments {
    edit last = days.get_or_insert(shipment.words, shipment.date)
    if last < shipment.date { last = shipment.date }
  }

  days
}

// Returns the latest former code of each description that has one. In a tie, the first row wins.
fn former_codes(
  shipments: [Shipment],
  last_codes: Map<List<Text>, Set<Text>>,
) -> Map<List<Text>, FormerCode> {
  proved require every row in shipments {
    row.words.is_empty()
      or (last_codes.get(row.words) is some(codes)
        and codes.has(row.code) != has_former_code(row, shipments))
  }

  claim every words: List<Text> {
    words.is_empty() or is_from(result.get(words), former_row(words, shipments, shipments))
  }

  var latest = Map<List<Text>, FormerCode>()
  for at, shipment in shipments {
    invariant every words: List<Text> {
      words.is_empty() or is_from(latest.get(words), former_row(words, shipments[..at], shipments))
    }

    if shipment.words.is_empty() or last_codes[shipment.words].has(shipment.code) { continue }
    if latest.get(shipment.words) is some(former) and former.date >= shipment.date { continue }
    latest[shipment.words] = FormerCode { code: shipment.code, date: shipment.date }
  }

  latest
}

// Returns the first row for each code of a description's last day, in the file's order.
pub fn standing(shipments: [Shipment]) -> List<Approval> {
  claim result.map(approval => approval.shipment) == rows_that_stand(shipments, shipments)
  claim every approval in result {
    approval.is_disputed == is_disputed(approval.shipment, shipments)
  }

  claim every approval in result { approval.has_right_former(shipments) }

  // No overruled code comes back, and no description is lost.
  claim every approval in result { is_latest(approval.shipment, shipments) }
  claim every shipment in shipments {
    shipment.words.is_empty()
      or any approval in result { approval.shipment.words == shipment.words }
  }

  days = last_days(shipments)
  var kept = List<Shipment>(), last_codes = Map<List<Text>, Set<Text>>()
  for at, shipment in shipments {
    invariant kept == rows_that_stand(shipments[..at], shipments)
    invariant every row in kept { is_latest(row, shipments) and not row.words.is_empty() }
    invariant every words, _ in last_codes {
      any row in kept { row.words == words }
    }

    invariant every words: List<Text>, code: Text {
      (last_codes.get(words) is some(codes) and codes.has(code))
        == (not words.is_empty() and any row in shipments[..at] {
          row.words == words and row.code == code and days.get(words) == row.date
        })
    }

    prove (days.get(shipment.words) == shipment.date) == is_latest(shipment, shipments)
    if shipment.words.is_empty() or days.get(shipment.words) != shipment.date { continue }
    if last_codes.get_or_insert(shipment.words, Set()).add(shipment.code) { kept.push(shipment) }
  }

  prove every shipment in shipments {
    any row in shipments {
      row.words == shipment.words and days.get(row.words) == row.date
    }
  }

  prove every row in shipments {
    if not row.words.is_empty() and days.get(row.words) == row.date {
      last_codes.get(row.words) is some(codes) and codes.has(row.code)
    }
  }

  prove every shipment in shipments { shipment.words.is_empty() or last_codes.has(shipment.words) }
  prove every row in kept { days.get(row.words) == row.date }
  prove every row in kept {
    last_codes.get(row.words) is some(codes) and (codes.size > 1) == is_disputed(row, shipments)
  } by {
    if last_codes.get(row.words) is some(own) { two_codes_are_a_dispute(own, row, shipments) }
  }

  formers = former_codes(shipments, last_codes)
  kept.map(shipment => Approval {
    shipment,
    is_disputed: last_codes[shipment.words].size > 1,
    former: formers.get(shipment.words),
  })
}

proof fn two_codes_are_a_dispute(codes: Set<Text>, row: Shipment, shipments: [Shipment]) {
  require codes.has(row.code)
  require every code: Text {
    codes.has(code) == any other in shipments { is_same_day(other, row) and other.code == code }
  }

  claim (codes.size > 1) == is_disputed(row, shipments)

  prove every other in shipments {
    if is_same_day(other, row) { codes.has(other.code) }
  }
}
