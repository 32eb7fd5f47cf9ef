import ./helpers { day, shipment }

test "a description's latest shipment stands, even if it's a repeat, and a wordless one never does" {
  latest = shipment(9, "Tote, CANVAS", "420222")
  shipments = [
    shipment(1, "canvas tote", "420222"),
    latest,
    shipment(9, "canvas tote", "420222"),
    shipment(5, "canvas tote", "420221"),
    shipment(9, "12", "420221"),
  ]
  former = FormerCode { code: "420221", date: day(5) }
  expect standing(shipments) == [Approval { shipment: latest, is_disputed: false, former }]
}

test "each code of the last day is disputed, until a later day settles it" {
  var shipments: List<Shipment> = [shipment(2, "towel", "630291"), shipment(2, "Towel", "6302")]
  expect standing(shipments) == shipments.map(row => Approval { shipment: row, is_disputed: true })
  shipments.push(shipment(3, "towel", "6302"))
  former = FormerCode { code: "630291", date: day(2) }
  expect standing(shipments) == [Approval { shipment: shipments[2], is_disputed: false, former }]
}

expect standing([]).is_empty()

// Returns the former code of each approval that stands, given one description's days and codes.
fn formers_of(rows: [(Int, Str)]) -> List<FormerCode?> {
  shipments = rows.map(((day_number, code)) => shipment(day_number, "towel", code))
  standing(shipments).map(approval => approval.former)
}

test "a code of the last day is never a former one" {
  expect formers_of([(1, "61"), (2, "61")]) == [none]
  expect formers_of([(1, "61"), (2, "62"), (2, "61")]) == [none, none]

  between = FormerCode { code: "62", date: day(2) }
  expect formers_of([(1, "61"), (2, "62"), (3, "61"), (4, "61")]) == [between]
  expect formers_of([(2, "62"), (3, "61"), (4, "63"), (4, "61")]) == [between, between]
}

test "the former code is the first row of the latest day that has one" {
  expect formers_of([(1, "61"), (9, "64"), (5, "62"), (5, "61"), (5, "63"), (3, "63")])
    == [FormerCode { code: "62", date: day(5) }]
}
