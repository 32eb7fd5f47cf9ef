import ./helpers { shipment }

test "a description's latest shipment stands, even if it's a repeat, and a wordless one never does" {
  latest = shipment(9, "Tote, CANVAS", "420222")
  shipments = [
    shipment(1, "canvas tote", "420222"),
    latest,
    shipment(9, "canvas tote", "420222"),
    shipment(5, "canvas tote", "420221"),
    shipment(9, "12", "420221"),
  ]
  expect standing(shipments) == [Approval { shipment: latest, is_disputed: false }]
}

test "each code of the last day is disputed, until a later day settles it" {
  var shipments: List<Shipment> = [shipment(2, "towel", "630291"), shipment(2, "Towel", "6302")]
  expect standing(shipments) == shipments.map(row => Approval { shipment: row, is_disputed: true })
  shipments.push(shipment(3, "towel", "6302"))
  expect standing(shipments) == [Approval { shipment: shipments[2], is_disputed: false }]
}

expect standing([]).is_empty()
