// Decides which of the history's approvals still stand.
import time { Date }
import ./history { Shipment }

pub data Approval {
  shipment: Shipment,
  // The description was approved with another code on the same day.
  is_disputed: Bool,
}

// Returns the day on which each description was last shipped.
fn last_days(shipments: [Shipment]) -> Map<List<Text>, Date> {
  var days = Map<List<Text>, Date>()
  for shipment in shipments {
    edit last = days.get_or_insert(shipment.words, shipment.date)
    if last < shipment.date { last = shipment.date }
  }

  days
}

// Returns the first row for each code of a description's last day, in the file's order.
pub fn standing(shipments: [Shipment]) -> List<Approval> {
  days = last_days(shipments)
  var kept = List<Shipment>(), last_codes = Map<List<Text>, Set<Text>>()
  for shipment in shipments {
    if shipment.words.is_empty() or days.get(shipment.words) != shipment.date { continue }
    if last_codes.get_or_insert(shipment.words, Set()).add(shipment.code) { kept.push(shipment) }
  }

  kept.map(shipment => Approval { shipment, is_disputed: last_codes[shipment.words].size > 1 })
}
