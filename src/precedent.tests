import ./helpers { shipment }

fn shown(approved: Str) -> Precedent {
  list = codes.read_list("code\n42\n4202.29\n4202.29.10\n6109\n6109.10\n7323.93\n95")
  precedent_of(Approval { shipment: shipment(1, "hat", approved), is_disputed: false }, [], list)
}

test "a code is only under a listed one that has none below it" {
  expect shown("7323").code == :current("7323") and shown("732393").code == :current("732393")
  expect shown(each("73239300", "7323930010203040")).code == :under("732393")
  expect shown("4202291000").code == :under("42022910") and shown("9503").code == :under("95")
  expect shown(each("42022990", "61099000", "732394", "85")).code == :retired
}

test "a precedent under a listed code is against a suggestion just if that code is" {
  expect not shown("73239300").is_against(each("73", "7323", "732393"))
  expect shown("73239300").is_against(each("61", "7318", "732399"))
}
