import ./helpers { shipment }

expect List.filled_by(8, at => rarity(at + 1, 8)) == [4, 3, 2, 2, 1, 1, 1, 1]

test "repeats and wordless rows don't count, and only a new word with a digit weighs nothing" {
  weights = Weights.new([
    shipment(1, "navy vest", "61"),
    shipment(2, "Vest, NAVY", "62"),
    shipment(3, "navy tote XK-200", "42"),
    shipment(4, "towel", "63"),
    shipment(5, "12", "63"),
  ])
  asked = ["navy", "vest", "xk200", "acme", "zz9", "zz٩"]
  expect asked.map(word => weights.of(word)) == [1, 2, 2, 2, 0, 2]
}
