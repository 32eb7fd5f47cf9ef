// Weighs a word by how few of the history's descriptions have it.
import ./history { Shipment }
import ./words { has_digit }

pub type Weights {
  // How many different descriptions there are, and how many of those have each word.
  descriptions: Size,
  word_counts: Map<Text, Int>,
}

pub fn Weights.new(shipments: [Shipment]) -> Weights {
  var seen = Set<List<Text>>(), word_counts = Map<Text, Int>()
  for shipment in shipments {
    if shipment.words.is_empty() or not seen.add(shipment.words) { continue }
    for word in shipment.words { word_counts.increment(word) }
  }

  Weights { descriptions: seen.size, word_counts }
}

pub fn Weights.of(self, word: Str) -> Int {
  if @word_counts.get(word) is some(count) { return rarity(count, @descriptions) }

  // Part numbers are expected to be new, so one mustn't hide the goods that it comes with.
  if has_digit(word) { 0 } else { rarity(1, @descriptions) }
}

// Returns 1, plus 1 for each time that the count can be doubled without passing the total.
fn rarity(count: Int, total: Size) -> Int {
  require count > 0

  var weight = 1, doubled = count * 2
  while doubled <= total {
    weight += 1
    doubled *= 2
  }

  weight
}
