// Weighs a word by how few of the history's descriptions have it.
import ./history { Shipment }
import ./words { has_digit }

// Returns the words of each different description.
spec fn descriptions_in(shipments: [Shipment]) -> [List<Text>] {
  claim every words: List<Text> {
    result.has(words) == (not words.is_empty() and any row in shipments { row.words == words })
  }

  last = shipments.last() else return []
  earlier = descriptions_in(shipments[..shipments.size - 1])
  if last.words.is_empty() or earlier.has(last.words) { earlier } else { earlier + [last.words] }
}

// Returns how many times the count can be doubled without passing the total.
spec fn doublings(count: Int, total: Int) -> Int {
  claim result >= 0
  decreases total - count

  if 0 < count * 2 <= total { 1 + doublings(count * 2, total) } else { 0 }
}

pub spec fn weight_in(shipments: [Shipment], word: Text) -> Int {
  claim result >= 0
  claim if any shipment in shipments { shipment.words.has(word) } { result > 0 }

  descriptions = descriptions_in(shipments)
  count = descriptions.count(words => words.has(word))
  if count == 0 and any c in word.chars { c is '0'..='9' } { return 0 }
  1 + doublings(max(count, 1), descriptions.size)
}

pub type Weights {
  pub readonly shipments: ProofOnly<List<Shipment>>,
  // How many different descriptions there are, and how many of those have each word.
  descriptions: Size,
  word_counts: Map<Text, Int>,
}
  claim @descriptions == descriptions_in(@shipments).size
  claim every word: Text {
    (@word_counts.get(word) else 0) == descriptions_in(@shipments).count(words => words.has(word))
  }
  claim every _, count in @word_counts { count > 0 }

pub fn Weights.new(shipments: [Shipment]) -> Weights {
  claim result.shipments == shipments

  var seen = Set<List<Text>>(), word_counts = Map<Text, Int>()
  for row, shipment in shipments {
    invariant seen.keys() == descriptions_in(shipments[..row])
    invariant every word: Text {
      (word_counts.get(word) else 0)
        == descriptions_in(shipments[..row]).count(words => words.has(word))
    }

    if shipment.words.is_empty() or not seen.add(shipment.words) { continue }
    spec before = word_counts
    for at, word in shipment.words {
      invariant every other: Text {
        (word_counts.get(other) else 0)
          == (before.get(other) else 0) + Int(shipment.words[..at].has(other))
      }

      word_counts.increment(word)
    }
  }

  Weights { shipments: proof_only(shipments), descriptions: seen.size, word_counts }
}

pub fn Weights.of(self, word: Text) -> Int {
  claim result == weight_in(@shipments, word)

  if @word_counts.get(word) is some(count) { return rarity(count, @descriptions) }

  // Part numbers are expected to be new, so one mustn't hide the goods that it comes with.
  if has_digit(word) { 0 } else { rarity(1, @descriptions) }
}

fn rarity(count: Int, total: Size) -> Int {
  require count > 0

  claim result == 1 + doublings(count, total)

  var weight = 1, doubled = count
  while doubled * 2 <= total {
    invariant doubled > 0 and weight + doublings(doubled, total) == 1 + doublings(count, total)

    weight += 1
    doubled *= 2
  }

  weight
}
