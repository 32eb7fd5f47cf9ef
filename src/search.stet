// Finds the standing approvals that are closest to a description.
import ./approvals { Approval, standing }
import ./history { Shipment }
import ./weights { Weights }

// The most precedents to show for one description.
pub type Limit = Int where 1 <= it <= 10

pub type Index {
  approvals: List<Approval>,
  weights: Weights,
  // For each word, the positions of the approvals that have it.
  positions: Map<Text, List<Size>>,
}

// What an approval shares with a description.
data Overlap { weight: Int = 0, words: Int = 0 }

// The lowest comes first. Approvals are in the file's order, so a lower position is an earlier row.
data Rank { lacking_weight: Int, other_words: Int, age: Int, position: Size }

Rank is Ordered

pub fn Index.new(shipments: [Shipment]) -> Index {
  approvals = standing(shipments)
  var positions = Map<Text, List<Size>>()
  for position, approval in approvals {
    for word in approval.shipment.words { positions.get_or_insert(word, []).push(position) }
  }

  Index { approvals, weights: Weights.new(shipments), positions }
}

// Returns an overlap for each approval. Going by the words is far quicker than comparing each one.
fn Index.overlaps(self, words: [Text]) -> List<Overlap> {
  var overlaps = List.filled(@approvals.size, Overlap {})
  for word in words {
    positions = @positions.get(word) else continue
    weight = @weights.of(word)
    for position in positions {
      overlaps[position].weight += weight
      overlaps[position].words += 1
    }
  }

  overlaps
}

// Returns the approvals that share at least two thirds of the words' weight, closest first.
pub fn Index.closest(self, words: [Text], limit: Limit) -> List<Approval> {
  total = words.sum(word => @weights.of(word))
  if total == 0 { return [] }

  needed = (2 * total).ceil_div(3)
  var best = List<Rank>()
  for position, overlap in @overlaps(words) {
    if overlap.weight < needed { continue }
    shipment = @approvals[position].shipment
    rank = Rank {
      lacking_weight: total - overlap.weight,
      other_words: shipment.words.size - overlap.words,
      age: -shipment.date.day_number(),
      position,
    }

    keep_lowest(edit best, rank, limit)
  }

  best.map(rank => @approvals[rank.position])
}

// Most of a history may be close enough, which would be slow to sort for each description.
fn keep_lowest(edit best: List<Rank>, rank: Rank, limit: Limit) {
  if best.get(limit - 1) is some(last) and last < rank { return }
  best.insert(best.partition_point(other => other < rank), rank)
  best.truncate(limit)
}
