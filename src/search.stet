// Finds the standing approvals that are closest to a description.
part proofs/search

import ./approvals { Approval, is_latest, standing }
import ./history { Shipment }
import ./weights { Weights, weight_in }
import ./words { is_ascending }

// The most precedents to show for one description.
pub type Limit = Int where 1 <= it <= 10

pub type Index {
  approvals: List<Approval>,
  weights: Weights,
  // For each word, the positions of the approvals that have it.
  positions: Map<Text, List<Size>>,
}
  claim lists_words(@positions, @approvals)
  claim every approval in @approvals { is_latest(approval.shipment, @shipments()) }
  claim every approval in @approvals { approval.has_right_former(@shipments()) }
  claim every shipment in @shipments() {
    shipment.words.is_empty()
      or any approval in @approvals { approval.shipment.words == shipment.words }
  }

pub spec fn Index.shipments(self) -> [Shipment] { @weights.shipments }

spec fn times_listed(positions: Map<Text, List<Size>>, word: Text, position: Size) -> Int {
  if positions.get(word) is some(listed) { listed.count_of(position) } else { 0 }
}

// Says that each approval is listed once under each of its words, and that nothing else is listed.
spec fn lists_words(positions: Map<Text, List<Size>>, approvals: [Approval]) -> Bool {
  every word: Text, position: Size {
    times_listed(positions, word, position)
      == Int(position < approvals.size and approvals[position].shipment.words.has(word))
  }
}

// What an approval shares with a description.
data Overlap { weight: Int = 0, words: Int = 0 }

// The lowest comes first. Approvals are in the file's order, so a lower position is an earlier row.
data Rank { lacking_weight: Int, other_words: Int, age: Int, position: Size }

Rank is Ordered

pub fn Index.new(shipments: [Shipment]) -> Index {
  claim result.shipments() == shipments and result.approvals == standing(shipments)

  approvals = standing(shipments)
  var positions = Map<Text, List<Size>>()
  for position, approval in approvals {
    // The claim on Index holds for the approvals so far.
    invariant lists_words(positions, approvals[..position])

    words = approval.shipment.words
    spec before = positions
    for at, word in words {
      invariant every key: Text, other: Size {
        times_listed(positions, key, other)
          == times_listed(before, key, other) + Int(other == position and words[..at].has(key))
      }

      positions.get_or_insert(word, []).push(position)
    }
  }

  Index { approvals, weights: Weights.new(shipments), positions }
}

spec fn Index.total_weight(self, words: [Text]) -> Int {
  words.sum(word => weight_in(@shipments(), word))
}

spec fn Index.shared_weight(self, words: [Text], own: [Text]) -> Int {
  words.sum(word => if own.has(word) { weight_in(@shipments(), word) } else { 0 })
}

// Returns an overlap for each approval. Going by the words is far quicker than comparing each one.
fn Index.overlaps(self, words: [Text]) -> List<Overlap> {
  claim @are_overlaps(result, words)

  var overlaps = List.filled(@approvals.size, Overlap {})
  for word in words {
    if @positions.get(word) is some(positions) {
      add_word(edit overlaps, positions, @weights.of(word))
    }
  }

  overlaps
}

fn add_word(edit overlaps: [Overlap], positions: [Size], weight: Int) {
  claim has_added(overlaps, old overlaps, positions, weight)

  for position in positions {
    overlaps[position].weight += weight
    overlaps[position].words += 1
  }
}

// Says that the approval at a position shares at least two thirds of the words' weight.
spec fn Index.is_close(self, position: Int, words: [Text]) -> Bool {
  @approvals.get(position) is some(approval)
    and 3 * @shared_weight(words, approval.shipment.words) >= 2 * @total_weight(words) > 0
}

spec fn Index.comes_before(self, first: Int, second: Int, words: [Text]) -> Bool {
  one = @approvals.get(first)?.shipment else return false
  other = @approvals.get(second)?.shipment else return false
  more_weight = @shared_weight(words, one.words) - @shared_weight(words, other.words)
  fewer_words = other_words(words, other.words) - other_words(words, one.words)
  if more_weight != 0 { return more_weight > 0 }
  if fewer_words != 0 { return fewer_words > 0 }
  if one.date != other.date { one.date > other.date } else { first < second }
}

spec fn other_words(words: [Text], own: [Text]) -> Int { own.count(word => not words.has(word)) }

// Says that these approvals are close and in order, and that none is left out while there's room,
// or for one that comes after it.
spec fn Index.are_closest(self, ranks: [Rank], words: [Text], limit: Int) -> Bool {
  ranks.size <= limit
    and (every rank in ranks { @is_close(rank.position, words) })
    and (every at in 0..ranks.size {
      every earlier in 0..at {
        @comes_before(ranks[earlier].position, ranks[at].position, words)
      }
    })
    and every position in 0..@approvals.size {
      if @is_close(position, words) and not any rank in ranks { rank.position == position } {
        ranks.size == limit
          and every rank in ranks { @comes_before(rank.position, position, words) }
      }
    }
}

fn Index.best_ranks(self, words: [Text], limit: Limit) -> List<Rank> {
  proved require is_ascending(words)

  claim @are_closest(result, words, limit)

  total = words.sum(word => @weights.of(word))
  prove total == @total_weight(words)
  if total == 0 { return [] }

  needed = (2 * total).ceil_div(3)
  var best = List<Rank>()
  spec var offered: [Rank] = []
  for position, overlap in @overlaps(words) {
    invariant @are_ranks_before(position, offered, words)
    invariant are_lowest(best, offered, limit)

    if overlap.weight < needed { continue }
    shipment = @approvals[position].shipment
    rank = Rank {
      lacking_weight: total - overlap.weight,
      other_words: shipment.words.size - overlap.words,
      age: -shipment.date.day_number(),
      position,
    }

    proof shared_either_way(words, shipment.words)
    prove @is_rank(rank, words)
    keep_lowest(edit best, rank, limit)
    spec offered = offered + [rank]
  }

  proof lowest_are_closest(self, best, offered, words, limit)
  best
}

// Most of a history may be close enough, which would be slow to sort for each description.
fn keep_lowest(edit best: List<Rank>, rank: Rank, limit: Limit) {
  proved require is_in_order(best) and best.size <= limit and not best.has(rank)

  claim is_in_order(best) and best.size <= limit
  claim every kept in best { kept == rank or (old best).has(kept) }
  claim is_kept_or_beaten(rank, best, limit)
  claim every other: Rank {
    if is_kept_or_beaten(other, old best, limit) { is_kept_or_beaten(other, best, limit) }
  }

  if best.get(limit - 1) is some(last) and last < rank { return }
  best.insert(best.partition_point(other => other < rank), rank)
  best.truncate(limit)
}

// Returns the approvals that share at least two thirds of the words' weight, closest first.
pub fn Index.closest(self, words: [Text], limit: Limit) -> List<Approval> {
  proved require is_ascending(words)

  spec best = @best_ranks(words, limit)
  claim result.size == best.size
    and every at, rank in best { result[at] == @approvals[rank.position] }
  claim every approval in result { is_latest(approval.shipment, @shipments()) }
  claim every approval in result { approval.has_right_former(@shipments()) }
  claim if not words.is_empty() and any shipment in @shipments() { shipment.words == words } {
    result.first() is some(first) and first.shipment.words == words
  }

  ranks = @best_ranks(words, limit)
  proof the_same_comes_first(self, ranks, words, limit)
  ranks.map(rank => @approvals[rank.position])
}
