// These show that the lowest ranks belong to the closest approvals.
part of search

// Says that a word has been added to the overlap at each position that's listed once.
spec fn has_added(overlaps: [Overlap], before: [Overlap], positions: [Size], weight: Int) -> Bool {
  overlaps.size == before.size and every at: Size {
    if at < overlaps.size and positions.count_of(at) <= 1 {
      is_listed = positions.count_of(at) == 1
      overlaps[at].words == before[at].words + Int(is_listed)
        and overlaps[at].weight == before[at].weight + if is_listed { weight } else { 0 }
    }
  }
}

spec fn Index.are_overlaps(self, overlaps: [Overlap], words: [Text]) -> Bool {
  overlaps.size == @approvals.size and every at, approval in @approvals {
    overlaps[at].weight == @shared_weight(words, approval.shipment.words)
      and overlaps[at].words == shared_words(words, approval.shipment.words)
  }
}

spec fn shared_words(words: [Text], own: [Text]) -> Int { words.count(word => own.has(word)) }

spec fn Index.is_rank(self, rank: Rank, words: [Text]) -> Bool {
  shipment = @approvals.get(rank.position)?.shipment else return false
  @is_close(rank.position, words)
    and rank.lacking_weight == @total_weight(words) - @shared_weight(words, shipment.words)
    and rank.other_words == other_words(words, shipment.words)
    and rank.age == -shipment.date.day_number()
}

// Says that these are the ranks of all the close approvals before a position.
spec fn Index.are_ranks_before(self, end: Int, ranks: [Rank], words: [Text]) -> Bool {
  (every rank in ranks { rank.position < end and @is_rank(rank, words) })
    and every position in 0..end {
      if @is_close(position, words) {
        any rank in ranks { rank.position == position }
      }
    }
}

spec fn is_in_order(ranks: [Rank]) -> Bool {
  every at in 0..ranks.size {
    every earlier in 0..at { ranks[earlier] < ranks[at] }
  }
}

spec fn is_kept_or_beaten(rank: Rank, best: [Rank], limit: Int) -> Bool {
  best.has(rank) or (best.size == limit and every kept in best { kept < rank })
}

spec fn are_lowest(best: [Rank], offered: [Rank], limit: Int) -> Bool {
  is_in_order(best)
    and best.size <= limit
    and (every rank in best { offered.has(rank) })
    and every rank in offered { is_kept_or_beaten(rank, best, limit) }
}

// Neither list repeats a word, so each shares as many as the other.
proof fn shared_either_way(words: [Text], own: [Text]) {
  require is_ascending(words) and is_ascending(own)

  claim other_words(words, own) == own.size - shared_words(words, own)

  if own.last() is some(last) {
    earlier = own[..own.size - 1]
    shared_either_way(words, earlier)
  }
}

proof fn lowest_are_closest(
  index: Index,
  best: [Rank],
  offered: [Rank],
  words: [Text],
  limit: Int,
) {
  require index.are_ranks_before(index.approvals.size, offered, words)
  require are_lowest(best, offered, limit)

  claim index.are_closest(best, words, limit)

  prove every one in best {
    every other in offered {
      if one < other { index.comes_before(one.position, other.position, words) }
    }
  }
}

// Only a description that has all the words has all their weight, if each weighs something.
proof fn all_the_weight(index: Index, words: [Text], own: [Text]) {
  require every word in words { weight_in(index.shipments(), word) > 0 }

  claim index.total_weight(words) >= words.size
  claim index.shared_weight(words, own) <= index.total_weight(words)
  claim (index.shared_weight(words, own) == index.total_weight(words))
    == every word in words { own.has(word) }

  if words.size > 0 { all_the_weight(index, words[..words.size - 1], own) }
}

proof fn the_same_comes_first(index: Index, ranks: [Rank], words: [Text], limit: Limit) {
  require is_ascending(words) and index.are_closest(ranks, words, limit)

  claim if not words.is_empty() and any shipment in index.shipments() { shipment.words == words } {
    ranks.first() is some(first) and index.approvals[first.position].shipment.words == words
  }

  if not words.is_empty()
      and index.approvals.find_where(approval => approval.shipment.words == words) is some(same) {
    all_the_weight(index, words, index.approvals[same].shipment.words)
    first = ranks[0].position
    if first != same {
      own = index.approvals[first].shipment.words
      prove index.comes_before(first, same, words)
      all_the_weight(index, words, own)
      prove other_words(words, own) == 0
      same_members_sorted(own, words, (a, b) => a < b)
    }
  }
}
