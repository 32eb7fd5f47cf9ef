// Chooses a confidence threshold from the results of tests.

// Confidence is in millionths, so that it compares exactly.
pub const certain = 1_000_000

pub type Confidence = Int where 0 <= it <= certain

// The percentage of tested suggestions that have to be right.
pub type Accuracy = Int where 50 < it < 100

pub data Outcome { confidence: Confidence, is_right: Bool }

// A short run of luck shows little, so it takes 20 tests, or enough to have room for one miss.
pub fn tests_needed(accuracy: Accuracy) -> Int {
  claim result >= 20 and result * (100 - accuracy) >= 100
  claim result == 20 or (result - 1) * (100 - accuracy) < 100

  max(20, 100.ceil_div(100 - accuracy))
}

// Says whether enough of the outcomes reach the threshold, and enough of those are right.
pub spec fn is_borne_out(threshold: Int, outcomes: [Outcome], accuracy: Accuracy) -> Bool {
  passed = outcomes.count(outcome => outcome.confidence >= threshold)
  right = outcomes.count(outcome => outcome.confidence >= threshold and outcome.is_right)
  passed >= 20 and passed * (100 - accuracy) >= 100 and right * 100 >= passed * accuracy
}

// Returns none if the tests bear out no threshold.
//
// The lowest threshold that meets the accuracy overall would let a mass of easy cases pay for coin
// tosses below them. So this takes the one with the most right answers to spare. The highest that
// would do is always allowed, and is lowered only past cases that meet the accuracy on their own.
pub fn choose(outcomes: [Outcome], accuracy: Accuracy) -> Confidence? {
  claim if result is some(threshold) {
    threshold > certain / 2 and is_borne_out(threshold, outcomes, accuracy)
  }

  claim if result is none {
    every other in certain / 2 + 1..=certain { not is_borne_out(other, outcomes, accuracy) }
  }

  ranked = outcomes.sorted_by(outcome => -outcome.confidence)
  var chosen: Confidence? = none, most_to_spare = 0, right = 0
  for at, outcome in ranked {
    invariant right == ranked[..at].count(seen => seen.is_right)
    invariant most_to_spare >= 0

    // The best threshold so far would already be a sound answer.
    invariant if chosen is some(threshold) {
      threshold > certain / 2 and is_borne_out(threshold, outcomes, accuracy)
    }

    invariant if chosen is none {
      most_to_spare == 0 and every size in 0..=at { not is_sound_cut(ranked, size, accuracy) }
    }

    if outcome.confidence <= certain / 2 { break }
    if outcome.is_right { right += 1 }

    // No threshold can divide a tie.
    passed = at + 1
    if passed < ranked.size and ranked[passed].confidence == outcome.confidence { continue }

    to_spare = right * 100 - passed * accuracy
    if passed >= tests_needed(accuracy) and to_spare >= most_to_spare {
      // If every test passed, none speaks against a lower confidence. Clean test data shouldn't
      // make the threshold stricter than the accuracy that was asked for.
      ceiling = if passed == ranked.size { accuracy * (certain / 100) } else { certain }
      lowest = min(outcome.confidence, ceiling)
      proof top_of_ranking(outcomes, ranked, passed, lowest)
      chosen = lowest
      most_to_spare = to_spare
    }
  }

  // Any threshold that was borne out would have been a cut that the loop tried.
  prove every other in certain / 2 + 1..=certain {
    if chosen is none { not is_borne_out(other, outcomes, accuracy) }
  } by {
    size = ranked.find_where(outcome => outcome.confidence < other) else ranked.size
    top_of_ranking(outcomes, ranked, size, other)
  }

  chosen
}

// Says that a threshold could fall just after the first `size` of the ranking, and be borne out.
spec fn is_sound_cut(ranked: [Outcome], size: Int, accuracy: Accuracy) -> Bool {
  20 <= size <= ranked.size
    and size * (100 - accuracy) >= 100
    and ranked[size - 1].confidence > certain / 2
    and (size == ranked.size or ranked[size].confidence != ranked[size - 1].confidence)
    and ranked[..size].count(outcome => outcome.is_right) * 100 >= size * accuracy
}

// If a threshold falls just after the first `passed` of the ranking, counting those counts them
// all.
proof fn top_of_ranking(outcomes: [Outcome], ranked: [Outcome], passed: Int, threshold: Int) {
  require is_permutation(ranked, outcomes), 0 <= passed <= ranked.size
  require every at, outcome in ranked { (outcome.confidence >= threshold) == (at < passed) }

  claim outcomes.count(outcome => outcome.confidence >= threshold) == passed
  claim outcomes.count(outcome => outcome.confidence >= threshold and outcome.is_right)
    == ranked[..passed].count(outcome => outcome.is_right)

  prove ranked == ranked[..passed] + ranked[passed..]

  count_join(ranked[..passed], ranked[passed..], outcome => outcome.confidence >= threshold)
  count_join(
    ranked[..passed],
    ranked[passed..],
    outcome => outcome.confidence >= threshold and outcome.is_right,
  )
  count_same(
    ranked[..passed],
    outcome => outcome.confidence >= threshold and outcome.is_right,
    outcome => outcome.is_right,
  )
}
