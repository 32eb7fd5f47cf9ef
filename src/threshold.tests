fn tests_at(confidence: Confidence, right: Int, wrong: Int) -> List<Outcome> {
  List.filled_by(right + wrong, at => Outcome { confidence, is_right: at < right })
}

test "a threshold needs enough tests" {
  expect choose([], 95) is none
  expect choose(tests_at(900_000, 19, 0), 95) is none
  expect choose(tests_at(900_000, 20, 0), 95) == 900_000
  expect choose(tests_at(900_000, 99, 0), 99) is none
  expect choose(tests_at(900_000, 100, 0), 99) == 900_000
}

test "a tie passes or fails as a whole" {
  expect choose(tests_at(900_000, 38, 2), 95) == 900_000
  expect choose(tests_at(900_000, 37, 2), 95) is none
}

test "easy cases don't pay for doubtful ones" {
  easy = tests_at(990_000, 1_000, 0)
  expect choose(tests_at(600_000, 12, 8) + easy, 95) == 990_000
  expect choose(tests_at(600_000, 19, 1) + easy, 95) == 600_000
}

test "the highest threshold that would do is allowed, even if the last test to pass it was wrong" {
  expect choose(tests_at(995_000, 19, 0) + tests_at(543_264, 0, 1), 95) == 543_264
  expect choose(tests_at(995_000, 20, 0) + tests_at(543_264, 0, 1), 95) == 995_000
}

test "if every test passes, the threshold is no stricter than the accuracy" {
  expect choose(tests_at(certain, 50, 0), 95) == 950_000
  expect choose(tests_at(certain, 50, 0) + tests_at(990_000, 0, 1), 95) == certain
}

test "even odds are never trusted, however well they did" {
  expect choose(tests_at(500_000, 50, 0), 95) is none
}

type Tenths = Int where 4 <= it <= 10
type Misses = Int where 0 <= it <= 4
type Hits = Int where 0 <= it <= 40

test "the choice is the best of all thresholds" (
  groups: List<(Tenths, Hits, Misses)>,
  accuracy: Accuracy,
) {
  outcomes = groups.flat_map(((tenths, right, wrong)) => tests_at(tenths * 100_000, right, wrong))
  var candidates = List<(Int, Int)>()
  for threshold in 600_000..=1_000_000 by 100_000 {
    passed = outcomes.filter(outcome => outcome.confidence >= threshold)
    gain = passed.sum(outcome => if outcome.is_right { 100 - accuracy } else { -accuracy })
    is_enough = passed.size >= 20 and passed.size * (100 - accuracy) >= 100
    if is_enough and gain >= 0 and passed.any(outcome => outcome.confidence == threshold) {
      is_all = passed.size == outcomes.size
      candidates.push((-gain, if is_all { min(threshold, accuracy * 10_000) } else { threshold }))
    }
  }

  expect (choose(outcomes, accuracy) else -1) == (candidates.min()?.1 else -1)
}
