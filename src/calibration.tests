import ./helpers { describe, small_model, variants }
import ./suggestion { suggest }

// Returns each level's digits, its tests, how many were right, and whether it has a threshold.
fn summary(testing: [Example]) -> List<(Int, Int, Int, Bool)> {
  calibrate(small_model(), testing, 95).map(level => {
    right = level.outcomes.count(outcome => outcome.is_right)
    (level.digits, level.outcomes.size, right, level.threshold is not none)
  })
}

fn later(count: Int, description: Str, code: Str) -> List<Example> {
  variants(count, description, code, series: "later")
}

test "each depth needs enough tests of its own" {
  expect summary(later(20, "cotton tshirt", "610910") + later(19, "steel bolt", "73181500"))
    == [(2, 39, 39, true), (4, 39, 39, true), (6, 39, 39, true), (8, 19, 19, false)]
}

test "a depth at which later shipments went elsewhere gets no threshold, and ends the levels" {
  expect summary(later(30, "steel bolt", "73181500") + later(10, "steel bolt", "731816"))
    == [(2, 40, 40, true), (4, 40, 40, true), (6, 40, 30, false)]
}

test "a mistake in the chapter is still a mistake further down" {
  expect summary(later(38, "cotton tshirt", "610910") + later(1, "cotton tshirt", "62"))
    == [(2, 39, 38, true), (4, 39, 38, true), (6, 39, 38, true)]
}

test "a test that falls below one threshold isn't tried at the next" {
  expect summary(later(20, "steel bolt", "731815") + later(5, "steel bolt sweater", "611020"))
    == [(2, 25, 20, true), (4, 20, 20, true), (6, 20, 20, true)]
}

test "a short approved code says nothing about deeper levels" {
  expect summary(later(20, "cotton tshirt", "6109")) == [(2, 20, 20, true), (4, 20, 20, true)]
}

expect summary([]).is_empty() and summary(later(30, "live horse", "0101")).is_empty()

// The model has never seen the last two.
type Word = cotton | tshirt | sweater | steel | bolt | acme | shoes

table Code | digits: Str {
  tshirts  | "61091000"
  sweaters | "61102000"
  bolts    | "73181500"
}

test "a depth is tested on just the steps that suggestions would take to it" (
  rows: List<(List<Word>, Code)>,
) {
  // These give every depth a threshold, unless many of the drawn rows go wrong.
  var testing = later(40, "steel bolt", "73181500")
  for (words, code) in rows { testing += later(1, describe(words), code.digits) }

  model = small_model()
  levels = calibrate(model, testing, 90)
  expect not levels.is_empty()
  for depth, level in levels {
    open_at_depth = levels[..depth] + [Level { ..level, threshold: 0 }]
    expect level.outcomes == testing.filter_map(example => {
      found = suggest(model, open_at_depth, example.words)
      reached = try found.steps.get(depth)?.to
      Outcome { confidence: reached.confidence, is_right: example.code.starts_with(reached.prefix) }
    })
  }
}
