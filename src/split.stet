// Divides the examples into earlier ones to train on and later ones to test with.
import time { Date }
import ./history { Example }

pub type Split { pub readonly training: List<Example>, pub readonly testing: List<Example> }
  claim every trained in @training {
    every tested in @testing { trained.date < tested.date and trained.words != tested.words }
  }

// Says that the example's description has an example on or after the date, with any code.
pub spec fn is_tested(example: Example, examples: [Example], test_from: Date) -> Bool {
  any other in examples { other.date >= test_from and other.words == example.words }
}

// An earlier example is set aside if its description is tested. That only happens when it was later
// approved with another code, so the earlier code may have been overruled and is best not learned.
pub fn split_at(examples: [Example], test_from: Date) -> Split {
  claim result.testing == examples.filter(example => example.date >= test_from)
  claim result.training == examples.filter(example => not is_tested(example, examples, test_from))

  testing = examples.filter(example => example.date >= test_from)
  tested_words = Set.of(testing.map(example => example.words))
  training = examples.filter(example => not tested_words.has(example.words))
  prove every example in examples {
    tested_words.has(example.words) == is_tested(example, examples, test_from)
  }

  Split { training, testing }
}

// Returns the date from which about a quarter of the examples remain. A day is never divided, so
// this is none unless there are two different dates.
pub fn last_quarter_start(examples: [Example]) -> Date? {
  claim (result is none) == every first in examples {
    every second in examples { first.date == second.date }
  }

  claim if result is some(start) {
    (any example in examples { example.date < start })
      and any example in examples { example.date == start }
  }

  // Only the first test day can make the tests more than a third of the examples.
  claim if result is some(start) {
    examples.count(example => example.date < start)
      >= 2 * examples.count(example => example.date > start)
  }

  dates = examples.map(example => example.date).sorted()
  boundary = try dates.get(dates.size * 3 / 4)
  earlier = examples.count(example => example.date < boundary)
  later = examples.count(example => example.date > boundary)

  // A busy day, such as a bulk import, is trained on if too little comes before it.
  if earlier > 0 and earlier >= 2 * later { return boundary }
  next = try dates.first_where(date => date > boundary)
  proof counts_around(examples, dates, dates.size * 3 / 4 + 1, next)
  next
}

// If the first `size` of the sorted dates are before a day, then so are that many examples.
proof fn counts_around(examples: [Example], dates: [Date], size: Int, day: Date) {
  require is_permutation(dates, examples.map(example => example.date))
  require 0 <= size <= dates.size, every date in dates[..size] { date < day }

  claim examples.count(example => example.date < day) >= size
  claim examples.count(example => example.date > day) <= examples.size - size

  prove dates[..size].count(date => date < day) == size
}
