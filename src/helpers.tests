// Short ways to write the data that tests need.
import time { Date }
import ./codes
import ./history { Example, Shipment }
import ./model { Model }
import ./words { words_of }

// Day 1 is 2026-01-01.
pub fn day(number: Int) -> Date {
  Date.of(2025, 12, 31)?.plus_days(number) else panic("the day is in the calendar")
}

// Makes a description from the cases of a variant. A generated test draws its words from a small
// one, so that its descriptions often share them.
pub fn describe<Word: Shown>(words: [Word]) -> Text { words.map(word => "{word}").join(" ") }

pub fn example(day_number: Int, description: Str, code: Str) -> Example {
  Example { date: day(day_number), words: words_of(description), code }
}

pub fn shipment(day_number: Int, description: Str, code: Str) -> Shipment {
  Shipment(day(day_number), description, code)
}

// Returns examples that differ only in a model number, which begins with `series`.
pub fn variants(count: Int, description: Str, code: Str, series: Str = "a") -> List<Example> {
  List.filled_by(count, at => example(1, "{description} {series}{code}x{at}", code))
}

// The list lacks 8517.12, and has codes that were never used, such as 7318.16.
pub fn small_model() -> Model {
  list = codes.read_list(
    "code\n610910\n610990\n611011\n611020\n73181500\n731816\n851713\n851762\n950300"
  ) catch _ {
    panic("the list is valid")
  }

  training = variants(30, "cotton tshirt", "610910")
    + variants(5, "nylon tshirt", "610990")
    + variants(10, "cotton sweater", "611020")
    + variants(4, "wool sweater", "611011")
    + variants(10, "steel bolt", "73181500")
    + variants(10, "mobile phone", "851712")
    + variants(10, "network router", "85176200")
    + variants(10, "toy", "9503")
  Model.new(training, list, 5)
}
