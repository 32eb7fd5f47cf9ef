// Short ways to write the data that tests need.
import time { Date }
import ./history { Example }
import ./words { words_of }

// Day 1 is 2026-01-01.
pub fn day(number: Int) -> Date {
  Date.of(2025, 12, 31)?.plus_days(number) else panic("the day is in the calendar")
}

pub fn example(day_number: Int, description: Str, code: Str) -> Example {
  Example { date: day(day_number), words: words_of(description), code }
}
