// The importer's past classifications.
import time { Date }
import ./codes
import ./sheet
import ./words { words_of }

// A description's words and its approved code, dated by the first shipment that had both.
pub data Example { date: Date, words: List<Text>, code: Text }

pub data History {
  examples: List<Example>,
  // These count the shipments that added no example.
  repeats: Int,
  wordless: Int,
}

fn read_date(row: sheet.Row) -> Date {
  written = row.cell("date")
  Date.read(written) else fail row.mistake("\"{written}\" isn't a date such as 2026-03-31")
}

// Reads a CSV file with the columns `date`, `description` and `code`, whose rows are in any order.
// A product that's shipped every week is still one decision by a specialist, so it counts once.
pub fn read_history(text: Str) -> History {
  var first_dates = Map<(List<Text>, Text), Date>(), repeats = 0, wordless = 0
  sheet.each_row(text, ["date", "description", "code"], row => {
    date = read_date(row)
    code = codes.read_code(row)
    words = words_of(row.cell("description"))
    if words.is_empty() {
      wordless += 1
      return
    }

    key = (words, code)
    if edit first_dates.get(key) is some(first) {
      repeats += 1
      if date < first { first = date }
    } else {
      first_dates[key] = date
    }
  })

  examples = first_dates.map(((words, code), date) => Example { date, words, code })
  History { examples, repeats, wordless }
}
