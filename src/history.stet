// The importer's past classifications.
import time { Date }
import ./codes
import ./sheet
import ./words { is_ascending, words_of }

const columns: [Str] = ["date", "description", "code"]

// A row of the history. The description is as it was written, without its surrounding spaces.
pub type Shipment {
  pub readonly date: Date,
  pub readonly description: Text,
  pub readonly words: List<Text>,
  pub readonly code: Text,
}
  claim @words == words_of(@description)
  claim is_ascending(@words)

pub fn Shipment.new(date: Date, description: Str, take code: Text) -> Shipment {
  Shipment { date, description, words: words_of(description), code }
}

// A description's words and its approved code, dated by the first shipment that had both.
pub data Example { date: Date, words: List<Text>, code: Text }

pub data History {
  examples: List<Example>,
  // These count the shipments that added no example.
  repeats: Int,
  wordless: Int,
}

fn read_date(row: sheet.Row) -> Date {
  written = row.cell("date")
  Date.read(written) else fail row.mistake("\"{written}\" isn't a date such as 2026-03-31")
}

fn read_shipment(row: sheet.Row) -> Shipment {
  Shipment(read_date(row), row.cell("description"), codes.read_code(row))
}

// Reads a CSV file with the columns `date`, `description` and `code`, whose rows are in any order.
// A product that's shipped every week is still one decision by a specialist, so it counts once.
pub fn read_history(text: Str) -> History {
  var first_dates = Map<(List<Text>, Text), Date>(), repeats = 0, wordless = 0
  sheet.each_row(text, columns, row => {
    Shipment { date, words, code, .. } = read_shipment(row)
    if words.is_empty() {
      wordless += 1
      return
    }

    key = (words, code)
    if edit first_dates.get(key) is some(first) {
      repeats += 1
      if date < first { first = date }
    } else {
      first_dates[key] = date
    }
  })

  examples = first_dates.map(((words, code), date) => Example { date, words, code })
  History { examples, repeats, wordless }
}

// Reads the same file as `read_history`, but keeps every row, in the file's order.
pub fn read_shipments(text: Str) -> List<Shipment> {
  var shipments = List<Shipment>()
  sheet.each_row(text, columns, row => shipments.push(read_shipment(row)))
  shipments
}
