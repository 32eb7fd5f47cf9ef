import ./approvals { FormerCode }
import ./helpers { describe, shipment }
import ./words { words_of }

fn found(shipments: [Shipment], description: Str, limit: Limit = 10) -> List<Text> {
  Index.new(shipments).closest(words_of(description), limit).map(each => each.shipment.description)
}

test "exactly two thirds of the weight is enough, and a weightless description has no precedent" {
  shipments = [shipment(1, "suede clutch", "42"), shipment(2, "terry towel", "63")]
  expect found(shipments, "Acme suede clutch") == ["suede clutch"]
  expect found(shipments, "clutch ZZ-9") == ["suede clutch"]
  expect found(shipments, each("Acme clutch", "ZZ-9", "")).is_empty()
  expect found([], "clutch").is_empty()
}

test "the order is by shared weight, then other words, then date, then row" {
  shipments = [
    shipment(9, "white towel", "63"),
    shipment(8, "large ribbed white bath towel", "63"),
    shipment(2, "soft white bath towel", "63"),
    shipment(2, "large white bath towel", "63"),
    shipment(3, "ribbed white bath towel", "63"),
    shipment(1, "white bath towel", "63"),
  ]
  expected = [5, 4, 2, 3, 1, 0].map(row => shipments[row].description)
  limit = each(1..=10)
  expect found(shipments, "white bath towel", limit) == expected.first_items(limit)
}

// These two follow the rules in README.md and NOTES.md, and share nothing with the code.
fn plain_former(same: [Shipment], last: Shipment) -> FormerCode? {
  last_codes = same.filter(row => row.date == last.date).map(row => row.code)
  left = same.filter(row => not last_codes.has(row.code))
  latest = try left.first_where(row => left.all(other => other.date <= row.date))
  FormerCode { code: latest.code, date: latest.date }
}

fn plain_closest(shipments: [Shipment], words: [Text]) -> List<Approval> {
  descriptions = Set.of(shipments.map(row => row.words).filter(own => not own.is_empty())).keys()
  weights = Map.of(words, word => {
    count = descriptions.count(own => own.has(word))
    doublings =
      List.filled_by(20, at => at + 1).count(n => (max(count, 1) << n) <= descriptions.size)
    (word, if count == 0 and word.chars.any(c => c is '0'..='9') { 0 } else { 1 + doublings })
  })

  total = weights.values().sum()
  var close = List<(Int, Approval)>()
  for at, row in shipments {
    same = shipments.filter(other => other.words == row.words)
    if same.any(other => other.date > row.date) { continue }
    if shipments[..at].any(other => {
      other.words == row.words and other.date == row.date and other.code == row.code
    }) {
      continue
    }

    is_disputed = same.any(other => other.date == row.date and other.code != row.code)
    weight = row.words.sum(word => weights.get(word) else 0)
    if total > 0 and weight * 3 >= total * 2 {
      close.push((weight, Approval { shipment: row, is_disputed, former: plain_former(same, row) }))
    }
  }

  // Each sort is stable, so the last one matters most.
  close.sort_with((a, b) => a.1.shipment.date > b.1.shipment.date)
  close.sort_by(((_, approval)) => approval.shipment.words.count(word => not words.has(word)))
  close.sort_by(((weight, _)) => -weight)
  close.map(((_, approval)) => approval)
}

type Word = navy | cotton | bath | towel | vest | xk200
type Day = Int where 1 <= it <= 3
type Code = Int where 61 <= it <= 63

// Short descriptions are often identical, and so overrule or dispute each other.
type Description = List<Word> where it.size <= 4

test "the search agrees with a plain one" (
  rows: List<(Day, Description, Code)>,
  asked: List<Word>,
  new_words: (Bool, Bool),
  limit: Limit,
) {
  shipments = rows.map(((day, words, code)) => shipment(day * 200, describe(words), "{code}"))
  brand = if new_words.0 { "Acme" } else { "" }
  part_number = if new_words.1 { "ZZ-9" } else { "" }
  index = Index.new(shipments)
  for description in shipments.map(row => row.description) + [describe(asked)] {
    words = words_of("{brand} {description} {part_number}")
    expect index.closest(words, limit) == plain_closest(shipments, words).first_items(limit)
  }
}
