// A close past approval, as it's shown beside an answer. It's a record, and isn't a suggestion.
import time { Date }
import ./approvals { Approval, former_row, has_former_code, is_latest }
import ./codes { CodeList }
import ./history { Shipment }
import ./search { Index, Limit }
import ./words { words_of }

// A former code, as it's shown. As in a precedent, a retired one is left out.
pub data Was { code: Text?, date: Date }

pub data Precedent {
  // A retired code is left out here, so that it can't be printed.
  code: Text?,
  date: Date,
  description: Text,
  // These two compare it with the description that was asked about.
  is_same: Bool,
  lacking_words: List<Text>,
  is_disputed: Bool,
  was: Was?,
}

// Says that a precedent has the row's date and description, and its code unless that's retired.
spec fn Precedent.shows(self, row: Shipment, list: CodeList) -> Bool {
  @date == row.date
    and @description == row.description
    and @code == if list.has_branch(row.code) { row.code } else { none }
}

spec fn Was.shows(self, row: Shipment, list: CodeList) -> Bool {
  @date == row.date and @code == if list.has_branch(row.code) { row.code } else { none }
}

fn unless_retired(code: Str, list: CodeList) -> Text? {
  if list.is_current(code) { code } else { none }
}

fn precedent_of(approval: Approval, words: [Text], list: CodeList) -> Precedent {
  shipment = approval.shipment
  Precedent {
    code: unless_retired(shipment.code, list),
    date: shipment.date,
    description: shipment.description,
    is_same: shipment.words == words,
    lacking_words: words.filter(word => not shipment.words.has(word)),
    is_disputed: approval.is_disputed,
    was: approval.former.map(former => Was {
      code: unless_retired(former.code, list),
      date: former.date,
    }),
  }
}

pub fn Precedent.is_against(self, suggested: Str) -> Bool {
  @code is some(code) and not code.starts_with(suggested) and not suggested.starts_with(code)
}

pub data Finder { index: Index, limit: Limit }

pub fn Finder.find(self, description: Str, list: CodeList) -> List<Precedent> {
  spec shipments = @index.shipments()
  spec closest = @index.closest(words_of(description), @limit)
  claim result.size == closest.size and every at, approval in closest {
    result[at].shows(approval.shipment, list) and result[at].is_disputed == approval.is_disputed
  }

  // Every precedent is a real row, and no later shipment has its description.
  claim every precedent in result {
    any row in shipments { precedent.shows(row, list) and is_latest(row, shipments) }
  }

  // If the description was shipped before, its latest approval comes first.
  claim if any row in shipments {
    not row.words.is_empty() and row.words == words_of(description)
  } {
    result.first() is some(first) and first.is_same and any row in shipments {
      first.shows(row, list) and row.words == words_of(description) and is_latest(row, shipments)
    }
  }

  claim every precedent in result {
    if precedent.code is some(code) { list.has_code_under(code) }
  }

  claim every precedent in result {
    if former_row(words_of(precedent.description), shipments, shipments) is some(row) {
      precedent.was is some(was) and was.shows(row, list)
    } else {
      precedent.was is none
    }
  }

  // No change of code goes unnoted, or is later than its note says.
  claim every precedent in result {
    every row in shipments {
      if row.words == words_of(precedent.description) and has_former_code(row, shipments) {
        precedent.was is some(was) and row.date <= was.date
      }
    }
  }

  // No note is made up, or shows a retired code.
  claim every precedent in result {
    if precedent.was is some(was) {
      (any row in shipments {
        was.shows(row, list)
          and row.words == words_of(precedent.description)
          and has_former_code(row, shipments)
      }) and if was.code is some(code) { list.has_code_under(code) }
    }
  }

  words = words_of(description)
  @index.closest(words, @limit).map(approval => precedent_of(approval, words, list))
}
