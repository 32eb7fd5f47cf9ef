// A close past approval, as it's shown beside an answer. It's a record, and isn't a suggestion.
import time { Date }
import ./approvals { Approval, former_row, has_former_code, is_latest }
import ./codes { CodeList }
import ./history { Shipment }
import ./search { Index, Limit }
import ./words { words_of }

// What's shown for an approved code. One that isn't current is left out, so that it can't be
// printed. It's `under` a listed code if it goes on below one at which the list ends, and is
// otherwise `retired`.
pub type ShownCode = current(Text) | under(listed: Text) | retired

// A FormerCode, as it's shown in a `was` note.
pub data ShownFormerCode { code: ShownCode, date: Date }

pub data Precedent {
  code: ShownCode,
  date: Date,
  description: Text,
  // These two compare it with the description that was asked about.
  is_same: Bool,
  lacking_words: List<Text>,
  is_disputed: Bool,
  former: ShownFormerCode?,
}

fn ShownCode.digits(self) -> Text? {
  match self {
    :current(code) | :under(code) => code
    :retired => none
  }
}

// A code is only called retired if the list goes another way, and not if it just stops short.
spec fn ShownCode.stands_for(self, approved: Text, list: CodeList) -> Bool {
  match self {
    :current(code) => code == approved and list.has_branch(code)
    :under(listed) => listed != approved and approved.starts_with(listed) and list.ends_at(listed)
    :retired => not list.has_branch(approved)
      and not any listed: Text { approved.starts_with(listed) and list.ends_at(listed) }
  }
}

spec fn Precedent.shows(self, row: Shipment, list: CodeList) -> Bool {
  @date == row.date and @description == row.description and @code.stands_for(row.code, list)
}

spec fn ShownFormerCode.shows(self, row: Shipment, list: CodeList) -> Bool {
  @date == row.date and @code.stands_for(row.code, list)
}

fn code_to_show(approved: Text, list: CodeList) -> ShownCode {
  claim result.stands_for(approved, list)

  if list.is_current(approved) { return :current(approved) }
  if list.end_toward(approved) is some(listed) { :under(listed) } else { :retired }
}

fn precedent_of(approval: Approval, words: [Text], list: CodeList) -> Precedent {
  shipment = approval.shipment
  Precedent {
    code: code_to_show(shipment.code, list),
    date: shipment.date,
    description: shipment.description,
    is_same: shipment.words == words,
    lacking_words: words.filter(word => not shipment.words.has(word)),
    is_disputed: approval.is_disputed,
    former: approval.former.map(former => ShownFormerCode {
      code: code_to_show(former.code, list),
      date: former.date,
    }),
  }
}

pub fn Precedent.is_against(self, suggested: Str) -> Bool {
  @code.digits() is some(code)
    and not code.starts_with(suggested)
    and not suggested.starts_with(code)
}

pub data Finder { index: Index, limit: Limit }

pub fn Finder.find(self, description: Str, list: CodeList) -> List<Precedent> {
  spec shipments = @index.shipments()
  spec closest = @index.closest(words_of(description), @limit)
  claim result.size == closest.size and every at, approval in closest {
    result[at].shows(approval.shipment, list) and result[at].is_disputed == approval.is_disputed
  }

  // Every precedent is a real row, and no later shipment has its description.
  claim every precedent in result {
    any row in shipments { precedent.shows(row, list) and is_latest(row, shipments) }
  }

  // If the description was shipped before, its latest approval comes first.
  claim if any row in shipments {
    not row.words.is_empty() and row.words == words_of(description)
  } {
    result.first() is some(first) and first.is_same and any row in shipments {
      first.shows(row, list) and row.words == words_of(description) and is_latest(row, shipments)
    }
  }

  claim every precedent in result {
    if precedent.code.digits() is some(code) { list.has_code_under(code) }
  }

  claim every precedent in result {
    if former_row(words_of(precedent.description), shipments, shipments) is some(row) {
      precedent.former is some(former) and former.shows(row, list)
    } else {
      precedent.former is none
    }
  }

  // No change of code goes unnoted, or is later than its note says.
  claim every precedent in result {
    every row in shipments {
      if row.words == words_of(precedent.description) and has_former_code(row, shipments) {
        precedent.former is some(former) and row.date <= former.date
      }
    }
  }

  // No note is made up, or shows a retired code.
  claim every precedent in result {
    if precedent.former is some(former) {
      (any row in shipments {
        former.shows(row, list)
          and row.words == words_of(precedent.description)
          and has_former_code(row, shipments)
      }) and if former.code.digits() is some(code) { list.has_code_under(code) }
    }
  }

  words = words_of(description)
  @index.closest(words, @limit).map(approval => precedent_of(approval, words, list))
}
