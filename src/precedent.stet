// A close past approval, as it's shown beside an answer. It's a record, and isn't a suggestion.
import time { Date }
import ./approvals { Approval }
import ./codes { CodeList }
import ./search { Index, Limit }
import ./words { words_of }

pub data Precedent {
  // A retired code is left out here, so that it can't be printed.
  code: Text?,
  date: Date,
  description: Text,
  // These two compare it with the description that was asked about.
  is_same: Bool,
  lacking_words: List<Text>,
  is_disputed: Bool,
}

fn precedent_of(approval: Approval, words: [Text], list: CodeList) -> Precedent {
  shipment = approval.shipment
  Precedent {
    code: if list.is_current(shipment.code) { shipment.code } else { none },
    date: shipment.date,
    description: shipment.description,
    is_same: shipment.words == words,
    lacking_words: words.filter(word => not shipment.words.has(word)),
    is_disputed: approval.is_disputed,
  }
}

pub fn Precedent.is_against(self, suggested: Str) -> Bool {
  @code is some(code) and not code.starts_with(suggested) and not suggested.starts_with(code)
}

pub data Finder { index: Index, limit: Limit }

pub fn Finder.find(self, description: Str, list: CodeList) -> List<Precedent> {
  words = words_of(description)
  @index.closest(words, @limit).map(approval => precedent_of(approval, words, list))
}
