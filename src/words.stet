// Turns a description into the words that the models see. It's cut into pieces, and then the rules
// for part numbers and for prefixes join some of those that have hyphens between them.
import unicode

const filler_words: Set<Text> =
  Set.of(["a", "an", "and", "for", "in", "of", "on", "or", "the", "to", "with"])

// In a part number, a piece with no digit is short. A longer one may name the goods, as in
// "shoes-42".
const max_piece_letters = 3

const dot_above: Char = '\u{307}'

// This comes before normalizing, which would make "sweater™" into "sweaterTM", and ´ into an
// accent. It comes after it too, for the slash that comes out of ½ and the apostrophe out of ŉ.
// ™ and its like become ® because normalizing leaves that as a symbol, which ends a word. A space
// wouldn't do, as it would keep the dot in "motor™.55kW".
fn plain_mark(c: Char) -> Char {
  match c {
    '™' | '℠' | '\u{1f16a}'..='\u{1f16c}' => '®'
    '\u{2044}' | '\u{2215}' => '/'
    '‘' | '’' | '`' | '´' | '\u{2bc}' | '\u{1fef}' | '\u{ff40}' => '\''
    else => c
  }
}

// Normalizes text and takes away its case. Turkish pairs İ with i and I with ı, so all four are i.
fn fold_case(text: Str) -> Text {
  if text.is_ascii() { return text.lower_ascii() }

  var folded = "", is_on_i = false
  folded.reserve(text.size)
  for c in unicode.fold_full(unicode.nfkd(text)).chars {
    if unicode.category(c) is not :nonspacing_mark { is_on_i = c is 'i' | 'ı' }
    if is_on_i and c == dot_above { continue }
    folded.push_char(if c == 'ı' { 'i' } else { c })
  }

  unicode.nfc(folded)
}

// Returns the visible characters, with one spelling for each.
fn plain_chars(description: Str) -> List<Char> {
  if description.is_ascii() {
    return description.bytes.map(byte => plain_mark(Char(byte.lower_ascii())))
  }

  var plain = ""
  plain.reserve(description.size)
  for c in description.chars { plain.push_char(plain_mark(c)) }

  var chars = List<Char>()
  chars.reserve(plain.size)
  for c in fold_case(plain).chars {
    if not unicode.is_default_ignorable(c) { chars.push(plain_mark(c)) }
  }

  chars
}

// What lies between two pieces. That's `other` if it has anything but hyphens, and `closed` once
// its hyphen has been found to be in a part number.
type Gap = one_hyphen | several_hyphens | other | closed

// A whole word or a part of one, as "xk" and "1.5" are in "XK-1.5".
data Piece { gap_before: Gap, text: Text }

fn is_accent(c: Char) -> Bool { unicode.category(c) is :nonspacing_mark | :spacing_mark }

fn is_word_char(c: Char) -> Bool { unicode.is_letter(c) or unicode.is_digit(c) or is_accent(c) }

// A measurement keeps the marks in its number, as in "0.55kW", "1,500W", "1/2HP" or ".55kW".
fn is_mark_in_number(chars: [Char], at: Size) -> Bool {
  if chars[at] is not '.' | ',' | '/' { return false }
  before = chars.get(at - 1) else ' '
  after = chars.get(at + 1) else ' '
  after.is_digit() and (before.is_digit() or (chars[at] == '.' and before.is_space()))
}

fn pieces_of(chars: [Char]) -> List<Piece> {
  var pieces = List<Piece>(), text = "", gap = Gap.other
  pieces.reserve(chars.size.ceil_div(2))
  for at, c in chars {
    if c == '\'' { continue }
    is_hyphen = c is '-' | '\u{2010}'
    if is_word_char(c) or is_mark_in_number(chars, at) {
      text.push_char(c)
    } else if not text.is_empty() {
      pieces.push(Piece { gap_before: gap, text: replace(edit text, "") })
      gap = if is_hyphen { :one_hyphen } else { :other }
    } else {
      gap = if is_hyphen and gap is not :other { :several_hyphens } else { :other }
    }
  }

  if not text.is_empty() { pieces.push(Piece { gap_before: gap, text }) }
  pieces
}

pub fn has_digit(text: Str) -> Bool { text.chars.any(c => c.is_digit()) }

// Takes a whole run of pieces that have one hyphen between each two, as in "TS-100-BLK-XL".
fn is_part_number(run: [Piece]) -> Bool {
  run.size > 1 and run.any(piece => has_digit(piece.text)) and run.all(piece => {
    has_digit(piece.text)
      or piece.text.char_list().count(c => unicode.is_letter(c)) <= max_piece_letters
  })
}

fn close_gaps_in_part_numbers(edit pieces: [Piece]) {
  var start = 0
  for end in 1..=pieces.size {
    if pieces.get(end)?.gap_before == :one_hyphen { continue }
    if is_part_number(pieces[start..end]) {
      for edit piece in pieces[start + 1..end] { piece.gap_before = :closed }
    }

    start = end
  }
}

// A prefix joins the piece after its hyphen, as in "T-shirt" and "non-woven".
fn is_prefix(word: Str) -> Bool { (word.size == 1 and word[0].is_letter()) or word == "non" }

fn ends_word(gap: Gap, word: Str) -> Bool {
  match gap {
    :one_hyphen | :several_hyphens => not is_prefix(word)
    :other => true
    :closed => false
  }
}

// An accent belongs to the character before it, so it can't begin a word.
fn without_leading_accents(take text: Text) -> Text {
  (accents, rest) = unicode.split_prefix_where(text, c => is_accent(c))
  if accents.is_empty() { text } else { rest }
}

// Some of the words may be empty.
fn join_pieces(take pieces: List<Piece>) -> List<Text> {
  var words = List<Text>(), word = ""
  words.reserve(pieces.size + 1)
  for piece in take pieces {
    if ends_word(piece.gap_before, word) { words.push(replace(edit word, "")) }
    if word.is_empty() {
      word = without_leading_accents(take piece.text)
    } else {
      word.add(piece.text)
    }
  }

  words.push(word)
  words
}

// A bare number is usually a quantity or an order number, and would make a repeat look new.
fn is_meaningful(word: Str) -> Bool {
  word.chars.any(c => unicode.is_letter(c)) and not filler_words.has(word)
}

pub spec fn is_ascending(words: [Text]) -> Bool { words.strictly_sorted((a, b) => a < b) }

// Returns each word once, in sorted order. Two descriptions are identical if these are equal.
pub fn words_of(description: Str) -> List<Text> {
  claim is_ascending(result)

  var pieces = pieces_of(plain_chars(description))
  close_gaps_in_part_numbers(edit pieces)
  var words = join_pieces(pieces)
  words.retain(word => is_meaningful(word))
  words.sort()
  words.dedup()
  words
}
