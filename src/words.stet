// Turns a description into the words that the models see.
import unicode

const filler_words: Set<Text> =
  Set.of(["a", "an", "and", "for", "in", "of", "on", "or", "the", "to", "with"])

// In a part number, a piece with no digit is short. A longer one may name the goods, as in
// "shoes-42".
const max_piece_letters = 3

const dot_above: Char = '\u{307}'

// This comes before normalizing, which would make "sweater™" into "sweaterTM", and ´ into an
// accent. It comes after it too, for the slash that comes out of ½ and the apostrophe out of ŉ.
fn plain_mark(c: Char) -> Char {
  match c {
    '™' | '℠' | '\u{1f16a}'..='\u{1f16c}' => '®'
    '\u{2044}' | '\u{2215}' => '/'
    '‘' | '’' | '`' | '´' | '\u{2bc}' | '\u{1fef}' | '\u{ff40}' => '\''
    else => c
  }
}

// Normalizes text and takes away its case. Turkish pairs İ with i and I with ı, so all four are i.
fn fold_case(text: Str) -> Text {
  if text.is_ascii() { return text.lower_ascii() }

  var folded = "", is_on_i = false
  for c in unicode.fold_full(unicode.nfkd(text)).chars {
    if unicode.category(c) is not :nonspacing_mark { is_on_i = c is 'i' | 'ı' }
    if is_on_i and c == dot_above { continue }
    folded.push_char(if c == 'ı' { 'i' } else { c })
  }

  unicode.nfc(folded)
}

// Returns the visible characters, with one spelling for each.
fn plain_chars(description: Str) -> List<Char> {
  var plain = ""
  for c in description.chars { plain.push_char(plain_mark(c)) }

  var chars = List<Char>()
  chars.reserve(plain.size)
  for c in fold_case(plain).chars {
    if not unicode.is_default_ignorable(c) { chars.push(plain_mark(c)) }
  }

  chars
}

fn is_number_mark(c: Char) -> Bool { c is '.' | ',' | '/' }

// Says that a character is a mark in a number, as in "0.55kW", "1,500W", "1/2HP" or ".55kW".
fn is_in_number(chars: [Char], at: Size) -> Bool {
  if not is_number_mark(chars[at]) { return false }
  before = chars.get(at - 1) else ' '
  after = chars.get(at + 1) else ' '
  after.is_digit() and (before.is_digit() or (chars[at] == '.' and before.is_space()))
}

// An accent belongs to the word that has been read so far, and can't begin one.
fn is_word_char(c: Char, word: Str) -> Bool {
  unicode.is_letter(c)
    or unicode.is_digit(c)
    or (not word.is_empty() and unicode.category(c) is :nonspacing_mark | :spacing_mark)
}

// A bare number is usually a quantity or an order number, and would make a repeat look new.
fn is_meaningful(word: Str) -> Bool {
  word.chars.any(c => unicode.is_letter(c)) and not filler_words.has(word)
}

// The hyphens in "T-shirt" and "non-woven" don't end the word that has been read so far.
fn joins_next_piece(word: Str) -> Bool { (word.size == 1 and word[0].is_letter()) or word == "non" }

pub fn has_digit(text: Str) -> Bool { text.chars.any(c => c.is_digit()) }

// Takes a whole run of pieces that are joined by single hyphens, such as "ts-100-blk-xl".
fn is_part_number(run: Str) -> Bool {
  has_digit(run) and run.split('-').all(piece => {
    has_digit(piece) or piece.char_list().count(c => unicode.is_letter(c)) <= max_piece_letters
  })
}

// Takes text that has only hyphens and the characters of words, so any dot, comma or slash is in a
// number. Some of the words may be empty.
fn split_at_hyphens(compound: Str) -> List<Text> {
  runs = compound.split_text("--").map(run => {
    if is_part_number(run) { run.replace("-", "") } else { Text(run) }
  })

  var words = List<Text>(), word = ""
  for c in runs.join("--").chars {
    if c == '-' and joins_next_piece(word) { continue }
    if is_word_char(c, word) or is_number_mark(c) {
      word.push_char(c)
    } else {
      words.push(replace(edit word, ""))
    }
  }

  words.push(word)
  words
}

fn add_words(edit words: List<Text>, take compound: Text) {
  if compound.has('-') { words.append(split_at_hyphens(compound)) } else { words.push(compound) }
}

pub spec fn is_ascending(words: [Text]) -> Bool { words.strictly_sorted((a, b) => a < b) }

// Returns each word once, in sorted order. Two descriptions are identical if these are equal.
pub fn words_of(description: Str) -> List<Text> {
  claim every at in 1..result.size { result[at - 1] < result[at] }
  claim is_ascending(result)

  chars = plain_chars(description)
  var words = List<Text>(), compound = ""
  for at, c in chars {
    if c == '\'' { continue }
    if c is '-' | '\u{2010}' {
      compound.push('-')
    } else if is_word_char(c, compound) or is_in_number(chars, at) {
      compound.push_char(c)
    } else {
      add_words(edit words, replace(edit compound, ""))
    }
  }

  add_words(edit words, compound)
  words.retain(found => is_meaningful(found))
  words.sort()
  words.dedup()
  words
}
