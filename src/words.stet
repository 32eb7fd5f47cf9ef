// Turns a description into the words that the models see.
import unicode

const filler_words: Set<Text> =
  Set.of(["a", "an", "and", "for", "in", "of", "on", "or", "the", "to", "with"])

// This comes before normalizing, which would make "sweater™" into "sweaterTM", and ´ into an
// accent.
fn plain_mark(c: Char) -> Char {
  match c {
    '™' | '℠' | '\u{1f16a}'..='\u{1f16c}' => ' '
    '‘' | '’' | '`' | '´' | '\u{2bc}' | '\u{1fef}' | '\u{ff40}' => '\''
    else => c
  }
}

// An accent belongs to the word that has been read so far, and can't begin one.
fn is_word_char(c: Char, word: Str) -> Bool {
  unicode.is_letter(c)
    or unicode.is_digit(c)
    or (not word.is_empty() and unicode.category(c) is :nonspacing_mark | :spacing_mark)
}

// A bare number is usually a quantity or an order number, and would make a repeat look new.
fn is_meaningful(word: Str) -> Bool {
  word.chars.any(c => unicode.is_letter(c)) and not filler_words.has(word)
}

// The marks in "men's" and "T-shirt" don't end the word that has been read so far.
fn is_joiner(c: Char, word: Str) -> Bool {
  match c {
    '\'' => true
    '-' | '\u{2010}' => word.size == 1 and word[0].is_letter()
    else => unicode.is_default_ignorable(c)
  }
}

// Returns each word once, in sorted order. Two descriptions are identical if these are equal.
pub fn words_of(description: Str) -> List<Text> {
  claim every at in 1..result.size { result[at - 1] < result[at] }

  var plain = ""
  for c in description.chars { plain.push_char(plain_mark(c)) }

  var words = List<Text>(), word = ""
  for c in unicode.fold_full(unicode.nfkc(plain)).chars {
    if is_joiner(c, word) { continue }
    if is_word_char(c, word) { word.push_char(c) } else { words.push(replace(edit word, "")) }
  }

  words.push(word)
  words.retain(found => is_meaningful(found))
  words.sort()
  words.dedup()
  words
}
