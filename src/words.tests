test "case, order, punctuation, repeats, numbers and filler don't make a new description" {
  description = each(
    "Men's cotton T-shirt",
    "  T-SHIRT,COTTON (MEN’S) ",
    "500 tshirt of 100% cotton/cotton for mens",
    "ｍｅｎｓ cot\u{ad}ton\tt-shirt",
  )
  expect words_of(description) == ["cotton", "mens", "tshirt"]
}

expect words_of("stainless-steel M8 bolt 2-pack") == ["bolt", "m8", "pack", "stainless", "steel"]
expect words_of("CAFE\u{301} Größe") == words_of("café GRÖSSE")
expect words_of("T\u{2010}shirt") == ["tshirt"]
expect words_of("a an and for in of on or the to with").is_empty()
expect words_of("कपास") == ["कपास"]
expect words_of(each("", " -- ", "12 of 100")).is_empty()

expect words_of("cotton T-shirt™") == ["cotton", "tshirt"]
expect words_of(each("men´s", "men‘s", "men`s", "menʼs")) == ["mens"]

const apostrophes = "'‘’`´\u{1fef}＇\u{ff40}"

// These stand for letters, as ㎏ does for kg. The ranges are of enclosed letters, radicals and
// units.
fn is_abbreviation(c: Char) -> Bool {
  "₨℀℁℃℅℆℉№℡℻﷼".chars.any(other => other == c)
    or c is '\u{249c}'..='\u{24e9}' | '\u{2e80}'..='\u{2fd5}' | '\u{3192}'..='\u{33ff}'
    or c is '\u{1f110}'..='\u{1f14f}' | '\u{1f190}' | '\u{1f200}'..='\u{1f251}'
    or c is '\u{1ccd6}'..='\u{1ccef}'
}

test "punctuation and symbols only separate words, unless they're apostrophes" {
  marks = List.filled_by(0x2_0000, at => Char.of(u32(at))).filter_map(c => c)
  expect marks.filter(c => {
    expected = if apostrophes.chars.any(other => other == c) { "hatwool" } else { "hat wool" }
    unicode.is_punctuation_or_symbol(c)
      and not is_abbreviation(c)
      and words_of("{c}hat{c}wool{c}").join(" ") != expected
  }) == []
}

test "any text gives distinct words, whichever half comes first" (first: Text, second: Text) {
  words = words_of("{first} {second}")
  expect words == words_of("{second} {first}")
  expect Set.of(words).size == words.size
}

table Hyphenated  | written: Str              | words: Str {
  part_number     | "XK-200"                  | "xk200"
  many_pieces     | "TS-100-BLK-XL"           | "ts100blkxl"
  late_digit      | "AB-CD-7"                 | "abcd7"
  long_with_digit | "model3-XL"               | "model3xl"
  other_hyphens   | "XK\u{2011}200\u{ff0d}B"  | "xk200b"
  wide_letters    | "ÄÖİ-200"                 | "äöi200"
  outer_hyphens   | "-XK-200- hat"            | "hat xk200"
  beside_a_dash   | "shoes--XK-200--navy"     | "navy shoes xk200"
  long_first      | "shoes-42"                | "shoes"
  long_last       | "XK-200-navy"             | "navy xk"
  long_between    | "XK-200-navy-TS-100"      | "navy ts xk"
  apostrophe      | "men's-42"                | "mens"
  tshirt          | "T-shirt-42"              | "tshirt"
  spaced          | "XK 200"                  | "xk"
  two_hyphens     | "XK--200"                 | "xk"
  no_digit        | "tie-dye"                 | "dye tie"
  range           | "10-20"                   | ""
  non             | "NON-woven"               | "nonwoven"
  non_inside      | "bag-non\u{2011}woven-42" | "bag nonwoven"
  non_spaced      | "non leather"             | "leather non"
  non_dangling    | "non- leather"            | "leather non"
  prefix_and_dash | "T--shirt non---woven"    | "nonwoven tshirt"
  loose_accents   | "\u{301}hat-\u{301}wool"  | "hat wool"
  ends_in_non     | "canon-lens"              | "canon lens"
}

test "a hyphen only joins the pieces that belong together" {
  case = each(Hyphenated.all)
  expect words_of(case.written).join(" ") == case.words
}

table PieceKind | text: Str {
  short         | "xk"
  longest       | "blk"
  too_long      | "navy"
  number        | "200"
  mixed         | "model3"
}

test "a run is joined whole if it's a part number, and otherwise not at all" (
  pieces: List<PieceKind>,
) {
  texts = pieces.map(piece => piece.text)
  is_joined = (pieces.has(:number) or pieces.has(:mixed)) and not pieces.has(:too_long)
  expect words_of(texts.join("-")) == words_of(texts.join(if is_joined { "" } else { " " }))
}

table Mark | text: Str {
  dot      | "."
  comma    | ","
  slash    | "/"
}

test "a measurement is one word, with its number as it was written" (
  first: u8?,
  second: u8,
  rest: List<(Mark, u8)>,
) {
  start = if first is some(digits) { "{digits}" } else { "." }
  number = "{start}{second}" + rest.map(((mark, digits)) => "{mark.text}{digits}").join("")
  for description in [
    "{number}kW motor",
    "motor {number}kW.",
    "motor,\u{a0}{number}-kW",
    "{number}kW-motor",
  ] {
    expect words_of(description) == ["{number}kw", "motor"]
  }

  expect words_of("motor {number}") == ["motor"]
}

table Measured     | written: Str                 | words: Str {
  fraction         | "½HP"                        | "1/2hp"
  other_slashes    | "1\u{2044}2HP 1\u{2215}2HP"  | "1/2hp"
  mixed_number     | "1½HP 1-1/2HP"               | "11/2hp"
  wide             | "０．５５ｋＷ"               | "0.55kw"
  invisible        | "0\u{200e}.\u{200b}55kW"     | "0.55kw"
  comma_or_dot     | "0,55kW 0.55kW"              | "0,55kw 0.55kw"
  part_number      | "XK-1.5"                     | "xk1.5"
  after_a_hyphen   | "motor-0.55kW"               | "0.55kw motor"
  after_a_tab      | "motor\t.55kW"               | ".55kw motor"
  after_a_letter   | "motor.55kW"                 | "55kw motor"
  after_a_mark     | "(.55kW) motor™.55kW ..55kW" | "55kw motor"
  only_a_dot_leads | ",55kW /55kW"                | "55kw"
  two_marks        | "1..5kW 1,.5kW 6'/5kW"       | "5kw"
  before_a_letter  | "M8,nut M8/M10."             | "m10 m8 nut"
  other_digits     | "٠.٥kW"                      | "٥kw"
  bare             | "0.55 .5 1,500 ½ 1.5-2.5"    | ""
}

test "a dot, a comma or a slash only stays in a word if it's in a number" {
  case = each(Measured.all)
  expect words_of(case.written).join(" ") == case.words
}

test "no letter's case makes a new description, by Unicode's rules or by Turkish ones" {
  chars = List.filled_by(0x2_0000, at => Char.of(u32(at))).filter_map(c => c)
  letters = chars.filter(c => unicode.is_lower(c) or unicode.is_upper(c))

  // With an added accent, a letter is decomposed. Otherwise making ᾳ into ΑΙ would move the accent.
  accent = each("", "\u{301}", "\u{307}", "\u{323}")
  written = letters.map(c => if accent == "" { "x{c}x" } else { unicode.nfd("x{c}{accent}x") })
  expect written.filter(word => {
    recased = [
      unicode.upper(word),
      unicode.lower(word),
      unicode.upper(word.replace("i", "İ")),
      unicode.lower(word.replace("İ", "i").replace("I", "ı")),
    ]
    recased.any(other => words_of(other) != words_of(word))
  }) == []
}

expect words_of("{each("İ", "I", "ı", "i", "I\u{307}", "i\u{307}")}-profil") == ["iprofil"]
expect words_of("ÍÏŻĖŞ 한글") == ["íïżėş", "한글"]
