test "case, order, punctuation, repeats, numbers and filler don't make a new description" {
  description = each(
    "Men's cotton T-shirt",
    "  T-SHIRT,COTTON (MEN’S) ",
    "500 tshirt of 100% cotton/cotton for mens",
    "ｍｅｎｓ cot\u{ad}ton\tt-shirt",
  )
  expect words_of(description) == ["cotton", "mens", "tshirt"]
}

expect words_of("stainless-steel M8 bolt 2-pack") == ["bolt", "m8", "pack", "stainless", "steel"]
expect words_of("CAFE\u{301} Größe") == words_of("café GRÖSSE")
expect words_of("T\u{2010}shirt") == ["tshirt"]
expect words_of("a an and for in of on or the to with").is_empty()
expect words_of("कपास") == ["कपास"]
expect words_of(each("", " -- ", "12 of 100")).is_empty()

expect words_of("cotton T-shirt™") == ["cotton", "tshirt"]
expect words_of(each("men´s", "men‘s", "men`s", "menʼs")) == ["mens"]

test "any text gives distinct words, whichever half comes first" (first: Text, second: Text) {
  words = words_of("{first} {second}")
  expect words == words_of("{second} {first}")
  expect Set.of(words).size == words.size
}
