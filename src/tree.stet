// A naive Bayes word model at every branch of the tariff tree.
//
// The tree has every code that was approved, even a rare or a retired one. Those can't be
// suggested, but they have to compete, or their goods would be pushed into whichever sibling is
// left.
import ./codes { is_child, is_under }
import ./history { Example }

// Each branch is credited with this fraction of a sighting of a word, at the rate that its parent
// has the word. So a word that siblings share is neutral, and one that was seen once is weak.
const smoothing = 0.2

// A word tips a decision if it makes the leader at least this many times likelier than its rival.
const tipping_ratio = 2

type Branch {
  examples: Int = 0,
  // How many of those examples have each word.
  word_counts: Map<Text, Int> = Map(),
  children: List<Text> = [],
}

spec fn Branch.sightings(self, word: Str) -> Int { @word_counts.get(word) else 0 }

fn Branch.learn(edit self, words: [Text]) {
  claim @examples == old @examples + 1 and @children == old @children
  claim every word: Text {
    @word_counts.has(word) == ((old @word_counts).has(word) or words.has(word))
  }

  claim every word: Text {
    @sightings(word) == (old self).sightings(word) + words.count_of(word)
  }

  @examples += 1
  for word in words { @word_counts.get_or_insert(word, 0) += 1 }
}

// Returns the share of this branch's examples that have the word, or none if none has.
fn Branch.rate(self, word: Str) -> F64? { F64(try @word_counts.get(word)) / F64(@examples) }

// Returns the smoothed chance that a description in this branch has the word.
fn Branch.likelihood(self, word: Str, parent_rate: F64) -> F64 {
  (F64(@word_counts.get(word) else 0) + smoothing) / (F64(@examples) + smoothing / parent_rate)
}

// The branches are keyed by their prefixes, and the root's is "".
pub type Tree { branches: Map<Text, Branch> }
  // Each branch that has an example competes at its parent's fork, just once, and nowhere else.
  claim every parent: Text, child: Text {
    @children(parent).count_of(child) == Int(is_child(child, parent) and @branches.has(child))
  }
  claim every prefix: Text {
    @branches.has(prefix) == (prefix == "" or @example_count(prefix) > 0)
  }

// Says that each branch has learned just the examples that are under it, and just their words.
pub spec fn Tree.is_backed_by(self, examples: [Example]) -> Bool {
  (every prefix: Text {
    @example_count(prefix) == examples.count(example => is_under(example.code, prefix))
  })
    and (every prefix: Text, word: Text {
      @has_seen(prefix, word)
        == any example in examples { is_under(example.code, prefix) and example.words.has(word) }
    })
    and every prefix: Text, word: Text {
      @sightings(prefix, word) == examples.sum(example => sightings_in(example, prefix, word))
    }
}

pub spec fn sightings_in(example: Example, prefix: Str, word: Text) -> Int {
  if is_under(example.code, prefix) { example.words.count_of(word) } else { 0 }
}

spec fn Tree.sightings(self, prefix: Str, word: Str) -> Int {
  if @branches.get(prefix) is some(branch) { branch.sightings(word) } else { 0 }
}

pub fn train(examples: [Example]) -> Tree {
  claim result.is_backed_by(examples)

  var tree = Tree { branches: Map.of_pairs([("", Branch {})]) }
  for at, example in examples {
    invariant tree.is_backed_by(examples[..at])

    tree.learn(example)
  }

  tree
}

// Says that all that has changed is that the example's branches of up to `digits` have learned it.
spec fn Tree.has_added(self, before: Tree, example: Example, digits: Int) -> Bool {
  (every prefix: Text {
    is_done = is_under(example.code, prefix) and prefix.size <= digits
    @example_count(prefix) == before.example_count(prefix) + Int(is_done)
  })
    and (every prefix: Text, word: Text {
      is_done = is_under(example.code, prefix) and prefix.size <= digits
      @has_seen(prefix, word)
        == (before.has_seen(prefix, word) or (is_done and example.words.has(word)))
    })
    and (every prefix: Text, word: Text {
      @sightings(prefix, word)
        == before.sightings(prefix, word)
          + if prefix.size <= digits { sightings_in(example, prefix, word) } else { 0 }
    })
}

fn Tree.learn(edit self, example: Example) {
  claim @has_added(old self, example, example.code.size)

  @branches[""].learn(example.words)
  prefixes = codes.prefixes(example.code)
  for at, prefix in prefixes {
    invariant @has_added(old self, example, at * codes.level_digits)

    // The code has just one branch of this length.
    prove every other: Text {
      (is_under(example.code, other) and other.size <= (at + 1) * 2)
        == (other == prefix or (is_under(example.code, other) and other.size <= at * 2))
    }

    @learn_at(prefix, example.words)
  }
}

fn Tree.learn_at(edit self, prefix: Str, words: [Text]) {
  proved require prefix.size % 2 == 0

  claim every other: Text {
    @example_count(other) == (old self).example_count(other) + Int(other == prefix)
  }

  claim every other: Text, word: Text {
    @has_seen(other, word)
      == ((old self).has_seen(other, word) or (other == prefix and words.has(word)))
  }

  claim every other: Text, word: Text {
    @sightings(other, word)
      == (old self).sightings(other, word) + if other == prefix { words.count_of(word) } else { 0 }
  }

  if not @branches.has(prefix) { @branches[codes.parent(prefix)].children.push(prefix) }
  @branches.get_or_insert(prefix, Branch {}).learn(words)
}

pub fn Tree.example_count(self, prefix: Str) -> Int { @branches.get(prefix)?.examples else 0 }

fn Tree.word_count(self, prefix: Str, word: Str) -> Int {
  @branches.get(prefix)?.word_counts.get(word) else 0
}

spec fn Tree.children(self, prefix: Str) -> [Text] { @branches.get(prefix)?.children else [] }

pub spec fn Tree.child_count(self, prefix: Str) -> Int { @children(prefix).size }

// Says that a branch is directly below `parent`, and has been used.
pub spec fn Tree.has_child(self, parent: Str, child: Str) -> Bool {
  is_child(child, parent) and @example_count(child) > 0
}

pub fn Tree.has_seen(self, prefix: Str, word: Str) -> Bool {
  @branches.get(prefix) is some(branch) and branch.word_counts.has(word)
}

pub fn Tree.knows(self, word: Str) -> Bool { @has_seen("", word) }

// Says that more than half of the examples that have a word are under one heading, its home.
pub spec fn Tree.has_home(self, word: Text) -> Bool {
  opaque

  any heading: Text { @is_home(heading, word) }
}

spec fn Tree.is_home(self, heading: Str, word: Text) -> Bool {
  heading.size == 4
    and @has_seen(heading, word)
    and 2 * @sightings(heading, word) > @sightings("", word)
}

fn Tree.words_at_home(self, prefix: Str) -> List<Text> {
  claim every word: Text { result.has(word) == @is_home(prefix, word) }

  if prefix.size != codes.heading_digits { return [] }
  @branches[prefix].word_counts.keys()
    .filter(word => 2 * @word_count(prefix, word) > @word_count("", word))
}

pub fn Tree.words_with_homes(self) -> Set<Text> {
  claim every word: Text { result.has(word) == @has_home(word) }

  var found = Set<Text>()
  for prefix, _ in @branches {
    invariant every word: Text {
      found.has(word) == any heading: Text { not _rest.has(heading) and @is_home(heading, word) }
    }

    found.extend(@words_at_home(prefix))
  }

  found
}

pub data Ranked { prefix: Text, probability: F64 }

// Returns the branches directly below `parent`, likeliest first, given that the goods are in it.
// A word that's missing from a description counts for nothing, since it may just be unsaid.
pub fn Tree.rank(self, parent: Str, words: [Text]) -> List<Ranked> {
  claim result.size == @child_count(parent)
  claim every child in result { @has_child(parent, child.prefix) }
  claim every prefix: Text {
    if @has_child(parent, prefix) {
      any child in result { child.prefix == prefix }
    }
  }

  fork = @branches[parent]
  rates = words.map(word => fork.rate(word))
  scores = fork.children.map(prefix => {
    child = @branches[prefix]
    var score = F64(child.examples).ln()
    for at, word in words {
      if rates[at] is some(rate) { score += child.likelihood(word, rate).ln() }
    }

    score
  })

  // Taking off the best score keeps a long description's weights from all rounding to zero.
  best = scores.max_by(score => score) else return []
  weights = scores.map(score => (score - best).exp())
  total = weights.sum()
  ranked = List.filled_by(weights.size, at => Ranked {
    prefix: fork.children[at],
    probability: weights[at] / total,
  })

  ranked.sorted_by(child => (-child.probability, child.prefix[..]))
}

// The smoothed chance that a description under `child` has the word, from the counts alone.
spec fn Tree.chance(self, parent: Str, child: Str, word: Str) -> F64 {
  parent_rate = F64(@sightings(parent, word)) / F64(@example_count(parent))
  (F64(@sightings(child, word)) + 0.2) / (F64(@example_count(child)) + 0.2 / parent_rate)
}

// Says that a word's share of the examples under `leader` is at least twice its share of those
// under the fork's other branches together. A code that ends at the fork is under none of them.
spec fn Tree.has_twice_the_share(self, parent: Str, leader: Str, word: Str) -> Bool {
  others = @children(parent).filter(child => child != leader)
  @sightings(leader, word) * others.sum(other => @example_count(other))
    >= 2 * others.sum(other => @sightings(other, word)) * @example_count(leader)
}

// Says that a word was seen under `leader`, and either makes it twice as likely as `rival`, or sets
// it apart on plain counts.
pub spec fn Tree.tips(
  self,
  parent: Str,
  leader: Str,
  rival: Str,
  word: Str,
  min_examples: Int,
) -> Bool {
  opaque

  by_counts = not @has_seen(rival, word)
    and @sightings(leader, word) >= min_examples
    and @has_twice_the_share(parent, leader, word)
  @has_seen(leader, word)
    and (@chance(parent, leader, word) / @chance(parent, rival, word) >= 2.0 or by_counts)
}

// Smoothing makes a small rival look like its parent, even in words that it never had. So those
// are also judged on plain counts, against all of the leader's siblings.
fn Tree.tips_by_counts(
  self,
  parent: Str,
  leader: Str,
  rival: Str,
  word: Str,
  min_examples: Int,
) -> Bool {
  claim result
    == (not @has_seen(rival, word)
      and @sightings(leader, word) >= min_examples
      and @has_twice_the_share(parent, leader, word))

  if @has_seen(rival, word) { return false }
  seen = @word_count(leader, word)
  if seen < min_examples { return false }
  siblings = @branches[parent].children.filter(child => child != leader)
  seen_elsewhere = siblings.sum(sibling => @word_count(sibling, word))
  examples_elsewhere = siblings.sum(sibling => @example_count(sibling))
  seen * examples_elsewhere >= tipping_ratio * seen_elsewhere * @example_count(leader)
}

// Returns the words that clearly favor `leader` over its sibling `rival`, strongest first.
pub fn Tree.tipping_words(
  self,
  parent: Str,
  leader: Str,
  rival: Str,
  words: [Text],
  min_examples: Int,
) -> List<Text> {
  claim every word in result { words.has(word) and @has_seen(leader, word) }
  claim every word in words {
    result.has(word) == @tips(parent, leader, rival, word, min_examples)
  }

  var tipping = List<(F64, Text)>()
  for at, word in words {
    invariant every found in tipping {
      words.has(found.1) and @tips(parent, leader, rival, found.1, min_examples)
    }

    invariant every done in words[..at] {
      if @tips(parent, leader, rival, done, min_examples) {
        any found in tipping { found.1 == done }
      }
    }

    if not @has_seen(leader, word) { continue }
    rate = @branches[parent].rate(word) else panic("a parent has its children's words")
    ratio = @branches[leader].likelihood(word, rate) / @branches[rival].likelihood(word, rate)
    if ratio >= F64(tipping_ratio) or @tips_by_counts(parent, leader, rival, word, min_examples) {
      tipping.push((ratio, word))
    }
  }

  tipping.sort_by(((ratio, _)) => -ratio)
  tipping.map(((_, word)) => word)
}
