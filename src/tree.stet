// A naive Bayes word model at every branch of the tariff tree.
//
// The tree has every code that was approved, even a rare or a retired one. Those can't be
// suggested, but they have to compete, or their goods would be pushed into whichever sibling is
// left.
import ./codes
import ./history { Example }

// Each branch is credited with this fraction of a sighting of a word, at the rate that its parent
// has the word. So a word that siblings share is neutral, and one that was seen once is weak.
const smoothing = 0.2

// A word tips a decision if it makes the leader at least this many times likelier than its rival.
const tipping_ratio = 2.0

type Branch {
  examples: Int = 0,
  // How many of those examples have each word.
  word_counts: Map<Text, Int> = Map(),
  children: List<Text> = [],
}

fn Branch.learn(edit self, words: [Text]) {
  claim @examples == old @examples + 1
  claim every word: Text {
    @word_counts.has(word) == ((old @word_counts).has(word) or words.has(word))
  }

  @examples += 1
  for word in words { @word_counts.increment(word) }
}

// Returns the share of this branch's examples that have the word, or none if none has.
fn Branch.rate(self, word: Str) -> F64? { F64(try @word_counts.get(word)) / F64(@examples) }

// Returns the smoothed chance that a description in this branch has the word.
fn Branch.likelihood(self, word: Str, parent_rate: F64) -> F64 {
  (F64(@word_counts.get(word) else 0) + smoothing) / (F64(@examples) + smoothing / parent_rate)
}

// The branches are keyed by their prefixes, and the root's is "".
pub type Tree { branches: Map<Text, Branch> }

// Says that the tree has no example, and no word, that isn't among these.
pub spec fn Tree.is_backed_by(self, examples: [Example]) -> Bool {
  (every prefix: Text {
    @example_count(prefix) <= examples.count(example => example.code.starts_with(prefix))
  })
    and every prefix: Text, word: Text {
      not @has_seen(prefix, word) or any example in examples { example.words.has(word) }
    }
}

pub fn train(examples: [Example]) -> Tree {
  claim result.is_backed_by(examples)

  var tree = Tree { branches: Map.of_pairs([("", Branch {})]) }
  for at, example in examples {
    invariant tree.is_backed_by(examples[..at])

    tree.learn(example)
  }

  tree
}

fn Tree.learn(edit self, example: Example) {
  claim every prefix: Text {
    @example_count(prefix)
      <= (old self).example_count(prefix) + Int(example.code.starts_with(prefix))
  }

  claim every prefix: Text, word: Text {
    not @has_seen(prefix, word) or (old self).has_seen(prefix, word) or example.words.has(word)
  }

  @branches[""].learn(example.words)
  prefixes = codes.prefixes(example.code)
  for at, prefix in prefixes {
    invariant every other: Text {
      @example_count(other)
        <= (old self).example_count(other)
          + Int(example.code.starts_with(other) and other.size <= at * codes.level_digits)
    }

    invariant every other: Text, word: Text {
      not @has_seen(other, word) or (old self).has_seen(other, word) or example.words.has(word)
    }

    if not @branches.has(prefix) { @branches[codes.parent(prefix)].children.push(prefix) }
    @branches.get_or_insert(prefix, Branch {}).learn(example.words)
  }
}

pub fn Tree.example_count(self, prefix: Str) -> Int { @branches.get(prefix)?.examples else 0 }

pub spec fn Tree.child_count(self, prefix: Str) -> Int {
  @branches.get(prefix)?.children.size else 0
}

pub fn Tree.has_seen(self, prefix: Str, word: Str) -> Bool {
  @branches.get(prefix) is some(branch) and branch.word_counts.has(word)
}

pub fn Tree.knows(self, word: Str) -> Bool { @has_seen("", word) }

pub data Ranked { prefix: Text, probability: F64 }

// Returns the branches directly below `parent`, likeliest first, given that the goods are in it.
// A word that's missing from a description counts for nothing, since it may just be unsaid.
pub fn Tree.rank(self, parent: Str, words: [Text]) -> List<Ranked> {
  fork = @branches[parent]
  rates = words.map(word => fork.rate(word))
  scores = fork.children.map(prefix => {
    child = @branches[prefix]
    var score = F64(child.examples).ln()
    for at, word in words {
      if rates[at] is some(rate) { score += child.likelihood(word, rate).ln() }
    }

    score
  })

  // Taking off the best score keeps a long description's weights from all rounding to zero.
  best = scores.max_by(score => score) else return []
  weights = scores.map(score => (score - best).exp())
  total = weights.sum()
  ranked = List.filled_by(weights.size, at => Ranked {
    prefix: fork.children[at],
    probability: weights[at] / total,
  })

  ranked.sorted_by(child => (-child.probability, child.prefix[..]))
}

// Returns the words that clearly favor `leader` over its sibling `rival`, strongest first.
pub fn Tree.tipping_words(self, leader: Str, rival: Str, words: [Text]) -> List<Text> {
  claim every word in result { words.has(word) and @has_seen(leader, word) }

  var tipping = List<(F64, Text)>()
  for word in words {
    if not @has_seen(leader, word) { continue }
    rate =
      @branches[codes.parent(leader)].rate(word) else panic("a parent has its children's words")
    ratio = @branches[leader].likelihood(word, rate) / @branches[rival].likelihood(word, rate)
    if ratio >= tipping_ratio { tipping.push((ratio, word)) }
  }

  tipping.sort_by(((ratio, _)) => -ratio)
  tipping.map(((_, word)) => word)
}
