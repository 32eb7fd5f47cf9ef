// Decides whether a description supports one more step down the tree. Testing and suggesting both
// take their steps here, so the thresholds are measured on the decisions that they'll be used on.
import ./codes { CodeList }
import ./history { Example }
import ./threshold { Confidence, certain }
import ./tree { Tree }

pub type MinExamples = Int where it >= 1

pub type Model {
  pub readonly tree: Tree,
  pub readonly list: CodeList,
  pub readonly min_examples: MinExamples,
}

pub fn Model.new(training: [Example], take list: CodeList, min_examples: MinExamples) -> Model {
  claim result.tree.is_backed_by(training)
  claim identical(result.list, old list) and result.min_examples == min_examples

  Model { tree: tree.train(training), list, min_examples }
}

// The confidence is in the whole prefix, and not just in its last two digits.
pub data Candidate { prefix: Text, confidence: Confidence }

pub fn root() -> Candidate { Candidate { prefix: "", confidence: certain } }

// A step has no tipping words if the history has no other branch at its fork.
pub data Step { to: Candidate, tipping_words: List<Text> }

// Why a suggestion goes no deeper.
pub type Stop =
  | no_known_words
  | mostly_unknown_words
  | complete
  | no_history
  | retired
  | too_few_examples(prefix: Text, count: Int)
  | nothing_tips
  | stray_words(prefix: Text, words: List<Text>)
  | no_threshold(digits: Int)
  | below_threshold(Candidate, Confidence)

pub type Decision = go(Step) | stop(Stop)

// What every suggested prefix and every alternative has to satisfy.
pub spec fn Model.is_fit_to_offer(self, prefix: Str) -> Bool {
  @list.has_code_under(prefix) and @tree.example_count(prefix) >= @min_examples
}

// Returns the reason that a branch can't be offered, whatever the description says.
pub fn Model.objection(self, prefix: Str) -> Stop? {
  claim if result is none { @is_fit_to_offer(prefix) }

  if not @list.is_current(prefix) { return :retired }
  count = @tree.example_count(prefix)
  if count < @min_examples { :too_few_examples(prefix, count) } else { none }
}

// Returns the branches directly below `from`, likeliest first, including any that can't be offered.
pub fn Model.candidates(self, from: Candidate, words: [Text]) -> List<Candidate> {
  @tree.rank(from.prefix, words).map(child => {
    confidence = (F64(from.confidence) * child.probability).to_int(0, certain)
      else panic("a probability is from 0 to 1")
    Candidate { prefix: child.prefix, confidence }
  })
}

// To an importer of T-shirts, "cotton bed sheet" would otherwise read as just "cotton". Part
// numbers are expected to be new, so unknown words with a digit don't count.
fn Model.is_mostly_unknown(self, words: [Text]) -> Bool {
  unknown = words.count(word => not @tree.knows(word) and not word.chars.any(c => c.is_digit()))
  unknown > words.count(word => @tree.knows(word))
}

// Only the leader is ever chosen. If it can't be, the runner-up doesn't take its place.
pub fn Model.decide(self, parent: Str, candidates: [Candidate], words: [Text]) -> Decision {
  claim if result is :go(step) { @is_fit_to_offer(step.to.prefix) }
  claim if result is :go(step) { candidates.first() == step.to }
  claim if not words.any(word => @tree.knows(word)) { result is :stop(:no_known_words) }

  if not words.any(word => @tree.knows(word)) { return :stop(:no_known_words) }
  if @is_mostly_unknown(words) { return :stop(:mostly_unknown_words) }
  if @list.child_count(parent) == 0 { return :stop(:complete) }
  leader = candidates.first() else return :stop(:no_history)
  if @objection(leader.prefix) is some(reason) { return :stop(reason) }

  // Being the commoner branch isn't enough. Something in the description has to point there.
  if candidates.get(1) is some(rival) {
    tipping_words = @tree.tipping_words(leader.prefix, rival.prefix, words)
    if tipping_words.is_empty() { return :stop(:nothing_tips) }
    return :go(Step { to: leader, tipping_words })
  }

  // With no rival, the model is certain of anything. If the list has branches that the importer has
  // never used, a word from elsewhere in the history may mean that these goods are the first.
  if @list.child_count(parent) > 1 {
    strays = words.filter(word => @tree.knows(word) and not @tree.has_seen(leader.prefix, word))
    if not strays.is_empty() { return :stop(:stray_words(leader.prefix, strays)) }
  }

  :go(Step { to: leader, tipping_words: [] })
}
