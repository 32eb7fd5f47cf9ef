// Decides whether a description supports one more step down the tree. Testing and suggesting both
// take their steps here, so the thresholds are measured on the decisions that they'll be used on.
import ./codes { CodeList }
import ./history { Example }
import ./score { Score }
import ./threshold { Confidence, certain }
import ./tree { Tree }
import ./words { has_digit }

pub type MinExamples = Int where it >= 1

pub type Model {
  pub readonly tree: Tree,
  pub readonly list: CodeList,
  pub readonly min_examples: MinExamples,
  // These are found once, so that no step has to search the headings.
  words_with_homes: Set<Text>,
}
  claim every word: Text { @words_with_homes.has(word) == @tree.has_home(word) }

pub fn Model.new(training: [Example], take list: CodeList, min_examples: MinExamples) -> Model {
  claim result.tree.is_backed_by(training)
  claim identical(result.list, old list) and result.min_examples == min_examples

  trained = tree.train(training)
  Model { words_with_homes: trained.words_with_homes(), tree: trained, list, min_examples }
}

// The confidence is in the whole prefix, and not just in its last two digits.
pub data Candidate { prefix: Text, confidence: Confidence }

pub fn root() -> Candidate { Candidate { prefix: "", confidence: certain } }

// A step has no tipping words just if it goes to the only branch used, which means that no training
// example is under another branch of its fork.
pub data Step { to: Candidate, tipping_words: List<Text> }

// Why a suggestion goes no deeper.
pub type Stop =
  | no_known_words
  | mostly_unknown_words
  | complete
  | no_deeper_examples
  | retired
  | too_few_examples(prefix: Text, count: Int)
  | nothing_tips
  | stray_words(prefix: Text, words: List<Text>)
  | only_one_word(prefix: Text, word: Text)
  | foreign_words(heading: Text, words: List<Text>)
  | withheld(prefix: Text, Score)
  | no_threshold(digits: Int)
  | below_threshold(Candidate, Confidence)

pub type Decision = go(Step) | stop(Stop)

// What every suggested prefix and every alternative has to satisfy.
pub spec fn Model.is_fit_to_offer(self, prefix: Str) -> Bool {
  @list.has_code_under(prefix) and @tree.example_count(prefix) >= @min_examples
}

// Returns the reason that a branch can't be offered, whatever the description says.
pub fn Model.objection(self, prefix: Str) -> Stop? {
  claim (result is none) == (@list.has_branch(prefix) and @is_fit_to_offer(prefix))

  if not @list.is_current(prefix) { return :retired }
  count = @tree.example_count(prefix)
  if count < @min_examples { :too_few_examples(prefix, count) } else { none }
}

// Returns the branches directly below `from`, likeliest first, including any that can't be offered.
pub fn Model.candidates(self, from: Candidate, words: [Text]) -> List<Candidate> {
  claim result.size == @tree.child_count(from.prefix)
  claim every candidate in result { @tree.has_child(from.prefix, candidate.prefix) }
  claim every prefix: Text {
    if @tree.has_child(from.prefix, prefix) {
      any candidate in result { candidate.prefix == prefix }
    }
  }

  @tree.rank(from.prefix, words).map(child => {
    confidence = (F64(from.confidence) * child.probability).to_int(0, certain)
      else panic("a probability is from 0 to 1")
    Candidate { prefix: child.prefix, confidence }
  })
}

// Part numbers are expected to be new, so an unknown word with a digit doesn't count.
fn Model.may_name_new_goods(self, word: Str) -> Bool {
  claim result == (not @tree.knows(word) and every c in word.chars { c is not '0'..='9' })

  not @tree.knows(word) and not has_digit(word)
}

// To an importer of T-shirts, "cotton bed sheet" would otherwise read as just "cotton".
fn Model.is_mostly_unknown(self, words: [Text]) -> Bool {
  words.count(word => @may_name_new_goods(word)) > words.count(word => @tree.knows(word))
}

// A step with no rival has no tipping words, and rests on all the known ones.
spec fn Model.rests_on(self, step: Step, word: Text) -> Bool {
  if step.tipping_words.is_empty() { @tree.knows(word) } else { step.tipping_words.has(word) }
}

// Being the commoner branch isn't enough. If the leader has a rival, there's no step to it unless
// something in the description points there.
fn Model.tipped_step(
  self,
  parent: Str,
  leader: Candidate,
  rival: Candidate?,
  words: [Text],
) -> Step? {
  claim (result is none)
    == (rival is not none and not any word in words { @favors(parent, leader.prefix, rival, word) })
  claim if result is some(step) {
    step.to == leader and step.tipping_words.is_empty() == (rival is none)
  }

  claim if result is some(step) {
    (every word in step.tipping_words { words.has(word) }) and every word in words {
      @rests_on(step, word) == @favors(parent, leader.prefix, rival, word)
    }
  }

  other = rival else return Step { to: leader, tipping_words: [] }
  tipping_words = @tree.tipping_words(parent, leader.prefix, other.prefix, words, @min_examples)
  if tipping_words.is_empty() { none } else { Step { to: leader, tipping_words } }
}

// With no rival, the model is certain of anything. But a word that's new to the only branch used
// may mean that these goods are the first of another. The chapter has its own rule for unknown
// words, which is `stop_for_lone_word`.
fn Model.stop_for_stray_words(self, parent: Str, step: Step, words: [Text]) -> Stop? {
  if not step.tipping_words.is_empty() { return none }
  strays = words.filter(word => {
    (@tree.knows(word) and not @tree.has_seen(step.to.prefix, word))
      or (not parent.is_empty() and @may_name_new_goods(word))
  })

  if strays.is_empty() { none } else { :stray_words(step.to.prefix, strays) }
}

// To an importer of handbags, "leather shoes" would otherwise read as just "leather".
fn Model.stop_for_lone_word(self, parent: Str, step: Step, words: [Text]) -> Stop? {
  proved require every word in step.tipping_words { words.has(word) }
  proved require any word in words { @rests_on(step, word) }

  claim (result is none)
    == (parent != "" or not words.any(word => @may_name_new_goods(word)) or any first in words {
      any second in words {
        first != second and @rests_on(step, first) and @rests_on(step, second)
      }
    })

  if not parent.is_empty() or not words.any(word => @may_name_new_goods(word)) { return none }
  telling = if step.tipping_words.is_empty() {
    words.filter(word => @tree.knows(word))
  } else {
    copy step.tipping_words
  }

  first = try telling.first()
  if telling.all(word => word == first) { :only_one_word(step.to.prefix, first) } else { none }
}

// Says that a heading has never had a word, whose home is another heading.
pub fn Model.is_foreign(self, word: Text, heading: Str) -> Bool {
  claim result
    == (@tree.has_home(word)
      and not @tree.has_seen(heading, word)
      and every c in word.chars { c is not '0'..='9' })

  @words_with_homes.has(word) and not @tree.has_seen(heading, word) and not has_digit(word)
}

// Says that a fork is at or below a heading to which one of the words is foreign.
pub spec fn Model.has_foreign_word(self, parent: Str, words: [Text]) -> Bool {
  opaque

  any heading: Text {
    heading.size == 4
      and parent.starts_with(heading)
      and any word in words { @is_foreign(word, heading) }
  }
}

// A fork is blind to a word that it never had, so "organic wool T-shirt" would otherwise read as
// "organic T-shirt", and get the code for cotton.
fn Model.stop_for_foreign_words(self, parent: Str, words: [Text]) -> Stop? {
  claim (result is not none) == @has_foreign_word(parent, words)

  heading = try codes.heading(parent)
  foreign = words.filter(word => @is_foreign(word, heading))
  if foreign.is_empty() { none } else { :foreign_words(heading, foreign) }
}

// What every step below the heading has to satisfy.
pub spec fn Model.heeds_foreign_words(self, parent: Str, branch: Str, words: [Text]) -> Bool {
  not @has_foreign_word(parent, words)
    or not any other: Text { other != branch and @list.has_child(parent, other) }
}

// Says that a word tipped the step to a chapter. Any known word will do if it had no rival.
spec fn Model.points_to(self, word: Text, chapter: Step) -> Bool {
  (chapter.tipping_words.has(word) and @tree.has_seen(chapter.to.prefix, word))
    or (@tree.child_count("") == 1 and @tree.knows(word))
}

// What every step to a chapter has to satisfy.
pub spec fn Model.has_enough_words(self, chapter: Step, words: [Text]) -> Bool {
  not words.any(word => @may_name_new_goods(word)) or any first in words {
    any second in words {
      first != second and @points_to(first, chapter) and @points_to(second, chapter)
    }
  }
}

// Says that a step picked one of several listed branches, just because it was the only one used.
pub spec fn Model.picks_only_branch_used(self, parent: Str, step: Step) -> Bool {
  step.tipping_words.is_empty()
    and any other: Text { other != step.to.prefix and @list.has_child(parent, other) }
}

// What every step below the chapter has to satisfy.
pub spec fn Model.heeds_unknown_words(self, parent: Str, step: Step, words: [Text]) -> Bool {
  not words.any(word => @may_name_new_goods(word)) or not @picks_only_branch_used(parent, step)
}

// Says that a word speaks for the leader. With no rival, any known word does.
spec fn Model.favors(self, parent: Str, leader: Str, rival: Candidate?, word: Text) -> Bool {
  if rival is some(other) {
    @tree.tips(parent, leader, other.prefix, word, @min_examples)
  } else {
    @tree.knows(word)
  }
}

// All that a step to the leader needs, apart from a threshold.
spec fn Model.supports(self, parent: Str, leader: Str, rival: Candidate?, words: [Text]) -> Bool {
  known = words.count(word => @tree.knows(word))
  unknown = words.count(word => @may_name_new_goods(word))
  has_one_word = any word in words { @favors(parent, leader, rival, word) }
  has_two_words = any first in words {
    any second in words {
      first != second
        and @favors(parent, leader, rival, first)
        and @favors(parent, leader, rival, second)
    }
  }

  has_stray_word = any word in words { @tree.knows(word) and not @tree.has_seen(leader, word) }
  may_be_unused_branch = rival is none
    and (any other: Text { other != leader and @list.has_child(parent, other) })
    and (has_stray_word or (parent != "" and unknown > 0))

  @is_fit_to_offer(leader)
    and has_one_word
    and known > 0
    and unknown <= known
    and not may_be_unused_branch
    and (parent != "" or unknown == 0 or has_two_words)
    and @heeds_foreign_words(parent, leader, words)
}

// Only the leader is ever chosen. If it can't be, the runner-up doesn't take its place. The user is
// told the first reason for stopping that applies, so their order here matters.
pub fn Model.decide(self, parent: Str, candidates: [Candidate], words: [Text]) -> Decision {
  claim if result is :go(step) { @is_fit_to_offer(step.to.prefix) }
  claim if result is :go(step) { candidates.first() == step.to }
  claim if not words.any(word => @tree.knows(word)) { result is :stop(:no_known_words) }
  claim if result is :go(step) and parent == "" and candidates.size == @tree.child_count("") {
    @has_enough_words(step, words)
  }

  claim if result is :go(step) and parent != "" and codes.is_child(step.to.prefix, parent) {
    @heeds_unknown_words(parent, step, words)
  }

  claim if result is :go(step) {
    every word: Text {
      step.tipping_words.has(word)
        == (words.has(word)
          and candidates.get(1) is some(rival)
          and @tree.tips(parent, step.to.prefix, rival.prefix, word, @min_examples))
    }
  }

  // Nothing else stops a step.
  claim if candidates.first() is some(leader) and codes.is_child(leader.prefix, parent) {
    (result is :go(_)) == @supports(parent, leader.prefix, candidates.get(1), words)
  }

  if not words.any(word => @tree.knows(word)) { return :stop(:no_known_words) }
  if @is_mostly_unknown(words) { return :stop(:mostly_unknown_words) }
  listed_branches = @list.child_count(parent)
  if listed_branches == 0 { return :stop(:complete) }
  leader = candidates.first() else return :stop(:no_deeper_examples)
  if @objection(leader.prefix) is some(reason) { return :stop(reason) }
  step = @tipped_step(parent, leader, candidates.get(1), words) else return :stop(:nothing_tips)

  // A stray or a foreign word hints at another branch, so it only matters if the list has one.
  is_choice = listed_branches > 1
  if is_choice and @stop_for_stray_words(parent, step, words) is some(reason) {
    return :stop(reason)
  }

  if @stop_for_lone_word(parent, step, words) is some(reason) { return :stop(reason) }
  if is_choice and @stop_for_foreign_words(parent, words) is some(reason) { return :stop(reason) }
  :go(step)
}

// Returns the step that the model takes from a branch, before any threshold is applied. Only claims
// use it, to say that testing and suggesting each take these steps and no others.
pub fn Model.step_from(self, from: Candidate, words: [Text]) -> Step? {
  claim if result is some(step) { codes.is_child(step.to.prefix, from.prefix) }
  claim if result is some(step) and from.prefix == "" { @has_enough_words(step, words) }
  claim if result is some(step) and from.prefix != "" {
    @heeds_unknown_words(from.prefix, step, words)
  }

  claim if result is some(step) { @heeds_foreign_words(from.prefix, step.to.prefix, words) }

  :go(step) = @decide(from.prefix, @candidates(from, words), words) else return none
  step
}
