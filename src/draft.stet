// A sentence in progress: all of its readings, each with what its finished clauses would bring
// about.
import ./grammar { Reading, Slot }
import ./meaning { Objection, Outcome }
import ./stage { Stage }

pub type Refusal = ungrammatical | unfinished | impossible(Text)

// A reading that has met an objection is kept. If it were dropped, a more far-fetched one would
// take its place, and "stole the cake from the dragon" would pass when the dragon had no cake.
data Branch { reading: Reading, outcome: Frozen<Outcome>, objection: Text? = none }

// The least strained branch comes first. `used_names` has each word of the story so far that could
// be a name, since the stage lacks those of the clause under way, and those it doesn't track.
pub type Draft { start: Frozen<Stage>, branches: List<Branch>, used_names: Frozen<Set<Text>> }
  // However the sentence is read, it brings nothing back and changes nobody's noun.
  claim all_follow(@branches, @start.value)

spec fn all_follow(branches: [Branch], start: Stage) -> Bool {
  every branch in branches { branch.outcome.stage.follows(start) }
}

pub data Sentence { outcome: Outcome, strain: Int, ends_in_unknown_verb: Bool }

pub fn Draft.new(scene: Stage) -> Draft {
  first = Branch { reading: Reading.new(), outcome: Frozen.of(Outcome { stage: scene }) }
  Draft { start: Frozen.of(scene), branches: [first], used_names: Frozen.of(Set<Text>()) }
}

// Begins the story's next sentence, on the stage that this one leaves.
pub fn Draft.sequel(self, scene: Stage) -> Draft {
  Draft { ..Draft.new(scene), used_names: @used_names }
}

// Returns the stage as it was before this sentence.
pub fn Draft.stage(self) -> read Stage { @start.value }

// Returns what the least strained reading needs next, or none if it's whole.
pub fn Draft.need(self) -> Slot? { @branches[0].reading.need() }

// Returns how far-fetched the least strained reading is.
pub fn Draft.strain(self) -> Int { @branches[0].reading.strain }

// Returns true if the name, which is in lower case, may be or have been anyone's or anything's.
pub fn Draft.is_taken(self, name: Str) -> Bool {
  @used_names.value.has(name) or @stage().find(name) is not none
}

// Visits each reading, with the stage that its last clause starts from.
pub fn Draft.each_reading(self, visit: fn(Reading, Stage)) {
  for branch in @branches { visit(branch.reading, branch.outcome.stage) }
}

pub fn Draft.with_word(self, spelling: Str) -> Draft {
  // A word changes no facts, until the sentence ends.
  claim if succeeds { identical(result.stage(), @stage()) }

  word = @start.value.look_up(spelling)
  var grown = List<Branch>()
  for branch in @branches {
    invariant all_follow(grown, @start.value)

    for reading in take branch.reading.advance(word) { grown.push(branch.followed_by(reading)) }
  }

  if grown.is_empty() { fail Refusal.ungrammatical }
  grown.sort_by(branch => (branch.reading.strain, branch.objection is not none))

  // Readings that differ only in earlier clauses would multiply with each "and", so the best
  // stands.
  var branches = List<Branch>()
  for branch in take grown {
    if not branches.any(kept => kept.has_same_future(branch)) { branches.push(branch) }
  }

  var used_names = copy @used_names
  if word.as_name() is some(name) and not used_names.value.has(name) {
    _ = used_names.edit_value(names => names.add(name))
  }

  Draft { start: @start, branches, used_names }
}

fn Branch.followed_by(self, take reading: Reading) -> Branch {
  claim result.outcome.stage.follows(@outcome.stage)

  finished = reading.take_finished()
  var branch = Branch { reading, outcome: @outcome, objection: @objection }
  for clause in finished {
    if branch.objection is not none { break }
    var outcome = copy branch.outcome.value
    outcome.tell(clause) catch objection {
      branch.objection = objection.reason
      break
    }

    branch.outcome = Frozen.of(outcome)
  }

  branch
}

fn Branch.has_same_future(self, other: Branch) -> Bool {
  @reading.expected == other.reading.expected and @reading.clause == other.reading.clause
}

fn Branch.close(self) -> Sentence {
  if @objection is some(reason) { fail Objection { reason } }
  var outcome = copy @outcome.value
  outcome.tell(@reading.clause)
  Sentence { outcome, strain: @reading.strain, ends_in_unknown_verb: @reading.ends_in_unknown_verb }
}

// Ends the sentence here. It means what the least strained of its whole readings says.
pub fn Draft.close(self) -> Sentence {
  claim if succeeds { result.outcome.stage.follows(@stage()) }

  var refusal = Refusal.unfinished, least_strain: Int? = none
  for branch in @branches {
    if branch.reading.need() is not none { continue }
    if least_strain is some(least) and branch.reading.strain > least { break }
    least_strain = branch.reading.strain
    return branch.close() catch objection {
      if refusal == :unfinished { refusal = :impossible(objection.reason) }
      continue
    }
  }

  fail refusal
}

// Ends the sentence here, and begins another on the stage that it leaves. This is only for claims.
pub fn Draft.next_sentence(self) -> Draft { @sequel(@close().outcome.stage) }

pub fn Draft.can_finish_with(self, words: [Text]) -> Bool {
  _ = @finish(words) catch _ { return false }
  true
}

// Adds the words, and ends the sentence.
pub fn Draft.finish(self, words: [Text]) -> Sentence {
  var draft = copy self
  for word in words { draft = draft.with_word(word) }
  draft.close()
}
