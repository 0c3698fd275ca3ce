// The partner: it listens, keeps a hope that's still possible, and answers with one word.
import random { Rng }
import ./agenda { Agenda, Aim, Origin }
import ./draft { Draft }
import ./hope
import ./offers { Offers }
import ./prose { capitalized }
import ./stage { Stage }
import ./steering { Ending }
import ./story { Word }
import ./wordings { Words }

// What a finished sentence did. The player is told all of this at once.
pub data Report { skipped: List<Text>, changes: List<Text>, fulfilled_hope: Text? }

// What the partner keeps to itself until the story is over.
pub type Thought =
  | hoped(Text, Origin)
  | planned(List<Text>)
  | meant(Words)  // the rest of the sentence, of which it spoke the first word
  | fulfilled
  | set_aside
  | gave_up(reason: Text)
  | foresaw_loss(reason: Text)  // It gave up in the middle of a sentence.

// The partner may end the player's sentence before it speaks, and may end one with its word.
pub data Reply { before: Report?, word: Word, after: Report? }

pub type Partner {
  pub readonly sentence: Draft,
  pub readonly aim: Aim,
  pub readonly agenda: Agenda,
  pub readonly said: Words = [],
  pub readonly expected: Words? = none,  // what's left of the ending that it last chose
  pub readonly offers: Offers = Offers.new(),
  spoken: List<Size> = [],   // the positions of its own words in `said`
  plan: List<Text>? = none,  // the last one that it noted
  rng: Rng,
}
  // It never holds on to a hope that the finished sentences have made impossible.
  claim @aim.hope.is_possible(@sentence.stage().world)

  // Nor does it ever hope for a child's wedding, or keep one for later.
  claim @aim.hope.spares_children(@sentence.stage())
  claim @agenda.spares_children(@sentence.stage()) and @offers.spares_children(@sentence.stage())

// Returns true if no sentence is under way, or the partner knows words that would finish it.
pub fn Partner.has_way_out(self) -> Bool {
  if @said.is_empty() { return true }
  words = @expected else return false
  next = words.first() else return false
  @sentence.with_word(next).can_finish_with(words[1..]) catch _ { false }
}

// Returns true if `ending` is the word that it has just spoken, and then all that it expects.
pub spec fn Partner.had_in_mind(self, ending: [Text], spoken: Str) -> Bool {
  ending.size > 0
    and (spoken == ending[0] or spoken == capitalized(ending[0]))
    and if @expected is some(rest) { ending[1..] == rest } else { ending.size == 1 }
}

pub spec fn turn_count(thoughts: [Thought]) -> Int {
  thoughts.count(thought => thought is :meant(_))
}

pub spec fn has_no_turn(thoughts: [Thought]) -> Bool {
  every thought in thoughts { thought is not :meant(_) }
}

// Returns true if whatever has been added to the thoughts isn't an intended ending.
pub spec fn adds_no_turn(before: [Thought], after: [Thought]) -> Bool {
  turn_count(after) == turn_count(before) and (has_no_turn(after) or not has_no_turn(before))
}

pub fn Partner.new(scene: Stage, take rng: Rng, edit thoughts: List<Thought>) -> Partner {
  own = hope.invent(scene, scene.world, edit rng)
  thoughts.push(:hoped(own.narrate(scene), :fresh))
  Partner { sentence: Draft.new(scene), aim: Aim { hope: own }, agenda: Agenda.new(own), rng }
}

// Adds either side's word to the sentence, and returns it as it's to be written.
pub fn Partner.hear(edit self, word: Word) -> Word {
  written = if @said.is_empty() { capitalized_word(word) } else { word }
  @sentence = @sentence.with_word(written)
  @said.push(written)
  @expected = match @expected {
    some(words) if words.first() is some(next) and next.equals_no_case_ascii(word) =>
      copy words[1..]
    else => none
  }

  written
}

fn capitalized_word(word: Word) -> Word {
  Word.of(capitalized(word)) else panic("a letter's capital is a letter")
}

pub fn Partner.end_sentence(edit self, edit thoughts: List<Thought>) -> Report {
  claim if succeeds { identical(@sentence, (old @sentence).next_sentence()) }
  claim @sentence.stage().world.follows(old @sentence.stage().world)
  claim adds_no_turn(old thoughts, thoughts)

  // After a full stop, it hopes for the latest open wish, just as it was wished.
  claim if succeeds { @offers.is_heeded_by(@aim.hope) }

  before = @sentence.stage()
  outcome = @sentence.close().outcome
  after = outcome.stage
  old_facts = Set.of(before.facts())
  came_true = @aim.hope.came_true(before.world, outcome)
  report = Report {
    skipped: outcome.skipped.map(step => after.narrate(step)),
    changes: after.facts().filter(fact => not old_facts.has(fact)),
    fulfilled_hope: if came_true { @aim.hope.narrate(after) } else { none },
  }

  is_over = came_true or not @aim.hope.is_possible(after.world)
  if is_over {
    thoughts.push(if came_true { :fulfilled } else { :gave_up(@aim.hope.explain_loss(after)) })
  }

  @offers.note_sentence(before.world, outcome, @aim.hope, @spoken)
  @agenda.note_sentence(@offers, before.world, outcome)
  (aim, origin) = @agenda.choose(@offers, after, after.world, edit @rng)
  if is_over or aim != @aim {
    if not is_over and origin is :offered(_) { thoughts.push(:set_aside) }
    thoughts.push(:hoped(aim.hope.narrate(after), origin))
    @aim = aim
    @plan = none
  }

  @sentence = @sentence.sequel(after)
  @said = []
  @spoken = []
  @expected = none
  report
}

// Fails if the words so far leave no possible sentence.
pub fn Partner.reply(edit self, edit thoughts: List<Thought>) -> Reply {
  claim if succeeds {
    @has_way_out() and @said.is_empty() == (result.after is not none)
  }

  claim if old @expected is some(words) and (old @sentence).can_finish_with(words) { succeeds }
  claim if fails reason {
    (old @said).last() is some(last) and steering.refusal(old @sentence, last) == reason
  }

  claim if succeeds and old @expected is none and (old @said).last() is some(last) {
    steering.refusal(old @sentence, last) is none
  }

  claim @sentence.stage().world.follows(old @sentence.stage().world)
  claim if succeeds and result.before is none and result.after is none {
    identical(@sentence.stage(), old @sentence.stage())
  }

  // It adds its word to the sentence, and ends a sentence only where the reply says so.
  claim if succeeds and result.before is not none { not (old @said).is_empty() }
  claim if succeeds { identical(@sentence, after_reply(old @sentence, result)) }

  // It notes one ending, which is the one that it acts on.
  claim if succeeds { turn_count(thoughts) == turn_count(old thoughts) + 1 }
  claim if succeeds and has_no_turn(old thoughts) {
    every thought in thoughts {
      thought is not :meant(ending) or @had_in_mind(ending, result.word)
    }
  }

  var before: Report? = none, ending = @choose_ending(edit thoughts).words
  if ending.is_empty() {
    if @said.is_empty() { panic("a sentence has at least one word") }
    before = @end_sentence(edit thoughts)
    ending = @choose_ending(edit thoughts).words
  }

  plan = @aim.hope.narrate_plan(@sentence.stage())
  if plan != @plan { thoughts.push(:planned(plan)) }
  @plan = plan
  thoughts.push(:meant(ending))

  @expected = ending
  @spoken.push(@said.size)

  // allow(slow-guard): this looks at one word on each turn.
  word = @hear(ending[0]) catch _ { panic("the ending was tried, and is grammatical") }
  if ending.size > 1 {
    if not @has_way_out() { panic("the ending was tried, and finishes the sentence") }
    return Reply { before, word, after: none }
  }

  after = @end_sentence(edit thoughts) catch _ { panic("the ending was tried, and is possible") }
  Reply { before, word, after }
}

// This is only for claims.
pub fn after_reply(sentence: Draft, reply: Reply) -> Draft {
  start = if reply.before is none { copy sentence } else { sentence.next_sentence() }
  longer = start.with_word(reply.word)
  if reply.after is none { longer } else { longer.next_sentence() }
}

// If the player's words have already doomed the hope, it's given up now, and not at the full stop.
fn Partner.choose_ending(edit self, edit thoughts: List<Thought>) -> Ending {
  // The hope that it steers by survives the very sentence that it has in mind, or comes true in it.
  claim if succeeds {
    @aim.hope.is_possible(result.sentence.outcome.stage.world)
      or @aim.hope.came_true(@sentence.stage().world, result.sentence.outcome)
  }

  claim adds_no_turn(old thoughts, thoughts)

  wishes = @offers.open_wishes()
  ending = steering.best_ending(
    @sentence,
    @said,
    @aim.hope,
    @expected,
    edit @rng,
    wishes,
    @spoken,
  ) catch reason {
    if @said.is_empty() { panic("a newcomer can always begin a sentence") }
    fail reason
  }

  now = @sentence.stage()
  outcome = ending.sentence.outcome
  if not @aim.hope.came_true(now.world, outcome)
      and not @aim.hope.is_possible(outcome.stage.world) {
    thoughts.push(:foresaw_loss(@aim.hope.explain_loss(outcome.stage)))
    @agenda.give_up(@aim)
    (aim, origin) = @agenda.choose(@offers, now, outcome.stage.world, edit @rng)
    thoughts.push(:hoped(aim.hope.narrate(now), origin))
    @aim = aim
    @plan = none
  }

  ending
}
