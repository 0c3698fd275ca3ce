// A player who keeps to sentences that the plain reader can follow, for the tests of other modules.
import random { Rng }
import ./game { Game }
import ./plain { Facts }
import ./prose { capitalized, pick }
import ./stage { Stage }
import ./telling { type_line }

const newcomers = "monk fox queen dragon pear cake sword key inn cave"

// Returns the next line to type. `sentence` is the one under way, and `facts` are from before it.
pub fn line(session: Game, facts: Facts, sentence: Str, edit rng: Rng) -> Text {
  obliging = session.improviser.expected?.first() else pick("then the a", edit rng)
  tokens = facts.clauses(sentence).last() else panic("a sentence has a clause")
  shapes = plain.shapes.split(',').filter(shape => plain.begins(shape, tokens))
  if rng.chance(0.45) { return obliging }
  slots = (rng.choice(shapes) else return obliging).words().list()

  has_article = tokens.last()?.text == ""
  at = if has_article { tokens.size - 1 } else { tokens.size }
  slot = slots.get(at) else return pick(". ! ? and", edit rng)
  mark = if at == slots.size - 1 { pick("- - . ! ,", edit rng).trim_chars("-") } else { "" }
  kinds = plain.kinds_for(slot)
  if kinds.is_empty() {
    words = plain.synonyms.lines().first_where(line => line.words().has(slot)) else slot
    return "{pick(words, edit rng)}{mark}"
  }

  suitable = facts.beings.keys().filter(label => kinds.has(facts.beings[label].kind))
  label = rng.choice(suitable) else return obliging
  if not has_article {
    return if label.starts_with("the ") { pick("the the a", edit rng) } else { "{label}{mark}" }
  }

  noun = pick(newcomers, edit rng)
  is_suitable = plain.begins(slot, facts.clauses("a {noun}")[0])
  "{if is_suitable and rng.chance(0.4) { noun } else { facts.beings[label].noun }}{mark}"
}

// A sentence that has just ended. `after` is the program's own account unless it `was_read`.
pub data Finished { text: Text, before: Facts, after: Facts, was_read: Bool }

// What came of one line that the player typed.
pub data Step {
  printed: List<Text>,
  first: Finished?,   // a sentence that ended before the partner spoke
  lead: Text,         // the partner's sentence, before its word
  word: Text?,        // the partner's
  facts: Facts,       // as the partner spoke
  second: Finished?,  // a sentence that ended with the partner's word
}

// A game as it's seen from the player's side. `sentence` is the one under way.
pub data Sitting { session: Game, facts: Facts, sentence: Text = "", rng: Rng }

pub fn Sitting.new(seed: Int) -> Sitting {
  session = Game.new(seed)
  Sitting { facts: Facts.of(session.stage()), session, rng: random.new(seed + 1) }
}

// Types one line, and returns none if it's refused.
pub fn Sitting.step(edit self) -> Step? {
  typed = line(@session, @facts, bare(@sentence), edit @rng)
  was = copy @session
  printed = type_line(edit @session, typed)
  tale = @session.tale
  if tale.text() == was.tale.text() { return none }

  count = was.tale.words.size
  if tale.words.size == count {
    @sentence.add(typed)
    first = @finish(@session.stage())
    return Step { printed, first, lead: "", word: none, facts: @facts, second: none }
  }

  @sentence = if @sentence == "" { capitalized(typed) } else { "{@sentence} {typed}" }
  var first: Finished? = none
  if tale.is_sentence_start(count + 1) {
    // The partner's full stop takes the place of a comma.
    if not ".!?".contains(typed.last_bytes(1)) { @sentence = "{@sentence.trim_suffix(",")}." }
    first = @finish(was.improviser.sentence.finish([tale.words[count]]).outcome.stage)
  }

  (lead, facts, word) = (copy @sentence, copy @facts, tale.words[count + 1])
  @sentence = "{lead} {word}".trim_start()
  var second: Finished? = none
  if not tale.is_mid_sentence() {
    @sentence.add(".")
    second = @finish(@session.stage())
  }

  Step { printed, first, lead, word, facts, second }
}

fn Sitting.finish(edit self, actual: Stage) -> Finished {
  text = replace(edit @sentence, "")
  read = @facts.after(bare(text))
  before = replace(edit @facts, read else Facts.of(actual))
  Finished { text, before, after: @facts, was_read: read is not none }
}

// Leaves out the punctuation.
pub fn bare(text: Str) -> Text { text.split_in(ascii_set(",.!?")).list().join("") }
