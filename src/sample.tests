// A small stage, and ways to tell stories on a stage, for the tests of other modules.
import ./draft { Draft, Refusal }
import ./lexicon { Name }
import ./stage { Member, Stage }
import ./world { Id }

pub const forest: Id = 0
pub const castle: Id = 1
pub const cave: Id = 2
pub const rufus: Id = 3
pub const mab: Id = 4
pub const dragon: Id = 5
pub const key: Id = 6
pub const cake: Id = 7

// Rufus the fox is in the forest, where the key lies. Mab the queen has the cake in the castle, and
// the dragon is in the cave.
pub fn small_stage() -> Stage {
  var scene = Stage.new()
  for noun in ["forest", "castle", "cave"] { _ = scene.add(Member { noun }, :place) }
  _ = scene.add(Member { noun: "fox", name: Name("Rufus"), gender: :male }, :person, forest)
  _ = scene.add(Member { noun: "queen", name: Name("Mab"), gender: :female }, :person, castle)
  _ = scene.add(Member { noun: "dragon" }, :person, cave)
  _ = scene.add(Member { noun: "key" }, :thing, forest)
  _ = scene.add_held(Member { noun: "cake" }, mab)
  scene
}

// Any sentences before the last full stop are finished first, as they are in a game. `check` is
// shown the sentence after each word, and may refuse that word.
fn draft_from(start: Stage, text: Str, check: fn(Draft, Str) fails Refusal) -> Draft {
  var sentence = Draft.new(start)
  for index, words in text.split('.').list() {
    if index > 0 { sentence = sentence.sequel(sentence.close().outcome.stage) }
    for word in words.words() {
      sentence = sentence.with_word(word)
      check(sentence, word)
    }
  }

  sentence
}

// Returns the facts that the sentences change, or why one of them is refused.
pub fn verdict_from(start: Stage, text: Str, check: fn(Draft, Str) fails Refusal) -> Text {
  end = draft_from(start, text, check).close().outcome.stage catch refusal {
    return if refusal is :impossible(reason) { "no: {reason}" } else { "no: {refusal}" }
  }

  before = start.facts()
  end.facts().filter(fact => not before.has(fact)).join("; ")
}

// These three tell their text on the small stage.
pub fn draft_of(text: Str) -> Draft {
  draft_from(small_stage(), text, (_, _) => {})
}

pub fn verdict_on(text: Str) -> Text {
  verdict_from(small_stage(), text, (_, _) => {})
}

// Returns the wishes that the last sentence tells.
pub fn wishes_in(text: Str) -> Text {
  outcome = draft_of(text).close().outcome
  outcome.wishes.map(wish => outcome.stage.narrate(wish.event)).join("; ")
}

// Replaces each word of the shape that the cast has a label for.
pub fn filled(shape: Str, cast: Map<Text, Text>) -> Text {
  shape.words().map(word => cast.get(word) else "{word}").join(" ")
}
