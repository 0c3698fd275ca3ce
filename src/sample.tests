// A small stage for the tests of other modules.
import ./draft { Draft }
import ./lexicon { Name }
import ./stage { Member, Stage }
import ./world { Id }

pub const forest: Id = 0
pub const castle: Id = 1
pub const cave: Id = 2
pub const rufus: Id = 3
pub const mab: Id = 4
pub const dragon: Id = 5
pub const key: Id = 6
pub const cake: Id = 7

// Rufus the fox is in the forest, where the key lies. Mab the queen has the cake in the castle, and
// the dragon is in the cave.
pub fn small_stage() -> Stage {
  var scene = Stage.new()
  for noun in ["forest", "castle", "cave"] { _ = scene.add(Member { noun }, :place) }
  _ = scene.add(Member { noun: "fox", name: Name("Rufus"), gender: :male }, :person, forest)
  _ = scene.add(Member { noun: "queen", name: Name("Mab"), gender: :female }, :person, castle)
  _ = scene.add(Member { noun: "dragon" }, :person, cave)
  _ = scene.add(Member { noun: "key" }, :thing, forest)
  _ = scene.add_held(Member { noun: "cake" }, mab)
  scene
}

// Any sentences before the last full stop are finished first.
pub fn draft_of(text: Str) -> Draft {
  var sentence = Draft.new(small_stage())
  for index, words in text.split('.').list() {
    if index > 0 { sentence = Draft.new(sentence.close().outcome.stage) }
    for word in words.words() { sentence = sentence.with_word(word) }
  }

  sentence
}

// Returns the facts that the sentences change.
pub fn changes_after(text: Str) -> Text {
  before = small_stage().facts()
  draft_of(text).close().outcome.stage.facts().filter(fact => not before.has(fact)).join("; ")
}

// Returns the wishes that the last sentence tells.
pub fn wishes_in(text: Str) -> Text {
  outcome = draft_of(text).close().outcome
  outcome.wishes.map(wish => outcome.stage.narrate(wish.event)).join("; ")
}

// Returns the facts that the sentences change, or why one of them is refused.
pub fn verdict_on(text: Str) -> Text {
  changes_after(text) catch refusal {
    if refusal is :impossible(reason) { "no: {reason}" } else { "no: {refusal}" }
  }
}
