// The search that's tried before a word is refused. It owes nothing to the hope or to the game's
// luck, so a refusal can't give the hope away. It also tries what the partner would rather not say,
// so it supplies an ending if the usual search finds none.
import random { Rng }
import ./draft { Draft }
import ./endings { Search, Walk }
import ./grammar { Role }
import ./lexicon { Tense }
import ./wordings { Gap, Words, agreeing, everyday_verbs, indefinite }
import ./world { Event, Id, Kind }

type PlainSearch { focus: List<Id> }

// The first endings add nobody who is already in the story, so what stops them lies in the words
// already said.
pub fn propose(sentence: Draft, last_said: Str) -> List<Words> {
  // A long story can use up the nouns for newcomers.
  facts = sentence.stage().world
  latest = Kind.all.flat_map(kind => copy facts.all(kind).last_items(3))

  var walk = Walk.new(sentence, last_said, random.new(0))
  for search in [PlainSearch { focus: [] }, PlainSearch { focus: latest }] {
    sentence.each_reading((reading, scene) => walk.extend(search, reading, scene, []))
  }

  walk.endings()
}

PlainSearch is Search {
  fn wanted(self) -> Event? { none }

  fn phrases(self, role: Role, gap: Gap, edit rng: Rng) -> List<Words> {
    var found = gap.known_phrases(role, gap.candidates(role, @focus))
    found.push(indefinite(gap.new_noun(role, edit rng)))
    if notion_for(role, gap) is some(notion) { found.push(indefinite(notion)) }
    found
  }

  fn nouns(self, role: Role, gap: Gap, edit rng: Rng) -> List<Words> {
    var found = gap.known_nouns(gap.candidates(role, @focus))
    noun = gap.new_noun(role, edit rng)
    found += gap.noun_wordings(noun, edit rng)
    if notion_for(role, gap) is some(notion) { found.push(agreeing(gap.previous, notion)) }
    found
  }

  fn plurals(self, role: Role, gap: Gap) -> List<Words> { gap.plurals(role) }

  fn verbs(self, tense: Tense, gap: Gap, edit rng: Rng) -> List<Words> {
    // A greeting brings a new thing to life.
    if gap.has_inanimate_subject() { return gap.verbs([:inanimate, :greet], tense, edit rng) }
    gap.verbs(everyday_verbs + [:emote], tense, edit rng)
  }
}

const notions = "shadow cloud star storm window"

// No noun may say where a thing is, as when it lies on the road. But the story doesn't keep track
// of notions, so anything can be in a shadow, or be taken from one.
fn notion_for(role: Role, gap: Gap) -> Text? {
  if role is not (:source | :setting) or not gap.is_plainest { return none }
  try notions.words().first_where(noun => gap.scene.find(noun) is none)
}
