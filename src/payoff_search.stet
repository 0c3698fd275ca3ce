// The search for a payoff. The player has said the verb of a wish, and this spells out the rest.
import random { Rng }
import unicode
import ./draft { Draft }
import ./endings { Search, Walk, surroundings }
import ./grammar { Clause, Role }
import ./lexicon { Tense }
import ./meaning { is_manner_of }
import ./stage { Stage }
import ./weddings
import ./wordings { Gap, Words, indefinite, reflexive }
import ./world { Event, Id }

type PayoffSearch { wish: Event, focus: List<Id> }

// Returns endings that may carry out the wish, shortest first, if the clause under way plainly has
// its doer and a verb for its deed. `spoken` has the positions of the partner's own words in
// `said`, and the verb mustn't be one of those.
pub fn propose(sentence: Draft, said: [Text], spoken: [Size], wish: Event) -> List<Words> {
  var found = List<Words>()
  sentence.each_reading((reading, scene) => {
    if reading.strain > sentence.strain() or not is_cue_for(wish, reading.clause, scene) { return }
    verb_at = said.find_last_where(word => unicode.lower(word) == reading.clause.verb)
    if verb_at is not some(at) or spoken.has(at) { return }

    var walk = Walk.new(sentence, said.last() else "", random.new(0))
    walk.extend(PayoffSearch { wish, focus: surroundings(scene, wish) }, reading, scene, [])
    found += with_tool_and_place(walk.endings(), wish, scene)
  })

  found.sorted_by(words => words.size)
}

// A verb is for a deed if the wish could have been told with it.
fn is_cue_for(wish: Event, clause: Clause, scene: Stage) -> Bool {
  is_delivery = clause.action == :give and clause.has_verb(:delivering)
  has_verb = match wish.deed {
    :go(_) => clause.action is :travel | :reach | :leave
      or (wish.tool is not none and (clause.action == :carry or is_delivery))
    :pick_up(_) => clause.action == :grab
    :give(_, _) => clause.action == :give
    :drop(_) => clause.action == :drop
      or (clause.action == :leave and clause.has_verb(:leaving))
      or (wish.place is not none and is_delivery)
    :destroy(_, manner) => is_manner_of(manner, clause.action)
    :marry(_) => clause.action == :marry
    :leave | :perish | :meet(_) | :linger => false
  }

  // An earlier clause may have seen to it.
  if not has_verb or not clause.is_real or scene.world.is_so(wish) { return false }
  meaning.known_subjects(scene, clause).any(id => id == wish.actor or wish.deed == :marry(id))
}

// Returns each ending both with and without the wish's tool, and its place.
fn with_tool_and_place(take found: List<Words>, wish: Event, scene: Stage) -> List<Words> {
  for (preposition, part) in [("with", wish.tool), ("at", wish.place)] {
    tail = "{preposition} {scene.label(part else continue)}".words().map(word => "{word}")
    found += found.map(words => words + tail)
  }

  found
}

// Only the one whom the wish names will do in these roles. Any other role that the player's words
// have opened is filled from those in focus, or with a newcomer.
fn is_wished(role: Role) -> Bool { role is :object | :goal | :receiver }

PayoffSearch is Search {
  fn wanted(self) -> Event? { @wish }

  fn phrases(self, role: Role, gap: Gap, edit rng: Rng) -> List<Words> {
    if is_wished(role) { return @wished_phrases(role, gap) }
    gap.known_phrases(role, gap.candidates(role, @focus))
      + [indefinite(gap.new_noun(role, edit rng))]
  }

  fn nouns(self, role: Role, gap: Gap, edit rng: Rng) -> List<Words> {
    if is_wished(role) { return @wished_nouns(role, gap) }
    noun = gap.new_noun(role, edit rng)
    found = gap.known_nouns(gap.candidates(role, @focus)) + gap.noun_wordings(noun, edit rng)
    found.filter(words => not weddings.calls_ineligible_married(gap.previous, words))
  }

  fn plurals(self, role: Role, gap: Gap) -> List<Words> {
    if is_wished(role) { @wished_nouns(role, gap) } else { [gap.first_plural(role)] }
  }

  // The verb has already been said.
  fn verbs(self, _tense: Tense, _gap: Gap, edit _rng: Rng) -> List<Words> { [] }
}

fn PayoffSearch.wished_phrases(self, role: Role, gap: Gap) -> List<Words> {
  id = wished_for(role, @wish, gap) else return []
  if id == @wish.actor and role == :object and @wish.deed is :destroy(_, _) {
    return [[reflexive(gap.scene.member(id).gender)]]
  }

  // "It" may turn out to mean something else, and "gave the goblin it" is bad English.
  var found: List<Words> = [gap.naming(id)]
  if gap.can_be_it(id, role) and not gap.reading.clause.has(:receiver) { found.push(["it"]) }
  found
}

fn PayoffSearch.wished_nouns(self, role: Role, gap: Gap) -> List<Words> {
  id = wished_for(role, @wish, gap) else return []
  gap.known_nouns([id])
}

fn wished_for(role: Role, wish: Event, gap: Gap) -> Id? {
  // A thing is brought to a place, but a place isn't brought a thing.
  is_destination = role == :goal or (role == :receiver and gap.reading.clause.has(:object))
  match wish.deed {
    :go(_) if role == :object => wish.tool
    :marry(other) if role == :object and gap.is_in_clause(other) => wish.actor
    _ if role == :object => wish.deed.object()
    :give(_, to) if role == :receiver => to
    :go(to) if is_destination => to
    :drop(_) if is_destination and role == :receiver => wish.place
    else => none
  }
}
