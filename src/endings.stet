// Finds ways to finish a sentence, by filling each slot that a reading still needs. These are only
// proposals: whether one is possible, and what it brings about, is for the Draft to say.
//
// Three searches share this walk, and each has a module of its own:
// - usual_search looks for endings that lead toward the hope.
// - plain_search isn't told the hope, and is tried before a word is refused.
// - payoff_search spells out a wish whose verb the player has said.
import random { Rng }
import unicode
import ./draft { Draft }
import ./grammar { Reading, Role, Slot }
import ./lexicon { Tense }
import ./names
import ./prose { pick }
import ./stage { Stage }
import ./weddings
import ./wordings { Gap, Words, agreeing }
import ./world { Event, Id }

// The choices in which the searches differ. All but `wanted` return the wordings to try.
pub trait Search {
  // Returns the event that it's working toward, if any.
  wanted(self) -> Event?

  // A whole phrase, such as "the goblin".
  phrases(self, role: Role, gap: Gap, edit rng: Rng) -> List<Words>

  // The rest of a phrase that has begun, such as "little onion" after "a".
  nouns(self, role: Role, gap: Gap, edit rng: Rng) -> List<Words>

  // The rest of a phrase that calls for a plural, such as "goats" after "two".
  plurals(self, role: Role, gap: Gap) -> List<Words>

  verbs(self, tense: Tense, gap: Gap, edit rng: Rng) -> List<Words>
}

// The endings that have been found for one sentence.
pub type Walk { sentence: read Draft, last_said: Text, rng: Rng, found: Set<Words> = Set() }

pub fn Walk.new(sentence: Draft, last_said: Str, take rng: Rng) -> Walk {
  Walk { sentence, last_said, rng }
}

// Returns them in the order that they were found. The partner says the first word of each, and
// every other one after it. An ending is empty if the sentence is already whole.
pub fn Walk.endings(self) -> List<Words> { @found.keys() }

// Finds the endings that begin with `words`, which the reading has already taken in.
//
// Each wording fills a slot that has to be filled, and none of the partner's verbs opens another
// clause, so this only goes a few levels deep.
pub fn Walk.extend<S: Search>(edit self, search: S, reading: Reading, scene: Stage, words: [Text]) {
  need = need_of(reading, scene, search.wanted()) else {
    @found.add(copy words)
    return
  }

  gap = Gap {
    reading,
    scene,
    previous: unicode.lower(words.last() else @last_said),
    is_own_turn: words.size % 2 == 0,
    is_plainest: reading.strain <= @sentence.strain(),
  }

  for wording in @wordings(search, need, gap) {
    var readings: List<Reading> = [reading]
    for word in wording {
      readings = readings.flat_map(each => each.advance(scene.look_up(word)))
    }

    // "The night" might be read as when, and not who, and would then be tried again without end.
    filled = readings.filter(each => {
      each.has_met_need_of(reading) and each.need() is not (:noun(_, _) | :head(_, _))
    })

    if filled.min_by(each => each.strain) is some(next) {
      @extend(search, next, scene, words + wording)
    }
  }
}

// Returns none if the ending can stop here.
fn need_of(reading: Reading, scene: Stage, wanted: Event?) -> Slot? {
  need = try reading.need()
  is_whole = need == :phrase(:object) and weddings.needs_no_spouse(scene, reading.clause, wanted)
  if is_whole { none } else { need }
}

fn Walk.wordings<S: Search>(edit self, search: S, need: Slot, gap: Gap) -> List<Words> {
  match need {
    :phrase(:description) | :phrase(:time) => [gap.description(edit @rng)]
    :phrase(role) => search.phrases(role, gap, edit @rng)
    // Making "was dancing" into "was dancing goats" would be dodging the player's word.
    :noun(:description, :plural) if not gap.is_plainest => []
    :noun(role, :plural) => search.plurals(role, gap)
    :noun(:time, _) => [[pick("day night morning", edit @rng)]]
    :noun(:description, _) => [agreeing(gap.previous, gap.description_noun(edit @rng))]
    :noun(role, _) => search.nouns(role, gap, edit @rng)
    :head(_, _) => []  // Making "the cake" into "the cake shop" would be dodging the player's word.
    :verb(:ongoing) => [[pick("waiting dreaming singing", edit @rng)]]
    :verb(tense) => search.verbs(tense, gap, edit @rng)
    :quality => [[gap.quality(edit @rng)]]
    :name => names.new_names(@sentence).map(name => [name])
    :existed => [["was"]]
    :to | :toward => [["to"]]
    :from => [["from"]]
    :within => [["in"]]
    :connective | :opening | :adverbs | :particle | :more(_) | :more_qualities | :tail => {
      panic("an optional slot is never needed")
    }
  }
}

// Returns those whom the event is about, whoever has its things, and where they are.
pub fn surroundings(scene: Stage, event: Event) -> List<Id> {
  var found = List<Id>()
  for id in event.participants() {
    found.push_unique(id)
    if scene.world.holder(id) is some(holder) { found.push_unique(holder) }
    if scene.world.spot(id) is some(place) { found.push_unique(place) }
  }

  found
}
