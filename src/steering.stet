// Chooses which ending to steer toward.
import random { Rng }
import unicode
import ./draft { Draft, Refusal, Sentence }
import ./hope { Hope }
import ./lexicon
import ./meaning { Outcome }
import ./payoff_search
import ./plain_search
import ./prose { pick }
import ./usual_search
import ./weddings
import ./wordings { Words }
import ./world { Event, World }

// The rest of a sentence, and what the whole would bring about.
pub data Ending { words: Words, sentence: Sentence }

// Lower is better, and each field matters more than all of those below it.
data Cost {
  is_abrupt: Bool,  // "Rufus stabbed" may be waiting for its object.
  ineligible: Int,  // children, relatives and unknowns whom its words would marry off
  spoiled: Int,     // open wishes that the sentence would rule out
  payoff: Int,      // lowest for the latest of the wishes that the player's verb calls for
  skipped: Int,     // steps that the sentence would jump over
  idle: Int,        // events such as going where one already is
  strain: Int,
  loses_hope: Bool,
  distance: Int,
  harm: Int,  // deaths, breakages and weddings among those already in the story
  style: Int,
}

Cost is Ordered

// `said` is the sentence so far. `expected` is what's left of the last ending that was chosen, if
// the player has kept to it. `wishes` are the open ones, oldest first, and `spoken` has the
// positions of the partner's own words in `said`. This fails if no ending is possible.
pub fn best_ending(
  sentence: Draft,
  said: [Text],
  goal: Hope,
  expected: Words?,
  edit rng: Rng,
  wishes: [Event] = [],
  spoken: [Size] = [],
) -> Ending {
  // The ending does finish the sentence, and brings about what it says.
  claim if succeeds { identical(result.sentence, sentence.finish(result.words)) }

  // It doesn't forget the ending that it had, and a refusal is never its own.
  claim if expected is some(words) and sentence.can_finish_with(words) { succeeds }
  claim if fails reason { refusal(sentence, said.last() else "") == reason }

  // Nor does the hope, or luck, let in an unexpected word that another partner would refuse.
  claim if succeeds and expected is none and said.last() is some(last) {
    refusal(sentence, last) is none
  }

  // The plain search isn't told the hope, and has the first say on a surprise.
  if expected is none and said.last() is some(last) { _ = plain_ending(sentence, last) }

  var proposals = List<Words>()
  if expected is some(words) { proposals.push(words) }
  for lead in leads(sentence, said, edit rng) {
    proposals.append(
      usual_search.propose(sentence, said.last() else "", lead, goal.wanted(), edit rng)
    )
  }

  handed = payoffs(sentence, said, spoken, wishes)
  for shortest in handed { proposals.extend(shortest) }

  before = sentence.stage().world
  distance_now = goal.distance(before, Outcome { stage: sentence.stage() })
  settled = weddings.ineligible_so_far(sentence, wishes)
  var best: (Cost, Ending)? = none
  var whims = Map<Text, Int>()
  for at, words in proposals {
    invariant at == 0 or best is not none or not sentence.can_finish_with(proposals[0])

    finished = sentence.finish(words) catch _ { continue }
    distance = goal.distance(before, finished.outcome)
    is_progress = distance is some(after) and distance_now is some(now) and after < now

    // One whim for each first word, so that a word with many endings isn't favored.
    whim = whims.get_or_insert_by(words.first() else "", () => rng.below(40))
    var style = whim + rng.below(8) + 8 * (finished.outcome.stage.world.size() - before.size())
    if is_progress { style += 20 * exposure(words) }
    if words.size == 1 and said.size <= 2 { style += 15 }  // "Mab sneezed" gives little to go on.
    if words == expected { style -= 40 }
    cost = Cost {
      is_abrupt: finished.ends_in_unknown_verb,
      ineligible: weddings.ineligible_added(settled, finished.outcome, wishes),
      // The hope comes before any wish that it's at odds with.
      spoiled: if distance == 0 { 0 } else { spoiled(wishes, before, finished.outcome) },
      payoff: handed.find_where(shortest => shortest.has(words)) else handed.size,
      skipped: finished.outcome.skipped.size,
      idle: finished.outcome.idle_count,
      strain: finished.strain,
      loses_hope: distance is none,
      distance: distance else 0,
      harm: harm(before, finished.outcome),
      style,
    }

    if best is not some((least, _)) or cost < least {
      best = (cost, Ending { words, sentence: finished })
    }
  }

  if best is some((_, ending)) { ending } else { plain_ending(sentence, said.last() else "") }
}

// Returns the shortest endings that carry out each wish whose verb the player has said, with the
// latest wish first. It looks no further than one that spoils no other.
fn payoffs(sentence: Draft, said: [Text], spoken: [Size], wishes: [Event]) -> List<List<Words>> {
  before = sentence.stage().world
  var found = List<List<Words>>()
  for wish in reverse wishes {
    var shortest = List<Words>(), is_harmless = false
    for words in payoff_search.propose(sentence, said, spoken, wish) {
      if shortest.any(earlier => earlier.size < words.size) { break }
      finished = sentence.finish(words) catch _ { continue }
      if not Hope.event(wish).came_true(before, finished.outcome) { continue }
      shortest.push(words)
      if spoiled(wishes, before, finished.outcome) == 0 { is_harmless = true }
    }

    if not shortest.is_empty() { found.push(shortest) }
    if is_harmless { break }
  }

  found
}

// Returns the first of the plain search's endings that's possible, or fails with the reason to give
// the player. It isn't told the hope.
pub fn plain_ending(sentence: Draft, last_said: Str) -> Ending {
  claim if succeeds { identical(result.sentence, sentence.finish(result.words)) }
  claim if sentence.can_finish_with([]) { succeeds }

  var proposals: List<Words> = [[]], first_reason = Refusal.ungrammatical
  proposals.append(plain_search.propose(sentence, last_said))
  for words in proposals {
    finished = sentence.finish(words) catch reason {
      if first_reason == :ungrammatical and reason is :impossible(_) { first_reason = reason }
      continue
    }

    return Ending { words, sentence: finished }
  }

  fail first_reason
}

// Returns why the plain search finds no ending, or none if it finds one. This is for claims.
pub fn refusal(sentence: Draft, last_said: Str) -> Refusal? {
  _ = plain_ending(sentence, last_said) catch reason { return reason }
  none
}

const fairy_tale: List<Text> = ["once", "upon", "a", "time"]
const short_sentence = 6

// Returns the words that the partner might put in before it gets to the point. Besides adding
// color, one of them changes who gets to say each word that follows.
fn leads(sentence: Draft, said: [Text], edit rng: Rng) -> List<Words> {
  if said.is_empty() {
    return [[], [pick("then suddenly meanwhile soon later", edit rng)]]
  }

  if said.size < fairy_tale.size
      and said.map(word => unicode.lower(word)) == fairy_tale[..said.size] {
    return [copy fairy_tale[said.size..]]
  }

  var found: List<Words> = [[]]
  if said.size <= short_sentence and not said.has("and") and rng.chance(0.4) { found.push(["and"]) }
  if not said.any(word => word.ends_with("ly"))
      and rng.chance(0.3)
      and not needs_rare_verb(sentence) {
    found.push([pick("quietly boldly secretly nervously gleefully", edit rng)])
  }

  found
}

// Returns true if few verbs could come next: only a stem, or one for a thing, a place or what's
// gone. The partner says such a verb itself, since an adverb would leave the player to hunt for it.
fn needs_rare_verb(sentence: Draft) -> Bool {
  var is_rare = false
  sentence.each_reading((reading, scene) => {
    if reading.need() is some(:verb(tense)) {
      subjects = meaning.known_subjects(scene, reading.clause)
      can_act = subjects.all(id => scene.world.kind(id) == :person and not scene.world.is_gone(id))
      if tense == :stem or not can_act { is_rare = true }
    }
  })

  is_rare
}

// Counts the nouns and verbs that the player would have to come up with.
fn exposure(words: [Text]) -> Int {
  var count = 0
  for at in 1..words.size by 2 {
    word = lexicon.look_up(words[at])
    if word.noun is not none or not word.verbs.is_empty() { count += 1 }
  }

  count
}

fn spoiled(wishes: [Event], before: World, outcome: Outcome) -> Int {
  wishes.count(wish => {
    outcome.stage.world.obstacle(wish) is not none
      and not Hope.event(wish).came_true(before, outcome)
  })
}

fn harm(before: World, outcome: Outcome) -> Int {
  outcome.events.count(event => match event.deed {
    :destroy(id, _) | :marry(id) => id < before.size()
    else => false
  })
}
