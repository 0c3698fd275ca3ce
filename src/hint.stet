// Finds words that the player could say next. It's only shown the story and the sentence, so a hint
// can't give the hope away.
import random { Rng }
import unicode
import ./draft { Draft }
import ./lexicon
import ./meaning
import ./prose { capitalized }
import ./stage { Member }
import ./steering { Ending }
import ./story { Story, Word }
import ./usual_search
import ./weddings
import ./wordings { Words }

// The best bet comes first.
pub data Hint { words: List<Word>, can_stop: Bool }

const most_words = 3

pub fn for_player(tale: Story, sentence: Draft) -> Hint {
  claim every word in result.words { has_ending(tale, sentence, word) }

  previous = if tale.is_mid_sentence() {
    unicode.lower(tale.words[tale.words.size - 1])
  } else {
    ""
  }

  // Hints vary as the story grows, but not between two askings.
  var rng = random.new(tale.words.size)
  all = candidates(sentence, previous, edit rng)
  fitting = all.filter(word => fits(word, sentence, previous))
  settled = ineligible_anyway(sentence, previous)
  var words = first_accepted(tale, sentence, fitting, ending => {
    weddings.ineligible_added(settled, ending.sentence.outcome, wishes: []) == 0
  })

  if words.is_empty() { words = first_accepted(tale, sentence, all, _ => true) }
  Hint { words, can_stop: sentence.can_finish_with([]) }
}

// Returns the ineligible whom even the plain ending would marry off, such as the innkeeper in "The
// innkeeper married the".
fn ineligible_anyway(sentence: Draft, previous: Str) -> List<Member> {
  plain = steering.plain_ending(sentence, previous) catch _ { return [] }
  weddings.ineligible_in(plain.sentence.outcome, wishes: [])
}

// A word is judged just as the partner judges one that it didn't expect. `is_wanted` is given the
// plain ending that it leaves.
fn first_accepted(
  tale: Story,
  sentence: Draft,
  words: [Word],
  is_wanted: fn(Ending) -> Bool,
) -> List<Word> {
  claim every word in result { has_ending(tale, sentence, word) }

  var accepted = List<Word>()
  for word in words {
    written: Text = if tale.is_mid_sentence() { word } else { capitalized(word) }
    ending = steering.plain_ending(sentence.with_word(written), written) catch _ { continue }
    if is_wanted(ending) { accepted.push(word) }
    if accepted.size == most_words { break }
  }

  accepted
}

// This is only for claims.
pub fn has_ending(tale: Story, sentence: Draft, word: Word) -> Bool {
  written: Text = if tale.is_mid_sentence() { word } else { capitalized(word) }
  longer = sentence.with_word(written) catch _ { return false }
  steering.refusal(longer, written) is none
}

// Returns false for "a apple", and for anything but a verb where one is needed.
fn fits(word: Str, sentence: Draft, previous: Str) -> Bool {
  if sentence.need() is some(:verb(tense)) {
    return sentence.stage().look_up(word).verbs.any(verb => verb.tense == tense)
  }

  wordings.agreeing(previous, word).size == 1
}

// These are the least like padding of the words that no ending begins with.
const spares = "the a another some not never"

// The whole vocabulary, beginning with the words that can only be nouns or verbs.
const listed_words: List<Text> =
  lexicon.listed_words().sorted_by(text => not lexicon.look_up(text).classes.is_empty())

// Returns every word that's worth trying, once each, with the best first.
fn candidates(sentence: Draft, previous: Str, edit rng: Rng) -> List<Word> {
  known = known_words(sentence)
  var texts = proposed(sentence, previous, edit rng)
    + spares.words().map(word => "{word}")
    + known.keys()
    + listed_words
  if previous == "the" {
    texts.sort_by(text => Int(known.get(text) else Standing.new))
  }

  var seen = Set<Text>()
  texts.filter(text => seen.add(unicode.lower(text))).filter_map(text => Word.of(text))
}

// After "the", words come in this order.
type Standing = living | gone | new

// Returns the names and nouns of those in the story, even if an earlier clause of this sentence
// brought them in. Those who suit the clause and aren't in it yet come first, and then the latest.
fn known_words(sentence: Draft) -> Map<Text, Standing> {
  var known = Map<Text, Standing>()
  sentence.each_reading((reading, scene) => {
    if reading.strain > sentence.strain() { return }
    facts = scene.world
    ids = List.filled_by(facts.size(), id => id).sorted_by(id => {
      is_suitable = reading.need() is some(:phrase(role) | :noun(role, _))
        and facts.kind(id) == meaning.likely_kind(role, reading.clause.action)
      member = scene.member(id)
      is_repeat = reading.clause.phrases.any(
        phrase => member.noun == phrase.text or member.name?.text == phrase.text
      )
      (facts.is_gone(id), is_repeat, not is_suitable, -id)
    })

    for id in ids {
      member = scene.member(id)

      // The grammar would let "the Bob" pass, until the sentence that brings Bob in is over.
      name: Text? = if reading.need() is :noun(_, _) { none } else { member.name?.spelling }
      for word in [name, member.common_noun()].filter_map(word => word) {
        if not known.has(word) {
          known[word] = if facts.is_gone(id) { :gone } else { :living }
        }
      }
    }
  })

  known
}

// Lower is better, and each field matters more than all of those below it.
data Cost {
  strain: Int,
  skipped: Int,
  idle: Int,
  is_uneventful: Bool,
  round: Int,  // A round has one verb of each kind, so this keeps out "went", "ran" or "hurried".
  newcomers: Int,
  whim: Int,
}

Cost is Ordered

// One round of proposals has just one bystander and one new noun for each role.
const rounds = 6

// These carry on a sentence that's already whole.
const links = "and but with"

// Returns the first words of the endings that a partner with no plot might choose, but for padding.
fn proposed(sentence: Draft, previous: Str, edit rng: Rng) -> List<Text> {
  var leads: List<Words> = [[]]
  if sentence.can_finish_with([]) { leads += links.words().map(link => [link]) }

  var ranked = List<(Cost, Text)>()
  for round in 0..rounds {
    for lead in leads {
      for words in usual_search.propose(sentence, previous, lead, wanted: none, edit rng) {
        first = words.first() else continue
        if words.size > 1 and is_mere_adjective(first) { continue }
        finished = sentence.finish(words) catch _ { continue }
        outcome = finished.outcome
        cost = Cost {
          strain: finished.strain,
          skipped: outcome.skipped.size,
          idle: outcome.idle_count,
          is_uneventful: outcome.events.all(event => event.deed == :linger),
          round,
          newcomers: outcome.newcomers.size,
          whim: rng.below(100),
        }

        ranked.push((cost, first))
      }
    }
  }

  ranked.sorted().map(((_, word)) => word)
}

fn is_mere_adjective(text: Str) -> Bool {
  word = lexicon.look_up(text)
  word.can_be(:adjective) and word.noun is none
}
