// Who isn't to be married off. There are two rules, and the second is the wider.
//
// A child's wedding is never hoped for, even if the player wishes it. `weds_child` keeps such a
// wish from being an offer, and the claims state this rule as `spares_children`.
//
// Children, relatives and those whose noun the program doesn't know are ineligible. The partner
// thinks up no wedding for them, and keeps its words and hints clear of one. But the player may
// wish for the wedding of any of them but a child. All that follows `weds_child` is for this rule.
import ./draft { Draft }
import ./grammar { Clause }
import ./lexicon
import ./meaning { Outcome }
import ./stage { Member, Stage }
import ./vocabulary { VerbGroup }
import ./world { Event }

pub fn weds_child(scene: Stage, event: Event) -> Bool {
  claim result or scene.spares_children(event)

  event.deed is :marry(other)
    and (scene.member(event.actor).is_child() or scene.member(other).is_child())
}

pub fn is_eligible(member: Member) -> Bool {
  noun = member.common_noun() else return false
  not member.is_child()
    and not lexicon.is_among(noun, vocabulary.relatives)
    and lexicon.look_up(noun).is_listed()
}

// Returns true for a wedding that the partner mustn't think up. Every child's is one of them.
pub fn weds_ineligible(scene: Stage, event: Event) -> Bool {
  claim result or scene.spares_children(event)

  event.deed is :marry(other)
    and not (is_eligible(scene.member(event.actor)) and is_eligible(scene.member(other)))
}

// "Ivy and Rufus married" needs no spouse, unless the partner keeps clear of that couple's wedding.
// It doesn't if that's the `wanted` event.
pub fn needs_no_spouse(scene: Stage, clause: Clause, wanted: Event?) -> Bool {
  (wedding, imagined) = meaning.wedding_of_subjects(scene, clause) else return false
  not weds_ineligible(imagined, wedding) or (wanted is some(wish) and wish.has_deed_of(wedding))
}

// Returns true if the words would follow `previous` as "baby" does in "the married baby". That
// tells of no wedding, but it's no better than one.
pub fn calls_ineligible_married(previous: Str, words: [Text]) -> Bool {
  VerbGroup.married.has(previous) and not words.all(noun => is_eligible(Member { noun }))
}

// Returns the ineligible, once for each time that they're the subject of a verb for marrying or one
// of a couple. So "The baby married" is better left as it is than given an object. A couple whose
// wedding is wished for doesn't count.
pub fn ineligible_in(outcome: Outcome, wishes: [Event]) -> List<Member> {
  ids = outcome.matches.flat_map(told => {
    is_wished = told.couple is [one, other]
      and wishes.any(wish => wish.has_deed_of(Event { actor: one, deed: :marry(other) }))
    (told.subjects + told.couple).filter(id => not (is_wished and told.couple.has(id)))
  })

  ids
    .filter(id => not is_eligible(outcome.stage.member(id)))
    .map(id => copy outcome.stage.member(id))
}

// The same for the words so far, if they're whole. What they already say is allowed to stand, or
// the partner would get out of "Rufus married the innkeeper" by adding "goat".
pub fn ineligible_so_far(sentence: Draft, wishes: [Event]) -> List<Member> {
  whole = sentence.close() catch _ { return [] }
  ineligible_in(whole.outcome, wishes)
}

// Counts the ineligible whom the outcome marries off, besides those who are `settled` already.
pub fn ineligible_added(settled: [Member], outcome: Outcome, wishes: [Event]) -> Int {
  var added = ineligible_in(outcome, wishes)
  for member in settled {
    if added.find(member) is some(at) { _ = added.remove(at) }
  }

  added.size
}
