// The world with words attached: what each entity is called, and whom a pronoun would mean.
import ./lexicon { Entry, Gender, Name }
import ./vocabulary
import ./world { Event, Id, Kind, Obstacle, World }

// `noun` is in lower case. Someone who was only ever named has no noun.
pub data Member { noun: Text?, name: Name? = none, gender: Gender = :either }

fn Member.is_plural(self) -> Bool {
  @name is none and @noun is some(noun) and lexicon.is_plural(noun)
}

// Returns the noun, unless it's one such as "someone", which can't follow an article.
pub fn Member.common_noun(self) -> Text? {
  noun = try @noun
  if vocabulary.somebodies.words().has(noun) { none } else { noun }
}

// A beast or a monster can be "it", but a monk can't.
fn Member.is_creature(self) -> Bool {
  noun = @noun else return false
  is_human = vocabulary.folk.words().has(noun) and not vocabulary.monsters.words().has(noun)
  @gender == :either and not is_human and not @is_plural()
}

// One who has only a name goes by that.
pub fn Member.is_child(self) -> Bool {
  (@noun else @name?.text) is some(noun) and lexicon.is_among(noun, vocabulary.children)
}

// `clause` is higher for a later clause.
data Mention { id: Id, clause: Int, is_subject: Bool }

// `members` has an item for each entity of the world, and `recent` has the latest mention last.
pub type Stage {
  pub world: World,
  members: Frozen<List<Member>>,
  recent: List<Mention> = [],
  pub subjects: List<Id> = [],
  pub passed_over: Id? = none,  // whom the last subject would have meant, if it stood for nothing
  pub last_named: Id? = none,
}

pub fn Stage.new() -> Stage { Stage { world: World.new(), members: Frozen.of([]) } }

pub fn Stage.member(self, id: Id) -> read Member { @members.value[id] }

// Returns true if this could be a later state of the same story, with everyone called as before.
pub spec fn Stage.follows(self, earlier: Stage) -> Bool {
  @world.follows(earlier.world)
    and earlier.members.value.size <= @members.value.size
    and every id in 0..earlier.members.value.size {
      @members.value[id] == earlier.members.value[id]
    }
}

// Returns true if the event is no wedding, or one of two people in the story who aren't children.
pub spec fn Stage.spares_children(self, event: Event) -> Bool {
  event.deed is not :marry(other) or (@is_grown(event.actor) and @is_grown(other))
}

spec fn Stage.is_grown(self, id: Id) -> Bool {
  id < @members.value.size and not @members.value[id].is_child()
}

pub fn Stage.add(edit self, member: Member, kind: Kind, beside: Id? = none) -> Id {
  @members.edit_value(members => members.push(member))
  @world.add(kind, beside)
}

pub fn Stage.add_held(edit self, member: Member, holder: Id) -> Id {
  @members.edit_value(members => members.push(member))
  @world.add_held(holder)
}

// Notes whom one clause named. Its subjects count as the latest, since a following "he" most often
// means one of them.
pub fn Stage.mention(edit self, subjects: [Id], others: [Id] = []) {
  clause = (@recent.last()?.clause else 0) + 1
  for id in others + subjects {
    @recent.retain(earlier => earlier.id != id)
    @recent.push(Mention { id, clause, is_subject: subjects.has(id) })
  }
}

pub fn Stage.was_just_named(self, id: Id) -> Bool {
  @recent.last_items(3).any(named => named.id == id) and @antecedents("it", []) == [id]
}

// Returns whom a name or a noun means. The living come before the gone, and then "the fox" is the
// fox who has no other name.
pub fn Stage.find(self, text: Str) -> Id? {
  var found = List<Id>()
  for id, member in @members.value {
    if member.name?.text == text or member.noun == text { found.push(id) }
  }

  found.reversed().min_by(id => (@world.is_gone(id), @member(id).name is not none))
}

// Says what a word can be, in this story.
pub fn Stage.look_up(self, spelling: Str) -> Entry {
  word = lexicon.look_up(spelling)
  if word.is_listed() { return word }
  id = @find(word.text) else return word
  word.adopted(is_name: @member(id).name?.text == word.text)
}

// Returns the latest to be mentioned whom the pronoun fits, even if they're gone. "It" and "they"
// only mean one of `kinds`, whose order decides among those that the same clause named.
pub fn Stage.antecedents(
  self,
  pronoun: Str,
  except: [Id],
  kinds: [Kind] = [:thing, :person, :place],
) -> List<Id> {
  candidates = @recent.filter(named => not except.has(named.id))
  if pronoun is "they" | "them" { return @latest_group(candidates, kinds) }

  fitting = candidates.reversed().filter(named => @fits(pronoun, named.id, kinds))
  best = fitting.min_by(named => (-named.clause, kinds.find(@world.kind(named.id)) else 0))
  if best is some(named) { [named.id] } else { [] }
}

fn Stage.fits(self, pronoun: Str, id: Id, kinds: [Kind]) -> Bool {
  member = @member(id)
  kind = @world.kind(id)
  is_one_person = kind == :person and not member.is_plural()
  match pronoun {
    "he" | "him" => is_one_person and member.gender != :female
    "she" | "her" => is_one_person and member.gender != :male
    else => kinds.has(kind) and (kind != :person or member.is_creature())
  }
}

// Goes back a clause at a time, until it finds a plural, several who were named side by side, or
// else the last two of one kind.
fn Stage.latest_group(self, candidates: [Mention], kinds: [Kind]) -> List<Id> {
  for at, first in reverse candidates {
    if at > 0 and candidates[at - 1].clause == first.clause { continue }
    for kind in kinds {
      since = candidates[at..].filter(named => @world.kind(named.id) == kind)
      for is_subject in [true, false] {
        group =
          since.filter(named => named.clause == first.clause and named.is_subject == is_subject)
        if group.size > 1 or group.any(named => @member(named.id).is_plural()) {
          return group.map(named => named.id)
        }
      }

      if since.size > 1 { return since.last_items(2).reversed().map(named => named.id) }
    }
  }

  []
}

pub fn Stage.label(self, id: Id) -> Text {
  member = @member(id)
  if member.name is some(name) { return name.spelling }
  if member.common_noun() is some(noun) { return "the {noun}" }
  member.noun else panic("a member has a name or a noun")
}

// Returns the label, and the form of a verb that agrees with it.
fn Stage.with_verb(self, id: Id, singular: Str, plural: Str) -> Text {
  "{@label(id)} {if @member(id).is_plural() { plural } else { singular }}"
}

// Tells an event in the past tense, with no capital or full stop.
pub fn Stage.narrate(self, event: Event) -> Text {
  deed = match event.deed {
    :go(to) => "went to {@label(to)}"
    :leave => "left"
    :pick_up(thing) => "took {@label(thing)}"
    :give(thing, to) => "gave {@label(thing)} to {@label(to)}"
    :drop(thing) => "hid {@label(thing)}"
    :destroy(id, :eat) => "ate {@label(id)}"
    :destroy(id, :slay) => "slew {@label(id)}"
    :destroy(id, :wreck) => "smashed {@label(id)}"
    :perish => "perished"
    :marry(other) => "married {@label(other)}"
    :meet(other) => "met {@label(other)}"
    :linger => "waited"
  }

  var text = "{@label(event.actor)} {deed}"
  if event.tool is some(tool) { text.add(" with {@label(tool)}") }
  if event.place is some(place) { text.add(" at {@label(place)}") }
  text
}

pub fn Stage.explain(self, obstacle: Obstacle) -> Text {
  match obstacle {
    :gone(id) => "{@with_verb(id, "is", "are")} gone for good"
    :not_a(id, kind) => "{@with_verb(id, "is", "are")} a {@world.kind(id).name}, not a {kind.name}"
    :oneself(id) => "{@with_verb(id, "needs", "need")} someone else for that"
    :married(id) => "{@with_verb(id, "is", "are")} already married"
  }
}

// Says where someone or something is now.
pub fn Stage.whereabouts(self, id: Id) -> Text {
  if @world.is_gone(id) { return @explain(:gone(id)) }
  if @world.holder(id) is some(holder) { return "{@with_verb(holder, "has", "have")} {@label(id)}" }
  at = if @world.spot(id) is some(place) { "at {@label(place)}" } else { "on the road" }
  if @world.spouse(id) is some(spouse) {
    return "{@with_verb(id, "is", "are")} {at}, married to {@label(spouse)}"
  }

  "{@with_verb(id, "is", "are")} {at}"
}

// Returns a fact about each person and thing, and about each place that's gone. A new cake
// takes the place of one that was eaten.
pub fn Stage.facts(self) -> List<Text> {
  var facts = List<Text>()
  for id in 0..@world.size() {
    member = @member(id)
    is_replaced = @world.is_gone(id)
      and member.name is none
      and @members.value[id + 1..].any(later => later.name is none and later.noun == member.noun)
    if is_replaced { continue }
    if @world.kind(id) != :place or @world.is_gone(id) { facts.push(@whereabouts(id)) }
  }

  facts
}
