// The world with words attached: what each entity is called, and whom a pronoun would mean.
import unicode
import ./lexicon { Gender, Word }
import ./world { Event, Id, Kind, Obstacle, World }

// `noun` and `name` are in lower case. Someone who was only ever named has no noun.
pub data Member { noun: Text?, name: Text? = none, gender: Gender = :either }

fn Member.is_plural(self) -> Bool {
  @name is none and @noun is some(noun) and lexicon.is_plural(noun)
}

// `members` has an item for each entity of the world, and `recent` has the latest mention last.
pub type Stage {
  pub world: World,
  members: Frozen<List<Member>>,
  recent: List<Id> = [],
  pub subjects: List<Id> = [],
  pub last_named: Id? = none,
}

pub fn Stage.new() -> Stage { Stage { world: World.new(), members: Frozen.of([]) } }

pub fn Stage.member(self, id: Id) -> read Member { @members.value[id] }

pub fn Stage.add(edit self, member: Member, kind: Kind, beside: Id? = none) -> Id {
  @members.edit_value(members => members.push(member))
  @world.add(kind, beside)
}

pub fn Stage.add_held(edit self, member: Member, holder: Id) -> Id {
  @members.edit_value(members => members.push(member))
  @world.add_held(holder)
}

pub fn Stage.mention(edit self, id: Id) {
  @recent.retain(other => other != id)
  @recent.push(id)
}

pub fn Stage.was_just_named(self, id: Id) -> Bool {
  @recent.last_items(3).has(id) and @antecedents("it", []) == [id]
}

// Returns whom a name or a noun means. The living come before the gone, and then "the fox" is the
// fox who has no other name.
pub fn Stage.find(self, text: Str) -> Id? {
  var found = List<Id>()
  for id, member in @members.value {
    if member.name == text or member.noun == text { found.push(id) }
  }

  found.reversed().min_by(id => (@world.is_gone(id), @member(id).name is not none))
}

// Once a guessed word names someone, it can't be anything else.
pub fn Stage.look_up(self, spelling: Str) -> Word {
  word = lexicon.look_up(spelling)
  if word.is_listed { return word }
  id = @find(word.text) else return word
  Word { ..word, classes: [], verbs: [], is_name: @member(id).name == word.text }
}

// Returns the latest to be mentioned whom the pronoun fits, or none if there's nobody.
pub fn Stage.antecedents(self, pronoun: Str, except: [Id]) -> List<Id> {
  candidates = @recent.reversed().filter(id => not except.has(id) and not @world.is_gone(id))
  people = candidates.filter(id => @world.kind(id) == :person)
  if pronoun is "they" | "them" { return copy people.first_items(2) }

  fitting = match pronoun {
    "he" | "him" => people.filter(id => @member(id).gender != :female)
    "she" | "her" => people.filter(id => @member(id).gender != :male)
    else => candidates.filter(id => @world.kind(id) == :thing)
      + candidates.filter(id => @world.kind(id) != :thing and @member(id).gender == :either)
  }

  copy fitting.first_items(1)
}

pub fn capitalized(text: Str) -> Text {
  first = text.chars.first() else return ""
  "{unicode.title_char(first)}{text[first.utf8_size()..]}"
}

pub fn Stage.label(self, id: Id) -> Text {
  member = @member(id)
  if member.name is some(name) { return capitalized(name) }
  "the {member.noun else panic("a member has a name or a noun")}"
}

// Returns the label, and the form of a verb that agrees with it.
fn Stage.with_verb(self, id: Id, singular: Str, plural: Str) -> Text {
  "{@label(id)} {if @member(id).is_plural() { plural } else { singular }}"
}

// Tells an event in the past tense, with no capital or full stop.
pub fn Stage.narrate(self, event: Event) -> Text {
  deed = match event.deed {
    :go(to) => "went to {@label(to)}"
    :leave => "left"
    :pick_up(thing) => "took {@label(thing)}"
    :give(thing, to) => "gave {@label(thing)} to {@label(to)}"
    :drop(thing) => "hid {@label(thing)}"
    :destroy(id, :eat) => "ate {@label(id)}"
    :destroy(id, :slay) => "slew {@label(id)}"
    :destroy(id, :wreck) => "smashed {@label(id)}"
    :perish => "perished"
    :marry(other) => "married {@label(other)}"
    :meet(other) => "met {@label(other)}"
    :linger => "waited"
  }

  var text = "{@label(event.actor)} {deed}"
  if event.tool is some(tool) { text.add(" with {@label(tool)}") }
  if event.place is some(place) { text.add(" at {@label(place)}") }
  text
}

pub fn Stage.explain(self, obstacle: Obstacle) -> Text {
  match obstacle {
    :gone(id) => "{@with_verb(id, "is", "are")} gone for good"
    :not_a(id, kind) => "{@with_verb(id, "is", "are")} a {@world.kind(id).name}, not a {kind.name}"
    :oneself(id) => "{@with_verb(id, "needs", "need")} someone else for that"
    :married(id) => "{@with_verb(id, "is", "are")} already married"
  }
}

// Says where someone or something is now.
pub fn Stage.whereabouts(self, id: Id) -> Text {
  if @world.is_gone(id) { return @explain(:gone(id)) }
  if @world.holder(id) is some(holder) { return "{@with_verb(holder, "has", "have")} {@label(id)}" }
  at = if @world.spot(id) is some(place) { "at {@label(place)}" } else { "on the road" }
  if @world.spouse(id) is some(spouse) {
    return "{@with_verb(id, "is", "are")} {at}, married to {@label(spouse)}"
  }

  "{@with_verb(id, "is", "are")} {at}"
}

// Returns a fact about each person and thing, and about each place that's gone. A new cake
// takes the place of one that was eaten.
pub fn Stage.facts(self) -> List<Text> {
  var facts = List<Text>()
  for id in 0..@world.size() {
    member = @member(id)
    is_replaced = @world.is_gone(id)
      and member.name is none
      and @members.value[id + 1..].any(later => later.name is none and later.noun == member.noun)
    if is_replaced { continue }
    if @world.kind(id) != :place or @world.is_gone(id) { facts.push(@whereabouts(id)) }
  }

  facts
}
