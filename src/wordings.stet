// The partner's ways to word one part of an ending, such as "the goblin", "a little onion" or
// "ran". Which of them to try is for each search to say.
import random { Rng }
import ./grammar { Reading, Role }
import ./lexicon { Gender, Tense }
import ./meaning
import ./prose { capitalized, pick }
import ./stage { Stage }
import ./vocabulary
import ./world { Id, Kind }

pub type Words = List<Text>

// The point in a sentence at which a wording is needed.
pub data Gap {
  reading: read Reading,
  scene: read Stage,
  previous: Text,     // the word before it in lower case, or "" if there's none
  is_own_turn: Bool,  // The partner would say the first word.
  is_plainest: Bool,  // No reading of the sentence is less strained than this one.
}

pub fn Gap.kind_for(self, role: Role) -> Kind { meaning.likely_kind(role, @reading.clause.action) }

// Those who are in the story.

// Returns those in focus who suit the role. Trying everyone in every role would take too long in a
// large story, so each search keeps a few in focus.
pub fn Gap.candidates(self, role: Role, focus: [Id]) -> List<Id> {
  facts = @scene.world
  kind = @kind_for(role)

  // The only way to name somewhere on the road is by who or what is there.
  var ids = focus.filter(id => facts.kind(id) == kind or (role == :goal and facts.spot(id) is none))

  // A thing can only be taken from where it is.
  if role is :source | :setting {
    for phrase in @reading.clause.phrases {
      named = if phrase.text == "it" {
        @scene.antecedents("it", [], [:thing]).first()
      } else {
        @scene.find(phrase.text)
      }

      id = named else continue
      if facts.kind(id) != :thing { continue }
      holder = if role == :source { facts.holder(id) } else { none }
      if (holder else facts.spot(id)) is some(there) { ids.push_unique(there) }
    }
  }

  ids.filter(id => @is_available(id))
}

// Nobody hugs themselves, or gives the key to the key.
pub fn Gap.is_available(self, id: Id) -> Bool {
  not @scene.world.is_gone(id) and not @is_in_clause(id)
}

pub fn Gap.is_in_clause(self, id: Id) -> Bool {
  @reading.clause.phrases.any(phrase => match phrase.form {
    :same_subject => @scene.subjects.has(id)
    :last_named => @scene.last_named == id
    :pronoun => @scene.antecedents(phrase.text, []).has(id)
    else => @scene.find(phrase.text) == id
  })
}

// Returns a whole phrase for each of them.
pub fn Gap.known_phrases(self, role: Role, ids: [Id]) -> List<Words> {
  ids.map(id => if @can_be_it(id, role) { ["it"] } else { @naming(id) })
}

// Returns the rest of a phrase that has begun, for each of them who has a noun.
pub fn Gap.known_nouns(self, ids: [Id]) -> List<Words> {
  ids.filter_map(id => @scene.member(id).common_noun()).map(noun => agreeing(@previous, noun))
}

// Where there's a choice, the word that says who is meant falls on the partner's turn.
pub fn Gap.naming(self, id: Id) -> Words {
  member = @scene.member(id)
  if member.name is some(name) and (@is_own_turn or member.common_noun() is none) {
    // A first word is tried with the capital that it will get, which can make it another word.
    return [if @previous == "" { capitalized(name.spelling) } else { name.spelling }]
  }

  if member.common_noun() is some(noun) and @scene.find(noun) == id { return ["the", noun] }
  [@scene.label(id)]
}

pub fn Gap.can_be_it(self, id: Id, role: Role) -> Bool {
  @is_own_turn
    and @scene.member(id).name is none
    and role == :object
    and @scene.was_just_named(id)
    and @scene.world.kind(id) == :thing
}

pub table reflexive(gender: Gender) -> Str {
  :male   => "himself"
  :female => "herself"
  :either => "itself"
}

// Newcomers, about whom the story has ruled nothing out.

pub const strangers = "stranger monk goat jester ghost tailor frog beggar owl elf otter astronaut"
const trinkets = "rose feather spoon map hat candle letter boot pearl umbrella egg apple"
const snacks = "pear biscuit pickle muffin mushroom sandwich apple onion egg"
const drinks = "potion"
const haunts = "meadow village barn cellar lake hill island orchard attic inn"

// Returns a noun that the story hasn't used, for as long as the vocabulary has one.
pub fn Gap.new_noun(self, role: Role, edit rng: Rng) -> Text {
  (favorites, others) = match @kind_for(role) {
    :person => (strangers, vocabulary.folk)
    :place => (haunts, vocabulary.places)
    :thing if @reading.clause.has_verb(:drinking) => (drinks, snacks)
    :thing if @reading.clause.action == :eat => (snacks, vocabulary.foods)
    :thing => (trinkets, vocabulary.objects)
  }

  // "A pear" is a new one if the last is gone, and otherwise is that one.
  @unused_noun([favorites, others], except: [], edit rng) else pick(favorites, edit rng)
}

// Draws a noun that names nothing in the story, from the first of the lists that has one.
pub fn Gap.unused_noun(self, lists: [Str], except: [Text], edit rng: Rng) -> Text? {
  for list in lists {
    var nouns = list.words().list()
    rng.shuffle(edit nouns)
    unused = nouns.first_where(noun => not except.has(noun) and @scene.find(noun) is none)
    if unused is some(noun) { return noun }
  }

  none
}

// Returns a whole phrase for the noun. "An" would leave the player with few words to choose from.
pub fn indefinite(noun: Str) -> Words { ["a"] + agreeing("a", noun) }

// Returns the rest of a phrase that has begun, both without an adjective and with one.
pub fn Gap.noun_wordings(self, noun: Str, edit rng: Rng) -> List<Words> {
  var wordings: List<Words> = [agreeing(@previous, noun)]
  if @previous is "a" | "the" {
    wordings.push([pick("tiny rusty suspicious purple famous", edit rng), noun])
  }

  wordings
}

pub fn starts_with_vowel(word: Str) -> Bool { word.get(0) is 'a' | 'e' | 'i' | 'o' | 'u' }

// An article that's been said can't change, so an adjective goes between it and a noun that doesn't
// suit it.
pub fn agreeing(previous: Str, noun: Str) -> Words {
  match (previous, starts_with_vowel(noun)) {
    ("a", true) => ["little", noun]
    ("an", false) => ["old", noun]
    else => [noun]
  }
}

// Returns a few plurals that suit the role.
pub fn Gap.plurals(self, role: Role) -> List<Words> {
  plural_nouns(@kind_for(role)).words().map(noun => [noun])
}

pub fn Gap.first_plural(self, role: Role) -> Words { [plural_nouns(@kind_for(role)).cut(' ').0] }

table plural_nouns(kind: Kind) -> Str {
  :person => "goats monks owls frogs tailors otters"
  :thing  => "apples spoons candles pearls feathers maps"
  :place  => "hills meadows islands lakes barns orchards"
}

// Verbs.

// The partner's own choice of words, in the past tense and as stems.
pub table Stock | past: Str                         | stem: Str {
  travel        | "went ran hurried crept wandered marched tiptoed" | "go run sneak"
  grab          | "took grabbed snatched seized"    | "take steal"
  give          | "gave handed offered"             | "give"
  greet         | "greeted tickled hugged teased thanked frightened" | "hug trick thank"
  emote         | "laughed sneezed sighed danced whistled yawned wept" | "sing dance sleep"
  inanimate     | "glowed trembled sparkled waited" | "glow sparkle"
  weather       | "rained snowed"                   | "rain snow"
  be            | "was"                             | "be"
  drop          | "hid buried dropped"              | "hide bury"
  eat           | "ate devoured gobbled"            | "eat"
  slay          | "slew vanquished"                 | "slay"
  wreck         | "smashed shattered"               | "smash"
  marry         | "married"                         | "marry"
}

// These can move any story along.
pub const everyday_verbs: List<Stock> = [:travel, :grab, :give, :greet]

pub fn Gap.has_inanimate_subject(self) -> Bool {
  @reading.clause.phrases.last() is some(subject)
    and not subject.noun.is_guess
    and subject.form is :definite | :indefinite | :plural | :bare | :denied
    and subject.noun.kind != :person
}

// Draws a verb from each stock. An "it" for what's gone can also tell the weather, or describe.
pub fn Gap.verbs(self, take stocks: List<Stock>, tense: Tense, edit rng: Rng) -> List<Words> {
  if meaning.has_gone_it(@scene, @reading.clause) { stocks += [:weather, :be] }
  stocks.map(stock => [pick(if tense == :past { stock.past } else { stock.stem }, edit rng)])
}

// Descriptions, which name nothing in the story.

pub fn Gap.quality(self, edit rng: Rng) -> Text {
  if meaning.has_gone_it(@scene, @reading.clause) { return pick("dark cold quiet late", edit rng) }
  pick("hungry lonely curious afraid jealous sleepy happy", edit rng)
}

pub fn Gap.description(self, edit rng: Rng) -> Words {
  match @previous {
    "upon" => ["a", "time"]
    "of" => [pick("gold cheese magic sorrow", edit rng)]
    else => ["a", @description_noun(edit rng)]
  }
}

pub fn Gap.description_noun(self, edit rng: Rng) -> Text {
  clause = @reading.clause
  if clause.verb == "" {
    subject = clause.phrases.last() else return pick("storm feast nap", edit rng)

    // As in "Rufus the fox".
    id = @scene.find(subject.text) else return "hero"
    return @scene.member(id).common_noun() else "hero"
  }

  pick(if clause.action == :be { "thief poet hero" } else { "secret song" }, edit rng)
}
