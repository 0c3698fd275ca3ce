// Says what a word can be. A word that isn't in the vocabulary is guessed from its shape, so that
// the player can bring in any person, thing or place.
import unicode
import ./vocabulary { Action }
import ./world { Kind }

pub type Gender = male | female | either
pub type Tense = past | stem | ongoing

// A notion has no kind, and nor has a guess until a sentence puts it to use.
pub data Noun {
  kind: Kind? = none,
  gender: Gender = :either,
  is_guess: Bool = false,
  needs_article: Bool = true,
}

pub data Verb { action: Action, tense: Tense }

pub table Class       | words: Str {
  adjective           | vocabulary.adjectives
  fate                | vocabulary.fates
  intensifier         | vocabulary.intensifiers
  adverb              | vocabulary.adverbs
  particle            | vocabulary.particles
  negation            | vocabulary.negations
  new_determiner      | vocabulary.new_determiners
  determiner          | vocabulary.determiners
  plural_determiner   | vocabulary.plural_determiners
  time                | vocabulary.times
  subject_pronoun     | vocabulary.subject_pronouns
  object_pronoun      | vocabulary.object_pronouns
  toward              | vocabulary.toward
  within              | vocabulary.within
  preposition         | vocabulary.prepositions
  opening_preposition | vocabulary.opening_prepositions
  conjunction         | vocabulary.conjunctions
  subordinator        | vocabulary.subordinators
  keyword             | "with who which named called"
  unsupported         | vocabulary.unsupported
  possessive          | ""
}

// A name is looked up by `text`, which is in lower case, and printed by its `spelling`.
pub data Name { text: Text, spelling: Text }

pub fn Name.new(spelling: Str) -> Name { Name { text: folded(spelling), spelling } }

fn folded(spelling: Str) -> Text { unicode.lower(spelling).replace("’", "'") }

// How the program knows a word. Any that isn't listed can be a name.
pub type Familiarity =
  | listed      // It's in the vocabulary's lists, or is made from a word that is.
  | child_noun  // Such as "toddler". It's always a person, but a goat can still be named Kid.
  | new         // It's guessed at, and names nothing in the story.
  | adopted     // It was new, but now names someone or something in the story.

// All that a word can be. `text` is in lower case.
pub data Entry {
  text: Text,
  spelling: Text = "",  // This is only kept for a word that isn't listed.
  familiarity: Familiarity = :listed,
  is_capitalized: Bool = false,
  is_name: Bool = false,
  classes: List<Class> = [],
  noun: Noun? = none,
  verbs: List<Verb> = [],
}

pub fn Entry.can_be(self, class: Class) -> Bool { @classes.has(class) }

pub fn Entry.is_listed(self) -> Bool { @familiarity == :listed }

pub fn Entry.is_guess(self) -> Bool { @familiarity is :new | :adopted }

// Once a word that isn't listed names someone, it can't be anything else. But "shot" is still a
// verb after "a shot".
pub fn Entry.adopted(self, is_name: Bool) -> Entry {
  Entry {
    ..self,
    familiarity: if @familiarity == :new { :adopted } else { @familiarity },
    is_name,
    classes: [],
    verbs: if @is_irregular_past() and not is_name { copy @verbs } else { [] },
  }
}

// Returns the name that the word could be, or be the possessive of, in lower case.
pub fn Entry.as_name(self) -> Text? {
  if @can_be(:possessive) { return @text.trim_suffix("'s").trim_suffix("'") }
  if @is_listed() { none } else { @text }
}

const listed: Map<Text, Entry> = build()

pub fn listed_words() -> List<Text> { listed.keys() }

fn build() -> Map<Text, Entry> {
  var words = Map<Text, Entry>()
  for class in Class.all {
    for text in class.words.words() { entry(edit words, text).classes.push(class) }
  }

  for (list, noun) in noun_lists() {
    for text in list.words() { entry(edit words, text).noun = noun }
  }

  for action in Action.all {
    for forms in vocabulary.verbs(action).words() { add_verb(edit words, forms, action) }
  }

  words
}

fn entry(edit words: Map<Text, Entry>, text: Str) -> edit Entry {
  words.get_or_insert(text, Entry { text })
}

fn noun_lists() -> List<(Text, Noun)> {
  [
    (vocabulary.men, Noun { kind: :person, gender: :male }),
    (vocabulary.women, Noun { kind: :person, gender: :female }),
    (vocabulary.folk, Noun { kind: :person }),
    (vocabulary.beasts, Noun { kind: :person }),
    (vocabulary.foods, Noun { kind: :thing }),
    (vocabulary.objects, Noun { kind: :thing }),
    (vocabulary.stuff, Noun { kind: :thing, needs_article: false }),
    (vocabulary.places, Noun { kind: :place }),
    (vocabulary.times, Noun {}),
    (vocabulary.notions, Noun {}),
    (vocabulary.abstractions, Noun { needs_article: false }),
  ]
}

fn add_verb(edit words: Map<Text, Entry>, forms: Str, action: Action) {
  (stem, irregular) = forms.cut(':')
  if action == :might {
    entry(edit words, stem).verbs.push(Verb { action, tense: :past })
    return
  }

  past: Text = if irregular is some(form) { form } else { regular_past(stem) }
  entry(edit words, past).verbs.push(Verb { action, tense: :past })
  edit word = entry(edit words, stem)
  word.verbs.push_unique(Verb { action, tense: :stem })

  // As in "a kiss" or "a long walk".
  can_be_noun = action is :travel | :greet | :emote | :say
  if can_be_noun and word.noun is none { word.noun = Noun {} }
}

fn regular_past(stem: Str) -> Text {
  if stem.ends_with("e") { return "{stem}d" }
  if stem.strip_suffix("y") is some(start)
      and not start.ends_with("a")
      and not start.ends_with("o") {
    return "{start}ied"
  }

  "{stem}ed"
}

pub fn look_up(spelling: Str) -> Entry {
  text = folded(spelling)
  is_capitalized = spelling.chars.first() is some(first) and unicode.is_upper(first)
  var word = if listed.get(text) is some(known) {
    known
  } else {
    inflected(text) else child_noun(text) else guess(text, is_capitalized)
  }

  if not word.is_listed() { word.spelling = spelling }
  word.is_capitalized = is_capitalized
  word
}

// Recognizes a possessive, a plural, or a listed verb with -ing or -s.
fn inflected(text: Str) -> Entry? {
  if text.ends_with("'s") or text.ends_with("s'") { return Entry { text, classes: [:possessive] } }
  if first_listed(without_ing(text), word => word.verbs.any(verb => verb.tense == :stem))
      is some(stem) {
    stems = stem.verbs.filter(verb => verb.tense == :stem)
    verbs = stems.map(verb => Verb { ..verb, tense: :ongoing })
    return Entry { text, classes: [:adjective], verbs }
  }

  singular = try first_listed(without_s(text), is_content_word)
  noun = singular.noun else return Entry { text, classes: [:unsupported] }
  Entry { text, noun: Noun { ..noun, needs_article: false } }
}

fn is_content_word(word: Entry) -> Bool { word.noun is not none or not word.verbs.is_empty() }

// Returns what the word might be made from, as "taking" is from "take" and "running" from "run".
// "Hoping" is from "hope", and not from "hop".
fn without_ing(text: Str) -> List<Text> {
  start = text.strip_suffix("ing") else return []
  var stems: List<Text> = ["{start}e", start]
  if start.size >= 2 and start.is_ascii() and start[start.size - 1] == start[start.size - 2] {
    stems.push(start.first_bytes(start.size - 1))
  }

  stems
}

// The same for "cakes", "foxes" and "berries". Only some words take -es, so James is no jam.
fn without_s(text: Str) -> List<Text> {
  var stems: List<Text> = [text.strip_suffix("s") else return []]
  if ends_with_any(text, "ses xes zes ches shes oes") { stems.push(text.trim_suffix("es")) }

  if text.strip_suffix("ies") is some(start) and not ends_with_any(start, "a e o u") {
    stems.push("{start}y")
  }

  stems
}

fn first_listed(stems: [Text], fits: fn(Entry) -> Bool) -> Entry? {
  for stem in stems {
    if listed.get(stem) is some(word) and fits(word) { return word }
  }

  none
}

fn child_noun(text: Str) -> Entry? {
  if not is_among(text, vocabulary.children) { return none }
  Entry { text, familiarity: :child_noun, noun: Noun { kind: :person, needs_article: false } }
}

fn guess(text: Str, is_capitalized: Bool) -> Entry {
  var word = Entry {
    text,
    familiarity: :new,
    classes: [:adjective],
    noun: Noun { is_guess: true, needs_article: false },
  }

  if text.ends_with("ly") and not (is_capitalized and is_like_emily(text)) {
    word.classes.push(:adverb)
  }

  if text.ends_with("ed") or word.is_irregular_past() { word.verbs = unknown_verb(:past) }
  if text.ends_with("ing") { word.verbs = unknown_verb(:ongoing) }
  word
}

// A capital doesn't make a name by itself, since the first word of a sentence always has one.
fn is_like_emily(text: Str) -> Bool {
  text.char_count() <= 5
    and ends_with_any(text, "ily lly")
    and not vocabulary.namelike_adverbs.words().has(text)
}

// It may have an object, and changes nothing.
pub fn unknown_verb(tense: Tense) -> List<Verb> {
  [Verb { action: :ponder, tense }, Verb { action: :emote, tense }]
}

const irregular_pasts: Set<Text> = Set.of(vocabulary.irregular_pasts.words().map(past => "{past}"))

fn Entry.is_irregular_past(self) -> Bool { irregular_pasts.has(@text) }

// `noun` is in lower case.
pub fn is_plural(noun: Str) -> Bool {
  vocabulary.odd_plurals.words().has(noun)
    or (noun.ends_with("s") and not ends_with_any(noun, "ss us is"))
}

// Returns true if `noun`, which is in lower case, is one of the nouns or the plural of one.
pub fn is_among(noun: Str, nouns: Str) -> Bool {
  nouns.words().has(noun) or without_s(noun).any(singular => nouns.words().has(singular))
}

// Returns true for a guess whose ending makes it unlikely to be a noun.
pub fn Entry.looks_descriptive(self) -> Bool {
  @is_guess()
    and @text.size > 4
    and ends_with_any(@text, "y ous ful ish less ed ing ic al ive able ible est")
}

fn ends_with_any(text: Str, endings: Str) -> Bool {
  endings.words().any(end => text.ends_with(end))
}
