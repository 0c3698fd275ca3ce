// Proposes ways to finish a sentence, for each of its readings. These are only proposals: whether
// one is possible, and what it brings about, is for the Draft to say.
//
// Trying every entity in every role would take too long in a large story. So each role is offered
// to those in focus, and to a newcomer, about whom the story has ruled nothing out.
import random { Rng }
import unicode
import ./draft { Draft }
import ./grammar { Clause, Form, Reading, Role, Slot }
import ./lexicon { Gender, Tense }
import ./meaning
import ./names
import ./prose { capitalized, pick }
import ./stage { Member, Stage }
import ./vocabulary { Action }
import ./weddings
import ./world { Event, Id, Kind, Manner }

pub type Words = List<Text>

// The partner's own choice of words, in the past tense and as stems.
table Stock | past: Str                         | stem: Str {
  travel    | "went ran hurried crept wandered marched tiptoed" | "go run sneak"
  grab      | "took grabbed snatched seized"    | "take steal"
  give      | "gave handed offered"             | "give"
  greet     | "greeted tickled hugged teased thanked frightened" | "hug trick thank"
  emote     | "laughed sneezed sighed danced whistled yawned wept" | "sing dance sleep"
  inanimate | "glowed trembled sparkled waited" | "glow sparkle"
  weather   | "rained snowed"                   | "rain snow"
  be        | "was"                             | "be"
  drop      | "hid buried dropped"              | "hide bury"
  eat       | "ate devoured gobbled"            | "eat"
  slay      | "slew vanquished"                 | "slay"
  wreck     | "smashed shattered"               | "smash"
  marry     | "married"                         | "marry"
}

const strangers = "stranger monk goat jester ghost tailor frog beggar owl elf otter astronaut"
const trinkets = "rose feather spoon map hat candle letter boot pearl umbrella egg apple"
const snacks = "pear biscuit pickle muffin mushroom sandwich apple onion egg"
const drinks = "potion"
const haunts = "meadow village barn cellar lake hill island orchard attic inn"
const moods = "hungry lonely curious afraid jealous sleepy happy"
const conditions = "dark cold quiet late"
const notions = "shadow cloud star storm window"

const spouses: Text =
  "{vocabulary.folk} {vocabulary.men} {vocabulary.women} {vocabulary.beasts}".words()
    .filter(noun => weddings.is_eligible(Member { noun }))
    .join(" ")

// What one search draws on, and the endings that it has found.
type Palette {
  sentence: read Draft,
  focus: List<Id>,
  verbs: List<Stock>,
  wanted: Event? = none,
  last_said: Text,
  rng: Rng,
  is_last_resort: Bool = false,  // It also offers what the partner would rather not say.
  is_payoff: Bool = false,       // The verb has been said, and the goal is to come true by it.
  least_strain: Int,             // of all the sentence's readings
  found: Set<Words> = Set(),
}

// Returns endings that begin with `lead`. The partner says the first word of each, and every other
// one after it. An ending is empty if the sentence is already whole.
pub fn propose(
  sentence: Draft,
  last_said: Str,
  lead: [Text],
  wanted: Event?,
  edit rng: Rng,
) -> List<Words> {
  var led = copy sentence
  for word in lead {
    led = led.with_word(word) catch _ { return [] }
  }

  var palette = Palette {
    sentence,
    focus: focus_of(sentence.stage(), wanted, edit rng),
    verbs: verbs_for(wanted),
    wanted,
    last_said,
    rng: random.new(rng.next()),
    least_strain: led.strain(),
  }

  led.each_reading((reading, scene) => palette.extend(reading, scene, lead))
  palette.found.keys()
}

// Returns the endings to try before a word is refused. They owe nothing to the hope or to chance,
// so a refusal can't give the hope away. The first ones add nobody who is already in the story, so
// what stops them lies in the words already said.
pub fn last_resorts(sentence: Draft, last_said: Str) -> List<Words> {
  var palette = Palette {
    sentence,
    focus: [],
    verbs: verbs_for(none),
    last_said,
    rng: random.new(0),
    is_last_resort: true,
    least_strain: sentence.strain(),
  }

  sentence.each_reading((reading, scene) => palette.extend(reading, scene, []))

  // A long story can use up the nouns for newcomers.
  for kind in Kind.all {
    palette.focus.extend(sentence.stage().world.all(kind).last_items(3))
  }

  sentence.each_reading((reading, scene) => palette.extend(reading, scene, []))
  palette.found.keys()
}

// Returns endings that may carry out the wish, shortest first, if the clause under way plainly has
// its doer and a verb for its deed. `spoken` has the positions of the partner's own words in
// `said`, and the verb mustn't be one of those.
pub fn payoffs(sentence: Draft, said: [Text], spoken: [Size], wish: Event) -> List<Words> {
  var found = List<Words>()
  sentence.each_reading((reading, scene) => {
    if reading.strain > sentence.strain() or not is_cue_for(wish, reading.clause, scene) { return }
    verb_at = said.find_last_where(word => unicode.lower(word) == reading.clause.verb)
    if verb_at is not some(at) or spoken.has(at) { return }

    var palette = Palette {
      sentence,
      focus: surroundings(scene, wish),
      verbs: [],
      wanted: wish,
      last_said: said.last() else "",
      rng: random.new(0),
      is_payoff: true,
      least_strain: reading.strain,
    }

    palette.extend(reading, scene, [])
    var endings = palette.found.keys()
    for (preposition, part) in [("with", wish.tool), ("at", wish.place)] {
      tail = "{preposition} {scene.label(part else continue)}".words().map(word => "{word}")
      endings += endings.map(words => words + tail)
    }

    found += endings
  })

  found.sorted_by(words => words.size)
}

// A verb is for a deed if the wish could have been told with it.
fn is_cue_for(wish: Event, clause: Clause, scene: Stage) -> Bool {
  is_delivery = clause.action == :give and clause.has_verb(:delivering)
  has_verb = match wish.deed {
    :go(_) => clause.action is :travel | :reach | :leave
      or (wish.tool is not none and (clause.action == :carry or is_delivery))
    :pick_up(_) => clause.action == :grab
    :give(_, _) => clause.action == :give
    :drop(_) => clause.action == :drop
      or (clause.action == :leave and clause.has_verb(:leaving))
      or (wish.place is not none and is_delivery)
    :destroy(_, manner) => is_manner_of(manner, clause.action)
    :marry(_) => clause.action == :marry
    :leave | :perish | :meet(_) | :linger => false
  }

  // An earlier clause may have seen to it.
  if not has_verb or not clause.is_real or scene.world.is_so(wish) { return false }
  meaning.known_subjects(scene, clause).any(id => id == wish.actor or wish.deed == :marry(id))
}

fn is_manner_of(manner: Manner, action: Action) -> Bool {
  (manner, action) is (:eat, :eat) | (:slay, :slay) | (:wreck, :wreck)
}

// Returns those whom the event is about, whoever has its things, and where they are.
fn surroundings(scene: Stage, event: Event) -> List<Id> {
  var found = List<Id>()
  for id in event.participants() {
    found.push_unique(id)
    if scene.world.holder(id) is some(holder) { found.push_unique(holder) }
    if scene.world.spot(id) is some(place) { found.push_unique(place) }
  }

  found
}

// Returns the hope's surroundings, and one bystander of each kind.
fn focus_of(scene: Stage, wanted: Event?, edit rng: Rng) -> List<Id> {
  var focus: List<Id> = if wanted is some(event) { surroundings(scene, event) } else { [] }
  for kind in Kind.all {
    bystanders = scene.world.all(kind).filter(id => not focus.has(id))
    if rng.choice(bystanders) is some(id) { focus.push(id) }
  }

  focus
}

fn verbs_for(wanted: Event?) -> List<Stock> {
  var verbs: List<Stock> = [:travel, :grab, :give, :greet]
  if wanted is some(event) {
    match event.deed {
      :drop(_) => verbs.push(:drop)
      :destroy(_, :eat) => verbs.push(:eat)
      :destroy(_, :slay) => verbs.push(:slay)
      :destroy(_, :wreck) => verbs.push(:wreck)
      :marry(_) => verbs.push(:marry)
      else => {}
    }
  }

  verbs + [:emote]
}

// Each offer fills a slot that has to be filled, and none of the partner's verbs opens another
// clause, so this only goes a few levels deep.
fn Palette.extend(edit self, reading: Reading, scene: Stage, words: [Text]) {
  need = @need_of(reading, scene) else {
    @found.add(copy words)
    return
  }

  for offer in @offers(need, reading, scene, words) {
    var readings: List<Reading> = [reading]
    for word in offer {
      readings = readings.flat_map(each => each.advance(scene.look_up(word)))
    }

    // "The night" might be read as when, and not who, and would then be offered again without end.
    filled = readings.filter(each => {
      each.has_met_need_of(reading) and each.need() is not (:noun(_, _) | :head(_, _))
    })

    if filled.min_by(each => each.strain) is some(next) { @extend(next, scene, words + offer) }
  }
}

fn Palette.need_of(self, reading: Reading, scene: Stage) -> Slot? {
  need = try reading.need()
  is_whole = need == :phrase(:object) and weddings.needs_no_spouse(scene, reading.clause, @wanted)
  if is_whole { none } else { need }
}

fn Palette.offers(
  edit self,
  need: Slot,
  reading: Reading,
  scene: Stage,
  words: [Text],
) -> List<Words> {
  previous = unicode.lower(words.last() else @last_said)
  match need {
    :phrase(role) | :noun(role, _) if @is_payoff and role is :object | :goal | :receiver => {
      @wished_offers(need, role, reading, scene, words, previous)
    }
    :phrase(:description) | :phrase(:time) => [description(reading, scene, previous, edit @rng)]
    :phrase(role) => @phrases(role, reading, scene, words)
    // Making "was dancing" into "was dancing goats" would be dodging the player's word.
    :noun(:description, :plural) if reading.strain > @least_strain => []
    :noun(role, :plural) => {
      nouns = plurals(kind_for(role, reading)).words().list()
      nouns.first_items(if @is_last_resort { nouns.size } else { 1 }).map(noun => [noun])
    }
    :noun(:time, _) => [[pick("day night morning", edit @rng)]]
    :noun(:description, _) => [agreeing(previous, description_noun(reading, scene, edit @rng))]
    :noun(role, _) => @nouns(role, reading, scene, previous)
    :head(_, _) => []  // Making "the cake" into "the cake shop" would be dodging the player's word.
    :verb(:ongoing) => [[pick("waiting dreaming singing", edit @rng)]]
    :verb(tense) => @verb_offers(tense, reading, scene)
    :quality if meaning.has_gone_it(scene, reading.clause) => [[pick(conditions, edit @rng)]]
    :quality => [[pick(moods, edit @rng)]]
    :name => names.new_names(@sentence).map(name => [name])
    :existed => [["was"]]
    :to | :toward => [["to"]]
    :from => [["from"]]
    :within => [["in"]]
    :connective | :opening | :adverbs | :particle | :more(_) | :more_qualities | :tail => {
      panic("an optional slot is never needed")
    }
  }
}

// In a payoff, only the one whom the wish names will do.
fn Palette.wished_offers(
  self,
  need: Slot,
  role: Role,
  reading: Reading,
  scene: Stage,
  words: [Text],
  previous: Str,
) -> List<Words> {
  wish = @wanted else panic("a payoff is for a wish")
  id = wished_for(role, wish, reading, scene) else return []
  if need is :noun(_, _) {
    return [agreeing(previous, scene.member(id).common_noun() else return [])]
  }

  if id == wish.actor and role == :object and wish.deed is :destroy(_, _) {
    return [[reflexive(scene.member(id).gender)]]
  }

  // "It" may turn out to mean something else, and "gave the goblin it" is bad English.
  var offers: List<Words> = [@naming(id, scene, words)]
  if can_be_it(id, role, scene, words) and not reading.clause.has(:receiver) { offers.push(["it"]) }
  offers
}

fn wished_for(role: Role, wish: Event, reading: Reading, scene: Stage) -> Id? {
  // A thing is brought to a place, but a place isn't brought a thing.
  is_destination = role == :goal or (role == :receiver and reading.clause.has(:object))
  match wish.deed {
    :go(_) if role == :object => wish.tool
    :marry(other) if role == :object and is_in_clause(other, reading, scene) => wish.actor
    _ if role == :object => wish.deed.object()
    :give(_, to) if role == :receiver => to
    :go(to) if is_destination => to
    :drop(_) if is_destination and role == :receiver => wish.place
    else => none
  }
}

fn Palette.verb_offers(edit self, tense: Tense, reading: Reading, scene: Stage) -> List<Words> {
  is_inanimate = reading.clause.phrases.last() is some(subject)
    and not subject.noun.is_guess
    and subject.form is :definite | :indefinite | :plural | :bare | :denied
    and subject.noun.kind != :person
  var stocks: List<Stock> = if is_inanimate { [:inanimate] } else { copy @verbs }
  if is_inanimate and @is_last_resort { stocks.push(:greet) }  // This brings a newcomer to life.
  if meaning.has_gone_it(scene, reading.clause) { stocks += [:weather, :be] }
  var offers = List<Words>()
  for stock in stocks {
    offers.push([pick(if tense == :past { stock.past } else { stock.stem }, edit @rng)])
  }

  offers
}

pub fn kind_for(role: Role, reading: Reading) -> Kind {
  meaning.likely_kind(role, reading.clause.action)
}

// Returns those in focus who suit the role.
fn Palette.candidates(self, role: Role, reading: Reading, scene: Stage) -> List<Id> {
  facts = scene.world
  kind = kind_for(role, reading)

  // The only way to name somewhere on the road is by who or what is there.
  var ids =
    @focus.filter(id => facts.kind(id) == kind or (role == :goal and facts.spot(id) is none))

  // One can wish to eat a goblin or wreck a castle, though that's usually done to things.
  if @victim_in(role, reading) is some(id) { ids.push_unique(id) }

  // A thing can only be taken from where it is.
  if role is :source | :setting {
    for phrase in reading.clause.phrases {
      named = if phrase.text == "it" {
        scene.antecedents("it", [], [:thing]).first()
      } else {
        scene.find(phrase.text)
      }

      id = named else continue
      if facts.kind(id) != :thing { continue }
      holder = if role == :source { facts.holder(id) } else { none }
      if (holder else facts.spot(id)) is some(there) { ids.push_unique(there) }
    }
  }

  // Nobody hugs themselves, or gives the key to the key.
  ids.filter(id => not facts.is_gone(id) and not is_in_clause(id, reading, scene))
}

// Returns whom or what the hope would do away with, if the role is theirs in just such a deed.
fn Palette.victim_in(self, role: Role, reading: Reading) -> Id? {
  wanted = try @wanted
  :destroy(victim, manner) = wanted.deed else return none
  if role == :object and is_manner_of(manner, reading.clause.action) { victim } else { none }
}

table reflexive(gender: Gender) -> Str {
  :male   => "himself"
  :female => "herself"
  :either => "itself"
}

fn is_in_clause(id: Id, reading: Reading, scene: Stage) -> Bool {
  reading.clause.phrases.any(phrase => match phrase.form {
    :same_subject => scene.subjects.has(id)
    :last_named => scene.last_named == id
    :pronoun => scene.antecedents(phrase.text, []).has(id)
    else => scene.find(phrase.text) == id
  })
}

// Where there's a choice, the word that says who is meant falls on the partner's turn.
fn Palette.naming(self, id: Id, scene: Stage, words: [Text]) -> Words {
  member = scene.member(id)
  if member.name is some(name) and (is_own_turn(words) or member.common_noun() is none) {
    // A first word is tried with the capital that it will get, which can make it another word.
    is_first = words.is_empty() and @last_said == ""
    return [if is_first { capitalized(name.spelling) } else { name.spelling }]
  }

  if member.common_noun() is some(noun) and scene.find(noun) == id { return ["the", noun] }
  [scene.label(id)]
}

fn is_own_turn(words: [Text]) -> Bool { words.size % 2 == 0 }

fn can_be_it(id: Id, role: Role, scene: Stage, words: [Text]) -> Bool {
  is_own_turn(words)
    and scene.member(id).name is none
    and role == :object
    and scene.was_just_named(id)
    and scene.world.kind(id) == :thing
}

fn Palette.phrases(
  edit self,
  role: Role,
  reading: Reading,
  scene: Stage,
  words: [Text],
) -> List<Words> {
  var offers = List<Words>()
  for id in @candidates(role, reading, scene) {
    offers.push(if can_be_it(id, role, scene, words) { ["it"] } else { @naming(id, scene, words) })
  }

  if @victim_in(role, reading) is some(id) and @wanted?.actor == id {
    offers.push([reflexive(scene.member(id).gender)])
  }

  // "An" would leave the player with few words to choose from.
  offers.push(["a"] + agreeing("a", @new_noun(role, reading, scene)))
  if @notion(role, reading, scene) is some(noun) { offers.push(["a", noun]) }
  offers
}

// No noun may say where a thing is, as when it lies on the road. But the story doesn't keep track
// of notions, so anything can be in a shadow, or be taken from one.
fn Palette.notion(self, role: Role, reading: Reading, scene: Stage) -> Text? {
  is_somewhere = role is :source | :setting
  if not @is_last_resort or not is_somewhere or reading.strain > @least_strain { return none }
  try notions.words().first_where(noun => scene.find(noun) is none)
}

fn Palette.nouns(
  edit self,
  role: Role,
  reading: Reading,
  scene: Stage,
  previous: Str,
) -> List<Words> {
  var offers = List<Words>()

  // After "a", the player expects something new.
  if previous is not ("a" | "an" | "another") or @is_last_resort or @is_payoff or @rng.chance(0.5) {
    for id in @candidates(role, reading, scene) {
      if scene.member(id).common_noun() is some(noun) { offers.push(agreeing(previous, noun)) }
    }
  }

  noun = @new_noun(role, reading, scene)
  offers.push(agreeing(previous, noun))
  if previous is "a" | "the" {
    offers.push([pick("tiny rusty suspicious purple famous", edit @rng), noun])
  }

  if @notion(role, reading, scene) is some(notion) { offers.push(agreeing(previous, notion)) }

  if not @is_last_resort {
    offers.retain(words => not weddings.calls_ineligible_married(previous, words))
  }

  offers
}

// Returns a noun that the story hasn't used, for as long as the vocabulary has one.
fn Palette.new_noun(edit self, role: Role, reading: Reading, scene: Stage) -> Text {
  is_spouse = role == :object and reading.clause.action == :marry and not @is_last_resort
  (favorites, others) = match kind_for(role, reading) {
    :person if is_spouse => (strangers, spouses)
    :person => (strangers, vocabulary.folk)
    :place => (haunts, vocabulary.places)
    :thing if reading.clause.has_verb(:drinking) => (drinks, snacks)
    :thing if reading.clause.action == :eat => (snacks, vocabulary.foods)
    :thing => (trinkets, vocabulary.objects)
  }

  for list in [favorites, others] {
    var nouns = list.words().list()
    @rng.shuffle(edit nouns)

    // The frog in "A frog married the" isn't on the stage yet, but can't marry itself.
    if is_spouse {
      nouns.retain(noun => reading.clause.phrases.all(phrase => phrase.text != noun))
    }

    if nouns.first_where(noun => scene.find(noun) is none) is some(noun) { return noun }
  }

  if is_spouse
      and spouses.words().first_where(noun => is_free(noun, reading, scene)) is some(noun) {
    return noun
  }

  // "A pear" is a new one if the last is gone, and otherwise is that one.
  pick(favorites, edit @rng)
}

// Returns true if the noun means someone whom the clause's subject could marry.
fn is_free(noun: Str, reading: Reading, scene: Stage) -> Bool {
  scene.find(noun) is some(id)
    and not scene.world.is_gone(id)
    and scene.world.spouse(id) is none
    and not is_in_clause(id, reading, scene)
}

fn starts_with_vowel(word: Str) -> Bool { word.get(0) is 'a' | 'e' | 'i' | 'o' | 'u' }

// An article that's been said can't change, so an adjective goes between it and a noun that doesn't
// suit it.
pub fn agreeing(previous: Str, noun: Str) -> Words {
  match (previous, starts_with_vowel(noun)) {
    ("a", true) => ["little", noun]
    ("an", false) => ["old", noun]
    else => [noun]
  }
}

table plurals(kind: Kind) -> Str {
  :person => "goats monks owls frogs tailors otters"
  :thing  => "apples spoons candles pearls feathers maps"
  :place  => "hills meadows islands lakes barns orchards"
}

fn description(reading: Reading, scene: Stage, previous: Str, edit rng: Rng) -> Words {
  match previous {
    "upon" => ["a", "time"]
    "of" => [pick("gold cheese magic sorrow", edit rng)]
    else => ["a", description_noun(reading, scene, edit rng)]
  }
}

fn description_noun(reading: Reading, scene: Stage, edit rng: Rng) -> Text {
  if reading.clause.verb == "" {
    subject = reading.clause.phrases.last() else return pick("storm feast nap", edit rng)

    // As in "Rufus the fox".
    id = scene.find(subject.text) else return "hero"
    return scene.member(id).common_noun() else "hero"
  }

  pick(if reading.clause.action == :be { "thief poet hero" } else { "secret song" }, edit rng)
}
