// Proposes ways to finish a sentence, for each of its readings. These are only proposals: whether
// one is possible, and what it brings about, is for the Draft to say.
import random { Rng }
import unicode
import ./draft { Draft }
import ./grammar { Clause, Form, Reading, Role, Slot }
import ./lexicon { Tense }
import ./meaning
import ./names
import ./prose { pick }
import ./stage { Member, Stage }
import ./vocabulary { Action }
import ./weddings
import ./wordings { Gap, Stock, Words, agreeing, everyday_verbs, indefinite, reflexive, strangers }
import ./world { Event, Id, Kind, Manner }

const notions = "shadow cloud star storm window"

const spouses: Text =
  "{vocabulary.folk} {vocabulary.men} {vocabulary.women} {vocabulary.beasts}".words()
    .filter(noun => weddings.is_eligible(Member { noun }))
    .join(" ")

// What one search draws on, and the endings that it has found.
type Palette {
  sentence: read Draft,
  focus: List<Id>,
  verbs: List<Stock>,
  wanted: Event? = none,
  last_said: Text,
  rng: Rng,
  is_last_resort: Bool = false,  // It also offers what the partner would rather not say.
  is_payoff: Bool = false,       // The verb has been said, and the goal is to come true by it.
  least_strain: Int,             // of all the sentence's readings
  found: Set<Words> = Set(),
}

// Returns endings that begin with `lead`. The partner says the first word of each, and every other
// one after it. An ending is empty if the sentence is already whole.
pub fn propose(
  sentence: Draft,
  last_said: Str,
  lead: [Text],
  wanted: Event?,
  edit rng: Rng,
) -> List<Words> {
  var led = copy sentence
  for word in lead {
    led = led.with_word(word) catch _ { return [] }
  }

  var palette = Palette {
    sentence,
    focus: focus_of(sentence.stage(), wanted, edit rng),
    verbs: verbs_for(wanted),
    wanted,
    last_said,
    rng: random.new(rng.next()),
    least_strain: led.strain(),
  }

  led.each_reading((reading, scene) => palette.extend(reading, scene, lead))
  palette.found.keys()
}

// Returns the endings to try before a word is refused. They owe nothing to the hope or to chance,
// so a refusal can't give the hope away. The first ones add nobody who is already in the story, so
// what stops them lies in the words already said.
pub fn last_resorts(sentence: Draft, last_said: Str) -> List<Words> {
  var palette = Palette {
    sentence,
    focus: [],
    verbs: verbs_for(none),
    last_said,
    rng: random.new(0),
    is_last_resort: true,
    least_strain: sentence.strain(),
  }

  sentence.each_reading((reading, scene) => palette.extend(reading, scene, []))

  // A long story can use up the nouns for newcomers.
  for kind in Kind.all {
    palette.focus.extend(sentence.stage().world.all(kind).last_items(3))
  }

  sentence.each_reading((reading, scene) => palette.extend(reading, scene, []))
  palette.found.keys()
}

// Returns endings that may carry out the wish, shortest first, if the clause under way plainly has
// its doer and a verb for its deed. `spoken` has the positions of the partner's own words in
// `said`, and the verb mustn't be one of those.
pub fn payoffs(sentence: Draft, said: [Text], spoken: [Size], wish: Event) -> List<Words> {
  var found = List<Words>()
  sentence.each_reading((reading, scene) => {
    if reading.strain > sentence.strain() or not is_cue_for(wish, reading.clause, scene) { return }
    verb_at = said.find_last_where(word => unicode.lower(word) == reading.clause.verb)
    if verb_at is not some(at) or spoken.has(at) { return }

    var palette = Palette {
      sentence,
      focus: surroundings(scene, wish),
      verbs: [],
      wanted: wish,
      last_said: said.last() else "",
      rng: random.new(0),
      is_payoff: true,
      least_strain: reading.strain,
    }

    palette.extend(reading, scene, [])
    var endings = palette.found.keys()
    for (preposition, part) in [("with", wish.tool), ("at", wish.place)] {
      tail = "{preposition} {scene.label(part else continue)}".words().map(word => "{word}")
      endings += endings.map(words => words + tail)
    }

    found += endings
  })

  found.sorted_by(words => words.size)
}

// A verb is for a deed if the wish could have been told with it.
fn is_cue_for(wish: Event, clause: Clause, scene: Stage) -> Bool {
  is_delivery = clause.action == :give and clause.has_verb(:delivering)
  has_verb = match wish.deed {
    :go(_) => clause.action is :travel | :reach | :leave
      or (wish.tool is not none and (clause.action == :carry or is_delivery))
    :pick_up(_) => clause.action == :grab
    :give(_, _) => clause.action == :give
    :drop(_) => clause.action == :drop
      or (clause.action == :leave and clause.has_verb(:leaving))
      or (wish.place is not none and is_delivery)
    :destroy(_, manner) => is_manner_of(manner, clause.action)
    :marry(_) => clause.action == :marry
    :leave | :perish | :meet(_) | :linger => false
  }

  // An earlier clause may have seen to it.
  if not has_verb or not clause.is_real or scene.world.is_so(wish) { return false }
  meaning.known_subjects(scene, clause).any(id => id == wish.actor or wish.deed == :marry(id))
}

fn is_manner_of(manner: Manner, action: Action) -> Bool {
  (manner, action) is (:eat, :eat) | (:slay, :slay) | (:wreck, :wreck)
}

// Returns those whom the event is about, whoever has its things, and where they are.
fn surroundings(scene: Stage, event: Event) -> List<Id> {
  var found = List<Id>()
  for id in event.participants() {
    found.push_unique(id)
    if scene.world.holder(id) is some(holder) { found.push_unique(holder) }
    if scene.world.spot(id) is some(place) { found.push_unique(place) }
  }

  found
}

// Returns the hope's surroundings, and one bystander of each kind.
fn focus_of(scene: Stage, wanted: Event?, edit rng: Rng) -> List<Id> {
  var focus: List<Id> = if wanted is some(event) { surroundings(scene, event) } else { [] }
  for kind in Kind.all {
    bystanders = scene.world.all(kind).filter(id => not focus.has(id))
    if rng.choice(bystanders) is some(id) { focus.push(id) }
  }

  focus
}

fn verbs_for(wanted: Event?) -> List<Stock> {
  var verbs: List<Stock> = everyday_verbs
  if wanted is some(event) {
    match event.deed {
      :drop(_) => verbs.push(:drop)
      :destroy(_, :eat) => verbs.push(:eat)
      :destroy(_, :slay) => verbs.push(:slay)
      :destroy(_, :wreck) => verbs.push(:wreck)
      :marry(_) => verbs.push(:marry)
      else => {}
    }
  }

  verbs + [:emote]
}

// Each wording fills a slot that has to be filled, and none of the partner's verbs opens another
// clause, so this only goes a few levels deep.
fn Palette.extend(edit self, reading: Reading, scene: Stage, words: [Text]) {
  need = @need_of(reading, scene) else {
    @found.add(copy words)
    return
  }

  gap = Gap {
    reading,
    scene,
    previous: unicode.lower(words.last() else @last_said),
    is_own_turn: words.size % 2 == 0,
    is_plainest: reading.strain <= @least_strain,
  }

  for wording in @wordings(need, gap) {
    var readings: List<Reading> = [reading]
    for word in wording {
      readings = readings.flat_map(each => each.advance(scene.look_up(word)))
    }

    // "The night" might be read as when, and not who, and would then be tried again without end.
    filled = readings.filter(each => {
      each.has_met_need_of(reading) and each.need() is not (:noun(_, _) | :head(_, _))
    })

    if filled.min_by(each => each.strain) is some(next) { @extend(next, scene, words + wording) }
  }
}

fn Palette.need_of(self, reading: Reading, scene: Stage) -> Slot? {
  need = try reading.need()
  is_whole = need == :phrase(:object) and weddings.needs_no_spouse(scene, reading.clause, @wanted)
  if is_whole { none } else { need }
}

fn Palette.wordings(edit self, need: Slot, gap: Gap) -> List<Words> {
  match need {
    :phrase(role) | :noun(role, _) if @is_payoff and role is :object | :goal | :receiver => {
      @wished_wordings(need, role, gap)
    }
    :phrase(:description) | :phrase(:time) => [gap.description(edit @rng)]
    :phrase(role) => @phrases(role, gap)
    // Making "was dancing" into "was dancing goats" would be dodging the player's word.
    :noun(:description, :plural) if not gap.is_plainest => []
    :noun(role, :plural) if @is_last_resort => gap.plurals(role)
    :noun(role, :plural) => [gap.plurals(role)[0]]
    :noun(:time, _) => [[pick("day night morning", edit @rng)]]
    :noun(:description, _) => [agreeing(gap.previous, gap.description_noun(edit @rng))]
    :noun(role, _) => @nouns(role, gap)
    :head(_, _) => []  // Making "the cake" into "the cake shop" would be dodging the player's word.
    :verb(:ongoing) => [[pick("waiting dreaming singing", edit @rng)]]
    :verb(tense) => @verb_wordings(tense, gap)
    :quality => [[gap.quality(edit @rng)]]
    :name => names.new_names(@sentence).map(name => [name])
    :existed => [["was"]]
    :to | :toward => [["to"]]
    :from => [["from"]]
    :within => [["in"]]
    :connective | :opening | :adverbs | :particle | :more(_) | :more_qualities | :tail => {
      panic("an optional slot is never needed")
    }
  }
}

// In a payoff, only the one whom the wish names will do.
fn Palette.wished_wordings(self, need: Slot, role: Role, gap: Gap) -> List<Words> {
  wish = @wanted else panic("a payoff is for a wish")
  id = wished_for(role, wish, gap) else return []
  if need is :noun(_, _) { return gap.known_nouns([id]) }
  if id == wish.actor and role == :object and wish.deed is :destroy(_, _) {
    return [[reflexive(gap.scene.member(id).gender)]]
  }

  // "It" may turn out to mean something else, and "gave the goblin it" is bad English.
  var found: List<Words> = [gap.naming(id)]
  if gap.can_be_it(id, role) and not gap.reading.clause.has(:receiver) { found.push(["it"]) }
  found
}

fn wished_for(role: Role, wish: Event, gap: Gap) -> Id? {
  // A thing is brought to a place, but a place isn't brought a thing.
  is_destination = role == :goal or (role == :receiver and gap.reading.clause.has(:object))
  match wish.deed {
    :go(_) if role == :object => wish.tool
    :marry(other) if role == :object and gap.is_in_clause(other) => wish.actor
    _ if role == :object => wish.deed.object()
    :give(_, to) if role == :receiver => to
    :go(to) if is_destination => to
    :drop(_) if is_destination and role == :receiver => wish.place
    else => none
  }
}

fn Palette.verb_wordings(edit self, tense: Tense, gap: Gap) -> List<Words> {
  is_inanimate = gap.has_inanimate_subject()
  var stocks: List<Stock> = if is_inanimate { [:inanimate] } else { copy @verbs }
  if is_inanimate and @is_last_resort { stocks.push(:greet) }  // This brings a newcomer to life.
  gap.verbs(stocks, tense, edit @rng)
}

// One can wish to eat a goblin or wreck a castle, though that's usually done to things.
fn Palette.candidates(self, role: Role, gap: Gap) -> List<Id> {
  var ids = gap.candidates(role, @focus)
  if @victim_in(role, gap) is some(id) and gap.is_available(id) { ids.push_unique(id) }
  ids
}

// Returns whom or what the hope would do away with, if the role is theirs in just such a deed.
fn Palette.victim_in(self, role: Role, gap: Gap) -> Id? {
  wanted = try @wanted
  :destroy(victim, manner) = wanted.deed else return none
  if role == :object and is_manner_of(manner, gap.reading.clause.action) { victim } else { none }
}

fn Palette.phrases(edit self, role: Role, gap: Gap) -> List<Words> {
  var found = gap.known_phrases(role, @candidates(role, gap))
  if @victim_in(role, gap) is some(id) and @wanted?.actor == id {
    found.push([reflexive(gap.scene.member(id).gender)])
  }

  found.push(indefinite(@new_noun(role, gap)))
  if @notion(role, gap) is some(noun) { found.push(["a", noun]) }
  found
}

// No noun may say where a thing is, as when it lies on the road. But the story doesn't keep track
// of notions, so anything can be in a shadow, or be taken from one.
fn Palette.notion(self, role: Role, gap: Gap) -> Text? {
  if not @is_last_resort or role is not (:source | :setting) or not gap.is_plainest { return none }
  try notions.words().first_where(noun => gap.scene.find(noun) is none)
}

fn Palette.nouns(edit self, role: Role, gap: Gap) -> List<Words> {
  var found = List<Words>()

  // After "a", the player expects something new.
  expects_new = gap.previous is "a" | "an" | "another"
  if not expects_new or @is_last_resort or @is_payoff or @rng.chance(0.5) {
    found = gap.known_nouns(@candidates(role, gap))
  }

  noun = @new_noun(role, gap)
  found += gap.plain_and_colorful(noun, edit @rng)
  if @notion(role, gap) is some(notion) { found.push(agreeing(gap.previous, notion)) }
  if not @is_last_resort {
    found.retain(words => not weddings.calls_ineligible_married(gap.previous, words))
  }

  found
}

fn Palette.new_noun(edit self, role: Role, gap: Gap) -> Text {
  is_spouse = role == :object and gap.reading.clause.action == :marry and not @is_last_resort
  if is_spouse { spouse_noun(gap, edit @rng) } else { gap.new_noun(role, edit @rng) }
}

// Returns the noun of someone eligible: a newcomer if it can, or else someone who's free to marry.
fn spouse_noun(gap: Gap, edit rng: Rng) -> Text {
  // The frog in "A frog married the" isn't on the stage yet, but can't marry itself.
  in_clause = gap.reading.clause.phrases.map(phrase => phrase.text)
  if gap.unused_noun([strangers, spouses], except: in_clause, edit rng) is some(noun) {
    return noun
  }

  free = spouses.words().first_where(noun => {
    gap.scene.find(noun) is some(id) and gap.scene.world.spouse(id) is none and gap.is_available(id)
  })

  free else pick(strangers, edit rng)
}
