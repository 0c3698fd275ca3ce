// Reads a sentence a word at a time. A Reading is one way to understand the words so far, and a
// word turns it into every reading that follows from it, so no grammatical continuation is ruled
// out early.
import ./lexicon { Class, Entry, Name, Noun, Tense }
import ./vocabulary { Action, VerbGroup }

// What a noun phrase does in its clause. A description or a time names nothing in the story.
pub type Role =
  | subject
  | object
  | receiver
  | goal
  | source
  | setting
  | sight  // what's looked at
  | instrument
  | aside
  | description
  | time

pub type Form =
  | definite
  | indefinite
  | plural
  | bare
  | pronoun
  | denied        // "no king", which names nobody
  | same_subject  // the subject that's left out after "and"
  | last_named    // "who"

pub data Phrase {
  role: Role,
  form: Form,
  text: Text = "",
  spelling: Text = "",
  noun: Noun = Noun {},
  is_capitalized: Bool = false,
  name: Name? = none,  // as in "a fox named Bob"
  at: Size = 0,        // the position of its noun in the sentence
  named_at: Size? = none,
}

pub fn Phrase.is_crowd(self) -> Bool { vocabulary.crowds.words().has(@text) }

// What a clause tells. Only a deed has to have someone or something to do it.
pub type Gist = description | weather | deed

// A clause isn't real if it's denied, only wished for, or hearsay. If it tells a wish that's none
// of the others, `wished_at` is the position of the wishing verb in the sentence.
pub data Clause {
  phrases: List<Phrase> = [],
  action: Action = :be,
  verb: Text = "",
  gist: Gist = :description,
  is_real: Bool = true,
  is_hearsay: Bool = false,
  wished_at: Size? = none,
}

fn Clause.deny(edit self) {
  @is_real = false
  @wished_at = none
}

pub fn Clause.has(self, role: Role) -> Bool { @phrases.any(phrase => phrase.role == role) }

// Returns true if the latest verb is in the group.
pub fn Clause.has_verb(self, group: VerbGroup) -> Bool { group.has(@verb) }

// Returns true if the latest verb is one such as the "wanted" of "wanted to".
fn Clause.is_wishing(self) -> Bool { @action == :intend and @has_verb(:wishing) }

// Returns true if the latest verb is the "wanted" of "wanted the ring".
pub fn Clause.is_wanting(self) -> Bool { @action == :ponder and @has_verb(:wanting) }

// Something that a reading expects. An optional slot may be passed over.
pub type Slot =
  | phrase(Role)
  | noun(Role, Form)  // any adjectives, and then a noun
  | head(Role, Form)  // the second noun of "apple tree"
  | verb(Tense)
  | quality  // what someone was
  | name
  | existed  // the verb of "there was"
  | to
  | from
  | toward
  | within
  | connective  // This one and those below are optional.
  | opening
  | adverbs
  | particle
  | more(Role)  // what can follow a noun
  | more_qualities
  | tail

fn Slot.is_optional(self) -> Bool {
  self is :connective | :opening | :adverbs | :particle | :more(_) | :more_qualities | :tail
}

// `expected` has the next slot last. `strain` counts how far-fetched the reading is.
pub type Reading {
  pub readonly expected: List<Slot>,
  pub readonly clause: Clause = Clause {},
  finished: List<Clause> = [],
  pub readonly strain: Int = 0,
  word_count: Size = 0,
  pub readonly ends_in_unknown_verb: Bool = false,
}

const clause_slots: List<Slot> = [:opening, :phrase(:subject), :adverbs, :verb(:past)]

pub fn Reading.new() -> Reading {
  Reading { expected: clause_slots.reversed() + [:connective] }
}

// Returns the next slot that has to be filled, or none if the sentence could end here.
pub fn Reading.need(self) -> Slot? { @expected.last_where(slot => not slot.is_optional()) }

// Returns true if the slot that an earlier reading needed has since been filled.
pub fn Reading.has_met_need_of(self, earlier: Reading) -> Bool {
  at = earlier.expected.find_last_where(slot => not slot.is_optional()) else return true
  @expected.get(at) != earlier.expected[at]
}

// Hands over the clauses that have been followed by another.
pub fn Reading.take_finished(edit self) -> List<Clause> { replace(edit @finished, []) }

// Returns every reading that the word leads to.
pub fn Reading.advance(self, word: Entry) -> List<Reading> {
  var next = List<Reading>(), rest = Reading { ..self, ends_in_unknown_verb: false }
  while rest.expected.pop() is some(slot) {
    rest.fill(slot, word, edit next)
    if not slot.is_optional() { break }
  }

  for edit reading in next { reading.word_count = @word_count + 1 }
  next
}

// Returns a reading that expects these slots first, in this order.
fn Reading.then(self, slots: [Slot], strain: Int = 0) -> Reading {
  Reading { ..self, expected: @expected + slots.reversed(), strain: @strain + strain }
}

fn Reading.fill(self, slot: Slot, word: Entry, edit next: List<Reading>) {
  match slot {
    :phrase(role) => @start_phrase(role, word, edit next)
    :noun(role, form) => @continue_phrase(role, form, word, edit next)
    :head(role, form) => if word.noun?.kind is some(:thing | :place) {
      @end_phrase(role, form, word, edit next)
    }
    :verb(tense) => @fill_verb(tense, word, edit next)
    :quality => @fill_quality(word, edit next)
    :name => if not word.is_listed() { next.push(@with_name(Name(word.spelling))) }
    :existed => if VerbGroup.existing.has(word.text) { next.push(self) }
    :to => if word.text == "to" { next.push(self) }
    :from => if word.text == "from" { next.push(self) }
    :toward => if word.can_be(:toward) { next.push(self) }
    :within => if word.can_be(:within) and not @clause.is_looking_at(word) { next.push(self) }
    :connective => if word.can_be(:conjunction) { next.push(self) }
    :opening => @fill_opening(word, edit next)
    :adverbs => @fill_adverbs(word, edit next)
    :particle => if word.can_be(:particle) { next.push(@after_particle(word)) }
    :more(role) => @fill_more(role, word, edit next)
    :more_qualities => if word.text is "and" | "but" { next.push(@then([:quality], strain: 1)) }
    :tail => {
      @fill_tail(word, edit next)
      @link_clause(word, edit next)
    }
  }
}

fn Reading.fill_opening(self, word: Entry, edit next: List<Reading>) {
  if word.can_be(:adverb) { next.push(@then([:opening])) }
  if word.can_be(:within) { next.push(@then([:phrase(:setting), :opening])) }
  if word.can_be(:opening_preposition) { next.push(@then([:phrase(:description), :opening])) }

  if word.text == "there" {
    next.push(Reading { ..self, expected: [] }.then([:existed, :phrase(:subject), :tail]))
  }

  // As in "One day" or "The next morning".
  if word.can_be(:determiner) {
    strain = if suggests_time(word) { 0 } else { 1 }
    next.push(@then([:noun(:time, :definite), :opening], strain))
  }
}

fn suggests_time(word: Entry) -> Bool { word.text is "one" | "every" | "that" }

fn Reading.start_phrase(self, role: Role, word: Entry, edit next: List<Reading>) {
  if word.can_be(:new_determiner) { next.push(@then([:noun(role, :indefinite)])) }
  if word.can_be(:plural_determiner) { next.push(@then([:noun(role, :plural)])) }
  if word.text == "no" {
    // Someone who ate "in no time" or "with no spoon" still ate.
    var reading = @then([:noun(role, :denied)])
    if role is :subject | :object | :receiver | :goal { reading.clause.deny() }
    next.push(reading)
  } else if word.can_be(:determiner) or word.can_be(:possessive) {
    next.push(@then([:noun(role, :definite)], strain: if suggests_time(word) { 1 } else { 0 }))
  }

  if word.can_be(if role == :subject { :subject_pronoun } else { :object_pronoun }) {
    next.push(@with_phrase(Phrase { role, form: :pronoun, text: word.text }))
  }

  if word.noun is some(noun) and not noun.needs_article {
    @end_phrase(role, :bare, word, edit next)
  }

  if word.can_be(:adjective) and role != :subject {
    next.push(@then([:noun(role, :plural)], strain: 2))
  }
}

fn Reading.continue_phrase(self, role: Role, form: Form, word: Entry, edit next: List<Reading>) {
  if word.is_name { return }
  if role != :time or word.can_be(:time) { @end_phrase(role, form, word, edit next) }
  if word.can_be(:possessive) or word.can_be(:intensifier) {
    next.push(@then([:noun(role, form)]))
  } else if adjective_strain(word) is some(strain) {
    next.push(@then([:noun(role, form)], strain))
  }

  if word.noun?.kind == :thing and role != :time {
    next.push(@then([:head(role, form)], strain: 2))
  }
}

// Returns none if the word can't be an adjective.
fn adjective_strain(word: Entry) -> Int? {
  if word.is_guess() {
    return if word.looks_descriptive() { 0 } else { 1 }
  }

  if word.can_be(:adjective) or word.can_be(:fate) { return 0 }
  if word.text.ends_with("ed") and not word.verbs.is_empty() { 1 } else { none }
}

fn Reading.end_phrase(self, role: Role, form: Form, word: Entry, edit next: List<Reading>) {
  noun = word.noun else return
  var reading = @with_phrase(Phrase {
    role,
    form,
    text: word.text,
    spelling: word.spelling,
    noun,
    is_capitalized: word.is_capitalized,
    at: @word_count,
  })

  // A word that could be an adjective more likely is one, unless it's a name.
  is_name = form == :bare and word.is_capitalized and not word.can_be(:adverb)
  if not is_name and (word.looks_descriptive() or (word.is_listed() and word.can_be(:adjective))) {
    reading.strain += 1
  }

  // Someone who "found nothing in the cave" was still there.
  is_essential = role is :subject | :receiver or (role == :object and @clause.action == :marry)
  if is_essential and word.text is "nobody" | "nothing" { reading.clause.deny() }
  if role == :subject and word.can_be(:time) { reading.strain += 2 }
  next.push(reading)
}

fn Reading.with_phrase(self, phrase: Phrase) -> Reading {
  var reading = copy self
  if phrase.role is not (:description | :time) {
    reading.clause.phrases.push(phrase)
    reading.expected.push(:more(phrase.role))
  }

  reading
}

fn Reading.with_name(self, name: Name) -> Reading {
  var reading = copy self
  edit phrase = reading.clause.phrases[@clause.phrases.size - 1]
  phrase.name = name
  phrase.named_at = @word_count
  reading
}

fn Reading.fill_more(self, role: Role, word: Entry, edit next: List<Reading>) {
  match word.text {
    "and" if role is :subject | :object | :instrument =>
      next.push(@then([:phrase(role)], strain: 1))
    "of" => next.push(@then([:phrase(:description)]))
    "named" | "called" => next.push(@then([:name], strain: 1))

    // As in "Rufus the fox".
    "the" if role == :subject and @clause.phrases.last()?.form == :bare => {
      next.push(@then([:noun(:description, :definite)]))
    }
    else => {}
  }
}

// What can follow a verb. A frame that's `is_terse` leaves out something that's usually said.
data Frame { slots: List<Slot>, is_terse: Bool = false }

fn frames(action: Action) -> List<Frame> {
  object: List<Slot> = [:particle, :phrase(:object)]
  goal: List<Slot> = [:adverbs, :toward, :phrase(:goal)]
  source: List<Slot> = [:adverbs, :from, :phrase(:source)]
  nothing = Frame { slots: [] }
  terse = Frame { slots: [], is_terse: true }
  match action {
    :travel => [Frame { slots: goal }, Frame { slots: source + goal, is_terse: true }, terse]
    :reach | :pursue => [Frame { slots: [:phrase(:goal)] }, terse]
    :leave => [nothing, Frame { slots: object }, Frame { slots: source }, Frame { slots: goal }]
    :grab => [Frame { slots: object }, Frame { slots: object + source }]
    :carry => [Frame { slots: object + [:adverbs, :to, :phrase(:goal)] }]
    :give => [
      Frame { slots: object + [:adverbs, :to, :phrase(:receiver)] },
      Frame { slots: [:phrase(:receiver), :phrase(:object)] },
      Frame { slots: object, is_terse: true },
    ]
    :eat | :marry | :ponder => [Frame { slots: object }, terse]
    :drop | :slay | :wreck | :greet | :handle => [Frame { slots: object }]
    :perish | :collapse | :emote => [nothing]
    :say => [Frame { slots: [:phrase(:description)], is_terse: true }, terse]
    :intend => [Frame { slots: [:adverbs, :to, :adverbs, :verb(:stem)] }]
    :might => [Frame { slots: [:adverbs, :verb(:stem)] }]
    :be => [
      Frame { slots: [:adverbs, :quality] },
      Frame { slots: [:adverbs, :phrase(:description)] },
      Frame { slots: [:adverbs, :within, :phrase(:setting)] },
      Frame { slots: [:adverbs, :verb(:ongoing)] },
    ]
  }
}

fn Reading.fill_verb(self, tense: Tense, word: Entry, edit next: List<Reading>) {
  // A stem has no ending to be known by, so one is only guessed at in "wanted to tame".
  is_guessed_stem = @clause.is_wishing() and word.familiarity == :new and not word.is_capitalized
  verbs = if is_guessed_stem { lexicon.unknown_verb(:stem) } else { copy word.verbs }
  for verb in verbs {
    if verb.tense != tense { continue }
    var reading = copy self
    if is_guessed_stem and word.can_be(:adverb) { reading.strain += 1 }
    reading.ends_in_unknown_verb = not word.is_listed()
    reading.clause.action = verb.action
    reading.clause.verb = word.text
    if verb.action == :intend or (verb.action == :might and word.text != "did") {
      reading.clause.deny()
    }

    if @clause.is_real and (reading.clause.is_wishing() or reading.clause.is_wanting()) {
      reading.clause.wished_at = @word_count
    }

    if reading.expected.is_empty() { reading.expected.push(:tail) }
    for frame in frames(verb.action) {
      var framed = reading.then(frame.slots, strain: if frame.is_terse { 1 } else { 0 })
      if not only_leads_on(word, verb.action, frame) { framed.clause.note_verb(word) }
      next.push(framed)
    }
  }
}

// Returns true if the verb leaves the clause's gist to what follows, as "was" and "began to" do.
fn only_leads_on(word: Entry, action: Action, frame: Frame) -> Bool {
  match action {
    :might => true
    :intend => VerbGroup.beginning.has(word.text)
    :be => frame.slots.has(:quality) or not VerbGroup.loose_link.has(word.text)
    else => false
  }
}

fn Clause.note_verb(edit self, verb: Entry) {
  is_weather = @gist != :deed and verb.is_listed() and VerbGroup.weather.has(verb.text)
  @gist = if is_weather { :weather } else { :deed }
}

// "Ate up the cake" has an object, but "ate in the tower" has none, and needs none.
fn Reading.after_particle(self, word: Entry) -> Reading {
  if not @clause.is_placed_by(word) { return @then([], strain: 1) }
  Reading { ..self, expected: [] }.then([:phrase(:setting), :tail], strain: 1)
}

// Returns true if the particle, straight after the verb, leads on to where the deed was done.
fn Clause.is_placed_by(self, particle: Entry) -> Bool {
  destroys = @action is :eat | :slay | :wreck
  match particle.text {
    "in" | "inside" => true
    "over" | "around" | "along" | "outside" | "past" => destroys
    "on" => destroys and not @has_verb(:munching)
    "off" => @action == :eat
    else => false
  }
}

fn Reading.fill_quality(self, word: Entry, edit next: List<Reading>) {
  if word.can_be(:intensifier) {
    var qualified = @then([:quality])
    if word.can_be(:negation) and @clause.action != :perish { qualified.clause.deny() }
    next.push(qualified)
  }

  var reading = @then([:more_qualities], strain: adjective_strain(word) else return)
  is_fatal = word.verbs.any(verb => verb.tense == :past and verb.action is :eat | :slay | :wreck)
  if (word.can_be(:fate) or is_fatal) and not @clause.has_verb(:seeming) {
    reading.clause.action = :perish
    reading.clause.gist = :deed
  }

  // "Was eating" is more likely a verb than a quality.
  if word.verbs.any(verb => verb.tense == :ongoing) {
    reading.strain += 1
    if word.is_listed() { reading.clause.note_verb(word) }
  }

  next.push(reading)
}

fn Reading.fill_adverbs(self, word: Entry, edit next: List<Reading>) {
  var reading = @then([:adverbs])
  if word.can_be(:negation) {
    reading.clause.deny()
    next.push(reading)
  } else if word.can_be(:adverb) or (word.can_be(:particle) and @need() is :toward | :to | :from) {
    next.push(reading)
  }
}

// The tail is whatever follows a complete clause.
fn Reading.fill_tail(self, word: Entry, edit next: List<Reading>) {
  if word.can_be(:adverb) or word.can_be(:particle) {
    var reading = @then([:tail], strain: if word.can_be(:within) { 1 } else { 0 })
    if @clause.action == :travel and word.text is "away" | "off" | "home" {
      reading.clause.action = :leave
    }

    next.push(reading)
  }

  if @clause.action != :be and @clause.is_looking_at(word) {
    next.push(@then([:phrase(:sight), :tail]))
  } else if word.can_be(:within) {
    next.push(@then([:phrase(:setting), :tail]))
  }

  if word.text == "with" { next.push(@then([:phrase(:instrument), :tail])) }

  // One can sing to someone, but not eat to them.
  suits_verb =
    word.text != "to" or @clause.action is :emote | :say | :ponder | :handle | :be | :drop
  if word.can_be(:preposition) and suits_verb {
    next.push(@then([:phrase(:aside), :tail], strain: 2))
  }
}

// In "looked for the key at the inn" and "looked at Mab at the inn", the inn is where the looking
// is.
fn Clause.is_looking_at(self, word: Entry) -> Bool {
  word.text == "at" and @has_verb(:looking) and not (@has(:sight) or @has(:aside))
}

fn Reading.link_clause(self, word: Entry, edit next: List<Reading>) {
  same = implied_subject(:same_subject, @clause.phrases.filter(phrase => phrase.role == :subject))
  if word.can_be(:conjunction) or word.can_be(:subordinator) {
    next.push(@next_clause(Clause {}, clause_slots))
  }

  // What someone says goes on until a clause has a subject of its own.
  sequel = Clause { is_real: not @clause.is_hearsay, is_hearsay: @clause.is_hearsay }
  if word.can_be(:conjunction) {
    next.push(@next_clause(Clause { ..sequel, phrases: [same] }, [:adverbs, :verb(:past)]))
  }

  if word.text is "who" | "which" | "that" and @clause.phrases.size > 0 {
    relative = Clause {
      ..sequel,
      phrases: [implied_subject(:last_named, @clause.phrases.last_items(1))],
    }

    next.push(@next_clause(relative, [:adverbs, :verb(:past)], strain: 1))
  }

  // Neither a purpose nor what someone says has to come true.
  if word.text == "to" {
    purpose = Clause { ..sequel, phrases: [same], is_real: false }
    next.push(@next_clause(purpose, [:adverbs, :verb(:stem)], strain: 1))
  }

  if word.text == "that" and @clause.action == :say {
    next.push(@next_clause(Clause { is_real: false, is_hearsay: true }, clause_slots))
  }
}

// The stage has no record of "everyone", so that word is carried over from the earlier clause.
fn implied_subject(form: Form, earlier: [Phrase]) -> Phrase {
  Phrase {
    role: :subject,
    form,
    text: earlier.first_where(phrase => phrase.is_crowd())?.text else "",
  }
}

fn Reading.next_clause(self, clause: Clause, slots: [Slot], strain: Int = 0) -> Reading {
  Reading { expected: [], clause, finished: @finished + [@clause], strain: @strain }.then(
    slots, strain,
  )
}
