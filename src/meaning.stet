// Works out what a clause says, and makes it true on the stage.
import ./grammar { Clause, Phrase, Role }
import ./lexicon { Name }
import ./stage { Member, Stage }
import ./vocabulary { Action }
import ./world { Deed, Event, Id, Kind, Manner, World }

// Why a clause can't be true, in words for the player.
pub data Objection { reason: Text }

// `at` is the position of the wishing verb in its sentence.
pub data Wish { event: Event, at: Size }

// `at` and `named_at` are the positions of the words that brought them into the story.
pub data Newcomer { id: Id, at: Size, named_at: Size? }

// Whom a clause speaks of marrying, whether or not it happens. `couple` is empty unless it says who
// is to marry whom.
pub data Match { subjects: List<Id>, couple: List<Id> }

// A stage, and how the clauses of one sentence brought it about.
pub data Outcome {
  stage: Stage,
  events: List<Event> = [],   // Each has the place where it happened, whether or not that was said.
  skipped: List<Event> = [],  // These weren't told, but must have happened in between.
  implied: List<Event> = [],  // These are other true ways to tell what happened.
  idle_count: Int = 0,        // This counts events such as going where one already is.
  wishes: List<Wish> = [],    // These weren't so when they were told, and haven't happened since.
  newcomers: List<Newcomer> = [],
  matches: List<Match> = [],
}

// The entities that a clause names.
data Parts { items: List<(Role, Id)> = [], newcomers: List<Newcomer> = [] }

fn Parts.all(self, role: Role) -> List<Id> {
  @items.filter(item => item.0 == role).map(item => item.1)
}

fn Parts.first(self, role: Role) -> Id? { (try @items.first_where(item => item.0 == role)).1 }

fn Parts.first_of_kind(self, role: Role, kind: Kind, facts: World) -> Id? {
  try @all(role).first_where(id => facts.kind(id) == kind)
}

// Returns the subjects, and whoever is with them.
fn Parts.party(self, facts: World) -> List<Id> {
  @all(:subject) + @all(:instrument).filter(id => facts.kind(id) == :person)
}

// Who acts in a clause, where and with what. With a deed, it makes an event.
data Doing { actor: Id, place: Id?, tool: Id? }

// Of several subjects, places or tools, the first counts. This returns none if there's no subject.
fn Parts.doing(self, facts: World) -> Doing? {
  Doing {
    actor: try @first(:subject),
    place: @first_of_kind(:setting, :place, facts),
    tool: @first_of_kind(:instrument, :thing, facts),
  }
}

fn Doing.event(self, deed: Deed) -> Event {
  Event { actor: @actor, deed, place: @place, tool: @tool }
}

// If this fails, the outcome is half changed and has to be dropped.
pub fn Outcome.tell(edit self, clause: Clause) {
  claim @stage.follows(old @stage)

  parts = cast(edit @stage, clause)
  @newcomers.extend(parts.newcomers)
  if clause.action == :marry { @matches.push(match_of(@stage, clause, parts)) }
  for event in events_of(@stage, clause, parts) { @enact(event, parts) }
  if clause.wished_at is some(at)
      and wish_of(@stage, clause, parts) is some(event)
      and not @stage.world.is_so(event) {
    @wishes.push(Wish { event, at })
  }
}

fn Outcome.enact(edit self, event: Event, parts: Parts) {
  claim @stage.follows(old @stage)

  if @stage.world.obstacle(event) is some(obstacle) {
    fail Objection { reason: @stage.explain(obstacle) }
  }

  earlier_count = @implied.size
  for step in @stage.world.plan(event) else panic("a possible event has a plan") {
    @skipped.push(step)
    @apply(step)
  }

  facts = @stage.world
  told = Event { ..event, place: facts.spot(event.actor) }
  @events.push(told)

  if event.deed is not (:go(_) | :meet(_) | :linger) {
    @implied.append(retellings(facts, told, parts))
  }

  is_idle = match event.deed {
    :go(to) => facts.are_together(event.actor, to)
    :leave => facts.spot(event.actor) is none
    :pick_up(thing) => facts.holder(thing) == event.actor
    else => false
  }

  if is_idle { @idle_count += 1 }
  @apply(event)
  @wishes.retain(wish => {
    not told.fulfills(wish.event)
      and not @implied[earlier_count..].any(each => each.fulfills(wish.event))
  })
}

// Returns the deed as each of its doers did it, with each weapon that's named. If none is, they may
// have used anything in their own hands.
fn retellings(facts: World, told: Event, parts: Parts) -> List<Event> {
  named_tools = parts.all(:instrument).filter(id => facts.kind(id) == :thing)
  parts.party(facts).filter_map(doer => share_of(doer, told)).flat_map(share => {
    tools = if told.tool is none { facts.in_hand(share.actor) } else { copy named_tools }
    with_each(tools, share)
  })
}

// Of several doers, only the first gets the thing that's taken, or the spouse who's named.
fn share_of(doer: Id, told: Event) -> Event? {
  match told.deed {
    _ if doer == told.actor => told
    :destroy(_, _) | :give(_, _) | :drop(_) => Event { ..told, actor: doer }
    :marry(other) if other == doer => Event { ..told, actor: doer, deed: :marry(told.actor) }
    else => none
  }
}

// However someone comes by a thing or gets to a place, they've as good as taken it or gone there.
fn Outcome.apply(edit self, event: Event) {
  claim @stage.follows(old @stage)

  @stage.world.apply(event)
  if event.deed is not (:go(_) | :pick_up(_) | :give(_, _)) { return }
  actor = event.deed.receiver() else event.actor
  if event.deed is :pick_up(thing) | :give(thing, _) {
    @implied.push(Event { actor, deed: :pick_up(thing) })
  }

  arrival = Event { actor, deed: :go(@stage.world.spot(actor) else return) }
  @implied.append(with_each(@stage.world.in_hand(actor), arrival))
}

// Returns the event as it is, and then with each of the tools.
fn with_each(tools: [Id], event: Event) -> List<Event> {
  [event] + tools.map(tool => Event { ..event, tool })
}

// Where a newcomer starts out depends on the roles before it in this order.
const casting_order: List<Role> = [
  :setting,
  :sight,
  :subject,
  :source,
  :receiver,
  :object,
  :goal,
  :instrument,
  :aside,
]

// Finds whom each phrase means, and brings on any newcomers.
fn cast(edit scene: Stage, clause: Clause) -> Parts {
  claim scene.follows(old scene)

  // "The forest" is still the one that burned, even if this clause brings on another.
  departed = clause.phrases.map(phrase => gone_one(scene, phrase))

  var parts = Parts {}, last_named: Id? = none, passed_over: Id? = none
  for role in casting_order {
    for index, phrase in clause.phrases {
      if phrase.role != role { continue }
      var ids: List<Id> = if departed[index] is some(id) {
        [id]
      } else {
        known(scene, clause, phrase, parts)
      }

      if ids.is_empty() and introduce(edit scene, clause, phrase, parts) is some(id) {
        ids.push(id)
        parts.newcomers.push(Newcomer { id, at: phrase.at, named_at: phrase.named_at })
      }

      if index == clause.phrases.size - 1 { last_named = ids.last() }
      for id in ids {
        if role == :subject and stands_for_nothing(scene, clause, id) {
          passed_over = id
        } else {
          parts.items.push((part_played(clause, role, scene.world.kind(id)), id))
        }
      }
    }
  }

  scene.subjects = parts.all(:subject)
  others = parts.items.filter(item => item.0 != :subject).map(item => item.1)
  scene.mention(parts.all(:subject), others)
  scene.passed_over = passed_over
  scene.last_named = last_named
  parts
}

// Only a place is seen from afar. Anyone or anything else that's looked at is part of the setting.
fn part_played(clause: Clause, role: Role, kind: Kind) -> Role {
  if role == :sight and kind != :place { return :setting }
  if role == :object and kind == :place and is_sighting(clause) { :sight } else { role }
}

fn is_sighting(clause: Clause) -> Bool {
  clause.action is :greet | :handle and clause.has_verb(:sighting)
}

fn known(scene: Stage, clause: Clause, phrase: Phrase, parts: Parts) -> List<Id> {
  match phrase.form {
    :denied => []
    :same_subject => if scene.passed_over is some(id) { [id] } else { scene.subjects }
    :last_named => if scene.last_named is some(id) { [id] } else { [] }
    :pronoun if phrase.text.ends_with("self") => parts.all(:subject)
    :pronoun => antecedents(scene, clause, phrase, except: parts.all(:subject))
    :definite | :indefinite | :plural | :bare => if named(scene, phrase) is some(id) {
      [id]
    } else {
      []
    }
  }
}

fn antecedents(scene: Stage, clause: Clause, pronoun: Phrase, except: [Id]) -> List<Id> {
  // A place can't go or take, but "it" doesn't pass over a ruin to someone who can.
  if pronoun.text == "it" and pronoun.role == :subject {
    latest = scene.antecedents("it", except, [:person, :thing, :place])
    if latest.any(id => scene.world.kind(id) == :place and scene.world.is_gone(id)) {
      return latest
    }
  }

  ids = scene.antecedents(pronoun.text, except, suitable_kinds(clause, pronoun))
  if ids.is_empty() and pronoun.text != "it" {
    fail Objection { reason: "there's nobody for \"{pronoun.text}\" to mean" }
  }

  ids
}

// "It rained" isn't about the one whom "it" would mean, and nor is "it was dark" if they're gone.
fn stands_for_nothing(scene: Stage, clause: Clause, id: Id) -> Bool {
  has_lone_it(scene, clause) and match clause.gist {
    :weather => true
    :description => scene.world.is_gone(id)
    :deed => false
  }
}

// Returns true if the subject is just "it", or is left out after an "it" that stood for nothing.
fn has_lone_it(scene: Stage, clause: Clause) -> Bool {
  [subject] = clause.phrases.filter(phrase => phrase.role == :subject) else return false
  if subject.form == :same_subject { return scene.passed_over is not none }
  subject.text == "it" and subject.name is none
}

// Returns true if the subject is an "it" that would mean something gone, as the clause stands.
pub fn has_gone_it(scene: Stage, clause: Clause) -> Bool {
  has_lone_it(scene, clause) and known_subjects(scene, clause).any(id => scene.world.is_gone(id))
}

// Returns those of the clause's subjects who are already in the story.
pub fn known_subjects(scene: Stage, clause: Clause) -> List<Id> {
  clause.phrases.filter(phrase => phrase.role == :subject).flat_map(subject => {
    known(scene, clause, subject, Parts {}) catch _ { [] }  // This pronoun means nobody.
  })
}

// Returns what "it" or "they" could be in this clause, with the likeliest first.
fn suitable_kinds(clause: Clause, pronoun: Phrase) -> List<Kind> {
  is_several = pronoun.text is "they" | "them"
  match pronoun.role {
    :subject if needs_agent(clause) => [:person, :thing]
    :subject if is_several => [:person, :thing, :place]
    :receiver => [:person]
    :object => match clause.action {
      :slay | :marry => [:person, :thing]
      :leave => [:thing, :place, :person]
      :wreck if clause.has_verb(:razing) => [:thing, :place, :person]
      :give | :drop if not is_several and not clause.has_verb(:burying) => [:thing]
      :give | :drop | :wreck | :eat | :grab | :carry => [:thing, :person]
      else => [:thing, :person, :place]
    }
    else => [:thing, :person, :place]
  }
}

// Returns whom a name or a noun means, or none if it's someone new.
fn named(scene: Stage, phrase: Phrase) -> Id? {
  id = try scene.find(phrase.name?.text else phrase.text)

  // "A fox" isn't Rufus, and "a cake" isn't the one that was eaten.
  is_another = scene.world.is_gone(id) or scene.member(id).name is not none
  if phrase.form == :indefinite and phrase.name is none and is_another { none } else { id }
}

fn gone_one(scene: Stage, phrase: Phrase) -> Id? {
  if phrase.form is not (:definite | :plural | :bare) { return none }
  id = try named(scene, phrase)
  if scene.world.is_gone(id) { id } else { none }
}

// Returns none if the phrase names nothing that the story keeps track of.
fn introduce(edit scene: Stage, clause: Clause, phrase: Phrase, parts: Parts) -> Id? {
  claim scene.follows(old scene)

  if phrase.form is :pronoun | :denied | :same_subject | :last_named { return none }
  if phrase.is_crowd() { return none }
  kind = try newcomer_kind(clause, phrase)
  member = if is_name(phrase) {
    Member { noun: none, name: phrase.name else Name(phrase.spelling) }
  } else {
    Member { noun: phrase.text, name: phrase.name, gender: phrase.noun.gender }
  }

  if phrase.role == :subject {
    others = clause.phrases.filter(other => other.role is :object | :receiver)
    companion = others
      .filter_map(other => named(scene, other))
      .first_where(id => { part_played(clause, :object, scene.world.kind(id)) != :sight })

    return scene.add(member, kind, parts.first(:setting) else companion else scene.subjects.first())
  }

  // Whoever is only thought of needn't be here.
  if not clause.is_real or clause.action == :ponder { return scene.add(member, kind) }

  actor = parts.first(:subject)
  is_used = phrase.role == :instrument or clause.action is :give | :drop | :eat | :wreck
  owner = parts.first(:source) else (if is_used { actor } else { none })
  if kind == :thing and owner is some(holder) and scene.world.kind(holder) == :person {
    return scene.add_held(member, holder)
  }

  // "Everyone" is nowhere in particular, so whom they meet starts beside the last subject.
  near = if phrase.role == :object { actor else scene.subjects.first() } else { actor }
  scene.add(member, kind, parts.first(:source) else parts.first(:setting) else near)
}

fn is_name(phrase: Phrase) -> Bool {
  phrase.noun.is_guess and match phrase.form {
    :bare => phrase.is_capitalized or phrase.role == :subject

    // Any noun that has an adjective and no article has this form, as in "poor Alice".
    :plural => phrase.is_capitalized and not lexicon.is_plural(phrase.text)
    else => false
  }
}

fn newcomer_kind(clause: Clause, phrase: Phrase) -> Kind? {
  // A teapot or the wind comes to life if it starts out by doing something.
  if phrase.role == :subject and needs_agent(clause) { return :person }

  // To want something is to wish to take it.
  likely = likely_kind(phrase.role, if clause.is_wanting() { :grab } else { clause.action })
  if is_name(phrase) {
    return if likely == :place { :place } else { :person }
  }

  if phrase.role == :aside and phrase.noun.kind != :person { return none }
  if phrase.noun.is_guess { likely } else { phrase.noun.kind }
}

fn needs_agent(clause: Clause) -> Bool {
  is_inward = clause.action is :perish | :collapse | :ponder | :emote | :say | :be
  has_target = clause.phrases.any(phrase => phrase.role is :object | :goal | :receiver)
  clause.is_real and not is_inward and (has_target or clause.action == :leave)
}

// Returns what usually fills a role.
pub fn likely_kind(role: Role, action: Action) -> Kind {
  match role {
    :subject | :receiver | :source | :aside | :description => :person
    :goal if action == :pursue => :person
    :goal | :setting | :sight | :time => :place
    :instrument => :thing
    :object => match action {
      :slay | :marry | :greet | :ponder => :person
      :leave => :place
      else => :thing
    }
  }
}

// Returns what the clause tells, in order. This fails if it can't be true, whoever went where
// first.
fn events_of(scene: Stage, clause: Clause, parts: Parts) -> List<Event> {
  // Anything can be said of the dead, but they can't so much as wish.
  if clause.is_hearsay { return [] }
  if not clause.is_real {
    return parts.all(:subject).map(actor => Event { actor, deed: :linger })
  }

  check_no_crowd(clause)
  check_none_gone(scene, clause, parts)
  check_looker(scene, clause, parts)

  facts = scene.world
  var doing = parts.doing(facts) else return []
  doing.place = doing.place else departure(facts, clause, parts)
  party = parts.party(facts)
  if shared_deed(scene, clause.action, parts) is some(deed) {
    return party.map(member => member_event(scene, clause, doing, member, deed))
  }

  objects = objects_of(facts, clause, parts)
  companions = party[1..].map(other => Event { actor: other, deed: :meet(doing.actor) })
  object_events(scene, clause, parts, doing, objects)
    + companions
    + deliveries(facts, clause, parts, objects)
}

// Returns the place that a journey is said to start from.
fn departure(facts: World, clause: Clause, parts: Parts) -> Id? {
  if clause.action is not (:travel | :leave) { return none }
  parts.first_of_kind(:source, :place, facts) else parts.first_of_kind(:object, :place, facts)
}

// Returns one member's part in a deed that the whole party shares.
fn member_event(scene: Stage, clause: Clause, doing: Doing, member: Id, deed: Deed) -> Event {
  kind = scene.world.kind(member)
  if kind == :thing and doing.place is some(there) { check_is_at(scene, member, there) }
  if kind != :person { return Event { actor: member, deed } }
  Event {
    actor: member,
    deed: if clause.action == :collapse { :linger } else { deed },
    // In "jumped in the lake", the lake is where the jump ends.
    place: if deed.object() == doing.place { none } else { doing.place },
    tool: if member == doing.actor { doing.tool } else { none },
  }
}

// Returns what the actor does to each object. With no object, they're still where the clause says.
fn object_events(
  scene: Stage,
  clause: Clause,
  parts: Parts,
  doing: Doing,
  objects: [Id],
) -> List<Event> {
  if objects.is_empty() { return [doing.event(:linger)] }
  objects.map(object => {
    event = deed_to(scene, clause, parts, doing, object)
    if event.deed is :pick_up(thing) {
      for source in parts.all(:source) { check_is_at(scene, thing, source) }
      if doing.place is some(there) { check_is_at(scene, thing, there) }
    }

    event
  })
}

// Returns the journeys in "took the key to the cave" or "brought Mab to the cave".
fn deliveries(facts: World, clause: Clause, parts: Parts, objects: [Id]) -> List<Event> {
  led = objects.filter(id => facts.kind(id) == :person)
  destination: Role = if clause.action == :give and not led.is_empty() { :receiver } else { :goal }
  goal = parts.first(destination) else return []
  (parts.party(facts) + led).map(traveler => Event { actor: traveler, deed: :go(goal) })
}

// In "Rufus and Mab married", Mab is the object.
fn objects_of(facts: World, clause: Clause, parts: Parts) -> List<Id> {
  objects = parts.all(:object)
  if clause.action != :marry or not objects.is_empty() { return objects }
  party = parts.party(facts)
  if party.size > 1 { copy party[1..] } else { [] }
}

// If the clause is about marrying, and has just two subjects and no spouse so far, this returns
// their wedding, and the stage with any newcomers on it.
pub fn wedding_of_subjects(scene: Stage, clause: Clause) -> (Event, Stage)? {
  if clause.action != :marry or clause.has(:object) { return none }
  var imagined = copy scene
  parts = cast(edit imagined, clause) catch _ { return none }  // A pronoun means nobody.
  [actor, other] = parts.all(:subject) else return none
  (Event { actor, deed: :marry(other) }, imagined)
}

fn match_of(scene: Stage, clause: Clause, parts: Parts) -> Match {
  subjects = parts.all(:subject)
  spouses = objects_of(scene.world, clause, parts)
  if spouses.is_empty() { return Match { subjects, couple: [] } }
  Match { subjects, couple: subjects.first_items(1) + spouses }
}

// Returns what the first subject wishes for, or none if the story doesn't keep track of such a
// deed. It may be impossible.
fn wish_of(scene: Stage, clause: Clause, parts: Parts) -> Event? {
  facts = scene.world
  var doing = try parts.doing(facts)
  actor = doing.actor
  if clause.action == :carry and parts.first_of_kind(:goal, :place, facts) is some(goal) {
    return Event { actor, deed: :go(goal), tool: parts.first_of_kind(:object, :thing, facts) }
  }

  if not clause.is_wanting() and shared_deed(scene, clause.action, parts) is some(deed) {
    is_journey = deed is :go(to) and facts.kind(to) == :place
    return if is_journey { Event { actor, deed, tool: doing.tool } } else { none }
  }

  object = try objects_of(facts, clause, parts).first()

  // What's done to a place is done there, whatever it's said to be in.
  if facts.kind(object) == :place { doing.place = none }
  event = deed_to(scene, clause, parts, doing, object)
  if event.deed is :go(_) | :meet(_) | :linger { none } else { event }
}

fn check_no_crowd(clause: Clause) {
  for phrase in clause.phrases {
    if phrase.is_crowd() and matters_who(clause, phrase.role) {
      fail Objection { reason: "you'd have to say who is meant by \"{phrase.text}\"" }
    }
  }
}

// Returns true if whoever has the role would go somewhere, take, give or be given something, marry,
// destroy or die.
fn matters_who(clause: Clause, role: Role) -> Bool {
  match role {
    :receiver => true
    :object => clause.action is :carry | :give | :eat | :slay | :wreck | :marry
    :subject | :instrument => match clause.action {
      // One can jump or run on the spot, but not go.
      :travel | :reach | :pursue =>
        clause.has(:goal) or clause.has(:setting) or clause.has_verb(:going)
      :leave | :carry | :perish => true
      :marry => role == :subject
      :grab | :give | :drop | :eat | :slay | :wreck => role == :subject and clause.has(:object)

      // "Got the key" can also be read as a description.
      :be => role == :subject and clause.gist == :deed and clause.has_verb(:getting)
      :collapse | :greet | :handle | :ponder | :intend | :emote | :say | :might => false
    }
    :goal | :source | :setting | :sight | :aside | :description | :time => false
  }
}

// What's gone takes no part, even if the clause has no event that names it. But one can sit beside
// the dead, or take what they had.
fn check_none_gone(scene: Stage, clause: Clause, parts: Parts) {
  is_met_by_crowd = parts.first(:subject) is none and clause.action is :greet | :handle
  for (role, id) in parts.items {
    is_where = role is :setting | :sight | :source and scene.world.kind(id) != :person
    is_met = role == :object and is_met_by_crowd
    if (is_where or is_met or role is :receiver | :instrument) and scene.world.is_gone(id) {
      fail Objection { reason: scene.explain(:gone(id)) }
    }
  }
}

// Only a person can look at a place.
fn check_looker(scene: Stage, clause: Clause, parts: Parts) {
  looker = parts.first(:subject) else return
  if is_sighting(clause)
      and parts.first(:sight) is not none
      and scene.world.kind(looker) != :person {
    fail Objection { reason: scene.explain(:not_a(looker, :person)) }
  }
}

// Returns the deed if it's one that each of a party does, such as leaving.
fn shared_deed(scene: Stage, action: Action, parts: Parts) -> Deed? {
  match action {
    :travel | :reach | :pursue =>
      :go(parts.first(:goal) else parts.first(:setting) else return :linger)
    :leave if parts.all(:object).any(id => scene.world.kind(id) == :thing) => none
    :leave => if parts.first(:goal) is some(goal) { :go(goal) } else { :leave }
    :perish | :collapse => :perish
    :ponder | :intend | :emote | :say | :be | :might => :linger
    :greet | :handle if parts.first(:object) is none and parts.first(:sight) is not none => :linger
    :grab | :carry | :give | :drop | :eat | :slay | :wreck | :marry | :greet | :handle => none
  }
}

// Returns true if the action destroys in that manner.
pub fn is_manner_of(manner: Manner, action: Action) -> Bool {
  (manner, action) is (:eat, :eat) | (:slay, :slay) | (:wreck, :wreck)
}

// Returns what the clause's action does to one of its objects.
fn deed_to(scene: Stage, clause: Clause, parts: Parts, doing: Doing, object: Id) -> Event {
  kind = scene.world.kind(object)
  deed: Deed = match clause.action {
    :eat => :destroy(object, :eat)
    :slay => :destroy(object, :slay)
    :wreck => :destroy(object, :wreck)
    :marry => :marry(object)
    :drop if clause.has_verb(:burying) and scene.world.is_gone(object) => :linger
    :drop | :leave if kind == :thing => :drop(object)
    :drop => :linger  // One can lose or bury someone who is far away or dead.
    :grab | :carry if kind == :thing => :pick_up(object)
    :ponder if clause.is_wanting() => :pick_up(object)
    :give if kind == :thing and parts.first(:receiver) is some(to) => {
      if scene.world.kind(to) == :place { return Event { ..doing.event(:drop(object)), place: to } }

      :give(object, to)
    }
    else => if kind == :place { :go(object) } else { :meet(object) }
  }

  doing.event(deed)
}

// A thing can't have gone anywhere by itself, so it has to be where the clause says it is.
fn check_is_at(scene: Stage, thing: Id, source: Id) {
  facts = scene.world
  is_there = if facts.kind(source) == :person and not facts.is_gone(source) {
    facts.holder(thing) == source
  } else {
    facts.are_together(thing, source)
  }

  if not is_there { fail Objection { reason: scene.whereabouts(thing) } }
}
