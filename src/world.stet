// The facts of the story: who is where, who has what, and what is gone for good. There are no words
// here. People, things and places are all entities, known by their numbers.

pub type Id = Size
pub type Kind = person | thing | place
pub type Manner = eat | slay | wreck

pub type Deed =
  | go(Id)  // to a place, or to wherever a person or a thing is
  | leave
  | pick_up(Id)  // from the ground, or from whoever has it
  | give(Id, to: Id)
  | drop(Id)
  | destroy(Id, Manner)
  | perish
  | marry(Id)
  | meet(Id)
  | linger  // Anything else that someone does, such as laughing, changes no facts.

pub data Event { actor: Id, deed: Deed, place: Id? = none, tool: Id? = none }

// Why an event can't happen, however far anyone travels first.
pub type Obstacle = gone(Id) | not_a(Id, Kind) | oneself(Id) | married(Id)

// `spot`, `holder` and `spouse` may name an entity that has since gone, so only World's methods
// read them. A spot of none is the open road, and a place is its own spot.
data Entity { kind: Kind, spot: Id?, holder: Id?, spouse: Id? = none, is_gone: Bool = false }

pub type World { entities: List<Entity> }
  // Only a thing is held, and only by a person. Only a place is somewhere to be.
  claim every id, entity in @entities {
    (entity.holder is not some(holder)
        or (entity.kind == :thing and is_a(@entities, holder, :person)))
      and (entity.spot is not some(spot) or is_a(@entities, spot, :place))
      and (entity.kind != :place or entity.spot == id)
  }

spec fn is_a(entities: [Entity], id: Int, kind: Kind) -> Bool {
  0 <= id < entities.size and entities[id].kind == kind
}

pub fn World.new() -> World { World { entities: [] } }

pub fn World.size(self) -> Size { @entities.size }

pub fn World.kind(self, id: Id) -> Kind { @entities[id].kind }

pub fn World.is_gone(self, id: Id) -> Bool { @entities[id].is_gone }

// Returns true if this could be a later state of the same story: everyone is still what they were,
// and what was gone is still gone.
pub spec fn World.follows(self, earlier: World) -> Bool {
  earlier.entities.size <= @entities.size and every id in 0..earlier.entities.size {
    @entities[id].kind == earlier.entities[id].kind
      and (@entities[id].is_gone or not earlier.entities[id].is_gone)
  }
}

fn World.unless_gone(self, id: Id?) -> Id? {
  known = try id
  if @is_gone(known) { none } else { known }
}

pub fn World.holder(self, thing: Id) -> Id? { @unless_gone(@entities[thing].holder) }

pub fn World.spouse(self, person: Id) -> Id? { @unless_gone(@entities[person].spouse) }

// A thing is wherever its holder is, or fell. Whoever was in a place that's gone is on the road.
pub fn World.spot(self, id: Id) -> Id? {
  @unless_gone(@entities[@entities[id].holder else id].spot)
}

pub fn World.are_together(self, a: Id, b: Id) -> Bool { @spot(a) == @spot(b) }

// Returns those of one kind that aren't gone.
pub fn World.all(self, kind: Kind) -> List<Id> {
  var found = List<Id>()
  for id, entity in @entities {
    if entity.kind == kind and not entity.is_gone { found.push(id) }
  }

  found
}

// Returns the things that someone has.
pub fn World.in_hand(self, person: Id) -> List<Id> {
  var found = List<Id>()
  for id, entity in @entities {
    if entity.holder == person and not entity.is_gone { found.push(id) }
  }

  found
}

// Adds an entity beside another one, or on the road.
pub fn World.add(edit self, kind: Kind, beside: Id? = none) -> Id {
  claim @follows(old self)

  id = @entities.size
  spot: Id? = if kind == :place { id } else if beside is some(other) { @spot(other) } else { none }
  @entities.push(Entity { kind, spot, holder: none })
  id
}

pub fn World.add_held(edit self, holder: Id) -> Id {
  require @kind(holder) == :person

  claim @follows(old self)

  @entities.push(Entity { kind: :thing, spot: none, holder })
  @entities.size - 1
}

// Returns whom or what the deed is done to.
pub fn Deed.object(self) -> Id? {
  match self {
    :go(id) | :pick_up(id) | :give(id, _) | :drop(id) | :destroy(id, _) => id
    :marry(id) | :meet(id) => id
    :leave | :perish | :linger => none
  }
}

pub fn Deed.receiver(self) -> Id? {
  if self is :give(_, to) { to } else { none }
}

pub fn Event.participants(self) -> List<Id> {
  all: [Id?; 5] = [@actor, @deed.object(), @deed.receiver(), @place, @tool]
  all.filter_map(id => id)
}

pub fn Event.has_part_for(self, id: Id) -> Bool {
  claim result == takes_part(self, id)

  @actor == id or @deed.object() == id or @deed.receiver() == id or @place == id or @tool == id
}

// Returns true if the same people do the same thing in both, wherever and with whatever.
pub fn Event.has_deed_of(self, other: Event) -> Bool {
  (@actor == other.actor and @deed == other.deed)
    or (@deed == :marry(other.actor) and other.deed == :marry(@actor))
}

pub fn Event.fulfills(self, wanted: Event) -> Bool {
  is_same_deed = @has_deed_of(wanted)

  // Whoever has the thing that they wanted doesn't mind how or where they got it.
  if wanted.deed is :pick_up(_) { return is_same_deed }
  has_tool = wanted.tool is none or @tool == wanted.tool
  is_same_deed and has_tool and (wanted.place is none or @place == wanted.place)
}

// Returns none if the event could still happen, now or after some coming and going.
pub fn World.obstacle(self, event: Event) -> Obstacle? {
  // Nobody who is dead, and nothing that's destroyed, takes any part.
  claim if result is none {
    not @is_gone(event.actor)
      and (event.deed.object() is not some(object) or not @is_gone(object))
      and (event.deed.receiver() is not some(receiver) or not @is_gone(receiver))
      and (event.place is not some(place) or not @is_gone(place))
      and (event.tool is not some(tool) or not @is_gone(tool))
  }

  // An event is only ruled out for a true reason, about someone or something that takes part in it.
  claim match result {
    none => true
    some(:gone(id)) => takes_part(event, id) and @is_gone(id)
    some(:not_a(id, kind)) => takes_part(event, id) and @kind(id) != kind
    some(:oneself(id)) =>
      id == event.actor and (event.deed.receiver() else event.deed.object()) == id
    some(:married(id)) =>
      takes_part(event, id) and event.deed is :marry(_) and @spouse(id) is not none
  }

  // Nobody marries while they have a living spouse.
  claim if result is none and event.deed is :marry(other) {
    other != event.actor and @spouse(event.actor) is none and @spouse(other) is none
  }

  needs_person =
    event.deed is not (:perish | :linger) or event.place is not none or event.tool is not none
  @unfit(event.actor, if needs_person { :person } else { none })
    else @unfit(event.place, :place)
    else @unfit(event.tool, :thing)
    else @deed_obstacle(event.actor, event.deed)
}

spec fn takes_part(event: Event, id: Id) -> Bool {
  event.actor == id
    or event.deed.object() == id
    or event.deed.receiver() == id
    or event.place == id
    or event.tool == id
}

fn World.deed_obstacle(self, actor: Id, deed: Deed) -> Obstacle? {
  match deed {
    :leave | :perish | :linger => none
    :go(to) | :give(_, to) | :marry(to) if to == actor => :oneself(actor)
    :go(id) | :meet(id) | :destroy(id, _) => @unfit(id, none)
    :pick_up(thing) | :drop(thing) => @unfit(thing, :thing)
    :give(thing, to) => @unfit(thing, :thing) else @unfit(to, :person)
    :marry(other) => @unfit(other, :person) else @taken(actor) else @taken(other)
  }
}

fn World.unfit(self, participant: Id?, kind: Kind?) -> Obstacle? {
  id = try participant
  if @is_gone(id) { return :gone(id) }
  if kind is some(needed) and @kind(id) != needed { :not_a(id, needed) } else { none }
}

fn World.taken(self, person: Id) -> Obstacle? {
  if @spouse(person) is none { none } else { :married(person) }
}

// Returns the thing that the deed has to start with in the actor's hands.
fn World.prop(self, deed: Deed) -> Id? {
  match deed {
    :give(thing, _) | :drop(thing) => thing
    :destroy(id, _) if @kind(id) == :thing => id
    else => none
  }
}

// Returns whom or what the actor has to be beside.
fn World.counterpart(self, deed: Deed) -> Id? {
  match deed {
    :give(_, id) | :pick_up(id) | :marry(id) | :meet(id) => id
    :destroy(id, _) if @kind(id) != :thing => id
    else => none
  }
}

// Returns where the event has to happen. Only a person can come to the event's place, so any other
// counterpart decides it.
fn World.venue(self, event: Event) -> Id? {
  other = @counterpart(event.deed) else return event.place
  if @kind(other) == :person { event.place else other } else { other }
}

fn World.has_in_hand(self, actor: Id, thing: Id?) -> Bool {
  thing is not some(id) or @holder(id) == actor
}

fn World.is_beside(self, actor: Id, other: Id?) -> Bool {
  other is not some(id) or @are_together(actor, id)
}

// Returns true if things already stand as the event would leave them. A death or a wedding that's
// already so is impossible instead.
pub fn World.is_so(self, event: Event) -> Bool {
  match event.deed {
    :go(to) => @are_together(event.actor, to) and @has_in_hand(event.actor, event.tool)
    :pick_up(thing) => @holder(thing) == event.actor
    :give(thing, to) => @holder(thing) == to
    :drop(thing) => @holder(thing) is none and event.place is some(place) and @spot(thing) == place
    :leave | :destroy(_, _) | :perish | :marry(_) | :meet(_) | :linger => false
  }
}

// Returns true if the event could be the very next thing to happen.
pub fn World.is_ready(self, event: Event) -> Bool {
  @obstacle(event) is none
    and @has_in_hand(event.actor, @prop(event.deed))
    and @has_in_hand(event.actor, event.tool)
    and @is_beside(event.actor, @venue(event))
    and @is_beside(event.actor, @counterpart(event.deed))
}

pub fn World.apply(edit self, event: Event) {
  require @is_ready(event)

  // What's gone stays gone, and nothing else goes unless the event says so.
  claim @entities.size == old @entities.size
  claim every id in 0..@entities.size {
    @is_gone(id)
      == ((old self).is_gone(id)
        or (event.deed is :destroy(victim, _) and victim == id)
        or (event.deed == :perish and event.actor == id))
  }

  // A thing that's taken, given or dropped ends up with the right person, or with nobody.
  claim if event.deed is :pick_up(thing) { @holder(thing) == event.actor }
  claim if event.deed is :give(thing, to) {
    (old self).holder(thing) == event.actor and @holder(thing) == to
  }

  claim if event.deed is :drop(thing) {
    @holder(thing) is none and @spot(thing) == (old self).spot(event.actor)
  }

  // Nothing else changes hands.
  claim every id in 0..@entities.size {
    (event.deed is :pick_up(thing) | :give(thing, _) | :drop(thing) and thing == id)
      or @entities[id].holder == old @entities[id].holder
  }

  // Whoever goes somewhere gets there, whoever leaves is on the road, and nobody else moves.
  claim if event.deed is :go(to) { @spot(event.actor) == (old self).spot(to) }
  claim if event.deed == :leave { @spot(event.actor) is none }
  claim every id in 0..@entities.size {
    (event.deed is :go(_) | :leave and event.actor == id)
      or event.deed == :drop(id)
      or @entities[id].spot == old @entities[id].spot
  }

  // A wedding joins its two people, and nothing else marries anyone.
  claim every id in 0..@entities.size {
    @entities[id].spouse == match event.deed {
      :marry(other) if id == event.actor => other
      :marry(other) if id == other => event.actor
      else => old @entities[id].spouse
    }
  }

  actor = event.actor
  match event.deed {
    :go(to) => @entities[actor].spot = @spot(to)
    :leave => @entities[actor].spot = none
    :pick_up(thing) => @entities[thing].holder = actor
    :give(thing, to) => @entities[thing].holder = to
    :drop(thing) => {
      @entities[thing].spot = @spot(actor)
      @entities[thing].holder = none
    }
    :destroy(id, _) => @entities[id].is_gone = true
    :perish => @entities[actor].is_gone = true
    :marry(other) => {
      @entities[actor].spouse = other
      @entities[other].spouse = actor
    }
    :meet(_) | :linger => {}
  }
}

// Does the coming, going and fetching that the event needs, and returns those steps in order.
pub fn World.prepare(edit self, event: Event) -> List<Event> {
  require @obstacle(event) is none

  // So an event with no obstacle really can be brought about.
  claim @is_ready(event)

  // The steps are all that it does, and each can be taken in its turn.
  claim (old self).after_all(result) == self

  // Getting ready kills nobody, and brings nothing back.
  claim has_same_lives(self, old self)

  var steps = List<Event>()
  if @prop(event.deed) is some(thing) { @fetch(event.actor, thing, edit steps) }
  if event.tool is some(tool) { @fetch(event.actor, tool, edit steps) }
  if @venue(event) is some(venue) { @travel(event.actor, venue, edit steps) }
  prove @has_in_hand(event.actor, @prop(event.deed)) and @has_in_hand(event.actor, event.tool)
  prove @is_beside(event.actor, @venue(event))
  if @counterpart(event.deed) is some(other) { @travel(other, event.actor, edit steps) }
  prove @obstacle(event) is none
  prove @is_beside(event.actor, @venue(event))
  steps
}

// Returns the world that the steps lead to, or none if one of them can't be taken in its turn.
spec fn World.after_all(self, steps: [Event]) -> World? {
  last = steps.last() else return self
  (try @after_all(steps[..steps.size - 1])).after(last)
}

// This is only for claims.
fn World.after(self, step: Event) -> World? {
  ids: [Id?; 5] = [step.actor, step.deed.object(), step.deed.receiver(), step.place, step.tool]
  if ids.any(each => each is some(id) and id >= @size()) or not @is_ready(step) { return none }
  var next = copy self
  next.apply(step)
  next
}

spec fn has_same_lives(a: World, b: World) -> Bool {
  a.entities.size == b.entities.size and every id in 0..a.entities.size {
    a.entities[id].kind == b.entities[id].kind
      and a.entities[id].is_gone == b.entities[id].is_gone
      and a.entities[id].spouse == b.entities[id].spouse
  }
}

fn World.fetch(edit self, person: Id, thing: Id, edit steps: List<Event>) {
  claim @holder(thing) == person and has_same_lives(self, old self)
  claim every id in 0..@entities.size {
    id == thing or @entities[id].holder == old @entities[id].holder
  }

  claim every start: World {
    if start.after_all(old steps) == old self { start.after_all(steps) == self }
  }

  if @holder(thing) == person { return }
  @travel(person, thing, edit steps)
  @step(Event { actor: person, deed: :pick_up(thing) }, edit steps)
}

fn World.travel(edit self, person: Id, to: Id, edit steps: List<Event>) {
  claim @are_together(person, to) and has_same_lives(self, old self)
  claim every id in 0..@entities.size { @entities[id].holder == old @entities[id].holder }
  claim if (old self).are_together(person, to) { identical(self, old self) }
  claim every id in 0..@entities.size { id == person or @entities[id] == old @entities[id] }

  claim every start: World {
    if start.after_all(old steps) == old self { start.after_all(steps) == self }
  }

  if @are_together(person, to) { return }
  @step(Event { actor: person, deed: :go(@spot(to) else to) }, edit steps)
}

fn World.step(edit self, event: Event, edit steps: List<Event>) {
  claim every start: World {
    if start.after_all(old steps) == old self { start.after_all(steps) == self }
  }

  @apply(event)
  steps.push(event)
}

// Returns the steps that would lead up to the event, or none if it's impossible.
pub fn World.plan(self, event: Event) -> List<Event>? {
  claim (result is none) == (@obstacle(event) is not none)

  // The plan can be carried out from here, a step at a time, and then the event can happen.
  claim if result is some(steps) { @after_all(steps) is some(end) and end.is_ready(event) }

  if @obstacle(event) is not none { return none }
  var imagined = copy self
  imagined.prepare(event)
}
