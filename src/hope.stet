// What the partner secretly wants to happen, and how far off it is.
import random { Rng }
import ./meaning { Outcome }
import ./stage { Stage }
import ./vocabulary
import ./weddings { is_eligible, weds_ineligible }
import ./world { Deed, Event, Id, Kind, World }

// When the story has too little left to make a plot from, the partner hopes for a new character.
pub type Hope = event(Event) | new_character

pub fn Hope.wanted(self) -> Event? {
  if self is :event(wanted) { wanted } else { none }
}

pub fn Hope.is_possible(self, facts: World) -> Bool {
  self is not :event(wanted) or facts.obstacle(wanted) is none
}

pub spec fn Hope.spares_children(self, scene: Stage) -> Bool {
  self is not :event(wanted) or scene.spares_children(wanted)
}

// Returns true if a sentence that began with `before` made the hope come true.
pub fn Hope.came_true(self, before: World, outcome: Outcome) -> Bool {
  after = outcome.stage.world
  match self {
    :event(wanted) => outcome.events.any(told => told.fulfills(wanted))
      or outcome.implied.any(told => told.fulfills(wanted))
    :new_character => after.all(:person).any(id => id >= before.size())
  }
}

pub fn Hope.has_part_for(self, id: Id) -> Bool {
  self is :event(wanted) and wanted.has_part_for(id)
}

// Returns how many more events it would take, or none if the sentence has ruled the hope out.
pub fn Hope.distance(self, before: World, outcome: Outcome) -> Int? {
  if @came_true(before, outcome) { return 0 }
  :event(wanted) = self else return 1
  (try outcome.stage.world.plan(wanted)).size + 1
}

pub fn Hope.narrate(self, scene: Stage) -> Text {
  if self is :event(wanted) { scene.narrate(wanted) } else { "someone new turned up" }
}

pub fn Hope.explain_loss(self, scene: Stage) -> Text {
  :event(wanted) = self else panic("a new character is always possible")
  scene.explain(scene.world.obstacle(wanted) else panic("the hope is still possible"))
}

// Returns the steps that lead up to the hope, in words.
pub fn Hope.narrate_plan(self, scene: Stage) -> List<Text> {
  :event(wanted) = self else return []
  steps = scene.world.plan(wanted) else panic("a hope is given up once it's impossible")
  steps.map(step => scene.narrate(step))
}

type Plot = gift | wedding | feast | duel | hiding | smashing

// The search for a plot goes on longer if it has found none at all.
const usual_attempts = 30
const most_attempts = 1000

// A plot with this many steps leaves room for surprises, and still has a chance of coming off.
const ideal_steps = 2

// Returns a hope that's possible now, and will still be in the world that `soon` describes.
pub fn invent(scene: Stage, soon: World, edit rng: Rng) -> Hope {
  claim result.is_possible(scene.world) and result.is_possible(soon)
  claim result is not :event(plot) or not weds_ineligible(scene, plot)
  claim result.spares_children(scene)

  var best = Hope.new_character, least_misfit: Int? = none
  for attempt in 0..most_attempts {
    if attempt >= usual_attempts and best != :new_character { break }
    wanted = sketch(scene, edit rng) else continue
    if scene.world.obstacle(wanted) is not none or weds_ineligible(scene, wanted) { continue }
    misfit = misfit_of(wanted, soon.plan(wanted) else continue, scene)
    if least_misfit is not some(least) or misfit < least {
      best = :event(wanted)
      least_misfit = misfit
    }
  }

  best
}

fn misfit_of(wanted: Event, steps: [Event], scene: Stage) -> Int {
  // A hero with a name is easier to steer, since one word is enough to say who acts.
  is_nameless = scene.member(wanted.actor).name is none
  (steps.size - ideal_steps).abs() + (if is_nameless { 1 } else { 0 })
}

// A wedding suits almost any two people, so it would crowd out a new person's other plots if it
// were always in the running.
const wedding_chance = 0.3

// Returns a plot for the newcomer that's possible now and soon, or none if the others here can't
// make one with them. If it can, it has someone or something from the partner's `own` plot.
pub fn invent_for(
  newcomer: Id,
  own: Hope,
  extras: [Id],
  scene: Stage,
  soon: World,
  edit rng: Rng,
) -> Event? {
  claim if result is some(plot) {
    plot.has_part_for(newcomer)
      and scene.world.obstacle(plot) is none
      and soon.obstacle(plot) is none
      and not weds_ineligible(scene, plot)
      and scene.spares_children(plot)
  }

  var familiar: List<Id> = if own is :event(wanted) { wanted.participants() } else { [] }
  familiar.retain(id => not soon.is_gone(id))
  var plots = List<Event>()
  for plot in every_plot(scene, Set.of([newcomer] + familiar + extras).keys()) {
    is_possible = scene.world.obstacle(plot) is none and soon.obstacle(plot) is none
    if plot.has_part_for(newcomer) and is_possible and not weds_ineligible(scene, plot) {
      plots.push(plot)
    }
  }

  shuns_wedding = scene.world.kind(newcomer) == :person and not rng.chance(wedding_chance)
  rng.shuffle(edit plots)
  plots.sort_by(plot => rank(plot, familiar, shuns_wedding, scene.world))
  prove every plot in plots {
    plot.has_part_for(newcomer)
      and scene.world.obstacle(plot) is none
      and soon.obstacle(plot) is none
      and not weds_ineligible(scene, plot)
      and scene.spares_children(plot)
  }

  try plots.first_items(usual_attempts).min_by(plot => {
    steps = soon.plan(plot) else panic("a possible event has a plan")
    (rank(plot, familiar, shuns_wedding, scene.world), misfit_of(plot, steps, scene))
  })
}

// Lower is better.
fn rank(plot: Event, familiar: [Id], shuns_wedding: Bool, facts: World) -> (Int, Bool) {
  (remoteness(plot, familiar, facts), shuns_wedding and plot.deed is :marry(_))
}

// A place in common is better than nothing.
fn remoteness(plot: Event, familiar: [Id], facts: World) -> Int {
  common = familiar.filter(id => plot.has_part_for(id))
  if common.any(id => facts.kind(id) != :place) { 0 } else if common.is_empty() { 2 } else { 1 }
}

// Trying everyone with a newcomer would take too long in a large story. This returns a few who are
// enough to make a plot, if anyone is.
pub fn extras(scene: Stage, soon: World, edit rng: Rng) -> List<Id> {
  people = scene.world.all(:person).filter(id => not soon.is_gone(id))
  things = scene.world.all(:thing).filter(id => not soon.is_gone(id))
  places = scene.world.all(:place).filter(id => not soon.is_gone(id))
  singles = people.filter(id => {
    scene.world.spouse(id) is none and soon.spouse(id) is none and is_eligible(scene.member(id))
  })

  fragile = among(scene, things, "{vocabulary.foods} {vocabulary.treasures}")
  var found = List<Id>()
  for pool in [people, singles, things, fragile, places] { found += rng.sample(pool, 2) }

  found
}

// Returns all that `sketch` could make of a small cast.
fn every_plot(scene: Stage, cast: [Id]) -> List<Event> {
  people = cast.filter(id => scene.world.kind(id) == :person)
  things = cast.filter(id => scene.world.kind(id) == :thing)
  places = cast.filter(id => scene.world.kind(id) == :place)
  settings: List<Id?> = if places.is_empty() { [none] } else { places.map(id => some(id)) }
  foods = among(scene, things, vocabulary.foods)
  weapons = among(scene, things, vocabulary.weapons)
  treasures = among(scene, things, vocabulary.treasures)
  var plots = List<Event>()
  for actor in people {
    others = people.filter(id => id != actor)
    for plot in Plot.all {
      plots += match plot {
        :gift => things.flat_map(thing => {
          receivers = others.filter(id => scene.world.holder(thing) != id)
          receivers.map(to => Event { actor, deed: :give(thing, to) })
        })
        :wedding =>
          others.flat_map(id => settings.map(place => Event { actor, deed: :marry(id), place }))
        :feast => foods.flat_map(id => settings.map(place => Event {
          actor,
          deed: :destroy(id, :eat),
          place,
        }))
        :duel => among(scene, others, vocabulary.monsters).flat_map(id => {
          weapons.map(tool => Event { actor, deed: :destroy(id, :slay), tool })
        })
        :hiding =>
          things.flat_map(id => places.map(place => Event { actor, deed: :drop(id), place }))
        :smashing => treasures.map(id => Event { actor, deed: :destroy(id, :wreck) })
      }
    }
  }

  plots
}

// Returns none if the stage lacks something that the chosen plot needs.
fn sketch(scene: Stage, edit rng: Rng) -> Event? {
  people = scene.world.all(:person)
  things = scene.world.all(:thing)
  actor = try rng.choice(people)
  others = people.filter(id => id != actor)
  place = rng.choice(scene.world.all(:place))
  match try rng.choice(Plot.all) {
    :gift => {
      thing = try rng.choice(things)
      to = try rng.choice(others.filter(id => scene.world.holder(thing) != id))
      Event { actor, deed: :give(thing, to) }
    }
    :wedding => Event { actor, deed: :marry(try rng.choice(others)), place }
    :feast => {
      food = try rng.choice(among(scene, things, vocabulary.foods))
      Event { actor, deed: :destroy(food, :eat), place }
    }
    :duel => {
      monster = try rng.choice(among(scene, others, vocabulary.monsters))
      weapon = try rng.choice(among(scene, things, vocabulary.weapons))
      Event { actor, deed: :destroy(monster, :slay), tool: weapon }
    }
    :hiding => Event { actor, deed: :drop(try rng.choice(things)), place: try place }
    :smashing => {
      thing = try rng.choice(among(scene, things, vocabulary.treasures))
      Event { actor, deed: :destroy(thing, :wreck) }
    }
  }
}

fn among(scene: Stage, ids: [Id], nouns: Str) -> List<Id> {
  ids.filter(id => scene.member(id).noun is some(noun) and nouns.words().has(noun))
}
