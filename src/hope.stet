// What the partner secretly wants to happen, and how far off it is.
import random { Rng }
import ./meaning { Outcome }
import ./stage { Stage }
import ./vocabulary
import ./world { Deed, Event, Id, Kind, World }

// When the story has too little left to make a plot from, the partner hopes for a new character.
pub type Hope = event(Event) | newcomer

pub fn Hope.is_possible(self, facts: World) -> Bool {
  self is not :event(wanted) or facts.obstacle(wanted) is none
}

// Returns true if a sentence that began with `before` made the hope come true.
pub fn Hope.came_true(self, before: World, outcome: Outcome) -> Bool {
  after = outcome.stage.world
  match self {
    :event(wanted) => outcome.events.any(told => told.fulfills(wanted))
      or outcome.implied.any(told => told.fulfills(wanted))
    :newcomer => after.all(:person).any(id => id >= before.size())
  }
}

pub fn Hope.has_part_for(self, id: Id) -> Bool {
  self is :event(wanted) and wanted.has_part_for(id)
}

// Returns how many more events it would take, or none if the sentence has ruled the hope out.
pub fn Hope.distance(self, before: World, outcome: Outcome) -> Int? {
  if @came_true(before, outcome) { return 0 }
  :event(wanted) = self else return 1
  (try outcome.stage.world.plan(wanted)).size + 1
}

pub fn Hope.narrate(self, scene: Stage) -> Text {
  if self is :event(wanted) { scene.narrate(wanted) } else { "someone new turned up" }
}

pub fn Hope.explain_loss(self, scene: Stage) -> Text {
  :event(wanted) = self else panic("a newcomer is always possible")
  scene.explain(scene.world.obstacle(wanted) else panic("the hope is still possible"))
}

// Returns the steps that lead up to the hope, in words.
pub fn Hope.narrate_plan(self, scene: Stage) -> List<Text> {
  :event(wanted) = self else return []
  steps = scene.world.plan(wanted) else panic("a hope is given up once it's impossible")
  steps.map(step => scene.narrate(step))
}

type Plot = gift | wedding | feast | duel | hiding | smashing

// The search for a plot goes on longer if it has found none at all.
const usual_attempts = 30
const most_attempts = 1000

// A plot with this many steps leaves room for surprises, and still has a chance of coming off.
const ideal_steps = 2

// Returns a hope that's possible now, and will still be in the world that `soon` describes.
pub fn invent(scene: Stage, soon: World, edit rng: Rng) -> Hope {
  claim result.is_possible(scene.world) and result.is_possible(soon)

  var best = Hope.newcomer, least_misfit: Int? = none
  for attempt in 0..most_attempts {
    if attempt >= usual_attempts and best != :newcomer { break }
    wanted = sketch(scene, edit rng) else continue
    if scene.world.obstacle(wanted) is not none { continue }
    steps = soon.plan(wanted) else continue

    // A hero with a name is easier to steer, since one word is enough to say who acts.
    is_nameless = scene.member(wanted.actor).name is none
    misfit = (steps.size - ideal_steps).abs() + (if is_nameless { 1 } else { 0 })
    if least_misfit is not some(least) or misfit < least {
      best = :event(wanted)
      least_misfit = misfit
    }
  }

  best
}

// Returns none if the stage lacks something that the chosen plot needs.
fn sketch(scene: Stage, edit rng: Rng) -> Event? {
  people = scene.world.all(:person)
  things = scene.world.all(:thing)
  actor = try rng.choice(people)
  others = people.filter(id => id != actor)
  place = rng.choice(scene.world.all(:place))
  match try rng.choice(Plot.all) {
    :gift => {
      thing = try rng.choice(things)
      to = try rng.choice(others.filter(id => scene.world.holder(thing) != id))
      Event { actor, deed: :give(thing, to) }
    }
    :wedding => Event { actor, deed: :marry(try rng.choice(others)), place }
    :feast => {
      food = try rng.choice(among(scene, things, vocabulary.foods))
      Event { actor, deed: :destroy(food, :eat), place }
    }
    :duel => {
      monster = try rng.choice(among(scene, others, vocabulary.monsters))
      weapon = try rng.choice(among(scene, things, vocabulary.weapons))
      Event { actor, deed: :destroy(monster, :slay), tool: weapon }
    }
    :hiding => Event { actor, deed: :drop(try rng.choice(things)), place: try place }
    :smashing => {
      thing = try rng.choice(among(scene, things, vocabulary.treasures))
      Event { actor, deed: :destroy(thing, :wreck) }
    }
  }
}

fn among(scene: Stage, ids: [Id], nouns: Str) -> List<Id> {
  ids.filter(id => scene.member(id).noun is some(noun) and nouns.words().has(noun))
}
