const forest: Id = 0
const castle: Id = 1
const fox: Id = 2
const queen: Id = 3
const wolf: Id = 4
const key: Id = 5
const cake: Id = 6

// The fox and the wolf are in the forest, where the key lies. The queen has the cake in the castle.
fn small_world() -> World {
  var world = World.new()
  for _ in 0..2 { _ = world.add(:place) }
  for home in [forest, castle, forest] { _ = world.add(:person, home) }
  _ = world.add(:thing, forest)
  _ = world.add_held(queen)
  world
}

fn after(deeds: [(Id, Deed)]) -> World {
  var world = small_world()
  for (actor, deed) in deeds { world.apply(Event { actor, deed }) }
  world
}

test "a thing travels with whoever has it, and stays where it's dropped" {
  carried = after([(fox, :pick_up(key)), (fox, :go(queen))])
  expect carried.holder(key) == fox and carried.spot(key) == castle

  dropped = after([(fox, :pick_up(key)), (fox, :go(castle)), (fox, :drop(key)), (fox, :leave)])
  expect dropped.holder(key) is none and dropped.spot(key) == castle and dropped.spot(fox) is none
}

test "a gift needs the giver to have it, and to be beside the receiver" {
  gift = Event { actor: fox, deed: :give(key, to: queen) }
  expect not after([(fox, :go(castle))]).is_ready(gift)
  expect not after([(fox, :pick_up(key))]).is_ready(gift)

  var world = after([(fox, :pick_up(key)), (queen, :go(forest))])
  world.apply(gift)
  expect world.holder(key) == queen
}

test "the dead do nothing more, and what they had lies where they fell" {
  world = after([(wolf, :go(castle)), (wolf, :destroy(queen, :eat))])
  expect world.obstacle(Event { actor: queen, deed: :linger }) == :gone(queen)
  expect world.obstacle(Event { actor: fox, deed: :marry(queen) }) == :gone(queen)
  expect world.holder(cake) is none and world.spot(cake) == castle
}

test "whoever was in a ruined place is on the road, and nobody goes back" {
  world = after([(wolf, :destroy(forest, :wreck))])
  expect world.spot(fox) is none and world.spot(key) is none
  expect world.obstacle(Event { actor: queen, deed: :go(forest) }) == :gone(forest)
  expect world.obstacle(Event { actor: queen, deed: :linger, place: forest }) == :gone(forest)
}

test "nobody marries again while their spouse lives" {
  proposal = Event { actor: queen, deed: :marry(fox) }
  expect after([(fox, :marry(wolf))]).obstacle(proposal) == :married(fox)
  expect after([(fox, :marry(wolf)), (wolf, :perish)]).obstacle(proposal) is none
  expect small_world().obstacle(Event { actor: fox, deed: :marry(fox) }) == :oneself(fox)
}

test "only people act, and only things are carried" {
  world = small_world()
  expect world.obstacle(Event { actor: key, deed: :go(castle) }) == :not_a(key, :person)
  expect world.obstacle(Event { actor: fox, deed: :pick_up(castle) }) == :not_a(castle, :thing)
  expect world.obstacle(Event { actor: key, deed: :perish }) is none
}

test "a plan fetches what's needed, and brings everyone together" {
  expect small_world().plan(Event { actor: fox, deed: :give(cake, to: wolf), place: forest }) == [
    Event { actor: fox, deed: :go(castle) },
    Event { actor: fox, deed: :pick_up(cake) },
    Event { actor: fox, deed: :go(forest) },
  ]
  expect small_world().plan(Event { actor: fox, deed: :marry(queen), place: forest })
    == [Event { actor: queen, deed: :go(forest) }]
  expect after([(queen, :destroy(cake, :eat))]).plan(Event { actor: fox, deed: :drop(cake) })
    is none
}

type SmallId = Id where it <= cake
type Move = go | leave | pick_up | give | drop | destroy | perish | marry | meet | linger
data Attempt { move: Move, actor: SmallId, a: SmallId, b: SmallId, has_place: Bool, has_tool: Bool }

fn Attempt.event(self) -> Event {
  deed: Deed = match @move {
    :go => :go(@a)
    :leave => :leave
    :pick_up => :pick_up(@a)
    :give => :give(@a, to: @b)
    :drop => :drop(@a)
    :destroy => :destroy(@a, :wreck)
    :perish => :perish
    :marry => :marry(@a)
    :meet => :meet(@a)
    :linger => :linger
  }

  Event {
    actor: fox + @actor % 4,
    deed,
    place: if @has_place { @b % 2 } else { none },
    tool: if @has_tool { key } else { none },
  }
}

test "every plan can be followed to its event, and nothing gone comes back" (
  attempts: List<Attempt>,
) {
  var world = small_world()
  for attempt in attempts {
    event = attempt.event()
    steps = world.plan(event) else continue
    gone = [forest, castle, fox, queen, wolf, key, cake].filter(id => world.is_gone(id))
    expect not event.participants().any(id => gone.has(id))
    for step in steps + [event] {
      expect world.is_ready(step)
      world.apply(step)
    }

    expect gone.all(id => world.is_gone(id))
  }
}
