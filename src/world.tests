const forest: Id = 0
const castle: Id = 1
const fox: Id = 2
const queen: Id = 3
const wolf: Id = 4
const key: Id = 5
const cake: Id = 6

// The fox and the wolf are in the forest, where the key lies. The queen has the cake in the castle.
fn small_world() -> World {
  var world = World.new()
  for _ in 0..2 { _ = world.add(:place) }
  for home in [forest, castle, forest] { _ = world.add(:person, home) }
  _ = world.add(:thing, forest)
  _ = world.add_held(queen)
  world
}

fn after(deeds: [(Id, Deed)]) -> World {
  var world = small_world()
  for (actor, deed) in deeds { world.apply(Event { actor, deed }) }
  world
}

test "a thing travels with whoever has it, and stays where it's dropped" {
  carried = after([(fox, :pick_up(key)), (fox, :go(queen))])
  expect carried.holder(key) == fox and carried.spot(key) == castle

  dropped = after([(fox, :pick_up(key)), (fox, :go(castle)), (fox, :drop(key)), (fox, :leave)])
  expect dropped.holder(key) is none and dropped.spot(key) == castle and dropped.spot(fox) is none
}

test "a gift needs the giver to have it, and to be beside the receiver" {
  gift = Event { actor: fox, deed: :give(key, to: queen) }
  expect not after([(fox, :go(castle))]).is_ready(gift)
  expect not after([(fox, :pick_up(key))]).is_ready(gift)

  var world = after([(fox, :pick_up(key)), (queen, :go(forest))])
  world.apply(gift)
  expect world.holder(key) == queen
}

test "the dead do nothing more, and what they had lies where they fell" {
  world = after([(wolf, :go(castle)), (wolf, :destroy(queen, :eat))])
  expect world.obstacle(Event { actor: queen, deed: :linger }) == :gone(queen)
  expect world.obstacle(Event { actor: fox, deed: :marry(queen) }) == :gone(queen)
  expect world.holder(cake) is none and world.spot(cake) == castle
}

test "whoever was in a ruined place is on the road, and nobody goes back" {
  world = after([(wolf, :destroy(forest, :wreck))])
  expect world.spot(fox) is none and world.spot(key) is none
  expect world.obstacle(Event { actor: queen, deed: :go(forest) }) == :gone(forest)
  expect world.obstacle(Event { actor: queen, deed: :linger, place: forest }) == :gone(forest)
}

test "nobody marries again while their spouse lives" {
  proposal = Event { actor: queen, deed: :marry(fox) }
  expect after([(fox, :marry(wolf))]).obstacle(proposal) == :married(fox)
  expect after([(fox, :marry(wolf)), (wolf, :perish)]).obstacle(proposal) is none
  expect small_world().obstacle(Event { actor: fox, deed: :marry(fox) }) == :oneself(fox)
}

test "only people act, and only things are carried" {
  world = small_world()
  expect world.obstacle(Event { actor: key, deed: :go(castle) }) == :not_a(key, :person)
  expect world.obstacle(Event { actor: fox, deed: :pick_up(castle) }) == :not_a(castle, :thing)
  expect world.obstacle(Event { actor: key, deed: :perish }) is none
}
