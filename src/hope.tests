import ./sample { cake, castle, cave, draft_of, dragon, key, mab, rufus, small_stage }

fn distance_after(wanted: Event, text: Str) -> Int? {
  Hope.event(wanted).distance(small_stage().world, draft_of(text).close().outcome)
}

test "each useful sentence brings a hope nearer" {
  gift = Event { actor: rufus, deed: :give(key, to: mab) }
  expect distance_after(gift, "Rufus laughed") == 3
  expect distance_after(gift, "Rufus took the key") == 2
  expect distance_after(gift, "Rufus took the key to the castle") == 1
  expect distance_after(gift, "Rufus handed Mab the key") == 0
  expect distance_after(gift, "Rufus swallowed the key") is none
}

test "a hope comes true only in its own place, and with its own tool" {
  wedding = Event { actor: rufus, deed: :marry(mab), place: castle }
  expect distance_after(wedding, "Mab married Rufus in the castle") == 0
  expect distance_after(wedding, "Mab married Rufus in the cave") is none

  duel = Event { actor: rufus, deed: :destroy(dragon, :slay), tool: key }
  expect distance_after(duel, "Rufus took the key and killed the dragon") == 0
  expect distance_after(duel, "Rufus killed the dragon") is none
}

test "a tool that isn't mentioned has to be whole and in hand at the time" {
  duel = Event { actor: rufus, deed: :destroy(dragon, :slay), tool: key }
  expect distance_after(duel, "Rufus burned the key and killed the dragon") is none
  expect distance_after(duel, "Rufus killed the dragon and took the key") is none
  expect distance_after(duel, "Rufus took the key and killed the dragon and dropped the key") == 0
}

test "a new hope avoids what the unfinished sentence is about to rule out" (seed: u32) {
  var rng = random.new(seed)
  soon = draft_of("The dragon ate Rufus and the cake").close().outcome.stage.world
  expect invent(small_stage(), soon, edit rng) is :event(wanted)
    and wanted.participants().all(id => not soon.is_gone(id))
}

test "nobody is to be given what they already have" (seed: u32) {
  var rng = random.new(seed)
  scene = small_stage()
  expect invent(scene, scene.world, edit rng) is :event(wanted)
    and (wanted.deed is not :give(thing, to) or scene.world.holder(thing) != to)
}

test "a run of bad luck doesn't make it give up on plots" {
  var rng = random.new(1832141620)
  soon = draft_of("The dragon ate Rufus and the cake").close().outcome.stage.world
  expect invent(small_stage(), soon, edit rng) is :event(_)
}

test "with nobody left, the hope is for a new character" {
  var rng = random.new(1)
  scene = draft_of("Rufus and Mab and the dragon died").close().outcome.stage
  expect invent(scene, scene.world, edit rng) == :new_character
  expect Hope.new_character.came_true(small_stage().world, draft_of("A monk sang").close().outcome)
}

test "a hope to go somewhere comes true however one gets there, even in passing" {
  visit = Event { actor: rufus, deed: :go(castle) }
  text = each(
    "Rufus went to the castle",
    "Rufus took the cake",
    "Rufus followed Mab and left",
    "Mab led Rufus to the castle",
    "Rufus gave the cake to the dragon",
  )

  expect distance_after(visit, text) == 0
  expect distance_after(visit, each("Rufus saw the castle", "Mab kissed Rufus")) == 1
}

test "a hope to take something comes true however one comes by it, even in passing" {
  theft = Event { actor: rufus, deed: :pick_up(cake), place: each(none, some(castle)) }
  text = each(
    "Rufus stole the cake",
    "Mab gave the cake to Rufus",
    "Mab gave the cake to Rufus and he dropped it",
    "Rufus ate the cake",
  )

  expect distance_after(theft, text) == 0
  expect distance_after(theft, "Rufus touched the cake") == 1
}

test "a hope to go somewhere with something needs both at once" {
  delivery = Event { actor: rufus, deed: :go(cave), tool: key }
  expect distance_after(delivery, "Rufus took the key to the cave") == 0
  expect distance_after(delivery, "Rufus went to the cave and the dragon gave him the key") == 0
  expect distance_after(delivery, "Rufus went to the cave and took the key") == 1
  expect distance_after(delivery, "Rufus left the key in the cave") == 0
}

test "any deed can be done with a weapon in hand" {
  smashing = Event { actor: rufus, deed: :destroy(cake, :wreck), tool: key }
  expect distance_after(smashing, "Rufus took the key and smashed the cake") == 0
  expect distance_after(smashing, "Rufus smashed the cake") is none
}

test "a newcomer has a plot whenever anyone could make one with them" (seed: u32) {
  set_time_limit(120s)
  var rng = random.new(seed)
  mishaps: List<Text> = [
    "Rufus married Mab",
    "The dragon died",
    "The key and the cake vanished",
    "The forest and the castle and the cave vanished",
    "Rufus and Mab died",
    "A king married a nun",
    "There was a hat and a boot and a sock",
    "There was a pear",
    "There was a baby and a sister and an innkeeper",
  ]

  story = mishaps.filter(_ => rng.chance(0.6))
    + ["There was {each("a monk", "a boy", "a spoon", "an inn")}"]
  scene = draft_of(story.join(".")).close().outcome.stage
  facts = scene.world
  newcomer = facts.size() - 1
  own = invent(small_stage(), small_stage().world, edit rng)
  :event(own_plot) = own else panic("the small stage has a plot")
  everyone = Kind.all.flat_map(kind => facts.all(kind))
  plots = every_plot(scene, everyone)
    .filter(plot => { plot.has_part_for(newcomer) and facts.obstacle(plot) is none })
    .filter(plot => not weds_ineligible(scene, plot))

  found = invent_for(newcomer, own, extras(scene, facts, edit rng), scene, facts, edit rng)
  expect (found is none) == plots.is_empty()
  if plots.any(plot => own_plot.participants().any(id => plot.has_part_for(id))) {
    expect found is some(plot) and own_plot.participants().any(id => plot.has_part_for(id))
  }

  for _ in 0..50 {
    if sketch(scene, edit rng) is some(plot) { expect every_plot(scene, everyone).has(plot) }
  }
}

test "a ruined place from its own plot doesn't keep a lone newcomer from a feast" {
  var rng = random.new(1)
  story = "The forest and the castle and the cave and Rufus and Mab and the dragon vanished"
  scene = draft_of("{story}. There was a monk").close().outcome.stage
  own = Hope.event(Event { actor: rufus, deed: :drop(key), place: castle })
  monk = scene.world.size() - 1
  expect invent_for(monk, own, [cake], scene, scene.world, edit rng)
    == Event { actor: monk, deed: :destroy(cake, :eat) }
}
