import ./sample { castle, draft_of, dragon, key, mab, rufus, small_stage }

fn distance_after(wanted: Event, text: Str) -> Int? {
  Hope.event(wanted).distance(small_stage().world, draft_of(text).close().outcome)
}

test "each useful sentence brings a hope nearer" {
  gift = Event { actor: rufus, deed: :give(key, to: mab) }
  expect distance_after(gift, "Rufus laughed") == 3
  expect distance_after(gift, "Rufus took the key") == 2
  expect distance_after(gift, "Rufus took the key to the castle") == 1
  expect distance_after(gift, "Rufus handed Mab the key") == 0
  expect distance_after(gift, "Rufus swallowed the key") is none
}

test "a hope comes true only in its own place, and with its own tool" {
  wedding = Event { actor: rufus, deed: :marry(mab), place: castle }
  expect distance_after(wedding, "Mab married Rufus in the castle") == 0
  expect distance_after(wedding, "Mab married Rufus in the cave") is none

  duel = Event { actor: rufus, deed: :destroy(dragon, :slay), tool: key }
  expect distance_after(duel, "Rufus took the key and killed the dragon") == 0
  expect distance_after(duel, "Rufus killed the dragon") is none
}

test "a tool that isn't mentioned has to be whole and in hand at the time" {
  duel = Event { actor: rufus, deed: :destroy(dragon, :slay), tool: key }
  expect distance_after(duel, "Rufus burned the key and killed the dragon") is none
  expect distance_after(duel, "Rufus killed the dragon and took the key") is none
  expect distance_after(duel, "Rufus took the key and killed the dragon and dropped the key") == 0
}

test "a new hope avoids what the unfinished sentence is about to rule out" (seed: u32) {
  var rng = random.new(seed)
  soon = draft_of("The dragon ate Rufus and the cake").close().outcome.stage.world
  expect invent(small_stage(), soon, edit rng) is :event(wanted)
    and wanted.participants().all(id => not soon.is_gone(id))
}

test "nobody is to be given what they already have" (seed: u32) {
  var rng = random.new(seed)
  scene = small_stage()
  expect invent(scene, scene.world, edit rng) is :event(wanted)
    and (wanted.deed is not :give(thing, to) or scene.world.holder(thing) != to)
}

test "a run of bad luck doesn't make it give up on plots" {
  var rng = random.new(1832141620)
  soon = draft_of("The dragon ate Rufus and the cake").close().outcome.stage.world
  expect invent(small_stage(), soon, edit rng) is :event(_)
}

test "with nobody left, the hope is for a newcomer" {
  var rng = random.new(1)
  scene = draft_of("Rufus and Mab and the dragon died").close().outcome.stage
  expect invent(scene, scene.world, edit rng) == :newcomer
  expect Hope.newcomer.came_true(small_stage().world, draft_of("A monk sang").close().outcome)
}
