import ./sample { cave, draft_of, key, rufus }

test "only the end of a sentence changes the stage" {
  open = draft_of("Rufus took the key and ran to the cave")
  expect open.stage().world.holder(key) is none

  facts = open.close().outcome.stage.world
  expect facts.holder(key) == rufus and facts.spot(rufus) == cave
}

test "a sentence has to be grammatical, whole and possible" {
  expect draft_of("Rufus the the") fails :ungrammatical
  expect draft_of("Rufus kissed a Mab") fails :ungrammatical
  expect draft_of("Rufus took the").close() fails :unfinished
  expect draft_of("Rufus died and laughed").close() fails :impossible("Rufus is gone for good")
}

test "a far-fetched reading doesn't rescue an impossible sentence" {
  text =
    each("Rufus stole the cake from the dragon", "Rufus stole the cake from the dragon and left")
  expect draft_of(text).close() fails :impossible("Mab has the cake")
}

test "readings don't multiply in a long sentence" {
  long = draft_of("Mab kissed Rufus and the wombat and the dragon laughed and ".repeat(30))
  expect long.branches.size < 10
}
