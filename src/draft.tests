import ./sample { cave, draft_of, key, rufus, verdict_on }

test "only the end of a sentence changes the stage" {
  open = draft_of("Rufus took the key and ran to the cave")
  expect open.stage().world.holder(key) is none

  facts = open.close().outcome.stage.world
  expect facts.holder(key) == rufus and facts.spot(rufus) == cave
}

test "a sentence has to be grammatical, whole and possible" {
  expect draft_of("Rufus the the") fails :ungrammatical
  expect draft_of("Rufus kissed a Mab") fails :ungrammatical
  expect draft_of("Rufus took the").close() fails :unfinished
  expect draft_of("Rufus died and laughed").close() fails :impossible("Rufus is gone for good")
}

test "a far-fetched reading doesn't rescue an impossible sentence" {
  text =
    each("Rufus stole the cake from the dragon", "Rufus stole the cake from the dragon and left")
  expect draft_of(text).close() fails :impossible("Mab has the cake")
}

test "readings don't multiply in a long sentence" {
  long = draft_of("Mab kissed Rufus and the wombat and the dragon laughed and ".repeat(30))
  expect long.branches.size < 10
}

test verdict_on {
  "Mab said that Rufus kissed the dragon who ate the cake" => ""
  "Mab said that Rufus stopped to sing and died"           => ""
  "Mab said that Rufus died and she left"                  => "Mab is on the road"
  "Rufus never laughed and took the key"                   => "Rufus has the key"
  "Rufus kissed Mab who ate the cake"                      => "Rufus is at the castle; the cake is gone for good"
  "Rufus killed himself"                                   => "Rufus is gone for good"
  "Mab ate no cake"                                        => ""
  "No fox took the key"                                    => ""
  "Mab was eating the cake"                                => "the cake is gone for good"
  "Rufus ran away"                                         => "Rufus is on the road"
  "Rufus picked up the key"                                => "Rufus has the key"
  "Rufus went to the cave with Mab"                        => "Rufus is at the cave; Mab is at the cave"
  "Rufus led Mab to the cave"                              => "Rufus is at the cave; Mab is at the cave"
  "Mab brought the cake to the cave"                       => "Mab is at the cave; the cake is at the cave"
  "Rufus slew the dragon with the key"                     => "Rufus is at the cave; the dragon is gone for good; Rufus has the key"
}
