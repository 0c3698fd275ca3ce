import ./afterword
import ./draft { Draft }
import ./sample { small_stage }

// Returns what the afterword would say of the story's offers.
fn listed(story: Str) -> Text {
  var ledger = Offers.new(), scene = small_stage()
  for text in story.split('.') {
    outcome = Draft.new(scene).finish(text.words().map(word => "{word}")).outcome
    ledger.note_sentence(scene.world, outcome)
    scene = outcome.stage
  }

  ledger.all.map(offer => afterword.account_of(offer, scene)).join(" ")
}

test "a wish stays open until it happens or can't" {
  (sequel, fate) = each(
    ("Rufus kissed Mab", "still open"),
    ("Mab married Rufus in the cave", "paid off in sentence 2"),
    ("Mab laughed. Rufus married Mab in the cave and died", "paid off in sentence 3"),
    ("Rufus married Mab", "lost, as Rufus is already married"),
    ("The cave collapsed", "lost, as the cave is gone for good"),
  )

  expect listed("Rufus wanted to marry Mab in the cave. {sequel}")
    == "Sentence 1, Rufus married Mab at the cave: {fate}."
}

test "what became of an offer never changes" {
  expect listed("Rufus wanted the key. Rufus took it. Rufus ate it")
    == "Sentence 1, Rufus took the key: paid off in sentence 2."
  expect listed("Rufus wanted to wed Mab. Mab wed the dragon. The dragon died. Rufus wed Mab")
    == "Sentence 1, Rufus married Mab: lost, as Mab is already married."
}

test "a wish is no offer if it's impossible or already so at the full stop" {
  story = each(
    "Mab died. Rufus wanted to marry Mab",
    "Rufus wanted to marry Mab and died",
    "Rufus wanted to marry himself",
    "Rufus wanted Mab",
    "The key wanted the cake",
    "Mab wanted to give the cake to Rufus and he stole it",
  )

  expect listed(story) == ""
}

test "a wish that's open isn't offered again, but one that's over can be" {
  again = each("Rufus wanted to marry Mab", "Mab longed to wed Rufus")
  expect listed("Rufus wanted to marry Mab and {again}. {again}")
    == "Sentence 1, Rufus married Mab: still open."
  expect listed("Rufus wanted the key. Rufus took it and dropped it and wanted it")
    == "Sentence 1, Rufus took the key: paid off in sentence 2. Sentence 2, Rufus took the key: still open."
  expect listed("Rufus wanted to eat the cake. Rufus wanted to eat it in the cave")
    .contains("Sentence 2, Rufus ate the cake at the cave")
}
