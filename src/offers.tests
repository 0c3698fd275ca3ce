import ./afterword
import ./draft { Draft }
import ./sample { mab, rufus, small_stage }

// Returns what the afterword would say of the story's offers. The partner says the words in
// brackets.
fn listed(story: Str, goal: Hope = :newcomer) -> Text {
  var ledger = Offers.new(), scene = small_stage()
  for text in story.split('.') {
    var words = List<Text>(), spoken = List<Size>()
    for word in text.words() {
      if word.starts_with("[") { spoken.push(words.size) }
      words.push(word.trim_prefix("[").trim_suffix("]"))
    }

    outcome = Draft.new(scene).finish(words).outcome
    ledger.note_sentence(scene.world, outcome, goal, spoken)
    scene = outcome.stage
  }

  ledger.all.map(offer => afterword.account_of(offer, scene)).join(" ")
}

test "a wish stays open until it happens or can't" {
  (sequel, fate) = each(
    ("Rufus kissed Mab", "still open"),
    ("Mab married Rufus in the cave", "paid off in sentence 2"),
    ("Mab laughed. Rufus married Mab in the cave and died", "paid off in sentence 3"),
    ("Rufus married Mab", "lost, as Rufus is already married"),
    ("The cave collapsed", "lost, as the cave is gone for good"),
  )

  expect listed("Rufus wanted to marry Mab in the cave. {sequel}")
    == "Sentence 1, Rufus married Mab at the cave: {fate}."
}

test "what became of an offer never changes" {
  expect listed("Rufus wanted the key. Rufus took it. Rufus ate it")
    == "Sentence 1, Rufus took the key: paid off in sentence 2."
  expect listed("Rufus wanted to wed Mab. Mab wed the dragon. The dragon died. Rufus wed Mab")
    == "Sentence 1, Rufus married Mab: lost, as Mab is already married."
}

test "a wish is no offer if it's impossible or already so at the full stop" {
  story = each(
    "Mab died. Rufus wanted to marry Mab",
    "Rufus wanted to marry Mab and died",
    "Rufus wanted to marry himself",
    "Rufus wanted Mab",
    "The key wanted the cake",
    "Mab wanted to give the cake to Rufus and he stole it",
  )

  expect listed(story) == ""
}

test "a wish that's open isn't offered again, but one that's over can be" {
  again = each("Rufus wanted to marry Mab", "Mab longed to wed Rufus")
  expect listed("Rufus wanted to marry Mab and {again}. {again}")
    == "Sentence 1, Rufus married Mab: still open."
  expect listed("Rufus wanted the key. Rufus took it and dropped it and wanted it")
    == "Sentence 1, Rufus took the key: paid off in sentence 2. Sentence 2, Rufus took the key: still open."
  expect listed("Rufus wanted to eat the cake. Rufus wanted to eat it in the cave")
    .contains("Sentence 2, Rufus ate the cake at the cave")
}

fn offered(sentence: Str) -> Text {
  listed(sentence).replace("Sentence 1, ", "").replace(": still open.", ";")
}

test offered {
  "Rufus found [a] hat"                   => "the hat;"
  "Rufus found a [hat]"                   => ""
  "Rufus took the key"                    => ""
  "Mab cast a spell"                      => ""
  "Mab met a [wombat] named Bob"          => "Bob;"
  "Mab met a wombat named [Bob]"          => "Bob;"
  "Mab met a [wombat] named [Bob]"        => ""
  "Mab rose and found a [rose]"           => ""
  "Mab found a [hat] and dropped the hat" => ""
  "Mab ate the [cake] and baked a cake"   => "the cake;"
  "Mab ate a pear"                        => ""
  "Mab never met a monk"                  => "the monk;"
  "Mab gave a hat to a monk in an inn"    => "the hat; the monk; the inn;"
  "A monk wanted to hide a hat in an inn" => "the monk hid the hat at the inn;"
  "Mab found a hat and Rufus wanted it"   => "Rufus took the hat;"
  "Mab wanted a hat and a ring"           => "Mab took the hat; the ring;"
  "Mab met a monk and wanted the key"     => "the monk; Mab took the key;"
  "Mab wanted a hat and took it"          => "the hat;"
  "Mab [wanted] a [hat]"                  => "Mab took the hat;"
}

test "a newcomer pays off only in the partner's hope, even one that does away with them" {
  hat = small_stage().world.size()
  feast = Hope.event(Event { actor: rufus, deed: :destroy(hat, :eat) })
  wedding = Hope.event(Event { actor: rufus, deed: :marry(mab) })
  (goal, sequel, fate) = each(
    (feast, "Rufus ate the hat", "paid off in sentence 2"),
    (feast, "Mab ate the hat", "lost, as the hat is gone for good"),
    (feast, "Rufus gave the hat to Mab", "still open"),
    (wedding, "Rufus married Mab", "still open"),
  )

  expect listed("Rufus found a hat. {sequel}", goal) == "Sentence 1, the hat: {fate}."
}
