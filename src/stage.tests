import unicode
import ./sample { cake, castle, draft_of, dragon, key, mab, rufus, small_stage, verdict_on }
import ./weddings

test "the facts say who is where and who has what" {
  expect small_stage().facts() == [
    "Rufus is at the forest",
    "Mab is at the castle",
    "the dragon is at the cave",
    "the key is at the forest",
    "Mab has the cake",
  ]
}

test "a noun means the one with no other name, unless that one is gone" {
  var scene = small_stage()
  expect scene.find("fox") == rufus and scene.find("rufus") == rufus and scene.find("owl") is none

  other = scene.add(Member { noun: "fox" }, :person)
  expect scene.find("fox") == other
  scene.world.apply(Event { actor: other, deed: :perish })
  expect scene.find("fox") == rufus
}

test "a pronoun means the latest who fits" {
  var scene = small_stage()
  expect scene.antecedents("he", []).is_empty()
  for id in [dragon, key, rufus, mab] { scene.mention([id]) }
  expect scene.antecedents("he", []) == [rufus] and scene.antecedents("him", [rufus]) == [dragon]
  expect scene.antecedents("it", []) == [key] and scene.antecedents("they", []) == [mab, rufus]
}

test "an event is told in words" {
  expect small_stage().narrate(Event { actor: mab, deed: :give(cake, to: dragon), place: castle })
    == "Mab gave the cake to the dragon at the castle"
}

test "two dead foxes are one fact, even while Rufus the fox lives" {
  expect verdict_on("A fox died. A fox died") == "the fox is gone for good"
}

test "two goats are told of in the plural" {
  expect verdict_on("Two goats went to the cave") == "the goats are at the cave"
}

test "every fact and objection agrees in number with whom it's about" {
  singulars = "goat witch princess walrus octopus child wombat albatross platypus"
  plurals = "goats witches princesses fairies men women children people wolves mice wombats"
  noun = each(singulars.words().list() + plurals.words().list())
  (story, of_one, of_several) = each(
    ("The WHO went to the cave", "is at the cave", "are at the cave"),
    ("The WHO took the key", "has the key", "have the key"),
    ("The WHO married Mab", "is at the castle, married", "are at the castle, married"),
    ("The WHO died", "is gone for good", "are gone for good"),
    ("The WHO married Mab. The WHO married Rufus", "is already married", "are already married"),
    ("The WHO married the WHO", "needs someone else", "need someone else"),
  )
  told = if plurals.words().has(noun) { of_several } else { of_one }
  expect verdict_on(story.replace("WHO", noun)).contains("the {noun} {told}")
}

test "a name is printed as it was first written, however it's written later" {
  name = each("O'Brien", "O’Neil", "McCoy", "Mary-Jane", "ZED", "d'Arcy", "ÉLise")
  (story, fact) = each(
    ("Then NAME went to the cave. Then AGAIN took the key", "NAME has the key"),
    ("Then NAME sang. Rufus slew AGAIN. Then AGAIN laughed", "no: NAME is gone for good"),
    ("Rufus met Von-NAME. Then von-AGAIN left", "Von-NAME is on the road"),
    ("Rufus met an owl named NAME. Then AGAIN left", "NAME is on the road"),
    ("Rufus took a sword called NAME. Mab took AGAIN", "Mab has NAME"),
    ("Rufus went to an inn named NAME. Mab went to AGAIN", "Mab is at NAME"),
  )

  text =
    story.replace("NAME", name).replace("AGAIN", each(unicode.lower(name), unicode.upper(name)))
  expect verdict_on(text).contains(fact.replace("NAME", name))
}

// Says what the last to come into the story is, as far as weddings go.
fn standing(story: Str) -> Text {
  scene = draft_of(story).close().outcome.stage
  member = scene.member(scene.world.size() - 1)
  if member.is_child() {
    "child"
  } else if weddings.is_eligible(member) {
    "eligible"
  } else {
    "neither"
  }
}

test "a child or a relative is known by the noun, however many there are and whatever the name" {
  children = """
    baby babies child children boy boys girl girls kid kids toddler toddlers infant infants lasses
    """

  relatives = "father mother brother sister son daughter uncle aunt grandfather grandmother sons"
  noun = each(children.words().list() + relatives.words().list())
  expect standing("Rufus met the {noun}{each("", " named Alice")}")
    == if children.words().has(noun) { "child" } else { "neither" }
}

test standing {
  "Rufus met a farmer"         => "eligible"
  "Rufus met two dogs"         => "eligible"
  "Rufus met a goat named Kid" => "eligible"
  "Rufus met an innkeeper"     => "neither"
  "Rufus met Alice"            => "neither"
  "Someone took the key"       => "neither"
  "Rufus met a little GIRL"    => "child"
  "Kids laughed"               => "child"
}

fn familiarity_of(word: Str) -> lexicon.Familiarity {
  draft_of("Rufus met a wombat and a toddler. ").stage().look_up(word).familiarity
}

test familiarity_of {
  "foxes"   => :listed
  "toddler" => :child_noun
  "lasses"  => :child_noun
  "quokka"  => :new
  "wombat"  => :adopted
  "Rufus"   => :adopted
}
