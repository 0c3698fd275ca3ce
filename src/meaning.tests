import random
import ./sample { draft_of, verdict_on, wishes_in }
import ./vocabulary

test verdict_on {
  "The fox ran to the castle"                      => "Rufus is at the castle"
  "Rufus took the key and gave it to the dragon"   => "Rufus is at the cave; the dragon has the key"
  "Rufus and Mab went to the cave"                 => "Rufus is at the cave; Mab is at the cave"
  "Rufus carried the key to the cave"              => "Rufus is at the cave; Rufus has the key"
  "Mab threw the cake into the well"               => "Mab is at the well; the cake is at the well"
  "Mab left the cake. She fled"                    => "Mab is on the road; the cake is at the castle"
  "Mab ate it"                                     => ""
  "Mab ate the cake. Rufus baked a cake"           => "Rufus has the cake"
  "Mab met a wombat named Bob. Bob stole the cake" => "Bob has the cake; Bob is at the castle"
  "Mab gave a rose to a knight"                    => "the knight is at the castle; the knight has the rose"
  "The teapot took the key"                        => "the teapot has the key; the teapot is at the forest"
  "Mab burned the castle"                          => "the castle is gone for good; Mab is on the road"
  "Mab wanted to eat the cake. Mab never left. Nobody took the key" => ""
  "The dragon died. Mab mourned the dragon"        => "the dragon is gone for good"
}

test "a clause that the story rules out is objected to" {
  expect verdict_on("Mab ate the cake. Rufus took the cake") == "no: the cake is gone for good"
  expect verdict_on("The dragon ate Rufus. Rufus laughed") == "no: Rufus is gone for good"
  expect verdict_on("Rufus stole the cake from the dragon") == "no: Mab has the cake"
  expect verdict_on("Rufus found the key in the cave") == "no: the key is at the forest"
  expect verdict_on("Rufus and Mab married. The dragon married Mab") == "no: Mab is already married"
  expect verdict_on("The key ate the cake") == "no: the key is a thing, not a person"
  expect verdict_on("She laughed") == "no: there's nobody for \"she\" to mean"
}

test "nothing happens in a ruined place, and the dead are given nothing" {
  ruined = each("The key melted in the forest", "Rufus took the key from the forest")
  expect verdict_on("Rufus burned the forest. {ruined}") == "no: the forest is gone for good"

  gift = each("a kiss", "the cave", "the cake")
  expect verdict_on("Rufus died. Mab gave Rufus {gift}") == "no: Rufus is gone for good"
  expect verdict_on("Mab died. Rufus took the cake from Mab")
    == "Rufus is at the castle; Mab is gone for good; Rufus has the cake"
}

test "a newcomer isn't drawn to an old cake by a new one" {
  expect verdict_on("Mab ate the cake. Rufus laughed. An elf hid a cake")
    == "the elf is at the forest; the cake is at the forest"
}

test "what a clause skips over is filled in" {
  outcome = draft_of("Rufus ate the cake").close().outcome
  expect outcome.skipped.map(step => outcome.stage.narrate(step))
    == ["Rufus went to the castle", "Rufus took the cake"]
  expect draft_of("Mab ate the cake").close().outcome.skipped.is_empty()
}

test "a pronoun doesn't pass over the dead to someone else" {
  expect verdict_on("The dragon laughed. Rufus died. He died") == "no: Rufus is gone for good"
}

test "\"they\" and \"them\" can mean a plural" {
  expect verdict_on("Mab and the dragon laughed. Rufus took two apples. Rufus ate them")
    == "the apples are gone for good"
  expect verdict_on("Rufus met two goats. They died") == "the goats are gone for good"
}

test "\"it\" means the beast or the place that was just named, and not an earlier thing" {
  expect verdict_on("Rufus took the key. Rufus met the dragon. Rufus slew it")
    == "Rufus is at the cave; the dragon is gone for good; Rufus has the key"
  expect verdict_on("Rufus took the key. Rufus went to the inn. Rufus burned it")
    == "Rufus is on the road; Rufus has the key; the inn is gone for good"
}

// These fill the story with others whom a pronoun might wrongly mean.
const distractions: List<Text> = [
  "Rufus took the key",
  "Mab dropped a spoon and a hat",
  "The dragon took two plums",
  "A monk and a witch sang",
  "Two owls went to a barn",
  "A frog died",
  "Mab smashed a harp",
]

// X is brought in by one of `first`, and then named again by one of `then`.
data Usage { first: Str, then: Str }

table usage(kind: Kind) -> Usage {
  :person => Usage {
    first: "Mab met X,Mab slew X,X laughed,X died",
    then: "Mab slew X,Mab ate X,Mab kissed X,Mab gave the cake to X,X died,X stole the cake",
  }
  :thing  => Usage {
    first: "Mab took X,Mab ate X,Mab took X to the cave,The dragon dropped X",
    then: "Mab ate X,Mab smashed X,Mab burned X,Mab hid X,Mab gave X to Rufus,X melted,X left",
  }
  :place  => Usage {
    first: "Mab went to X,Mab burned X",
    then: "Mab burned X,Rufus entered X,Rufus slept in X,X collapsed",
  }
}

test "a pronoun does just what naming its owner again would do" (seed: u32) {
  var rng = random.new(seed)
  past = rng.sample(distractions, rng.below(5)).map(sentence => "{sentence}. ").join("")
  (kind, new, again, subject, object) = each(
    (Kind.person, "a knight", "the knight", "he", "him"),
    (Kind.person, "a wolf", "the wolf", "it", "it"),
    (Kind.person, "two goats", "the goats", "they", "them"),
    (Kind.person, "a king and a nun", "the king and the nun", "they", "them"),
    (Kind.thing, "a pear", "the pear", "it", "it"),
    (Kind.thing, "two pears", "the pears", "they", "them"),
    (Kind.thing, "a pear and an egg", "the pear and the egg", "they", "them"),
    (Kind.place, "an inn", "the inn", "it", "it"),
  )

  for first in usage(kind).first.split(',') {
    start = "{past}{first.replace("X", new)}"
    for then in usage(kind).then.split(',') {
      // The grammar has only one receiver.
      if then.ends_with("to X") and again.contains(" and ") { continue }

      // A dragon can leave, and a pear can't.
      if then == "X left" and first == "The dragon dropped X" and subject == "it" {
        expect verdict_on("{start}. It left").contains("the dragon is on the road")
        continue
      }

      story = "{start}. {then.replace("X", if then.starts_with("X") { subject } else { object })}"
      expect (story, verdict_on(story))
        == (story, verdict_on("{start}. {then.replace("X", again)}"))
    }
  }
}

test "\"it\" still means the thing in hand where nothing nearer suits" {
  between = each("Mab went to the inn", "A monk laughed", "Bob laughed", "Two owls laughed")
  verb = each("ate", "smashed")
  expect verdict_on("Mab held the cake. {between}. Mab {verb} it").contains("the cake is gone")
}

test "\"it\" needn't mean what's just gone, if it does nothing" {
  expect verdict_on("Mab ate the cake. It {each("was dark", "rained")}")
    == "the cake is gone for good"
}

test "what follows \"no\" isn't there, and nothing is done to it" {
  story = each(
    "There was no king",
    "Rufus went to no castle",
    "Mab gave the cake to no dragon",
    "No fox took the key and ate it",
  )
  expect verdict_on(story) == ""
}

test "whatever is denied does no more than if it had been left out" {
  // Each sentence is followed by what's left of it without X.
  (sentence, rest, nouns) = each(
    ("There was X in the cave", "", "dragon king key sword"),
    ("X took the key and ate it", "", "fox king"),
    ("Rufus kissed X who ate the cake", "", "queen king"),
    ("Rufus took X", "", "key sword"),
    ("Rufus went to X", "", "cave inn dragon"),
    ("Rufus took the key to X", "", "cave inn"),
    ("Rufus gave the cake to X", "", "dragon king"),
    ("Rufus gave X the cake", "", "dragon king"),
    ("Rufus and Mab married X", "", "dragon king"),
    ("Rufus took the key from X", "Rufus took the key", "dragon king cave"),
    ("Mab ate the cake in X", "Mab ate the cake", "cave inn time"),
    ("In X Mab ate the cake", "Mab ate the cake", "cave inn"),
    ("Rufus left with X", "Rufus left", "cake sword queen king"),
    ("Rufus sang to X", "Rufus sang", "queen king"),
  )

  for noun in nouns.words() {
    story = sentence.replace("X", "no {noun}")
    expect (story, verdict_on(story)) == (story, if rest == "" { "" } else { verdict_on(rest) })
  }
}

test "nothing is given to nobody, and nobody is no spouse" {
  story = each("Rufus gave the cake to nobody", "Rufus and Mab married nobody")
  expect verdict_on(story) == ""
}

test "a death that's denied doesn't happen, wherever the grammar lets the denial stand" {
  words = each("Rufus died", "Rufus was quite dead", "Rufus was tired and dead").words().list()
  denial = each(vocabulary.negations.words().list())
  for at in 0..words.size {
    story = "{words[..at].join(" ")} {denial} {words[at..].join(" ")}"
    expect (story, verdict_on(story)) is (_, "" | "no: ungrammatical")
  }
}

test "a place can be in another place" {
  expect verdict_on(each("In the forest a cottage waited", "There was a castle on a hill")) == ""
  expect verdict_on("The cave collapsed in the forest")
    == "the cave is gone for good; the dragon is on the road"
}

test "what's gone can be buried, and spoken of" {
  expect verdict_on("Mab smashed the cake. Mab buried the cake") == "the cake is gone for good"
  expect verdict_on("Rufus died. Mab knew that Rufus was dead") == "Rufus is gone for good"
}

// Each sentence does away with someone or something, which is then named by a noun and a pronoun.
const losses: List<(Text, Text, Text)> = [
  ("Rufus took the key. A knight died", "the knight", "him"),
  ("Rufus took the key. The dragon died", "the dragon", "it"),
  ("Rufus took the key. Rufus smashed a boat", "the boat", "it"),
  ("Rufus took the key. Rufus smashed two boxes", "the boxes", "them"),
]

test "whatever is gone can be thought of, buried or spoken of, and that changes nothing" {
  (loss, noun, pronoun) = each(losses)
  sentence = each(
    "Mab mourned X",
    "Mab thought about X",
    "Mab wept for X",
    "Mab buried X",
    "Mab did bury X",
    "Mab was burying X",
    "Mab wanted to find X",
    "Mab never saw X",
    "Mab said that Rufus found X",
    "Mab dreamed that NOUN went to the cave and vanished",
  )

  story = "{loss}. {sentence.replace("NOUN", noun).replace("X", each(noun, pronoun))}"
  expect (story, verdict_on(story)) == (story, verdict_on(loss))
}

test "nothing happens in a thing that's been destroyed" {
  expect verdict_on("Rufus burned a boat. In the boat Rufus slept")
    == "no: the boat is gone for good"
}

test "a destroyed thing or place has no part to play, in any role" {
  noun = each("box", "inn")
  sentence = each(
    "The X glowed",
    "Mab touched the X",
    "Mab went to the X",
    "Mab went from the X to the cave",
    "Mab left the X",
    "Mab fled from the X",
    "Mab took the key to the X",
    "Mab took the key from the X",
    "Mab took a ring from the X",
    "Mab gave the cake to the X",
    "Mab put the cake in the X",
    "Mab slept on the X",
    "Mab sang with the X",
    "Mab sang with the key and the X",
    "In the X Mab ate the cake",
    "There was a monk in the X",
  )

  story = "Rufus burned the X. {sentence}".replace("X", noun)
  expect (story, verdict_on(story)) == (story, "no: the {noun} is gone for good")
}

test "a wombat that's chased isn't a place" {
  expect verdict_on("Rufus chased the wombat. The wombat took the key")
    == "the wombat has the key; the wombat is at the forest"
}

test "a newcomer doesn't stand in for what's gone, in the clause that brings it on" {
  (loss, sentence) = each(
    ("Rufus burned the forest", "The forest collapsed in a forest"),
    ("Rufus burned the forest", "Mab went from a forest to the forest"),
    ("The dragon died", "A dragon ate the dragon"),
    ("Mab ate the cake", "Mab smashed a cake with the cake"),
  )

  expect verdict_on("{loss}. {sentence}").starts_with("no: the")
}

const looks = """
  saw,watched,noticed,spotted,admired,did see,was watching,was noticing,looked at,stared at
  pointed at,looked up at,stared sadly at,did look at,was staring at,was pointing at,gazed at
  """.replace("\n", ",")

test "to look at a place does no more than to think of it" {
  set_time_limit(120s)
  look = each(looks.split(',').list())
  for place in ["the cave", "the moon", "a castle", "two towers"] {
    for sentence in [
      "Rufus VERB X",
      "Rufus and Mab VERB X",
      "Rufus VERB X with Mab",
      "In the castle Rufus VERB X",
      "Rufus VERB X at the inn",
      "Rufus took the key and VERB X and dropped the key",
      "Mab loved X. Rufus VERB it",
    ] {
      story = sentence.replace("X", place)
      expect (look, story, verdict_on(story.replace("VERB", look)))
        == (look, story, verdict_on(story.replace("VERB", "loved")))
    }

    expect (look, verdict_on("Rufus laughed. A monk {look} {place}"))
      == (look, "the monk is at the forest")
  }

  expect verdict_on("Rufus burned the inn. Mab {look} the inn") == "no: the inn is gone for good"
}

test "a look at someone or something, or in a place, is no look at a place" {
  (story, expected) = each(
    ("Rufus saw Mab", "Rufus is at the castle"),
    ("Rufus admired the cake", "Rufus is at the castle"),
    ("Rufus saw the cave and Mab", "Rufus is at the castle"),
    ("Rufus looked at Mab", ""),
    ("A monk looked at Mab", "the monk is at the castle"),
    ("Mab ate the cake. Rufus looked at the cake", "no: the cake is gone for good"),
    ("The key saw the cave", "no: the key is a thing, not a person"),
    ("Rufus looked in the cave", "Rufus is at the cave"),
    ("Rufus looked at Mab at the cave", "Rufus is at the cave"),
    ("Rufus looked for the cake at the cave", "Rufus is at the cave"),
    ("Rufus looked happy at the cave", "Rufus is at the cave"),
    ("Rufus waited at the cave", "Rufus is at the cave"),
    ("Rufus guarded the cave", "Rufus is at the cave"),
  )

  expect verdict_on(story) == expected
}

test "a collapse or a breakdown destroys each thing and place, and harms no person" {
  verb =
    each("collapsed", "broke", "broke down", "did break down", "was collapsing", "was breaking")
  for (sentence, expected) in [
    ("Mab VERB", ""),
    ("The dragon VERB. It VERB", ""),
    ("Rufus and Mab VERB", ""),
    ("Mab VERB in the cave", "Mab is at the cave"),
    ("Rufus laughed. Bob VERB", "Bob is at the forest"),
    ("The cake VERB", "the cake is gone for good"),
    ("A teapot VERB", "the teapot is gone for good"),
    ("Rufus and the key VERB", "the key is gone for good"),
    ("The key and Rufus VERB", "the key is gone for good"),
    ("The cave VERB with the dragon", "the cave is gone for good; the dragon is on the road"),
    ("Mab died. Mab VERB", "no: Mab is gone for good"),
  ] {
    story = sentence.replace("VERB", verb)
    expect (story, verdict_on(story)) == (story, expected)
  }
}

test "a deed is done to each of its objects" {
  (sentence, nouns, fact) = each(
    ("Rufus took X", "key cake gold ring", "Rufus has the NOUN"),
    ("Rufus carried X to the cave", "key cake gold ring", "Rufus has the NOUN"),
    ("Rufus gave X to the dragon", "key cake gold ring", "the dragon has the NOUN"),
    ("Rufus hid X in the inn", "key cake gold ring", "the NOUN is at the inn"),
    ("Rufus ate X", "key cake gold dragon", "the NOUN is gone for good"),
    ("Rufus burned X", "key cake cave inn", "the NOUN is gone for good"),
    ("Rufus slew X", "dragon monk wolf", "the NOUN is gone for good"),
    ("Rufus led X to the inn", "dragon monk wolf", "the NOUN is at the inn"),
  )

  for objects in groups(nouns.words().map(noun => "{noun}")) {
    story = sentence.replace("X", objects.map(noun => "the {noun}").join(" and "))
    facts = verdict_on(story).split_text("; ").map(each => "{each}")
    for noun in nouns.words() {
      expect (story, noun, facts.has(fact.replace("NOUN", noun)))
        == (story, noun, objects.has(noun))
    }
  }
}

test "all who do a deed together end up where it's done, and nobody else does" {
  (deed, place) = each(
    ("took a ring in the inn", "inn"),
    ("stole the harp", "barn"),
    ("smashed the harp", "barn"),
    ("kissed the monk", "barn"),
    ("gave the key to the monk", "barn"),
    ("carried the key to the inn", "inn"),
    ("went to the inn", "inn"),
  )

  people: List<Text> = ["Rufus", "Mab", "the dragon"]
  for party in groups(people) {
    companions = party[1..].map(person => " and {person}").join("")
    for sentence in [
      "{party[0]}{companions} {deed}",
      "{party[0]} {deed}{companions.replace(" and", " with")}",
    ] {
      story = "A monk hid a harp in a barn. {sentence}"
      facts = verdict_on(story)
      for person in people {
        is_there = facts.contains("{person} is at the {place}")
        expect (story, person, is_there) == (story, person, party.has(person))
      }
    }
  }
}

// Returns each choice of one or more of the items, forward and backward.
fn groups(items: [Text]) -> List<List<Text>> {
  var chosen: List<List<Text>> = [[]]
  for item in items { chosen += chosen.map(group => group + [item]) }
  chosen[1..].flat_map(group => [group, group.reversed()])
}

fn wished(story: Str) -> Text { wishes_in(story) }

test wished {
  "Rufus wanted the cake"                                   => "Rufus took the cake"
  "Mab ate the cake. Rufus wanted a cake"                   => "Rufus took the cake"
  "Mab held the cake. Rufus was wanting it"                 => "Rufus took the cake"
  "Rufus wanted to steal a hat from Mab"                    => "Rufus took the hat"
  "Rufus was hoping to marry Mab in the cave"               => "Rufus married Mab at the cave"
  "Rufus and Mab did decide to marry"                       => "Rufus married Mab"
  "Rufus and Mab wanted the key and the cake"               => "Rufus took the key"
  "Rufus planned to kill the dragon with the key"           => "Rufus slew the dragon with the key"
  "Rufus longed to go from the cave to the castle"          => "Rufus went to the castle"
  "Rufus promised to take the key to the cave"              => "Rufus went to the cave with the key"
  "Rufus wanted to take the cake to the dragon"             => "Rufus took the cake"
  "Mab wished to give Rufus the cake"                       => "Mab gave the cake to Rufus"
  "Mab wished to bring the cake to the cave"                => "Mab hid the cake at the cave"
  "Mab wanted to burn the cave in the forest"               => "Mab smashed the cave"
  "Rufus met Mab who wanted the key and he wanted the cake" => "Mab took the key; Rufus took the cake"
}

test "what's denied, hearsay or not quite wished for is no wish" {
  story = each(
    "Rufus never wanted the cake",
    "Rufus almost decided to marry Mab",
    "Rufus did not want to marry Mab",
    "Rufus decided not to marry Mab",
    "Rufus decided to never marry Mab",
    "Rufus wanted no cake",
    "Rufus wanted to give the cake to nobody",
    "Rufus and Mab wanted to marry no king",
    "No fox wanted the cake",
    "Mab said that Rufus wanted the cake",
    "Mab said that Rufus laughed and wanted to marry her",
    "Rufus would want the cake",
    "Rufus pretended to want the cake",
    "Rufus decided to refuse to marry Mab",
    "Rufus went to the castle to take the cake",
    "Rufus needed the cake",
    "Rufus wished for the cake",
    "Rufus chose to go to the cave",
    "Rufus decided to try to go to the cave",
    "Rufus wantoned the cake",
  )

  expect wishes_in(story) == ""
}

test "nor is a wish for what the story doesn't keep track of" {
  story = each(
    "Rufus wanted to sing in the cave",
    "Rufus wanted to tame the dragon",
    "Rufus wanted to go to Mab",
    "Rufus wanted to see the cave",
    "Rufus wanted to take the castle",
    "Rufus wanted to leave",
    "Rufus wanted to marry",
    "Rufus wanted a nap",
    "Everyone wanted the cake",
  )

  expect wishes_in(story) == ""
}

test "nor is one for what's already so, or what the sentence goes on to tell" {
  story = each(
    "Mab wanted the cake",
    "Mab wanted the cake and dropped it",
    "Mab wanted to go to the castle",
    "Rufus wanted to give the cake to Mab",
    "Rufus wanted to put the key in the forest",
    "Rufus wanted the key and took it and dropped it",
    "Mab wanted to drop the cake and dropped it",
  )

  expect wishes_in(story) == ""
  expect wishes_in("Rufus took the key and dropped it and wanted it and wept")
    == "Rufus took the key"
}
