// Sets the scene: three places, two characters with names, a monster, and three things to want.
import random { Rng }
import ./lexicon { Name }
import ./prose { pick }
import ./stage { Member, Stage }
import ./vocabulary
import ./world { Id }

const places = "forest castle cave tower garden market harbor swamp mill library bridge tavern"
const his_names = "Rufus Otto Hugo Jasper Felix Bruno"
const his_nouns = "fox knight wizard king baker sailor"
const her_names = "Mab Ada Greta Ivy Nell Wanda"
const her_nouns = "queen witch pirate princess poet owl"
const foods = "cake pie pudding sausage turnip pancake"

pub fn set_scene(edit rng: Rng) -> Stage {
  var scene = Stage.new()
  spots = rng.sample(places.words().list(), 3).map(noun => scene.add(Member { noun }, :place))
  cast = [
    Member {
      noun: pick(his_nouns, edit rng),
      name: Name(pick(his_names, edit rng)),
      gender: :male,
    },
    Member {
      noun: pick(her_nouns, edit rng),
      name: Name(pick(her_names, edit rng)),
      gender: :female,
    },
    Member { noun: pick(vocabulary.monsters, edit rng) },
  ]

  var people = List<Id>()
  for index, member in cast { people.push(scene.add(member, :person, spots[index])) }

  for nouns in [foods, vocabulary.weapons, vocabulary.treasures] {
    member = Member { noun: pick(nouns, edit rng) }
    person = people[rng.below(people.size)]
    _ = if rng.chance(0.4) {
      scene.add_held(member, person)
    } else {
      scene.add(member, :thing, person)
    }
  }

  // This lets the first sentence say "he" or "she".
  for person in reverse people { scene.mention([person]) }
  scene.subjects = [people[0]]
  scene
}
