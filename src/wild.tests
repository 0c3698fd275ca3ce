// A player who says almost anything, for the tests of other modules.
import random { Rng }
import ./prose { pick }
import ./stage { Stage }
import ./story { Word }

// These are a player's words, with plenty that kill, marry and confuse.
const player_words = """
  the the the a an his her it him she they and and but to to from with in of who that there then
  slowly not away was went ran took stole gave gave ate ate killed burned married died left dropped
  kissed wanted said could laughed fox queen king cake key sword cave castle well apples wombat Bob
  galumphed golden dead named himself nobody night day two everyone someone saw looked at collapsed rained
  O'Brien d'Arcy wanted decided to go take give kill marry tame shot baby toddler sister
  """

pub fn word(scene: Stage, edit rng: Rng) -> Word {
  if rng.chance(0.75) { return pick(player_words, edit rng) }
  member = scene.member(rng.below(scene.world.size()))
  member.name?.text else member.noun else panic("a member has a name or a noun")
}
