import ./sample { cake, draft_of, forest, key, mab, rufus, small_stage }
import ./vocabulary
import ./world { Id }
import ./stage { Member }

const gift = Hope.event(Event { actor: rufus, deed: :give(key, to: mab) })

fn chosen(text: Str, seed: Int, goal: Hope = gift) -> Ending {
  var rng = random.new(seed)
  best_ending(draft_of(text), text.words().map(word => "{word}"), goal, none, edit rng)
}

test "it steers toward the next step of its plan" (seed: u32) {
  facts = chosen(each("", "The", "Rufus", "Rufus snatched the"), seed).sentence.outcome.stage.world
  expect facts.holder(key) == rufus or facts.are_together(rufus, mab)
}

test "it finds a use for the player's verb" (seed: u32) {
  expect chosen("Mab swam to the", seed).sentence.outcome.stage.world.spot(mab) == forest
}

test "it keeps what its plot needs out of harm's way" (seed: u32) {
  facts = chosen(each("Rufus ate the", "Rufus killed"), seed).sentence.outcome.stage.world
  expect not facts.is_gone(key) and not facts.is_gone(mab) and not facts.is_gone(rufus)
}

test "it doesn't skip ahead, even to make its hope come true" (seed: u32) {
  feast = Hope.event(Event { actor: rufus, deed: :destroy(cake, :eat) })
  expect chosen("Rufus ate the", seed, feast).sentence.outcome.skipped.is_empty()
}

test "it doesn't send someone to where they already are" (seed: u32) {
  expect chosen("Rufus ran to the", seed).sentence.outcome.stage.world.spot(rufus) != forest
}

test "it takes up the player's new word" (seed: u32) {
  expect chosen("The wombat", seed).sentence.outcome.stage.find("wombat") is not none
}

test "it knows how a fairy tale begins" { expect chosen("Once", 1).words[0] == "upon" }

test "it says why a sentence can't be finished" {
  expect chosen("Mab ate the cake and Rufus took the cake", 1) fails :impossible(
    "the cake is gone for good"
  )
}

// Each of these was refused, always or by some hopes and whims.
test "it finds the endings that its usual search can miss" (seed: u32) {
  text = each(
    "Rufus took the key from a",
    "Rufus took the key from an",
    "In the cave a well",
    "Two goats died. Two",
    "Mab ate two apples. Rufus smashed golden",
    "Mab left. Mab dropped the cake. Rufus took the cake from",
    "Mab left. Mab dropped the cake. The cake was in",
  )
  expect chosen(text, seed) succeeds
}

test "a refusal blames the words that were said, and not an ending that it tried" (seed: u32) {
  expect chosen("Mab ate two apples. Mab offered the cake zorb", seed) fails :impossible(
    "the cake is a thing, not a person"
  )
}

test "a name isn't turned into an adjective to rescue a sentence" (seed: u32) {
  expect chosen("Rufus stole the cake from Bob", seed) fails :impossible("Mab has the cake")
}

test "whether a word is accepted doesn't depend on a whim to say \"and\"" {
  sentence = draft_of("Rufus married Mab. The dragon met Rufus. They married a night")
  accepted = List.filled_by(40, seed => {
    var rng = random.new(seed)
    _ = best_ending(sentence, ["They", "married", "a", "night"], gift, none, edit rng) catch _ {
      return false
    }

    true
  })

  expect accepted.all(answer => answer == accepted[0])
}

const pasts: List<Text> = [
  "",
  "Rufus married Mab. The dragon took the key. ",
  "Mab ate the cake. The dragon ate Rufus. ",
  "Rufus burned the forest. Mab left. Mab dropped the cake. ",
  "Two goats ate three apples. The goats died. Rufus and Mab and the dragon died. ",
]

// WHO, WHAT and WHERE stand for a person, a thing and a place.
const shapes: List<Text> = [
  "WHO went from WHERE to WHERE",
  "WHO followed WHO",
  "WHO left WHAT in WHERE",
  "WHO stole WHAT from WHO",
  "WHO took WHAT from WHERE",
  "WHO found WHAT in WHERE",
  "In WHERE WHO found WHAT",
  "WHO carried WHAT to WHERE",
  "WHO gave WHAT to WHO",
  "WHO gave WHO WHAT",
  "WHO and WHO ate WHAT",
  "WHO killed WHO with WHAT",
  "WHO married WHO in WHERE",
  "WHO mourned WHO who laughed",
  "WHO wanted to eat WHAT",
  "WHO said that WHO died",
  "WHO took WHAT and gave it to WHO",
  "In WHERE WHAT melted",
  "WHAT was in WHERE",
  "There was WHO in WHERE",
  "There was WHAT in WHERE",
  "There was WHERE in WHERE",
  "In WHERE WHERE trembled",
  "WHERE collapsed in WHERE",
]

table fillers(slot: Str) -> Str {
  "WHO"   => "Rufus,Mab,the fox,a queen,the dragon,Bob,a monk,an elf,two owls,the goats,she"
  "WHAT"  => "the key,a key,the cake,a cake,an egg,three spoons,the golden wombat,it"
  "WHERE" => "the forest,a forest,the castle,a castle,the cave,an inn,the hills"
  else    => slot
}

test "no word of a possible sentence is refused, whoever says it" (seed: u32) {
  set_time_limit(120s)
  var rng = random.new(seed), possible_count = 0
  for past in pasts {
    start = draft_of(past)
    for shape in rng.sample(shapes, 5) {
      var words = List<Text>()
      for slot in shape.words() {
        phrase = rng.choice(fillers(slot).split(',').list()) else panic("no fillers")
        for word in phrase.words() { words.push(word) }
      }

      if not start.can_finish_with(words) { continue }
      possible_count += 1
      var sentence = copy start
      for word in words {
        sentence = sentence.with_word(word)
        _ = plain_ending(sentence, word) catch refusal {
          panic("\"{word}\" is refused in \"{past}{words.join(" ")}\": {refusal}")
        }
      }
    }
  }

  expect possible_count > 0
}

table unused(slot: Str) -> Str {
  "WHO"   => "a monk,an elf,a nun,two owls,a wolf"
  "WHAT"  => "an egg,a ring,three spoons"
  "WHERE" => "an inn,a cottage,the woods,a tree"
  else    => ""
}

// The story has said nothing of a newcomer, so there's nothing for such a sentence to contradict.
test "a sentence that names only newcomers is always possible" (seed: u32) {
  var rng = random.new(seed)
  start = draft_of(each(pasts))
  for shape in shapes {
    var said = List<Text>()
    for slot in shape.words() {
      fresh = unused(slot).split(',').filter(phrase => phrase != "" and not said.has(phrase))
      said.push(rng.choice(fresh) else slot)
    }

    _ = start.finish(said.join(" ").words().map(word => "{word}")) catch refusal {
      panic("\"{said.join(" ")}\" is refused: {refusal}")
    }
  }
}

test "it doesn't use an adverb to leave the player a verb that few words would fit" (seed: u32) {
  set_time_limit(120s)
  for text in [
    "Mab ate the cake. It",
    "The dragon died. Then it",
    "Mab held the cake. It",
    "The key",
    "Rufus and the cave",
    "Mab took the key to",
    "Mab wanted to",
  ] {
    said = text.cut_last('.').1 else text
    var rng = random.new(seed)
    ending = best_ending(draft_of(text), said.words().map(word => "{word}"), gift, none, edit rng)
    expect (text, ending.words[0].ends_with("ly")) == (text, false)
  }
}

test "it puts no full stop straight after an unknown verb" (seed: u32) {
  set_time_limit(120s)
  var rng = random.new(seed)
  past = rng.choice(pasts) else panic("no pasts")
  for start in [
    "A monk stabbed",
    "A monk froze",
    "A monk was juggling",
    "A monk wanted to tame",
    "A teapot wobbled",
    "Everyone shot",
    "A monk took a hat and stabbed",
    "A monk met a nun who galumphed",
    "A monk said that a nun galumphed",
  ] {
    expect draft_of("{past}{start}").can_finish_with([])
    expect (start, chosen("{past}{start}", seed).words.is_empty()) == (start, false)
  }
}

test "it may still stop after such a word, where that isn't a verb" {
  text = each("Rufus took a shot", "Rufus was exhausted", "Rufus kissed Fred")
  expect List.filled_by(20, seed => chosen(text, seed).words).has([])
}

fn spouse_after(text: Str, person: Id, seed: Int) -> Text? {
  scene = chosen(text, seed).sentence.outcome.stage
  scene.label(try scene.world.spouse(person))
}

test "it lets a wedding stand that the player's words have told" (seed: u32) {
  noun = each("innkeeper", "toddler", "sister")
  expect spouse_after("Rufus married the {noun}", rufus, seed) == "the {noun}"
  wishes = chosen("Rufus wanted to marry the {noun}", seed).sentence.outcome.wishes
  expect wishes is [wish] and wish.event.deed == :marry(small_stage().world.size())
}

test "it finds another spouse where a full stop would marry a child" (seed: u32) {
  expect spouse_after("Rufus and the baby married", rufus, seed) is some(spouse)
    and spouse != "the baby"
}

test "it doesn't get out of a wedding by taking the player's verb for an adjective" (seed: u32) {
  words = chosen(each("The innkeeper married", "Bob kissed Mab and married"), seed).words
  expect words.is_empty() or words[0] == "and" or (words is [word] and word.ends_with("ly"))
}

test "it still finishes a child's wedding if there's no other way" (seed: u32) {
  expect chosen("The baby married the", seed) succeeds
}

test "it finds an eligible spouse when its nouns for newcomers are used up" {
  set_time_limit(120s)
  var scene = small_stage()
  nouns = each(vocabulary.folk, "{vocabulary.folk} {vocabulary.men} {vocabulary.women}")
  for noun in "{nouns} monk {vocabulary.beasts}".words().filter(noun => scene.find(noun) is none) {
    id = scene.add(Member { noun }, :person, forest)
    if noun is "baby" | "child" | "children" | "boy" | "girl" | "bat" { continue }
    spouse = scene.add(Member { noun: "wombat" }, :person, forest)
    scene.world.apply(Event { actor: id, deed: :marry(spouse) })
  }

  var sentence = Draft.new(scene)
  said: List<Text> = ["Rufus", "married", "the"]
  for word in said { sentence = sentence.with_word(word) }
  for seed in 0..30 {
    var rng = random.new(seed)
    after = best_ending(sentence, said, :new_character, none, edit rng).sentence.outcome.stage
    expect after.world.spouse(rufus) is some(id) and weddings.is_eligible(after.member(id))
  }
}

test "a newcomer's own noun isn't the only eligible spouse that it thinks of" {
  set_time_limit(120s)
  text = "Rufus and Mab and the dragon died. There was a baby. A frog married the"
  for seed in 0..200 {
    expect (seed, chosen(text, seed).words.has("baby")) == (seed, false)
  }
}
