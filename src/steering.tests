import ./sample { cake, draft_of, forest, key, mab, rufus }
import ./world { Event }

const gift = Hope.event(Event { actor: rufus, deed: :give(key, to: mab) })

fn chosen(text: Str, seed: Int, goal: Hope = gift) -> Ending {
  var rng = random.new(seed)
  best_ending(draft_of(text), text.words().map(word => "{word}"), goal, none, edit rng)
}

test "it steers toward the next step of its plan" (seed: u32) {
  facts = chosen(each("", "The", "Rufus", "Rufus snatched the"), seed).sentence.outcome.stage.world
  expect facts.holder(key) == rufus or facts.are_together(rufus, mab)
}

test "it finds a use for the player's verb" (seed: u32) {
  expect chosen("Mab swam to the", seed).sentence.outcome.stage.world.spot(mab) == forest
}

test "it keeps what its plot needs out of harm's way" (seed: u32) {
  facts = chosen(each("Rufus ate the", "Rufus killed"), seed).sentence.outcome.stage.world
  expect not facts.is_gone(key) and not facts.is_gone(mab) and not facts.is_gone(rufus)
}

test "it doesn't skip ahead, even to make its hope come true" (seed: u32) {
  feast = Hope.event(Event { actor: rufus, deed: :destroy(cake, :eat) })
  expect chosen("Rufus ate the", seed, feast).sentence.outcome.skipped.is_empty()
}

test "it doesn't send someone to where they already are" (seed: u32) {
  expect chosen("Rufus ran to the", seed).sentence.outcome.stage.world.spot(rufus) != forest
}

test "it takes up the player's new word" (seed: u32) {
  expect chosen("The wombat", seed).sentence.outcome.stage.find("wombat") is not none
}

test "it knows how a fairy tale begins" { expect chosen("Once", 1).words[0] == "upon" }

test "it says why a sentence can't be finished" {
  expect chosen("Mab ate the cake and Rufus took the cake", 1) fails :impossible(
    "the cake is gone for good"
  )
}
