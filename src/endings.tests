import ./plain_search
import ./sample { draft_of, key, mab, rufus }
import ./usual_search

fn proposed(text: Str, seed: Int = 1) -> List<Words> {
  var rng = random.new(seed)
  gift = Event { actor: rufus, deed: :give(key, to: mab) }
  usual_search.propose(draft_of(text), text.words().last() else "", [], gift, edit rng)
}

fn joined(text: Str) -> List<Text> { proposed(text).map(words => words.join(" ")) }

test "each reading gets endings of its own" {
  endings = joined("Rufus gave her")
  expect endings.has("the key") and endings.has("key to Mab")
}

test "a name is used on the partner's turn, and a noun on the player's" {
  expect joined("Rufus gave the key to").has("Mab")
  expect joined("Rufus gave the key").has("to the queen")
}

test "a thing is taken from whoever has it" {
  expect joined("The dragon stole the cake from").has("Mab")
}

test "someone is described as what they are" { expect joined("Rufus the")[0].starts_with("fox") }

test "an article is never left beside a noun that doesn't suit it" (seed: u32) {
  expect proposed("Rufus found a", seed).all(words => not wordings.starts_with_vowel(words[0]))
  expect proposed("Rufus found an", seed).all(words => wordings.starts_with_vowel(words[0]))
}

test "every part of the grammar can be finished" (seed: u32) {
  text = each(
    "",
    "Once upon",
    "One",
    "There",
    "There was a fox named",
    "Two",
    "The wombat",
    "Rufus the",
    "The key",
    "Mab was",
    "Mab was very",
    "Mab was not",
    "Mab could",
    "Mab decided",
    "Mab said that",
    "Mab ran from",
    "Mab took the key and",
    "Mab kissed the frog who",
    "Mab sang of",
    "Mab sang with",
    "In",
    "Mab took the cup of",
    "Mab gave",
  )
  expect proposed(text, seed).any(words => {
    _ = draft_of(text).finish(words) catch _ { return false }
    true
  })
}

test "the partner spells a name as it was first written" {
  sentence = draft_of("Rufus and Mab and the dragon died. McCoy and d'Arcy sang. Then")
  endings = plain_search.propose(sentence, "Then")
  expect ["McCoy", "d'Arcy"].all(name => endings.any(words => words.has(name)))
}
