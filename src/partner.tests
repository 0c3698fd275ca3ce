import ./sample { key, mab, rufus, small_stage }
import ./world { Event }

const gift = Hope.event(Event { actor: rufus, deed: :give(key, to: mab) })

fn after_hearing(text: Str, seed: Int = 1) -> Partner {
  var listener = Partner { sentence: Draft.new(small_stage()), goal: gift, rng: random.new(seed) }
  for word in text.words() { _ = listener.hear(word) }
  listener
}

test "a finished sentence is reported, with what it skipped" {
  var listener = after_hearing("rufus gave Mab the key"), thoughts = List<Thought>()
  expect listener.end_sentence(edit thoughts) == Report {
    skipped: ["Rufus took the key", "Rufus went to the castle"],
    changes: ["Rufus is at the castle", "Mab has the key"],
    fulfilled_hope: "Rufus gave the key to Mab",
  }

  expect thoughts is [:fulfilled, :hoped(_)]
}

test "a surprise forces a new plan" {
  var listener = after_hearing("The dragon stole the key and flew to the cave")
  var thoughts = List<Thought>()
  _ = listener.end_sentence(edit thoughts)
  _ = listener.reply(edit thoughts)
  expect listener.goal == gift
  expect thoughts[0]
    == :planned(["Rufus went to the cave", "Rufus took the key", "Rufus went to the castle"])
}

test "a hope is given up as soon as the words so far rule it out" (seed: u32) {
  var listener = after_hearing("Rufus swallowed the key and then the", seed)
  var thoughts = List<Thought>()
  _ = listener.reply(edit thoughts)
  expect thoughts[0] == :foresaw_loss("the key is gone for good")
  expect listener.goal is :event(wanted) and not wanted.participants().has(key)
}

test "it goes on when a time of day has become a character" (seed: u32) {
  var listener = after_hearing("The night killed Rufus and Mab and the dragon", seed)
  var thoughts = List<Thought>()
  _ = listener.end_sentence(edit thoughts)
  expect listener.reply(edit thoughts) succeeds
}

test "it goes on when it can't spell the only name that's left" (seed: u32) {
  // The capital of a dotless i is "I", which isn't in the grammar.
  var listener = after_hearing("Rufus and Mab and the dragon died and ı laughed", seed)
  var thoughts = List<Thought>()
  _ = listener.end_sentence(edit thoughts)
  expect listener.reply(edit thoughts) succeeds
}

test "it goes on when everyone is dead" (seed: u32) {
  var listener = after_hearing("Rufus and Mab and the dragon died", seed)
  var thoughts = List<Thought>()
  _ = listener.end_sentence(edit thoughts)
  expect listener.goal == :newcomer
  expect listener.reply(edit thoughts) succeeds
}
