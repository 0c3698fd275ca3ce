import ./draft { Refusal }
import ./hope { Hope }
import ./lexicon
import ./sample { key, mab, rufus, small_stage }
import ./wild
import ./world { Event }

const gift = Hope.event(Event { actor: rufus, deed: :give(key, to: mab) })

fn after_hearing(text: Str, seed: Int = 1) -> Partner {
  var listener = Partner {
    sentence: Draft.new(small_stage()),
    aim: Aim { hope: gift },
    agenda: Agenda.new(gift),
    rng: random.new(seed),
  }

  for word in text.words() { _ = listener.hear(word) }
  listener
}

test "a finished sentence is reported, with what it skipped" {
  var listener = after_hearing("rufus gave Mab the key"), thoughts = List<Thought>()
  expect listener.end_sentence(edit thoughts) == Report {
    skipped: ["Rufus took the key", "Rufus went to the castle"],
    changes: ["Rufus is at the castle", "Mab has the key"],
    fulfilled_hope: "Rufus gave the key to Mab",
  }

  expect thoughts is [:fulfilled, :hoped(_, :fresh)]
}

test "a surprise forces a new plan" {
  var listener = after_hearing("The dragon stole the key and flew to the cave")
  var thoughts = List<Thought>()
  _ = listener.end_sentence(edit thoughts)
  _ = listener.reply(edit thoughts)
  expect listener.aim.hope == gift
  expect thoughts[0]
    == :planned(["Rufus went to the cave", "Rufus took the key", "Rufus went to the castle"])
}

test "a hope is given up as soon as the words so far rule it out" (seed: u32) {
  var listener = after_hearing("Rufus swallowed the key and then the", seed)
  var thoughts = List<Thought>()
  _ = listener.reply(edit thoughts)
  expect thoughts[0] == :foresaw_loss("the key is gone for good")
  expect listener.aim.hope is :event(wanted) and not wanted.participants().has(key)
}

test "it goes on when a time of day has become a character" (seed: u32) {
  var listener = after_hearing("The night killed Rufus and Mab and the dragon", seed)
  var thoughts = List<Thought>()
  _ = listener.end_sentence(edit thoughts)
  expect listener.reply(edit thoughts) succeeds
}

test "it goes on when it can't spell the only name that's left" (seed: u32) {
  // The capital of a dotless i is "I", which isn't in the grammar.
  var listener = after_hearing("Rufus and Mab and the dragon died and ı laughed", seed)
  var thoughts = List<Thought>()
  _ = listener.end_sentence(edit thoughts)
  expect listener.reply(edit thoughts) succeeds
}

test "it goes on when everyone is dead" (seed: u32) {
  var listener = after_hearing("Rufus and Mab and the dragon died", seed)
  var thoughts = List<Thought>()
  _ = listener.end_sentence(edit thoughts)
  expect listener.aim.hope == :new_character
  expect listener.reply(edit thoughts) succeeds
}

fn Partner.refusal_of(self, word: Word) -> Refusal? {
  var listener = copy self, thoughts = List<Thought>()
  _ = listener.hear(word) catch refusal { return refusal }
  _ = listener.reply(edit thoughts) catch refusal { return refusal }
  none
}

test "partners with different hopes refuse the same words, for the same reasons" (seed: u32) {
  set_time_limit(120s)
  var rng = random.new(seed), thoughts = List<Thought>()
  var listeners = List<Partner>()
  for _ in 0..3 {
    listeners.push(Partner.new(small_stage(), random.new(rng.next()), edit thoughts))
  }

  // They start in the corners where one of them might know of an ending that the others don't.
  start =
    rng.choice(["", "Rufus took the key from", "In the cave the", "Mab gave the cake"]) else ""
  for word in start.words() {
    for edit listener in listeners { _ = listener.hear(word) }
  }

  for _ in 0..40 {
    word = wild.word(listeners[0].sentence.stage(), edit rng)
    refusal = listeners[0].refusal_of(word)
    expect listeners[1..].all(other => other.refusal_of(word) == refusal)
    if refusal is not none { continue }
    for edit listener in listeners { _ = listener.hear(word) }
    if listeners[0].sentence.can_finish_with([]) and rng.chance(0.5) {
      for edit listener in listeners { _ = listener.end_sentence(edit thoughts) }
    }
  }
}

test "it only means to describe or tell the weather, after an \"it\" for what's gone" (seed: u32) {
  set_time_limit(120s)
  for loss in ["Rufus slew the dragon", "Mab ate the cake", "The cave collapsed"] {
    for start in [
      "It", "Then it", "It quietly", "It was", "It could", "It began",
      "It was quick to", "It rained and",
    ] {
      var listener = after_hearing(loss, seed), thoughts = List<Thought>()
      _ = listener.end_sentence(edit thoughts)
      for word in start.words() { _ = listener.hear(word) }
      _ = listener.reply(edit thoughts)
      some(:meant(ending)) =
        thoughts.first_where(thought => thought is :meant(_)) else panic("no ending")

      // Any verb is about "it", until someone else is named.
      for word in ending {
        if word is "the" | "a" | "Rufus" | "Mab" { break }
        is_allowed = word is "was" | "be" | "rained" | "rain" | "snowed" | "snow"
        expect (start, ending, is_allowed or lexicon.look_up(word).verbs.is_empty())
          == (start, ending, true)
      }
    }
  }
}

fn Partner.hear_to_end(edit self, text: Str) -> List<Thought> {
  var thoughts = List<Thought>()
  for word in text.words() { _ = @hear(word) }
  _ = @end_sentence(edit thoughts)
  thoughts
}

test "a wish that seems doomed is only lost at the full stop, and so is what it displaced" (
  seed: u32,
) {
  var listener = after_hearing("The dragon wanted the key", seed), thoughts = List<Thought>()
  _ = listener.hear_to_end("")
  wish = listener.aim
  for word in "Rufus ate the key".words() { _ = listener.hear(word) }
  _ = listener.choose_ending(edit thoughts)
  expect thoughts is [:foresaw_loss("the key is gone for good"), :hoped(_, :fresh)]
  expect listener.offers.all[0].fate == :open

  // If the key is eaten after all, it keeps the plot that it has just thought of.
  var doomed = copy listener
  expect doomed.hear_to_end("") == [] and doomed.offers.all[0].fate == :lost(:gone(key))

  expect listener.hear_to_end("ring") is [:set_aside, :hoped(_, :offered(_))]
  expect listener.aim == wish
  expect listener.agenda.plots[0].hope == gift
}
