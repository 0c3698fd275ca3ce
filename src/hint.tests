// These tests go by what's typed and printed. Seed 11's opening is told in cases.tests.
import ./game { Game }
import ./sample
import ./stage { Stage }
import ./telling { game_after, type_line }
import ./vocabulary
import ./wild

// Reads the hint back from its lines.
fn Game.ask(edit self) -> Hint {
  lines = type_line(edit self, "/hint")
  expect lines[0].starts_with("You could say ")
  expect lines[1..] is [] | ["Or end the sentence with a full stop."]
  parts = lines[0].split('"').list()
  var words = List<Word>()
  for at in 1..parts.size by 2 { words.push(parts[at]) }
  Hint { words, can_stop: lines.size == 2 }
}

fn Game.accepts(self, line: Str) -> Bool {
  var later = copy self
  _ = type_line(edit later, line)
  later.tale.text() != @tale.text()
}

fn has_three_words(given: Hint) -> Bool {
  given.words.size == 3 and Set.of(given.words.map(word => unicode.lower(word))).size == 3
}

fn is_verb_in(word: Str, tense: lexicon.Tense) -> Bool {
  lexicon.look_up(word).verbs.any(verb => verb.tense == tense)
}

test "the first hint has three words that can begin the story" {
  var session = Game.new(11)
  given = session.ask()
  expect has_three_words(given) and not given.can_stop
  expect given.words.all(word => Game.new(11).accepts(word))
  shouted = type_line(edit session, "/HINT")
  expect type_line(edit session, "/hint") == shouted
}

test "after a subject it has three verbs, and a refused line doesn't change them" {
  var session = game_after(11, "Then")
  expect session.tale.text() == "Then Rufus ..."
  given = session.ask()
  expect has_three_words(given) and not given.can_stop
  expect given.words.all(word => is_verb_in(word, :past))
  expect type_line(edit session, ".")
    == [`The sentence isn't whole yet. Try a verb in the past tense, such as "went" or "stole".`]
  expect session.ask() == given
}

test "a full stop is offered while the sentence is whole" {
  var session = game_after(11, "Rufus")
  expect session.tale.text() == "Rufus went ..."
  expect has_three_words(session.ask()) and session.ask().can_stop

  _ = type_line(edit session, ".")
  given = session.ask()
  expect has_three_words(given) and not given.can_stop
  expect given.words.all(word => session.accepts(word))
}

test "after \"the\", those in the story come first" {
  var session = game_after(11, "Then feared")
  expect session.tale.text() == "Then Rufus feared the ..."
  given = session.ask()
  expect has_three_words(given)
  known = "wizard witch goblin sausage axe ring cave castle garden".words().list()
  expect given.words.all(word => known.has(word))
}

// Returns the hint for a story on the small stage, whoever would have said each word.
fn hint_after(text: Str) -> Hint {
  var tale = Story.new()
  for index, words in text.split('.').list() {
    if index > 0 { tale.punctuate(:period) }
    for word in words.words() { tale.add(word) }
  }

  for_player(tale, sample.draft_of(text))
}

fn sorted_hint(text: Str) -> Text { hint_after(text).words.sorted().join(" ") }

test "of those in the story, it offers the ones who suit the sentence" {
  expect sorted_hint("The") == "dragon fox queen"
  expect sorted_hint("A monk slept in the") == "castle cave forest"
  expect sorted_hint("Rufus found a wombat and Mab hid the") == "cake key wombat"
  expect hint_after("Rufus stole the cake from the").words[..2] == ["queen", "castle"]
  expect not hint_after("Rufus feared the").words.has("fox")
  expect hint_after("Rufus went to the").words[0] != "forest"
}

test "the gone come after the living and before new ones, but only where they'd be accepted" {
  past = "Mab ate the cake. Mab smashed the key. Mab burned the forest and the cave. Rufus died"
  words = hint_after("{past}. The castle collapsed. A monk mourned the").words
  expect words[..2].sorted() == ["dragon", "queen"] and words[2] == "fox"
  expect not hint_after("{past}. The").words.has("fox")
}

test "a name is spelled as it was first written" {
  past = "Rufus and Mab and the dragon died. McCoy laughed"
  expect hint_after("{past}. ").words.has("McCoy")
  expect hint_after("{past}. A monk greeted").words.has("McCoy")
}

test "a name isn't offered after \"the\", even if this sentence brought it in" {
  expect not hint_after("Mab died. D'Arcy laughed and a monk greeted the").words.has("D'Arcy")
}

test "new nouns make up the three, if too few of the story's would be accepted" {
  past = "Mab ate the cake. Mab smashed the key. Rufus died. Mab burned the forest and the cave"
  words = hint_after("{past}. The castle collapsed. A monk kissed the").words
  expect words.size == 3 and words[..2].sorted() == ["dragon", "queen"]
  expect sample.small_stage().find(words[2]) is none
}

test "it has three verbs wherever one is needed, even if few would do" {
  set_time_limit(120s)
  (text, tense) = each(
    ("Then the key", lexicon.Tense.past),
    ("Everyone", :past),
    ("Mab ate the cake. Then it", :past),
    ("Rufus kissed the frog who", :past),
    ("Rufus wanted to", :stem),
    ("The cave could", :stem),
    ("Mab ate the cake. It began to", :stem),
  )

  // Each earlier word gives the hint other luck.
  for count in 0..10 {
    given = hint_after("Mab laughed{" again".repeat(count)}. {text}")
    expect (given, has_three_words(given) and given.words.all(word => is_verb_in(word, tense)))
      == (given, true)
  }
}

test "it doesn't pad the sentence while it has anything better" {
  set_time_limit(120s)
  text = each(
    "Rufus found a",
    "Rufus drank a",
    "Rufus stole the cake from a",
    "Rufus went",
    "Rufus laughed",
    "Rufus decided",
    "Once upon a",
    "Then",
  )
  for count in 0..10 {
    given = hint_after("Mab laughed{" again".repeat(count)}. {text}")
    expect has_three_words(given)
    for word in given.words {
      senses = sample.small_stage().look_up(word)
      is_padding = senses.can_be(:adverb) or (senses.can_be(:adjective) and senses.noun is none)
      is_jarring = text.ends_with(" a") and "aeiou".has(word[0])
      expect (text, word, is_padding or is_jarring) == (text, word, false)
    }
  }
}

// Takes the best bet each time, and returns the most words that this put in one sentence.
fn Game.follow_hints(edit self, times: Int) -> Int {
  start = @tale.words.size
  for _ in 0..times {
    given = @ask()
    before = @tale.text()
    _ = type_line(edit self, if given.can_stop { "." } else { given.words[0] })
    expect @tale.text() != before
  }

  var longest = 0, length = 0
  for at in start..@tale.words.size {
    length = if @tale.is_sentence_start(at) { 1 } else { length + 1 }
    longest = max(longest, length)
  }

  longest
}

test "following the hints is never refused, and keeps each sentence to 20 words" {
  set_time_limit(120s)
  var session = Game.new(each(0..100))
  expect session.follow_hints(100) <= 20
}

test "it offers no child, relative or unknown noun for a spouse" {
  set_time_limit(120s)
  noun = each("baby", "sister", "innkeeper")
  past = "The dragon died. Rufus met the {noun} named Alice"
  for text in [
    "Rufus married",
    "Rufus married the",
    "Rufus married a",
    "Rufus wanted to marry",
    "Rufus refused to marry the",
    "Rufus married with the",
    "Bob married the",
  ] {
    given = hint_after("{past}. {text}")
    expect (text, given, has_three_words(given)) == (text, given, true)
    expect (text, given.words.has(noun) or given.words.has("Alice")) == (text, false)
  }
}

test "nor does it offer such a one a spouse" {
  set_time_limit(120s)
  given = hint_after(each("The baby married", "The sister wanted to marry", "Bob married"))
  expect has_three_words(given) and given.can_stop
  expect given.words.all(word => word is "and" | "but" | "with" | "in")
}

test "a wedding that the words have settled is finished plainly" {
  expect sorted_hint("The innkeeper married the") == "dragon fox queen"
}

fn Game.say_anything(edit self, edit rng: Rng) {
  _ = type_line(
    edit self,
    "{wild.word(@stage(), edit rng)}{if rng.chance(0.15) { "." } else { "" }}",
  )
}

fn nouns_of(scene: Stage) -> List<Text> {
  List.filled_by(scene.world.size(), id => id).filter_map(id => scene.member(id).noun)
}

test "the rules for hints hold against a wild player" (seed: u32) {
  set_time_limit(120s)
  var session = Game.new(seed), rng = random.new(seed)
  for _ in 0..60 {
    before = copy session
    session.say_anything(edit rng)
    story = session.tale.text()
    if story == before.tale.text() { continue }

    given = session.ask()
    expect (story, given, has_three_words(given)) == (story, given, true)
    expect (story, given.words.filter(word => not session.accepts(word))) == (story, [])
    expect (story, given.can_stop) == (story, session.accepts("."))

    // What a refusal asks for is what the hint has.
    var refused = copy session
    advice = type_line(edit refused, "whom")[0]
    if advice.contains("Try a verb") {
      tense: lexicon.Tense = if advice.contains("past tense") { :past } else { :stem }
      expect (story, given.words.filter(word => not is_verb_in(word, tense))) == (story, [])
    }

    // After "the", a new noun means that each of the story's has been offered or would be refused.
    // Only a wedding can rule out any other.
    sentence = session.tale.sentence_up_to(session.tale.words.size).lower_ascii()
    known = nouns_of(session.stage())
    new_at = given.words.find_where(word => not known.has(word) and not sentence.contains(word))
    is_after_the = " {sentence}".ends_with(" the") and not sentence.contains("marr")
    missed = known.filter(noun => {
      is_after_the
        and new_at is some(at)
        and not given.words[..at].has(noun)
        and not vocabulary.somebodies.words().has(noun)
        and session.accepts(noun)
    })

    expect (story, given, missed) == (story, given, [])
  }
}

test "following the hints keeps each sentence to 20 words, after a wild past" (seed: u32) {
  set_time_limit(120s)
  var session = Game.new(seed), rng = random.new(seed)
  for _ in 0..rng.below(200) { session.say_anything(edit rng) }

  // This counts what the hints add to the sentence that the wild player left, too.
  longest = session.follow_hints(30)
  expect (session.tale.text(), longest <= 20) == (session.tale.text(), true)
}
