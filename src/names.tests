// The names that the partner gives, and those that the player types.
import random
import ./afterword
import ./game { Game }
import ./sample { draft_of, verdict_on, wishes_in }
import ./telling { Telling, game_after }

// Returns the word after each "named".
fn names_given(session: Game) -> List<Text> {
  words = session.tale.words
  var names = List<Text>()
  for at in 1..words.size {
    if words[at - 1] == "named" { names.push(words[at]) }
  }

  names
}

test "the ogre isn't named after my Boris, who outlives him" {
  session = game_after(8, "Boris laughed. the named died.")
  [name] = names_given(session) else panic("not one name")
  expect session.tale.text().contains("Suddenly the ogre named {name} died.")
  expect name is not ("Boris" | "Hugo" | "Greta")
  facts = session.stage().facts()
  expect facts.has("{name} is gone for good") and facts.has("Boris is at the library")
  expect afterword.lines(session).last() == "  Sentence 1, Boris: still open."
}

test "a baby isn't named after a pirate, and so married off" {
  session =
    game_after(469, "Then met baby. laughed. the named laughed. laughed. the named wanted marry")
  [pirate, baby] = names_given(session) else panic("not two names")
  expect session.tale.text().contains("the pirate named {pirate} laughed.")
  expect session.tale.text().contains("the baby named {baby} wanted to marry")
  expect pirate != baby
  expect not afterword.lines(session).any(line => line.contains("married"))
}

// Returns the name that the partner gives after `start`, and then finishes the sentence.
fn name_one(edit game: Telling, start: Str, rest: Str) -> Text {
  game.hear(start)
  name = game.listener.reply(edit game.thoughts).word
  _ = game.tell(rest)
  name
}

test "thirty characters get thirty names, though some of them die" {
  set_time_limit(120s)
  var game = Telling.new(), names = Set.of<Text>(["Rufus", "Ivy"])
  for count in 0..30 {
    name = name_one(edit game, "A monk named", if count % 3 == 0 { "died" } else { "laughed" })
    expect (name, names.add(name)) == (name, true)
  }

  expect game.listener.sentence.stage().world.all(:person).size == 3 + 20
}

test "a made-up name is never made twice, and can't be taken for another kind of word" {
  names = List.filled_by(3000, number => made_up_name(number))
  expect Set.of(names).size == names.size
  for name in names {
    word = lexicon.look_up(name)
    expect (name, word.is_listed() or word.can_be(:adverb), word.verbs) == (name, false, [])
  }
}

// NAME is put to use in each, whether or not the story keeps track of its owner.
const uses: List<Text> = [
  "NAME laughed",
  "NAME died",
  "A monk met a nun named NAME",
  "A monk smashed a harp called NAME",
  "A monk went to NAME",
  "A monk took a NAME",
  "A monk took NAME's hat",
  "A monk loved a song named NAME",
  "A monk met no king named NAME",
  "A monk was NAME",
  "A monk said that NAME laughed",
]

// In these, it's used in the very clause that asks for another name.
const askings: List<Text> = [
  "NAME greeted an owl named",
  "NAME and an owl named",
  "An elf named NAME met an owl called",
  "In NAME an owl named",
  "NAME's owl named",
]

// Each round finds out which name the partner has ready, and uses it before the partner can.
test "a name that the partner gives is new to the story, however its words were used" (seed: u32) {
  set_time_limit(120s)
  var game = Telling.new(seed), rng = random.new(seed)
  var written = game.listener.sentence.stage().facts().join(" ")
  for _ in 0..12 {
    ready = game.meant_after("An owl named").cut(' ').0
    use = rng.choice(uses) else panic("no uses")
    shape = match rng.below(3) {
      0 => rng.choice(askings) else panic("no askings")
      1 => "{use} and an owl named"
      else => "{use}. An owl named"
    }

    start = shape.replace("NAME", ready)
    (past, last) = start.cut('.')
    if last is not none { _ = game.tell(past) }
    game.hear(last else past)
    written.add(" {start.replace(".", "").replace("'s", "")}")
    name = game.listener.reply(edit game.thoughts).word
    expect (start, name, written.words().has(name)) == (start, name, false)
    written.add(" {name}")
    if not game.listener.said.is_empty() { _ = game.tell("laughed") }
  }
}

test "Emily and her like can begin a sentence, as Alice can" {
  name = each("Alice Emily Sally Molly Billy Lily Kelly Polly Holly".words().list())
  var session = game_after(0, name)
  while session.stage().world.size() == Game.new(0).stage().world.size()
      and session.tale.words.size < 20 {
    _ = session.play(session.improviser.expected?.first() else "Then", none)
  }

  expect session.tale.words[1] != "Greta"
  expect session.stage().facts().any(fact => fact.starts_with("{name} is at "))
  expect afterword.lines(session).any(line => line.starts_with("  Sentence 1, {name}: "))
}

test "Grimly and Truly are nobody" {
  word = each("Grimly", "Truly")
  session = game_after(0, "{word} laughed.")
  expect session.tale.text().starts_with("{word} Greta laughed.")
  expect session.stage().find(word.lower_ascii()) is none
}

// Returns what the story changes and wishes, and how far-fetched it is, with X for the word.
fn sense_of(story: Str, word: Str) -> Text {
  text = story.replace("X", word)
  sentence = draft_of(text).close() catch refusal { return "no: {refusal}" }
  "{verdict_on(text)}, {wishes_in(text)}, {sentence.strain}".replace(word, "X")
}

const places_for_a_word: List<Text> = [
  "X laughed",
  "X Rufus laughed",
  "Then X took the key",
  "X and Rufus went to the cave",
  "Rufus and X went to the cave",
  "Rufus laughed and X took the key",
  "Rufus X took the key",
  "Rufus kissed X",
  "Rufus laughed X",
  "Mab gave the cake to X",
  "Rufus wanted to marry X",
  "X laughed. Rufus slew X",
]

test "a short name in -ly does just what Alice does, wherever it stands" {
  set_time_limit(120s)
  names = "Emily Sally Molly Billy Lily Kelly Polly Holly Dolly Nelly Tilly Wally SALLY"
  for story in places_for_a_word {
    for name in names.words() {
      expect (story, name, sense_of(story, name)) == (story, name, sense_of(story, "Alice"))
    }
  }
}

test "an adverb stays one, however short it is and however like a name it ends" {
  adverbs = """
    Grimly Truly Madly Dimly Aptly Wryly Newly Duly Luckily Easily Lazily Totally Wholly Equally Fully
    Dully Daily Gaily Icily Drily
    """

  for adverb in adverbs.words() {
    expect (adverb, verdict_on("{adverb} Rufus took the key")) == (adverb, "Rufus has the key")
  }
}

test "a lily with no capital is no name" {
  expect verdict_on("Rufus took a lily") == "Rufus has the lily"
}
