// Whom the partner marries off, and whom it doesn't. Seed 11's opening is told in cases.tests.
import random
import ./afterword
import ./game { Game }
import ./prose { pick }
import ./sample { draft_of }
import ./steering
import ./telling { Telling, game_after }

fn is_wedding(game: Telling) -> Bool { game.hope().contains(" married ") }

test "a baby gets a plot, and it isn't a wedding" {
  var session = Game.new(11)
  for word in ["Then", "met"] { _ = session.play(word, none) }
  _ = session.play("baby", :period)
  plot = session.improviser.aim.hope.narrate(session.stage())
  expect plot.contains("the baby") and not plot.contains("married")
  expect afterword.lines(session).last() == "  Sentence 1, the baby: still open."
}

test "nor is it on any opening, for a child, a relative or an unknown noun" {
  set_time_limit(120s)
  for seed in 0..300 {
    opening = Telling.new(seed)
    for noun in "baby child boy girl toddler sister father innkeeper".words() {
      var game = copy opening
      plot = game.tell("He met {if noun == "innkeeper" { "an" } else { "a" }} {noun}")
      expect (seed, plot, plot.contains("the {noun}"), is_wedding(game))
        == (seed, plot, true, false)
      expect game.offers() == ["Sentence 1, the {noun}: still open."]
    }
  }
}

test "a wish to marry a child is no offer, but one to marry an innkeeper is" {
  var game = Telling.new()
  _ = game.tell("Rufus met a child. Rufus wanted to marry the child")
  expect game.offers() == ["Sentence 1, the child: still open."]

  game = Telling.new()
  expect game.tell("Rufus wanted to marry the innkeeper") == "Rufus married the innkeeper"
  expect game.offers() == ["Sentence 1, Rufus married the innkeeper: still open."]
}

test "a farmer or a dog gets a wedding on some openings, but on half at most" {
  set_time_limit(120s)
  noun = each("farmer", "dog", "king named Bob")
  var count = 0
  for seed in 0..300 {
    var game = Telling.new(seed)
    _ = game.tell("He met a {noun}")
    if is_wedding(game) { count += 1 }
  }

  expect 1 <= count <= 150
}

// Returns each hope and intended sentence of a game with a player who says what's expected.
fn meant_with_alice(seed: Int, turns: Int) -> List<Text> {
  var game = Telling.new(seed)
  var meant: List<Text> = [game.tell("He met a girl named Alice")]
  for _ in 0..turns {
    game.hear(game.listener.expected?.first() else "Then")
    said = copy game.listener.said
    game.thoughts.clear()
    reply = game.listener.reply(edit game.thoughts)
    for thought in game.thoughts {
      if thought is :hoped(plot, _) { meant.push(plot) }
      if thought is :meant(ending) {
        meant.push((if reply.before is none { said + ending } else { copy ending }).join(" "))
      }
    }
  }

  meant
}

// This plays many short games and a few long ones, since 300 long ones would take minutes.
test "Alice is never meant to marry, however long I go along with the partner" {
  set_time_limit(120s)
  (openings, turns) = each((300, 5), (8, 200))
  for seed in 0..openings {
    for line in meant_with_alice(seed, turns) {
      for clause in line.split_text(" and ") {
        is_hers = clause.contains("Alice") or clause.contains("girl")
        expect (seed, line, is_hers and clause.contains("marr")) == (seed, line, false)
      }
    }
  }
}

// These are children and relatives, and then two nouns that the program doesn't know.
const ineligible_nouns = """
  baby child children boy girl kid toddler infant father mother brother sister son daughter uncle
  aunt grandfather grandmother innkeeper wombat
  """

// Returns a game on a drawn opening, in which he has met someone ineligible, and may wish to marry
// her.
fn with_ineligible(seed: Int, noun: Str, edit rng: random.Rng) -> Telling {
  var game = Telling.new(seed)
  [him, her, _] = game.listener.sentence.stage().world
      .all(:person)
      .map(id => { game.listener.sentence.stage().label(id) })
    else panic("an opening has three people")

  _ = game.tell("{him} met the {noun}{if rng.chance(0.3) { " named Alice" } else { "" }}")
  if rng.chance(0.5) { _ = game.tell("{him} wanted to marry {her}") }
  game
}

test "no plot marries off someone ineligible, whoever else comes and goes" (seed: u32) {
  set_time_limit(120s)
  var rng = random.new(seed)
  noun = pick(ineligible_nouns, edit rng)
  var game = with_ineligible(seed, noun, edit rng)
  for _ in 0..12 {
    plot = game.hope()
    is_theirs = plot.contains("the {noun}") or plot.contains("Alice")
    expect (plot, is_wedding(game) and is_theirs) == (plot, false)
    newcomer = pick("monk nun hat pear inn barn", edit rng)
    if plot == "someone new turned up" or rng.chance(0.3) {
      _ = game.tell("There was a {newcomer}")
    } else {
      _ = game.tell(plot)
    }
  }
}

test "the partner's words neither give the ineligible a spouse nor make one of them" (seed: u32) {
  set_time_limit(120s)
  var rng = random.new(seed)
  noun = pick(ineligible_nouns, edit rng)
  game = with_ineligible(seed, noun, edit rng)
  verbs =
    "married,wed,wanted to marry,refused to marry,was marrying,left to marry".split(',').list()
  verb = rng.choice(verbs) else panic("no verbs")
  for article in ["", " the", " a"] {
    ending = game.meant_after("A monk {verb}{article}")
    expect (
      verb,
      ending,
      ending.words().any(word => word == "Alice" or ineligible_nouns.words().has(word)),
    ) == (verb, ending, false)
  }

  expect game.meant_after("Then the married").cut(' ').0 != noun

  // Anyone who was named next would be their spouse.
  ending = game.meant_after("The {noun} {verb}")
  is_adverb = ending.ends_with("ly") and not ending.contains(" ")
  expect (verb, ending, ending == "" or ending.starts_with("and ") or is_adverb)
    == (verb, ending, true)
  for start in ["The {noun}", "The {noun} wanted", "He and the {noun}", "He met the {noun} who"] {
    expect not game.meant_after(start).contains("marr")
  }
}

test "a verb for marrying needs no subject that the story keeps track of" {
  start = each("Nobody married", "No king married", "Everyone wanted to marry", "It wanted to wed")
  expect Telling.new().meant_after(start) succeeds
}

test "a wish to marry a schoolboy is no offer" {
  session = game_after(16, "Then wanted marry schoolboy .")
  expect session.tale.text().starts_with("Then Felix wanted to marry a schoolboy.")
  expect session.stage().find("schoolboy") is not none and session.stage().find("frog") is none
  expect not afterword.lines(session).any(line => line.contains("married"))
}

test "a schoolboy isn't made into a witch" {
  session = game_after(11, "Then met schoolboy")
  expect session.tale.words[5] != "witch"
  meant = session.improviser.sentence.finish(session.improviser.expected else [])
  expect meant.outcome.stage.facts().has("the schoolboy is at the cave")
}

// These are all that NOTES.md lists, and some plurals.
const children_and_relatives = """
  baby child boy girl kid toddler infant newborn tot lad lass youngster teen teenager schoolboy
  schoolgirl schoolchild father mother brother sister son daughter uncle aunt grandfather
  grandmother children schoolboys schoolchildren lasses kids sons
  """

// X is where a new word could be taken for an adjective, a thing or a place.
const noun_starts: List<Text> = [
  "The X",
  "One X",
  "Rufus met the X",
  "Rufus met the little X",
  "Rufus wanted to marry the X",
  "Rufus took the X",
  "Rufus went to the X",
  "Rufus danced with the X",
  "Rufus sang to the X",
  "Rufus and the X",
]

test "a child's or a relative's noun is that person, and no noun can follow it in its phrase" {
  set_time_limit(120s)
  noun = each(children_and_relatives.words().list())
  for past in ["", "Mab met the {noun}. "] {
    for start in noun_starts {
      text = "{past}{start.replace("X", noun)}"
      sentence = draft_of(text)
      expect (text, ["frog", "apple", "day"].filter(next => can_follow(next, sentence)))
        == (text, [])

      scene = steering.plain_ending(sentence, noun).sentence.outcome.stage
      expect (text, scene.find(noun).map(id => scene.world.kind(id))) == (text, :person)
    }
  }
}

fn can_follow(word: Str, sentence: Draft) -> Bool {
  _ = sentence.with_word(word) catch _ { return false }
  true
}

test "no word that the partner adds gets a child's wedding hoped for" (seed: u32) {
  set_time_limit(120s)
  var game = Telling.new(seed), rng = random.new(seed)
  child = pick(vocabulary.children, edit rng)
  if rng.chance(0.3) { _ = game.tell("He met the {child}") }

  // Each has the words before the partner's, and those that come after it if it leaves room.
  (start, rest) = each(
    ("He wanted to marry the X", ""),
    ("He wanted to marry Y", ""),
    ("He wanted to marry the X named", ""),
    ("The X named", "wanted to marry her"),
    ("Y named", "wanted to marry her"),
  )

  game.hear(start.replace("X", child).replace("Y", pick("boys kids schoolboys", edit rng)))
  reply = game.listener.reply(edit game.thoughts)
  if reply.before is none and reply.after is none {
    _ = game.tell(if rest == "" { (game.listener.expected else []).join(" ") } else { rest })
  }

  expect (child, game.offers().filter(line => line.contains("married"))) == (child, [])
}

test "Ivy and Rufus marry each other, as he wished, and no spouse is named" {
  session = game_after(11, "Then wanted marry Then and married .")
  expect session.tale.text().contains("Then Ivy and Rufus married.")
  expect session.stage().facts().has("Rufus is at the cave, married to Ivy")
  expect afterword.lines(session).last()
    == "  Sentence 1, Rufus married Ivy: paid off in sentence 2."
}

// Returns the stage after the sentence that the partner has in mind, if the player says `start`.
fn stage_meant(game: Telling, start: Str) -> Stage {
  var after = copy game
  _ = after.tell("{start} {game.meant_after(start)}")
  after.listener.sentence.stage()
}

test "they marry each other with no wish too, and there's no beggar" {
  session = game_after(11, "Then and married")
  expect session.tale.text().starts_with("Then Rufus and Ivy married")
  expect not afterword.lines(session).any(line => line.contains("beggar"))
  expect stage_meant(Telling.new(), "Then Rufus and Ivy married")
    .facts()
    .has("Rufus is at the castle, married to Ivy")
}

test "it adds no spouse to a couple, whatever it hopes for and whatever is wished" (seed: u32) {
  set_time_limit(120s)
  var game = Telling.new(seed), rng = random.new(seed)
  scene = copy game.listener.sentence.stage()
  people = scene.world.all(:person).map(id => scene.label(id)) + ["the monk", "the nun"]
  for _ in 0..rng.below(4) {
    [one, other] = rng.sample(people, 2) else panic("not two people")
    _ = game.tell("{one} wanted to {pick("marry marry kill", edit rng)} {other}")
  }

  [one, other] = rng.sample(people, 2) else panic("not two people")
  for start in [
    "X married",
    "X wed",
    "X did marry",
    "X laughed and married",
    "X sang and they wed",
  ] {
    text = start.replace("X", "{one} and {other}")
    after = stage_meant(game, text)
    spouses = after.world.all(:person).filter(id => after.world.spouse(id) is not none)
    expect (text, spouses.map(id => after.label(id)).sorted()) == (text, [one, other].sorted())
  }

  // Nothing that names anyone comes straight after the verb, even if it isn't to happen.
  for verb in ["married", "wanted to marry", "never married"] {
    next = game.meant_after("{one} and {other} {verb}").cut(' ').0
    expect (verb, next, next is "" | "and" or next.ends_with("ly")) == (verb, next, true)
  }
}

test "a couple's wished wedding gets its place, and needs no known nouns" {
  var game = Telling.new()
  (wish, couple, rest) = each(
    ("Rufus wanted to marry Ivy in the garden", "Ivy and Rufus", "at the garden"),
    ("Rufus wanted to marry Ivy in the garden", "Rufus and Ivy", "at the garden"),
    ("Rufus wanted to marry the innkeeper", "The innkeeper and Rufus", ""),
    ("Rufus wanted to marry the aunt. Ivy wanted the ring", "Rufus and the aunt", ""),
  )

  _ = game.tell(wish)
  expect game.meant_after("{couple} married") == rest
}

test "two who aren't free to marry each other aren't given someone else" {
  couple = each("Rufus and Mab", "Mab and Rufus")
  expect steering.refusal(draft_of("Mab married the dragon. {couple} married"), "married")
    == :impossible("Mab is already married")
}

test "it still finds another spouse for one who is named with someone ineligible" (seed: u32) {
  var rng = random.new(seed)
  noun = pick(ineligible_nouns, edit rng)
  after = stage_meant(with_ineligible(seed, noun, edit rng), "A monk and the {noun} married")
  expect after.find(noun) is some(id) and after.world.spouse(id) is none
}
