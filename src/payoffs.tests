// The player hands the partner a wish's verb. Seed 11's opening is told in cases.tests.
import random { Rng }
import ./afterword
import ./prose { pick }
import ./sample { filled }
import ./telling { Telling, game_after, type_line }
import ./world

test "it names the bridegroom, though he's a journey away" {
  var session = game_after(11, "Then wanted marry Then")
  expect type_line(edit session, "married") == [
    "Me: Rufus        | Then Ivy married Rufus.",
    "                 |   (So first Ivy went to the cave.)",
    "                 |   (Now Rufus is at the cave, married to Ivy, and Ivy is at the cave, married to Rufus.)",
    "That's just what I was hoping for! Type /end to stop here, or go on: I have a new idea.",
  ]

  expect afterword.lines(session).last()
    == "  Sentence 1, Rufus married Ivy: paid off in sentence 2."
}

test "it takes the payoffs of seeds 22 and 26" {
  (seed, stem, past, sentence) = each(
    (22, "marry", "married", "Then Rufus married Mab."),
    (26, "kill", "killed", "Then Wanda killed Rufus."),
  )

  var session = game_after(seed, "Then wanted {stem} Then")
  expect type_line(edit session, past)[0].ends_with("| {sentence}")
}

fn meant(past: Str, start: Str) -> Text {
  var game = Telling.new()
  _ = game.tell(past)
  game.meant_after(start)
}

test "it means the far-off goblin, and the far-off ring" {
  expect meant("Rufus wanted to kill the goblin", "Then Rufus {each("killed", "slew")}")
    == "the goblin"
  expect meant("Ivy wanted the ring", "Then Ivy stole") == "it"
}

test "it pays off an earlier wish, with no cheer, and keeps its hope" {
  var game = Telling.new()
  _ = game.tell("Rufus wanted to marry Ivy. Ivy wanted the ring")
  game.hear("Then Rufus married")
  reply = game.listener.reply(edit game.thoughts)
  expect reply.word == "Ivy" and reply.after is some(report) and report.fulfilled_hope is none
  expect game.offers()[0] == "Sentence 1, Rufus married Ivy: paid off in sentence 3."
  expect game.hope() == "Ivy took the ring"
}

test "it doesn't spoil the wedding to pay off a killing" {
  ending = meant("Rufus wanted to kill Ivy. Rufus wanted to marry Ivy", "Then Rufus killed")
  expect not ending.contains("Ivy") and not ending.contains("witch")
}

test "it still doesn't jump over steps for its own plot" {
  notes = afterword.lines(game_after(11, "Then smashed"))
  expect notes.has("I wanted a story in which Rufus smashed the ring.")
  expect notes.any(line => line.contains("2. Then Rufus smashed [") and not line.contains("ring"))
}

// The rest draws wishes and verbs, and works out from NOTES.md's rules what has to come of them.
// A is the wisher, W someone else, T and I things, and L a place.
table Sort  | wished: Str          | told: Str            | verbs: Str {
  journey   | "go to L"            | "went to L"          | "went ran entered fled"
  delivery  | "carry T to L"       | "went to L with T"   | "went ran entered fled took carried brought"
  theft     | "steal T"            | "stole T"            | "stole took carried found"
  gift      | "give T to W"        | "gave T to W"        | "gave brought"
  tryst     | "give T to W in L"   | "gave T to W at L"   | "gave brought"
  dropping  | "drop T"             | "dropped T"          | "hid dropped left"
  hiding    | "put T in L"         | "hid T at L"         | "hid dropped left brought"
  feast     | "eat T"              | "ate T"              | "ate swallowed"
  devouring | "eat W in L"         | "ate W at L"         | "ate swallowed"
  smashing  | "smash T with I"     | "smashed T with I"   | "smashed burned"
  razing    | "burn L"             | "burned L"           | "smashed burned"
  murder    | "kill W"             | "slew W"             | "killed slew"
  duel      | "kill W with I in L" | "slew W with I at L" | "killed slew"
  wedding   | "marry W"            | "married W"          | "married wed"
  ceremony  | "marry W in L"       | "married W at L"     | "married wed"
}

// `at` is the position of its offer, and `told` has a sentence for each who could be its doer.
data Drawn { at: Size, sort: Sort, told: Map<Text, Text> }

// Returns none if the wish is no offer.
fn draw_wish(edit game: Telling, edit rng: Rng) -> Drawn? {
  scene = copy game.listener.sentence.stage()
  var cast = Map<Text, Text>()
  for (slots, kind) in [
    ("A W", world.Kind.person),
    ("T I", world.Kind.thing),
    ("L", world.Kind.place),
  ] {
    for index, id in rng.sample(scene.world.all(kind), slots.words().count()) {
      cast[slots.words().list()[index]] = scene.label(id)
    }
  }

  sort = try rng.choice(Sort.all)
  at = game.offers().size
  _ = game.tell(filled("A wanted to {sort.wished}", cast))
  if game.offers().size == at { return none }
  var told = Map.of_pairs([(cast["A"], filled("A {sort.told}", cast))])
  if sort is :wedding | :ceremony {
    told[cast["W"]] = filled("W {sort.told.replace("W", "A")}", cast)
  }

  Drawn { at, sort, told }
}

fn spoils(game: Telling, sentence: Str) -> Bool {
  var after = copy game
  _ = after.tell(sentence)
  after.cheers.is_empty() and after.offers().any(line => line.contains("lost"))
}

// Returns true if there was a payoff to take.
fn check_drawn_payoff(seed: Int) -> Bool {
  var game = Telling.new(seed), rng = random.new(seed + 1)
  wishes =
    List.filled_by(1 + rng.below(5), _ => draw_wish(edit game, edit rng)).filter_map(each => each)
  one = rng.choice(wishes) else return false
  doer = rng.choice(one.told.keys()) else panic("a wish has a wisher")
  verb = pick(
    (if rng.chance(0.8) { one.sort } else { rng.choice(Sort.all) else one.sort }).verbs,
    edit rng,
  )
  fitting = wishes.filter(wish => {
    verbs = wish.sort.verbs + (if wish.sort is :journey | :delivery { " left" } else { "" })
    verbs.words().has(verb) and wish.told.has(doer)
  })

  due = fitting.last_where(wish => not spoils(game, wish.told[doer]))
  start = "Then {doer} {verb}"
  sentence = "{start} {game.meant_after(start)}"
  expect (sentence, spoils(game, sentence)) == (sentence, false)
  wish = due else {
    outcome = game.listener.sentence.finish(sentence.words().map(word => "{word}")).outcome
    expect (sentence, outcome.skipped) == (sentence, [])
    return false
  }

  // The player says what the partner expects. It keeps to the ending that it first meant, unless
  // it can stop short with both its hope and a later wish come true.
  game.hear(start)
  for index, word in game.meant_after("").words().list() {
    if index % 2 == 1 {
      game.hear(word)
      continue
    }

    reply = game.listener.reply(edit game.thoughts)
    if reply.before is some(report) {
      expect report.fulfilled_hope is not none
      expect fitting.any(later => later.at > wish.at and game.offers()[later.at].contains("paid"))
      return true
    }

    expect reply.word == word
  }

  if not game.listener.said.is_empty() {
    expect game.listener.reply(edit game.thoughts).before is not none
  }

  expect (sentence, game.offers(), game.offers()[wish.at].contains("paid off"))
    == (sentence, game.offers(), true)
  true
}

test "the latest wish that fits the doer and the verb pays off, unless it spoils another" (
  seed: u32,
) {
  _ = check_drawn_payoff(seed)
}

test "two draws that once failed" { _ = check_drawn_payoff(each(624396704, 23523)) }

test "most of those draws have a payoff to take, but not all" {
  set_time_limit(120s)
  expect 200 <= List.filled_by(400, seed => check_drawn_payoff(seed)).count(each => each) < 380
}

// Each row has the earlier sentences, the words so far, and the rest as the partner means it.
test meant {
  "Rufus wanted to kill the goblin with the axe", "Rufus slew"        => "the goblin with the axe"
  "Rufus wanted to kill the goblin with the sausage", "Rufus slew"    => "the goblin"
  "Rufus wanted to marry Ivy in the garden", "Ivy wed"                => "Rufus at the garden"
  "Rufus wanted to marry Ivy in the castle", "Rufus wed"              => "Ivy"
  "Rufus wanted to marry Ivy in the garden", "Ivy wed Rufus in"       => "the garden"
  "Rufus wanted to marry Ivy in the garden", "Ivy wed Rufus quietly"  => "at the garden"
  "Rufus wanted to marry Ivy", "Rufus and Ivy married"                => ""
  "Rufus wanted to marry the innkeeper", "The innkeeper married"      => "Rufus"
  "Rufus wanted to marry a nanny", "Rufus married"                    => "the nanny"
  "Rufus wanted to kill the goblin", "Rufus killed a"                 => "goblin"
  "Rufus wanted to kill the goblin", "Rufus was killing the ugly"     => "goblin"
  "Rufus wanted to kill the goblin", "Ivy kissed Rufus who killed"    => "the goblin"
  "Rufus wanted to kill himself", "Rufus killed"                      => "himself"
  "Ivy wanted to steal the ring with the axe", "Ivy laughed and took" => "the ring"
  "Ivy wanted the ring. Ivy wanted the axe. It rained. Rufus met the goblin", "Ivy took the" => "axe"
  "Ivy wanted to give the sausage to the goblin", "Ivy gave"          => "it to the goblin"
  "Ivy wanted to bring the ring to the cave", "Ivy brought"           => "it to the cave"
  "Ivy wanted to go to the cave", "Ivy left"                          => "to the cave"
  "Ivy wanted the ring. Rufus wanted to kill the goblin", "Rufus ate the ring and slew" => "the goblin"
  "Ivy wanted the ring. Rufus wanted to kill Ivy", "Rufus killed"     => "Ivy"
}

test "it takes no payoff from another doer, another deed, a denial or another victim" {
  start = each(
    "Ivy killed",
    "Rufus ate",
    "Rufus never killed",
    "Rufus tried to kill",
    "Rufus killed the monk",
    "Rufus killed the wombat",
  )

  var game = Telling.new()
  _ = game.tell("Rufus wanted to kill the goblin. Ivy wanted the ring")
  _ = game.tell("{start} {game.meant_after(start)}")
  expect game.offers()[0].ends_with("still open.")
}

test "one can leave a thing behind, but not flee it" {
  expect meant("Ivy wanted to drop the ring", "Ivy {each("left", "abandoned")}") == "it"
  ending = meant("Ivy wanted to drop the ring", "Ivy fled")
  expect ending != "it" and not ending.contains("ring")
}

test "a verb that the partner said itself hands it nothing" {
  var game = Telling.new()
  _ = game.tell("Rufus wanted to take the axe to the castle")
  expect game.meant_after("Rufus went to") == "the castle with the axe"

  // Left to itself, it sets off for the axe.
  game.hear("Rufus")
  expect game.listener.reply(edit game.thoughts).word == "wandered"
  expect game.meant_after("to") == "the garden"
}
