// The names that the partner gives. Seed 11's opening is told in cases.tests.
import ./afterword
import ./dialog
import ./game { Game }
import ./telling { Telling }

fn game_after(seed: Int, typed: Str) -> Game {
  var session = Game.new(seed)
  for line in typed.words() { _ = dialog.answer(edit session, dialog.read(line)) }
  session
}

// Returns the word after each "named".
fn names_given(session: Game) -> List<Text> {
  words = session.tale.words
  var names = List<Text>()
  for at in 1..words.size {
    if words[at - 1] == "named" { names.push(words[at]) }
  }

  names
}

test "the ogre isn't named after my Boris, who outlives him" {
  session = game_after(8, "Boris laughed. the named died.")
  [name] = names_given(session) else panic("not one name")
  expect session.tale.text().contains("Suddenly the ogre named {name} died.")
  expect name is not ("Boris" | "Hugo" | "Greta")
  facts = session.stage().facts()
  expect facts.has("{name} is gone for good") and facts.has("Boris is at the library")
  expect afterword.lines(session).last() == "  Sentence 1, Boris: still open."
}

test "a baby isn't named after a pirate, and so married off" {
  session =
    game_after(469, "Then met baby. laughed. the named laughed. laughed. the named wanted marry")
  [pirate, baby] = names_given(session) else panic("not two names")
  expect session.tale.text().contains("the pirate named {pirate} laughed.")
  expect session.tale.text().contains("the baby named {baby} wanted to marry")
  expect pirate != baby
  expect not afterword.lines(session).any(line => line.contains("married"))
}

// Returns the name that the partner gives after `start`, and then finishes the sentence.
fn name_one(edit game: Telling, start: Str, rest: Str) -> Text {
  game.hear(start)
  name = game.listener.reply(edit game.thoughts).word
  _ = game.tell(rest)
  name
}

test "thirty characters get thirty names, though some of them die" {
  set_time_limit(120s)
  var game = Telling.new(), names = Set.of<Text>(["Rufus", "Ivy"])
  for count in 0..30 {
    name = name_one(edit game, "A monk named", if count % 3 == 0 { "died" } else { "laughed" })
    expect (name, names.add(name)) == (name, true)
  }

  expect game.listener.sentence.stage().world.all(:person).size == 3 + 20
}
