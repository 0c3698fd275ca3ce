// These tests go by what's typed and printed. Seed 11's opening is told in cases.tests.
import ./dialog
import ./game { Game }

fn Game.type_line(edit self, line: Str) -> List<Text> {
  dialog.answer(edit self, dialog.read(line))
}

fn game_after(lines: Str, seed: Int = 11) -> Game {
  var session = Game.new(seed)
  for line in lines.words() { _ = session.type_line(line) }
  session
}

// Reads the hint back from its lines.
fn Game.ask(edit self) -> Hint {
  lines = @type_line("/hint")
  expect lines[0].starts_with("You could say ")
  expect lines[1..] is [] | ["Or end the sentence with a full stop."]
  parts = lines[0].split('"').list()
  var words = List<Word>()
  for at in 1..parts.size by 2 { words.push(parts[at]) }
  Hint { words, can_stop: lines.size == 2 }
}

fn Game.accepts(self, line: Str) -> Bool {
  var later = copy self
  _ = later.type_line(line)
  later.tale.text() != @tale.text()
}

fn has_three_words(given: Hint) -> Bool {
  given.words.size == 3 and Set.of(given.words.map(word => unicode.lower(word))).size == 3
}

fn is_verb_in(word: Str, tense: lexicon.Tense) -> Bool {
  lexicon.look_up(word).verbs.any(verb => verb.tense == tense)
}

test "the first hint has three words that can begin the story" {
  var session = Game.new(11)
  given = session.ask()
  expect has_three_words(given) and not given.can_stop
  expect given.words.all(word => Game.new(11).accepts(word))
  expect session.type_line("/HINT") == session.type_line("/hint")
}

test "after a subject it has three verbs, and a refused line doesn't change them" {
  var session = game_after("Then")
  expect session.tale.text() == "Then Rufus ..."
  given = session.ask()
  expect has_three_words(given) and not given.can_stop
  expect given.words.all(word => is_verb_in(word, :past))
  expect session.type_line(".")
    == [`The sentence isn't whole yet. Try a verb in the past tense, such as "went" or "stole".`]
  expect session.ask() == given
}

test "a full stop is offered while the sentence is whole" {
  var session = game_after("Rufus")
  expect session.tale.text() == "Rufus went ..."
  expect has_three_words(session.ask()) and session.ask().can_stop

  _ = session.type_line(".")
  given = session.ask()
  expect has_three_words(given) and not given.can_stop
  expect given.words.all(word => session.accepts(word))
}
