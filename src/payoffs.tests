// The player hands the partner a wish's verb. Seed 11's opening is told in cases.tests.
import ./afterword
import ./dialog
import ./game { Game }
import ./telling { Telling }

// Returns the answer to the last line, and the afterword.
fn played(seed: Int, typed: Str) -> (List<Text>, List<Text>) {
  var session = Game.new(seed), answer = List<Text>()
  for line in typed.words() { answer = dialog.answer(edit session, dialog.read(line)) }
  (answer, afterword.lines(session))
}

test "it names the bridegroom, though he's a journey away" {
  (answer, notes) = played(11, "Then wanted marry Then married")
  expect answer == [
    "Me: Rufus        | Then Ivy married Rufus.",
    "                 |   (So first Ivy went to the cave.)",
    "                 |   (Now Rufus is at the cave, married to Ivy, and Ivy is at the cave, married to Rufus.)",
    "That's just what I was hoping for! Type /end to stop here, or go on: I have a new idea.",
  ]

  expect notes.last() == "  Sentence 1, Rufus married Ivy: paid off in sentence 2."
}

test "it takes the payoffs of seeds 22 and 26" {
  expect played(22, "Then wanted marry Then married").0[0].ends_with("| Then Rufus married Mab.")
  expect played(26, "Then wanted kill Then killed").0[0].ends_with("| Then Wanda killed Rufus.")
}

fn meant(past: Str, start: Str) -> Text {
  var game = Telling.new()
  _ = game.tell(past)
  game.meant_after(start)
}

test "it means the far-off goblin, and the far-off ring" {
  expect meant("Rufus wanted to kill the goblin", "Then Rufus {each("killed", "slew")}")
    == "the goblin"
  expect meant("Ivy wanted the ring", "Then Ivy stole") == "it"
}

test "it pays off an earlier wish, with no cheer, and keeps its hope" {
  var game = Telling.new()
  _ = game.tell("Rufus wanted to marry Ivy. Ivy wanted the ring")
  game.hear("Then Rufus married")
  reply = game.listener.reply(edit game.thoughts)
  expect reply.word == "Ivy" and reply.after is some(report) and report.fulfilled_hope is none
  expect game.offers()[0] == "Sentence 1, Rufus married Ivy: paid off in sentence 3."
  expect game.hope() == "Ivy took the ring"
}

test "it doesn't spoil the wedding to pay off a killing" {
  ending = meant("Rufus wanted to kill Ivy. Rufus wanted to marry Ivy", "Then Rufus killed")
  expect not ending.contains("Ivy") and not ending.contains("witch")
}

test "it still doesn't jump over steps for its own plot" {
  (_, notes) = played(11, "Then smashed")
  expect notes.has("I wanted a story in which Rufus smashed the ring.")
  expect notes.any(line => line.contains("2. Then Rufus smashed [") and not line.contains("ring"))
}
