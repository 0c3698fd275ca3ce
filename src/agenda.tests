// Whole sentences, and what the partner hopes for after each.
import ./telling { Telling }

test "it goes back through the wishes, latest first, and then to its own plot" {
  var game = Telling.new()
  expect game.tell("Rufus wanted the ring. Ivy wanted the axe. The goblin wanted the sausage")
    == "the goblin took the sausage"
  expect game.tell("The goblin gave the axe to Ivy") == "the goblin took the sausage"
  expect game.tell("The goblin stole the sausage") == "Rufus took the ring"
  expect game.tell("Rufus stole the ring") == "Rufus smashed the ring"
  expect game.cheers == [5, 6]
}

test "it doesn't return to a plot that has happened meanwhile" (seed: u32) {
  var game = Telling.new(seed)
  own = game.listener.aim.hope
  _ = game.tell("A monk wanted to go to an inn. {game.hope()}")
  expect game.cheers == [] and not game.listener.agenda.plots.any(plot => plot.hope == own)
  _ = game.tell("The monk went to the inn")
  expect game.thoughts.last() is some(:hoped(_, :fresh))
}

test "the partner can steer to any kind of wish" (seed: u32) {
  set_time_limit(120s)
  wish = each(
    "go to an inn",
    "take a hat",
    "take a hat in an inn",
    "carry a hat to an inn",
    "give a hat to a monk",
    "put a hat in an inn",
    "drop a hat",
    "eat a monk",
    "eat a pear with a spoon",
    "kill a monk with a spoon in an inn",
    "kill a hat",
    "kill himself",
    "burn an inn",
    "smash a monk",
    "marry a nun with a rose",
    "marry an innkeeper",
    "marry an aunt in an inn",
  )

  var game = Telling.new(seed)
  _ = game.tell("He wanted to {wish}")
  expect game.oblige(partner_begins: seed % 2 == 0) <= 10
}

test "it would rather jump over a step than spoil a wish, even an earlier one" (seed: u32) {
  var game = Telling.new(seed)
  scene = copy game.listener.sentence.stage()
  [him, her, _] = scene.world.all(:person).map(id => scene.label(id)) else panic("not three people")
  _ = game.tell("{him} wanted to marry {her}{each("", ". {him} wanted a hat")}")

  game.hear("Then {her} {each("married", "married the")}")
  _ = game.listener.reply(edit game.thoughts)
  if game.listener.expected is some(rest) and not game.listener.sentence.can_finish_with([]) {
    _ = game.tell(rest.join(" "))
  }

  expect game.offers()[0].contains("paid off")
}

test "but it carries out the latest wish, even if that spoils an earlier one" (seed: u32) {
  var game = Telling.new(seed)
  _ = game.tell("A nun wanted to marry a monk. The nun wanted to kill the monk")
  _ = game.oblige(partner_begins: false)
  expect game.offers()[0].ends_with("lost, as the monk is gone for good.")
}

test "newcomers take their turns by kind and then by age, each with some of its own plot" (
  seed: u32,
) {
  set_time_limit(120s)
  var game = Telling.new(seed)
  :event(own) = game.listener.aim.hope else panic("an opening has a plot")
  _ = game.tell("He saw an inn. He found a hat. He met a monk and a nun. He found a boot")
  for noun in ["monk", "nun", "hat", "boot", "inn"] {
    expect game.thoughts.last() is some(:hoped(_, :offered(idea)))
      and idea.narrate(game.listener.sentence.stage()) == "the {noun}"
    plot = game.hope()
    expect plot.contains("the {noun}")
    expect own.participants().any(id => game.listener.aim.hope.has_part_for(id))
    expect game.tell("It rained") == plot
    _ = game.tell("The {noun} vanished")
  }

  expect game.listener.aim.hope == :event(own) and game.thoughts.last() is some(:hoped(_, :resumed))
}

test "a newcomer's plot waits for a wish, and pays off when the partner has steered to it" (
  seed: u32,
) {
  set_time_limit(120s)
  var game = Telling.new(seed)
  plot = game.tell("He saw {each("a monk", "a hat", "an inn", "two pears", "Bob")}")
  var steered = copy game
  expect steered.oblige(partner_begins: false) <= 10

  expect game.tell("She wanted a boot").ends_with("took the boot")
  expect game.tell("The boot vanished") == plot
}

test "a newcomer for whom there's no plot waits, and stays open" {
  var game = Telling.new()
  expect game.tell("Rufus found a hat. Rufus and Ivy and the goblin died")
    == "someone new turned up"
  expect game.tell("A monk sang").contains("the monk")
  expect game.offers() == ["Sentence 1, the hat: still open.", "Sentence 3, the monk: still open."]
}
