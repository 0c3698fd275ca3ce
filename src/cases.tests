// Whole sentences on the opening of seed 11, whoever says each word. Rufus is at the cave with the
// sausage, Ivy is at the castle, and the goblin is at the garden with the axe and the ring.
import ./game { Game }
import ./sample
import ./steering
import ./telling { Telling, game_after }

// Each word has to be accepted in its turn, as it does in a game.
fn verdict(story: Str) -> Text {
  sample.verdict_from(Game.new(11).stage(), story, (sentence, word) => {
    _ = steering.plain_ending(sentence, word)
  })
}

const own_plot = "Rufus smashed the ring"

// Looking at places, and doing things in them.

test "looking at a place moves nobody, but laughing in one does" {
  story = each("Rufus looked quietly at the moon", "Rufus saw a castle")
  expect verdict(story) == ""
  expect verdict("Rufus laughed in the garden") == "Rufus is at the garden"
}

test "some verbs that the vocabulary lacks are known to be looks, but squinting isn't" {
  expect verdict("Rufus {each("peered", "glanced", "was glaring")} at the castle") == ""
  expect verdict("Rufus squinted at the castle") == "Rufus is at the castle"
}

test "Otto eats in the tower, and leaves it standing" {
  word = each("in", "inside")
  session = game_after(20, "Otto {word} tower.")
  expect session.tale.text().starts_with("Otto ate {word} ")
  facts = session.stage().facts()
  expect ["Otto", "Wanda", "the cake"].all(who => facts.has("{who} is at the tower"))
  expect not facts.any(fact => fact.contains("gone"))
}

test "Rufus drinks in the castle, and kills nothing in the garden" {
  expect verdict("Rufus drank in the castle") == "Rufus is at the castle"
  expect verdict("Rufus killed in the garden") == "Rufus is at the garden"
}

// What is destroyed, and what is spared.

test "he can still eat up a sausage, and burn down a castle" {
  expect verdict("Rufus ate up the sausage") == "the sausage is gone for good"
  expect verdict("Rufus ate the sausage in the castle")
    == "Rufus is at the castle; the sausage is gone for good"
  expect verdict("Rufus burned down the castle")
    == "the castle is gone for good; Rufus is on the road; Ivy is on the road"
}

test "to munch on a sausage is to eat it, but to gobble on one isn't" {
  expect verdict("Rufus was munching on the sausage") == "the sausage is gone for good"
  expect verdict("Rufus gobbled on the sausage") == ""
}

test "Rufus gets over a collapse, but the castle doesn't" {
  expect verdict("Rufus collapsed") == ""
  expect verdict("Rufus collapsed. Rufus went to the garden") == "Rufus is at the garden"
  expect verdict("The castle collapsed") == "the castle is gone for good; Ivy is on the road"
}

test "Rufus lives if he was only seeming dead, but not if he became so" {
  expect verdict("Rufus was {each("seeming", "feeling")} dead") == ""
  expect verdict("Rufus became dead") == "Rufus is gone for good; the sausage is at the cave"
}

test "\"it\" doesn't dance once the goblin is dead" {
  killing = "Rufus killed the goblin"
  expect verdict("{killing}. It {each("danced", "was dancing")}")
    == "no: the goblin is gone for good"
  expect verdict("{killing}. It {each("was dark", "rained", "snowed")}") == verdict(killing)
  expect verdict("Rufus teased the goblin. It danced") == "Rufus is at the garden"
}

// Who is meant.

test "Alice is a person, but Excalibur and Camelot aren't" {
  meeting = each("Rufus seized Alice", "Rufus danced with Alice")
  expect verdict(meeting) == "Alice is at the cave"
  expect verdict("{meeting}. Alice went to the castle") == "Alice is at the castle"
  expect verdict("Rufus took a sword named Excalibur") == "Rufus has Excalibur"
  expect verdict("Rufus went to Camelot") == "Rufus is at Camelot"
}

test "O'Brien keeps both of his capitals" {
  expect verdict("O'Brien teased the wizard") == "O'Brien is at the cave"
}

test "someone can be a character, but everyone can't" {
  expect verdict("Someone stole the ring") == "someone has the ring; someone is at the garden"
  story = each("Everyone went to the castle", "Everyone died", "Rufus slew everyone")
  expect verdict(story) == "no: you'd have to say who is meant by \"everyone\""
  expect verdict("Everyone laughed") == ""
}

test "two thieves both go to the ring, and one thief gets both prizes" {
  expect verdict("Then Rufus and Ivy stole a ring")
    == "Rufus is at the garden; Ivy is at the garden; Rufus has the ring"
  expect verdict("Then Rufus stole a ring and gold") == "Rufus has the ring; Rufus has the gold"
}

// Verbs that the program doesn't know.

test "an irregular past is accepted, and a shot is still a thing" {
  expect verdict(each("Rufus shot the goblin", "Ivy cast a spell", "Rufus froze")) == ""
  expect verdict("Rufus took a shot") == "Rufus has the shot"
  expect verdict("Rufus had a wound") == "Rufus has the wound"
}

test "Rufus may want to tame the goblin" { expect verdict("Rufus wanted to tame the goblin") == "" }

test "an unknown verb makes no offer" {
  var game = Telling.new()
  story = "Rufus shot the goblin. Ivy cast a spell. Rufus froze. Rufus wanted to tame the goblin"
  expect game.tell(story) == own_plot and game.offers() == []
}

// Which wishes are offers.

test "a wish that's denied, hearsay, so, untracked or impossible is no offer" {
  story = """
    Rufus never wanted to marry Ivy. Ivy said that Rufus wanted the ring. Rufus wanted the sausage.
    Rufus wanted to sing. Rufus killed the goblin. Ivy wanted to marry the goblin
    """

  expect verdict(story)
    == "Rufus is at the garden; the goblin is gone for good; the axe is at the garden; the ring is at the garden"
  var game = Telling.new()
  for sentence in story.split('.') { expect game.tell(sentence) == own_plot }
  expect game.offers() == []
}

test "a wish is offered once, and is lost with its weapon" {
  var game = Telling.new()
  _ = game.tell("Ivy wanted a hat. Ivy wanted the hat. The goblin gave the hat to Ivy")
  expect game.offers() == ["Sentence 1, Ivy took the hat: paid off in sentence 3."]

  game = Telling.new()
  _ = game.tell("Ivy planned to kill the goblin with the axe. Rufus smashed the axe")
  expect game.offers()
    == ["Sentence 1, Ivy slew the goblin with the axe: lost, as the axe is gone for good."]
}

// What the partner hopes for.

test "a wish displaces the partner's plot until it comes true" {
  var game = Telling.new()
  expect game.tell("Then Rufus wanted to marry Ivy") == "Rufus married Ivy"
  expect game.tell("Rufus married Ivy") == own_plot and game.cheers == [2]
  expect game.offers() == ["Sentence 1, Rufus married Ivy: paid off in sentence 2."]
}

test "the latest wish comes first, until it's lost" {
  var game = Telling.new()
  expect game.tell("Rufus wanted to marry Ivy. Ivy wanted the ring") == "Ivy took the ring"
  expect game.tell("The goblin swallowed the ring") == "Rufus married Ivy"
  expect not game.tell("Rufus married Ivy").contains("ring")
  expect game.thoughts.last() is some(:hoped(_, :fresh))
  expect game.offers() == [
    "Sentence 1, Rufus married Ivy: paid off in sentence 4.",
    "Sentence 2, Ivy took the ring: lost, as the ring is gone for good.",
  ]
}

test "a newcomer gets a plot, and a person comes before a thing" {
  var game = Telling.new()
  plot = game.tell("Rufus found a hat")
  expect plot.contains("the hat") and (plot.contains("Rufus") or plot.contains("the ring"))
  expect game.tell("Ivy met a dragon").contains("the dragon")
  expect game.tell("The dragon died").contains("the hat")
  expect game.offers() == [
    "Sentence 1, the hat: still open.",
    "Sentence 2, the dragon: lost, as the dragon is gone for good.",
  ]
}

// When a wish pays off.

test "a wish pays off whatever the partner hopes for, and by any means" {
  var game = Telling.new()
  expect game.tell("Rufus wanted to marry Ivy. Ivy decided to go to the garden. Ivy married Rufus")
    == "Ivy went to the garden"
  expect game.cheers == []
  expect game.offers()[0] == "Sentence 1, Rufus married Ivy: paid off in sentence 3."
  _ = game.tell("Ivy took the axe")
  expect game.cheers == [4]
  expect game.offers()[1] == "Sentence 2, Ivy went to the garden: paid off in sentence 4."
}

test "Otto's wish pays off when he eats with Mab, but not when she eats alone" {
  var game = Telling.new(64)
  _ = game.tell("Then Otto wanted to eat the sausage")
  var alone = copy game
  _ = game.tell("Mab and Otto ate a sausage")
  expect game.cheers == [2]
  expect game.offers() == ["Sentence 1, Otto ate the sausage: paid off in sentence 2."]

  _ = alone.tell("Mab ate a sausage")
  expect alone.offers()
    == ["Sentence 1, Otto ate the sausage: lost, as the sausage is gone for good."]
}

test "Rufus's earlier wish pays off when he helps Ada to kill the troll" {
  var game = Telling.new(188)
  _ = game.tell(
    "Then Rufus wanted to kill a troll. Rufus wanted the teapot. Ada and Rufus killed a troll"
  )
  expect game.offers()[0] == "Sentence 1, Rufus slew the troll: paid off in sentence 3."
}

test "on any opening, an obliging player has the two wed within four sentences of his deciding" {
  set_time_limit(120s)
  partner_begins = each(true, false)
  for seed in 0..200 {
    var game = Telling.new(seed)
    scene = copy game.listener.sentence.stage()
    [him, her, _] = scene.world.all(:person) else panic("an opening has three people")
    _ = game.tell("{scene.label(him)} decided to marry {scene.label(her)}")
    expect (seed, game.oblige(partner_begins) <= 4) == (seed, true)
    expect game.listener.sentence.stage().world.spouse(him) == her
  }
}
