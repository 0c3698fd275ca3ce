// Whom the partner marries off, and whom it doesn't. Seed 11's opening is told in cases.tests.
import ./afterword
import ./game { Game }
import ./telling { Telling }

fn is_wedding(game: Telling) -> Bool { game.hope().contains(" married ") }

test "a baby gets a plot, and it isn't a wedding" {
  var session = Game.new(11)
  for word in ["Then", "met"] { _ = session.play(word, none) }
  _ = session.play("baby", :period)
  plot = session.improviser.aim.hope.narrate(session.stage())
  expect plot.contains("the baby") and not plot.contains("married")
  expect afterword.lines(session).last() == "  Sentence 1, the baby: still open."
}

test "nor is it on any opening, for a child, a relative or an unknown noun" {
  set_time_limit(120s)
  for seed in 0..300 {
    opening = Telling.new(seed)
    for noun in "baby child boy girl toddler sister father innkeeper".words() {
      var game = copy opening
      plot = game.tell("He met {if noun == "innkeeper" { "an" } else { "a" }} {noun}")
      expect (seed, plot, plot.contains("the {noun}"), is_wedding(game))
        == (seed, plot, true, false)
      expect game.offers() == ["Sentence 1, the {noun}: still open."]
    }
  }
}

test "a wish to marry a child is no offer, but one to marry an innkeeper is" {
  var game = Telling.new()
  _ = game.tell("Rufus met a child. Rufus wanted to marry the child")
  expect game.offers() == ["Sentence 1, the child: still open."]

  game = Telling.new()
  expect game.tell("Rufus wanted to marry the innkeeper") == "Rufus married the innkeeper"
  expect game.offers() == ["Sentence 1, Rufus married the innkeeper: still open."]
}

test "a farmer or a dog gets a wedding on some openings, but on half at most" {
  set_time_limit(120s)
  noun = each("farmer", "dog")
  var count = 0
  for seed in 0..300 {
    var game = Telling.new(seed)
    _ = game.tell("He met a {noun}")
    if is_wedding(game) { count += 1 }
  }

  expect 1 <= count <= 150
}

// Returns each hope and intended sentence of a game with a player who says what's expected.
fn meant_with_alice(seed: Int, turns: Int) -> List<Text> {
  var game = Telling.new(seed)
  var meant: List<Text> = [game.tell("He met a girl named Alice")]
  for _ in 0..turns {
    game.hear(game.listener.expected?.first() else "Then")
    said = copy game.listener.said
    game.thoughts.clear()
    reply = game.listener.reply(edit game.thoughts)
    for thought in game.thoughts {
      if thought is :hoped(plot, _) { meant.push(plot) }
      if thought is :meant(ending) {
        meant.push((if reply.before is none { said + ending } else { copy ending }).join(" "))
      }
    }
  }

  meant
}

test "Alice is never meant to marry, however long I go along with the partner" {
  set_time_limit(120s)
  for seed in 0..300 {
    for line in meant_with_alice(seed, 200) {
      for clause in line.split_text(" and ") {
        is_hers = clause.contains("Alice") or clause.contains("girl")
        expect (seed, line, is_hers and clause.contains("marr")) == (seed, line, false)
      }
    }
  }
}
