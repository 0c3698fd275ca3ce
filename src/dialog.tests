import ./plain
import ./tame { Finished, Sitting }

test read {
  "fox"      => :word("fox", none)
  "  fox ! " => :word("fox", :exclamation)
  "fox,"     => :word("fox", :comma)
  "."        => :stop(:period)
  "/hInT"    => :hint
  "/END"     => :end
  ""         => :blank
  ","        => :unreadable
  "the fox"  => :unreadable
  "/peek"    => :unreadable
}

test "long text is wrapped between words" {
  expect wrap("word ".repeat(16)) == [" {" word".repeat(15)}", "  word"]
}

const hooray =
  "That's just what I was hoping for! Type /end to stop here, or go on: I have a new idea."

// Removes the first line if it's a remark such as "(Now ...)", and returns the facts that it lists.
fn take_remark(edit lines: List<Text>, opening: Str) -> List<Text> {
  remark = lines.first()?.strip_prefix("{margin}  ({opening} ")?.strip_suffix(".)") else return []
  facts = remark.split_text(", and ").map(fact => copy fact)
  _ = lines.remove(0)
  facts
}

fn take_consequences(edit lines: List<Text>, ended: Finished) {
  skipped = take_remark(edit lines, "So first")
  changes = take_remark(edit lines, "Now")
  if lines.first() == hooray { _ = lines.remove(0) }

  if ended.was_read {
    expect (ended.text, skipped) == (ended.text, ended.after.skipped)
  }

  was = ended.before.lines()
  expect (ended.text, changes.sorted())
    == (ended.text, ended.after.lines().filter(fact => not was.has(fact)))
}

// Every printed line is accounted for, so none of them can be a clue to the hope.
test "the remarks and /world agree with a plain reading of the sentences" (seed: u32) {
  set_time_limit(120s)
  var sitting = Sitting.new(seed)
  introductions = answer(edit sitting.session, :world).filter(line => line.contains(" is the "))
  for _ in 0..60 {
    step = sitting.step() else continue
    var lines = copy step.printed
    if step.first is some(ended) {
      expect lines.remove(0) == "{margin}{ended.text}"
      take_consequences(edit lines, ended)
    }

    if step.word is some(word) {
      so_far = step.second?.text else sitting.sentence
      expect lines.remove(0) == "{"Me: {word}".pad_end(16)} | {so_far}"
    } else {
      expect lines.remove(0) == "Still your turn."
    }

    if step.second is some(ended) { take_consequences(edit lines, ended) }
    expect lines == []

    living = introductions.filter(line => {
      not sitting.facts.beings[line.words().first() else ""].is_gone
    })

    expect answer(edit sitting.session, :world).sorted()
      == (living + sitting.facts.lines().map(fact => "  {sentence(fact)}")).sorted()
  }
}

// What a sentence means is only checked above if the plain reader can follow it.
test "the plain reader follows nearly all of a tame game, and meets each of its verbs" {
  set_time_limit(120s)
  var sentences = List<Finished>()
  for seed in 0..12 {
    var sitting = Sitting.new(seed)
    for _ in 0..60 {
      step = sitting.step() else continue
      sentences += [step.first, step.second].filter_map(ended => ended)
    }
  }

  followed = sentences.filter(ended => ended.was_read)
  expect sentences.size > 150 and 100 * followed.size > 85 * sentences.size
  expect followed.any(ended => not ended.after.skipped.is_empty())
  verbs = Set.of(followed.flat_map(ended => ended.after.acts.map(act => act.verb)))
  expect verbs.size == plain.synonyms.lines().size
}

test "the greeting and /help say how to make offers" {
  var session = Game.new(11)
  for lines in [greeting(session), answer(edit session, :help)] {
    expect ["offer", "want", "new person"].all(word => lines.join(" ").contains(word))
  }
}

test "the greeting and /help mention /hint" {
  var session = Game.new(11)
  for lines in [greeting(session), answer(edit session, :help)] {
    expect lines.any(line => line.contains("/hint"))
  }
}

fn printed_hint(words: List<Word>, can_stop: Bool = false) -> Text {
  hint_lines(Hint { words, can_stop }).join("\n")
}

test "a hint's words are listed in plain English" {
  expect printed_hint(["went", "took", "gave"]) == `You could say "went", "took" or "gave".`
  expect printed_hint(["time"]) == `You could say "time".`
  expect printed_hint([]) == "I can't think of a word either."
  expect printed_hint(["to", "home"], can_stop: true) == """
    You could say "to" or "home".
    Or end the sentence with a full stop.
    """
}
