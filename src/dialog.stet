// Turns each line that the player types into the lines that answer it.
import unicode
import ./draft { Draft, Refusal }
import ./game { Game }
import ./grammar { Slot }
import ./hint { Hint }
import ./lexicon
import ./partner { Report }
import ./prose { capitalized }
import ./stage { Stage }
import ./story { Mark, Story, Word }

pub type Input =
  | word(Word, Mark?)
  | stop(Mark)
  | world
  | story
  | hint
  | help
  | end
  | blank
  | unreadable

pub fn read(line: Str) -> Input {
  text = unicode.trim(line)
  match text.lower_ascii() {
    "" => return :blank
    "/world" => return :world
    "/story" => return :story
    "/hint" => return :hint
    "/help" => return :help
    "/end" | "/quit" => return :end
    else => {}
  }

  mark = Mark.all.first_where(mark => text.ends_with(mark.text))
  rest = if mark is some(found) { text.trim_suffix(found.text).trim_end() } else { text }
  if rest.is_empty() and mark is some(found) and found.ends_sentence { return :stop(found) }
  :word(Word.of("{rest}") else return :unreadable, mark)
}

const help: List<Text> = [
  "Type one word on each line, and I'll add the next. We tell it in the past tense.",
  "End a sentence with a full stop, after your word or on a line of its own.",
  "Bring in anyone or anything that you like. I'll guess at the words that I don't know.",
  "Make me an offer, and I'll build on it: have someone want or decide to do something,",
  "as in \"She wanted to go to the sea\", or bring in a new person, thing or place.",
  "If you're stuck, /hint suggests some words that would fit.",
  "/world shows who is where, /story shows it all so far, and /end shows what I was up to.",
]

pub fn greeting(session: Game) -> List<Text> {
  scene = session.stage()
  var lines: List<Text> = ["ONE WORD EACH", ""]
  lines += help + [""] + world_lines(scene)
  lines + ["", "I have something in mind. You begin."]
}

// Introduces those who have a name and a noun, as in "Rufus the fox".
fn world_lines(scene: Stage) -> List<Text> {
  var lines = List<Text>()
  for id in scene.world.all(:person) {
    member = scene.member(id)
    if member.name is not none and member.noun is some(noun) {
      lines.push("{scene.label(id)} is the {noun}")
    }
  }

  (lines + scene.facts()).map(fact => "  {sentence(fact)}")
}

fn sentence(text: Str) -> Text { "{capitalized(text)}." }

// The caller deals with `:end`.
pub fn answer(edit session: Game, input: Input) -> List<Text> {
  // Asking for a hint changes nothing.
  claim if input == :hint { identical(session, old session) }

  match input {
    :word(word, mark) => take_turns(edit session, word, mark)
    :stop(mark) => {
      report = session.stop(mark) catch refusal {
        return [refuse_stop(session.tale, session.improviser.sentence, refusal)]
      }

      finished(session, session.tale.words.size, report) + ["Still your turn."]
    }
    :world => world_lines(session.stage())
    :story => if session.tale.words.is_empty() {
      ["Nothing yet."]
    } else {
      wrap(session.tale.text())
    }
    :hint => hint_lines(session.hint())
    :help => help
    :blank | :end => []
    :unreadable => ["One word, please, made of letters. /help says more."]
  }
}

fn take_turns(edit session: Game, word: Word, mark: Mark?) -> List<Text> {
  exchange = session.play(word, mark) catch refusal {
    return [refuse_word(session.improviser.sentence, word, refusal)]
  }

  count = session.tale.words.size
  var lines = List<Text>()
  if (exchange.report else exchange.reply.before) is some(report) {
    lines += finished(session, count - 1, report)
  }

  lines.push("{"Me: {exchange.reply.word}".pad_end(16)} | {session.tale.sentence_up_to(count)}")
  if exchange.reply.after is some(report) { lines += consequences(report) }
  lines
}

const margin = " ".repeat(16) + " | "

fn finished(session: Game, count: Size, report: Report) -> List<Text> {
  ["{margin}{session.tale.sentence_up_to(count)}"] + consequences(report)
}

fn consequences(report: Report) -> List<Text> {
  var lines = List<Text>()
  if not report.skipped.is_empty() {
    lines.push("{margin}  (So first {report.skipped.join(", and ")}.)")
  }

  if not report.changes.is_empty() {
    lines.push("{margin}  (Now {report.changes.join(", and ")}.)")
  }

  if report.fulfilled_hope is not none {
    lines.push(
      "That's just what I was hoping for! Type /end to stop here, or go on: I have a new idea."
    )
  }

  lines
}

fn hint_lines(given: Hint) -> List<Text> {
  quoted = given.words.map(word => "\"{word}\"")
  var lines: List<Text> = match quoted {
    [] => ["I can't think of a word either."]
    [only] => ["You could say {only}."]
    [.., last] => ["You could say {quoted[..quoted.size - 1].join(", ")} or {last}."]
  }

  if given.can_stop { lines.push("Or end the sentence with a full stop.") }
  lines
}

// A refusal is made from the story alone, so that it can't give the hope away.
fn refuse_word(so_far: Draft, word: Word, refusal: Refusal) -> Text {
  match refusal {
    :impossible(reason) => "That can't be: {reason}. Try another word."
    :unfinished => "The sentence can't end at \"{word}\". Try it without the mark."
    :ungrammatical => {
      is_present = lexicon.look_up(word).verbs.any(verb => verb.tense == :stem)
      need = so_far.need()
      if is_present and need == :verb(:past) { return "We're telling this in the past tense." }
      "I can't follow \"{word}\" there. Try {suggestion(need)}."
    }
  }
}

fn refuse_stop(tale: Story, so_far: Draft, refusal: Refusal) -> Text {
  if refusal is :impossible(reason) { return "It can't end there: {reason}." }
  if not tale.is_mid_sentence() { return "There's no sentence to end. Begin one." }
  "The sentence isn't whole yet. Try {suggestion(so_far.need())}."
}

// These depend on the grammar alone, so they give nothing away.
table suggestion(need: Slot?) -> Str {
  some(:phrase(_))                       => "a name, or \"the\" or \"a\""
  some(:noun(_, _)) or some(:head(_, _)) => "a noun or an adjective"
  some(:verb(:past))                     => "a verb in the past tense, such as \"went\" or \"stole\""
  some(:verb(:stem))                     => "a verb such as \"go\" or \"steal\""
  some(:verb(:ongoing))                  => "a verb such as \"going\""
  some(:quality)                         => "an adjective, or \"a\" or \"in\""
  some(:name)                            => "a name that isn't an ordinary word"
  some(:existed)                         => "\"was\""
  some(:to) or some(:toward)             => "\"to\""
  some(:from)                            => "\"from\""
  some(:within)                          => "\"in\""
  else                                   => "\"and\", \"in\", \"with\", an adverb or a full stop"
}

const width = 78

pub fn wrap(text: Str) -> List<Text> {
  var lines = List<Text>(), line = " "
  for word in text.words() {
    if line.size > 1 and line.char_count() + 1 + word.char_count() > width {
      lines.push(replace(edit line, " "))
    }

    line.add(" {word}")
  }

  lines + [line]
}
