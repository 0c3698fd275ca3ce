// A game is a story, a partner, and the diary of what the partner was thinking.
import random
import ./draft { Draft, Refusal }
import ./hint { Hint }
import ./opening
import ./partner { Partner, Reply, Report, Thought }
import ./prose { capitalized }
import ./stage { Stage }
import ./steering
import ./story { Mark, Story, Word }

// `position` is how many words the story had when the thought came.
pub data Note { position: Size, thought: Thought }

// `report` is there if the player ended a sentence.
pub data Exchange { report: Report?, reply: Reply }

pub type Game {
  pub readonly tale: Story,
  pub readonly improviser: Partner,
  pub readonly diary: List<Note>,
}
  // The story and the partner agree on whether a sentence is under way, and one that is can be
  // finished.
  claim @tale.is_mid_sentence() == not @improviser.said.is_empty()
  claim @improviser.has_way_out()

  // The diary has one intended ending for each of the partner's words.
  claim @tale.words.size == 2 * @diary.count(note => note.thought is :meant(_))

pub fn Game.new(seed: Int) -> Game {
  var rng = random.new(seed), thoughts = List<Thought>()
  scene = opening.set_scene(edit rng)
  improviser = Partner.new(scene, rng, edit thoughts)
  Game { tale: Story.new(), improviser, diary: notes(0, thoughts) }
}

// Returns the stage as the finished sentences have left it.
pub fn Game.stage(self) -> read Stage { @improviser.sentence.stage() }

pub fn Game.hint(self) -> Hint { hint.for_player(@tale, @improviser.sentence) }

fn notes(position: Size, thoughts: [Thought]) -> List<Note> {
  thoughts.map(thought => Note { position, thought })
}

// Takes the player's turn, and then the partner's. A word is only accepted once the partner has an
// answer to it, so a word that's refused changes nothing.
pub fn Game.play(edit self, word: Word, mark: Mark?) -> Exchange {
  // Each side adds one word, after all of the earlier ones.
  claim if succeeds {
    @tale.words.size == old @tale.words.size + 2
      and @tale.words[..old @tale.words.size] == old @tale.words
      and @tale.words.last() == result.reply.word
  }

  // The player's word is written down as it was typed, but for a capital that begins a sentence.
  claim if succeeds {
    @tale.words[old @tale.words.size] == as_written(old @tale, word)
  }

  // The word that the partner was counting on is accepted, and so is any that makes a whole and
  // possible sentence.
  claim if old @tale.is_mid_sentence()
      and old @improviser.expected is some(words)
      and words.first() == word
      and not is_full_stop(mark) {
    succeeds
  }

  claim if makes_sentence(old @improviser.sentence, as_written(old @tale, word)) { succeeds }

  // Any other is refused only for a reason that follows from the words, and that changes nothing.
  claim if fails reason {
    refusal(old @improviser.sentence, as_written(old @tale, word), mark) == reason
  }

  claim if fails { identical(self, old self) }

  // A word that has such a reason is refused, unless it's the one that the partner was counting on.
  claim if succeeds and not is_expected(old @improviser, word) {
    refusal(old @improviser.sentence, as_written(old @tale, word), mark) is none
  }

  // What's gone stays gone.
  claim @stage().world.follows(old @stage().world)

  // Nothing changes unless the story shows a sentence ending at one of the two words.
  claim if succeeds
      and @tale.is_mid_sentence()
      and not @tale.is_sentence_start(@tale.words.size - 1) {
    identical(@stage(), old @stage())
  }

  // The facts, and the readings of any sentence under way, follow from the story as it's written.
  claim if succeeds {
    identical(
      @improviser.sentence,
      read_on(
        read_on(old @improviser.sentence, @tale, old @tale.words.size),
        @tale,
        old @tale.words.size + 1,
      ),
    )
  }

  // The diary is only added to, and gets the ending that the partner has in mind as it speaks.
  claim (old @diary).is_prefix_of(@diary)
  claim if succeeds {
    every note in @diary[old @diary.size..] {
      note.position == @tale.words.size - 1
        and (note.thought is not :meant(ending)
          or @improviser.had_in_mind(ending, result.reply.word))
    }
  }

  var improviser = copy @improviser, thoughts = List<Thought>()
  written = improviser.hear(word)
  prove identical(improviser.sentence, @improviser.sentence.with_word(written))
  prove improviser.said.last() == written
  prove if makes_sentence(@improviser.sentence, as_written(@tale, word)) {
    improviser.sentence.can_finish_with([])
  }

  report: Report? = if mark is some(stop) and stop.ends_sentence {
    improviser.end_sentence(edit thoughts)
  } else {
    none
  }

  reply = improviser.reply(edit thoughts)
  prove improviser.agenda.spares_children(improviser.sentence.stage())
  prove improviser.offers.spares_children(improviser.sentence.stage())

  @improviser = improviser
  @tale.add(written)
  if mark is some(given) { @tale.punctuate(given) }
  if reply.before is not none { @tale.punctuate(:period) }
  @diary.append(notes(@tale.words.size, thoughts))
  @tale.add(reply.word)
  if reply.after is not none { @tale.punctuate(:period) }
  spec at = old @tale.words.size
  prove @tale.is_sentence_start(at + 1) == (report is not none or reply.before is not none)
  prove @tale.is_sentence_start(at + 2) == (reply.after is not none)
  Exchange { report, reply }
}

// The next six are only for claims. They're a check on the code, so the code mustn't use them.
fn as_written(tale: Story, word: Word) -> Text {
  if tale.is_mid_sentence() { word } else { capitalized(word) }
}

fn is_full_stop(mark: Mark?) -> Bool { mark is some(:period | :exclamation | :question) }

fn is_expected(improviser: Partner, word: Str) -> Bool {
  improviser.expected?.first() is some(next) and next.equals_no_case_ascii(word)
}

fn makes_sentence(sentence: Draft, word: Str) -> Bool {
  _ = sentence.with_word(word).close() catch _ { return false }
  true
}

fn refusal(sentence: Draft, word: Str, mark: Mark?) -> Refusal? {
  longer = sentence.with_word(word) catch reason { return reason }
  if not is_full_stop(mark) { return steering.refusal(longer, word) }
  _ = longer.close() catch reason { return reason }
  none
}

fn read_on(sentence: Draft, tale: Story, at: Size) -> Draft {
  longer = sentence.with_word(tale.words[at])
  if tale.is_sentence_start(at + 1) { longer.next_sentence() } else { longer }
}

// Ends the sentence at the partner's word. It's still the player's turn.
pub fn Game.stop(edit self, mark: Mark) -> Report {
  require mark.ends_sentence

  claim @tale.words == old @tale.words
  claim succeeds == (old @improviser.sentence).can_finish_with([])
  claim if fails { identical(self, old self) }
  claim if succeeds {
    not @tale.is_mid_sentence()
      and identical(@improviser.sentence, (old @improviser.sentence).next_sentence())
  }

  claim @stage().world.follows(old @stage().world)
  claim (old @diary).is_prefix_of(@diary)

  var improviser = copy @improviser, thoughts = List<Thought>()
  report = improviser.end_sentence(edit thoughts)
  @improviser = improviser
  @tale.punctuate(mark)
  @diary.append(notes(@tale.words.size, thoughts))
  report
}

// A proof that each word of a hint is accepted if it's played next. Nothing calls this.
pub fn accepts_hinted_word(take session: Game, at: Size) -> Bool {
  claim result

  word = session.hint().words.get(at) else return true
  _ = session.play(word, none) catch _ { return false }
  true
}

// A proof that a hint offers a full stop exactly if one would be accepted. Nothing calls this.
pub fn hints_at_stop_truly(take session: Game) -> Bool {
  claim result

  can_stop = session.hint().can_stop
  _ = session.stop(:period) catch _ { return not can_stop }
  can_stop
}
