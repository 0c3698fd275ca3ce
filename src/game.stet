// A game is a story, a partner, and the diary of what the partner was thinking.
import random
import ./opening
import ./partner { Partner, Reply, Report, Thought }
import ./stage { Stage }
import ./story { Mark, Story, Word }

// `position` is how many words the story had when the thought came.
pub data Note { position: Size, thought: Thought }

// `report` is there if the player ended a sentence.
pub data Exchange { report: Report?, reply: Reply }

pub type Game {
  pub readonly tale: Story,
  pub readonly improviser: Partner,
  pub readonly diary: List<Note>,
}

pub fn Game.new(seed: Int) -> Game {
  var rng = random.new(seed), thoughts = List<Thought>()
  scene = opening.set_scene(edit rng)
  improviser = Partner.new(scene, rng, edit thoughts)
  Game { tale: Story.new(), improviser, diary: notes(0, thoughts) }
}

// Returns the stage as the finished sentences have left it.
pub fn Game.stage(self) -> read Stage { @improviser.sentence.stage() }

fn notes(position: Size, thoughts: [Thought]) -> List<Note> {
  thoughts.map(thought => Note { position, thought })
}

// Takes the player's turn, and then the partner's. A word is only accepted once the partner has an
// answer to it, so a word that's refused changes nothing.
pub fn Game.play(edit self, word: Word, mark: Mark?) -> Exchange {
  // Each side adds one word, after all of the earlier ones.
  claim if succeeds {
    @tale.words.size == old @tale.words.size + 2
      and @tale.words[..old @tale.words.size] == old @tale.words
      and @tale.words.last() == result.reply.word
  }

  claim if succeeds { @improviser.has_way_out() }
  claim if fails { identical(self, old self) }

  // What's gone stays gone.
  claim @stage().world.follows(old @stage().world)

  // Nothing changes unless the story shows a sentence ending at one of the two words.
  claim if succeeds
      and @tale.is_mid_sentence()
      and not @tale.is_sentence_start(@tale.words.size - 1) {
    identical(@stage(), old @stage())
  }

  var improviser = copy @improviser, thoughts = List<Thought>()
  written = improviser.hear(word)
  report: Report? = if mark is some(stop) and stop.ends_sentence {
    improviser.end_sentence(edit thoughts)
  } else {
    none
  }

  reply = improviser.reply(edit thoughts)

  @improviser = improviser
  @tale.add(written)
  if mark is some(given) { @tale.punctuate(given) }
  if reply.before is not none { @tale.punctuate(:period) }
  @diary.append(notes(@tale.words.size, thoughts))
  @tale.add(reply.word)
  if reply.after is not none { @tale.punctuate(:period) }
  Exchange { report, reply }
}

// Ends the sentence at the partner's word. It's still the player's turn.
pub fn Game.stop(edit self, mark: Mark) -> Report {
  require mark.ends_sentence

  claim @tale.words == old @tale.words
  claim if fails { identical(self, old self) }
  claim @stage().world.follows(old @stage().world)

  var improviser = copy @improviser, thoughts = List<Thought>()
  report = improviser.end_sentence(edit thoughts)
  @improviser = improviser
  @tale.punctuate(mark)
  @diary.append(notes(@tale.words.size, thoughts))
  report
}
