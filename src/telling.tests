// Tells whole sentences to a partner, for the tests of other modules.
import ./afterword
import ./game { Game }
import ./partner { Partner, Thought }

// `cheers` has the numbers of the sentences that made the current hope come true.
pub data Telling {
  listener: Partner,
  thoughts: List<Thought> = [],
  count: Int = 0,
  cheers: List<Int> = [],
}

pub fn Telling.new(seed: Int = 11) -> Telling { Telling { listener: Game.new(seed).improviser } }

pub fn Telling.hope(self) -> Text { @listener.aim.hope.narrate(@listener.sentence.stage()) }

pub fn Telling.hear(edit self, words: Str) {
  for word in words.words() { _ = @listener.hear(word) }
}

// Returns the hope after the last sentence.
pub fn Telling.tell(edit self, story: Str) -> Text {
  for sentence in story.split('.') {
    @hear(sentence)
    @count += 1
    if @listener.end_sentence(edit @thoughts).fulfilled_hope is not none { @cheers.push(@count) }
  }

  @hope()
}

// Returns what the afterword would say of each offer.
pub fn Telling.offers(self) -> List<Text> {
  @listener.offers.all.map(offer => afterword.account_of(offer, @listener.sentence.stage()))
}
