// Types lines to a game, or tells whole sentences to a partner, for the tests of other modules.
import ./afterword
import ./dialog
import ./game { Game }
import ./partner { Partner, Thought }

// Returns the lines that answer it.
pub fn type_line(edit session: Game, line: Str) -> List<Text> {
  dialog.answer(edit session, dialog.read(line))
}

// Types each of the words on a line of its own.
pub fn game_after(seed: Int, typed: Str) -> Game {
  var session = Game.new(seed)
  for line in typed.words() { _ = type_line(edit session, line) }
  session
}

// `cheers` has the numbers of the sentences that made the current hope come true.
pub data Telling {
  listener: Partner,
  thoughts: List<Thought> = [],
  count: Int = 0,
  cheers: List<Int> = [],
}

pub fn Telling.new(seed: Int = 11) -> Telling { Telling { listener: Game.new(seed).improviser } }

pub fn Telling.hope(self) -> Text { @listener.aim.hope.narrate(@listener.sentence.stage()) }

pub fn Telling.hear(edit self, words: Str) {
  for word in words.words() { _ = @listener.hear(word) }
}

// Returns the hope after the last sentence.
pub fn Telling.tell(edit self, story: Str) -> Text {
  for sentence in story.split('.') {
    @hear(sentence)
    @count += 1
    if @listener.end_sentence(edit @thoughts).fulfilled_hope is not none { @cheers.push(@count) }
  }

  @hope()
}

// Returns the rest of the sentence, as the partner would mean it to go if the player said `start`.
pub fn Telling.meant_after(self, start: Str) -> Text {
  var game = copy self
  game.hear(start)
  reply = game.listener.reply(edit game.thoughts)
  some(:meant(ending)) = game.thoughts.last_where(each => each is :meant(_)) else panic("no turn")
  if reply.before is none { ending.join(" ") } else { "" }
}

// Returns what the afterword would say of each offer.
pub fn Telling.offers(self) -> List<Text> {
  @listener.offers.all.map(offer => afterword.account_of(offer, @listener.sentence.stage()))
}

// Begins each sentence with "Then" unless the partner begins it, and otherwise says what the
// partner expects. Returns how many more sentences it takes for the latest offer to pay off.
pub fn Telling.oblige(edit self, partner_begins: Bool) -> Int {
  at = @listener.offers.all.size - 1
  if partner_begins { _ = @listener.reply(edit @thoughts) }
  for _ in 0..60 {
    if @listener.offers.all[at].fate is :paid_off(sentence) { return sentence - @count }
    @hear(@listener.expected?.first() else "Then")
    _ = @listener.reply(edit @thoughts)
  }

  panic("the offer never paid off: {@offers()[at]}")
}
