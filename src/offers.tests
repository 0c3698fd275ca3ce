import random { Rng }
import ./afterword
import ./draft { Draft }
import ./plain { Act, Facts, has_happened, reasons_against }
import ./sample { draft_of, filled, mab, rufus, small_stage, wishes_in }
import ./telling { Telling }

// Returns what the afterword would say of the story's offers. The partner says the words in
// brackets.
fn listed(story: Str, goal: Hope = :new_character) -> Text {
  var ledger = Offers.new(), sentence = Draft.new(small_stage())
  for text in story.split('.') {
    var spoken = List<Size>()
    for at, word in text.words().list() {
      if word.starts_with("[") { spoken.push(at) }
      sentence = sentence.with_word(word.trim_prefix("[").trim_suffix("]"))
    }

    outcome = sentence.close().outcome
    ledger.note_sentence(sentence.stage().world, outcome, goal, spoken)
    sentence = sentence.sequel(outcome.stage)
  }

  ledger.all.map(offer => afterword.account_of(offer, sentence.stage())).join(" ")
}

test "a wish stays open until it happens or can't" {
  (sequel, fate) = each(
    ("Rufus kissed Mab", "still open"),
    ("Mab married Rufus in the cave", "paid off in sentence 2"),
    ("Mab laughed. Rufus married Mab in the cave and died", "paid off in sentence 3"),
    ("Rufus married Mab", "lost, as Rufus is already married"),
    ("The cave collapsed", "lost, as the cave is gone for good"),
  )

  expect listed("Rufus wanted to marry Mab in the cave. {sequel}")
    == "Sentence 1, Rufus married Mab at the cave: {fate}."
}

test "what became of an offer never changes" {
  expect listed("Rufus wanted the key. Rufus took it. Rufus ate it")
    == "Sentence 1, Rufus took the key: paid off in sentence 2."
  expect listed("Rufus wanted to wed Mab. Mab wed the dragon. The dragon died. Rufus wed Mab")
    == "Sentence 1, Rufus married Mab: lost, as Mab is already married."
}

test "a wish is no offer if it's impossible or already so at the full stop" {
  story = each(
    "Mab died. Rufus wanted to marry Mab",
    "Rufus wanted to marry Mab and died",
    "Rufus wanted to marry himself",
    "Rufus wanted Mab",
    "The key wanted the cake",
    "Mab wanted to give the cake to Rufus and he stole it",
  )

  expect listed(story) == ""
}

test "a wish that's open isn't offered again, but one that's over can be" {
  again = each("Rufus wanted to marry Mab", "Mab longed to wed Rufus")
  expect listed("Rufus wanted to marry Mab and {again}. {again}")
    == "Sentence 1, Rufus married Mab: still open."
  expect listed("Rufus wanted the key. Rufus took it and dropped it and wanted it")
    == "Sentence 1, Rufus took the key: paid off in sentence 2. Sentence 2, Rufus took the key: still open."
  expect listed("Rufus wanted to eat the cake. Rufus wanted to eat it in the cave")
    .contains("Sentence 2, Rufus ate the cake at the cave")
}

fn offered(sentence: Str) -> Text {
  listed(sentence).replace("Sentence 1, ", "").replace(": still open.", ";")
}

test offered {
  "Rufus found [a] hat"                   => "the hat;"
  "Rufus found a [hat]"                   => ""
  "Rufus took the key"                    => ""
  "Mab cast a spell"                      => ""
  "Mab met a [wombat] named Bob"          => "Bob;"
  "Mab met a wombat named [Bob]"          => "Bob;"
  "Mab met a [wombat] named [Bob]"        => ""
  "Mab rose and found a [rose]"           => ""
  "Mab found a [hat] and dropped the hat" => ""
  "Mab ate the [cake] and baked a cake"   => "the cake;"
  "Mab ate a pear"                        => ""
  "Mab never met a monk"                  => "the monk;"
  "Mab gave a hat to a monk in an inn"    => "the hat; the monk; the inn;"
  "A monk wanted to hide a hat in an inn" => "the monk hid the hat at the inn;"
  "Mab found a hat and Rufus wanted it"   => "Rufus took the hat;"
  "Mab wanted a hat and a ring"           => "Mab took the hat; the ring;"
  "Mab met a monk and wanted the key"     => "the monk; Mab took the key;"
  "Mab wanted a hat and took it"          => "the hat;"
  "Mab [wanted] a [hat]"                  => "Mab took the hat;"
  "Mab wanted to marry a boy"             => "the boy;"
  "A girl named Alice longed to wed Bob"  => "Alice; Bob;"
  "Two kids wanted to marry Mab"          => "the kids;"
  "A baby wanted the key"                 => "the baby took the key;"
  "Mab wanted to marry an uncle"          => "Mab married the uncle;"
}

test "a newcomer pays off only in the partner's hope, even one that does away with them" {
  hat = small_stage().world.size()
  feast = Hope.event(Event { actor: rufus, deed: :destroy(hat, :eat) })
  wedding = Hope.event(Event { actor: rufus, deed: :marry(mab) })
  (goal, sequel, fate) = each(
    (feast, "Rufus ate the hat", "paid off in sentence 2"),
    (feast, "Mab ate the hat", "lost, as the hat is gone for good"),
    (feast, "Rufus gave the hat to Mab", "still open"),
    (wedding, "Rufus married Mab", "still open"),
  )

  expect listed("Rufus found a hat. {sequel}", goal) == "Sentence 1, the hat: {fate}."
}

// Each has a deed as it's wished for, and as it's told.
const joint_deeds: List<(Text, Text)> = [
  ("eat the cake", "ate the cake"),
  ("eat the cake", "ate the key and the cake"),
  ("eat the cake in the cave", "ate the cake in the cave"),
  ("kill the dragon", "slew the dragon"),
  ("kill the dragon with the key", "slew the dragon with the key"),
  ("kill the dragon with the key", "slew the dragon with a spoon and the key"),
  ("smash the key", "smashed the key"),
  ("burn the cave", "burned the cave"),
  ("give the key to the dragon", "gave the key to the dragon"),
  ("put the key in the cave", "hid the key in the cave"),
]

test "a wish and a hope come true for each who does the deed, and for nobody else" {
  set_time_limit(120s)
  (wished, told) = each(joint_deeds)
  for (sentence, doers) in [
    ("Rufus DEED", "Rufus"),
    ("Rufus and Mab DEED", "Rufus Mab"),
    ("Bob and Mab and Rufus DEED", "Rufus Mab Bob"),
    ("Mab DEED with Bob", "Mab Bob"),
    ("Mab and Bob laughed and DEED", "Mab Bob"),
    ("Mab and Bob laughed and they DEED", "Mab Bob"),
    ("Rufus kissed Mab and Bob laughed and DEED", "Bob"),
    ("Mab DEED beside Bob", "Mab"),
    ("Rufus and Mab never DEED", ""),
  ] {
    for wisher in ["Rufus", "Mab", "Bob"] {
      past = "Bob laughed. {wisher} wanted to {wished}"
      text = sentence.replace("DEED", told)
      did_it = doers.words().has(wisher)
      expect (past, text, listed("{past}. {text}").contains("paid off in sentence 3"))
        == (past, text, did_it)

      wishing = draft_of(past).close().outcome
      outcome = draft_of("{past}. {text}").close().outcome
      expect Hope.event(wishing.wishes[0].event).came_true(wishing.stage.world, outcome) == did_it

      // Nor is it an offer, if its own sentence goes on to tell it.
      if did_it { expect wishes_in("{past} but {text}") == "" }
    }
  }
}

test "a wished weapon that isn't named has to be in the wisher's own hand" {
  (wished, told) = each(
    ("kill the dragon", "slew the dragon"),
    ("marry Mab", "married"),
    ("eat the cake", "ate the cake"),
  )
  doers = each("Rufus and Mab", "Mab and Rufus")
  holder = each("Rufus", "Mab")
  account = listed("Rufus wanted to {wished} with the key. {holder} took the key. {doers} {told}")

  // His wish to marry her is the same as hers to marry him.
  expect account.contains(if holder == "Rufus" or told == "married" { "paid off" } else { "lost" })
}

test "of two who take a thing, only the one who gets it has their wish" {
  expect listed("Rufus wanted the key. Mab and Rufus took the key").ends_with("still open.")
}

// The rest is a plain model of offers and hopes, written from README.md and NOTES.md. It works on
// printed words. An offer's `text` is a wish, or a newcomer's label. It's open while it has no
// `fates`, and else any of those is true.
data Entry { sentence: Int, text: Text, wish: Act?, fates: List<Text> = [] }

// `own` is the partner's own plot while it has one, and `plot` is for the newcomer who comes first.
data Model { facts: Facts, entries: List<Entry> = [], own: Text?, plot: (Text, Text)? = none }

// Each has a deed as it's told, and as it's wished for.
const deeds: List<(Text, Text)> = [
  ("A went to L", "go to L"),
  ("A took T", "steal T"),
  ("A gave T to R", "give T to R"),
  ("A hid T at L", "put T in L"),
  ("A ate T", "eat T"),
  ("A smashed T", "smash T"),
  ("A slew W with I", "kill W with I"),
  ("A married W", "marry W"),
  ("A married W at L", "marry W in L"),
]

const unused_nouns = """
  monk nun king frog otter tailor baby girl uncle hat boot egg spoon pear candle inn barn lake hill
  """

// Returns true for a wedding of one of these.
fn weds(act: Act, labels: [Str]) -> Bool {
  act.verb == "married" and labels.any(label => act.cast.values().has(label))
}

// Returns who is to stand for each capital. They're all different, and may be gone.
fn draw_cast(shape: Str, facts: Facts, may_be_new: Bool, edit rng: Rng) -> Map<Text, Text>? {
  var cast = Map<Text, Text>()
  for slot in shape.words().filter(word => not plain.kinds_for(word).is_empty()) {
    var labels = facts.beings.keys().filter(label => {
      plain.kinds_for(slot).has(facts.beings[label].kind)
        and (not facts.beings[label].is_gone or rng.chance(0.1))
    })

    // Once the nameless king is dead, "the king" means one who has a name.
    labels.retain(label => facts.known(facts.clauses(label)[0][0]) == label)
    if may_be_new and rng.chance(0.15) {
      nouns = unused_nouns.words().filter(noun => not facts.beings.has("the {noun}"))
      labels =
        nouns.map(noun => "a {noun}").filter(label => plain.begins(slot, facts.clauses(label)[0]))
    }

    cast[slot] = try rng.choice(labels.filter(label => not cast.values().has(label)))
  }

  cast
}

fn is_so(wish: Act, facts: Facts) -> Bool {
  match wish.verb {
    "went" => facts.beings[wish.who("A")].at == wish.who("G")
    "took" => facts.beings[wish.who("T")].holder == wish.who("A")
    "gave" => facts.beings[wish.who("T")].holder == wish.who("R")
    "hid" =>
      facts.beings[wish.who("T")].holder == "" and facts.beings[wish.who("T")].at == wish.who("L")
    else => false
  }
}

// One can go somewhere or take something by any means, and in passing.
fn happened(text: Str, wish: Act, facts: Facts) -> Bool {
  if wish.verb is not ("went" | "took") { return has_happened(wish, facts) }
  is_so(wish, facts) or facts.skipped.has(text)
}

fn is_over(hope: Str, before: Facts, after: Facts) -> Bool {
  wanted = before.wanted(hope) else return after.beings.any(
    (label, being) => being.kind == :person and not before.beings.has(label)
  )
  has_happened(wanted, after) or not reasons_against(wanted, after).is_empty()
}

// Returns true if the sentence made the hope come true.
fn Model.follow(edit self, number: Int, after: Facts, hope: Str) -> Bool {
  before = replace(edit @facts, after)
  wanted = before.wanted(hope)
  came_true = if wanted is some(act) {
    happened(hope, act, after)
  } else {
    is_over(hope, before, after)
  }

  for edit entry in @entries {
    if not entry.fates.is_empty() { continue }
    has_paid = if entry.wish is some(wish) {
      happened(entry.text, wish, after)
    } else {
      came_true and wanted is some(act) and act.cast.values().has(entry.text)
    }

    reasons = reasons_against(
      entry.wish else Act { verb: "", cast: Map.of_pairs([("A", entry.text)]) },
      after,
    )
    entry.fates = if has_paid {
      ["paid off in sentence {number}"]
    } else {
      reasons.map(reason => "lost, as {reason}")
    }
  }

  if @own is some(own) and is_over(own, before, after) { @own = none }
  if @plot is some((_, plot)) and is_over(plot, before, after) { @plot = none }
  came_true
}

fn Model.hear_wish(edit self, number: Int, text: Str) {
  wish = @facts.wanted(text) else panic("not a wish: {text}")
  if weds(wish, ["the baby", "the girl"]) { return }
  mirrored = filled("W married A", wish.cast)
    + (if wish.who("L") == "" { "" } else { " at {wish.who("L")}" })
  is_open = @entries.any(
    entry => entry.fates.is_empty()
      and (entry.text == text or (wish.verb == "married" and entry.text == mirrored))
  )
  if not is_open and not is_so(wish, @facts) and reasons_against(wish, @facts).is_empty() {
    @entries.push(Entry { sentence: number, text, wish })
  }
}

fn Model.check_hope(edit self, hope: Text) {
  open = @entries.filter(entry => entry.fates.is_empty())
  if open.last_where(entry => entry.wish is not none) is some(latest) {
    expect hope == latest.text
    return
  }

  expect @facts.wanted(hope) is not some(act)
    or not weds(act, ["the baby", "the girl", "the uncle"])
  kinds: List<Kind> = [:person, :thing, :place]
  if open.min_by(entry => kinds.find(@facts.beings[entry.text].kind) else 0) is some(first) {
    expect @facts.wanted(hope) is some(plot) and plot.cast.values().has(first.text)
    expect @plot is not some((newcomer, plot)) or newcomer != first.text or plot == hope
    @plot = (first.text, hope)
    return
  }

  expect hope == (@own else hope)
  @own = hope
}

// Returns what became of the offers.
fn check_drawn_story(seed: Int) -> List<Text> {
  var game = Telling.new(seed), rng = random.new(seed + 1)
  var model = Model { facts: Facts.of(game.listener.sentence.stage()), own: game.hope() }
  for _ in 0..40 {
    is_wish = rng.chance(0.25)
    (told, wished) = rng.choice(deeds) else panic("no deeds")
    cast = draw_cast(told, model.facts, may_be_new: not is_wish, edit rng) else continue
    hope = game.hope()
    deed = if not is_wish and rng.chance(0.4) { copy hope } else { filled(told, cast) }
    sentence = if is_wish { filled("A wanted to {wished}", cast) } else { copy deed }
    if not game.listener.sentence.can_finish_with(sentence.words().map(word => "{word}")) {
      continue
    }

    after = if is_wish {
      Facts { ..model.facts, subject: cast["A"], acts: [], skipped: [], lost: [] }
    } else {
      model.facts.after(deed) else continue
    }

    // With fewer left, a newcomer may have no plot.
    if Kind.all.any(
      kind => after.beings.count((_, being) => being.kind == kind and not being.is_gone) < 2
    ) {
      continue
    }

    known = model.facts.beings.keys()
    _ = game.tell(sentence)
    expect (sentence, game.cheers.has(game.count))
      == (sentence, model.follow(game.count, after, hope))
    if is_wish { model.hear_wish(game.count, deed) }
    for label in sentence.words().map(word => "the {word}") {
      if not known.has(label) and after.beings.get(label)?.is_gone == false {
        model.entries.push(Entry { sentence: game.count, text: label, wish: none })
      }
    }

    model.check_hope(game.hope())
    expect game.offers().size == model.entries.size
    for at, line in game.offers() {
      entry = model.entries[at]
      fates: List<Text> = if entry.fates.is_empty() { ["still open"] } else { copy entry.fates }
      expect fates.map(fate => "Sentence {entry.sentence}, {entry.text}: {fate}.").has(line)
    }
  }

  model.entries.map(entry => {
    "{if entry.wish is none { "newcomer" } else { "wish" }} {entry.fates.first()?.first_bytes(4) else "open"}"
  })
}

test "the offers and the hopes agree with a plain model" (seed: u32) {
  set_time_limit(120s)
  _ = check_drawn_story(seed)
}

test "those stories have wishes and newcomers that pay off, are lost and stay open" {
  set_time_limit(120s)
  expect Set.of(List.filled_by(20, seed => check_drawn_story(seed)).join([])).size == 6
}

test "the model follows two stories that once misled it" {
  _ = check_drawn_story(each(2852073362, 1087751468))
}
