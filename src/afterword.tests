import ./dialog
import ./plain { Facts, has_happened, reasons_against }
import ./tame { Finished, Sitting, Step }
import ./telling { type_line }

test "each turn is shown as it was meant, and nothing of it before" (seed: u32) {
  var session = Game.new(seed), live = dialog.greeting(session), meant = List<Text>()
  for word in "Once a there a who loved it and the the went the to the ate".words() {
    count = session.tale.words.size
    live += type_line(edit session, word)
    if session.tale.words.size > count { meant.push("[{session.tale.words[count + 1]}]") }
  }

  shown = lines(session)
  turns = shown.filter(line => line.contains("["))
  expect turns.size == meant.size
  for index, line in turns {
    expect line.contains(" {index + 1}. ") and line.contains(meant[index])
  }

  :hoped(hope, _) = session.diary[0].thought else panic("a game begins with a hope")
  expect shown.has("I wanted a story in which {hope}.")
  expect not live.any(line => line.contains(hope))
}

test "a game with no words has nothing to show" {
  expect lines(Game.new(1)) == ["", "No story today."]
}

// Returns the lines that tell of hopes, plans and turns.
fn notes_of(session: Game) -> List<Text> {
  shown = lines(session)
  start = shown.find_where(line => line.starts_with("I wanted")) else return []
  end = shown.find("  We stopped before it happened.") else panic("the last hope has no end")
  expect shown[end + 1..end + 4] == ["", "YOUR OFFERS", ""]
  shown[start..end].filter(line => line != "")
}

// Reads the afterword as the player would, and checks each line against what was seen in the game.
data Audit {
  unread: List<Text> = [],
  hope: Text = "",
  is_own: Bool = true,
  set_aside: List<Text> = [],  // its own plots
  plan: List<Text>? = none,    // the latest for this hope
  turn: Int = 0,
  kinds_seen: Set<Text> = Set(),
}

// Removes the next line if it has this beginning, and returns the rest without its last mark.
fn Audit.take_line(edit self, opening: Str) -> Text? {
  rest: Text = try @unread.first()?.strip_prefix(opening)
  _ = @unread.remove(0)
  @kinds_seen.add(opening)
  rest.first_bytes(rest.size - 1)
}

fn Audit.take_hope(edit self) {
  offer = @take_line("You offered: ")
  is_resumed = offer is none and @take_line("Back to my own idea") is not none
  @hope = @take_line("I wanted a story in which ") else panic("a new hope is missing")
  expect offer is not some(text) or @hope.contains(text)
  if is_resumed {
    _ = @set_aside.remove(@set_aside.find(@hope) else panic("never set aside: {@hope}"))
  }

  @is_own = offer is none
  @plan = none
}

// A hope ends with a sentence exactly if that fulfills it or rules it out. Any other can only be
// set aside for an offer.
fn Audit.check_verdict(edit self, ended: Finished) {
  came_true = @take_line("  It came true") is not none
  reason = if came_true { none } else { @take_line("  I had to give that up: ") }
  if ended.was_read and ended.before.wanted(@hope) is some(wanted) {
    reasons = reasons_against(wanted, ended.after)
    expect (ended.text, @hope, came_true) == (ended.text, @hope, has_happened(wanted, ended.after))
    expect if reason is some(given) { reasons.has(given) } else { came_true or reasons.is_empty() }
  }

  if came_true or reason is not none {
    @take_hope()
  } else if @take_line("  I set that aside for your offer") is not none {
    if @is_own { @set_aside.push(@hope) }
    @take_hope()
    expect not @is_own
  }
}

// A hope is only dropped early if it's still possible, and the intended sentence rules it out.
fn Audit.check_foresight(edit self, facts: Facts, intended: Str) {
  reason = @take_line("  I gave that up, as I saw the sentence heading here: ") else return
  wanted = facts.wanted(@hope) else panic("a new character is always possible")
  expect reasons_against(wanted, Facts { ..facts, lost: [] }) == []
  if facts.after(tame.bare(intended)) is some(soon) {
    expect reasons_against(wanted, soon).has(reason) and not has_happened(wanted, soon)
  }

  @take_hope()
}

// The plan that stands, whether or not it's new, can be carried out from here with no step missing
// and none to spare, and then the hope can come true.
fn Audit.check_plan(edit self, facts: Facts) {
  if @take_line(if @plan is none { "  Plan: " } else { "  New plan: " }) is some(text) {
    steps = text.split_text(", then ").map(step => copy step)
    @plan = steps.filter(step => step != "nothing more to arrange")
  }

  steps = @plan else panic("there's no plan for {@hope}")
  wanted = facts.wanted(@hope) else return
  expect reasons_against(wanted, Facts { ..facts, lost: [] }) == []
  var imagined = copy facts
  for step in steps + [@hope] {
    next = imagined.after(step) else panic("can't do this: {step}")
    expect (step, next.skipped) == (step, []) and next.lines() != imagined.lines()
    imagined = next
  }

  expect has_happened(wanted, imagined)
}

// `rest` is what the partner was expecting after its word, as seen at the time.
fn Audit.check_turn(edit self, step: Step, word: Str, rest: [Text]) {
  intended = "{step.lead} {word} {rest.join(" ")}"
  @check_foresight(step.facts, intended)
  @check_plan(step.facts)

  @turn += 1
  shown = "{step.lead} [{word}] {rest.join(" ")}".trim()
  expect @unread.remove(0) == "{"{@turn}".pad_start(6)}. {shown}."

  // It didn't mean to spoil its own plot.
  if step.facts.wanted(@hope) is some(wanted)
      and step.facts.after(tame.bare(intended)) is some(soon) {
    expect has_happened(wanted, soon) or reasons_against(wanted, soon) == []
  }
}

fn audit_game(seed: Int) -> Audit {
  var sitting = Sitting.new(seed), audit = Audit {}, notes = List<Text>()
  for _ in 0..60 {
    hope = sitting.session.improviser.aim.hope.narrate(sitting.session.stage())
    step = sitting.step() else continue

    // The earlier lines stand, and the new ones are about this turn.
    earlier = replace(edit notes, notes_of(sitting.session))
    expect notes[..earlier.size] == earlier
    audit.unread = copy notes[earlier.size..]
    was_fulfilled = audit.unread.count(line => line == "  It came true!")
    expect step.printed.count(line => line.contains("what I was hoping for")) == was_fulfilled

    if earlier.is_empty() { audit.take_hope() }
    expect audit.hope == hope
    if step.first is some(ended) {
      audit.check_foresight(ended.before, ended.text)
      audit.check_verdict(ended)
    }

    improviser = sitting.session.improviser
    if step.word is some(word) { audit.check_turn(step, word, improviser.expected else []) }
    if step.second is some(ended) { audit.check_verdict(ended) }
    expect audit.unread == [] and audit.hope == improviser.aim.hope.narrate(sitting.session.stage())
  }

  audit
}

test "every hope, plan, intention and reason agrees with the game as it was played" (seed: u32) {
  set_time_limit(120s)
  _ = audit_game(seed)
}

test "those games have every kind of line that an afterword can have" {
  set_time_limit(120s)
  var kinds = Set<Text>()
  for seed in 0..42 { kinds.add_all(audit_game(seed).kinds_seen) }
  expect kinds.size == 9
}
