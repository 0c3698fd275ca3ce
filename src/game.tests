import ./wild

fn last_ending(session: Game) -> List<Text> {
  note = session.diary.last_where(note => note.thought is :meant(_)) else panic("no turn yet")
  :meant(ending) = note.thought else panic("not an ending")
  ending
}

test "the rules hold against a wild player" (seed: u32) {
  set_time_limit(120s)
  var session = Game.new(seed), rng = random.new(seed)
  for _ in 0..80 {
    before = copy session
    word = wild.word(session.stage(), edit rng)
    exchange = session.play(word, if rng.chance(0.15) { :period } else { none }) catch _ {
      expect session.tale.text() == before.tale.text() and session.diary == before.diary
      continue
    }

    // One word each, and the earlier ones stand.
    count = before.tale.words.size
    expect session.tale.words.size == count + 2 and session.tale.words[..count] == before.tale.words
    expect session.tale.words[count].equals_no_case_ascii(word)
    expect session.tale.words[count + 1] == exchange.reply.word

    // The diary has what was really meant, and that can still be said.
    ending = last_ending(session)
    expect ending[0].equals_no_case_ascii(exchange.reply.word)
    expect session.tale.is_mid_sentence() == (ending.size > 1)
    if ending.size > 1 {
      expect session.improviser.sentence.finish(ending[1..]) succeeds
      var obliging = copy session
      expect obliging.play(ending[1], none) succeeds
    }

    was = before.stage().world
    now = session.stage().world
    for id in 0..was.size() { expect now.is_gone(id) or not was.is_gone(id) }
    if session.improviser.aim.hope is :event(wanted) {
      expect wanted.participants().all(id => not now.is_gone(id))
      expect wanted.deed is not :marry(other)
        or [wanted.actor, other].all(
          id => session.stage().member(id).noun is not ("baby" | "toddler")
        )
    }

    // No offer goes missing, and none is left open once it's impossible.
    made = session.improviser.offers.all
    for at, earlier in before.improviser.offers.all {
      expect made[at].idea == earlier.idea and (earlier.fate == :open or made[at] == earlier)
    }

    expect made.all(offer => offer.fate != :open or offer.idea.obstacle(now) is none)
  }
}

test "a player who reads the partner's mind soon makes its hope come true" (seed: u32) {
  set_time_limit(120s)
  var session = Game.new(seed)
  _ = session.play("then", none)
  for _ in 0..20 {
    ending = last_ending(session)
    exchange = session.play(ending.get(1) else "then", none)
    reports = [exchange.reply.before, exchange.reply.after].filter_map(report => report)
    expect reports.all(report => report.skipped.is_empty())
    if reports.any(report => report.fulfilled_hope is not none) { return }
  }

  panic("the plot never came off: {session.tale.text()}")
}

test "a sentence can't be stopped before it's whole" {
  var session = Game.new(1)
  expect session.stop(:period) fails :unfinished
  expect session.play("the", :period) fails :unfinished
  expect session.tale.words.is_empty()
}

test "a newcomer is offered just if the player's own word brought it in" (seed: u32) {
  set_time_limit(120s)
  var session = Game.new(seed), rng = random.new(seed)
  for _ in 0..60 {
    _ = session.play(wild.word(session.stage(), edit rng), none) catch _ { continue }
  }

  scene = session.stage()
  var typed = Set<Text>(), spoken = Set<Text>()
  for at, word in session.tale.words {
    if at % 2 == 0 { typed.add(word.lower_ascii()) } else { spoken.add(word.lower_ascii()) }
  }

  made = session.improviser.offers.all
  for id in Game.new(seed).stage().world.size()..scene.world.size() {
    words = [scene.member(id).noun, scene.member(id).name?.text].filter_map(word => word)
    is_offer = made.any(offer => offer.idea == :newcomer(id))
    is_wished = made.any(offer => offer.idea is :wish(wanted) and wanted.has_part_for(id))
    if not words.any(word => typed.has(word)) { expect not is_offer }
    if not words.any(word => spoken.has(word)) and not scene.world.is_gone(id) {
      expect is_offer or is_wished
    }
  }
}
