// The offers that the finished sentences have made, and what has become of each.
import ./hope { Hope }
import ./meaning { Newcomer, Outcome, Wish }
import ./stage { Stage }
import ./weddings
import ./world { Event, Id, Kind, Obstacle, World }

pub type Idea = wish(Event) | newcomer(Id)
pub type Fate = open | paid_off(sentence: Size) | lost(Obstacle)

// Sentences count from 1.
pub data Offer { sentence: Size, idea: Idea, fate: Fate = :open }

// `all` is in the order that they were made.
pub type Offers { pub readonly all: List<Offer> = [], sentence_count: Size = 0 }

pub fn Offers.new() -> Offers { Offers {} }

pub fn Idea.obstacle(self, facts: World) -> Obstacle? {
  match self {
    :wish(wanted) => facts.obstacle(wanted)
    :newcomer(id) => if facts.is_gone(id) { :gone(id) } else { none }
  }
}

pub fn Idea.narrate(self, scene: Stage) -> Text {
  match self {
    :wish(wanted) => scene.narrate(wanted)
    :newcomer(id) => scene.label(id)
  }
}

// `goal` is what the partner was hoping for as the sentence ended.
fn Idea.pays_off(self, before: World, outcome: Outcome, goal: Hope) -> Bool {
  match self {
    :wish(wanted) => Hope.event(wanted).came_true(before, outcome)
    :newcomer(id) => goal.has_part_for(id) and goal.came_true(before, outcome)
  }
}

// Takes in a finished sentence, which began with `before`. `spoken` has the positions of the
// partner's words in it.
pub fn Offers.note_sentence(
  edit self,
  before: World,
  outcome: Outcome,
  goal: Hope,
  spoken: [Size],
) {
  // No offer goes missing or changes, and what became of one is settled once.
  claim @sentence_count == old @sentence_count + 1 and @all.size >= old @all.size
  claim every at, earlier in old @all {
    @all[at].idea == earlier.idea
      and @all[at].sentence == earlier.sentence
      and (earlier.fate == :open or @all[at].fate == earlier.fate)
  }

  // An open offer pays off if it can, and is otherwise lost just if it's impossible, for that
  // reason.
  claim every at, earlier in old @all {
    earlier.fate != :open or match @all[at].fate {
      :paid_off(sentence) =>
        sentence == @sentence_count and earlier.idea.pays_off(before, outcome, goal)
      :lost(reason) => not earlier.idea.pays_off(before, outcome, goal)
        and earlier.idea.obstacle(outcome.stage.world) == reason
      :open => not earlier.idea.pays_off(before, outcome, goal)
    }
  }

  // New offers start out open, and none that's open is impossible.
  claim every offer in @all[old @all.size..] {
    offer.fate == :open and offer.sentence == @sentence_count
  }

  claim every offer in @all {
    offer.fate != :open or offer.idea.obstacle(outcome.stage.world) is none
  }

  // A wish for a child's wedding is no offer.
  claim if (old self).spares_children(outcome.stage) { @spares_children(outcome.stage) }

  @sentence_count += 1
  after = outcome.stage.world
  for edit offer in @all {
    if offer.fate != :open { continue }
    if offer.idea.pays_off(before, outcome, goal) {
      offer.fate = :paid_off(@sentence_count)
    } else if offer.idea.obstacle(after) is some(obstacle) {
      offer.fate = :lost(obstacle)
    }
  }

  for idea in ideas_in(outcome, @open_wishes(), spoken) {
    @all.push(Offer { sentence: @sentence_count, idea })
  }
}

// Returns what the sentence offers, in the order of its words.
fn ideas_in(outcome: Outcome, take open: List<Event>, spoken: [Size]) -> List<Idea> {
  claim every idea in result { idea.obstacle(outcome.stage.world) is none }
  claim every idea in result {
    idea is not :wish(wanted) or outcome.stage.spares_children(wanted)
  }

  after = outcome.stage.world
  var found = List<(Size, Idea)>(), wished_for = List<Id>()
  for Wish { event, at } in outcome.wishes {
    is_open = open.any(other => other.fulfills(event) and event.fulfills(other))
    if is_open or after.obstacle(event) is not none or after.is_so(event) { continue }
    if weddings.weds_child(outcome.stage, event) { continue }
    open.push(event)
    wished_for.append(event.participants())
    found.push((at, :wish(event)))
  }

  for Newcomer { id, at, named_at } in outcome.newcomers {
    was_typed = not spoken.has(at) or (named_at is some(other) and not spoken.has(other))
    if was_typed and not after.is_gone(id) and not wished_for.has(id) {
      found.push((at, :newcomer(id)))
    }
  }

  found.sorted_by(each => each.0).map(each => each.1)
}

pub fn Offers.open_wishes(self) -> List<Event> {
  @all.filter_map(offer => if offer.fate == :open and offer.idea is :wish(wanted) {
    wanted
  } else {
    none
  })
}

// Returns the open newcomers, each after the position of their offer. People come before things,
// and things before places, and then the oldest is first.
pub fn Offers.open_newcomers(self, facts: World) -> List<(Size, Id)> {
  var found = List<(Size, Id)>()
  for kind in [Kind.person, Kind.thing, Kind.place] {
    for at, offer in @all {
      if offer.fate == :open and offer.idea is :newcomer(id) and facts.kind(id) == kind {
        found.push((at, id))
      }
    }
  }

  found
}

// Returns true if the hope is just the latest open wish, or there's no open wish.
pub spec fn Offers.is_heeded_by(self, goal: Hope) -> Bool {
  every at, offer in @all {
    offer.fate != :open
      or offer.idea is not :wish(wanted)
      or goal == :event(wanted)
      or any later in at + 1..@all.size {
        @all[later].fate == :open and @all[later].idea is :wish(_)
      }
  }
}

pub spec fn Offers.spares_children(self, scene: Stage) -> Bool {
  every offer in @all {
    offer.idea is not :wish(wanted) or scene.spares_children(wanted)
  }
}
