// The offers that the finished sentences have made, and what has become of each.
import ./hope { Hope }
import ./meaning { Outcome }
import ./stage { Stage }
import ./world { Event, Obstacle, World }

pub type Idea = wish(Event)
pub type Fate = open | paid_off(sentence: Size) | lost(Obstacle)

// Sentences count from 1.
pub data Offer { sentence: Size, idea: Idea, fate: Fate = :open }

// `all` is in the order that they were made.
pub type Offers { pub readonly all: List<Offer> = [], sentence_count: Size = 0 }

pub fn Offers.new() -> Offers { Offers {} }

pub fn Idea.obstacle(self, facts: World) -> Obstacle? {
  match self {
    :wish(wanted) => facts.obstacle(wanted)
  }
}

pub fn Idea.narrate(self, scene: Stage) -> Text {
  match self {
    :wish(wanted) => scene.narrate(wanted)
  }
}

// Takes in a finished sentence, which began with `before`.
pub fn Offers.note_sentence(edit self, before: World, outcome: Outcome) {
  @sentence_count += 1
  after = outcome.stage.world
  for edit offer in @all {
    if offer.fate != :open { continue }
    if offer.idea.pays_off(before, outcome) {
      offer.fate = :paid_off(@sentence_count)
    } else if offer.idea.obstacle(after) is some(obstacle) {
      offer.fate = :lost(obstacle)
    }
  }

  for wish in outcome.wishes {
    if after.obstacle(wish.event) is none
        and not after.is_so(wish.event)
        and not @is_open(wish.event) {
      @all.push(Offer { sentence: @sentence_count, idea: :wish(wish.event) })
    }
  }
}

fn Idea.pays_off(self, before: World, outcome: Outcome) -> Bool {
  match self {
    :wish(wanted) => Hope.event(wanted).came_true(before, outcome)
  }
}

pub fn Offers.open_wishes(self) -> List<Event> {
  @all.filter_map(offer => if offer.fate == :open and offer.idea is :wish(wanted) {
    wanted
  } else {
    none
  })
}

fn Offers.is_open(self, wanted: Event) -> Bool {
  @open_wishes().any(other => other.fulfills(wanted) and wanted.fulfills(other))
}
