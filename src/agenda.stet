// Chooses what the partner hopes for: what the player has offered, or else a plot of its own.
import random { Rng }
import ./hope { Hope }
import ./meaning { Outcome }
import ./offers { Idea, Offers }
import ./stage { Stage }
import ./world { World }

// `offer` is the position of the offer that the hope is for, or none if it's the partner's own.
pub data Aim { hope: Hope, offer: Size? = none }

// Where a hope came from. The first two are the partner's own plots.
pub type Origin = fresh | resumed | offered(Idea)

// `plots` has those that the partner has thought up, oldest first, until they happen or can't.
pub type Agenda { pub readonly plots: List<Aim> = [] }

pub fn Agenda.new(own: Hope) -> Agenda { Agenda { plots: [Aim { hope: own }] } }

// Takes in a finished sentence, which began with `before`.
pub fn Agenda.note_sentence(edit self, before: World, outcome: Outcome) {
  @plots.retain(plot => {
    plot.hope.is_possible(outcome.stage.world) and not plot.hope.came_true(before, outcome)
  })
}

// The partner's own plot is dropped for good, but an offer may yet survive the sentence.
pub fn Agenda.give_up(edit self, aim: Aim) {
  if aim.offer is none { @plots.retain(plot => plot != aim) }
}

// Returns an aim that's possible now, and will still be in the world that `soon` describes.
pub fn Agenda.choose(
  edit self,
  offered: Offers,
  now: Stage,
  soon: World,
  edit rng: Rng,
) -> (Aim, Origin) {
  for at, offer in reverse offered.all {
    if offer.fate == :open
        and offer.idea is :wish(wanted)
        and survives(:event(wanted), now.world, soon) {
      return (Aim { hope: :event(wanted), offer: at }, :offered(offer.idea))
    }
  }

  if @kept(none, now.world, soon) is some(plot) { return (plot, :resumed) }
  plot = Aim { hope: hope.invent(now, soon, edit rng) }
  @plots.push(plot)
  (plot, :fresh)
}

fn Agenda.kept(self, offer: Size?, now: World, soon: World) -> Aim? {
  try @plots.first_where(plot => plot.offer == offer and survives(plot.hope, now, soon))
}

fn survives(goal: Hope, now: World, soon: World) -> Bool {
  goal.is_possible(now) and goal.is_possible(soon)
}
