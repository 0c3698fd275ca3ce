// Chooses what the partner hopes for: what the player has offered, or else a plot of its own.
import random { Rng }
import ./hope { Hope }
import ./meaning { Outcome }
import ./offers { Idea, Offers }
import ./stage { Stage }
import ./world { Id, World }

// `offer` is the position of the offer that the hope is for, or none if it's the partner's own.
pub data Aim { hope: Hope, offer: Size? = none }

// Where a hope came from. The first two are the partner's own plots.
pub type Origin = fresh | resumed | offered(Idea)

// `plots` has those that the partner has thought up, oldest first, until they happen or can't.
// `latest_own` stands in for its own plot while it has none.
pub type Agenda { pub readonly plots: List<Aim>, latest_own: Hope }

pub spec fn Agenda.spares_children(self, scene: Stage) -> Bool {
  every plot in @plots { plot.hope.spares_children(scene) }
}

pub fn Agenda.new(own: Hope) -> Agenda { Agenda { plots: [Aim { hope: own }], latest_own: own } }

// Takes in a finished sentence, which began with `before`, once the offers have.
pub fn Agenda.note_sentence(edit self, offered: Offers, before: World, outcome: Outcome) {
  claim if (old self).spares_children(outcome.stage) { @spares_children(outcome.stage) }

  @plots.retain(plot => {
    plot.hope.is_possible(outcome.stage.world)
      and not plot.hope.came_true(before, outcome)
      and (plot.offer is not some(at) or offered.all[at].fate == :open)
  })
}

// The partner's own plot is dropped for good, but an offer may yet survive the sentence.
pub fn Agenda.give_up(edit self, aim: Aim) {
  if aim.offer is none { @plots.retain(plot => plot != aim) }
}

// Returns an aim that's possible now, and will still be in the world that `soon` describes.
pub fn Agenda.choose(
  edit self,
  offered: Offers,
  now: Stage,
  soon: World,
  edit rng: Rng,
) -> (Aim, Origin) {
  claim result.0.hope.is_possible(now.world) and result.0.hope.is_possible(soon)

  claim if (old self).spares_children(now) and offered.spares_children(now) {
    result.0.hope.spares_children(now) and @spares_children(now)
  }

  // Only a wish that's ruled out is passed over.
  claim if every offer in offered.all {
    offer.fate != :open
      or (offer.idea.obstacle(now.world) is none and offer.idea.obstacle(soon) is none)
  } {
    offered.is_heeded_by(result.0.hope)
  }

  for at, offer in reverse offered.all {
    if offer.fate == :open
        and offer.idea is :wish(wanted)
        and survives(:event(wanted), now.world, soon) {
      return (Aim { hope: :event(wanted), offer: at }, :offered(offer.idea))
    }
  }

  if @plot_for_newcomer(offered, now, soon, edit rng) is some((plot, id)) {
    return (plot, :offered(:newcomer(id)))
  }

  if @kept(none, now.world, soon) is some(plot) { return (plot, :resumed) }
  plot = Aim { hope: hope.invent(now, soon, edit rng) }
  @plots.push(plot)
  @latest_own = plot.hope
  (plot, :fresh)
}

// Returns a plot for the first open newcomer who can have one, and that newcomer.
fn Agenda.plot_for_newcomer(
  edit self,
  offered: Offers,
  now: Stage,
  soon: World,
  edit rng: Rng,
) -> (Aim, Id)? {
  claim if result is some((plot, _)) {
    plot.hope.is_possible(now.world) and plot.hope.is_possible(soon)
  }

  claim if (old self).spares_children(now) {
    @spares_children(now) and (result is not some((plot, _)) or plot.hope.spares_children(now))
  }

  newcomers = offered.open_newcomers(now.world)
  if newcomers.is_empty() { return none }
  own = @plots.first_where(plot => plot.offer is none)?.hope else @latest_own
  extras = hope.extras(now, soon, edit rng)
  for (offer, id) in newcomers {
    if @kept(offer, now.world, soon) is some(plot) { return (plot, id) }
    wanted = hope.invent_for(id, own, extras, now, soon, edit rng) else continue
    plot = Aim { hope: :event(wanted), offer }
    @plots.push(plot)
    return (plot, id)
  }

  none
}

fn Agenda.kept(self, offer: Size?, now: World, soon: World) -> Aim? {
  try @plots.first_where(plot => plot.offer == offer and survives(plot.hope, now, soon))
}

fn survives(goal: Hope, now: World, soon: World) -> Bool {
  goal.is_possible(now) and goal.is_possible(soon)
}
