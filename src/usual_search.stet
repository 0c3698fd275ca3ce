// The search of each turn. It tries those whom the wanted event is about, a few bystanders and a
// newcomer in each role, and leaves out what the partner would rather not say.
import random { Rng }
import ./draft { Draft }
import ./endings { Search, Walk, surroundings }
import ./grammar { Role }
import ./lexicon { Tense }
import ./meaning { is_manner_of }
import ./prose { pick }
import ./stage { Member, Stage }
import ./vocabulary
import ./weddings
import ./wordings { Gap, Stock, Words, everyday_verbs, indefinite, reflexive, strangers }
import ./world { Event, Id, Kind }

type UsualSearch { event: Event?, focus: List<Id>, stocks: List<Stock> }

// Returns endings that begin with `lead`. A hint wants no event, and nor does the hope for a new
// character.
pub fn propose(
  sentence: Draft,
  last_said: Str,
  lead: [Text],
  wanted: Event?,
  edit rng: Rng,
) -> List<Words> {
  var led = copy sentence
  for word in lead {
    led = led.with_word(word) catch _ { return [] }
  }

  focus = focus_of(sentence.stage(), wanted, edit rng)
  search = UsualSearch { event: wanted, focus, stocks: stocks_for(wanted) }
  var walk = Walk.new(led, last_said, random.new(rng.next()))
  led.each_reading((reading, scene) => walk.extend(search, reading, scene, lead))
  walk.endings()
}

// Returns the event's surroundings, and one bystander of each kind.
fn focus_of(scene: Stage, wanted: Event?, edit rng: Rng) -> List<Id> {
  var focus: List<Id> = if wanted is some(event) { surroundings(scene, event) } else { [] }
  for kind in Kind.all {
    bystanders = scene.world.all(kind).filter(id => not focus.has(id))
    if rng.choice(bystanders) is some(id) { focus.push(id) }
  }

  focus
}

fn stocks_for(wanted: Event?) -> List<Stock> {
  var stocks: List<Stock> = everyday_verbs
  if wanted is some(event) {
    match event.deed {
      :drop(_) => stocks.push(:drop)
      :destroy(_, :eat) => stocks.push(:eat)
      :destroy(_, :slay) => stocks.push(:slay)
      :destroy(_, :wreck) => stocks.push(:wreck)
      :marry(_) => stocks.push(:marry)
      else => {}
    }
  }

  stocks + [:emote]
}

UsualSearch is Search {
  fn wanted(self) -> Event? { @event }

  fn phrases(self, role: Role, gap: Gap, edit rng: Rng) -> List<Words> {
    var found = gap.known_phrases(role, @candidates(role, gap))
    if @victim_in(role, gap) is some(id) and @event?.actor == id {
      found.push([reflexive(gap.scene.member(id).gender)])
    }

    found + [indefinite(other_noun(role, gap, edit rng))]
  }

  fn nouns(self, role: Role, gap: Gap, edit rng: Rng) -> List<Words> {
    var found = List<Words>()

    // After "a", the player expects something new.
    if gap.previous is not ("a" | "an" | "another") or rng.chance(0.5) {
      found = gap.known_nouns(@candidates(role, gap))
    }

    noun = other_noun(role, gap, edit rng)
    found += gap.noun_wordings(noun, edit rng)
    found.retain(words => not weddings.calls_ineligible_married(gap.previous, words))
    found
  }

  fn plurals(self, role: Role, gap: Gap) -> List<Words> { [gap.first_plural(role)] }

  fn verbs(self, tense: Tense, gap: Gap, edit rng: Rng) -> List<Words> {
    gap.verbs(if gap.has_inanimate_subject() { [:inanimate] } else { @stocks }, tense, edit rng)
  }
}

// One can wish to eat a goblin or wreck a castle, though that's usually done to things.
fn UsualSearch.candidates(self, role: Role, gap: Gap) -> List<Id> {
  var ids = gap.candidates(role, @focus)
  if @victim_in(role, gap) is some(id) and gap.is_available(id) { ids.push_unique(id) }
  ids
}

// Returns whom or what the event would do away with, if the role is theirs in just such a deed.
fn UsualSearch.victim_in(self, role: Role, gap: Gap) -> Id? {
  :destroy(victim, manner) = (try @event).deed else return none
  if role == :object and is_manner_of(manner, gap.reading.clause.action) { victim } else { none }
}

// Returns a noun to try besides those in focus.
fn other_noun(role: Role, gap: Gap, edit rng: Rng) -> Text {
  is_spouse = role == :object and gap.reading.clause.action == :marry
  if is_spouse { spouse_noun(gap, edit rng) } else { gap.new_noun(role, edit rng) }
}

const spouses: Text =
  "{vocabulary.folk} {vocabulary.men} {vocabulary.women} {vocabulary.beasts}".words()
    .filter(noun => weddings.is_eligible(Member { noun }))
    .join(" ")

// Returns the noun of someone eligible: a newcomer if it can, or else someone who's free to marry.
fn spouse_noun(gap: Gap, edit rng: Rng) -> Text {
  // The frog in "A frog married the" isn't on the stage yet, but can't marry itself.
  in_clause = gap.reading.clause.phrases.map(phrase => phrase.text)
  if gap.unused_noun([strangers, spouses], except: in_clause, edit rng) is some(noun) {
    return noun
  }

  free = spouses.words().first_where(noun => {
    gap.scene.find(noun) is some(id) and gap.scene.world.spouse(id) is none and gap.is_available(id)
  })

  free else pick(strangers, edit rng)
}
