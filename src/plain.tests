// A plain reader of simple sentences, for the tests of other modules. It works on printed words,
// and is written from NOTES.md. It mustn't share the grammar, the meaning or the world's rules.
import ./lexicon
import ./stage { Stage }
import ./world { Kind }

// A capital stands for a noun phrase: the Actor, Whom or the Thing it's done to, a Receiver, an
// Instrument, a Goal, a Source or a Location. Each verb stands for its synonyms too.
pub const shapes = """
  A went,A went to G,A went from L to G,A left,A died,A died in L,A laughed,A laughed in L,A ate
  A married,A took T,A took T from S,A took T in L,A took T to G,A gave T to R,A gave R T
  A gave T to R in L,A hid T,A hid T in L,A ate T,A ate T in L,A smashed T,A slew W,A slew W with I
  A married W,A married W in L,A kissed W,A kissed W in L
  """.replace("\n", ",")

pub const synonyms = """
  went ran hurried crept wandered marched tiptoed flew
  left fled
  died vanished
  laughed sneezed sighed danced whistled yawned wept
  took grabbed snatched seized stole
  gave handed offered
  hid buried dropped
  ate devoured gobbled
  smashed shattered burned
  slew vanquished killed
  married
  kissed greeted tickled hugged teased thanked frightened
  """

const padding = """
  then suddenly meanwhile soon later quietly boldly secretly nervously gleefully little old tiny
  rusty suspicious purple famous
  """

pub table kinds_for(slot: Str) -> List<Kind> {
  "A" or "W" or "R" => [:person]
  "T" or "I"        => [:thing]
  "L"               => [:place]
  "S"               => [:person, :place]
  "G"               => [:place, :person, :thing]
  else              => []
}

// A noun phrase has a kind. One that has only its article so far has no text.
pub data Token { text: Text, kind: Kind? = none, article: Text = "" }

pub fn Token.fits(self, slot: Str) -> Bool {
  if @text.is_empty() { return not kinds_for(slot).is_empty() }
  if @kind is some(kind) { kinds_for(slot).has(kind) } else { @text == slot }
}

// Someone or something, known by its label, such as "Rufus" or "the key".
pub data Being {
  kind: Kind,
  noun: Text,
  at: Text = "",  // This is empty for the road, and isn't kept up while a thing is held.
  holder: Text = "",
  spouse: Text = "",
  is_gone: Bool = false,
}

// What one clause did. `cast` has the label for each capital of its shape.
pub data Act { verb: Text, cast: Map<Text, Text>, place: Text = "", in_hand: List<Text> = [] }

pub fn Act.who(self, slot: Str) -> Text { @cast.get(slot) else "" }

// The last three fields are about the latest sentence.
pub data Facts {
  beings: Map<Text, Being> = Map(),
  subject: Text = "",
  it: Text = "",
  acts: List<Act> = [],
  skipped: List<Text> = [],
  lost: List<Text> = [],
}

// Takes the program's word for how things stand.
pub fn Facts.of(scene: Stage) -> Facts {
  label = scene.subjects.map(id => scene.label(id)).first() else ""
  var facts = Facts { subject: label }
  for id in 0..scene.world.size() {
    facts.beings[scene.label(id)] = Being {
      kind: scene.world.kind(id),
      noun: scene.member(id).noun else "",
      at: scene.world.spot(id).map(other => scene.label(other)) else "",
      holder: scene.world.holder(id).map(other => scene.label(other)) else "",
      spouse: scene.world.spouse(id).map(other => scene.label(other)) else "",
      is_gone: scene.world.is_gone(id),
    }
  }

  facts
}

// Returns what /world should say, sorted, with no capitals or full stops.
pub fn Facts.lines(self) -> List<Text> {
  var lines = List<Text>()
  for label, being in @beings {
    at = if being.at.is_empty() { "on the road" } else { "at {being.at}" }
    if being.is_gone {
      lines.push("{label} is gone for good")
    } else if being.holder != "" {
      lines.push("{being.holder} has {label}")
    } else if being.spouse != "" {
      lines.push("{label} is {at}, married to {being.spouse}")
    } else if being.kind != :place {
      lines.push("{label} is {at}")
    }
  }

  lines.sorted()
}

// Splits a sentence at each "and". A clause that begins with its verb gets "-" as its subject.
pub fn Facts.clauses(self, sentence: Str) -> List<List<Token>> {
  var clauses: List<List<Token>> = [[]]
  for written in sentence.words() {
    word = written.lower_ascii()
    if padding.words().has(word) { continue }
    if word == "and" {
      clauses.push([])
      continue
    }

    edit tokens = clauses[clauses.size - 1]
    if tokens.last()?.text == "" {
      edit phrase = tokens[tokens.size - 1]
      phrase.text = word
      phrase.kind = lexicon.look_up(word).noun?.kind
    } else if word is "the" | "a" | "an" {
      tokens.push(Token { text: "", article: word })
    } else if word == "it" {
      tokens.push(Token { text: word, kind: :thing })
    } else if @beings.get(written) is some(named) {
      tokens.push(Token { text: written, kind: named.kind })
    } else if synonyms.lines().first_where(line => line.words().has(word)) is some(line) {
      if tokens.is_empty() { tokens.push(Token { text: "-", kind: :person }) }
      tokens.push(Token { text: line.cut(' ').0 })
    } else {
      tokens.push(Token { text: if word == "at" { "in" } else { word } })
    }
  }

  clauses
}

pub fn begins(shape: Str, tokens: [Token]) -> Bool {
  slots = shape.words().list()
  tokens.size <= slots.size and every at in 0..tokens.size { tokens[at].fits(slots[at]) }
}

// Returns the clause's verb, and its noun phrases by their capitals.
pub fn parse(tokens: [Token]) -> (Text, Map<Text, Token>)? {
  shape = try shapes.split(',').first_where(shape => {
    shape.words().count() == tokens.size and begins(shape, tokens)
  })

  var phrases = Map<Text, Token>()
  for at, slot in shape.words().list() {
    if tokens[at].kind is not none { phrases[slot] = tokens[at] }
  }

  (tokens[1].text, phrases)
}

// Returns the facts after the sentence, or none if it isn't simple enough to read.
pub fn Facts.after(self, sentence: Str) -> Facts? {
  var facts = Facts { ..self, acts: [], skipped: [], lost: [] }
  for tokens in @clauses(sentence) {
    (verb, phrases) = try parse(tokens)
    act = try facts.cast(verb, phrases)
    facts.perform(act)
  }

  facts
}

// Returns whom the phrase means, or none for a newcomer.
pub fn Facts.known(self, phrase: Token) -> Text? {
  if phrase.text == "-" { return @subject }
  if phrase.text == "it" { return @it }
  if phrase.article == "" { return phrase.text }
  nameless = "the {phrase.text}"
  if @beings.get(nameless)?.is_gone == false { return nameless }
  if phrase.article != "the" { return none }
  fitting = @beings.keys().filter(label => @beings[label].noun == phrase.text)
  try fitting.min_by(label => @beings[label].is_gone)
}

fn Facts.cast(edit self, verb: Str, phrases: Map<Text, Token>) -> Act? {
  var act = Act { verb, cast: Map() }
  for slot in "L A S R W T G I".words() {
    phrase = phrases.get(slot) else continue
    label = @known(phrase) else @bring_on(slot, act, phrases)
    being = try @beings.get(label)
    if being.is_gone or being.kind != phrase.kind { return none }
    if being.kind == :thing { @it = label }
    act.cast[slot] = label
  }

  @subject = act.who("A")
  act
}

// Newcomers appear where the action is, and whoever uses a new thing already has it.
fn Facts.bring_on(edit self, slot: Str, act: Act, phrases: Map<Text, Token>) -> Text {
  phrase = phrases[slot]
  label = "the {phrase.text}"
  var near: List<Text> = [act.who("S"), act.who("L"), act.who("A")]
  if slot == "A" {
    for other, token in phrases {
      if other is not ("W" | "T" | "R") or token.text == "it" { continue }
      if @known(token) is some(known) { near.push(known) }
    }

    near.push(@subject)
  }

  beside = near.first_where(other => other != "") else ""
  var being = Being {
    kind: phrase.kind else panic("no noun"),
    noun: phrase.text,
    at: @spot(beside),
  }

  if being.kind == :place { being.at = label }
  if slot == "I" or (slot == "T" and act.verb != "took") { being.holder = act.who("A") }
  if slot == "T" and @beings.get(act.who("S"))?.kind == :person { being.holder = act.who("S") }
  @beings[label] = being
  label
}

fn Facts.spot(self, label: Str) -> Text {
  being = @beings.get(label) else return ""
  if being.holder == "" { being.at } else { @beings[being.holder].at }
}

fn Facts.perform(edit self, take act: Act) {
  actor = act.who("A")
  thing = act.who("T")
  other = if act.who("R") != "" { act.who("R") } else { act.who("W") }

  // What's needed is fetched first, and then everyone comes together.
  if act.verb != "took" { @fetch(actor, thing) }
  @fetch(actor, act.who("I"))
  if act.verb == "took" { @come(actor, thing) }

  // Going from the inn to the inn is one journey, and not two.
  venue = if act.who("L") != "" { act.who("L") } else { other }
  if venue != act.who("G") { @come(actor, venue) }
  @come(other, actor)

  act.place = @spot(actor)
  act.in_hand = @beings.keys().filter(label => @beings[label].holder == actor)
  match act.verb {
    "left" => @beings[actor].at = ""
    "died" => @destroy(actor)
    "took" => @beings[thing].holder = actor
    "gave" => @beings[thing].holder = other
    "hid" => @put_down(thing)
    "ate" | "smashed" if thing != "" => @destroy(thing)
    "slew" => @destroy(other)
    "married" if other != "" => {
      @beings[actor].spouse = other
      @beings[other].spouse = actor
    }
    else => {}
  }

  if act.who("G") != "" { @beings[actor].at = @spot(act.who("G")) }
  @acts.push(act)
}

fn Facts.come(edit self, person: Str, to: Str) {
  if person == "" or to == "" or @spot(person) == @spot(to) { return }
  @skipped.push("{person} went to {if @spot(to) == "" { to } else { @spot(to) }}")
  @beings[person].at = @spot(to)
}

fn Facts.fetch(edit self, person: Str, thing: Str) {
  if thing == "" or @beings[thing].holder == person { return }
  @come(person, thing)
  @skipped.push("{person} took {thing}")
  @beings[thing].holder = person
}

fn Facts.put_down(edit self, thing: Str) {
  @beings[thing].at = @spot(thing)
  @beings[thing].holder = ""
}

fn Facts.destroy(edit self, label: Str) {
  for each in @beings.keys() {
    if each == label or @beings[each].holder == label { @put_down(each) }
    if @beings[each].spouse == label { @beings[each].spouse = "" }
  }

  @beings[label].is_gone = true
  @lost.push(label)
}

// Returns the event that a hope tells, or none if the hope is only for a new character.
pub fn Facts.wanted(self, hope: Str) -> Act? {
  if hope == "someone new turned up" { return none }
  (verb, phrases) = parse(@clauses(hope)[0]) else panic("can't read the hope {hope}")
  var cast = Map<Text, Text>()
  for slot, phrase in phrases { cast[slot] = "{phrase.article} {phrase.text}".trim_start() }
  Act { verb, cast }
}

pub fn has_happened(wanted: Act, facts: Facts) -> Bool {
  facts.acts.any(act => {
    is_same = "A W T R".words().all(slot => act.who(slot) == wanted.who(slot))
    is_mutual =
      act.verb == "married" and (act.who("A"), act.who("W")) == (wanted.who("W"), wanted.who("A"))
    tool = wanted.who("I")
    has_tool = tool == "" or act.who("I") == tool or (act.who("I") == "" and act.in_hand.has(tool))
    is_there = wanted.who("L") == "" or act.place == wanted.who("L")
    act.verb == wanted.verb and (is_same or is_mutual) and has_tool and is_there
  })
}

// Returns each true reason why the event can't happen any more.
pub fn reasons_against(wanted: Act, facts: Facts) -> List<Text> {
  var reasons = List<Text>()
  for _, label in wanted.cast {
    if facts.beings[label].is_gone or facts.lost.has(label) {
      reasons.push("{label} is gone for good")
    } else if wanted.verb == "married" and facts.beings[label].spouse != "" {
      reasons.push("{label} is already married")
    }
  }

  reasons
}
