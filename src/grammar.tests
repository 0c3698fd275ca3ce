import ./lexicon

fn readings_of(text: Str) -> List<Reading> {
  var readings: List<Reading> = [Reading.new()]
  for word in text.words() {
    readings = readings.flat_map(reading => reading.advance(lexicon.look_up(word)))
  }

  readings
}

fn Phrase.label(self) -> Text {
  if @text == "" { "{@form.name}" } else { @name?.text else @text }
}

fn Clause.outline(self) -> Text {
  parts = @phrases.map(phrase => "{phrase.role.name}={phrase.label()}").join(" ")
  "{if @is_real { "" } else { "not " }}{@action.name} {parts}"
}

// Outlines the least strained reading that's a whole sentence.
fn outline(text: Str) -> Text {
  whole = readings_of(text).filter(reading => reading.need() is none)
  best = whole.min_by(reading => reading.strain) else return "no sentence"
  (best.finished + [best.clause]).map(clause => clause.outline()).join("; ")
}

test outline {
  "Rufus laughed"                            => "emote subject=rufus"
  "Once upon a time the very sly fox ran quickly back to the cave" => "travel subject=fox goal=cave"
  "The next morning she ran away"            => "leave subject=she"
  "He gave her the key"                      => "give subject=he receiver=her object=key"
  "He gave her key to the fox"               => "give subject=he object=key receiver=fox"
  "Mab picked up the king's golden crown"    => "grab subject=mab object=crown"
  "Mab stole it from the fox"                => "grab subject=mab object=it source=fox"
  "In the cave Mab slew it with an axe"      => "slay setting=cave subject=mab object=it instrument=axe"
  "The frumious wombat galumphed frabjously" => "emote subject=wombat"
  "Mab climbed the apple tree"               => "reach subject=mab goal=tree"
  "Mab wanted to eat cheese"                 => "not eat subject=mab object=cheese"
  "Mab did not marry him"                    => "not marry subject=mab object=him"
  "Mab was eating apples"                    => "eat subject=mab object=apples"
  "Mab was a thief"                          => "be subject=mab"
  "The king was dead"                        => "perish subject=king"
}

test "a word with several senses keeps them all open" {
  needs = readings_of("He gave her").map(reading => reading.need())
  expect needs.has(:phrase(:object)) and needs.has(:to) and needs.has(:noun(:object, :definite))
}

test "what isn't grammatical has no reading" {
  text =
    each("the the", "went", "the went", "him laughed", "Mab eats", "the fox run", "Mab took she")
  expect readings_of(text).is_empty()
}

test "words aren't strung together just because each is known" {
  text = each("the queen tower", "then and", "to the cave", "the slowly", "Mab ate it to her")
  expect readings_of(text).is_empty()
}

test "an unfinished sentence isn't whole" {
  expect outline(each("", "the fox", "Mab took", "Mab went to the", "Mab was very"))
    == "no sentence"
}

test "clauses can be linked" {
  expect outline("Mab took the key and ran to the cave")
    == "grab subject=mab object=key; travel subject=same_subject goal=cave"
  expect outline("There was a fox named Bob who loved cheese")
    == "be subject=bob; ponder subject=last_named object=cheese"
  expect outline("Rufus the fox went to the cave to steal it")
    == "travel subject=rufus goal=cave; not grab subject=same_subject object=it"
  expect outline("Mab said that the king died") == "say subject=mab; not perish subject=king"
  expect outline("Mab was tired and hungry") == "be subject=mab"
}

test "only a later word settles what \"and\" joined" {
  expect outline("Mab kissed Rufus and the king") == "greet subject=mab object=rufus object=king"
  expect outline("Mab kissed Rufus and the king wept")
    == "greet subject=mab object=rufus; emote subject=king"
}
