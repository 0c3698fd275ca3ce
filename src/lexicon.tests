test regular_past {
  "walk"    => "walked"
  "dance"   => "danced"
  "hurry"   => "hurried"
  "destroy" => "destroyed"
}

test "a listed word has all of its senses, whatever its case" {
  rose = look_up("Rose")
  expect rose.is_capitalized and rose.noun?.kind == :thing
  expect rose.verbs == [Verb { action: :emote, tense: :past }]
  expect look_up("her").can_be(:determiner) and look_up("HER").can_be(:object_pronoun)
}

test "endings are undone" {
  expect look_up("foxes").noun == Noun { kind: :person, needs_article: false }
  expect look_up("berries").noun?.kind == :thing
  expect look_up(each("running", "riding", "going")).verbs[0]
    == Verb { action: :travel, tense: :ongoing }
  expect look_up("queen’s").classes == [:possessive]
}

test "the present tense isn't mistaken for a new noun" {
  word = look_up(each("eats", "is", "takes"))
  expect word.noun is none and word.classes == [:unsupported]
}

test "a new word is guessed from its shape" {
  expect look_up("wombat").noun is some(noun) and noun.is_guess
  expect not look_up("wombat").looks_descriptive() and look_up("frumious").looks_descriptive()
  expect look_up("frabjously").can_be(:adverb)
  expect look_up("galumphed").verbs
    == [Verb { action: :ponder, tense: :past }, Verb { action: :emote, tense: :past }]
}

test "any text can be looked up" (text: Text) { _ = look_up(text) }

test "James isn't several jams, and planes aren't a verb" {
  expect not look_up(each("James", "planes")).is_listed
}
