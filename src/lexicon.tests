test regular_past {
  "walk"    => "walked"
  "dance"   => "danced"
  "hurry"   => "hurried"
  "destroy" => "destroyed"
}

test "a listed word has all of its senses, whatever its case" {
  rose = look_up("Rose")
  expect rose.is_capitalized and rose.noun?.kind == :thing
  expect rose.verbs == [Verb { action: :emote, tense: :past }]
  expect look_up("her").can_be(:determiner) and look_up("HER").can_be(:object_pronoun)
}

test "endings are undone" {
  expect look_up("foxes").noun == Noun { kind: :person, needs_article: false }
  expect look_up("berries").noun?.kind == :thing
  expect look_up(each("running", "riding", "going")).verbs[0]
    == Verb { action: :travel, tense: :ongoing }
  expect look_up("queen’s").classes == [:possessive]
}

test "the present tense isn't mistaken for a new noun" {
  word = look_up(each("eats", "is", "takes"))
  expect word.noun is none and word.classes == [:unsupported]
}

test "a new word is guessed from its shape" {
  expect look_up("wombat").noun is some(noun) and noun.is_guess
  expect not look_up("wombat").looks_descriptive() and look_up("frumious").looks_descriptive()
  expect look_up("frabjously").can_be(:adverb)
  expect look_up("galumphed").verbs
    == [Verb { action: :ponder, tense: :past }, Verb { action: :emote, tense: :past }]
}

test "any text can be looked up" (text: Text) { _ = look_up(text) }

test "James isn't several jams, and planes aren't a verb" {
  expect not look_up(each("James", "planes")).is_listed()
}

fn with_s(text: Str) -> Text {
  if "s x z ch sh o".words().any(end => text.ends_with(end)) { return "{text}es" }
  is_after_vowel = "ay ey oy uy".words().any(end => text.ends_with(end))
  if text.strip_suffix("y") is some(start) and not is_after_vowel {
    "{start}ies"
  } else {
    "{text}s"
  }
}

test "a new word that ends in s is only taken for a listed one if English spells it so" {
  stems = listed.keys().filter(text => is_content_word(listed[text]))
  true_forms = Set.of(stems.map(stem => with_s(stem)) + stems.map(stem => "{stem}s"))
  for stem in stems {
    expect (stem, look_up(with_s(stem)).is_listed()) == (stem, true)

    (start, last) = (stem.first_bytes(stem.size - 1), stem.last_bytes(1))
    for text in ["{stem}es", "{stem}{last}s", "{stem}{last}es", "{start}is", "{start}ies"] {
      if listed.has(text) or true_forms.has(text) { continue }
      expect (text, look_up(text).is_listed()) == (text, false)
    }
  }
}
