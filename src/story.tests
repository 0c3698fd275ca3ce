test is_one_word {
  "fox"             => true
  "Mab's"           => true
  "jack-in-the-box" => true
  "café"            => true
  ""                => false
  "two words"       => false
  "42"              => false
  "-"               => false
  "a\tb"            => false
}

test "sentences are told apart by their marks" {
  var story = Story.new()
  story.add("Alas")
  story.punctuate(:comma)
  story.add("rain")
  story.punctuate(:exclamation)
  expect not story.is_mid_sentence()

  story.add("Then")
  expect story.text() == "Alas, rain! Then ..."
  expect story.sentence_up_to(2) == "Alas, rain!" and story.sentence_up_to(3) == "Then"
}

test "only the end of a very long sentence is repeated" {
  var story = Story.new()
  for _ in 0..100 { story.add("very") }
  expect story.sentence_up_to(100) == "...{" very".repeat(30)}"
}
