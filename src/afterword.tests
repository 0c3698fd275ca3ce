import ./dialog

test "each turn is shown as it was meant, and nothing of it before" (seed: u32) {
  var session = Game.new(seed), live = dialog.greeting(session), meant = List<Text>()
  for word in "Once a there a who loved it and the the went the to the ate".words() {
    count = session.tale.words.size
    live += dialog.answer(edit session, dialog.read(word))
    if session.tale.words.size > count { meant.push("[{session.tale.words[count + 1]}]") }
  }

  shown = lines(session)
  turns = shown.filter(line => line.contains("["))
  expect turns.size == meant.size
  for index, line in turns {
    expect line.contains(" {index + 1}. ") and line.contains(meant[index])
  }

  :hoped(wish) = session.diary[0].thought else panic("a game begins with a hope")
  expect shown.has("I wanted a story in which {wish}.")
  expect not live.any(line => line.contains(wish))
}

test "a game with no words has nothing to show" {
  expect lines(Game.new(1)) == ["", "No story today."]
}
