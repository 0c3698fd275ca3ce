// Thinks up names for the partner to give.
import ./draft { Draft }
import ./lexicon

const spare_names = "Pip Boris Zelda Mungo Tilda Quill Orla Fergus"
const name_starts = "Bel Cor Dar Fen Gil Hal Jor Kel Lin Mar Nor Pel Ros Tam Vel Wil"
const name_ends = "da win na mund ra vin ka ton"

// How many names the partner, or a hint, has to choose from.
const name_choices = 8

// Returns names that the story hasn't used, with the usual ones first.
pub fn new_names(sentence: Draft) -> List<Text> {
  var names = List<Text>(), number = 0
  while names.size < name_choices {
    name = spare_names.words().get(number) else made_up_name(number)
    word = lexicon.look_up(name)
    if not word.is_listed() and not sentence.is_taken(word.text) { names.push(name) }
    number += 1
  }

  names
}

// Each number has a different name, so they never run out.
fn made_up_name(number: Size) -> Text {
  starts = name_starts.words().list()
  ends = name_ends.words().list()
  var name: Text = starts[number % starts.size], rest = number / starts.size
  loop {
    name.add(ends[rest % ends.size])
    rest /= ends.size
    if rest == 0 { return name }
  }
}
