// Small helpers for words, which know nothing of the story.
import random { Rng }
import unicode

// Returns one of the words in a list.
pub fn pick(words: Str, edit rng: Rng) -> Text {
  rng.choice(words.words().list()) else panic("the list has no words")
}

pub fn capitalized(text: Str) -> Text {
  first = text.chars.first() else return ""
  "{unicode.title_char(first)}{text[first.utf8_size()..]}"
}
