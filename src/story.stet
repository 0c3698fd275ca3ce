// The story as it's written down. Words are only ever added, and punctuation is kept apart.
import unicode

pub type Word = Text where is_one_word(it)

// A word is letters, with any apostrophes, hyphens and accents after the first.
pub fn is_one_word(text: Str) -> Bool {
  text.chars.first() is some(first)
    and unicode.is_letter(first)
    and text.chars.all(c => unicode.is_letter(c) or c is '\'' | '’' | '-' | '\u{300}'..='\u{36f}')
}

pub table Mark | text: Str | ends_sentence: Bool = true {
  comma        | ","       | false
  period       | "."
  exclamation  | "!"
  question     | "?"
}

// `marks` has the punctuation that follows a word, by that word's position.
pub type Story { pub readonly words: List<Word> = [], marks: Map<Int, Mark> = Map() }
  claim every at, _ in @marks { 0 <= at < @words.size }

pub fn Story.new() -> Story { Story {} }

pub fn Story.add(edit self, word: Word) { @words.push(word) }

pub fn Story.punctuate(edit self, mark: Mark) {
  require not @words.is_empty()

  @marks[@words.size - 1] = mark
}

pub fn Story.is_sentence_start(self, at: Int) -> Bool {
  at == 0 or (@marks.get(at - 1) is some(mark) and mark.ends_sentence)
}

pub fn Story.is_mid_sentence(self) -> Bool { not @is_sentence_start(@words.size) }

// How much of a very long sentence is repeated on each turn.
const shown_words = 30

// Returns the sentence that the first `count` words end in.
pub fn Story.sentence_up_to(self, count: Size) -> Text {
  require 1 <= count <= @words.size

  var start = count - 1
  while not @is_sentence_start(start) {
    if count - start == shown_words { return "... {@passage(start, count)}" }
    start -= 1
  }

  @passage(start, count)
}

pub fn Story.text(self) -> Text {
  "{@passage(0, @words.size)}{if @is_mid_sentence() { " ..." } else { "" }}"
}

fn Story.passage(self, start: Int, end: Int) -> Text {
  var text = ""
  for at in start..end {
    if at > start { text.add(" ") }
    text.add(@words[at])
    if @marks.get(at) is some(mark) { text.add(mark.text) }
  }

  text
}
