// A *phrase* is what a clue says of its event, such as "in the spring after".

// `text` is in lower case. `words` are those that count, so they leave out "the", "of" and a comma
// after a word.
pub type Phrase { pub readonly text: Str, pub readonly words: List<Str> }

pub fn Phrase.new(lower_case: Str) -> Phrase {
  words = lower_case.words().map(word => word.trim_suffix(","))
  Phrase { text: lower_case, words: words.filter(word => word is not "the" | "of") }
}
