// Splits a file into lines, and finds what can be seen on each.
import printf
import unicode

pub table LineProblem | message: Str {
  not_utf8            | "the line isn't UTF-8"
  hidden_line         | "a soft line break or a page break doesn't end a comment, so use a plain new line"
}

// A lone CR ends a line too. Otherwise a file of them that began with a comment would be all
// comment.
pub fn split_lines(contents: [u8]) -> List<List<u8>> {
  text = contents.strip_prefix("\u{feff}") else contents
  text.replace("\r\n", "\n").replace("\r", "\n").split('\n').map(line => copy line)
}

// Word processors show these characters as line breaks, but other editors don't count them.
pub fn has_soft_break(text: Str) -> Bool {
  text.chars.any(c => c is '\u{b}' | '\u{c}' | '\u{85}' | '\u{2028}' | '\u{2029}')
}

pub fn from_first_visible(text: Str) -> Str {
  unicode.split_prefix_where(text, c => c.is_space() or unicode.is_default_ignorable(c)).1
}

// Returns the line from its first visible character on, or none if it's blank or a comment.
pub fn clue_text(line: [u8]) -> Str? {
  typed = line.utf8() else fail LineProblem.not_utf8
  text = from_first_visible(typed)
  if text.is_empty() { return none }
  if not text.starts_with("#") { return text }
  if has_soft_break(unicode.trim(typed)) { fail LineProblem.hidden_line }
  none
}

// Makes typed text safe to print, with one space between its words. Pasted text brings characters
// that can't be seen, which are dropped so that a line means what it looks like.
pub fn tidy(text: Str) -> Text {
  visible = Text.from_chars(text.chars.filter(c => not unicode.is_default_ignorable(c)))
  printf.replace_control_chars(unicode.words(visible).join(" "))
}
