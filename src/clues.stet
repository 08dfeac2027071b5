// Reads a file of clues, one on each line:
//
//     SOURCE (CITATION): [EVENT] PHRASE
//     SOURCE (CITATION): [EVENT] PHRASE [OTHER EVENT]
//
// Either may end with the mark `(documented)`.
import printf
import unicode
import ./archive { Archive, Clue }
import ./calendar { Calendar }
import ./constraints { Event }
import ./dates { DateProblem }
import ./datings { DatingProblem, read_dating }
import ./names { EventNames, key_of }
import ./relations { RelationProblem, read_relation }

pub data BadLine { line: Int, message: Text }
pub data BadLines { lines: List<BadLine> }

table LineProblem | message: Str {
  not_utf8        | "the line isn't UTF-8"
  no_source       | "expected a source and a colon before the first [event]"
  bad_citation    | "expected the source's whole name, then any (citation), and then the colon"
  bad_brackets    | "expected [event] and a phrase, or [event], a phrase and [other event]"
  same_event      | "an event can't be dated from itself"
  two_marks       | "a clue can only be marked (documented) once"
  hidden_line     | "a soft line break or a page break doesn't end a comment, so use a plain new line"
  broken_credit   | "a soft line break or a page break can't be in a source or its citation, so use a plain new line or a space"
}

// Makes typed text safe to print, with one space between its words. Pasted text brings characters
// that can't be seen, which are dropped so that a line means what it looks like.
fn tidy(text: Str) -> Text {
  visible = Text.from_chars(text.chars.filter(c => not unicode.is_default_ignorable(c)))
  printf.replace_control_chars(unicode.words(visible).join(" "))
}

// Splits "NAME] REST" at its only closing bracket.
fn close_bracket(text: Str) -> (Str, Str) {
  [name, rest] = text.split(']').list() else fail LineProblem.bad_brackets
  if name.is_blank() { fail LineProblem.bad_brackets }
  (name, rest)
}

// Words after a citation are refused. They could be more of it, as in "Ann (tape 1), side B", or
// tell two narrators apart, as in "Ann (Roy) Hill".
fn without_citation(credit: Str) -> Str {
  source = credit.cut('(').0
  var depth = 0
  for at, byte in credit.bytes {
    match byte {
      '(' => depth += 1
      ')' => depth -= 1
      ' ' => {}
      else => if depth == 0 and at > source.size { fail LineProblem.bad_citation }
    }

    if depth < 0 { fail LineProblem.bad_citation }
  }

  if depth > 0 { fail LineProblem.bad_citation }
  source
}

fn phrase_words(phrase: Str) -> List<Str> {
  phrase.words().map(word => word.trim_suffix(",")).filter(word => word is not "the" | "of")
}

// The phrase ends as "in October, after" does.
fn has_pause(phrase: Str) -> Bool {
  phrase.split(',').list()[1..].any(rest => phrase_words(rest) is ["before" | "after"])
}

const mark = " (documented)"

// Returns none if the statement doesn't end with the mark.
fn strip_mark(statement: Str) -> Str? {
  if not statement.last_bytes(mark.size).equals_no_case_ascii(mark) { return none }
  statement[..statement.size - mark.size]
}

fn read_clue(calendar: Calendar, edit names: EventNames, line: Int, text: Str) -> Clue {
  claim if succeeds { result.line == line }

  start = text.find('[') else fail LineProblem.bad_brackets
  credit = (text[..start].trim().strip_suffix(":") else fail LineProblem.no_source).trim()
  source = key_of(without_citation(credit))
  if source.is_empty() { fail LineProblem.no_source }

  statement = text[start..]
  before_mark = strip_mark(statement)
  unmarked = before_mark else statement
  if strip_mark(unmarked) is not none { fail LineProblem.two_marks }

  parts = unmarked[1..].split('[').list()
  (name, typed_phrase) = close_bracket(parts[0])
  event = names.event(name)
  other: Event? = match parts {
    [_] => none
    [_, last] if close_bracket(last) is (other_name, "") => names.event(other_name)
    else => fail LineProblem.bad_brackets
  }

  if other == event { fail LineProblem.same_event }
  lower_case = typed_phrase.lower_ascii()
  words = phrase_words(lower_case)
  meaning = match other {
    none => read_dating(calendar, event, words)
    some(related) => read_relation(event, words, related, has_pause(lower_case))
  }

  phrase = words.join(" ")
  is_documented = before_mark is not none
  Clue { line, credit, source, statement, phrase, event, other, meaning, is_documented }
}

// Word processors show these characters as line breaks, but other editors don't count them.
fn is_soft_break(c: Char) -> Bool { c is '\u{b}' | '\u{c}' | '\u{85}' | '\u{2028}' | '\u{2029}' }

fn looks_like_several_lines(line: Str) -> Bool { unicode.trim(line).chars.any(is_soft_break) }

// A source may be any text, so it would take in a whole line that has no [event].
fn has_broken_credit(line: Str) -> Bool {
  (head, some(_)) = line.cut('[') else return false
  (credit, some(_)) = head.cut_last(':') else return false
  var has_begun = false
  for c in credit.chars {
    if has_begun and is_soft_break(c) { return true }
    has_begun = has_begun or not (c.is_space() or unicode.is_default_ignorable(c))
  }

  false
}

fn is_blank_or_comment(line: [u8]) -> Bool {
  line.utf8() is some(typed) and (tidy(typed).is_empty() or tidy(typed).starts_with("#"))
}

// Fails with every line that isn't a clue, a comment or blank.
pub fn read_archive(calendar: Calendar, contents: [u8]) -> Archive {
  // No line is skipped in silence.
  claim if succeeds {
    every index, bytes in split_lines(contents) {
      is_blank_or_comment(bytes) or any clue in result.clues { clue.line == index + 1 }
    }
  }

  var names = EventNames(), clues = List<Clue>(), bad_lines = List<BadLine>()
  lines = split_lines(contents)
  for index, bytes in lines {
    invariant if bad_lines.is_empty() {
      every done in 0..index {
        is_blank_or_comment(lines[done]) or any clue in clues { clue.line == done + 1 }
      }
    }

    line = index + 1
    {
      typed = bytes.utf8() else fail LineProblem.not_utf8
      text = tidy(typed)
      if text.starts_with("#") {
        if looks_like_several_lines(typed) { fail LineProblem.hidden_line }
      } else if not text.is_empty() {
        if has_broken_credit(typed) { fail LineProblem.broken_credit }
        clues.push(read_clue(calendar, edit names, line, text))
      }
    } catch problem {
      message = match problem {
        LineProblem(it) => it.message
        DateProblem(it) => it.message
        DatingProblem(it) => it.message
        RelationProblem(it) => it.message
      }

      bad_lines.push(BadLine { line, message })
    }
  }

  if not bad_lines.is_empty() { fail BadLines { lines: bad_lines } }
  Archive { events: names.typed, event_keys: names.keys(), clues }
}

// A lone CR ends a line too. Otherwise a file of them that began with a comment would be all
// comment.
fn split_lines(contents: [u8]) -> List<List<u8>> {
  unmarked = contents.strip_prefix("\u{feff}") else contents
  unmarked.replace("\r\n", "\n").replace("\r", "\n").split('\n').map(line => copy line)
}
