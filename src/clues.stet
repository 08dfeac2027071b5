// Reads a file of clues, one on each line:
//
//     SOURCE (CITATION): [EVENT] PHRASE
//     SOURCE (CITATION): [EVENT] PHRASE [OTHER EVENT]
//
// Either may end with the mark `(documented)`.
import ./archive { Archive, Clue }
import ./calendar { Calendar }
import ./constraints { Event }
import ./credits { CreditProblem, read_credit }
import ./dates { DateProblem }
import ./datings { DatingProblem, read_dating }
import ./lines { LineProblem, clue_text, from_first_visible, split_lines, tidy }
import ./names { EventNames }
import ./phrases { Phrase }
import ./relations { RelationProblem, read_relation }

pub data BadLine { line: Int, message: Text }
pub data BadLines { lines: List<BadLine> }

table ClueProblem | message: Str {
  bad_brackets    | "expected [event] and a phrase, or [event], a phrase and [other event]"
  same_event      | "an event can't be dated from itself"
  two_marks       | "a clue can only be marked (documented) once"
}

// Splits "NAME] REST" at its only closing bracket.
fn close_bracket(text: Str) -> (Str, Str) {
  [name, rest] = text.split(']').list() else fail ClueProblem.bad_brackets
  if name.is_blank() { fail ClueProblem.bad_brackets }
  (name, rest)
}

const mark = " (documented)"

// Returns none if the statement doesn't end with the mark.
fn strip_mark(statement: Str) -> Str? {
  if not statement.last_bytes(mark.size).equals_no_case_ascii(mark) { return none }
  statement[..statement.size - mark.size]
}

fn read_clue(calendar: Calendar, edit names: EventNames, line: Int, text: Str) -> Clue {
  claim if succeeds { result.line == line }

  start = text.find('[') else fail ClueProblem.bad_brackets
  credit = read_credit(text[..start])
  statement = tidy(text[start..])
  before_mark = strip_mark(statement)
  unmarked = before_mark else statement
  if strip_mark(unmarked) is not none { fail ClueProblem.two_marks }

  parts = unmarked[1..].split('[').list()
  (name, typed_phrase) = close_bracket(parts[0])
  event = names.event(name)
  other: Event? = match parts {
    [_] => none
    [_, last] if close_bracket(last) is (other_name, "") => names.event(other_name)
    else => fail ClueProblem.bad_brackets
  }

  if other == event { fail ClueProblem.same_event }
  lower_case = typed_phrase.lower_ascii()
  phrase = Phrase(lower_case)
  meaning = match other {
    none => read_dating(calendar, event, phrase.words)
    some(related) => read_relation(event, phrase, related)
  }

  Clue {
    line,
    credit: credit.text,
    source: credit.source,
    statement,
    phrase: phrase.words.join(" "),
    event,
    other,
    meaning,
    is_documented: before_mark is not none,
  }
}

// This is for the claim below, and is kept apart from clue_text, which it checks.
fn is_blank_or_comment(line: [u8]) -> Bool {
  line.utf8() is some(typed)
    and (from_first_visible(typed).is_empty() or from_first_visible(typed).starts_with("#"))
}

// Fails with every line that isn't a clue, a comment or blank.
pub fn read_archive(calendar: Calendar, contents: [u8]) -> Archive {
  // No line is skipped in silence.
  claim if succeeds {
    every index, bytes in split_lines(contents) {
      is_blank_or_comment(bytes) or any clue in result.clues { clue.line == index + 1 }
    }
  }

  var names = EventNames(), clues = List<Clue>(), bad_lines = List<BadLine>()
  lines = split_lines(contents)
  for index, bytes in lines {
    invariant if bad_lines.is_empty() {
      every done in 0..index {
        is_blank_or_comment(lines[done]) or any clue in clues { clue.line == done + 1 }
      }
    }

    line = index + 1
    {
      if clue_text(bytes) is some(text) { clues.push(read_clue(calendar, edit names, line, text)) }
    } catch problem {
      message = match problem {
        LineProblem(it) => it.message
        CreditProblem(it) => it.message
        ClueProblem(it) => it.message
        DateProblem(it) => it.message
        DatingProblem(it) => it.message
        RelationProblem(it) => it.message
      }

      bad_lines.push(BadLine { line, message })
    }
  }

  if not bad_lines.is_empty() { fail BadLines { lines: bad_lines } }
  Archive { events: names.typed, event_keys: names.keys(), clues }
}
