// Reads a clue's *credit*, which is its source and any citation, as in "Ann (tape 1)".
import ./lines { from_first_visible, has_soft_break, tidy }
import ./names { key_of }

pub table CreditProblem | message: Str {
  no_source             | "expected a source and a colon before the first [event]"
  bad_citation          | "expected the source's whole name, then any (citation), and then the colon"
  soft_break            | "a soft line break or a page break can't be in a source or its citation, so use a plain new line or a space"
}

// `source` is the key of the source's name.
pub data Credit { text: Text, source: Text }

// Reads what was typed from a line's first visible character up to its first [event].
pub fn read_credit(head: Str) -> Credit {
  (typed, some(after_colon)) = head.cut_last(':') else fail CreditProblem.no_source

  // A source may be any text, so it would take in a whole line that ends with a soft break.
  if has_soft_break(typed) { fail CreditProblem.soft_break }
  if not from_first_visible(after_colon).is_empty() { fail CreditProblem.no_source }

  text = tidy(typed)
  source = key_of(without_citation(text))
  if source.is_empty() { fail CreditProblem.no_source }
  Credit { text, source }
}

// Words after a citation are refused. They could be more of it, as in "Ann (tape 1), side B", or
// tell two narrators apart, as in "Ann (Roy) Hill".
fn without_citation(credit: Str) -> Str {
  source = credit.cut('(').0
  var depth = 0
  for at, byte in credit.bytes {
    match byte {
      '(' => depth += 1
      ')' => depth -= 1
      ' ' => {}
      else => if depth == 0 and at > source.size { fail CreditProblem.bad_citation }
    }

    if depth < 0 { fail CreditProblem.bad_citation }
  }

  if depth > 0 { fail CreditProblem.bad_citation }
  source
}
