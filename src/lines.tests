import ./calendar { Calendar }
import ./clues { read_archive }
import ./reading { archive_if_good, complaints, read }

test "a byte-order mark and any kind of line ending are accepted" {
  ending = each("\n", "\r\n", "\r")
  archive = read("\u{feff}# Notes{ending}A: [x] in 1952{ending}B: [y] in 1953{ending}")
  expect archive.clues.map(clue => clue.line) == [2, 3]
}

test "a clue stays commented out behind the byte-order mark of a second file" {
  expect read("A: [x] in 1952\n\u{feff}# B: [x] in 1953").clues.size == 1
}

test "a control character never reaches the terminal" {
  expect read("A: [x\u{1b}c] in 1952").events == ["x\u{fffd}c"]
}

test "no invisible character changes how a file is read, wherever it's put" {
  calendar = Calendar.load(1952, 1952)
  plain = "# A: [x] in 1952\n\nA B (1): [x y] after [z]\nA B: [z] in 1952\n"
  expected = read_archive(calendar, plain)
  for code in 0..=0xffff {
    unseen = Char.of(u32(code)) else continue
    if not unicode.is_default_ignorable(unseen) { continue }
    for at in 0..=plain.size {
      expect read_archive(calendar, "{plain[..at]}{unseen}{plain[at..]}") == expected
    }
  }
}

test "a line begins with the first character that's left when it's tidied" {
  for code in 0..=0x10ffff {
    c = Char.of(u32(code)) else continue
    expect (code, from_first_visible("{c}").is_empty()) == (code, tidy("{c}").is_empty())
  }
}

const soft_breaks: List<Text> = ["\u{b}", "\u{c}", "\u{85}", "\u{2028}", "\u{2029}"]

test "a word processor's line break never hides a clue in a comment" {
  soft = each(soft_breaks)
  expect complaints("# Tape 1{soft}A: [x] in 1952") == [(1, LineProblem.hidden_line.message)]
  expect read("{soft}# Tape 1{soft}\nA: [x]{soft}in 1952").clues.map(clue => clue.line) == [2]
}

test "two lines that look separate are never read as one clue" {
  calendar = Calendar.load(1952, 1952)
  first = each("Ann: x in 1953", "Tape 1", "Ann:", "(p. 2)", "# Ann", "Ann: [x] in 1952", "[x")
  second = each("Bob: [x] in 1952", "Bob (1:30): [x] after [y]", ": [x] in 1952")
  for soft in soft_breaks {
    expect archive_if_good(calendar, "{first}{soft}{second}") is none
  }
}

test "a soft break is refused inside a source or its citation, and is a space anywhere else" {
  calendar = Calendar.load(1952, 1952)
  (lead, credit) = (each("", " ", "\u{200b} \u{feff}"), "Ann Roy (tape 1, 12:40) ")
  line = "{lead}{credit}: [x: y] the day after [z] (documented) "
  for at in 0..=line.size {
    (before, after) = (line.bytes[..at].utf8() else continue, line[at..])
    is_in_credit = lead.size < at <= lead.size + credit.size
    expected = if is_in_credit { none } else { archive_if_good(calendar, "{before} {after}") }
    for soft in soft_breaks {
      expect (at, archive_if_good(calendar, "{before}{soft}{after}")) == (at, expected)
    }
  }
}
