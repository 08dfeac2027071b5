import ./constraints { Constraint }
import ./reading { archive_if_good, complaints, read }

test "a clue keeps its line, its source and its words" {
  archive =
    read("# Tape 3\n\nAgnes (tape 3, 12:40):  [we moved] The Spring after [the mill closed]\n")
  expect archive.events == ["we moved", "the mill closed"]
  expect archive.clues == [
    Clue {
      line: 3,
      credit: "Agnes (tape 3, 12:40)",
      source: "agnes",
      statement: "[we moved] The Spring after [the mill closed]",
      phrase: "spring after",
      event: 0,
      other: 1,
      meaning: read_relation(0, ["spring", "after"], 1),
      is_documented: false,
    },
  ]
}

test "dates may have commas, and the words the and of" {
  archive = read("A: [x] on October 17, 1952\nA: [x] on the 17th of October 1952")
  expect archive.clues[0].meaning == archive.clues[1].meaning
}

test "a byte-order mark and any kind of line ending are accepted" {
  ending = each("\n", "\r\n", "\r")
  archive = read("\u{feff}# Notes{ending}A: [x] in 1952{ending}B: [y] in 1953{ending}")
  expect archive.clues.map(clue => clue.line) == [2, 3]
}

test "a word processor's line break never hides a clue in a comment" {
  soft = each("\u{b}", "\u{c}", "\u{85}", "\u{2028}", "\u{2029}")
  expect complaints("# Tape 1{soft}A: [x] in 1952") == [(1, LineProblem.hidden_line.message)]
  expect read("{soft}# Tape 1{soft}\nA: [x]{soft}in 1952").clues.map(clue => clue.line) == [2]
}

test "a control character never reaches the terminal" {
  expect read("A: [x\u{1b}c] in 1952").events == ["x\u{fffd}c"]
}

test "every bad line is reported" {
  expect complaints(concat([
    "[x] in 1952\nA: [x] in 1952\nA: [x] in 52\n",
    [0xff],
    "\nA: [x] after [X]",
  ]))
    == [
      (1, LineProblem.no_source.message),
      (3, DateProblem.not_a_date.message),
      (4, LineProblem.not_utf8.message),
      (5, LineProblem.same_event.message),
    ]

  for line in [
    "A: x in 1952",
    "A: [] in 1952",
    "A: [x in 1952",
    "A: [x] after [y] maybe",
    "A: [x] after [y] [z]",
  ] {
    expect complaints(line) == [(1, LineProblem.bad_brackets.message)]
  }
}

const pieces: List<Text> = [
  "", "[", "in", "at", "age", "from", "after", "between", "and", "to", "2", "18446744073709551615",
  "1952", "years", "winter", "February", "éé",
]

test "any phrase of up to four words is either a clue or a complaint" {
  calendar = Calendar.load(1950, 1959)
  pairs = pieces.flat_map(first => pieces.map(second => "{first} {second}"))
  ending = each("", "[y]")
  for start in pairs {
    for rest in pairs {
      archive = read_archive(calendar, "A: [x] {start} {rest} {ending}") catch e {
        expect e.lines.size == 1
        continue
      }

      expect archive.clues.size == 1 and archive.clues[0].meaning.size > 0
    }
  }
}

test "two narrators with maiden names aren't taken for one" {
  text = "Mary (Roy) Tremblay (tape 1): [x] in 1952\nMary (Hill) Kowalchuk (tape 2): [x] in 1953"
  expect complaints(text).map(((line, _)) => line) == [1, 2]
}

test "a source loses nothing that's outside a pair of parentheses" {
  calendar = Calendar.load(1952, 1952)
  var credits: List<Text> = ["ann"]
  for _ in 0..6 {
    credits = credits.flat_map(credit => ["(", ")", "x"].map(piece => credit + piece))
    for credit in credits {
      // Erases citations from the inside out.
      var name = copy credit
      for _ in 0..credit.size { name = name.replace("x)", ")").replace("()", "") }

      archive = read_archive(calendar, "{credit}: [x] in 1952") catch _ { continue }
      expect (credit, archive.clues[0].source) == (credit, name)
    }
  }
}

test "a citation may have parentheses inside it, or be in several parts" {
  credit = each("Ann", "Ann(1)", "Ann (tape 1 (side B), 12:40)", "Ann (née Roy) (tape 1)")
  expect read("{credit}: [x] in 1952").clues[0].source == "ann"
}

test "a clue stays commented out behind the byte-order mark of a second file" {
  expect read("A: [x] in 1952\n\u{feff}# B: [x] in 1953").clues.size == 1
}

test "no invisible character changes how a file is read, wherever it's put" {
  calendar = Calendar.load(1952, 1952)
  plain = "# A: [x] in 1952\n\nA B (1): [x y] after [z]\nA B: [z] in 1952\n"
  expected = read_archive(calendar, plain)
  for code in 0..=0xffff {
    unseen = Char.of(u32(code)) else continue
    if not unicode.is_default_ignorable(unseen) { continue }
    for at in 0..=plain.size {
      expect read_archive(calendar, "{plain[..at]}{unseen}{plain[at..]}") == expected
    }
  }
}

test "a mark is kept as it was typed, and changes nothing else about its clue or the next" {
  statement = each("[x] on 17 October 1952", "[x] on a Sunday", "[x] before [Noël à Québec]")
  typed = each("(documented)", "(Documented)", "(DOCUMENTED)")
  plain = read("A: {statement}\nA: {statement}").clues
  expect read("A: {statement} {typed} \nA: {statement}").clues
    == [Clue { ..plain[0], statement: "{statement} {typed}", is_documented: true }, plain[1]]
}

test "the word means nothing in a citation or an event's name" {
  archive = read("A (documented): [x (documented)] before [y (documented)]")
  expect archive.events == ["x (documented)", "y (documented)"]
  expect not archive.clues[0].is_documented
}

test "two marks make a bad line" {
  expect complaints("A: [x] {each("in 1952", "before [y]")} (Documented) (documented)")
    == [(1, LineProblem.two_marks.message)]
}

test "a mark has to follow a whole clue and a space, and end the line" {
  statement = each(
    "(documented)",
    "[ (documented)",
    "[x] (documented)",
    "[x] in 1952(documented)",
    "[x] before [y](documented)",
    "[x] in 1952 (documented).",
    "[x] in 1952 (documented)(documented)",
    "[x] in 1952 (documented), (documented)",
    "[x] (documented) in 1952 (documented)",
    "[x] before (documented) [y]",
  )

  expect complaints("A: {statement}").size == 1
}

test "no count may follow in or on, however it's written" {
  calendar = Calendar.load(1952, 1952)
  start = each("in", "on", "in the", "On The")
  count = each("a", "2", "two or three", "2 to 4", "at least 2", "at most 2")
  for unit in ["day", "days", "week", "weeks", "month", "months", "year", "Years"] {
    for direction in ["before", "after"] {
      expect read_archive(
        calendar,
        "A: [x] {start} {count} {unit} {direction} [y]",
      ) fails BadLines { lines: [BadLine { line: 1, message: RelationProblem.in_a_count.message }] }
      expect read_archive(calendar, "A: [x] {count} {unit} {direction} [y]").clues.size == 1
    }
  }
}

fn meaning_of(calendar: Calendar, line: Str) -> List<Constraint>? {
  archive = try archive_if_good(calendar, line)
  archive.clues[0].meaning
}

test "a comma is ignored anywhere in a relation, except where it could split the clue in two" {
  calendar = Calendar.load(1952, 1952)
  start = each(
    "in October",
    "in the fall",
    "on the Sunday",
    "the year",
    "on the day",
    "two or three weeks",
    "at most a month",
  )
  words = "{start} {each("before", "After")}".words().map(word => copy word)
  plain = meaning_of(calendar, "A: [x] {words.join(" ")} [y]")
  expect plain is not none
  for at in 1..=words.size {
    line = "A: [x] {words[..at].join(" ")}, {words[at..].join(" ")} [y]"
    expect (line, meaning_of(calendar, line))
      == (line, if at == words.size - 1 { none } else { plain })
  }
}

test "the year or the month may not follow in or on" {
  phrase = "{each("in", "on", "In The", "on the")} {each("year", "Month", "year,")}"
  expect complaints("A: [x] {phrase} {each("before", "after")} [y]")
    == [(1, RelationProblem.in_the_unit.message)]
}

test "a comma before after is explained, however it's spaced and whatever it follows" {
  phrase = each("in May,after", "in May , after", "in May, after,", "in 1952, after", ", after")
  expect complaints("A: [x] {phrase} [y]") == [(1, RelationProblem.comma.message)]
}

const soft_breaks: List<Text> = ["\u{b}", "\u{c}", "\u{85}", "\u{2028}", "\u{2029}"]

test "two lines that look separate are never read as one clue" {
  calendar = Calendar.load(1952, 1952)
  first = each("Ann: x in 1953", "Tape 1", "Ann:", "(p. 2)", "# Ann", "Ann: [x] in 1952", "[x")
  second = each("Bob: [x] in 1952", "Bob (1:30): [x] after [y]", ": [x] in 1952")
  for soft in soft_breaks {
    expect archive_if_good(calendar, "{first}{soft}{second}") is none
  }
}

test "a soft break is refused inside a source or its citation, and is a space anywhere else" {
  calendar = Calendar.load(1952, 1952)
  (lead, credit) = (each("", " ", "\u{200b} \u{feff}"), "Ann Roy (tape 1, 12:40) ")
  line = "{lead}{credit}: [x: y] the day after [z] (documented) "
  for at in 0..=line.size {
    (before, after) = (line.bytes[..at].utf8() else continue, line[at..])
    is_in_credit = lead.size < at <= lead.size + credit.size
    expected = if is_in_credit { none } else { archive_if_good(calendar, "{before} {after}") }
    for soft in soft_breaks {
      expect (at, archive_if_good(calendar, "{before}{soft}{after}")) == (at, expected)
    }
  }
}
