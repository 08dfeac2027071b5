import ./reading { complaints, read }

test "a clue keeps its line, its source and its words" {
  archive =
    read("# Tape 3\n\nAgnes (tape 3, 12:40):  [we moved] The Spring after [the mill closed]\n")
  expect archive.events == ["we moved", "the mill closed"]
  expect archive.clues == [
    Clue {
      line: 3,
      credit: "Agnes (tape 3, 12:40)",
      source: "agnes",
      statement: "[we moved] The Spring after [the mill closed]",
      phrase: "spring after",
      event: 0,
      other: 1,
      meaning: read_relation(0, Phrase("spring after"), 1),
      is_documented: false,
    },
  ]
}

test "dates may have commas, and the words the and of" {
  archive = read("A: [x] on October 17, 1952\nA: [x] on the 17th of October 1952")
  expect archive.clues[0].meaning == archive.clues[1].meaning
}

test "every bad line is reported" {
  expect complaints(concat([
    "[x] in 1952\nA: [x] in 1952\nA: [x] in 52\n",
    [0xff],
    "\nA: [x] after [X]",
  ]))
    == [
      (1, CreditProblem.no_source.message),
      (3, DateProblem.not_a_date.message),
      (4, LineProblem.not_utf8.message),
      (5, ClueProblem.same_event.message),
    ]

  for line in [
    "A: x in 1952",
    "A: [] in 1952",
    "A: [x in 1952",
    "A: [x] after [y] maybe",
    "A: [x] after [y] [z]",
  ] {
    expect complaints(line) == [(1, ClueProblem.bad_brackets.message)]
  }
}

const pieces: List<Text> = [
  "", "[", "in", "at", "age", "from", "after", "between", "and", "to", "2", "18446744073709551615",
  "1952", "years", "winter", "February", "éé",
]

test "any phrase of up to four words is either a clue or a complaint" {
  calendar = Calendar.load(1950, 1959)
  pairs = pieces.flat_map(first => pieces.map(second => "{first} {second}"))
  ending = each("", "[y]")
  for start in pairs {
    for rest in pairs {
      archive = read_archive(calendar, "A: [x] {start} {rest} {ending}") catch e {
        expect e.lines.size == 1
        continue
      }

      expect archive.clues.size == 1 and archive.clues[0].meaning.size > 0
    }
  }
}

test "a mark is kept as it was typed, and changes nothing else about its clue or the next" {
  statement = each("[x] on 17 October 1952", "[x] on a Sunday", "[x] before [Noël à Québec]")
  typed = each("(documented)", "(Documented)", "(DOCUMENTED)")
  plain = read("A: {statement}\nA: {statement}").clues
  expect read("A: {statement} {typed} \nA: {statement}").clues
    == [Clue { ..plain[0], statement: "{statement} {typed}", is_documented: true }, plain[1]]
}

test "the word means nothing in a citation or an event's name" {
  archive = read("A (documented): [x (documented)] before [y (documented)]")
  expect archive.events == ["x (documented)", "y (documented)"]
  expect not archive.clues[0].is_documented
}

test "two marks make a bad line" {
  expect complaints("A: [x] {each("in 1952", "before [y]")} (Documented) (documented)")
    == [(1, ClueProblem.two_marks.message)]
}

test "a mark has to follow a whole clue and a space, and end the line" {
  statement = each(
    "(documented)",
    "[ (documented)",
    "[x] (documented)",
    "[x] in 1952(documented)",
    "[x] before [y](documented)",
    "[x] in 1952 (documented).",
    "[x] in 1952 (documented)(documented)",
    "[x] in 1952 (documented), (documented)",
    "[x] (documented) in 1952 (documented)",
    "[x] before (documented) [y]",
  )

  expect complaints("A: {statement}").size == 1
}
