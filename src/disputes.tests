import ./clues { read_archive }
import ./conflicts { find_conflicts }
import ./samples { sample_calendar }

fn shown(lines: [Str]) -> Text {
  calendar = sample_calendar()
  archive = read_archive(calendar, lines.join("\n"))
  disputes = group_conflicts(lines.size, find_conflicts(calendar, archive).conflicts)
  disputes.map(dispute => dispute.describe(calendar, archive)).join("---\n")
}

test "conflicts that share a clue are one dispute" {
  expect group_conflicts(8, [[0, 5], [1, 2], [3, 4], [4, 5]]) == [
    Dispute { clues: [0, 3, 4, 5], conflicts: [[0, 5], [3, 4], [4, 5]] },
    Dispute { clues: [1, 2], conflicts: [[1, 2]] },
  ]
}

test "sharing a standing clue doesn't make conflicts one dispute" {
  expect group_conflicts(6, [[0, 3], [0, 4], [1, 4], [2, 3]], Set.of([0, 2, 5])) == [
    Dispute { clues: [0, 2, 3], conflicts: [[0, 3], [2, 3]], standing: [0, 2] },
    Dispute { clues: [0, 1, 4], conflicts: [[0, 4], [1, 4]], standing: [0] },
  ]
}

test "each source has a column, and each clue is set against the others" {
  expect shown([
    "Zoë (tape 1): [mill] in 1952",
    "Bob: [move] in 1955",
    "Zoë (tape 2): [move] the spring after [mill]",
  ]) == """
        line 2, Bob:    |  line 1, Zoë (tape 1):
        [move] in 1955  |  [mill] in 1952
                        |
                        |  line 3, Zoë (tape 2):
                        |  [move] the spring after [mill]

        Lines 1, 2 and 3 can't all be true.
          Without line 1, the others give [mill] 1954-03-01 to 1955-02-28.
          Without line 2, the others give [move] 1952-03-01 to 1953-05-31.
          Without line 3, the others give [move] 1955-01-01 to 1955-12-31.

    """
}

test "long clues wrap, and a fourth source starts a new row" {
  expect shown([
    "Ann: [the mill closed for good] on 17 October 1952",
    "Bob: [the mill closed for good] in 1953",
    "Cy: [the mill closed for good] in 1953",
    "Di: [the mill closed for good] in 1953",
  ]) == """
        line 1, Ann:                |  line 2, Bob:                |  line 3, Cy:
        [the mill closed for good]  |  [the mill closed for good]  |  [the mill closed for good]
        on 17 October 1952          |  in 1953                     |  in 1953

        line 4, Di:
        [the mill closed for good]
        in 1953

        Lines 1 and 2 can't both be true.
        Lines 1 and 3 can't both be true.
        Lines 1 and 4 can't both be true.

    """
}

test "a clue that's impossible alone" {
  expect shown(["Ann: [a] 99 years after [b]"]).ends_with("Line 1 doesn't fit in the calendar.\n")
}

test "Émile comes before Eva and Zoë" {
  expect shown(["Zoë: [a] in 1952", "Émile: [a] in 1953", "Eva: [a] in 1954"]).lines()[0]
    == "    line 2, Émile:  |  line 3, Eva:  |  line 1, Zoë:"
}

test "an accent never takes a source out of alphabetical order" {
  (accented, plain) = each(("À", "a"), ("ç", "C"), ("è", "e"), ("Î", "i"), ("ö", "O"), ("š", "s"))
  start = each("", "M")
  text = shown([
    "{start}{plain}z: [a] in 1952",
    "{start}{accented}m: [a] in 1953",
    "{start}{plain}a: [a] in 1954",
  ])
  expect text.lines()[0].words().filter(word => word.ends_with(",")) == ["3,", "2,", "1,"]
}
