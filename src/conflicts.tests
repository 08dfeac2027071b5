import random
import ./clues { read_archive }
import ./samples {
  Line, Lines, MarkedLine, MarkedLines, archive_of, lines_with_different_phrases, sample_calendar,
}

fn findings_in(lines: [Str]) -> Findings {
  calendar = sample_calendar()
  find_conflicts(calendar, read_archive(calendar, lines.join("\n")))
}

test "two against one wins nothing" {
  expect findings_in(["Ann: [a] in 1952", "Bob: [a] in 1953", "Cy: [a] in 1953", "Di: [a] in May"])
    == Findings { conflicts: [[0, 1], [0, 2]], kept: [3] }
}

test "a conflict can run through several events" {
  expect findings_in([
    "Ann: [mill] in 1952",
    "Bob: [move] the spring after [mill]",
    "Bob: [fire] after [move]",
    "Cy: [move] in 1955",
  ]) == Findings { conflicts: [[0, 1, 3]], kept: [2] }
}

test "a narrator's clues are tried together, even from different conflicts" {
  findings = findings_in([
    "Ann: [a] in 1952",
    "Bob: [a] in 1950",
    "Ann: [b] in 1953",
    "Cy: [b] in 1955",
    "Di: [c] 3 years after [a]",
    "Di: [c] before [b]",
  ])
  expect findings.conflicts.has([0, 2, 4, 5]) and findings.kept == []
}

test "a narrator can contradict herself, and a clue can be impossible alone" {
  expect findings_in(["Ann: [a] before [b]", "Ann: [b] before [a]", "Ann: [c] 99 years after [d]"])
    == Findings { conflicts: [[0, 1], [2]], kept: [] }
}

fn agree(calendar: Calendar, archive: Archive, chosen: [ClueId]) -> Bool {
  // The search asks about the earliest dates, so this asks about the latest.
  _ = narrow_by(calendar, archive, :latest, chosen) catch _ { return false }
  true
}

test "conflicts are real and minimal, and every other clue is kept" (lines: Lines) {
  calendar = sample_calendar()
  archive = archive_of(calendar, lines)
  Findings { conflicts, kept, .. } = find_conflicts(calendar, archive)
  for conflict in conflicts {
    expect not agree(calendar, archive, conflict)
    for left_out in conflict {
      expect agree(calendar, archive, conflict.filter(id => id != left_out))
    }
  }

  expect agree(calendar, archive, kept)
  for id in 0..lines.size {
    expect kept.has(id) != conflicts.any(conflict => conflict.has(id))
  }
}

test "there's room for every clue, every narrator and every side of a conflict" (lines: Lines) {
  calendar = sample_calendar()
  archive = archive_of(calendar, lines)
  Findings { conflicts, kept, .. } = find_conflicts(calendar, archive)
  ids = clue_ids(archive)
  for id, line in lines {
    expect agree(calendar, archive, kept + [id])
    testimony = ids.filter(other => lines[other].narrator == line.narrator)
    expect agree(calendar, archive, kept + testimony) == agree(calendar, archive, testimony)
  }

  for conflict in conflicts {
    for left_out in conflict {
      expect agree(calendar, archive, kept + conflict.filter(id => id != left_out))
    }
  }
}

fn kept_texts(calendar: Calendar, lines: [Line]) -> List<Text> {
  findings = find_conflicts(calendar, archive_of(calendar, lines))
  findings.kept.map(id => lines[id].text()).sorted()
}

test "being entered first is no advantage" (lines: Lines, seed: u8) {
  calendar = sample_calendar()
  var shuffled = copy lines, rng = random.new(seed)
  rng.shuffle(edit shuffled)
  expect kept_texts(calendar, shuffled) == kept_texts(calendar, lines)
}

fn renamed(lines: [Str], name: Str, new_name: Str) -> Findings {
  findings_in([lines.join("\n").replace(name, new_name)])
}

test "where conflicts overlap, a name doesn't decide whose clues are set aside" {
  lines = [
    "Ann: [c] at least 3 years after [a]",
    "Bob: [a] the same year as [b]",
    "Di: [b] in 1952",
    "Ann: [a] at age 3 from [b]",
    "Ann: [a] the month after [c]",
    "Di: [c] in 1955",
  ]

  expect findings_in(lines).kept == []
  expect renamed(lines, each("[a]", "[b]", "[c]"), each("[0]", "[z]")) == findings_in(lines)
}

test "no name matters if no two clues have the same phrase" (seed: u32) {
  var rng = random.new(seed)
  texts = lines_with_different_phrases(edit rng).map(line => line.text())
  lines = texts.map(text => text[..])
  expected = findings_in(lines)
  for name in ["fire", "mill", "ann"] { expect renamed(lines, name, "zoo") == expected }
}

const tied_lines = [
  "Cy: [c] the month after [d]",
  "Di: [a] the year before [c]",
  "Di: [d] two or three weeks before [e]",
  "Ann: [c] two or three weeks before [e]",
  "Cy: [c] in spring",
  "Bob: [d] 10 days after [e]",
  "Di: [a] the same day as [d]",
]

// This is a limit of the search, which README.md allows. Both answers keep every rule.
test "names break a tie between clues that have the same phrase" {
  expect findings_in(tied_lines).kept == []
  expect renamed(tied_lines, "[c]", "[z]").kept == [3]
}

test "a capital letter doesn't break that tie" {
  expect renamed(tied_lines, "Di: [d]", "Di: [D]") == findings_in(tied_lines)
}

// Types the same clue in one of the other ways that README.md allows.
fn retyped(edit rng: random.Rng, line: Line) -> Text {
  match rng.below(4) {
    0 => line.text().upper_ascii()
    1 => line.text().replace("[", "[ ")
    2 => line.text().replace("] the ", "] ")
    else => line.text()
  }
}

test "how a clue is typed never changes when it's tried" (lines: Lines, seed: u8) {
  calendar = sample_calendar()
  twice = lines + lines.map(line => Line { ..line, event: :mill, narrator: :bob })  // to make ties
  var rng = random.new(seed)
  archive = read_archive(calendar, twice.map(line => retyped(edit rng, line)).join("\n"))
  ids = clue_ids(archive)
  expect in_search_order(archive, ids) == in_search_order(archive_of(calendar, twice), ids)
}

// Gives some of the narrators and events names that have punctuation, in one of two spellings.
fn punctuated(line: Line, is_plain: Bool) -> Text {
  var text = line.text()
  for (name, plain, other) in [
    ("ann", "St. Ann", "St .Ann"),
    ("bob", "St. Bob", "St.Bob"),
    ("fire", "a-fire", "a \u{2014} fire"),
    ("move", "a-move", "a - move"),
    ("mill", "a, mill", "a,mill"),
  ] {
    text = text.replace(name, if is_plain { plain } else { other })
  }

  text
}

test "retyping a name changes no conflict, nor what's set aside" (lines: Lines, seed: u8) {
  var rng = random.new(seed)
  plain = lines.map(line => punctuated(line, true)).join("\n")
  mixed = lines.map(line => punctuated(line, rng.below(2) == 0)).join("\n")
  expect findings_in([mixed]) == findings_in([plain])
}

test "clues that are taken as true are never members of a clash" {
  calendar = sample_calendar()
  archive = read_archive(calendar, "Ann: [a] in 1952\nBob: [a] in 1953\nCy: [a] in May 1952")
  var search = Search(calendar, archive, [0, 1, 2])
  expect search.first_clash([], [0, 1, 2]) == [1, 0]
  expect search.first_clash([2], [0, 1]) == [1]
  expect search.first_clash([0, 1], [2]) == []
}

test "a memory that a document rules out takes no other memory with it" {
  expect findings_in([
    "Star: [a] on 17 October 1952 (documented)",
    "Ann: [a] in 1953",
    "Bob: [a] in 1952",
    "Star: [a] in May",
  ]) == Findings { conflicts: [[0, 1], [0, 3]], kept: [0, 2], standing: [0] }
}

test "a document settles nothing between memories that it allows" {
  expect findings_in(["Star: [a] in 1952 (documented)", "Ann: [a] in May", "Bob: [a] in June"])
    == Findings { conflicts: [[1, 2]], kept: [0], standing: [0] }
}

test "no memory settles a quarrel between documents" {
  expect findings_in([
    "Star: [a] in 1952 (documented)",
    "Globe: [a] in 1953 (documented)",
    "Ann: [a] in 1953",
    "Bob: [a] in 1953",
  ]) == Findings { conflicts: [[0, 1], [0, 2], [0, 3]], kept: [] }
}

test "a memory that two documents rule out is in one conflict" {
  expect findings_in([
    "Star: [a] in May 1952 (documented)",
    "Globe: [a] in 1952 (documented)",
    "Ann: [a] in 1953",
  ]) == Findings { conflicts: [[1, 2]], kept: [0, 1], standing: [0, 1] }
}

test "documents are weighed as if they were the whole file" (lines: MarkedLines) {
  calendar = sample_calendar()
  findings = find_conflicts(calendar, archive_of(calendar, lines))
  documents = List.filled_by(lines.size, id => ClueId(id)).filter(id => lines[id].is_documented)
  alone = find_conflicts(calendar, archive_of(calendar, documents.map(id => lines[id].line)))
  expect findings.standing == alone.kept.map(at => documents[at])
  for quarrel in alone.conflicts {
    expect findings.conflicts.has(quarrel.map(at => documents[at]))
  }
}

fn conflict_texts(calendar: Calendar, lines: [MarkedLine]) -> List<List<Text>> {
  findings = find_conflicts(calendar, archive_of(calendar, lines))
  findings.conflicts.map(conflict => conflict.map(id => lines[id].text()).sorted()).sorted()
}

test "moving a line changes no conflict, nor the documents in it" (lines: MarkedLines, seed: u8) {
  calendar = sample_calendar()
  twins = lines
    + lines.first_items(3).map(line => MarkedLine { ..line, is_documented: not line.is_documented })
  var shuffled = copy twins, rng = random.new(seed)
  rng.shuffle(edit shuffled)
  expect conflict_texts(calendar, shuffled) == conflict_texts(calendar, twins)
}

test "a clue that's in no conflict changes none" (lines: MarkedLines) {
  calendar = sample_calendar()
  conflicts = find_conflicts(calendar, archive_of(calendar, lines)).conflicts
  expected = conflict_texts(calendar, lines)
  for id in 0..lines.size {
    if conflicts.any(conflict => conflict.has(id)) { continue }
    expect conflict_texts(calendar, lines[..id] + lines[id + 1..]) == expected
  }
}

const auction_notice = "Star: [auction] in 1952 (documented)"

test "a memory that a document rules out costs nothing in its narrator's other conflicts" {
  lines: List<Str> = [
    auction_notice,
    "Cy: [move] in 1953",
    "Cy: [fire] in 1955",
    "Ann: [fire] on 1952-02-29",
    "Cy: [move] in spring",
    "Bob: [fire] 10 days after [move]",
  ]

  expect findings_in(lines + ["Ann: [auction] in 1950"]).kept == findings_in(lines).kept
}

test "a memory that a document rules out changes nothing, however the others overlap" (seed: u32) {
  var rng = random.new(seed)
  tangle = lines_with_different_phrases(edit rng).map(line => line.text()).join("\n")
  expected = findings_in([auction_notice, tangle]).kept
  for name in ["ann", "bob", "cy", "di"] {
    expect findings_in([auction_notice, tangle, "{name}: [auction] in 1950"]).kept == expected
  }
}
