import ./clues { read_archive }
import ./conflicts { find_conflicts }
import ./disputes { group_conflicts }
import ./samples { sample_calendar }

// Lists the lines that are named under each conflict.
fn named(text: Str) -> List<List<Int>> {
  calendar = sample_calendar()
  archive = read_archive(calendar, text)
  group_conflicts(archive.clues.size, find_conflicts(calendar, archive).conflicts).map(
    dispute => clues_to_check(calendar, archive, dispute.clues).map(id => archive.clues[id].line)
  )
}

const slipped = "Paper: [mill] on 17 October 1952\nAnn: [move] the spring before [mill]\n"
  + "Bob: [move] in 1953\n".repeat(8)

test "a clue that isn't shown can clear a line" {
  expect named(slipped) == [[1, 2]]

  calendar = sample_calendar()
  archive = read_archive(calendar, slipped + "Cy: [mill] in 1952")
  shown = List.filled_by(10, id => ClueId(id))
  expect clues_to_check(calendar, archive, shown).map(id => archive.clues[id].line) == [2]
}

test "a clue counts whichever of its events is the conflict's" {
  circle = each(
    "Cy: [fire] before [move]\nDi: [fire] after [move]",
    "Cy: [move] before [fire]\nDi: [move] after [fire]",
  )

  expect named(slipped + circle) == [[], []]
}

test "a mistake about other events doesn't hide a slip" {
  expect named(slipped + "Cy: [fire] after [move]\nDi: [fire] in 1957\nEd: [fire] in 1958")
    == [[1, 2], []]
}

test "only the clues that are shown count toward ten" {
  others = "Bob: [a] in May\n" + "Cy: [a] in 1953\n".repeat(8)
  expect named(others + "Ann: [a] in 1952") == [[]]
  expect named(others + "Ann: [a] in 1952\nDi: [a] in 1953") == [[10]]
}
