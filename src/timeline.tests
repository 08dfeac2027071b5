import ./clues { read_archive }
import ./conflicts { find_conflicts }
import ./samples { Line, Lines, archive_of, sample_calendar }

fn timeline(calendar: Calendar, archive: Archive) -> List<Range> {
  timeline_of(calendar, archive, find_conflicts(calendar, archive))
}

fn summary(lines: [Str]) -> List<Text> {
  calendar = sample_calendar()
  archive = read_archive(calendar, lines.join("\n"))
  ranges = timeline(calendar, archive)
  in_date_order(archive, ranges).map(event => {
    ends = [ranges[event].earliest, ranges[event].latest]
    days = ends.map(end => end.map(bound => calendar.format(bound.day)) else "open")
    "{archive.events[event]} {days.join(" ")}"
  })
}

test "clues narrow in both directions, and a side with no date stays open" {
  expect summary([
    "Ann: [dance] in spring",
    "Ann: [fire] after [move]",
    "Ann: [move] the spring after [mill]",
    "Bob: [move] in 1953",
    "Bob: [mill] on a Sunday",
    "Bob: [birth] before [mill]",
  ])
    == [
      "mill 1952-03-02 1953-02-22",
      "birth open 1953-02-21",
      "move 1953-03-01 1953-05-31",
      "fire 1953-03-02 open",
      "dance open open",
    ]
}

test "the clues behind a bound are enough to give it" (lines: Lines, side: Side) {
  calendar = sample_calendar()
  archive = archive_of(calendar, lines)
  kept = find_conflicts(calendar, archive).kept
  for event, found in bounds_from(calendar, archive, side, kept) {
    bound = found else continue
    expect bound.reasons.all(id => kept.has(id))
    expect narrow_by(calendar, archive, side, bound.reasons).days[event] == bound.day
  }
}

test "a clue that isn't set aside never widens a range, even if others conflict" (
  lines: Lines,
  added: Line,
) {
  calendar = sample_calendar()
  longer = archive_of(calendar, lines + [added])
  if not find_conflicts(calendar, longer).kept.has(lines.size) { return }

  after = timeline(calendar, longer)
  for event, before in timeline(calendar, archive_of(calendar, lines)) {
    if before.earliest is some(was) {
      expect after[event].earliest is some(now) and now.day >= was.day
    }

    if before.latest is some(was) {
      expect after[event].latest is some(now) and now.day <= was.day
    }
  }
}
