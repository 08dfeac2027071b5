import ./clues { read_archive }
import ./conflicts { find_conflicts }
import ./samples { Lines, archive_of, sample_calendar }
import ./timeline { bounds_from }

test "every clue is printed with its source, and a disputed one only among the conflicts" (
  lines: Lines,
) {
  calendar = sample_calendar()
  archive = archive_of(calendar, lines)
  findings = find_conflicts(calendar, archive)
  report = write_report(calendar, archive, findings)
  (timeline, conflicts) = report.cut_text("\nCONFLICTS\n")
  for id, line in lines {
    credit = "line {id + 1}, {line.narrator.name}:"
    expect timeline.contains(credit) == findings.kept.has(id)
    expect (conflicts else "").contains(credit) != findings.kept.has(id)
  }
}

test "a bound at the end of the calendar has a reason" {
  calendar = Calendar.load(9998, 9999)
  archive = read_archive(calendar, "Ann: [a] in 9999")
  expect write_report(calendar, archive, find_conflicts(calendar, archive)).contains("""
    9999-01-01 to 9999-12-31: a
        earliest  line 1, Ann: [a] in 9999
        latest    the end of the calendar
    """)
}

test "the calendar is named when it's what rules out one of a clue's dates" {
  calendar = Calendar.load(1950, 1959)
  archive = read_archive(calendar, """
    Ann: [a] in 1950 or 1955 or 1959
    Bob: [a] two years after [b]
    Cy: [a] two years before [c]
    """)
  expect write_report(calendar, archive, find_conflicts(calendar, archive)).contains("""
    1955-01-01 to 1955-12-31: a
        earliest  the start of the calendar
                  line 2, Bob: [a] two years after [b]
                  line 1, Ann: [a] in 1950 or 1955 or 1959
        latest    the end of the calendar
                  line 3, Cy: [a] two years before [c]
                  line 1, Ann: [a] in 1950 or 1955 or 1959
    """)
}

test "a bound's clues give it alone, or else the calendar is named with them" (lines: Lines) {
  calendar = Calendar.load(1952, 1955)  // The sample dates touch both ends.
  archive = archive_of(calendar, lines)
  longer = sample_calendar()
  in_longer = archive_of(longer, lines)
  for event, range in timeline_of(calendar, archive, find_conflicts(calendar, archive)) {
    text = evidence(archive, range, [])
    for (side, found, end) in [
      (Side.earliest, range.earliest, "start"),
      (Side.latest, range.latest, "end"),
    ] {
      bound = found else continue
      is_named = text.contains("the {end} of the calendar")
      if not is_named {
        anywhere = bounds_from(longer, in_longer, side, bound.reasons)[event]
        expect anywhere is some(same) and longer.format(same.day) == calendar.format(bound.day)
      }

      // A clue with two dates anchors its event, even in a count that began at the calendar's end.
      if is_named and bound.reasons.any(id => lines[id].saying is :dates(:either_year)) { continue }
      alone = bounds_from(calendar, archive, side, bound.reasons)[event]
      expect (alone?.day == bound.day) != is_named
    }
  }
}

test "documents that limit neither side of an event give it no row" {
  calendar = sample_calendar()
  archive = read_archive(calendar, """
    Star: [a] in May (documented)
    Star: [b] after [a] (documented)
    Ann: [a] in 1952
    """)
  expect not write_report(calendar, archive, find_conflicts(calendar, archive)).contains("alone")
}
