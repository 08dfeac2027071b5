import ./clues { read_archive }
import ./conflicts { find_conflicts }
import ./samples { Lines, archive_of, sample_calendar }

test "every clue is printed with its source, and a disputed one only among the conflicts" (
  lines: Lines,
) {
  calendar = sample_calendar()
  archive = archive_of(calendar, lines)
  findings = find_conflicts(calendar, archive)
  report = write_report(calendar, archive, findings)
  (timeline, conflicts) = report.cut_text("\nCONFLICTS\n")
  for id, line in lines {
    credit = "line {id + 1}, {line.narrator.name}:"
    expect timeline.contains(credit) == findings.undisputed.has(id)
    expect (conflicts else "").contains(credit) != findings.undisputed.has(id)
  }
}

test "a bound at the end of the calendar has a reason" {
  calendar = Calendar.load(9998, 9999)
  archive = read_archive(calendar, "Ann: [a] in 9999")
  expect write_report(calendar, archive, find_conflicts(calendar, archive)).contains("""
    9999-01-01 to 9999-12-31: a
        earliest  line 1, Ann: [a] in 9999
        latest    the end of the calendar
    """)
}
