// Helpers for the tests of reading a file of clues.
import ./archive { Archive }
import ./calendar { Calendar }
import ./clues { BadLines, read_archive }

pub fn read(text: [u8]) -> Archive { read_archive(Calendar.load(1950, 1959), text) }

pub fn complaints(text: [u8]) -> List<(Int, Text)> {
  _ = read(text) catch BadLines(e) { return e.lines.map(bad => (bad.line, bad.message)) }
  []
}

pub fn archive_if_good(calendar: Calendar, line: Str) -> Archive? {
  read_archive(calendar, line) catch _ { return none }
}
