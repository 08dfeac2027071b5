import random
import ./agreement { clue_ids, narrow_by }
import ./clues { read_archive }
import ./samples { Lines, archive_of, sample_calendar }

test "a guess moves events either way, and is left as it was if it doesn't fit" {
  calendar = sample_calendar()
  archive = read_archive(
    calendar,
    "Ann: [a] in 1955\nBob: [a] in 1952\nCy: [b] 10 days after [a]\nDi: [b] before [a]",
  )

  var guess = Guess(calendar, archive)
  expect guess.fit([0, 2])
  expect guess.dates.map(day => calendar.format(day)) == ["1955-01-01", "1955-01-11"]
  expect guess.fit([1, 2])
  expect not guess.fit([0, 1, 2])
  expect not guess.fit([2, 3])
  expect guess.dates.map(day => calendar.format(day)) == ["1952-12-31", "1953-01-10"]
}

test "a guess that fits satisfies the clues, whatever it was asked before" (
  lines: Lines,
  seed: u8,
) {
  calendar = sample_calendar()
  archive = archive_of(calendar, lines)
  var guess = Guess(calendar, archive), rng = random.new(seed)
  for _ in 0..20 {
    chosen = clue_ids(archive).filter(_ => rng.below(3) == 0)
    if guess.fit(chosen) {
      for id in chosen {
        expect archive.clues[id].meaning.all(part => part.holds(calendar, guess.dates))
      }
    } else {
      bounds = narrow_by(calendar, archive, :earliest, chosen) catch _ { continue }
      guess.restart_from(bounds.days)
    }
  }
}
