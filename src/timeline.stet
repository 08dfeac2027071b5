// Works out each event's range from the clues that aren't set aside.
part timeline_lemmas

import ./agreement {
  all_clues, are_among, can_agree, fewer_still_agree, force, narrow_by, satisfy, testimony,
}
import ./anchors { find_anchored, is_anchored }
import ./archive { Archive, ClueId }
import ./calendar { Calendar, Day }
import ./constraints { Event }
import ./findings { Findings }
import ./moves { Side, allows }

pub data Bound { day: Day, reasons: List<ClueId> }

// A side is none if no date limits it.
pub data Range { earliest: Bound?, latest: Bound? }

// Returns none if the range is open on both sides.
pub fn Range.describe(self, calendar: Calendar) -> Text? {
  match (@earliest?.day, @latest?.day) {
    (some(first), some(last)) if first == last => calendar.format(first)
    (some(first), some(last)) => "{calendar.format(first)} to {calendar.format(last)}"
    (some(first), none) => "{calendar.format(first)} or later"
    (none, some(last)) => "{calendar.format(last)} or earlier"
    (none, none) => none
  }
}

// This is all that's promised of one side of an event's range.
pub spec fn is_exact(
  calendar: Calendar,
  archive: Archive,
  chosen: [ClueId],
  side: Side,
  event: Int,
  found: Bound?,
) -> Bool {
  // A side is open just when no date limits it.
  bound = found else return not is_anchored(archive, side, chosen, event)
  is_anchored(archive, side, chosen, event)
    // The clues that are cited rule out every day beyond the bound.
    and are_among(bound.reasons, chosen)
    and force(calendar, archive, bound.reasons, side, event, bound.day)
    // The bound itself is possible.
    and any dates: [Day] {
      satisfy(calendar, archive, dates, chosen) and dates[event] == bound.day
    }
}

// Returns each event's bound on one side. The chosen clues have to be consistent.
pub fn bounds_from(
  calendar: Calendar,
  archive: Archive,
  side: Side,
  chosen: [ClueId],
) -> List<Bound?> {
  claim result.size == archive.events.size
  claim every event, found in result { is_exact(calendar, archive, chosen, side, event, found) }
  claim every dates: [Day] {
    if satisfy(calendar, archive, dates, chosen) {
      every event, found in result {
        if found is some(bound) { allows(side, bound.day, dates[event]) }
      }
    }
  }

  claim any dates: [Day] {
    satisfy(calendar, archive, dates, chosen) and every event, found in result {
      if found is some(bound) { bound.day == dates[event] }
    }
  }

  bounds = narrow_by(calendar, archive, side, chosen) catch _ { panic("the clues conflict") }
  anchored = find_anchored(archive, side, chosen)
  List.filled_by(archive.events.size, event => if anchored[event] {
    Bound { day: bounds.days[event], reasons: bounds.reasons[event] }
  } else {
    none
  })
}

spec fn are_exact(calendar: Calendar, archive: Archive, chosen: [ClueId], ranges: [Range]) -> Bool {
  ranges.size == archive.events.size and every event, range in ranges {
    is_exact(calendar, archive, chosen, :earliest, event, range.earliest)
      and is_exact(calendar, archive, chosen, :latest, event, range.latest)
  }
}

spec fn fit(dates: [Day], ranges: [Range]) -> Bool {
  dates.size == ranges.size and every event, range in ranges {
    (if range.earliest is some(bound) { bound.day <= dates[event] })
      and (if range.latest is some(bound) { dates[event] <= bound.day })
  }
}

// Returns a range for each event. The chosen clues have to be consistent.
pub fn ranges_from(calendar: Calendar, archive: Archive, chosen: [ClueId]) -> List<Range> {
  claim are_exact(calendar, archive, chosen, result)

  // A date that satisfies the clues is never ruled out.
  claim every dates: [Day] {
    if satisfy(calendar, archive, dates, chosen) { fit(dates, result) }
  }

  earliest = bounds_from(calendar, archive, :earliest, chosen)
  latest = bounds_from(calendar, archive, :latest, chosen)
  List.filled_by(archive.events.size, event => Range {
    earliest: earliest[event],
    latest: latest[event],
  })
}

// The clues could be true with every event in its range, if they could be true at all.
spec fn have_room(calendar: Calendar, archive: Archive, said: [ClueId], ranges: [Range]) -> Bool {
  if can_agree(calendar, archive, said) {
    any dates: [Day] {
      satisfy(calendar, archive, dates, said) and fit(dates, ranges)
    }
  }
}

// Returns the ranges that the archivist is shown.
pub fn timeline_of(calendar: Calendar, archive: Archive, findings: Findings) -> List<Range> {
  proved require findings.are_fair(calendar, archive)

  // A date that satisfies all the clues is never ruled out.
  claim every dates: [Day] {
    if satisfy(calendar, archive, dates, all_clues(archive)) { fit(dates, result) }
  }

  // The ranges come from the kept clues, which are all of them if they agree.
  claim are_exact(calendar, archive, findings.kept, result)
  claim if can_agree(calendar, archive, all_clues(archive)) {
    are_exact(calendar, archive, all_clues(archive), result)
  }

  // No memory takes a range outside what the standing clues alone give.
  claim if ranges_from(calendar, archive, findings.standing) returns documented {
    every event, range in result {
      is_no_wider(:earliest, range.earliest, documented[event].earliest)
        and is_no_wider(:latest, range.latest, documented[event].latest)
    }
  }

  // No source is made out to be wrong, unless it contradicts itself or what stands.
  claim every clue in archive.clues {
    have_room(calendar, archive, findings.standing + testimony(archive, clue.source), result)
  }

  // Nor is any one clue, unless it's impossible by itself or what stands rules it out.
  claim every id in all_clues(archive) {
    have_room(calendar, archive, findings.standing + [id], result)
  }

  ranges = ranges_from(calendar, archive, findings.kept)
  prove every clue in archive.clues {
    have_room(calendar, archive, findings.standing + testimony(archive, clue.source), ranges)
  } by {
    said = findings.standing + testimony(archive, clue.source)
    room_carries_over(calendar, archive, findings.kept, said, ranges)
  }

  prove every id in all_clues(archive) {
    have_room(calendar, archive, findings.standing + [id], ranges)
  } by {
    clue_has_room(calendar, archive, findings, id)
    room_carries_over(calendar, archive, findings.kept, findings.standing + [id], ranges)
  }

  prove if can_agree(calendar, archive, all_clues(archive)) {
    are_exact(calendar, archive, all_clues(archive), ranges)
  } by {
    same_clues_same_ranges(calendar, archive, findings.kept, all_clues(archive), ranges)
  }

  ranges
}

// Orders events by their first known day, then their last, and then their names. Those with no
// date come last.
pub fn in_date_order(archive: Archive, ranges: [Range]) -> List<Event> {
  List.filled_by(ranges.size, event => Event(event)).sorted_by(event => {
    Range { earliest, latest } = ranges[event]
    last: Int = latest?.day else Int.max_value()
    (earliest?.day else last, last, archive.events[event][..])
  })
}

spec fn is_no_wider(side: Side, now: Bound?, before: Bound?) -> Bool {
  if before is some(was) { now is some(bound) and allows(side, was.day, bound.day) }
}

// Using more clues never moves a bound outward, or takes one away.
pub proof fn more_clues_never_widen(
  calendar: Calendar,
  archive: Archive,
  fewer: [ClueId],
  more: [ClueId],
) {
  require every id in fewer { more.has(id) }
  claim if ranges_from(calendar, archive, fewer) returns before {
    if ranges_from(calendar, archive, more) returns after {
      every event in 0..archive.events.size {
        is_no_wider(:earliest, after[event].earliest, before[event].earliest)
          and is_no_wider(:latest, after[event].latest, before[event].latest)
      }
    }
  }
}
