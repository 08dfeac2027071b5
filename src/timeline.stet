// Works out each event's range from the clues that nobody disputes.
import ./agreement { are_among, force, narrow_by, satisfy }
import ./anchors { find_anchored, is_anchored }
import ./calendar { Calendar, Day }
import ./clues { Archive, ClueId }
import ./constraints { Event }
import ./narrowing { Side, allows }

pub data Bound { day: Day, reasons: List<ClueId> }

// A side is none if no date limits it.
pub data Range { earliest: Bound?, latest: Bound? }

// Returns none if the range is open on both sides.
pub fn Range.describe(self, calendar: Calendar) -> Text? {
  match (@earliest?.day, @latest?.day) {
    (some(first), some(last)) if first == last => calendar.format(first)
    (some(first), some(last)) => "{calendar.format(first)} to {calendar.format(last)}"
    (some(first), none) => "{calendar.format(first)} or later"
    (none, some(last)) => "{calendar.format(last)} or earlier"
    (none, none) => none
  }
}

// This is all that's promised of one side of an event's range.
pub spec fn is_exact(
  calendar: Calendar,
  archive: Archive,
  chosen: [ClueId],
  side: Side,
  event: Int,
  found: Bound?,
) -> Bool {
  // A side is open just when no date limits it.
  bound = found else return not is_anchored(archive, side, chosen, event)
  is_anchored(archive, side, chosen, event)
    // The clues that are cited rule out every day beyond the bound.
    and are_among(bound.reasons, chosen)
    and force(calendar, archive, bound.reasons, side, event, bound.day)
    // The bound itself is possible.
    and any dates: [Day] {
      satisfy(calendar, archive, dates, chosen) and dates[event] == bound.day
    }
}

// Returns each event's bound on one side. The chosen clues have to be consistent.
pub fn bounds_from(
  calendar: Calendar,
  archive: Archive,
  side: Side,
  chosen: [ClueId],
) -> List<Bound?> {
  claim result.size == archive.events.size
  claim every event, found in result { is_exact(calendar, archive, chosen, side, event, found) }
  claim every dates: [Day] {
    if satisfy(calendar, archive, dates, chosen) {
      every event, found in result {
        if found is some(bound) { allows(side, bound.day, dates[event]) }
      }
    }
  }

  claim any dates: [Day] {
    satisfy(calendar, archive, dates, chosen) and every event, found in result {
      if found is some(bound) { bound.day == dates[event] }
    }
  }

  bounds = narrow_by(calendar, archive, side, chosen) catch _ { panic("the clues conflict") }
  anchored = find_anchored(archive, side, chosen)
  List.filled_by(archive.events.size, event => if anchored[event] {
    Bound { day: bounds.days[event], reasons: bounds.reasons[event] }
  } else {
    none
  })
}

// Returns a range for each event. The chosen clues have to be consistent.
pub fn ranges_from(calendar: Calendar, archive: Archive, chosen: [ClueId]) -> List<Range> {
  claim result.size == archive.events.size
  claim every event, range in result {
    is_exact(calendar, archive, chosen, :earliest, event, range.earliest)
      and is_exact(calendar, archive, chosen, :latest, event, range.latest)
  }

  // A date that satisfies the clues is never ruled out.
  claim every dates: [Day] {
    if satisfy(calendar, archive, dates, chosen) {
      every event, range in result {
        (if range.earliest is some(bound) { bound.day <= dates[event] })
          and (if range.latest is some(bound) { dates[event] <= bound.day })
      }
    }
  }

  earliest = bounds_from(calendar, archive, :earliest, chosen)
  latest = bounds_from(calendar, archive, :latest, chosen)
  List.filled_by(archive.events.size, event => Range {
    earliest: earliest[event],
    latest: latest[event],
  })
}

// Orders events by their first known day, then their last, and then their names. Those with no
// date come last.
pub fn in_date_order(archive: Archive, ranges: [Range]) -> List<Event> {
  List.filled_by(ranges.size, event => Event(event)).sorted_by(event => {
    Range { earliest, latest } = ranges[event]
    last: Int = latest?.day else Int.max_value()
    (earliest?.day else last, last, archive.events[event][..])
  })
}

spec fn is_no_wider(side: Side, now: Bound?, before: Bound?) -> Bool {
  if before is some(was) { now is some(bound) and allows(side, was.day, bound.day) }
}

proof fn exact_bounds_narrow(
  calendar: Calendar,
  archive: Archive,
  fewer: [ClueId],
  more: [ClueId],
  side: Side,
  event: Int,
  before: Bound?,
  after: Bound?,
) {
  about is_exact(calendar, archive, fewer, side, event, before),
    is_exact(calendar, archive, more, side, event, after)

  require are_among(fewer, more)
  require is_exact(calendar, archive, fewer, side, event, before)
  require is_exact(calendar, archive, more, side, event, after)

  claim is_no_wider(side, after, before)
}

// Using more clues never moves a bound outward, or takes one away.
pub proof fn more_clues_never_widen(
  calendar: Calendar,
  archive: Archive,
  fewer: [ClueId],
  more: [ClueId],
) {
  require every id in fewer { more.has(id) }
  claim if ranges_from(calendar, archive, fewer) returns before {
    if ranges_from(calendar, archive, more) returns after {
      every event in 0..archive.events.size {
        is_no_wider(:earliest, after[event].earliest, before[event].earliest)
          and is_no_wider(:latest, after[event].latest, before[event].latest)
      }
    }
  }
}
