// Works out each event's range from the clues that nobody disputes.
import graph { Graph }
import ./agreement { narrow_by, satisfy }
import ./calendar { Calendar, Day }
import ./clues { Archive, ClueId }
import ./constraints { Event }
import ./narrowing { Side, allows }

pub data Bound { day: Day, reasons: List<ClueId> }

// A side is none if no date limits it.
pub data Range { earliest: Bound?, latest: Bound? }

// Returns none if the range is open on both sides.
pub fn Range.describe(self, calendar: Calendar) -> Text? {
  match (@earliest?.day, @latest?.day) {
    (some(first), some(last)) if first == last => calendar.format(first)
    (some(first), some(last)) => "{calendar.format(first)} to {calendar.format(last)}"
    (some(first), none) => "{calendar.format(first)} or later"
    (none, some(last)) => "{calendar.format(last)} or earlier"
    (none, none) => none
  }
}

// Says which events are limited on this side by a date that somebody gave. The others are only
// limited by the end of the calendar, which isn't worth showing.
fn anchored(archive: Archive, side: Side, chosen: [ClueId]) -> List<Bool> {
  var dated = List<Int>(), pushes = List<(Int, Int)>()
  for constraint in chosen.flat_map(id => archive.clues[id].meaning) {
    match constraint {
      :not_before(event, _) => if side is :earliest { dated.push(event) }
      :not_after(event, _) => if side is :latest { dated.push(event) }
      :gap(gap) =>
        pushes.push(if side is :earliest { (gap.from, gap.to) } else { (gap.to, gap.from) })
      :falls_on(_, _) => {}
    }
  }

  links = Graph.from_edges(archive.events.size, pushes) else panic("a clue's event is missing")
  links.reached(dated)
}

// Returns each event's bound on one side. The chosen clues have to be consistent.
pub fn bounds_from(
  calendar: Calendar,
  archive: Archive,
  side: Side,
  chosen: [ClueId],
) -> List<Bound?> {
  claim result.size == archive.events.size
  claim every dates: [Day] {
    if satisfy(calendar, archive, dates, chosen) {
      every event, found in result {
        if found is some(bound) { allows(side, bound.day, dates[event]) }
      }
    }
  }

  claim any dates: [Day] {
    satisfy(calendar, archive, dates, chosen) and every event, found in result {
      if found is some(bound) { bound.day == dates[event] }
    }
  }

  bounds = narrow_by(calendar, archive, side, chosen) catch _ { panic("the clues conflict") }
  is_anchored = anchored(archive, side, chosen)
  List.filled_by(archive.events.size, event => if is_anchored[event] {
    Bound { day: bounds.days[event], reasons: bounds.reasons[event] }
  } else {
    none
  })
}

// Returns a range for each event. The chosen clues have to be consistent.
pub fn ranges_from(calendar: Calendar, archive: Archive, chosen: [ClueId]) -> List<Range> {
  claim result.size == archive.events.size

  // A date that satisfies the clues is never ruled out.
  claim every dates: [Day] {
    if satisfy(calendar, archive, dates, chosen) {
      every event, range in result {
        (if range.earliest is some(bound) { bound.day <= dates[event] })
          and (if range.latest is some(bound) { dates[event] <= bound.day })
      }
    }
  }

  earliest = bounds_from(calendar, archive, :earliest, chosen)
  latest = bounds_from(calendar, archive, :latest, chosen)
  List.filled_by(archive.events.size, event => Range {
    earliest: earliest[event],
    latest: latest[event],
  })
}

// Orders events by their first known day, then their last, and then their names. Those with no
// date come last.
pub fn in_date_order(archive: Archive, ranges: [Range]) -> List<Event> {
  List.filled_by(ranges.size, event => Event(event)).sorted_by(event => {
    Range { earliest, latest } = ranges[event]
    last: Int = latest?.day else Int.max_value()
    (earliest?.day else last, last, archive.events[event][..])
  })
}

// Using more clues never moves a bound outward.
pub proof fn more_clues_never_widen(
  calendar: Calendar,
  archive: Archive,
  side: Side,
  fewer: [ClueId],
  more: [ClueId],
) {
  require every id in fewer { more.has(id) }
  claim if bounds_from(calendar, archive, side, fewer) returns before {
    if bounds_from(calendar, archive, side, more) returns after {
      every event in 0..archive.events.size {
        if before[event] is some(was) and after[event] is some(now) {
          allows(side, was.day, now.day)
        }
      }
    }
  }
}
