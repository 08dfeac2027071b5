// Finds the earliest or the latest date of every event.
//
// Each event starts at one end of the calendar. Whenever a constraint is broken, one event moves
// inward, just past the days that the constraint rules out. When none is broken the dates are
// themselves a solution, so they can't be narrowed further. This works because no scale runs
// backward: moving one event inward never calls for another to move out.
import ./bounds { Bounds, are_explained, contradict }
import ./calendar { Calendar, Day }
import ./circles { settle_circles }
import ./constraints { Constraint, are_in, is_solution }
import ./moves { Side, allow_all, is_impossible, leave_room, room_left }

pub fn narrow(
  calendar: Calendar,
  side: Side,
  event_count: Size,
  constraints: [Constraint],
) -> Bounds {
  // A date that satisfies all the constraints is never ruled out.
  claim if succeeds {
    result.days.size == event_count and leave_room(calendar, side, result.days, constraints)
  }

  // Every bound can be reached, so none is looser than it has to be.
  claim if succeeds { is_solution(calendar, result.days, constraints) }

  // There's no false alarm.
  claim if fails { is_impossible(calendar, event_count, constraints) }

  // The reasons for a bound are enough to give it, and likewise for a contradiction.
  claim if succeeds { are_explained(calendar, side, result, constraints) }
  claim if fails e { contradict(calendar, event_count, constraints, e.reasons) }

  claim terminates

  edge: Day = if side is :earliest { 0 } else { calendar.last_day() }
  var bounds = Bounds {
    days: List.filled(event_count, edge),
    reasons: List.filled(event_count, List<Size>()),
  }

  everything = List.filled_by(constraints.size, at => Size(at))
  loop {
    decreases room_left(calendar, side, bounds.days)

    // No move ever passes a solution.
    invariant are_in(calendar, bounds.days) and leave_room(calendar, side, bounds.days, constraints)

    // Each move takes on the reasons of the bound that caused it.
    invariant are_explained(calendar, side, bounds, constraints)

    moved = bounds.sweep(calendar, side, constraints, everything) else return bounds

    // A circle would otherwise cost a whole sweep for each of its laps.
    settle_circles(edit bounds, calendar, side, constraints, moved)
  }
}

// Adding constraints, anywhere in the list, never widens a range. The timeline's
// more_clues_never_widen only compares two choices of one file's clues, and says nothing of a side
// that's open. This compares any two lists, such as those of two files, and covers every bound.
pub proof fn more_never_widens(
  calendar: Calendar,
  side: Side,
  event_count: Size,
  fewer: [Constraint],
  more: [Constraint],
) {
  require every constraint in fewer { more.has(constraint) }
  claim if narrow(calendar, side, event_count, fewer) returns before {
    if narrow(calendar, side, event_count, more) returns after {
      allow_all(side, before.days, after.days)
    }
  }
}
