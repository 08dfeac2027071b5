// Finds the earliest or the latest date of every event.
//
// Each event starts at one end of the calendar. Whenever a constraint is broken, one event moves
// inward, just past the days that the constraint rules out. When none is broken the dates are
// themselves a solution, so they can't be narrowed further. This works because no scale runs
// backward: moving one event inward never calls for another to move out.
import ./bounds { Bounds, Contradiction, are_explained, contradict }
import ./calendar { Calendar, Day }
import ./circles { is_impossible_circle }
import ./constraints { Constraint, Event, are_in, is_solution }
import ./moves { Side, allow_all, cause_of, is_impossible, leave_room, moved_by, room_left }

// Says where to carry on after each step of a trail has moved its event. That's the first step that
// depends on the event if the trail has come round in a circle, and otherwise the next.
fn next_steps(side: Side, constraints: [Constraint], trail: [Size]) -> List<Int> {
  var first_steps = Map<Event, Int>(), next = List<Int>()
  for step, at in trail {
    if cause_of(constraints[at], side) is some(cause) { _ = first_steps.get_or_insert(cause, step) }
    next.push(first_steps.get(moved_by(constraints[at], side)) else step + 1)
  }

  next
}

// Most circles settle in fewer laps than this, and needn't be checked. It only affects the speed.
const suspicious_laps = 20

// Fails if these steps of a trail are found to be an impossible circle.
fn check_circle(
  calendar: Calendar,
  side: Side,
  event_count: Size,
  constraints: [Constraint],
  steps: [Size],
) {
  claim if fails e { contradict(calendar, event_count, constraints, e.reasons) }
  claim if fails { is_impossible(calendar, event_count, constraints) }

  // The latest side follows each gap backward.
  reasons = if side is :earliest { copy steps } else { steps.reversed() }
  if is_impossible_circle(calendar, event_count, reasons.map(at => constraints[at])) {
    fail Contradiction { reasons }
  }
}

pub fn narrow(
  calendar: Calendar,
  side: Side,
  event_count: Size,
  constraints: [Constraint],
) -> Bounds {
  // A date that satisfies all the constraints is never ruled out.
  claim if succeeds {
    result.days.size == event_count and leave_room(calendar, side, result.days, constraints)
  }

  // Every bound can be reached, so none is looser than it has to be.
  claim if succeeds { is_solution(calendar, result.days, constraints) }

  // There's no false alarm.
  claim if fails { is_impossible(calendar, event_count, constraints) }

  // The reasons for a bound are enough to give it, and likewise for a contradiction.
  claim if succeeds { are_explained(calendar, side, result, constraints) }
  claim if fails e { contradict(calendar, event_count, constraints, e.reasons) }

  claim terminates

  edge: Day = if side is :earliest { 0 } else { calendar.last_day() }
  var bounds = Bounds {
    days: List.filled(event_count, edge),
    reasons: List.filled(event_count, List<Size>()),
  }

  everything = List.filled_by(constraints.size, at => Size(at))
  loop {
    decreases room_left(calendar, side, bounds.days)

    // No move ever passes a solution.
    invariant are_in(calendar, bounds.days) and leave_room(calendar, side, bounds.days, constraints)

    // Each move takes on the reasons of the bound that caused it.
    invariant are_explained(calendar, side, bounds, constraints)

    moved = bounds.sweep(calendar, side, constraints, everything) else return bounds

    // Constraints that contradict each other in a circle can chase an event across the whole
    // calendar, a day at a time. So retrace those behind the last move, and settle each circle on
    // the way before moving the events that follow it. One that's slow to settle is checked.
    trail = copy bounds.reasons[moved]
    after_move = next_steps(side, constraints, trail)
    var step = 0, laps = List.filled(trail.size, 0)
    while step < trail.size {
      decreases (room_left(calendar, side, bounds.days), trail.size - step)

      has_moved = bounds.mend(calendar, side, constraints, trail[step]) is not none
      if has_moved and after_move[step] < step {
        laps[step] += 1
        if laps[step] == suspicious_laps {
          check_circle(calendar, side, event_count, constraints, trail[after_move[step]..step + 1])
        }
      }

      step = if has_moved { after_move[step] } else { step + 1 }
    }
  }
}

// Adding constraints, anywhere in the list, never widens a range.
pub proof fn more_never_widens(
  calendar: Calendar,
  side: Side,
  event_count: Size,
  fewer: [Constraint],
  more: [Constraint],
) {
  require every constraint in fewer { more.has(constraint) }
  claim if narrow(calendar, side, event_count, fewer) returns before {
    if narrow(calendar, side, event_count, more) returns after {
      allow_all(side, before.days, after.days)
    }
  }
}
