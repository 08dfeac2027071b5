// Settles constraints that run in a circle, or finds that they can't all be met. Sweeping would do
// that too, but only by chasing their events across the calendar, perhaps a day for each sweep.
import ./bounds { Bounds, Contradiction, are_explained, contradict }
import ./calendar { Calendar, Day, days_per_cycle }
import ./constraints { Constraint, Event, Gap, Scale, are_in, is_about, is_solution, meets }
import ./moves { Side, cause_of, is_impossible, leave_room, moved_by, nearest_day, room_left }

// Returns the least that the gap's `to` is ahead of its `from` on any scale, or none if it may be
// behind by an amount that's given on another.
fn least_lead(gap: Gap, scale: Scale) -> Int? {
  claim if result is some(lead) {
    every calendar: Calendar {
      every dates: [Day] {
        if meets(calendar, dates, :gap(gap)) {
          scale.reading(calendar, dates[gap.to]) >= scale.reading(calendar, dates[gap.from]) + lead
        }
      }
    }
  }

  if scale == gap.scale { return Int(gap.at_least) }
  is_forward = gap.at_least > 0 or (gap.at_least == 0 and gap.scale is :days | :slots)
  if is_forward { 0 } else { none }
}

// Adds up the gaps in order, and returns whether they put an event ahead of itself.
fn overtakes_itself(start: Event, gaps: [Gap], scale: Scale) -> Bool {
  claim if result {
    every calendar: Calendar {
      every dates: [Day] {
        any gap in gaps { not meets(calendar, dates, :gap(gap)) }
      }
    }
  }

  var leads = Map<Event, Int>()
  leads[start] = 0
  for gap in gaps {
    invariant every calendar: Calendar {
      every dates: [Day] {
        if start < dates.size and every met in gaps { meets(calendar, dates, :gap(met)) } {
          every event, lead in leads {
            event < dates.size
              and scale.reading(calendar, dates[event])
                >= scale.reading(calendar, dates[start]) + lead
          }
        }
      }
    }

    lead = (leads.get(gap.from) else continue) + (least_lead(gap, scale) else continue)
    if gap.to == start and lead > 0 { return true }
    leads[gap.to] = max(lead, leads.get(gap.to) else lead)
  }

  false
}

// The constraint names no date, so it means the same 400 years earlier.
fn repeats(constraint: Constraint) -> Bool { constraint is :falls_on(_, _) | :gap(_) }

fn is_past_first_cycle(days: [Day], constraint: Constraint) -> Bool {
  days[moved_by(constraint, :earliest)] >= days_per_cycle
    and days[moved_by(constraint, :latest)] >= days_per_cycle
}

// A solution past the first 400 years would give another one 400 years earlier, and so on forever.
proof fn no_solution_is_first(
  calendar: Calendar,
  circle: [Constraint],
  bounds: [Day],
  dates: [Day],
) {
  require not circle.is_empty() and dates.size == bounds.size
  require leave_room(calendar, :earliest, bounds, circle)
  require every constraint in circle {
    is_about(constraint, bounds.size)
      and repeats(constraint)
      and is_past_first_cycle(bounds, constraint)
  }

  claim not is_solution(calendar, dates, circle)
  decreases dates[moved_by(circle[0], :earliest)]

  if is_solution(calendar, dates, circle) {
    earlier = dates.map(day => Day(if day >= days_per_cycle { day - days_per_cycle } else { day }))

    // Every scale and pattern repeats with the calendar.
    prove every constraint in circle { meets(calendar, earlier, constraint) }
    no_solution_is_first(calendar, circle, bounds, earlier)
  }
}

// Chases the circle from the start of the calendar. Since the calendar repeats every 400 years, one
// that doesn't settle in those never will.
fn never_settles(calendar: Calendar, event_count: Size, circle: [Constraint]) -> Bool {
  proved require every constraint in circle { repeats(constraint) }
  claim result == is_impossible(calendar, event_count, circle)

  var days = List.filled(event_count, Day(0))
  loop {
    decreases room_left(calendar, :earliest, days)
    invariant days.size == event_count
      and are_in(calendar, days)
      and leave_room(calendar, :earliest, days, circle)

    spec lap_start = days
    var has_moved = false
    for done, constraint in circle {
      invariant days.size == event_count
        and are_in(calendar, days)
        and leave_room(calendar, :earliest, days, circle)
      invariant if has_moved {
        room_left(calendar, :earliest, days) < room_left(calendar, :earliest, lap_start)
      } else {
        days == lap_start and every at in 0..done { meets(calendar, days, circle[at]) }
      }

      if constraint.holds(calendar, days) { continue }
      day = nearest_day(calendar, :earliest, days, constraint) else return true
      days[moved_by(constraint, :earliest)] = day
      has_moved = true
    }

    if not has_moved { return false }
    if circle.all(constraint => is_past_first_cycle(days, constraint)) {
      prove every dates: [Day] {
        dates.size != event_count or not is_solution(calendar, dates, circle)
      } by {
        if dates.size == event_count { no_solution_is_first(calendar, circle, days, dates) }
      }

      return true
    }
  }
}

// It's quickest if each gap starts where the last one ended. A circle that's only impossible
// because of a date isn't found.
fn is_impossible_circle(calendar: Calendar, event_count: Size, circle: [Constraint]) -> Bool {
  claim if result { is_impossible(calendar, event_count, circle) }
  claim terminates

  // Adding up is far quicker, but it can't weigh weeks against months.
  gaps = circle.filter_map(constraint => if constraint is :gap(gap) { gap } else { none })
  Set.of(gaps.map(gap => gap.scale)).any(scale => overtakes_itself(gaps[0].from, gaps, scale))
    or never_settles(calendar, event_count, circle.filter(repeats))
}

// Fails if the constraints at these positions are found to be an impossible circle.
fn check_circle(
  calendar: Calendar,
  side: Side,
  event_count: Size,
  constraints: [Constraint],
  circle: [Size],
) {
  claim if fails e { contradict(calendar, event_count, constraints, e.reasons) }
  claim if fails { is_impossible(calendar, event_count, constraints) }

  // The latest side follows each gap backward.
  reasons = if side is :earliest { copy circle } else { circle.reversed() }
  if is_impossible_circle(calendar, event_count, reasons.map(at => constraints[at])) {
    fail Contradiction { reasons }
  }
}

// The constraints behind a bound, in the order in which they were applied. Each list has an item
// for each step.
type Trail {
  positions: List<Size>,  // of the step's constraint

  // Where to carry on once the step has moved its event. That's the first step that depends on the
  // event if the trail has come round in a circle, and otherwise the next.
  after_move: List<Int>,
  laps: List<Int>,  // how often the step has led back round its circle
}

fn Trail.new(side: Side, constraints: [Constraint], take positions: List<Size>) -> Trail {
  var first_steps = Map<Event, Int>(), after_move = List<Int>()
  for step, at in positions {
    if cause_of(constraints[at], side) is some(cause) { _ = first_steps.get_or_insert(cause, step) }
    after_move.push(first_steps.get(moved_by(constraints[at], side)) else step + 1)
  }

  Trail { laps: List.filled(positions.size, 0), after_move, positions }
}

// Most circles settle in fewer laps than this, and needn't be checked. It only affects the speed.
const suspicious_laps = 20

// Notes that a step has moved its event. Returns true, just once, if its circle is slow to settle.
fn Trail.count_lap(edit self, step: Int) -> Bool {
  if @after_move[step] >= step { return false }
  @laps[step] += 1
  @laps[step] == suspicious_laps
}

fn Trail.circle_ending_at(self, step: Int) -> [Size] { @positions[@after_move[step]..step + 1] }

// Retraces the trail behind an event's bound, and settles each circle on the way before it moves
// the events that follow.
pub fn settle_circles(
  edit bounds: Bounds,
  calendar: Calendar,
  side: Side,
  constraints: [Constraint],
  event: Event,
) {
  proved require are_in(calendar, bounds.days)
    and leave_room(calendar, side, bounds.days, constraints)
  proved require are_explained(calendar, side, bounds, constraints)
  claim bounds.days.size == old bounds.days.size
  claim if succeeds { are_explained(calendar, side, bounds, constraints) }
  claim if fails e {
    contradict(calendar, bounds.days.size, constraints, e.reasons)
  }

  claim if fails { is_impossible(calendar, bounds.days.size, constraints) }
  claim are_in(calendar, bounds.days) and leave_room(calendar, side, bounds.days, constraints)
  claim if succeeds {
    room_left(calendar, side, bounds.days) <= room_left(calendar, side, old bounds.days)
  }

  var trail = Trail(side, constraints, bounds.reasons[event]), step = 0
  while step < trail.positions.size {
    decreases (room_left(calendar, side, bounds.days), trail.positions.size - step)

    has_moved = bounds.mend(calendar, side, constraints, trail.positions[step]) is not none
    if has_moved and trail.count_lap(step) {
      check_circle(calendar, side, bounds.days.size, constraints, trail.circle_ending_at(step))
    }

    step = if has_moved { trail.after_move[step] } else { step + 1 }
  }
}
