// Says which event a broken constraint *moves*, and how far: inward, just past the days that the
// constraint rules out. So no move ever passes a solution.
import ./calendar { Calendar, Day }
import ./constraints { Constraint, Event, Gap, Pattern, are_in, is_about, is_solution, meets }

pub type Side = earliest | latest

// A bound on this side leaves the day possible.
pub spec fn allows(side: Side, bound: Int, day: Int) -> Bool {
  match side {
    :earliest => bound <= day
    :latest => day <= bound
  }
}

pub spec fn allow_all(side: Side, bounds: [Day], dates: [Day]) -> Bool {
  bounds.size == dates.size
    and every event in 0..dates.size { allows(side, bounds[event], dates[event]) }
}

// No solution lies outside the bounds.
pub spec fn leave_room(
  calendar: Calendar,
  side: Side,
  bounds: [Day],
  constraints: [Constraint],
) -> Bool {
  every dates: [Day] {
    if dates.size == bounds.size and is_solution(calendar, dates, constraints) {
      allow_all(side, bounds, dates)
    }
  }
}

pub spec fn is_impossible(calendar: Calendar, event_count: Int, constraints: [Constraint]) -> Bool {
  every dates: [Day] {
    dates.size != event_count or not is_solution(calendar, dates, constraints)
  }
}

// How many days the bounds could still move, in all. Every move uses some up.
pub spec fn room_left(calendar: Calendar, side: Side, bounds: [Day]) -> Int {
  bounds.sum(day => if side is :earliest { calendar.last_day() - day } else { day })
}

// The event that has to move to mend a broken constraint.
pub fn moved_by(constraint: Constraint, side: Side) -> Event {
  match constraint {
    :not_before(event, _) | :not_after(event, _) | :not_during(event, _) | :falls_on(event, _) =>
      event
    :gap(gap) => if side is :earliest { gap.to } else { gap.from }
  }
}

// The event whose bound decides where the move ends. A date on the same side decides that alone.
pub fn cause_of(constraint: Constraint, side: Side) -> Event? {
  match constraint {
    :not_before(event, _) => if side is :earliest { none } else { event }
    :not_after(event, _) => if side is :earliest { event } else { none }
    :not_during(event, _) | :falls_on(event, _) => event
    :gap(gap) => if side is :earliest { gap.from } else { gap.to }
  }
}

// The dates are within the one bound that a move by this constraint depends on.
spec fn allow_cause(side: Side, bounds: [Day], dates: [Day], constraint: Constraint) -> Bool {
  bounds.size == dates.size
    and is_about(constraint, dates.size)
    and if cause_of(constraint, side) is some(cause) { allows(side, bounds[cause], dates[cause]) }
}

fn nearest_match(calendar: Calendar, side: Side, bound: Day, pattern: Pattern) -> Day? {
  proved require bound <= calendar.last_day()
  claim if result is some(day) { day <= calendar.last_day() }
  claim if result is some(day) { allows(side, bound, day) and pattern.matches(calendar, day) }
  claim every day in 0..=calendar.last_day() {
    if allows(side, bound, day) and pattern.matches(calendar, day) {
      result is some(nearest) and allows(side, nearest, day)
    }
  }

  match side {
    :earliest => for day in bound..calendar.last_day() + 1 {
      if pattern.matches(calendar, day) { return day }
    }
    :latest => for day in reverse 0..bound + 1 {
      if pattern.matches(calendar, day) { return day }
    }
  }

  none
}

fn nearest_across(calendar: Calendar, side: Side, bounds: [Day], gap: Gap) -> Day? {
  proved require are_in(calendar, bounds) and is_about(:gap(gap), bounds.size)
  proved require not meets(calendar, bounds, :gap(gap))
  claim if result is some(day) { day <= calendar.last_day() }
  claim if result is some(day) { not allows(side, day, bounds[moved_by(:gap(gap), side)]) }
  claim every dates: [Day] {
    if allow_cause(side, bounds, dates, :gap(gap)) and meets(calendar, dates, :gap(gap)) {
      result is some(nearest) and allows(side, nearest, dates[moved_by(:gap(gap), side)])
    }
  }

  Gap { from, to, scale, at_least } = gap
  day = match side {
    :earliest =>
      scale.first_day_reaching(calendar, scale.reading(calendar, bounds[from]) + at_least)
    :latest =>
      scale.first_day_reaching(calendar, scale.reading(calendar, bounds[to]) - at_least + 1) - 1
  }

  if 0 <= day <= calendar.last_day() { day } else { none }
}

// Returns the day to which a broken constraint pushes its event, or none if no day will do.
pub fn nearest_day(calendar: Calendar, side: Side, bounds: [Day], broken: Constraint) -> Day? {
  proved require are_in(calendar, bounds) and is_about(broken, bounds.size)
  proved require not meets(calendar, bounds, broken)
  claim if result is some(day) { day <= calendar.last_day() }
  claim if result is some(day) { not allows(side, day, bounds[moved_by(broken, side)]) }
  claim every dates: [Day] {
    if allow_cause(side, bounds, dates, broken) and meets(calendar, dates, broken) {
      result is some(nearest) and allows(side, nearest, dates[moved_by(broken, side)])
    }
  }

  match broken {
    :not_before(_, day) => if side is :earliest and day <= calendar.last_day() { day } else { none }
    :not_after(_, day) => if side is :latest { day } else { none }
    :not_during(_, span) => {
      day = if side is :earliest { span.last + 1 } else { span.first - 1 }
      if 0 <= day <= calendar.last_day() { day } else { none }
    }
    :falls_on(event, pattern) => nearest_match(calendar, side, bounds[event], pattern)
    :gap(gap) => nearest_across(calendar, side, bounds, gap)
  }
}
