// Keeps a bound for every event, and the reasons for it, while broken constraints are mended.
import ./calendar { Calendar, Day }
import ./constraints { Constraint, Event, are_in, meets }
import ./moves {
  Side, allows, cause_of, is_impossible, leave_room, moved_by, nearest_day, room_left,
}

// Each event's bound on one side, and the positions of the constraints that led to it.
pub data Bounds { days: List<Day>, reasons: List<List<Size>> }

// These constraints, given by position, can't all be met. Some of them may be needless.
pub data Contradiction { reasons: List<Size> }

pub spec fn are_below(positions: [Size], count: Int) -> Bool {
  every at in positions { at < count }
}

// The dates meet the constraints at these positions, whether or not they meet the others.
pub spec fn meets_cited(
  calendar: Calendar,
  dates: [Day],
  constraints: [Constraint],
  cited: [Size],
) -> Bool {
  are_in(calendar, dates) and every at in cited {
    at < constraints.size and meets(calendar, dates, constraints[at])
  }
}

// Each bound follows from its reasons alone.
pub spec fn are_explained(
  calendar: Calendar,
  side: Side,
  bounds: Bounds,
  constraints: [Constraint],
) -> Bool {
  bounds.reasons.size == bounds.days.size and every event, cited in bounds.reasons {
    are_below(cited, constraints.size) and every dates: [Day] {
      if dates.size == bounds.days.size and meets_cited(calendar, dates, constraints, cited) {
        allows(side, bounds.days[event], dates[event])
      }
    }
  }
}

// The constraints at these positions can't all be met.
pub spec fn contradict(
  calendar: Calendar,
  event_count: Int,
  constraints: [Constraint],
  cited: [Size],
) -> Bool {
  are_below(cited, constraints.size) and every dates: [Day] {
    dates.size != event_count or not meets_cited(calendar, dates, constraints, cited)
  }
}

// Mends a constraint if it's broken, and returns the event that moved.
pub fn Bounds.mend(
  edit self,
  calendar: Calendar,
  side: Side,
  constraints: [Constraint],
  at: Size,
) -> Event? {
  proved require are_in(calendar, @days) and leave_room(calendar, side, @days, constraints)
  proved require are_explained(calendar, side, self, constraints)
  claim @days.size == old @days.size
  claim if succeeds { are_explained(calendar, side, self, constraints) }
  claim if fails e { contradict(calendar, @days.size, constraints, e.reasons) }
  claim if fails { is_impossible(calendar, @days.size, constraints) }
  claim are_in(calendar, @days) and leave_room(calendar, side, @days, constraints)
  claim if succeeds and result is none {
    @days == old @days and meets(calendar, @days, constraints[at])
  }

  claim if succeeds and result is not none {
    room_left(calendar, side, @days) < room_left(calendar, side, old @days)
  }

  constraint = constraints[at]
  if constraint.holds(calendar, @days) { return none }

  moved = moved_by(constraint, side)
  match cause_of(constraint, side) {
    none => @reasons[moved].clear()
    some(cause) => if cause != moved { @reasons[moved] = @reasons[cause] }
  }

  @reasons[moved].push_unique(at)
  day = nearest_day(calendar, side, @days, constraint)
    else fail Contradiction { reasons: @reasons[moved] }
  @days[moved] = day
  moved
}

// Mends each of the chosen constraints in turn, and returns the last event that moved.
pub fn Bounds.sweep(
  edit self,
  calendar: Calendar,
  side: Side,
  constraints: [Constraint],
  chosen: [Size],
) -> Event? {
  proved require are_in(calendar, @days) and leave_room(calendar, side, @days, constraints)
  proved require are_explained(calendar, side, self, constraints)
  claim @days.size == old @days.size
  claim if succeeds { are_explained(calendar, side, self, constraints) }
  claim if fails e { contradict(calendar, @days.size, constraints, e.reasons) }
  claim if fails { is_impossible(calendar, @days.size, constraints) }
  claim are_in(calendar, @days) and leave_room(calendar, side, @days, constraints)
  claim if succeeds and result is none {
    every at in chosen { meets(calendar, @days, constraints[at]) }
  }

  claim if succeeds and result is not none {
    room_left(calendar, side, @days) < room_left(calendar, side, old @days)
  }

  var last_moved: Event? = none
  for done, at in chosen {
    invariant if last_moved is none {
      every i in 0..done { meets(calendar, @days, constraints[chosen[i]]) }
    }

    invariant if last_moved is none {
      @days == old @days
    } else {
      room_left(calendar, side, @days) < room_left(calendar, side, old @days)
    }

    if @mend(calendar, side, constraints, at) is some(moved) { last_moved = moved }
  }

  last_moved
}
