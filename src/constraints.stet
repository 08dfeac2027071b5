// The few kinds of constraint that every clue is made of, and what it means to satisfy them.
import ./almanac { Weekday }
import ./calendar { Calendar, Day, Span }

// An event's position in the list of events.
pub type Event = Size

pub type Month = Int where 1 <= it <= 12
pub type DayOfMonth = Int where 1 <= it <= 31

// A way to measure time. No scale ever runs backward, and narrowing depends on that.
pub type Scale =
  | days
  | slots
  | months
  | years_from(Month)    // goes up by one whenever that month begins
  | weeks_from(Weekday)  // goes up by one on that day of each week

pub fn Scale.reading(self, calendar: Calendar, day: Day) -> Int {
  match self {
    :days => day
    :slots => calendar.slot(day)
    :months => calendar.months_before(day)
    :years_from(month) => (calendar.months_before(day) + 13 - month) / 12
    :weeks_from(weekday) => (calendar.days_since_first_monday(day) + 7 - weekday) / 7
  }
}

// Days that come round again and again.
pub type Pattern =
  | months(first: Month, last: Month)  // may run over New Year
  | weekday(Weekday)
  | anniversary(Month, DayOfMonth)

pub fn Pattern.matches(self, calendar: Calendar, day: Day) -> Bool {
  match self {
    :months(first, last) => (calendar.month(day) + 12 - first) % 12 <= (last + 12 - first) % 12
    :weekday(weekday) => calendar.weekday(day) == weekday
    :anniversary(month, date) => calendar.month(day) == month and calendar.day_of_month(day) == date
  }
}

// Says that `to` reads at least so much more than `from` on a scale. A negative amount says that
// `from` is at most that far ahead.
pub data Gap { from: Event, to: Event, scale: Scale, at_least: i32 }

pub type Constraint =
  | not_before(Event, Day)
  | not_after(Event, Day)
  | not_during(Event, Span)
  | falls_on(Event, Pattern)
  | gap(Gap)

// `dates` has a day for each event.
pub fn Constraint.holds(self, calendar: Calendar, dates: [Day]) -> Bool {
  match self {
    :not_before(event, day) => dates[event] >= day
    :not_after(event, day) => dates[event] <= day
    :not_during(event, span) => dates[event] < span.first or dates[event] > span.last
    :falls_on(event, pattern) => pattern.matches(calendar, dates[event])
    :gap(Gap { from, to, scale, at_least }) =>
      scale.reading(calendar, dates[to]) >= scale.reading(calendar, dates[from]) + at_least
  }
}

// The constraint names no event beyond the first `event_count`.
pub spec fn is_about(constraint: Constraint, event_count: Int) -> Bool {
  match constraint {
    :not_before(event, _) | :not_after(event, _) | :not_during(event, _) | :falls_on(event, _) =>
      event < event_count
    :gap(gap) => gap.from < event_count and gap.to < event_count
  }
}

pub spec fn are_in(calendar: Calendar, dates: [Day]) -> Bool {
  every day in dates { day <= calendar.last_day() }
}

pub spec fn meets(calendar: Calendar, dates: [Day], constraint: Constraint) -> Bool {
  are_in(calendar, dates) and is_about(constraint, dates.size) and constraint.holds(calendar, dates)
}

// A *solution* gives each event a day of the calendar, and meets every constraint.
pub spec fn is_solution(calendar: Calendar, dates: [Day], constraints: [Constraint]) -> Bool {
  are_in(calendar, dates) and every constraint in constraints { meets(calendar, dates, constraint) }
}

// A new scale has to pass this, or narrowing could rule out a possible date.
pub proof fn never_runs_backward(scale: Scale, calendar: Calendar, earlier: Day, later: Day) {
  require earlier <= later <= calendar.last_day()
  claim scale.reading(calendar, earlier) <= scale.reading(calendar, later)
}

// Returns the first day with at least this reading, or the day after the calendar if there's none.
pub fn Scale.first_day_reaching(self, calendar: Calendar, reading: Int) -> Int {
  claim 0 <= result <= calendar.last_day() + 1
  claim every day in 0..=calendar.last_day() {
    (@reading(calendar, day) >= reading) == (day >= result)
  }

  var low = 0, high = calendar.last_day() + 1
  if self is :days { return reading.clamp(low, high) }

  while low < high {
    invariant 0 <= low <= high <= calendar.last_day() + 1

    middle = (low + high) / 2
    if @reading(calendar, middle) < reading { low = middle + 1 } else { high = middle }
  }

  low
}
