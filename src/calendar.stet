// Numbers the days of a run of years. Month boundaries and weekdays come from Python.
import ./almanac { Almanac, Months, Weekday, Year }

// A day's position in its Calendar, whose first day is 0.
pub type Day = Size

// The days from one to another, including both.
pub data Span { first: Day, last: Day }

// A day's *slot* is its position if every month had 31 days. Adding 31 to a slot gives the same
// date a month later, even if that month has no such date.
pub const slots_per_month = 31

// The calendar repeats every 400 years, weekdays and all.
pub const days_per_cycle = 146_097
const slots_per_cycle = 400 * 12 * slots_per_month

pub type Calendar { first_year: Year, first_weekday: Weekday, slots: List<u32> }
  claim @slots.size > 0
  claim every later in 0..@slots.size {
    every earlier in 0..later { @slots[earlier] < @slots[later] }
  }
  claim every day in days_per_cycle..@slots.size {
    @slots[day] == @slots[day - days_per_cycle] + slots_per_cycle
  }

// Python's months were too few or too many, didn't repeat, or had weekdays that didn't agree with
// their lengths.
pub type BadAlmanac {}

pub fn Calendar.load(first_year: Year = 1, last_year: Year = 9999) -> Calendar {
  require first_year <= last_year

  Months { first_weekdays, lengths } = Almanac.months(first_year, last_year)
  month_count = (last_year - first_year + 1) * 12
  if first_weekdays.size != month_count or lengths.size != month_count { fail BadAlmanac {} }

  first_weekday = first_weekdays[0]
  var slots = List<u32>()
  for month, length in lengths {
    if first_weekdays[month] != (first_weekday + slots.size) % 7 { fail BadAlmanac {} }
    for date in 0..length { slots.push(u32(month * slots_per_month + date)) }
  }

  for day in days_per_cycle..slots.size {
    if slots[day] != slots[day - days_per_cycle] + slots_per_cycle { fail BadAlmanac {} }
  }

  Calendar { first_year, first_weekday, slots }
}

pub fn Calendar.last_day(self) -> Day { @slots.size - 1 }

pub fn Calendar.slot(self, day: Day) -> Int { @slots[day] }

// Counts the months that have ended since the calendar began.
pub fn Calendar.months_before(self, day: Day) -> Int { @slot(day) / slots_per_month }

// Counts the days since the Monday on which the calendar's first week began.
pub fn Calendar.days_since_first_monday(self, day: Day) -> Int { @first_weekday + day }

pub fn Calendar.weekday(self, day: Day) -> Int { @days_since_first_monday(day) % 7 }

// January is 1.
pub fn Calendar.month(self, day: Day) -> Int { @months_before(day) % 12 + 1 }

pub fn Calendar.day_of_month(self, day: Day) -> Int { @slot(day) % slots_per_month + 1 }

// Returns the days of a month, or none if the calendar doesn't have it. January is 1, and a month
// above 12 runs on into the next year.
pub fn Calendar.month_span(self, year: Int, month: Int) -> Span? {
  start = ((year - @first_year) * 12 + month - 1) * slots_per_month
  first = @slots.partition_point(slot => slot < start)
  end = @slots.partition_point(slot => slot < start + slots_per_month)
  if first < end { Span { first, last: end - 1 } } else { none }
}

// Writes a day as 1952-10-17.
pub fn Calendar.format(self, day: Day) -> Text {
  year = @first_year + @months_before(day) / 12
  "{year.zero_pad(4)}-{@month(day).zero_pad(2)}-{@day_of_month(day).zero_pad(2)}"
}
