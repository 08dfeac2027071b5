// Says what a phrase that dates one event means, as constraints. Words are given in lower case,
// without "the" or "of".
import time
import ./calendar { Calendar, Day, Span }
import ./constraints { Constraint, Event, Month, Pattern, are_in, is_solution }
import ./dates {
  DateProblem, day_of_month, earliest_end, month_named, months_named, read_date, weekday_named,
}

pub table DatingProblem | message: Str {
  unknown_phrase        | "expected on, in, before, after or between and then a date, or a second [event]"
  backward              | "the range runs backward"
}

// Reads a phrase that dates one event, such as "in spring 1953" or "on a Sunday".
pub fn read_dating(calendar: Calendar, event: Event, words: [Str]) -> List<Constraint> {
  [preposition, ..] = words else fail DatingProblem.unknown_phrase
  rest = words[1..]
  match preposition {
    "in" | "on" => {
      if read_pattern(preposition, rest) is some(pattern) { return [:falls_on(event, pattern)] }
      within_any(event, read_alternatives(calendar, rest))
    }
    "before" => [:not_after(event, checked_day(calendar, read_date(calendar, rest).first - 1))]
    "after" => [:not_before(event, checked_day(calendar, earliest_end(calendar, rest) + 1))]
    "between" => {
      middle = rest.find("and") else fail DatingProblem.unknown_phrase
      first = read_date(calendar, rest[..middle]).first
      last = read_date(calendar, rest[middle + 1..]).last
      if first > last { fail DatingProblem.backward }
      [:not_before(event, first), :not_after(event, last)]
    }
    else => fail DatingProblem.unknown_phrase
  }
}

// Reads one date, or several that are joined by "or".
fn read_alternatives(calendar: Calendar, words: [Str]) -> List<Span> {
  var spans = List<Span>()
  for at, date in words.split_where(word => word == "or") {
    repeats_preposition = at > 0 and date is ["in" | "on", ..]
    spans.push(read_date(calendar, if repeats_preposition { date[1..] } else { date }))
  }

  spans
}

spec fn is_in_any(day: Int, spans: [Span]) -> Bool {
  any span in spans { span.first <= day <= span.last }
}

// Keeps the event from the first day of the spans to the last, and out of the days between them.
fn within_any(event: Event, spans: [Span]) -> List<Constraint> {
  require not spans.is_empty()

  // Every day of every date is allowed, in whatever order they come, and no other day is.
  claim every calendar: Calendar {
    every dates: [Day] {
      if event < dates.size and are_in(calendar, dates) {
        is_solution(calendar, dates, result) == is_in_any(dates[event], spans)
      }
    }
  }

  in_order = spans.sorted_by(span => span.first)
  var meaning: List<Constraint> = [:not_before(event, in_order[0].first)]
  var last = in_order[0].last
  for done, span in in_order {
    invariant every earlier in in_order[..done] { earlier.last <= last }

    // No day of any span is ruled out, and every other day up to `last` is.
    invariant every calendar: Calendar {
      every dates: [Day] {
        if event < dates.size and are_in(calendar, dates) {
          if is_in_any(dates[event], in_order) {
            is_solution(calendar, dates, meaning)
          } else {
            dates[event] > last or not is_solution(calendar, dates, meaning)
          }
        }
      }
    }

    if span.first > last + 1 {
      meaning.push(:not_during(event, Span { first: last + 1, last: span.first - 1 }))
    }

    last = max(last, span.last)
  }

  meaning.push(:not_after(event, last))
  meaning
}

fn checked_day(calendar: Calendar, day: Int) -> Day {
  if not (0 <= day <= calendar.last_day()) { fail DateProblem.outside_calendar }
  day
}

const leap_year = 2000

// Returns none if the words aren't a pattern, in which case they may be a date.
fn read_pattern(preposition: Str, words: [Str]) -> Pattern? {
  match words {
    ["a", name] | [name] if weekday_named(name) is some(weekday) => :weekday(weekday)
    [name] => months_named(name).map(run => :months(run.first, run.last))
    [from, "to", to] => :months((try months_named(from)).first, (try months_named(to)).last)
    [_, _] if preposition == "in" => none  // The 29 of "in October 29" may be a year.
    [date, name] if month_named(name) is some(month) => anniversary(month, date)
    [name, date] if month_named(name) is some(month) => anniversary(month, date)
    else => none
  }
}

fn anniversary(month: Month, date_word: Str) -> Pattern? {
  // Four digits are a year, even if they're 0017.
  if date_word.size == 4 and date_word.parse_digits(10) is not none { return none }
  date = try day_of_month(date_word)
  if date > time.days_in_month(leap_year, month) { fail DateProblem.no_such_day }
  :anniversary(month, date)
}
