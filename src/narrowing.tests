import random
import ./bounds { Contradiction }
import ./calendar { Span }
import ./constraints { Event, Gap, Pattern, Scale }

fn days_apart(from: Event, to: Event, at_least: i32) -> Constraint {
  :gap(Gap { from, to, scale: :days, at_least })
}

test "bounds pass along gaps and patterns, and keep their reasons" {
  calendar = Calendar.load(1952, 1952)
  given: List<Constraint> = [
    :falls_on(1, :weekday(6)),
    days_apart(0, 1, 10),
    :not_before(0, 31),
    :not_after(1, 99),
    :not_before(0, 5),
  ]

  earliest = narrow(calendar, :earliest, 2, given)
  expect earliest.days.map(day => calendar.format(day)) == ["1952-02-01", "1952-02-17"]
  expect earliest.reasons == [[2], [2, 1, 0]]

  latest = narrow(calendar, :latest, 2, given)
  expect latest.days.map(day => calendar.format(day)) == ["1952-03-27", "1952-04-06"]
  expect latest.reasons == [[3, 0, 1], [3, 0]]
}

test "a bound jumps over days that are ruled out, and keeps the reason that it was among them" {
  calendar = Calendar.load(1952, 1952)
  ruled_out: Constraint = :not_during(0, Span { first: 10, last: 20 })
  day = each(10, 15, 20)
  expect narrow(calendar, :earliest, 1, [ruled_out, :not_before(0, day)])
    == Bounds { days: [21], reasons: [[1, 0]] }
  expect narrow(calendar, :latest, 1, [ruled_out, :not_after(0, day)])
    == Bounds { days: [9], reasons: [[1, 0]] }
}

test "a bound never jumps off the calendar" {
  calendar = Calendar.load(1952, 1952)
  every_day = Span { first: 0, last: calendar.last_day() }
  expect narrow(calendar, each(Side.all), 1, [:not_during(0, every_day)]) fails Contradiction { .. }
}

test "a circle is found quickly, however many events follow it" {
  calendar = Calendar.load(1900, 1999)
  var given = [days_apart(0, 1, 1), days_apart(1, 0, 1)].map(constraint => constraint)
  for event in 2..2000 { given.push(days_apart(0, event, 1)) }

  _ = narrow(calendar, each(Side.all), 2000, given) catch Contradiction { reasons } {
    expect reasons.has(0) and reasons.has(1)
    return
  }

  panic("the circle was missed")
}

test "a bound's reasons are enough to give it, and a contradiction's to contradict" (
  side: Side,
  steps: List<Step>,
) {
  calendar = Calendar.load(1951, 1953)
  given = steps.map(step => step.constraint())
  bounds = narrow(calendar, side, 4, given) catch Contradiction { reasons } {
    expect narrow(calendar, side, 4, reasons.map(at => given[at])) fails Contradiction { .. }
    return
  }

  for event, reasons in bounds.reasons {
    expect narrow(calendar, side, 4, reasons.map(at => given[at])).days[event] == bounds.days[event]
  }
}

type FewEvents = Int where 0 <= it < 4
type FewDays = Int where 0 <= it < 1096
type FewUnits = i32 where -3 <= it <= 3

type Step =
  | not_before(FewEvents, FewDays)
  | not_after(FewEvents, FewDays)
  | not_during(FewEvents, FewDays, FewDays)
  | falls_on(FewEvents, Pattern)
  | gap(FewEvents, FewEvents, Scale, FewUnits)

fn Step.constraint(self) -> Constraint {
  match self {
    :not_before(event, day) => :not_before(event, day)
    :not_after(event, day) => :not_after(event, day)
    :not_during(event, first, last) => :not_during(event, Span { first, last })
    :falls_on(event, pattern) => :falls_on(event, pattern)
    :gap(from, to, scale, at_least) => :gap(Gap { from, to, scale, at_least })
  }
}

test "a circle is found quickly when a chain of events hangs from it" {
  calendar = Calendar.load(1900, 1999)
  var given: List<Constraint> = [days_apart(1, 0, 1)]
  for event in 0..1000 { given.push(days_apart(event, event + 1, 1)) }

  expect narrow(calendar, :earliest, 1001, given) fails Contradiction { .. }
}

test "a circle is found quickly anywhere in a chain, from either side and in any order" {
  calendar = Calendar.load(1900, 1999)
  var given = List<Constraint>()
  for event in 0..1000 { given.push(days_apart(event, event + 1, 1)) }

  (first, last) = each((0, 1), (500, 503), (999, 1000))
  given.insert(first, days_apart(last, first, 1))
  var rng = random.new(1)
  match each("forward", "backward", "shuffled") {
    "backward" => given.reverse()
    "shuffled" => rng.shuffle(edit given)
    else => {}
  }

  expect narrow(calendar, each(Side.all), 1001, given) fails Contradiction { .. }
}
