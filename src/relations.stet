// Says what a phrase that relates two events means, as constraints.
import ./calendar { slots_per_month }
import ./constraints { Constraint, Event, Gap, Scale }
import ./dates { months_named, weekday_named }
import ./phrases { Phrase }

pub table RelationProblem | message: Str {
  unknown_phrase          | "expected a relation, such as before, 2 years after or at age 7 from"
  not_a_number            | "expected a whole number, no larger than the count of days in the calendar"
  backward                | "the range runs backward"
  in_a_count              | `"in" or "on" can't come before a count, so write "at most 2 years after" for any time within it, or else "2 years after"`
  in_the_unit             | `"in the year" or "in the month" can be read in two ways, so write "at most a year after" for any time within one, or "the year after" for the next on the calendar`
  comma                   | `a comma just before "before" or "after" can be read in two ways, so leave it out, or write two clues, such as "[a] in October" and "[a] after [b]"`
}

// No interval can be longer than the days in the years 1 to 9999.
type Count = Int where 0 <= it <= 3_652_059

// A count that's only known to lie in a range, which may have no top.
data Amount { least: Count, most: Count? }

// An interval is measured on `scale`, where one unit is `size`. "The same month" and "the year
// after" go by the calendar's own months and years, which `whole` counts.
table Unit | scale: Scale | size: Int            | whole: Scale? {
  day      | :days        | 1                    | :days
  week     | :days        | 7                    | none
  month    | :slots       | slots_per_month      | :months
  year     | :slots       | 12 * slots_per_month | :years_from(1)
}

fn unit_named(word: Str) -> Unit? { Unit.from_name(word.trim_suffix("s")) }

type Direction = before | after

// Two events, in the order in which a phrase says that they happened.
data Pair { first: Event, second: Event }

fn Pair.at_least(self, scale: Scale, distance: Int) -> Constraint {
  :gap(Gap { from: @first, to: @second, scale, at_least: i32(distance) })
}

fn Pair.at_most(self, scale: Scale, distance: Int) -> Constraint {
  :gap(Gap { from: @second, to: @first, scale, at_least: i32(-distance) })
}

fn Pair.exactly(self, scale: Scale, distance: Int) -> List<Constraint> {
  [@at_least(scale, distance), @at_most(scale, distance)]
}

// These phrases have the same meaning with "in" or "on" in front.
spec fn takes_a_preposition(words: [Str]) -> Bool {
  match words {
    ["before" | "after"] | ["same", _, "as"] => true
    [name, "before" | "after"] =>
      name == "day" or months_named(name) is not none or weekday_named(name) is not none
    else => false
  }
}

// A comma sets "before" or "after" apart, as in "in October, after". The words can't show that,
// since they drop a comma or, as in "May,after", hide it.
fn has_comma_before_direction(phrase: Phrase) -> Bool {
  phrase.text.split(',').list()[1..].any(part => Phrase(part).words is ["before" | "after"])
}

// Reads the phrase between two events, as in [event] two years before [other].
pub fn read_relation(event: Event, phrase: Phrase, other: Event) -> List<Constraint> {
  claim if succeeds and phrase.words is ["in" | "on", ..] { takes_a_preposition(phrase.words[1..]) }
  claim if has_comma_before_direction(phrase) { fails }

  words = phrase.words
  from_other = Pair { first: other, second: event }
  match words {
    ["in" | "on", _, .., unit, "before" | "after"] if unit_named(unit) is not none =>
      fail RelationProblem.in_a_count
    ["in" | "on", "year" | "month", "before" | "after"] => fail RelationProblem.in_the_unit

    // This comes after those two, since leaving out the comma, as its message advises, wouldn't
    // mend "in the year, after".
    _ if has_comma_before_direction(phrase) => fail RelationProblem.comma
    ["at", "age", .., "from"] => return age(from_other, read_amount(words[2..words.size - 1]))
    ["in" | "on", ..] => return read_order(event, words[1..], other)
    else => read_order(event, words, other)
  }
}

fn read_order(event: Event, words: [Str], other: Event) -> List<Constraint> {
  if words is ["same", unit, "as"] {
    scale = Unit.from_name(unit)?.whole else fail RelationProblem.unknown_phrase
    return Pair { first: other, second: event }.exactly(scale, 0)
  }

  direction = Direction.from_name(words.last() else "") else fail RelationProblem.unknown_phrase
  pair = match direction {
    :before => Pair { first: event, second: other }
    :after => Pair { first: other, second: event }
  }

  match words {
    [_] => [pair.at_least(:days, 1)]
    [name, _] => adjacent(pair, event, name, direction)
    else => {
      unit = unit_named(words[words.size - 2]) else fail RelationProblem.unknown_phrase
      interval(pair, read_amount(words[..words.size - 2]), unit)
    }
  }
}

// Someone is 7 from their seventh birthday until the day before their eighth.
fn age(since_birth: Pair, years: Amount) -> List<Constraint> {
  year = Unit.year
  var meaning: List<Constraint> = [since_birth.at_least(year.scale, years.least * year.size)]
  if years.most is some(most) {
    meaning.push(since_birth.at_most(year.scale, (most + 1) * year.size - 1))
  }

  meaning
}

// People round up and down, so "two years" is anything more than one year and less than three.
fn interval(pair: Pair, amount: Amount, unit: Unit) -> List<Constraint> {
  shortest = if amount.least == 0 { 0 } else { (amount.least - 1) * unit.size + 1 }
  var meaning: List<Constraint> = [pair.at_least(unit.scale, shortest)]
  if amount.most is some(most) {
    meaning.push(pair.at_most(unit.scale, (most + 1) * unit.size - 1))
  }

  meaning
}

// "The spring after" is the first spring that begins after the other event, and "the spring before"
// is the last one that ended before it. Months and weekdays go the same way.
fn adjacent(pair: Pair, event: Event, name: Str, direction: Direction) -> List<Constraint> {
  if months_named(name) is some(run) {
    boundary = if direction is :after { run.first } else { run.last % 12 + 1 }
    return pair.exactly(:years_from(boundary), 1) + [:falls_on(event, :months(run.first, run.last))]
  }

  if weekday_named(name) is some(weekday) {
    boundary = if direction is :after { weekday } else { (weekday + 1) % 7 }
    return pair.exactly(:weeks_from(boundary), 1) + [:falls_on(event, :weekday(weekday))]
  }

  pair.exactly(Unit.from_name(name)?.whole else fail RelationProblem.unknown_phrase, 1)
}

fn read_amount(words: [Str]) -> Amount {
  amount = match words {
    [count] => Amount { least: read_count(count), most: read_count(count) }
    [least, "to" | "or", most] => Amount { least: read_count(least), most: read_count(most) }
    ["at", "least", least] => Amount { least: read_count(least), most: none }
    ["at", "most", most] => Amount { least: 0, most: read_count(most) }
    else => fail RelationProblem.not_a_number
  }

  if amount.most is some(most) and most < amount.least { fail RelationProblem.backward }
  amount
}

type NumberWord =
  | zero
  | one
  | two
  | three
  | four
  | five
  | six
  | seven
  | eight
  | nine
  | ten
  | eleven
  | twelve

fn read_count(word: Str) -> Count {
  if word == "a" { return 1 }
  if NumberWord.from_name(word) is some(number) { return Int(number) }
  digits = word.parse_digits(10) else fail RelationProblem.not_a_number
  Count.of(digits) else fail RelationProblem.not_a_number
}
