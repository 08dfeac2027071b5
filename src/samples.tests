// Generates small files of clues, with so few events and dates that they often interact.
import random
import ./archive { Archive }
import ./calendar { Calendar }
import ./clues { read_archive }

pub type Narrator = ann | bob | cy | di
pub type Happening = mill | move | fire

pub table Dating | text: Str {
  in_1952        | "in 1952"
  in_1953        | "in 1953"
  in_1955        | "in 1955"
  either_year    | "in 1954 or February 1952"
  leap_day       | "on 1952-02-29"
  early          | "before June 1953"
  late           | "after 1952"
  in_spring      | "in spring"
  in_winter      | "in winter"
  on_sunday      | "on a Sunday"
}

pub table Relation | text: Str {
  before           | "before"
  same_year        | "the same year as"
  spring_after     | "the spring after"
  two_years        | "two years before"
  ten_days         | "10 days after"
  aged_one         | "at age 1 from"
}

// A sample that can be written as a line of a file.
pub trait Typed { text(self) -> Text }

pub type Saying = dates(Dating) | relates(Relation, to_next: Bool)
pub data Line { narrator: Narrator, event: Happening, saying: Saying }
pub type Lines = List<Line> where it.size <= 12

pub Line is Typed {
  fn text(self) -> Text {
    phrase = match @saying {
      :dates(dating) => "{dating.text}"
      :relates(relation, to_next) => {
        other = Happening.all[(Int(@event) + if to_next { 1 } else { 2 }) % 3]
        "{relation.text} [{other.name}]"
      }
    }

    "{@narrator.name}: [{@event.name}] {phrase}"
  }
}

pub data MarkedLine { line: Line, is_documented: Bool }
pub type MarkedLines = List<MarkedLine> where it.size <= 12

pub MarkedLine is Typed {
  fn text(self) -> Text {
    if @is_documented { "{@line.text()} (documented)" } else { @line.text() }
  }
}

pub fn sample_calendar() -> Calendar { Calendar.load(1946, 1961) }

pub fn archive_of<T: Typed>(calendar: Calendar, lines: [T]) -> Archive {
  read_archive(calendar, lines.map(line => line.text()).join("\n"))
}

// Uses about half of the phrases, once each, so that conflicts nearly always overlap.
pub fn lines_with_different_phrases(edit rng: random.Rng) -> List<Line> {
  sayings = Dating.all.map(dating => Saying.dates(dating))
    + Relation.all.map(relation => Saying.relates(relation, rng.below(2) == 0))
  sayings.filter(_ => rng.below(2) == 0).map(saying => Line {
    narrator: Narrator.all[rng.below(Narrator.all.size)],
    event: Happening.all[rng.below(Happening.all.size)],
    saying,
  })
}
