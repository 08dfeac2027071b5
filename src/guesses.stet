// Shows cheaply that clues agree, by adjusting dates that suited the last ones that did.
//
// The search for conflicts asks about a great many sets of clues, each much like the one before.
// Narrowing dates every event afresh, where a guess usually has only a few to move.
import ./agreement { can_agree, satisfy }
import ./archive { Archive, ClueId }
import ./calendar { Calendar, Day }
import ./constraints { Constraint, Event, are_in, is_about, is_solution }
import ./moves { Side, moved_by, nearest_day }

// Clues that contradict each other in a circle never settle, so a guess has to give up. This only
// affects the speed.
const max_sweeps = 20

pub type Guess {
  pub readonly calendar: read Calendar,
  pub readonly archive: read Archive,
  clues_by_event: List<List<ClueId>>,
  dates: List<Day>,
  is_met: List<Bool>,  // for each clue, whether the dates are known to satisfy it
}
  claim @dates.size == @archive.events.size and are_in(@calendar, @dates)
  claim @clues_by_event.size == @dates.size and @is_met.size == @archive.clues.size
  claim every id, clue in @archive.clues { is_listed(@clues_by_event, id, clue.meaning) }
  claim every id, clue in @archive.clues {
    if @is_met[id] { is_solution(@calendar, @dates, clue.meaning) }
  }

// The clue is listed under both ends of each of these constraints.
spec fn is_listed(clues_by_event: [List<ClueId>], id: ClueId, meaning: [Constraint]) -> Bool {
  every constraint in meaning {
    is_about(constraint, clues_by_event.size)
      and clues_by_event[moved_by(constraint, :earliest)].has(id)
      and clues_by_event[moved_by(constraint, :latest)].has(id)
  }
}

pub fn Guess.new(calendar: Calendar, archive: Archive) -> Guess {
  var clues_by_event = List.filled(archive.events.size, List<ClueId>())
  for id, clue in archive.clues {
    for constraint in clue.meaning {
      clues_by_event[moved_by(constraint, :earliest)].push(id)
      clues_by_event[moved_by(constraint, :latest)].push(id)
    }
  }

  Guess {
    calendar,
    archive,
    clues_by_event,
    dates: List.filled(archive.events.size, Day(0)),
    is_met: List.filled(archive.clues.size, false),
  }
}

pub fn Guess.restart_from(edit self, take dates: List<Day>) {
  proved require dates.size == @archive.events.size and are_in(@calendar, dates)

  @is_met = List.filled(@is_met.size, false)
  @dates = dates
}

fn Guess.move(edit self, event: Event, day: Day) {
  proved require day <= @calendar.last_day()

  for id in @clues_by_event[event] { @is_met[id] = false }
  @dates[event] = day
}

// Moves events as narrowing that side would, and returns whether they came to satisfy the clues.
fn Guess.settle(edit self, side: Side, chosen: [ClueId]) -> Bool {
  claim if result { satisfy(@calendar, @archive, @dates, chosen) }

  for _ in 0..max_sweeps {
    var has_moved = false
    for id in chosen {
      if @is_met[id] { continue }
      match @archive.clues[id].meaning.first_where(part => not part.holds(@calendar, @dates)) {
        none => @is_met[id] = true
        some(broken) => {
          day = nearest_day(@calendar, side, @dates, broken) else return false
          @move(moved_by(broken, side), day)
          has_moved = true
        }
      }
    }

    if not has_moved { return true }
  }

  false
}

// Tries moving events later, and then earlier. If neither works, the clues may still agree.
pub fn Guess.fit(edit self, chosen: [ClueId]) -> Bool {
  claim if result { can_agree(@calendar, @archive, chosen) }

  for side in Side.all {
    (dates, is_met) = (@dates, @is_met)
    if @settle(side, chosen) { return true }
    @dates = dates
    @is_met = is_met
  }

  false
}
