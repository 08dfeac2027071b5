// Finds the events that are *anchored* on one side: limited by a date that somebody gave, directly
// or through other events. The others are only limited by the end of the calendar, which isn't
// worth showing.
import ./agreement { gather }
import ./archive { Archive, Clue, ClueId }
import ./constraints { Constraint, Event, is_about }
import ./moves { Side }

// The marks include an event that the constraint dates, or that it limits by a marked one.
spec fn follow(marks: [Bool], side: Side, constraint: Constraint) -> Bool {
  is_about(constraint, marks.size) and match (side, constraint) {
    (:earliest, :not_before(event, _)) | (:latest, :not_after(event, _)) => marks[event]
    (:earliest, :gap(gap)) => marks[gap.to] or not marks[gap.from]
    (:latest, :gap(gap)) => marks[gap.from] or not marks[gap.to]
    else => true
  }
}

spec fn follow_all(marks: [Bool], archive: Archive, side: Side, chosen: [ClueId]) -> Bool {
  marks.size == archive.events.size and every id in chosen {
    id < archive.clues.size
      and every constraint in archive.clues[id].meaning { follow(marks, side, constraint) }
  }
}

// There's no way to follow the chosen clues without marking the event.
pub spec fn is_anchored(archive: Archive, side: Side, chosen: [ClueId], event: Int) -> Bool {
  0 <= event < archive.events.size and every marks: [Bool] {
    if follow_all(marks, archive, side, chosen) { marks[event] }
  }
}

// The clue anchors its event without help from any other.
pub fn gives_a_date(clue: Clue, side: Side) -> Bool {
  clue.meaning.any(
    constraint => (side, constraint) is (:earliest, :not_before(_, _)) | (:latest, :not_after(_, _))
  )
}

fn anchored_by(constraint: Constraint, side: Side, marks: [Bool]) -> Event? {
  match constraint {
    :not_before(event, _) if side is :earliest => event
    :not_after(event, _) if side is :latest => event
    :gap(gap) if side is :earliest and marks[gap.from] => gap.to
    :gap(gap) if side is :latest and marks[gap.to] => gap.from
    else => none
  }
}

pub fn find_anchored(archive: Archive, side: Side, chosen: [ClueId]) -> List<Bool> {
  proved require every id in chosen {
    id < archive.clues.size and every constraint in archive.clues[id].meaning {
      is_about(constraint, archive.events.size)
    }
  }

  claim result.size == archive.events.size
  claim every event, is_marked in result { is_marked == is_anchored(archive, side, chosen, event) }
  claim terminates

  (constraints, _) = gather(archive, chosen)
  var marks = List.filled(archive.events.size, false)
  loop {
    decreases marks.count(is_marked => not is_marked)

    spec unmarked = marks.count(is_marked => not is_marked)
    var has_spread = false
    for done, constraint in constraints {
      invariant every event, is_marked in marks {
        if is_marked { is_anchored(archive, side, chosen, event) }
      }

      invariant has_spread or every at in 0..done { follow(marks, side, constraints[at]) }
      invariant marks.count(is_marked => not is_marked) <= unmarked - if has_spread { 1 } else { 0 }

      if anchored_by(constraint, side, marks) is some(event) and not marks[event] {
        marks[event] = true
        has_spread = true
      }
    }

    if not has_spread { return marks }
  }
}
