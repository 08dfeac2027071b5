// Finds the events that are *anchored* on one side: limited by a date that somebody gave, directly
// or through other events. The others are only limited by the end of the calendar, which isn't
// worth showing.
import ./agreement { gather }
import ./archive { Archive, Clue, ClueId }
import ./constraints { Constraint, Event, is_about }
import ./moves { Side }

// The flags include an event that the constraint dates, or that it limits by a flagged one.
spec fn follow(flags: [Bool], side: Side, constraint: Constraint) -> Bool {
  is_about(constraint, flags.size) and match (side, constraint) {
    (:earliest, :not_before(event, _)) | (:latest, :not_after(event, _)) => flags[event]
    (:earliest, :gap(gap)) => flags[gap.to] or not flags[gap.from]
    (:latest, :gap(gap)) => flags[gap.from] or not flags[gap.to]
    else => true
  }
}

spec fn follow_all(flags: [Bool], archive: Archive, side: Side, chosen: [ClueId]) -> Bool {
  flags.size == archive.events.size and every id in chosen {
    id < archive.clues.size
      and every constraint in archive.clues[id].meaning { follow(flags, side, constraint) }
  }
}

// There's no way to follow the chosen clues without flagging the event.
pub spec fn is_anchored(archive: Archive, side: Side, chosen: [ClueId], event: Int) -> Bool {
  0 <= event < archive.events.size and every flags: [Bool] {
    if follow_all(flags, archive, side, chosen) { flags[event] }
  }
}

// The clue anchors its event without help from any other.
pub fn gives_a_date(clue: Clue, side: Side) -> Bool {
  clue.meaning.any(
    constraint => (side, constraint) is (:earliest, :not_before(_, _)) | (:latest, :not_after(_, _))
  )
}

fn anchored_by(constraint: Constraint, side: Side, flags: [Bool]) -> Event? {
  match constraint {
    :not_before(event, _) if side is :earliest => event
    :not_after(event, _) if side is :latest => event
    :gap(gap) if side is :earliest and flags[gap.from] => gap.to
    :gap(gap) if side is :latest and flags[gap.to] => gap.from
    else => none
  }
}

pub fn find_anchored(archive: Archive, side: Side, chosen: [ClueId]) -> List<Bool> {
  proved require every id in chosen {
    id < archive.clues.size and every constraint in archive.clues[id].meaning {
      is_about(constraint, archive.events.size)
    }
  }

  claim result.size == archive.events.size
  claim every event, flag in result { flag == is_anchored(archive, side, chosen, event) }
  claim terminates

  (constraints, _) = gather(archive, chosen)
  var flags = List.filled(archive.events.size, false)
  loop {
    decreases flags.count(flag => not flag)

    spec unflagged = flags.count(flag => not flag)
    var has_spread = false
    for done, constraint in constraints {
      invariant every event, flag in flags {
        if flag { is_anchored(archive, side, chosen, event) }
      }

      invariant has_spread or every at in 0..done { follow(flags, side, constraints[at]) }
      invariant flags.count(flag => not flag) <= unflagged - if has_spread { 1 } else { 0 }

      if anchored_by(constraint, side, flags) is some(event) and not flags[event] {
        flags[event] = true
        has_spread = true
      }
    }

    if not has_spread { return flags }
  }
}
