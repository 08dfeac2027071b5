// Says what it means for clues to agree, and narrows the events by a choice of them.
import ./archive { Archive, ClueId }
import ./bounds { Bounds, Contradiction }
import ./calendar { Calendar, Day }
import ./constraints { Constraint, are_in, is_solution }
import ./moves { Side, allow_all, allows }
import ./narrowing { narrow }

// The dates give every event a day, and satisfy each of the chosen clues.
pub spec fn satisfy(calendar: Calendar, archive: Archive, dates: [Day], chosen: [ClueId]) -> Bool {
  dates.size == archive.events.size and are_in(calendar, dates) and every id in chosen {
    id < archive.clues.size and is_solution(calendar, dates, archive.clues[id].meaning)
  }
}

// The chosen clues can all be true.
pub spec fn can_agree(calendar: Calendar, archive: Archive, chosen: [ClueId]) -> Bool {
  any dates: [Day] { satisfy(calendar, archive, dates, chosen) }
}

pub spec fn are_among(fewer: [ClueId], more: [ClueId]) -> Bool {
  every id in fewer { more.has(id) }
}

pub spec fn all_clues(archive: Archive) -> [ClueId] {
  claim every id: ClueId { result.has(id) == (id < archive.clues.size) }

  range_list(0, archive.clues.size).map(id => ClueId(id))
}

pub fn clue_ids(archive: Archive) -> List<ClueId> {
  claim result == all_clues(archive)

  List.filled_by(archive.clues.size, id => ClueId(id))
}

// All that one narrator or document says.
pub spec fn testimony(archive: Archive, source: Str) -> [ClueId] {
  claim every id: ClueId {
    result.has(id) == (id < archive.clues.size and archive.clues[id].source == source)
  }

  all_clues(archive).filter(id => archive.clues[id].source == source)
}

// Taking clues away never makes a conflict.
pub proof fn fewer_still_agree(
  calendar: Calendar,
  archive: Archive,
  fewer: [ClueId],
  more: [ClueId],
) {
  require are_among(fewer, more)
  claim if can_agree(calendar, archive, more) { can_agree(calendar, archive, fewer) }
}

// The cited clues alone rule out every day beyond the bound.
pub spec fn force(
  calendar: Calendar,
  archive: Archive,
  cited: [ClueId],
  side: Side,
  event: Int,
  bound: Day,
) -> Bool {
  0 <= event < archive.events.size and every dates: [Day] {
    if satisfy(calendar, archive, dates, cited) { allows(side, bound, dates[event]) }
  }
}

// Narrows one side of every event by some of the clues. The reasons that it returns or fails with
// are clues, in the order in which they were applied.
pub fn narrow_by(calendar: Calendar, archive: Archive, side: Side, chosen: [ClueId]) -> Bounds {
  claim every dates: [Day] {
    if satisfy(calendar, archive, dates, chosen) {
      succeeds and allow_all(side, result.days, dates)
    }
  }

  claim if succeeds { satisfy(calendar, archive, result.days, chosen) }
  claim if succeeds {
    result.reasons.size == archive.events.size and every event, cited in result.reasons {
      are_among(cited, chosen) and force(calendar, archive, cited, side, event, result.days[event])
    }
  }

  claim if fails e {
    are_among(e.reasons, chosen) and not can_agree(calendar, archive, e.reasons)
  }

  (constraints, owners) = gather(archive, chosen)
  bounds = narrow(calendar, side, archive.events.size, constraints) catch e {
    fail Contradiction { reasons: owners_of(e.reasons, owners) }
  }

  Bounds { days: bounds.days, reasons: bounds.reasons.map(reasons => owners_of(reasons, owners)) }
}

// Returns the chosen clues' constraints, and the clue that each came from.
pub fn gather(archive: Archive, chosen: [ClueId]) -> (List<Constraint>, List<ClueId>) {
  claim result.0.size == result.1.size
  claim every at, id in result.1 {
    chosen.has(id) and id < archive.clues.size and archive.clues[id].meaning.has(result.0[at])
  }

  claim every id in chosen {
    id < archive.clues.size
      and every constraint in archive.clues[id].meaning { result.0.has(constraint) }
  }

  var constraints = List<Constraint>(), owners = List<ClueId>()
  for id in chosen {
    constraints.extend(archive.clues[id].meaning)
    owners.grow_to(constraints.size, id)
  }

  (constraints, owners)
}

fn owners_of(constraints: [Size], owners: [ClueId]) -> List<ClueId> {
  claim are_among(result, owners)
  claim every at in constraints { at < owners.size and result.has(owners[at]) }

  Set.of(constraints.map(at => owners[at])).keys()
}
