// Finds where to look for a typing slip, among the clues that are shown under one number.
import ./agreement { all_clues, are_among, can_agree, clue_ids, fewer_still_agree, narrow_by }
import ./archive { Archive, Clue, ClueId }
import ./calendar { Calendar }

// Fewer clues than this are few enough to check them all.
const min_shown = 10

spec fn names(clue: Clue, event: Int) -> Bool {
  clue.event == event or (clue.other is some(other) and other == event)
}

spec fn share_an_event(first: Clue, second: Clue) -> Bool {
  names(first, second.event) or (second.other is some(other) and names(first, other))
}

// Every clue in the file that names an event of the shown ones.
spec fn neighborhood(archive: Archive, shown: [ClueId]) -> [ClueId] {
  all_clues(archive).filter(
    id => shown.any(
      member => member < archive.clues.size
        and share_an_event(archive.clues[member], archive.clues[id])
    )
  )
}

// Without this one clue, the others about these events agree.
spec fn may_be_slip(calendar: Calendar, archive: Archive, shown: [ClueId], slip: ClueId) -> Bool {
  can_agree(calendar, archive, neighborhood(archive, shown).filter(id => id != slip))
}

fn nearby_clues(archive: Archive, shown: [ClueId]) -> List<ClueId> {
  claim are_among(shown, all_clues(archive))
  claim every id: ClueId { result.has(id) == neighborhood(archive, shown).has(id) }

  var is_named = List.filled(archive.events.size, false)
  for done, id in shown {
    invariant every member in shown[..done] { member < archive.clues.size }
    invariant every event, flag in is_named {
      flag == any member in shown[..done] { names(archive.clues[member], event) }
    }

    clue = archive.clues[id]
    is_named[clue.event] = true
    if clue.other is some(other) { is_named[other] = true }
  }

  clue_ids(archive).filter(id => {
    clue = archive.clues[id]
    is_named[clue.event] or (clue.other is some(other) and is_named[other])
  })
}

fn possible_slips(calendar: Calendar, archive: Archive, shown: [ClueId]) -> List<ClueId> {
  claim are_among(shown, all_clues(archive))
  claim every id: ClueId {
    result.has(id) == (shown.has(id) and may_be_slip(calendar, archive, shown, id))
  }

  nearby = nearby_clues(archive, shown)
  var slips = List<ClueId>(), contradictions = List<List<ClueId>>()
  for done, suspect in shown {
    invariant every known in contradictions {
      are_among(known, nearby) and not can_agree(calendar, archive, known)
    }

    invariant every id: ClueId {
      slips.has(id) == (shown[..done].has(id) and may_be_slip(calendar, archive, shown, id))
    }

    spec others = neighborhood(archive, shown).filter(id => id != suspect)
    proof fewer_still_agree(calendar, archive, others, nearby.filter(id => id != suspect))
    proof fewer_still_agree(calendar, archive, nearby.filter(id => id != suspect), others)
    prove every known in contradictions {
      known.has(suspect) or not can_agree(calendar, archive, others)
    } by {
      if not known.has(suspect) { fewer_still_agree(calendar, archive, known, others) }
    }

    // A slip has to be in every contradiction, so only a few of the clues need trying.
    if contradictions.any(known => not known.has(suspect)) { continue }

    _ = narrow_by(calendar, archive, :earliest, nearby.filter(id => id != suspect)) catch e {
      contradictions.push(e.reasons)
      continue
    }

    slips.push(suspect)
  }

  slips
}

proof fn lone_slip_is_possible(
  calendar: Calendar,
  archive: Archive,
  shown: [ClueId],
  slip: ClueId,
) {
  require are_among(shown, all_clues(archive)) and not can_agree(calendar, archive, shown)
  require can_agree(calendar, archive, all_clues(archive).filter(id => id != slip))
  claim shown.has(slip) and may_be_slip(calendar, archive, shown, slip)

  rest = all_clues(archive).filter(id => id != slip)
  fewer_still_agree(calendar, archive, neighborhood(archive, shown).filter(id => id != slip), rest)
  if not shown.has(slip) { fewer_still_agree(calendar, archive, shown, rest) }
}

// Returns the clues to name, in the order in which they're given. There are none if that wouldn't
// help.
pub fn clues_to_check(calendar: Calendar, archive: Archive, shown: [ClueId]) -> List<ClueId> {
  claim result.is_empty() or every id: ClueId {
    result.has(id) == (shown.has(id) and may_be_slip(calendar, archive, shown, id))
  }

  claim result.is_empty()
    == (shown.size < 10
      or (every id in shown { may_be_slip(calendar, archive, shown, id) })
      or every id in shown { not may_be_slip(calendar, archive, shown, id) })

  // If one line is all that's wrong with the file, the archivist is never sent to look elsewhere.
  claim if not result.is_empty() and not can_agree(calendar, archive, shown) {
    every slip: ClueId {
      if can_agree(calendar, archive, all_clues(archive).filter(id => id != slip)) {
        result.has(slip)
      }
    }
  }

  claim terminates

  if shown.size < min_shown { return [] }
  slips = possible_slips(calendar, archive, shown)
  prove slips.is_empty() or slips.has(slips[0])
  prove every slip: ClueId {
    if not can_agree(calendar, archive, shown)
        and can_agree(calendar, archive, all_clues(archive).filter(id => id != slip)) {
      slips.has(slip)
    }
  } by {
    lone_slip_is_possible(calendar, archive, shown, slip)
  }

  if shown.all(id => slips.has(id)) { [] } else { slips }
}
