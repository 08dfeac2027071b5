// The lemmas that the timeline's proofs need.
part of timeline

proof fn exact_bounds_narrow(
  calendar: Calendar,
  archive: Archive,
  fewer: [ClueId],
  more: [ClueId],
  side: Side,
  event: Int,
  before: Bound?,
  after: Bound?,
) {
  about is_exact(calendar, archive, fewer, side, event, before),
    is_exact(calendar, archive, more, side, event, after)

  require are_among(fewer, more)
  require is_exact(calendar, archive, fewer, side, event, before)
  require is_exact(calendar, archive, more, side, event, after)

  claim is_no_wider(side, after, before)
}

proof fn same_clues_same_ranges(
  calendar: Calendar,
  archive: Archive,
  chosen: [ClueId],
  same: [ClueId],
  ranges: [Range],
) {
  require are_among(chosen, same) and are_among(same, chosen)
  require are_exact(calendar, archive, chosen, ranges)
  claim are_exact(calendar, archive, same, ranges)

  prove every dates: [Day] {
    satisfy(calendar, archive, dates, chosen) == satisfy(calendar, archive, dates, same)
  }
}

// Whatever agrees with the clues that are kept also fits in their ranges.
proof fn room_carries_over(
  calendar: Calendar,
  archive: Archive,
  kept: [ClueId],
  said: [ClueId],
  ranges: [Range],
) {
  require every dates: [Day] {
    if satisfy(calendar, archive, dates, kept) { fit(dates, ranges) }
  }

  require if can_agree(calendar, archive, said) { can_agree(calendar, archive, kept + said) }
  claim have_room(calendar, archive, said, ranges)
}

// A clue that's set aside is on some side of its conflict, unless it's the only recollection there.
proof fn clue_has_room(calendar: Calendar, archive: Archive, findings: Findings, id: ClueId) {
  require findings.are_fair(calendar, archive) and id < archive.clues.size
  claim if can_agree(calendar, archive, findings.standing + [id]) {
    can_agree(calendar, archive, findings.kept + (findings.standing + [id]))
  }

  kept = findings.kept
  fewer_still_agree(calendar, archive, kept + (findings.standing + [id]), kept + [id])
  if not kept.has(id)
      and findings.conflicts.first_where(members => members.has(id)) is some(conflict) {
    if conflict.first_where(member => member != id and not findings.standing.has(member))
        is some(other) {
      side = conflict.filter(member => member != other)
      fewer_still_agree(calendar, archive, kept + [id], kept + side)
    } else {
      fewer_still_agree(calendar, archive, conflict, findings.standing + [id])
    }
  } else {
    fewer_still_agree(calendar, archive, kept + [id], kept)
  }
}
