// The terms and lemmas that the proof of the search needs.
part of conflicts

proof fn order_is_ignored(
  calendar: Calendar,
  archive: Archive,
  conflict: [ClueId],
  reordered: [ClueId],
) {
  require is_conflict(calendar, archive, conflict)
  require are_among(conflict, reordered) and are_among(reordered, conflict)
  claim is_conflict(calendar, archive, reordered)

  prove every left_out in reordered {
    can_agree(calendar, archive, reordered.filter(id => id != left_out))
  } by {
    fewer_still_agree(
      calendar,
      archive,
      reordered.filter(id => id != left_out),
      conflict.filter(id => id != left_out),
    )
  }
}

proof fn conflict_has_a_clue(calendar: Calendar, archive: Archive, conflict: [ClueId]) {
  require is_conflict(calendar, archive, conflict)
  claim conflict.size > 0

  prove conflict.size > 0 or satisfy(calendar, archive, archive.events.map(_ => Day(0)), conflict)
}

spec fn outside(archive: Archive, conflicts: [List<ClueId>]) -> [ClueId] {
  claim every id: ClueId {
    result.has(id)
      == (id < archive.clues.size and every conflict in conflicts { not conflict.has(id) })
  }

  all_clues(archive).filter(id => conflicts.all(conflict => not conflict.has(id)))
}

// With these conflicts set aside, the other clues agree with all that's credible in the version.
spec fn has_room(
  calendar: Calendar,
  archive: Archive,
  conflicts: [List<ClueId>],
  version: [ClueId],
) -> Bool {
  opaque
  can_agree(calendar, archive, outside(archive, conflicts) + credible(version, conflicts))
}

proof fn less_is_credible(version: [ClueId], fewer: [List<ClueId>], more: [List<ClueId>]) {
  require every conflict in fewer { more.has(conflict) }
  claim are_among(credible(version, more), credible(version, fewer))
}

// Setting more conflicts aside never takes room away.
proof fn room_stays(
  calendar: Calendar,
  archive: Archive,
  fewer: [List<ClueId>],
  more: [List<ClueId>],
  version: [ClueId],
) {
  require every conflict in fewer { more.has(conflict) }
  require has_room(calendar, archive, fewer, version)
  claim has_room(calendar, archive, more, version)

  fewer_still_agree(
    calendar,
    archive,
    outside(archive, more) + credible(version, more),
    outside(archive, fewer) + credible(version, fewer),
  )
}

// The search only ever adds conflicts and versions.
spec fn Search.follows(self, earlier: Search) -> Bool {
  earlier.versions.is_prefix_of(@versions)
    and every conflict in earlier.conflicts { @conflicts.has(conflict) }
}

spec fn Search.undisputed_count(self) -> Int {
  @is_disputed.count(is_set_aside => not is_set_aside)
}

// The versions from this position on are all consistent.
spec fn Search.agree_from(self, start: Int) -> Bool {
  every at, version in @versions { at < start or can_agree(@calendar, @archive, version) }
}

// Unless it sets another clue aside, the search only adds versions that are consistent.
spec fn Search.gains_on(self, earlier: Search) -> Bool {
  @undisputed_count() < earlier.undisputed_count()
    or (@is_disputed == earlier.is_disputed and @agree_from(earlier.versions.size))
}

// Every version has been tried, and these are the findings.
spec fn Search.ends_in(self, findings: Findings) -> Bool {
  @versions.has([])
    and findings.account_for(@archive)
    and (every version in @versions { has_room(@calendar, @archive, @conflicts, version) })
    and (every conflict in @conflicts { findings.conflicts.has(conflict) })
    and (every conflict in findings.conflicts { @conflicts.has(conflict) })
}

proof fn version_has_room(search: Search, findings: Findings, version: [ClueId]) {
  require search.ends_in(findings) and any tried in search.versions { tried == version }
  claim can_agree(
    search.calendar,
    search.archive,
    findings.undisputed + credible(version, findings.conflicts),
  )
  claim if can_agree(search.calendar, search.archive, version) {
    can_agree(search.calendar, search.archive, findings.undisputed + version)
  }

  Search { calendar, archive, .. } = search
  Findings { conflicts, undisputed } = findings
  room_stays(calendar, archive, search.conflicts, conflicts, version)
  agreed = outside(archive, conflicts) + credible(version, conflicts)
  fewer_still_agree(calendar, archive, undisputed + credible(version, conflicts), agreed)
  if can_agree(calendar, archive, version) {
    // It can't hold a whole conflict, so all of it is credible.
    prove every conflict in conflicts { not are_among(conflict, version) }

    fewer_still_agree(calendar, archive, undisputed + version, agreed)
  }
}

proof fn no_conflict_is_missed(search: Search, findings: Findings) {
  require search.ends_in(findings)
  claim can_agree(search.calendar, search.archive, findings.undisputed)
  claim findings.conflicts.is_empty()
    == can_agree(search.calendar, search.archive, all_clues(search.archive))

  Search { calendar, archive, .. } = search
  Findings { conflicts, undisputed } = findings
  version_has_room(search, findings, [])
  if not conflicts.is_empty() {
    fewer_still_agree(calendar, archive, conflicts[0], all_clues(archive))
  }
}

proof fn each_side_has_room(search: Search, findings: Findings) {
  require search.ends_in(findings)
  claim findings.allow_each_side(search.calendar, search.archive)

  prove every conflict in findings.conflicts {
    every left_out in conflict {
      can_agree(
        search.calendar,
        search.archive,
        findings.undisputed + conflict.filter(id => id != left_out),
      )
    }
  } by {
    version_has_room(search, findings, conflict.filter(id => id != left_out))
  }
}

proof fn source_has_room(search: Search, findings: Findings, source: Str) {
  require search.ends_in(findings)
  claim findings.allow_source(search.calendar, search.archive, source)

  Search { calendar, archive, .. } = search
  Findings { conflicts, undisputed } = findings
  said = testimony(archive, source)
  if search.disputed_sources.has(source) {
    version_has_room(search, findings, said)
  } else {
    // All that it says is undisputed.
    no_conflict_is_missed(search, findings)
    fewer_still_agree(calendar, archive, undisputed + said, undisputed)
    fewer_still_agree(calendar, archive, undisputed + credible(said, conflicts), undisputed)
  }
}
