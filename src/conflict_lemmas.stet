// The terms and lemmas that the proof of the search needs.
part of conflicts

proof fn order_is_ignored(
  calendar: Calendar,
  archive: Archive,
  given: [ClueId],
  conflict: [ClueId],
  reordered: [ClueId],
) {
  require conflict_given(calendar, archive, given, conflict)
  require are_among(conflict, reordered) and are_among(reordered, conflict)
  claim conflict_given(calendar, archive, given, reordered)

  prove every left_out in reordered {
    can_agree(calendar, archive, given + reordered.filter(id => id != left_out))
  } by {
    fewer_still_agree(
      calendar,
      archive,
      given + reordered.filter(id => id != left_out),
      given + conflict.filter(id => id != left_out),
    )
  }
}

proof fn conflict_has_a_clue(
  calendar: Calendar,
  archive: Archive,
  given: [ClueId],
  conflict: [ClueId],
) {
  require can_agree(calendar, archive, given) and conflict_given(calendar, archive, given, conflict)
  claim conflict.size > 0
}

// The conflict has just these recollections, and perhaps some standing clues.
spec fn completes(conflict: [ClueId], recollections: [ClueId], standing: [ClueId]) -> Bool {
  are_among(recollections, conflict)
    and every id in conflict { recollections.has(id) or standing.has(id) }
}

// What stands, and the clues being weighed that are undisputed or are credible in the version.
spec fn Search.believed_with(self, version: [ClueId]) -> [ClueId] {
  @standing + @order.filter(id => not @is_disputed[id] or credible(version, @conflicts).has(id))
}

spec fn Search.has_room(self, version: [ClueId]) -> Bool {
  opaque
  can_agree(@calendar, @archive, @believed_with(version))
}

proof fn less_is_credible(version: [ClueId], fewer: [List<ClueId>], more: [List<ClueId>]) {
  require every conflict in fewer { more.has(conflict) }
  claim are_among(credible(version, more), credible(version, fewer))
}

// Setting more conflicts aside never takes room away.
proof fn room_stays(earlier: Search, later: Search, version: [ClueId]) {
  require later.follows(earlier) and earlier.has_room(version)
  require identical(later.calendar, earlier.calendar) and identical(later.archive, earlier.archive)
  require later.order == earlier.order and later.standing == earlier.standing
  claim later.has_room(version)

  fewer_still_agree(
    later.calendar,
    later.archive,
    later.believed_with(version),
    earlier.believed_with(version),
  )
}

// The search only ever adds conflicts and versions.
spec fn Search.follows(self, earlier: Search) -> Bool {
  earlier.versions.is_prefix_of(@versions)
    and every conflict in earlier.conflicts { @conflicts.has(conflict) }
}

spec fn Search.undisputed_count(self) -> Int {
  @is_disputed.count(is_set_aside => not is_set_aside)
}

// The versions from this position on all agree with what stands.
spec fn Search.agree_from(self, start: Int) -> Bool {
  every at, version in @versions {
    at < start or can_agree(@calendar, @archive, @standing + version)
  }
}

// Unless it sets another clue aside, the search only adds versions that are consistent.
spec fn Search.gains_on(self, earlier: Search) -> Bool {
  @undisputed_count() < earlier.undisputed_count()
    or (@is_disputed == earlier.is_disputed and @agree_from(earlier.versions.size))
}

// Every version has been tried.
spec fn Search.is_finished(self) -> Bool {
  @versions.has([]) and every version in @versions { @has_room(version) }
}

// Every recollection has been weighed, and these are the findings.
spec fn Search.ends_in(self, findings: Findings) -> Bool {
  @is_finished()
    and (every id: ClueId {
      @order.has(id) == (id < @archive.clues.size and not @standing.has(id))
    })
    and (every id: ClueId { findings.standing.has(id) == @standing.has(id) })
    and (every id: ClueId {
      findings.undisputed.has(id) == (id < @archive.clues.size and not @is_disputed[id])
    })
    and (every found in @conflicts {
      any shown in findings.conflicts { completes(shown, found, @standing) }
    })
    and (every shown in findings.conflicts {
      any found in @conflicts { completes(shown, found, @standing) }
    })
}

proof fn version_has_room(search: Search, findings: Findings, version: [ClueId]) {
  require search.ends_in(findings) and any tried in search.versions { tried == version }
  claim can_agree(
    search.calendar,
    search.archive,
    findings.undisputed + credible(version, search.conflicts),
  )
  claim if can_agree(search.calendar, search.archive, search.standing + version) {
    can_agree(search.calendar, search.archive, findings.undisputed + version)
  }
}

proof fn no_conflict_is_missed(search: Search, findings: Findings) {
  require search.ends_in(findings)
  claim can_agree(search.calendar, search.archive, findings.undisputed)
  claim findings.conflicts.is_empty()
    == can_agree(search.calendar, search.archive, all_clues(search.archive))

  Search { calendar, archive, .. } = search
  Findings { conflicts, undisputed, .. } = findings
  version_has_room(search, findings, [])
  if not conflicts.is_empty() {
    fewer_still_agree(calendar, archive, conflicts[0], all_clues(archive))
  }
}

proof fn each_side_has_room(search: Search, findings: Findings) {
  require search.ends_in(findings)
  claim findings.allow_each_side(search.calendar, search.archive)

  prove every conflict in findings.conflicts {
    every left_out in conflict {
      findings.standing.has(left_out)
        or can_agree(
          search.calendar,
          search.archive,
          findings.undisputed + conflict.filter(id => id != left_out),
        )
    }
  } by {
    version_has_room(search, findings, conflict.filter(id => id != left_out))
  }
}

proof fn source_has_room(search: Search, findings: Findings, source: Str) {
  require search.ends_in(findings)
  claim findings.allow_source(search.calendar, search.archive, source)

  Search { calendar, archive, .. } = search
  Findings { conflicts, undisputed, .. } = findings
  said = testimony(archive, source)
  if search.disputed_sources.has(source) {
    version_has_room(search, findings, said)
  } else {
    // All that it says is undisputed.
    no_conflict_is_missed(search, findings)
    fewer_still_agree(calendar, archive, undisputed + said, undisputed)
    fewer_still_agree(calendar, archive, undisputed + credible(said, conflicts), undisputed)
  }
}
