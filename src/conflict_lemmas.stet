// The terms and lemmas that the proof of the search needs.
part of conflicts

proof fn order_is_ignored(
  calendar: Calendar,
  archive: Archive,
  given: [ClueId],
  conflict: [ClueId],
  reordered: [ClueId],
) {
  require conflict_given(calendar, archive, given, conflict)
  require are_among(conflict, reordered) and are_among(reordered, conflict)
  claim conflict_given(calendar, archive, given, reordered)

  prove every left_out in reordered {
    can_agree(calendar, archive, given + reordered.filter(id => id != left_out))
  } by {
    fewer_still_agree(
      calendar,
      archive,
      given + reordered.filter(id => id != left_out),
      given + conflict.filter(id => id != left_out),
    )
  }
}

proof fn conflict_has_a_clue(
  calendar: Calendar,
  archive: Archive,
  given: [ClueId],
  conflict: [ClueId],
) {
  require can_agree(calendar, archive, given) and conflict_given(calendar, archive, given, conflict)
  claim conflict.size > 0
}

// The clue is possible by itself, but not if the standing ones are true.
spec fn rule_out(calendar: Calendar, archive: Archive, standing: [ClueId], id: ClueId) -> Bool {
  can_agree(calendar, archive, [id]) and not can_agree(calendar, archive, standing + [id])
}

// The conflict has just these recollections, and perhaps some standing clues.
spec fn completes(conflict: [ClueId], recollections: [ClueId], standing: [ClueId]) -> Bool {
  are_among(recollections, conflict)
    and every id in conflict { recollections.has(id) or standing.has(id) }
}

proof fn ruled_out_alone(
  calendar: Calendar,
  archive: Archive,
  standing: [ClueId],
  conflict: [ClueId],
  id: ClueId,
) {
  require conflict_given(calendar, archive, standing, conflict) and conflict.has(id)
  claim every other in conflict {
    other == id or not rule_out(calendar, archive, standing, id)
  } by {
    if other != id {
      fewer_still_agree(
        calendar,
        archive,
        standing + [id],
        standing + conflict.filter(member => member != other),
      )
    }
  }
}

// Each conflict that was found is shown, with standing clues only if it needs them, and no other
// is.
spec fn are_completed(
  calendar: Calendar,
  archive: Archive,
  standing: [ClueId],
  found: [List<ClueId>],
  shown: [List<ClueId>],
) -> Bool {
  (every recollections in found {
    any conflict in shown {
      completes(conflict, recollections, standing)
        and (can_agree(calendar, archive, recollections) or completes(conflict, recollections, []))
    }
  })
    and every conflict in shown {
      is_conflict(calendar, archive, conflict)
        and any recollections in found { completes(conflict, recollections, standing) }
    }
}

// What stands, and the clues being weighed that are kept or are credible in the version.
spec fn Search.believed_with(self, version: [ClueId]) -> [ClueId] {
  @standing + @order.filter(id => not @is_set_aside[id] or credible(version, @conflicts).has(id))
}

spec fn Search.has_room(self, version: [ClueId]) -> Bool {
  opaque
  can_agree(@calendar, @archive, @believed_with(version))
}

proof fn less_is_credible(version: [ClueId], fewer: [List<ClueId>], more: [List<ClueId>]) {
  require every conflict in fewer { more.has(conflict) }
  claim are_among(credible(version, more), credible(version, fewer))
}

// Setting more conflicts aside never takes room away.
proof fn room_stays(earlier: Search, later: Search, version: [ClueId]) {
  require later.follows(earlier) and earlier.has_room(version)
  require identical(later.calendar, earlier.calendar) and identical(later.archive, earlier.archive)
  require later.order == earlier.order and later.standing == earlier.standing
  claim later.has_room(version)

  fewer_still_agree(
    later.calendar,
    later.archive,
    later.believed_with(version),
    earlier.believed_with(version),
  )
}

// The search only ever adds conflicts and versions.
spec fn Search.follows(self, earlier: Search) -> Bool {
  earlier.versions.is_prefix_of(@versions)
    and every conflict in earlier.conflicts { @conflicts.has(conflict) }
}

spec fn Search.kept_count(self) -> Int { @is_set_aside.count(flag => not flag) }

// The versions from this position on all agree with what stands.
spec fn Search.agree_from(self, start: Int) -> Bool {
  every at, version in @versions {
    at < start or can_agree(@calendar, @archive, @standing + version)
  }
}

// Unless it sets another clue aside, the search only adds versions that are consistent.
spec fn Search.gains_on(self, earlier: Search) -> Bool {
  @kept_count() < earlier.kept_count()
    or (@is_set_aside == earlier.is_set_aside and @agree_from(earlier.versions.size))
}

// Every version has been tried.
spec fn Search.is_finished(self) -> Bool {
  @versions.has([]) and every version in @versions { @has_room(version) }
}

// Every recollection has been weighed, and these are the findings.
spec fn Search.ends_in(self, findings: Findings) -> Bool {
  @is_finished()
    and (every id: ClueId {
      @order.has(id) == (id < @archive.clues.size and not @standing.has(id))
    })
    and (every id: ClueId { findings.standing.has(id) == @standing.has(id) })
    and (every id: ClueId {
      findings.kept.has(id) == (id < @archive.clues.size and not @is_set_aside[id])
    })
    and (every found in @conflicts {
      any shown in findings.conflicts { completes(shown, found, @standing) }
    })
    and (every shown in findings.conflicts {
      any found in @conflicts { completes(shown, found, @standing) }
    })
}

// The search has weighed each of these clues, and hasn't set it aside.
spec fn Search.keeps(self, kept: [ClueId]) -> Bool {
  every id in kept {
    @standing.has(id) or (@order.has(id) and not @is_set_aside[id])
  }
}

proof fn version_has_room(search: Search, kept: [ClueId], version: [ClueId]) {
  require search.is_finished() and any tried in search.versions { tried == version }
  require search.keeps(kept) and are_among(version, search.standing + search.order)
  claim can_agree(search.calendar, search.archive, kept + credible(version, search.conflicts))
  claim if can_agree(search.calendar, search.archive, search.standing + version) {
    can_agree(search.calendar, search.archive, kept + version)
  }

  Search { calendar, archive, standing, conflicts, .. } = search
  agreed = search.believed_with(version)
  fewer_still_agree(calendar, archive, kept + credible(version, conflicts), agreed)
  if can_agree(calendar, archive, standing + version) {
    // It can't hold a whole conflict, so all of it is credible.
    prove every conflict in conflicts { not are_among(conflict, version) } by {
      if are_among(conflict, version) {
        fewer_still_agree(calendar, archive, standing + conflict, standing + version)
      }
    }

    fewer_still_agree(calendar, archive, kept + version, agreed)
  }
}

// Each side of a conflict has room, so none of its clues is needless if the kept ones are true.
proof fn conflicts_given_kept(search: Search, kept: [ClueId], conflict: List<ClueId>) {
  require search.is_finished() and search.conflicts.has(conflict)
  require search.keeps(kept) and are_among(search.standing, kept)
  claim conflict_given(search.calendar, search.archive, kept, conflict)

  Search { calendar, archive, standing, .. } = search
  fewer_still_agree(calendar, archive, standing + conflict, kept + conflict)
  prove every left_out in conflict {
    can_agree(calendar, archive, kept + conflict.filter(id => id != left_out))
  } by {
    version_has_room(search, kept, conflict.filter(id => id != left_out))
  }
}

proof fn completed_is_conflict(
  calendar: Calendar,
  archive: Archive,
  standing: [ClueId],
  recollections: [ClueId],
  documents: [ClueId],
  whole: [ClueId],
) {
  require conflict_given(calendar, archive, standing, recollections)
  require conflict_given(calendar, archive, recollections, documents)
  require are_among(documents, standing)
  require every id: ClueId {
    whole.has(id) == (recollections.has(id) or documents.has(id))
  }

  claim is_conflict(calendar, archive, whole)
  claim documents.is_empty() or can_agree(calendar, archive, recollections)

  if documents.first() is some(first) {
    fewer_still_agree(
      calendar,
      archive,
      recollections,
      recollections + documents.filter(id => id != first),
    )
  }

  fewer_still_agree(calendar, archive, recollections + documents, whole)
  prove every left_out in whole {
    can_agree(calendar, archive, whole.filter(id => id != left_out))
  } by {
    others = whole.filter(id => id != left_out)
    if recollections.has(left_out) {
      fewer_still_agree(
        calendar,
        archive,
        others,
        standing + recollections.filter(id => id != left_out),
      )
    } else {
      fewer_still_agree(
        calendar,
        archive,
        others,
        recollections + documents.filter(id => id != left_out),
      )
    }
  }
}

proof fn no_conflict_is_missed(search: Search, findings: Findings) {
  require search.ends_in(findings)
  claim findings.account_for(search.archive)
  claim can_agree(search.calendar, search.archive, findings.kept)
  claim findings.conflicts.is_empty()
    == can_agree(search.calendar, search.archive, all_clues(search.archive))

  Search { calendar, archive, standing, conflicts, .. } = search
  version_has_room(search, findings.kept, [])
  if conflicts.is_empty() {
    fewer_still_agree(calendar, archive, all_clues(archive), findings.kept)
  } else {
    fewer_still_agree(calendar, archive, standing + conflicts[0], all_clues(archive))
  }
}

proof fn sides_have_room(search: Search, findings: Findings, shown: List<ClueId>) {
  require search.ends_in(findings) and findings.conflicts.has(shown)
  claim every left_out in shown {
    findings.standing.has(left_out)
      or can_agree(
        search.calendar,
        search.archive,
        findings.kept + shown.filter(id => id != left_out),
      )
  }

  Search { calendar, archive, standing, conflicts, .. } = search
  kept = findings.kept
  found = conflicts.first_where(conflict => completes(shown, conflict, standing)) else return
  conflicts_given_kept(search, kept, found)
  prove every left_out in found {
    can_agree(calendar, archive, kept + shown.filter(id => id != left_out))
  } by {
    fewer_still_agree(
      calendar,
      archive,
      kept + shown.filter(id => id != left_out),
      kept + found.filter(id => id != left_out),
    )
  }
}

proof fn each_side_has_room(search: Search, findings: Findings) {
  require search.ends_in(findings)
  claim findings.allow_each_side(search.calendar, search.archive)

  prove every shown in findings.conflicts {
    every left_out in shown {
      findings.standing.has(left_out)
        or can_agree(
          search.calendar,
          search.archive,
          findings.kept + shown.filter(id => id != left_out),
        )
    }
  } by {
    sides_have_room(search, findings, shown)
  }
}

// If a source wasn't tried, each of its clues is either kept or is a conflict by itself.
proof fn untried_source_has_room(search: Search, findings: Findings, source: Str) {
  require search.ends_in(findings) and not search.tried_sources.has(source)

  spec said = testimony(search.archive, source)
  claim can_agree(search.calendar, search.archive, findings.kept + credible(said, search.conflicts))
  claim if can_agree(search.calendar, search.archive, search.standing + said) {
    can_agree(search.calendar, search.archive, findings.kept + said)
  }

  Search { calendar, archive, standing, conflicts, .. } = search
  kept = findings.kept
  prove every conflict in conflicts {
    every id in conflict {
      if said.has(id) {
        are_among(conflict, said) and not can_agree(calendar, archive, standing + said)
      }
    }
  } by {
    ruled_out_alone(calendar, archive, standing, conflict, id)
    fewer_still_agree(calendar, archive, standing + [id], standing + said)
  }

  no_conflict_is_missed(search, findings)
  fewer_still_agree(calendar, archive, kept + credible(said, conflicts), kept)
  if can_agree(calendar, archive, standing + said) {
    fewer_still_agree(calendar, archive, kept + said, kept)
  }
}

proof fn source_has_room(search: Search, findings: Findings, source: Str) {
  require search.ends_in(findings)
  claim findings.allow_source(search.calendar, search.archive, source)

  Search { calendar, archive, .. } = search
  Findings { conflicts, kept, standing } = findings
  said = testimony(archive, source)
  believed = credible(standing + said, conflicts)
  prove every found in search.conflicts {
    if are_among(found, said) {
      any shown in conflicts {
        are_among(found, shown) and are_among(shown, standing + said)
      }
    }
  }

  if search.tried_sources.has(source) {
    version_has_room(search, kept, said)
  } else {
    untried_source_has_room(search, findings, source)
  }

  fewer_still_agree(calendar, archive, kept + believed, kept + credible(said, search.conflicts))
  fewer_still_agree(calendar, archive, search.standing + said, standing + said)
  fewer_still_agree(calendar, archive, kept + (standing + said), kept + said)
}

proof fn kept_documents_stand(search: Search, kept: [ClueId]) {
  require every id: ClueId { search.order.has(id) == is_documented(search.archive, id) }
  require every id: ClueId {
    kept.has(id) == (search.order.has(id) and not search.is_set_aside[id])
  }

  claim stand(search.archive, kept, search.conflicts)
}

// The first run's conflicts are shown as they were found, since they need no standing clue.
proof fn quarrels_are_shown(
  archive: Archive,
  standing: [ClueId],
  quarrels: [List<ClueId>],
  findings: Findings,
) {
  require stand(archive, standing, quarrels)
  require every id: ClueId { findings.standing.has(id) == standing.has(id) }
  require every quarrel in quarrels {
    any shown in findings.conflicts { completes(shown, quarrel, []) }
  }

  claim stand(archive, findings.standing, findings.conflicts)
}
