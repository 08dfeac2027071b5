// The terms and lemmas that the proof of the search needs.
part of conflicts

proof fn order_is_ignored(
  calendar: Calendar,
  archive: Archive,
  given: [ClueId],
  clash: [ClueId],
  reordered: [ClueId],
) {
  require is_clash(calendar, archive, given, clash)
  require are_among(clash, reordered) and are_among(reordered, clash)
  claim is_clash(calendar, archive, given, reordered)

  prove every left_out in reordered {
    can_agree(calendar, archive, given + reordered.filter(id => id != left_out))
  } by {
    fewer_still_agree(
      calendar,
      archive,
      given + reordered.filter(id => id != left_out),
      given + clash.filter(id => id != left_out),
    )
  }
}

// The clue is possible by itself, but not if the standing ones are true.
spec fn rule_out(calendar: Calendar, archive: Archive, standing: [ClueId], id: ClueId) -> Bool {
  can_agree(calendar, archive, [id]) and not can_agree(calendar, archive, standing + [id])
}

// The conflict has just the clash's clues, and perhaps some standing clues.
spec fn completes(conflict: [ClueId], clash: [ClueId], standing: [ClueId]) -> Bool {
  are_among(clash, conflict) and every id in conflict { clash.has(id) or standing.has(id) }
}

proof fn ruled_out_alone(
  calendar: Calendar,
  archive: Archive,
  standing: [ClueId],
  clash: [ClueId],
  id: ClueId,
) {
  require is_clash(calendar, archive, standing, clash) and clash.has(id)
  claim every other in clash { other == id or not rule_out(calendar, archive, standing, id) } by {
    if other != id {
      fewer_still_agree(
        calendar,
        archive,
        standing + [id],
        standing + clash.filter(member => member != other),
      )
    }
  }
}

// Each clash has become a conflict, with standing clues only if it needs them, and there's no other
// conflict.
spec fn are_completed(
  calendar: Calendar,
  archive: Archive,
  standing: [ClueId],
  clashes: [List<ClueId>],
  conflicts: [List<ClueId>],
) -> Bool {
  (every clash in clashes {
    any conflict in conflicts {
      completes(conflict, clash, standing)
        and (can_agree(calendar, archive, clash) or completes(conflict, clash, []))
    }
  })
    and every conflict in conflicts {
      is_conflict(calendar, archive, conflict)
        and any clash in clashes { completes(conflict, clash, standing) }
    }
}

// What stands, and the clues being weighed that are kept or are credible in the version.
spec fn Search.believed_with(self, version: [ClueId]) -> [ClueId] {
  @standing + @order.filter(id => not @is_set_aside[id] or credible(version, @clashes).has(id))
}

spec fn Search.has_room(self, version: [ClueId]) -> Bool {
  opaque
  can_agree(@calendar, @archive, @believed_with(version))
}

proof fn less_is_credible(version: [ClueId], fewer: [List<ClueId>], more: [List<ClueId>]) {
  require every clash in fewer { more.has(clash) }
  claim are_among(credible(version, more), credible(version, fewer))
}

// Setting more clashes aside never takes room away.
proof fn room_stays(earlier: Search, later: Search, version: [ClueId]) {
  require later.follows(earlier) and earlier.has_room(version)
  require identical(later.calendar, earlier.calendar) and identical(later.archive, earlier.archive)
  require later.order == earlier.order and later.standing == earlier.standing
  claim later.has_room(version)

  fewer_still_agree(
    later.calendar,
    later.archive,
    later.believed_with(version),
    earlier.believed_with(version),
  )
}

// The search only ever adds clashes and versions.
spec fn Search.follows(self, earlier: Search) -> Bool {
  earlier.versions.is_prefix_of(@versions)
    and every clash in earlier.clashes { @clashes.has(clash) }
}

spec fn Search.kept_count(self) -> Int { count_unlike(@is_set_aside, true) }

// The versions from this position on all agree with what stands.
spec fn Search.agree_from(self, start: Int) -> Bool {
  every at, version in @versions {
    at < start or can_agree(@calendar, @archive, @standing + version)
  }
}

// Unless it sets another clue aside, the search only adds versions that are consistent.
spec fn Search.gains_on(self, earlier: Search) -> Bool {
  @kept_count() < earlier.kept_count()
    or (@is_set_aside == earlier.is_set_aside and @agree_from(earlier.versions.size))
}

// Trying a consistent version adds no others, unless it sets another clue aside.
spec fn Search.gains_by_trying(self, earlier: Search, version: [ClueId]) -> Bool {
  @kept_count() < earlier.kept_count()
    or @versions.size == earlier.versions.size
    or not can_agree(@calendar, @archive, @standing + version)
}

// All that's credible in the version is assumed, and no clue that's being weighed from outside it.
spec fn Search.assumes(self, is_assumed: [Bool], version: [ClueId]) -> Bool {
  is_assumed.size == @archive.clues.size
    and (every id in @order {
      if is_assumed[id] { version.has(id) }
    })
    and every id in credible(version, @clashes) { id < is_assumed.size and is_assumed[id] }
}

// A new clash makes nothing more credible. If it lies within the version, the version is
// inconsistent, and the clash's clues needn't be assumed any longer.
proof fn still_assumes(
  search: Search,
  earlier: [List<ClueId>],
  is_assumed: [Bool],
  version: [ClueId],
  clash: [ClueId],
) {
  require is_clash(search.calendar, search.archive, search.standing, clash)
  require search.clashes.has(clash.sorted())
    and every known in earlier { search.clashes.has(known) }
  require every id in credible(version, earlier) { id < is_assumed.size and is_assumed[id] }
  claim every id in credible(version, search.clashes) { id < is_assumed.size and is_assumed[id] }
  claim clash.size > 0 and clash.has(clash[0])
  claim if are_among(clash, version) {
    not can_agree(search.calendar, search.archive, search.standing + version)
      and every id in credible(version, search.clashes) { not clash.has(id) }
  }

  Search { calendar, archive, standing, clashes, .. } = search
  less_is_credible(version, earlier, clashes)
  if are_among(clash, version) {
    fewer_still_agree(calendar, archive, standing + clash, standing + version)
    prove are_among(clash.sorted(), version)
  }
}

// The clash is still one in the order of its lines. If its clues are all set aside already, then
// none of its sources is new.
proof fn can_set_aside(search: Search, clash: [ClueId], is_ruled_out: Bool) {
  require is_clash(search.calendar, search.archive, search.standing, clash)
  require every id in clash {
    is_ruled_out == rule_out(search.calendar, search.archive, search.standing, id)
  }

  claim is_clash(search.calendar, search.archive, search.standing, clash.sorted())
  claim every id: ClueId { clash.sorted().has(id) == clash.has(id) }
  claim every id, flag in search.is_set_aside {
    if flag and clash.has(id) {
      is_ruled_out or search.tried_sources.has(search.archive.clues[id].source)
    }
  }

  order_is_ignored(search.calendar, search.archive, search.standing, clash, clash.sorted())
}

// Every version has been tried.
spec fn Search.is_finished(self) -> Bool {
  @versions.has([]) and every version in @versions { @has_room(version) }
}

// Every recollection has been weighed, and these are the findings.
spec fn Search.ends_in(self, findings: Findings) -> Bool {
  @is_finished()
    and (every id: ClueId {
      @order.has(id) == (id < @archive.clues.size and not @standing.has(id))
    })
    and (every id: ClueId { findings.standing.has(id) == @standing.has(id) })
    and (every id: ClueId {
      findings.kept.has(id) == (id < @archive.clues.size and not @is_set_aside[id])
    })
    and (every clash in @clashes {
      any conflict in findings.conflicts { completes(conflict, clash, @standing) }
    })
    and (every conflict in findings.conflicts {
      any clash in @clashes { completes(conflict, clash, @standing) }
    })
}

// The search has weighed each of these clues, and hasn't set it aside.
spec fn Search.keeps(self, kept: [ClueId]) -> Bool {
  every id in kept {
    @standing.has(id) or (@order.has(id) and not @is_set_aside[id])
  }
}

proof fn version_has_room(search: Search, kept: [ClueId], version: [ClueId]) {
  require search.is_finished() and any tried in search.versions { tried == version }
  require search.keeps(kept) and are_among(version, search.standing + search.order)
  claim can_agree(search.calendar, search.archive, kept + credible(version, search.clashes))
  claim if can_agree(search.calendar, search.archive, search.standing + version) {
    can_agree(search.calendar, search.archive, kept + version)
  }

  Search { calendar, archive, standing, clashes, .. } = search
  agreed = search.believed_with(version)
  fewer_still_agree(calendar, archive, kept + credible(version, clashes), agreed)
  if can_agree(calendar, archive, standing + version) {
    // It can't hold a whole clash, so all of it is credible.
    prove every clash in clashes { not are_among(clash, version) } by {
      if are_among(clash, version) {
        fewer_still_agree(calendar, archive, standing + clash, standing + version)
      }
    }

    fewer_still_agree(calendar, archive, kept + version, agreed)
  }
}

// Each side of a clash has room, so none of its clues is needless if the kept ones are true.
proof fn clash_given_kept(search: Search, kept: [ClueId], clash: List<ClueId>) {
  require search.is_finished() and search.clashes.has(clash)
  require search.keeps(kept) and are_among(search.standing, kept)
  claim is_clash(search.calendar, search.archive, kept, clash)

  Search { calendar, archive, standing, .. } = search
  fewer_still_agree(calendar, archive, standing + clash, kept + clash)
  prove every left_out in clash {
    can_agree(calendar, archive, kept + clash.filter(id => id != left_out))
  } by {
    version_has_room(search, kept, clash.filter(id => id != left_out))
  }
}

proof fn completed_is_conflict(
  calendar: Calendar,
  archive: Archive,
  standing: [ClueId],
  clash: [ClueId],
  documents: [ClueId],
  conflict: [ClueId],
) {
  require is_clash(calendar, archive, standing, clash)
  require is_clash(calendar, archive, clash, documents)
  require are_among(documents, standing)
  require every id: ClueId { conflict.has(id) == (clash.has(id) or documents.has(id)) }

  claim is_conflict(calendar, archive, conflict)
  claim documents.is_empty() or can_agree(calendar, archive, clash)

  if documents.first() is some(first) {
    fewer_still_agree(calendar, archive, clash, clash + documents.filter(id => id != first))
  }

  fewer_still_agree(calendar, archive, clash + documents, conflict)
  prove every left_out in conflict {
    can_agree(calendar, archive, conflict.filter(id => id != left_out))
  } by {
    others = conflict.filter(id => id != left_out)
    if clash.has(left_out) {
      fewer_still_agree(calendar, archive, others, standing + clash.filter(id => id != left_out))
    } else {
      fewer_still_agree(calendar, archive, others, clash + documents.filter(id => id != left_out))
    }
  }
}

proof fn no_conflict_is_missed(search: Search, findings: Findings) {
  require search.ends_in(findings)
  claim findings.account_for(search.archive)
  claim can_agree(search.calendar, search.archive, findings.kept)
  claim findings.conflicts.is_empty()
    == can_agree(search.calendar, search.archive, all_clues(search.archive))

  Search { calendar, archive, standing, clashes, .. } = search
  version_has_room(search, findings.kept, [])
  if clashes.is_empty() {
    fewer_still_agree(calendar, archive, all_clues(archive), findings.kept)
  } else {
    fewer_still_agree(calendar, archive, standing + clashes[0], all_clues(archive))
  }
}

proof fn sides_have_room(search: Search, findings: Findings, conflict: List<ClueId>) {
  require search.ends_in(findings) and findings.conflicts.has(conflict)
  claim every left_out in conflict {
    findings.standing.has(left_out)
      or can_agree(
        search.calendar,
        search.archive,
        findings.kept + conflict.filter(id => id != left_out),
      )
  }

  Search { calendar, archive, standing, clashes, .. } = search
  kept = findings.kept
  clash = clashes.first_where(members => completes(conflict, members, standing)) else return
  clash_given_kept(search, kept, clash)
  prove every left_out in clash {
    can_agree(calendar, archive, kept + conflict.filter(id => id != left_out))
  } by {
    fewer_still_agree(
      calendar,
      archive,
      kept + conflict.filter(id => id != left_out),
      kept + clash.filter(id => id != left_out),
    )
  }
}

proof fn each_side_has_room(search: Search, findings: Findings) {
  require search.ends_in(findings)
  claim findings.allow_each_side(search.calendar, search.archive)

  prove every conflict in findings.conflicts {
    every left_out in conflict {
      findings.standing.has(left_out)
        or can_agree(
          search.calendar,
          search.archive,
          findings.kept + conflict.filter(id => id != left_out),
        )
    }
  } by {
    sides_have_room(search, findings, conflict)
  }
}

// If a source wasn't tried, each of its clues is either kept or is a clash by itself.
proof fn untried_source_has_room(search: Search, findings: Findings, source: Str) {
  require search.ends_in(findings) and not search.tried_sources.has(source)

  spec said = testimony(search.archive, source)
  claim can_agree(search.calendar, search.archive, findings.kept + credible(said, search.clashes))
  claim if can_agree(search.calendar, search.archive, search.standing + said) {
    can_agree(search.calendar, search.archive, findings.kept + said)
  }

  Search { calendar, archive, standing, clashes, .. } = search
  kept = findings.kept
  prove every clash in clashes {
    every id in clash {
      if said.has(id) {
        are_among(clash, said) and not can_agree(calendar, archive, standing + said)
      }
    }
  } by {
    ruled_out_alone(calendar, archive, standing, clash, id)
    fewer_still_agree(calendar, archive, standing + [id], standing + said)
  }

  no_conflict_is_missed(search, findings)
  fewer_still_agree(calendar, archive, kept + credible(said, clashes), kept)
  if can_agree(calendar, archive, standing + said) {
    fewer_still_agree(calendar, archive, kept + said, kept)
  }
}

proof fn source_has_room(search: Search, findings: Findings, source: Str) {
  require search.ends_in(findings)
  claim findings.allow_source(search.calendar, search.archive, source)

  Search { calendar, archive, .. } = search
  Findings { conflicts, kept, standing } = findings
  said = testimony(archive, source)
  believed = credible(standing + said, conflicts)
  prove every clash in search.clashes {
    if are_among(clash, said) {
      any conflict in conflicts {
        are_among(clash, conflict) and are_among(conflict, standing + said)
      }
    }
  }

  if search.tried_sources.has(source) {
    version_has_room(search, kept, said)
  } else {
    untried_source_has_room(search, findings, source)
  }

  fewer_still_agree(calendar, archive, kept + believed, kept + credible(said, search.clashes))
  fewer_still_agree(calendar, archive, search.standing + said, standing + said)
  fewer_still_agree(calendar, archive, kept + (standing + said), kept + said)
}

proof fn kept_documents_stand(search: Search, kept: [ClueId]) {
  require every id: ClueId { search.order.has(id) == is_documented(search.archive, id) }
  require every id: ClueId {
    kept.has(id) == (search.order.has(id) and not search.is_set_aside[id])
  }

  claim stand(search.archive, kept, search.clashes)
}

// The first run's clashes are conflicts as they are, since they need no standing clue.
proof fn quarrels_are_conflicts(
  archive: Archive,
  standing: [ClueId],
  quarrels: [List<ClueId>],
  findings: Findings,
) {
  require stand(archive, standing, quarrels)
  require every id: ClueId { findings.standing.has(id) == standing.has(id) }
  require every quarrel in quarrels {
    any conflict in findings.conflicts { completes(conflict, quarrel, []) }
  }

  claim stand(archive, findings.standing, findings.conflicts)
}
