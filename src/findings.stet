// Says what's promised of the conflicts that are found, and of the clues that the timeline keeps.
// conflicts.stet finds them.
//
// A documented clue *stands* unless it conflicts with other documents. Every clue that doesn't
// stand is a *recollection*.
import ./agreement { all_clues, are_among, can_agree, testimony }
import ./archive { Archive, ClueId }
import ./calendar { Calendar }

// Each conflict is a set of clues that can't all be true, though they could without any one of
// them. It may have standing clues. `kept` has the clues that the timeline uses, which are the
// standing ones and those in no conflict. The rest are *set aside*. All are in the order of their
// lines.
pub data Findings { conflicts: List<List<ClueId>>, kept: List<ClueId>, standing: List<ClueId> = [] }

// The clues can't all be true, though they could without any one of them.
pub spec fn is_conflict(calendar: Calendar, archive: Archive, members: [ClueId]) -> Bool {
  not can_agree(calendar, archive, members) and every left_out in members {
    can_agree(calendar, archive, members.filter(id => id != left_out))
  }
}

// Leaves out the clues on which a version has been shown to contradict itself.
pub spec fn credible(version: [ClueId], conflicts: [List<ClueId>]) -> [ClueId] {
  version.filter(
    id => not conflicts.any(conflict => conflict.has(id) and are_among(conflict, version))
  )
}

// A clue is set aside just when it's a recollection in a listed conflict.
pub spec fn Findings.account_for(self, archive: Archive) -> Bool {
  every id: ClueId {
    @kept.has(id)
      == (id < archive.clues.size
        and (@standing.has(id) or every conflict in @conflicts { not conflict.has(id) }))
  }
}

pub spec fn is_documented(archive: Archive, id: ClueId) -> Bool {
  id < archive.clues.size and archive.clues[id].is_documented
}

// The conflict is between documents alone, and none of them has won.
spec fn is_quarrel(archive: Archive, standing: [ClueId], conflict: [ClueId]) -> Bool {
  every id in conflict { is_documented(archive, id) and not standing.has(id) }
}

// A clue stands just when it's documented and in no quarrel. So no memory is enough to unseat one.
pub spec fn stand(archive: Archive, standing: [ClueId], conflicts: [List<ClueId>]) -> Bool {
  (every id in standing { is_documented(archive, id) }) and every id: ClueId {
    if is_documented(archive, id) and not standing.has(id) {
      any conflict in conflicts { conflict.has(id) and is_quarrel(archive, standing, conflict) }
    }
  }
}

// Any one recollection of a conflict could be the mistaken one.
pub spec fn Findings.allow_each_side(self, calendar: Calendar, archive: Archive) -> Bool {
  every conflict in @conflicts {
    every left_out in conflict {
      @standing.has(left_out)
        or can_agree(calendar, archive, @kept + conflict.filter(id => id != left_out))
    }
  }
}

// The source could be right about everything, or if it contradicts itself or what stands, about its
// other points.
pub spec fn Findings.allow_source(self, calendar: Calendar, archive: Archive, source: Str) -> Bool {
  said = @standing + testimony(archive, source)
  can_agree(calendar, archive, @kept + credible(said, @conflicts))
    and if can_agree(calendar, archive, said) { can_agree(calendar, archive, @kept + said) }
}

pub spec fn Findings.are_fair(self, calendar: Calendar, archive: Archive) -> Bool {
  // A conflict is real, and has no needless clue.
  (every conflict in @conflicts { is_conflict(calendar, archive, conflict) })
    and @account_for(archive)
    and stand(archive, @standing, @conflicts)
    // The clues that are kept agree, and there's a conflict just when the clues can't all be true.
    and can_agree(calendar, archive, @kept)
    and @conflicts.is_empty() == can_agree(calendar, archive, all_clues(archive))
    // Nobody is found to be wrong, unless by what stands.
    and @allow_each_side(calendar, archive)
    and every clue in archive.clues { @allow_source(calendar, archive, clue.source) }
}
