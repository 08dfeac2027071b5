// Finds the clues that conflict, and sets all of them aside, so that the timeline takes no side.
// findings.stet says what's promised of the result.
//
// The search is run twice. The first run weighs just the documented clues, and those that it keeps
// then stand. The second takes those as true, and weighs the recollections. So what it finds are
// *clashes*, which are conflicts without their standing clues. Those are added at the end.
//
// Setting aside one clash isn't enough. If Ann says 1952 and both Bob and Cy say 1953, dropping Ann
// and Bob would leave Cy to win. So each *version* of what was set aside is tried against the clues
// that are kept, and whatever contradicts it is set aside too. A version is a clash less any one of
// its clues, or all that one source says.
//
// Every choice here depends only on which sets of clues are consistent, and on an order that comes
// from their words. So moving a line changes nothing, and nor does adding a clue that's in no
// conflict. A search that took its conflicts straight from narrowing's reasons would lose that.
part conflict_lemmas

import ./agreement {
  all_clues, are_among, can_agree, clue_ids, fewer_still_agree, narrow_by, satisfy, testimony,
}
import ./archive { Archive, ClueId }
import ./calendar { Calendar, Day }
import ./findings { Findings, credible, is_conflict, is_documented, stand }
import ./flags { count_unlike, flags_for, set_flags }
import ./guesses { Guess }

// The members can't all be true if the given clues are, though they could without any one of them.
spec fn is_clash(calendar: Calendar, archive: Archive, given: [ClueId], members: [ClueId]) -> Bool {
  not can_agree(calendar, archive, given + members) and every left_out in members {
    can_agree(calendar, archive, given + members.filter(id => id != left_out))
  }
}

type Search {
  calendar: read Calendar,
  archive: read Archive,
  order: List<ClueId>,  // the clues that are being weighed
  standing: List<ClueId> = [],
  is_set_aside: List<Bool>,
  guess: Guess,
  clashes: List<List<ClueId>> = [],
  versions: List<List<ClueId>> = [[]],  // The first assumes nothing.
  tried_sources: Set<Text> = Set(),     // All that each of them says is a version.

  // Sets of clues that are known to be inconsistent. Some take long to find so a second time.
  contradictions: List<List<ClueId>> = [],
}
  claim @is_set_aside.size == @archive.clues.size
  claim every id in @order { id < @archive.clues.size and not @standing.has(id) }
  claim can_agree(@calendar, @archive, @standing)
  claim identical(@guess.calendar, @calendar) and identical(@guess.archive, @archive)
  claim every known in @contradictions { not can_agree(@calendar, @archive, known) }
  claim every clash in @clashes {
    is_clash(@calendar, @archive, @standing, clash) and are_among(clash, @order)
  }
  claim every id, flag in @is_set_aside {
    flag == any clash in @clashes { clash.has(id) }
  }
  claim every clash in @clashes {
    every left_out in clash {
      @versions.has(clash.filter(id => id != left_out))
        and left_out < @archive.clues.size
        and (@tried_sources.has(@archive.clues[left_out].source)
          or rule_out(@calendar, @archive, @standing, left_out))
    }
  }
  claim every source in @tried_sources {
    any version in @versions { version == testimony(@archive, source) }
  }

fn Search.new(calendar: Calendar, archive: Archive, take order: List<ClueId>) -> Search {
  proved require every id in order { id < archive.clues.size }

  Search {
    calendar,
    archive,
    order,
    is_set_aside: List.filled(archive.clues.size, false),
    guess: Guess(calendar, archive),
  }
}

fn Search.is_consistent(edit self, chosen: [ClueId]) -> Bool {
  claim result == can_agree(@calendar, @archive, chosen)

  is_chosen = flags_for(@archive, chosen)
  if @contradictions.any(known => known.all(id => is_chosen[id])) { return false }
  if @guess.fit(chosen) { return true }

  bounds = narrow_by(@calendar, @archive, :earliest, chosen) catch e {
    @contradictions.push(e.reasons)
    return false
  }

  @guess.restart_from(bounds.days)
  true
}

// Finds the clash that ends soonest among the suspects, with the given clues taken as true. Each
// round finds the shortest run of them that's inconsistent with the members so far, whose last clue
// has to be a member too.
fn Search.first_clash(edit self, given: [ClueId], suspects: [ClueId]) -> List<ClueId> {
  proved require not can_agree(@calendar, @archive, given + suspects)
  claim is_clash(@calendar, @archive, given, result) and are_among(result, suspects)

  var members = List<ClueId>(), inconsistent_run = suspects.size
  while @is_consistent(given + copy members) {
    decreases inconsistent_run
    invariant not can_agree(@calendar, @archive, given + members + suspects[..inconsistent_run])
    invariant every left_out in members {
      can_agree(
        @calendar,
        @archive,
        given + members.filter(id => id != left_out) + suspects[..inconsistent_run],
      )
    }

    spec last_run = suspects[..inconsistent_run]
    var consistent_run = 0
    while consistent_run + 1 < inconsistent_run {
      invariant 0 <= consistent_run < inconsistent_run <= suspects.size
      invariant can_agree(@calendar, @archive, given + members + suspects[..consistent_run])
      invariant not can_agree(@calendar, @archive, given + members + suspects[..inconsistent_run])

      middle = (consistent_run + inconsistent_run) / 2
      if @is_consistent(given + copy members + suspects[..middle]) {
        consistent_run = middle
      } else {
        inconsistent_run = middle
      }
    }

    inconsistent_run -= 1
    spec earlier = members
    members.push(suspects[inconsistent_run])

    // The new member is needed since the shorter run was consistent. The others still are, since
    // the run has only shrunk.
    spec rest = suspects[..inconsistent_run]
    prove are_among(rest, last_run) and last_run.has(suspects[inconsistent_run])
    prove every left_out in members {
      can_agree(@calendar, @archive, given + members.filter(id => id != left_out) + rest)
    } by {
      fewer = given + members.filter(id => id != left_out) + rest
      if left_out == suspects[inconsistent_run] {
        fewer_still_agree(@calendar, @archive, fewer, given + earlier + rest)
      } else {
        fewer_still_agree(
          @calendar,
          @archive,
          fewer,
          given + earlier.filter(id => id != left_out) + last_run,
        )
      }
    }
  }

  members
}

fn clues_from(archive: Archive, source: Str) -> List<ClueId> {
  claim result == testimony(archive, source)

  clue_ids(archive).filter(id => archive.clues[id].source == source)
}

// The clash is one recollection, which would be possible but for what stands.
fn Search.is_ruled_out(edit self, clash: [ClueId]) -> Bool {
  proved require is_clash(@calendar, @archive, @standing, clash)
  claim every id in clash { result == rule_out(@calendar, @archive, @standing, id) }

  first = clash[0]
  proof ruled_out_alone(@calendar, @archive, @standing, clash, first)
  prove every id in clash {
    id == first or not rule_out(@calendar, @archive, @standing, id)
  } by {
    ruled_out_alone(@calendar, @archive, @standing, clash, id)
  }

  not @is_consistent(@standing + [first]) and @is_consistent([first])
}

// Adds the versions that a clash brings to light. They're the clash less each of its clues and,
// with `tries_sources`, all that's said by each of its sources that's new.
fn add_versions(
  edit versions: List<List<ClueId>>,
  edit tried_sources: Set<Text>,
  archive: Archive,
  clash: [ClueId],
  tries_sources: Bool,
) {
  claim (old versions).is_prefix_of(versions)
  claim every source in old tried_sources { tried_sources.has(source) }
  claim every source in tried_sources {
    (old tried_sources).has(source)
      or any version in versions { version == testimony(archive, source) }
  }

  claim every left_out in clash {
    versions.has(clash.sorted().filter(id => id != left_out))
      and left_out < archive.clues.size
      and (tried_sources.has(archive.clues[left_out].source) or not tries_sources)
  }

  claim (tries_sources
      and any id in clash { not (old tried_sources).has(archive.clues[id].source) })
    or every at, version in versions {
      at < old versions.size
        or any left_out in clash { version == clash.sorted().filter(id => id != left_out) }
    }

  in_line_order = clash.sorted()
  for id in clash {
    versions.push(in_line_order.filter(member => member != id))
    source = archive.clues[id].source
    if tries_sources and tried_sources.add(source) { versions.push(clues_from(archive, source)) }
  }
}

fn Search.set_aside(edit self, clash: [ClueId]) {
  proved require is_clash(@calendar, @archive, @standing, clash)
  proved require are_among(clash, @order)
  claim @follows(old self) and @clashes.has(clash.sorted())
  claim @gains_on(old self)
  claim @kept_count() < (old self).kept_count()
    or every id in clash { (old @is_set_aside).get(id) == true }

  in_line_order = clash.sorted()
  if @clashes.has(in_line_order) { return }

  // A memory that the documents rule out by itself is no reason to try the rest of its source's
  // account. Trying that sooner could change which other memories are set aside.
  is_ruled_out = @is_ruled_out(clash)
  proof can_set_aside(self, clash, is_ruled_out)
  @clashes.push(in_line_order)
  set_flags(edit @is_set_aside, clash, true)
  add_versions(
    edit @versions,
    edit @tried_sources,
    @archive,
    clash,
    tries_sources: not is_ruled_out,
  )
}

// Sets clashes aside until the kept clues leave room for the version. Clues are never brought back,
// so the room stays.
fn Search.make_room_for(edit self, version: [ClueId]) {
  claim @follows(old self)
  claim @has_room(version)
  claim @gains_on(old self)
  claim @gains_by_trying(old self, version)

  var is_assumed = flags_for(@archive, version)
  loop {
    decreases (@kept_count(), count_unlike(is_assumed, false))
    invariant @follows(old self) and @gains_on(old self) and @gains_by_trying(old self, version)
    invariant @assumes(is_assumed, version)

    suspects = @order.filter(id => is_assumed[id] or not @is_set_aside[id])
    if @is_consistent(copy @standing + suspects[..]) {
      proof fewer_still_agree(@calendar, @archive, @believed_with(version), @standing + suspects)
      return
    }

    clash = @first_clash(copy @standing, suspects)
    spec earlier = @clashes
    @set_aside(clash)
    proof still_assumes(self, earlier, is_assumed, version, clash)

    // A source that contradicts itself or what stands can only be believed on its other points.
    if clash.all(id => is_assumed[id]) { set_flags(edit is_assumed, clash, false) }
  }
}

// Makes room for every version, including those that come to light on the way.
fn Search.try_versions(edit self) {
  claim @follows(old self)
  claim every version in @versions { @has_room(version) }

  var tried = 0
  spec var doubtful = @versions.size  // Versions after the first so many are consistent.
  while tried < @versions.size {
    decreases (@kept_count(), max(doubtful - tried, 0), @versions.size - tried)
    invariant @agree_from(doubtful)

    // Each version that has been tried keeps its room.
    invariant every at in 0..tried { @has_room(@versions[at]) }

    spec earlier = self
    @make_room_for(@versions[tried])
    prove every at in 0..tried { @has_room(@versions[at]) } by {
      room_stays(earlier, self, @versions[at])
    }

    spec doubtful = if @kept_count() < earlier.kept_count() { @versions.size } else { doubtful }

    tried += 1
  }
}

// Lets the clues that have been weighed and kept stand, and takes up all the others.
fn Search.let_stand(edit self, everything: [ClueId]) {
  proved require @is_finished() and every id in everything { id < @archive.clues.size }
  proved require @standing.is_empty() and are_among(@order, everything)
  claim every id: ClueId {
    @standing.has(id) == ((old @order).has(id) and not @is_set_aside[id])
  }

  claim every id: ClueId {
    @order.has(id) == (everything.has(id) and not @standing.has(id))
  }

  kept = @order.filter(id => not @is_set_aside[id])
  proof version_has_room(self, kept, [])
  prove every clash in @clashes { is_clash(@calendar, @archive, kept, clash) } by {
    clash_given_kept(self, kept, clash)
  }

  is_kept = flags_for(@archive, kept)
  @standing = kept
  @order = everything.filter(id => not is_kept[id])
}

// Makes a conflict of a clash, by adding the standing clues that it takes.
fn Search.with_documents(edit self, clash: [ClueId]) -> List<ClueId> {
  proved require is_clash(@calendar, @archive, @standing, clash)
  claim is_conflict(@calendar, @archive, result) and completes(result, clash, @standing)
  claim can_agree(@calendar, @archive, clash) or completes(result, clash, [])

  proof fewer_still_agree(@calendar, @archive, @standing + clash, clash + @standing)
  documents = @first_clash(clash, @standing)
  conflict = (clash + documents[..]).sorted()
  proof completed_is_conflict(@calendar, @archive, @standing, clash, documents, conflict)
  conflict
}

fn Search.complete_clashes(edit self) -> List<List<ClueId>> {
  claim are_completed(@calendar, @archive, @standing, @clashes, result)

  var conflicts = List<List<ClueId>>()
  for done, clash in copy @clashes {
    invariant are_completed(@calendar, @archive, @standing, @clashes[..done], conflicts)

    conflicts.push(@with_documents(clash))
  }

  conflicts.sorted()
}

// Where conflicts overlap, this order decides which of them are found. So it goes by what a clue
// says, and names only break ties. Clues about one event come first, which makes the search
// quicker.
fn in_search_order(archive: Archive, ids: [ClueId]) -> List<ClueId> {
  ids.sorted_by(id => {
    clue = archive.clues[id]
    event = archive.event_keys[clue.event][..]
    other = if clue.other is some(related) { archive.event_keys[related][..] } else { "" }
    (clue.other is not none, clue.phrase[..], event, other, clue.source[..], clue.is_documented)
  })
}

pub fn find_conflicts(calendar: Calendar, archive: Archive) -> Findings {
  claim result.are_fair(calendar, archive)
  claim terminates

  ids = clue_ids(archive)
  order = in_search_order(archive, ids)
  var search = Search(calendar, archive, order.filter(id => archive.clues[id].is_documented))
  prove every id: ClueId { search.order.has(id) == is_documented(archive, id) }
  search.try_versions()
  spec quarrels = search.clashes
  prove every quarrel in quarrels { not can_agree(calendar, archive, quarrel) }
  spec first_run = search

  search.let_stand(order)
  proof kept_documents_stand(first_run, search.standing)
  search.try_versions()

  spec finished = search
  conflicts = search.complete_clashes()
  findings = Findings {
    conflicts,
    kept: ids.filter(id => not search.is_set_aside[id]),
    standing: search.standing.sorted(),
  }

  proof no_conflict_is_missed(finished, findings)
  proof quarrels_are_conflicts(archive, finished.standing, quarrels, findings)
  proof each_side_has_room(finished, findings)
  prove every clue in archive.clues { findings.allow_source(calendar, archive, clue.source) } by {
    source_has_room(finished, findings, clue.source)
  }

  findings
}
