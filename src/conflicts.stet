// Finds the clues that conflict, and sets all of them aside, so that the timeline takes no side.
//
// Setting aside one conflict isn't enough. If Ann says 1952 and both Bob and Cy say 1953, dropping
// Ann and Bob would leave Cy to win. So each *version* of what was set aside is tried against the
// clues that remain, and whatever contradicts it is set aside too. A version is a conflict less any
// one of its clues, or all that one source says.
//
// Every choice here depends only on which sets of clues are consistent, and on an order that comes
// from their words. So moving a line changes nothing, and nor does adding a clue that's in no
// conflict. A search that took its conflicts straight from narrowing's reasons would lose that.
import ./calendar { Calendar, Day }
import ./clues { Archive }
import ./constraints { Constraint, are_in, is_solution }
import ./narrowing { Bounds, Contradiction, Side, allow_all, allows, narrow }

// A clue's position in its Archive.
pub type ClueId = Size

// Each conflict is a set of clues that can't all be true, though they could without any one of
// them. `undisputed` has every other clue. All are in the order of their lines.
pub data Findings { conflicts: List<List<ClueId>>, undisputed: List<ClueId> }

// The dates give every event a day, and satisfy each of the chosen clues.
pub spec fn satisfy(calendar: Calendar, archive: Archive, dates: [Day], chosen: [ClueId]) -> Bool {
  dates.size == archive.events.size and are_in(calendar, dates) and every id in chosen {
    id < archive.clues.size and is_solution(calendar, dates, archive.clues[id].meaning)
  }
}

// The chosen clues can all be true.
pub spec fn can_agree(calendar: Calendar, archive: Archive, chosen: [ClueId]) -> Bool {
  any dates: [Day] { satisfy(calendar, archive, dates, chosen) }
}

pub spec fn are_among(fewer: [ClueId], more: [ClueId]) -> Bool {
  every id in fewer { more.has(id) }
}

// The cited clues alone rule out every day beyond the bound.
pub spec fn force(
  calendar: Calendar,
  archive: Archive,
  cited: [ClueId],
  side: Side,
  event: Int,
  bound: Day,
) -> Bool {
  0 <= event < archive.events.size and every dates: [Day] {
    if satisfy(calendar, archive, dates, cited) { allows(side, bound, dates[event]) }
  }
}

// Narrows one side of every event by some of the clues. The reasons that it returns or fails with
// are clues, in the order in which they were applied.
pub fn narrow_by(calendar: Calendar, archive: Archive, side: Side, chosen: [ClueId]) -> Bounds {
  claim every dates: [Day] {
    if satisfy(calendar, archive, dates, chosen) {
      succeeds and allow_all(side, result.days, dates)
    }
  }

  claim if succeeds { satisfy(calendar, archive, result.days, chosen) }
  claim if succeeds {
    result.reasons.size == archive.events.size and every event, cited in result.reasons {
      are_among(cited, chosen) and force(calendar, archive, cited, side, event, result.days[event])
    }
  }

  claim if fails e {
    are_among(e.reasons, chosen) and not can_agree(calendar, archive, e.reasons)
  }

  (constraints, owners) = gather(archive, chosen)
  bounds = narrow(calendar, side, archive.events.size, constraints) catch e {
    fail Contradiction { reasons: owners_of(e.reasons, owners) }
  }

  Bounds { days: bounds.days, reasons: bounds.reasons.map(reasons => owners_of(reasons, owners)) }
}

// Returns the chosen clues' constraints, and the clue that each came from.
fn gather(archive: Archive, chosen: [ClueId]) -> (List<Constraint>, List<ClueId>) {
  claim result.0.size == result.1.size
  claim every at, id in result.1 {
    chosen.has(id) and id < archive.clues.size and archive.clues[id].meaning.has(result.0[at])
  }

  claim every id in chosen {
    id < archive.clues.size
      and every constraint in archive.clues[id].meaning { result.0.has(constraint) }
  }

  var constraints = List<Constraint>(), owners = List<ClueId>()
  for id in chosen {
    constraints.extend(archive.clues[id].meaning)
    owners.grow_to(constraints.size, id)
  }

  (constraints, owners)
}

fn owners_of(constraints: [Size], owners: [ClueId]) -> List<ClueId> {
  claim are_among(result, owners)
  claim every at in constraints { at < owners.size and result.has(owners[at]) }

  Set.of(constraints.map(at => owners[at])).keys()
}

type Search {
  calendar: read Calendar,
  archive: read Archive,
  order: List<ClueId>,
  is_disputed: List<Bool>,
  conflicts: List<List<ClueId>> = [],
  versions: Deque<List<ClueId>> = Deque(),  // waiting to be tried
  disputed_sources: Set<Text> = Set(),

  // Sets of clues that are known to be inconsistent. Some take long to find so a second time.
  contradictions: List<List<ClueId>> = [],
}

fn Search.marks(self, chosen: [ClueId]) -> List<Bool> {
  var is_chosen = List.filled(@order.size, false)
  for id in chosen { is_chosen[id] = true }
  is_chosen
}

fn Search.is_consistent(edit self, chosen: [ClueId]) -> Bool {
  is_chosen = @marks(chosen)
  if @contradictions.any(known => known.all(id => is_chosen[id])) { return false }

  _ = narrow_by(@calendar, @archive, :earliest, chosen) catch e {
    @contradictions.push(e.reasons)
    return false
  }

  true
}

// Finds the conflict that ends soonest among some inconsistent clues. Each round finds the shortest
// run of them that's inconsistent with the members so far, whose last clue has to be a member too.
fn Search.first_conflict(edit self, suspects: [ClueId]) -> List<ClueId> {
  var members = List<ClueId>(), inconsistent_run = suspects.size
  while @is_consistent(members) {
    var consistent_run = 0
    while consistent_run + 1 < inconsistent_run {
      middle = (consistent_run + inconsistent_run) / 2
      if @is_consistent(copy members + suspects[..middle]) {
        consistent_run = middle
      } else {
        inconsistent_run = middle
      }
    }

    inconsistent_run -= 1
    members.push(suspects[inconsistent_run])
  }

  members
}

fn Search.set_aside(edit self, conflict: [ClueId]) {
  in_line_order = conflict.sorted()
  if @conflicts.has(in_line_order) { return }
  @conflicts.push(in_line_order)

  for id in conflict {
    @is_disputed[id] = true
    @versions.push_back(conflict.filter(member => member != id))
    source = @archive.clues[id].source
    if @disputed_sources.add(source) {
      @versions.push_back(@order.filter(other => @archive.clues[other].source == source))
    }
  }
}

// Sets conflicts aside until the undisputed clues leave room for the version. Clues are never
// brought back, so the room stays.
fn Search.make_room_for(edit self, version: [ClueId]) {
  var is_assumed = @marks(version)
  loop {
    suspects = @order.filter(id => is_assumed[id] or not @is_disputed[id])
    if @is_consistent(suspects) { return }
    conflict = @first_conflict(suspects)
    @set_aside(conflict)

    // A source that contradicts itself can only be believed on its other points.
    if conflict.all(id => is_assumed[id]) {
      for id in conflict { is_assumed[id] = false }
    }
  }
}

// Where conflicts overlap, this order decides which of them are found. So it goes by what a clue
// says, and names only break ties. Clues about one event come first, which makes the search
// quicker.
fn in_search_order(archive: Archive, ids: [ClueId]) -> List<ClueId> {
  ids.sorted_by(id => {
    clue = archive.clues[id]
    (clue.other is not none, clue.phrase[..], clue.statement[..], clue.source[..])
  })
}

pub fn find_conflicts(calendar: Calendar, archive: Archive) -> Findings {
  ids = List.filled_by(archive.clues.size, id => ClueId(id))
  order = in_search_order(archive, ids)
  var search = Search { calendar, archive, order, is_disputed: List.filled(ids.size, false) }

  search.make_room_for([])
  while search.versions.pop_front() is some(version) { search.make_room_for(version) }

  Findings {
    conflicts: search.conflicts.sorted(),
    undisputed: ids.filter(id => not search.is_disputed[id]),
  }
}
