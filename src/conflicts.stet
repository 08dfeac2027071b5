// Finds the clues that conflict, and sets all of them aside, so that the timeline takes no side.
//
// Setting aside one conflict isn't enough. If Ann says 1952 and both Bob and Cy say 1953, dropping
// Ann and Bob would leave Cy to win. So each *version* of what was set aside is tried against the
// clues that remain, and whatever contradicts it is set aside too. A version is a conflict less any
// one of its clues, or all that one source says.
//
// Every choice here depends only on which sets of clues are consistent, and on an order that comes
// from their words. So moving a line changes nothing, and nor does adding a clue that's in no
// conflict. A search that took its conflicts straight from narrowing's reasons would lose that.
import ./agreement { narrow_by }
import ./calendar { Calendar }
import ./clues { Archive, ClueId }

// Each conflict is a set of clues that can't all be true, though they could without any one of
// them. `undisputed` has every other clue. All are in the order of their lines.
pub data Findings { conflicts: List<List<ClueId>>, undisputed: List<ClueId> }

type Search {
  calendar: read Calendar,
  archive: read Archive,
  order: List<ClueId>,
  is_disputed: List<Bool>,
  conflicts: List<List<ClueId>> = [],
  versions: Deque<List<ClueId>> = Deque(),  // waiting to be tried
  disputed_sources: Set<Text> = Set(),

  // Sets of clues that are known to be inconsistent. Some take long to find so a second time.
  contradictions: List<List<ClueId>> = [],
}

fn Search.marks(self, chosen: [ClueId]) -> List<Bool> {
  var is_chosen = List.filled(@order.size, false)
  for id in chosen { is_chosen[id] = true }
  is_chosen
}

fn Search.is_consistent(edit self, chosen: [ClueId]) -> Bool {
  is_chosen = @marks(chosen)
  if @contradictions.any(known => known.all(id => is_chosen[id])) { return false }

  _ = narrow_by(@calendar, @archive, :earliest, chosen) catch e {
    @contradictions.push(e.reasons)
    return false
  }

  true
}

// Finds the conflict that ends soonest among some inconsistent clues. Each round finds the shortest
// run of them that's inconsistent with the members so far, whose last clue has to be a member too.
fn Search.first_conflict(edit self, suspects: [ClueId]) -> List<ClueId> {
  var members = List<ClueId>(), inconsistent_run = suspects.size
  while @is_consistent(members) {
    var consistent_run = 0
    while consistent_run + 1 < inconsistent_run {
      middle = (consistent_run + inconsistent_run) / 2
      if @is_consistent(copy members + suspects[..middle]) {
        consistent_run = middle
      } else {
        inconsistent_run = middle
      }
    }

    inconsistent_run -= 1
    members.push(suspects[inconsistent_run])
  }

  members
}

fn Search.set_aside(edit self, conflict: [ClueId]) {
  in_line_order = conflict.sorted()
  if @conflicts.has(in_line_order) { return }
  @conflicts.push(in_line_order)

  for id in conflict {
    @is_disputed[id] = true
    @versions.push_back(conflict.filter(member => member != id))
    source = @archive.clues[id].source
    if @disputed_sources.add(source) {
      @versions.push_back(@order.filter(other => @archive.clues[other].source == source))
    }
  }
}

// Sets conflicts aside until the undisputed clues leave room for the version. Clues are never
// brought back, so the room stays.
fn Search.make_room_for(edit self, version: [ClueId]) {
  var is_assumed = @marks(version)
  loop {
    suspects = @order.filter(id => is_assumed[id] or not @is_disputed[id])
    if @is_consistent(suspects) { return }
    conflict = @first_conflict(suspects)
    @set_aside(conflict)

    // A source that contradicts itself can only be believed on its other points.
    if conflict.all(id => is_assumed[id]) {
      for id in conflict { is_assumed[id] = false }
    }
  }
}

// Where conflicts overlap, this order decides which of them are found. So it goes by what a clue
// says, and names only break ties. Clues about one event come first, which makes the search
// quicker.
fn in_search_order(archive: Archive, ids: [ClueId]) -> List<ClueId> {
  ids.sorted_by(id => {
    clue = archive.clues[id]
    (clue.other is not none, clue.phrase[..], clue.statement[..], clue.source[..])
  })
}

pub fn find_conflicts(calendar: Calendar, archive: Archive) -> Findings {
  ids = List.filled_by(archive.clues.size, id => ClueId(id))
  order = in_search_order(archive, ids)
  var search = Search { calendar, archive, order, is_disputed: List.filled(ids.size, false) }

  search.make_room_for([])
  while search.versions.pop_front() is some(version) { search.make_room_for(version) }

  Findings {
    conflicts: search.conflicts.sorted(),
    undisputed: ids.filter(id => not search.is_disputed[id]),
  }
}
