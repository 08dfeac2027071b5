// Sets conflicting recollections side by side, with a column for each source.
import graph { Graph }
import unicode
import unicode/wrapping
import ./archive { Archive, ClueId }
import ./calendar { Calendar }
import ./slips { clues_to_check }
import ./timeline { ranges_from }

const page_width = 100
const columns_per_page = 3
const indent = "    "
const divider = "  |  "

// Conflicts that share recollections. They're shown together, so that whichever one the search
// happened to reuse doesn't look like the odd one out.
pub data Dispute {
  clues: List<ClueId>,
  conflicts: List<List<ClueId>>,
  standing: List<ClueId> = [],  // those of the clues that the timeline keeps
}

fn first_recollection(conflict: [ClueId], standing: Set<ClueId>) -> ClueId {
  conflict.first_where(id => not standing.has(id)) else panic("the standing clues conflict")
}

pub fn group_conflicts(
  clue_count: Size,
  conflicts: [List<ClueId>],
  standing: Set<ClueId> = Set(),
) -> List<Dispute> {
  edges: List<(Int, Int)> = conflicts.flat_map(conflict => {
    recollections = conflict.filter(id => not standing.has(id))
    recollections.map(id => (Int(recollections[0]), Int(id)))
  })

  links = Graph.from_edges(clue_count, edges) else panic("a conflict's clue is missing")
  groups = links.connected_components()
  by_group = conflicts.group_by(conflict => groups.root_of(first_recollection(conflict, standing)))
  by_group.map((_, related) => {
    clues = Set.of(related.flat_map(conflict => conflict)).keys().sorted()
    Dispute { clues, conflicts: related, standing: clues.filter(id => standing.has(id)) }
  })
}

fn wrap(text: Str, width: Int) -> List<Text> {
  wrapping.at_spaces(text, F64(width), word => F64(unicode.display_width(word)))
}

fn column_of(archive: Archive, ids: [ClueId], width: Int) -> List<Text> {
  var rows = List<Text>()
  for id in ids {
    clue = archive.clues[id]
    if not rows.is_empty() { rows.push("") }
    rows.append(wrap(clue.heading(), width))
    rows.append(wrap(clue.statement, width))
  }

  rows
}

fn side_by_side(columns: [List<Text>]) -> Text {
  widths = columns.map(rows => rows.map(row => unicode.display_width(row)).max() else 0)
  var text = ""
  for row in 0..(columns.map(rows => rows.size).max() else 0) {
    cells =
      List.filled_by(columns.size, at => unicode.pad_end(columns[at].get(row) else "", widths[at]))
    text.add("{indent}{cells.join(divider).trim_end()}\n")
  }

  text
}

// Says what the rest of a conflict makes of one clue's event, if it dates it at all.
fn without(calendar: Calendar, archive: Archive, conflict: [ClueId], left_out: ClueId) -> Text? {
  clue = archive.clues[left_out]
  range = ranges_from(calendar, archive, conflict.filter(id => id != left_out))[clue.event]
  "Without line {clue.line}, the others give [{archive.events[clue.event]}] {try range.describe(calendar)}."
}

// Writes the numbers of the clues' lines, as "3" or "3, 7 and 9".
fn line_numbers(archive: Archive, ids: [ClueId]) -> Text {
  lines = ids.map(id => "{archive.clues[id].line}")
  last = lines.size - 1
  if last == 0 { lines[0] } else { "{lines[..last].join(", ")} and {lines[last]}" }
}

fn where_to_look(archive: Archive, named: [ClueId]) -> Text {
  if named.is_empty() { return "" }
  left_out = if named.size == 1 { "line" } else { "any one of lines" }
  "{indent}Without {left_out} {line_numbers(archive, named)}, the other clues about these events agree.\n"
    + "{indent}That is where to look for a typing slip. It doesn't say who is right.\n\n"
}

fn explain(calendar: Calendar, archive: Archive, conflict: [ClueId]) -> Text {
  lines = line_numbers(archive, conflict)
  match conflict.size {
    1 => "{indent}Line {lines} doesn't fit in the calendar.\n"
    2 => "{indent}Lines {lines} can't both be true.\n"
    else => {
      var text = "{indent}Lines {lines} can't all be true.\n"
      for id in conflict {
        if without(calendar, archive, conflict, id) is some(note) { text.add("{indent}  {note}\n") }
      }

      text
    }
  }
}

fn what_is_kept(archive: Archive, standing: [ClueId]) -> Text {
  if standing.is_empty() { return "" }
  lines = line_numbers(archive, standing)
  if standing.size == 1 {
    "{indent}Line {lines} is documented, so the timeline keeps it.\n"
  } else {
    "{indent}Lines {lines} are documented, so the timeline keeps them.\n"
  }
}

fn without_accents(name: Str) -> Text {
  Text.from_chars(unicode.nfd(name).chars.filter(c => unicode.category(c) is not :nonspacing_mark))
}

pub fn Dispute.describe(self, calendar: Calendar, archive: Archive) -> Text {
  by_source = @clues.group_by(id => archive.clues[id].source)
  across = min(by_source.size, columns_per_page)
  width = (page_width - indent.size - divider.size * (across - 1)) / across
  sources = by_source.keys().sorted_by(source => (without_accents(source), source[..]))
  columns = sources.map(source => column_of(archive, by_source[source], width))

  var text = where_to_look(archive, clues_to_check(calendar, archive, @clues))
  for page in columns.chunks(across) { text.add("{side_by_side(page)}\n") }
  for conflict in @conflicts { text.add(explain(calendar, archive, conflict)) }
  text + what_is_kept(archive, @standing)
}
