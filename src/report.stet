// Writes the timeline, with the clues behind each bound, and then the conflicts.
import ./anchors { gives_a_date }
import ./archive { Archive, ClueId }
import ./calendar { Calendar }
import ./disputes { Dispute, group_conflicts }
import ./findings { Findings }
import ./moves { Side }
import ./timeline { Bound, Range, in_date_order, ranges_from, timeline_of }

const label_width = 10

// Lists rows under an event, with a label beside the first.
fn labeled(label: Str, rows: [Text]) -> Text {
  var text = ""
  for at, row in rows {
    margin = (if at == 0 { label } else { "" }).pad_end(label_width)
    text.add("    {margin}{row}\n")
  }

  text
}

fn quoted(archive: Archive, ids: [ClueId]) -> List<Text> {
  ids.map(id => "{archive.clues[id].heading()} {archive.clues[id].statement}")
}

// The clues behind a bound, and the end of the calendar that it's counted from, if any.
data Reasons { clues: List<ClueId> = [], calendar_end: Side? = none }

// A bound is counted from a date that somebody gave, or else from an end of the calendar. Only its
// first reason can be that date. A later one just moves the bound on to another of its own dates.
fn reasons_for(archive: Archive, side: Side, found: Bound?) -> Reasons {
  bound = found else return Reasons {}
  is_dated = bound.reasons.first_items(1).any(id => gives_a_date(archive.clues[id], side))
  Reasons { clues: bound.reasons, calendar_end: if is_dated { none } else { side } }
}

fn Reasons.are_same_as(self, other: Reasons) -> Bool {
  @calendar_end == other.calendar_end and @clues.sorted() == other.clues.sorted()
}

fn Reasons.rows(self, archive: Archive) -> List<Text> {
  var rows = quoted(archive, @clues)
  if @calendar_end is some(side) {
    rows.insert(0, "the {if side is :earliest { "start" } else { "end" }} of the calendar")
  }

  rows
}

// `own_clues` are the kept clues that begin with the event. Those behind neither bound are listed
// too, since they may rule out days inside the range, and so that no clue goes unprinted.
fn evidence(archive: Archive, range: Range, own_clues: [ClueId]) -> Text {
  earliest = reasons_for(archive, :earliest, range.earliest)
  latest = reasons_for(archive, :latest, range.latest)
  behind_bounds = if earliest.are_same_as(latest) {
    labeled("both", earliest.rows(archive))
  } else {
    labeled("earliest", earliest.rows(archive)) + labeled("latest", latest.rows(archive))
  }

  others = own_clues.filter(id => not earliest.clues.has(id) and not latest.clues.has(id))
  behind_bounds + labeled("also", quoted(archive, others))
}

// Returns, for each event, the numbers of the disputes that name it.
fn dispute_numbers(archive: Archive, disputes: [Dispute]) -> List<List<Int>> {
  var numbers = List.filled(archive.events.size, List<Int>())
  for index, dispute in disputes {
    for id in dispute.clues {
      clue = archive.clues[id]
      numbers[clue.event].push_unique(index + 1)
      if clue.other is some(other) { numbers[other].push_unique(index + 1) }
    }
  }

  numbers
}

pub fn write_report(calendar: Calendar, archive: Archive, findings: Findings) -> Text {
  proved require findings.are_fair(calendar, archive)

  // The ranges that are listed are the ones that timeline_of makes its claims about.
  claim before in_date_order(_, listed) { timeline_of(calendar, archive, findings) returned listed }

  ranges = timeline_of(calendar, archive, findings)
  documented = ranges_from(calendar, archive, findings.standing)
  disputes = group_conflicts(archive.clues.size, findings.conflicts, Set.of(findings.standing))
  numbers = dispute_numbers(archive, disputes)
  by_event = findings.kept.group_by(id => archive.clues[id].event)

  var text = "TIMELINE\n"
  for event in in_date_order(archive, ranges) {
    text.add("\n{ranges[event].describe(calendar) else "undated"}: {archive.events[event]}\n")
    if documented[event].describe(calendar) is some(range) {
      text.add("    documents alone give {range}\n")
    }

    text.add(evidence(archive, ranges[event], by_event.get(event) else []))
    for number in numbers[event] { text.add(labeled("disputed", ["see conflict {number}"])) }
  }

  if disputes.is_empty() { return text + "\nNo conflicts.\n" }

  keeps_some = disputes.any(dispute => not dispute.standing.is_empty())
  exception = if keeps_some { ", except as noted" } else { "" }
  text.add("\nCONFLICTS\n\nThe timeline uses none of the clues below{exception}.\n")
  for index, dispute in disputes {
    text.add("\nConflict {index + 1}\n{dispute.describe(calendar, archive)}")
  }

  text
}
