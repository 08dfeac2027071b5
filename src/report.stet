// Writes the timeline, with the clues behind each bound, and then the conflicts.
import ./calendar { Calendar }
import ./clues { Archive, ClueId }
import ./conflicts { Findings }
import ./disputes { Dispute, group_conflicts }
import ./timeline { Range, in_date_order, timeline_of }

const label_width = 10

// Lists clues under an event, with a label beside the first.
fn labeled(archive: Archive, label: Str, ids: [ClueId]) -> Text {
  var text = ""
  for at, id in ids {
    clue = archive.clues[id]
    margin = (if at == 0 { label } else { "" }).pad_end(label_width)
    text.add("    {margin}line {clue.line}, {clue.credit}: {clue.statement}\n")
  }

  text
}

// `own_clues` are the undisputed clues that begin with the event. Those behind neither bound are
// listed too, since they may rule out days inside the range, and so that no clue goes unprinted.
fn evidence(archive: Archive, range: Range, own_clues: [ClueId]) -> Text {
  earliest = range.earliest?.reasons else []
  latest = range.latest?.reasons else []
  behind_bounds = if earliest.sorted() == latest.sorted() {
    labeled(archive, "both", earliest)
  } else {
    labeled(archive, "earliest", earliest) + labeled(archive, "latest", latest)
  }

  others = own_clues.filter(id => not earliest.has(id) and not latest.has(id))
  behind_bounds + labeled(archive, "also", others)
}

// Returns, for each event, the numbers of the disputes that name it.
fn dispute_numbers(archive: Archive, disputes: [Dispute]) -> List<List<Int>> {
  var numbers = List.filled(archive.events.size, List<Int>())
  for index, dispute in disputes {
    for id in dispute.clues {
      clue = archive.clues[id]
      numbers[clue.event].push_unique(index + 1)
      if clue.other is some(other) { numbers[other].push_unique(index + 1) }
    }
  }

  numbers
}

pub fn write_report(calendar: Calendar, archive: Archive, findings: Findings) -> Text {
  proved require findings.are_fair(calendar, archive)

  // The ranges that are listed are the ones that timeline_of makes its claims about.
  claim before in_date_order(_, listed) { timeline_of(calendar, archive, findings) returned listed }

  ranges = timeline_of(calendar, archive, findings)
  disputes = group_conflicts(archive.clues.size, findings.conflicts)
  numbers = dispute_numbers(archive, disputes)
  by_event = findings.undisputed.group_by(id => archive.clues[id].event)

  var text = "TIMELINE\n"
  for event in in_date_order(archive, ranges) {
    text.add("\n{ranges[event].describe(calendar) else "undated"}: {archive.events[event]}\n")
    text.add(evidence(archive, ranges[event], by_event.get(event) else []))
    for number in numbers[event] {
      text.add("    {"disputed".pad_end(label_width)}see conflict {number}\n")
    }
  }

  if disputes.is_empty() { return text + "\nNo conflicts.\n" }

  text.add("\nCONFLICTS\n\nThe timeline uses none of the clues below.\n")
  for index, dispute in disputes {
    text.add("\nConflict {index + 1}\n{dispute.describe(calendar, archive)}")
  }

  text
}
