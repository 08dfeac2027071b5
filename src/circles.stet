// Tells when constraints that run in a circle can't all be met. Narrowing would find that out too,
// but only by chasing their events to the end of the calendar, perhaps a day at a time.
import ./calendar { Calendar, Day }
import ./constraints { Constraint, Event, Gap, Scale, is_solution, meets }
import ./narrowing { is_impossible }

// Returns the least that the gap's `to` is ahead of its `from` on any scale, or none if it may be
// behind by an amount that's given on another.
fn least_lead(gap: Gap, scale: Scale) -> Int? {
  claim if result is some(lead) {
    every calendar: Calendar {
      every dates: [Day] {
        if meets(calendar, dates, :gap(gap)) {
          scale.reading(calendar, dates[gap.to]) >= scale.reading(calendar, dates[gap.from]) + lead
        }
      }
    }
  }

  if scale == gap.scale { return Int(gap.at_least) }
  is_forward = gap.at_least > 0 or (gap.at_least == 0 and gap.scale is :days | :slots)
  if is_forward { 0 } else { none }
}

// Adds up the gaps in order, and returns whether they put an event ahead of itself.
fn overtakes_itself(start: Event, gaps: [Gap], scale: Scale) -> Bool {
  claim if result {
    every calendar: Calendar {
      every dates: [Day] {
        any gap in gaps { not meets(calendar, dates, :gap(gap)) }
      }
    }
  }

  var leads = Map<Event, Int>()
  leads[start] = 0
  for gap in gaps {
    invariant every calendar: Calendar {
      every dates: [Day] {
        if start < dates.size and every met in gaps { meets(calendar, dates, :gap(met)) } {
          every event, lead in leads {
            event < dates.size
              and scale.reading(calendar, dates[event])
                >= scale.reading(calendar, dates[start]) + lead
          }
        }
      }
    }

    lead = (leads.get(gap.from) else continue) + (least_lead(gap, scale) else continue)
    if gap.to == start and lead > 0 { return true }
    leads[gap.to] = max(lead, leads.get(gap.to) else lead)
  }

  false
}

// Each gap should start where the last one ended. If this returns false, the circle may still be
// impossible.
pub fn is_impossible_circle(calendar: Calendar, event_count: Size, circle: [Constraint]) -> Bool {
  claim if result { is_impossible(calendar, event_count, circle) }
  claim terminates

  gaps = circle.filter_map(constraint => if constraint is :gap(gap) { gap } else { none })
  Set.of(gaps.map(gap => gap.scale)).any(scale => overtakes_itself(gaps[0].from, gaps, scale))
}
