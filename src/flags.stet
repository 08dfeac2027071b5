// *Flags* hold a set of clues as a Bool for each clue, which is quicker to ask than a list of ids.
import ./archive { Archive, ClueId }

pub fn flags_for(archive: Archive, chosen: [ClueId]) -> List<Bool> {
  claim result.size == archive.clues.size and every id in chosen { id < result.size }
  claim every id, flag in result { flag == chosen.has(id) }

  var flags = List.filled(archive.clues.size, false)
  for id in chosen { flags[id] = true }
  flags
}

pub spec fn count_unlike(flags: [Bool], value: Bool) -> Int { flags.count(flag => flag != value) }

pub fn set_flags(edit flags: List<Bool>, chosen: [ClueId], value: Bool) {
  claim flags.size == old flags.size and every id in chosen { id < flags.size }
  claim every id, flag in flags {
    flag == if chosen.has(id) { value } else { (old flags)[id] }
  }

  // A loop that keeps changing flags to one value comes to an end.
  claim count_unlike(flags, value) < count_unlike(old flags, value)
    or (flags == old flags and every id in chosen { flags[id] == value })

  for id in chosen { flags[id] = value }
}
