// The events and clues of one file, once it has been read.
import ./constraints { Constraint, Event }

pub data Clue {
  line: Int,
  credit: Text,     // the source as it was typed, with any citation
  source: Text,     // the same for every clue from one narrator or document
  statement: Text,  // the rest of the line
  phrase: Text,     // the words of the statement that count, without its events or its mark
  event: Event,
  other: Event?,
  meaning: List<Constraint>,
  is_documented: Bool,
}

// Says where the clue is and whose it is, as in "line 3, Ann (tape 1):".
pub fn Clue.heading(self) -> Text { "line {@line}, {@credit}:" }

// Each event's name is as it was first typed, and its key is the same however it's typed.
pub data Archive { events: List<Text>, event_keys: List<Text>, clues: List<Clue> }

// A clue's position in its Archive.
pub type ClueId = Size
