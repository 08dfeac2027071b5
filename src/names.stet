// Tells when two names, of events or of sources, are the same. They are if they have the
// same *key*.
import unicode
import ./constraints { Event }

table straightened(c: Char) -> Char {
  '‘' or '’' or '\u{2bc}'               => '\''
  '“' or '”'                            => '"'
  '\u{2010}'..='\u{2015}' or '\u{2212}' => '-'
  else                                  => c
}

// A space beside one of these doesn't count in a name.
fn joins_words(c: Char) -> Bool { c is '-' | '.' | ',' }

// Word processors curl quotation marks and have many hyphens, and typists differ on spaces around
// punctuation. None of that may turn one name into two.
pub fn key_of(name: Str) -> Text {
  var key = "", last = ' '
  for c in unicode.name_key(name).chars.map(straightened) {
    if c == ' ' and joins_words(last) { continue }
    if last == ' ' and joins_words(c) { _ = key.pop() }
    key.push_char(c)
    last = c
  }

  key
}

// The names of the events so far, and the event that each key stands for.
pub type EventNames { pub readonly typed: List<Text> = [], by_key: Map<Text, Event> = Map() }

pub fn EventNames.new() -> EventNames { EventNames {} }

// Returns the event that has this name, which is a new one unless the name matches an earlier one.
pub fn EventNames.event(edit self, name: Str) -> Event {
  event = @by_key.get_or_insert(key_of(name), @typed.size)
  if event == @typed.size { @typed.push(name.trim()) }
  event
}

pub fn EventNames.keys(self) -> List<Text> { @by_key.keys() }
