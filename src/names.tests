import random
import ./reading { read }

test "names match whatever their case, spacing and apostrophes" {
  archive = read("A: [Hélène's wedding] in 1952\na (p. 2): [ HE\u{301}LÈNE’S \t wedding ] in May")
  expect archive.events == ["Hélène's wedding"]
  expect archive.clues[0].source == archive.clues[1].source
}

test "names that look the same are one event" {
  twin = each("fire of ‘52", "fi\u{ad}re of '52", "fire of '52\u{200b}")
  expect read("A: [fire of '52] in 1952\nB: [{twin}] in 1953").events == ["fire of '52"]
}

test "no way of curling a quotation mark makes a new event or a new source" {
  (straight, curled) = each(("'", "‘"), ("'", "’"), ("'", "\u{2bc}"), ("\"", "“"), ("\"", "”"))
  archive = read("A{straight}B: [x{straight}] in 1952\nA{curled}B: [x{curled}] in 1953")
  expect archive.events.size == 1 and archive.clues[0].source == archive.clues[1].source
}

type Joint = nothing | space | hyphen | full_stop | comma | apostrophe
type Joints = List<Joint> where it.size <= 3

const hyphens: List<Text> = [
  "-",
  "\u{2010}",
  "\u{2011}",
  "\u{2012}",
  "\u{2013}",
  "\u{2014}",
  "\u{2015}",
  "\u{2212}",
]

const paddings: List<Text> = ["", "", " ", "  ", "\u{a0}", " \u{200b} "]

fn pick(edit rng: random.Rng, choices: [Text]) -> Text { choices[rng.below(choices.size)] }

// Types a name that has these joints between its letters, in any of the ways that should match.
fn typed_name(edit rng: random.Rng, joints: [Joint]) -> Text {
  var name = "a"
  for joint in joints {
    (left, right) = (pick(edit rng, paddings), pick(edit rng, paddings))
    name.add(match joint {
      :nothing => ""
      :space => "{left} {right}"
      :hyphen => "{left}{pick(edit rng, hyphens)}{right}"
      :full_stop => "{left}.{right}"
      :comma => "{left},{right}"
      :apostrophe => pick(edit rng, ["'", "’"])
    })

    name.add(pick(edit rng, ["é", "É"]))
  }

  name
}

test "two names match just when they have the same joints, however those are typed" (
  names: List<Joints>,
  seed: u32,
) {
  var rng = random.new(seed)
  twice = names + names
  archive = read(
    twice
      .map(joints => "{typed_name(edit rng, joints)}: [{typed_name(edit rng, joints)}] in 1952")
      .join("\n")
  )

  for first, one in archive.clues {
    for second, other in archive.clues {
      is_same = twice[first] == twice[second]
      expect (one.event == other.event, one.source == other.source) == (is_same, is_same)
    }
  }
}
