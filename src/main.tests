// These tests run the real main on a simulated machine.
import server/scenarios { CommandResult, run_command }

// Each NAME.txt is a file of clues, and NAME.out is its whole report.
const examples = embed "../examples/"

fn example(file: Str) -> Text {
  (_, bytes) = examples.first_where(((name, _)) => name == file) else panic("no such example")
  bytes.utf8_lossy()
}

fn with_tool(scene: fn()) {
  mill_town = example("mill-town.txt")
  scenarios.run(main, autostart: false, files: [("mill-town.txt", mill_town.bytes)], scene)
}

// What the command does when it prints this report.
fn reported(report: Str) -> CommandResult {
  CommandResult {
    exit_code: if report.ends_with("\nNo conflicts.\n") { 0 } else { 1 },
    stdout: report,
  }
}

// What the command does when it refuses its input with these messages.
fn refused(messages: [Str]) -> CommandResult {
  CommandResult { exit_code: 2, stderr: messages.map(message => "recollect: {message}\n").join("") }
}

fn expect_run(input: Str, expected: CommandResult) {
  with_tool(() => { expect run_command("", input: input) == expected })
}

fn expect_example(name: Str) {
  expect_run(example("{name}.txt"), reported(example("{name}.out")))
}

test "clues are read from the file that's named" with scenarios {
  with_tool(() => {
    expect run_command("mill-town.txt") == reported(example("mill-town.out"))
    missing = each("x", "missing.txt")
    expect run_command(missing) == refused(["\"{missing}\": no such file or folder"])
  })
}

test "the examples that README.md shows" with scenarios {
  expect_example("readme/{each("first", "conflict")}")
}

test "no clues make an empty timeline" with scenarios {
  expect_run("", reported("TIMELINE\n\nNo conflicts.\n"))
}

test "each phrase gives its range" with scenarios {
  name = each("open-ranges", "leap-birthday", "weekdays-and-seasons", "like-the-refused")
  expect_example("phrases/{name}")
}

test "a file may have a byte-order mark and Windows line endings" with scenarios {
  expect_example("phrases/windows-file")
}

test "clues in a circle conflict, unless some dates can meet them" with scenarios {
  expect_example("circles/{each("impossible", "rare")}")
}

test "names match whatever their hyphens, and the spaces beside punctuation" with scenarios {
  expect_example("names/{each("missing-space", "hyphens", "sources")}")
}

test "a clue may give several dates" with scenarios {
  name = each("forms", "related", "conflict", "documented", "numbers", "days-between")
  expect_example("alternatives/{name}")
}

test "documented clues stand, unless they quarrel" with scenarios {
  name = each(
    "newspaper",
    "consistent",
    "two-numbers",
    "quarrel",
    "two-documents",
    "mistyped",
    "citation",
  )
  expect_example("documented/{name}")
}

test "a large conflict names the lines to check, where that helps" with scenarios {
  name = each("one-line", "two-lines", "three-lines", "nine-clues", "two-mistakes", "every-line")
  expect_example("slips/{name}")
}

test "bad input prints no timeline" with scenarios {
  expect_run("Ann: [a] in 1950\nAnn: [a] in winter 1950\nBob: [b] on 1953-02-29\n", refused([
    "line 2: say which winter, as in winter 1951-52",
    "line 3: that month has no such day",
  ]))
}

test "a line with two marks prints no timeline" with scenarios {
  input = """
    Star (p. 1): [the mill closed] on 17 October 1952 (documented)
    Register: [Joe was born] in 1920 (documented) (documented)
    """
  expect_run(input, refused(["line 2: a clue can only be marked (documented) once"]))
}

test "a misplaced or prints no timeline" with scenarios {
  (input, line) = each(
    ("Agnes: [we moved] in October or November 1952\n", 1),
    ("Agnes: [we moved] in 1952 or 1953\nAgnes: [the fire] before 1952 or 1953\n", 2),
    ("Agnes: [we moved] in 1952 or (documented)\n", 1),
  )

  message = "expected a date, such as 1952-10-17, October 1952, spring 1953 or 1952"
  expect_run(input, refused(["line {line}: {message}"]))
}

const count_advice = `"in" or "on" can't come before a count, so write "at most 2 years after" for any time within it, or else "2 years after"`
const unit_advice = `"in the year" or "in the month" can be read in two ways, so write "at most a year after" for any time within one, or "the year after" for the next on the calendar`
const comma_advice = `a comma just before "before" or "after" can be read in two ways, so leave it out, or write two clues, such as "[a] in October" and "[a] after [b]"`

test "a phrase that can be read in two ways prints advice, and no timeline" with scenarios {
  (phrase, advice) = each(
    ("in the two years after", count_advice),
    ("in the six months before", count_advice),
    ("in the 3 days after", count_advice),
    ("in the year after", unit_advice),
    ("in the year, after", unit_advice),
    ("in October, after", comma_advice),
  )

  input = """
    Star: [the mill closed] on 17 October 1952
    Agnes: [we moved] {phrase} [the mill closed]
    Walter: [we moved] in spring 1953
    """
  expect_run(input, refused(["line 2: {advice}"]))
}

test "a soft line break doesn't swallow a bad line" with scenarios {
  message = "a soft line break or a page break can't be in a source or its citation, so use a plain new line or a space"
  expect_run("Ann: we moved in 1953\u{b}Bob: [we moved] in 1952\n", refused(["line 1: {message}"]))
}
