// These tests run the real main on a simulated machine.
import server/scenarios { CommandResult, run_command }

const mill_town: [u8] = embed "../examples/mill-town.txt"
const mill_town_report: [u8] = embed "../examples/mill-town.out"
const slip_examples = embed "../examples/slips/"
const documented_examples = embed "../examples/documented/"
const alternative_examples = embed "../examples/alternatives/"

fn with_tool(scene: fn()) {
  scenarios.run(main, autostart: false, files: [("mill-town.txt", mill_town)], scene)
}

test "the example, which has a conflict" with scenarios {
  with_tool(() => {
    expect run_command("mill-town.txt")
      == CommandResult { exit_code: 1, stdout: mill_town_report.utf8_lossy() }
  })
}

fn slip_example(file: Str) -> Text {
  (_, bytes) = slip_examples.first_where(((name, _)) => name == file) else panic("no such example")
  bytes.utf8_lossy()
}

test "a large conflict names the lines to check, where that helps" with scenarios {
  name = each("one-line", "two-lines", "three-lines", "nine-clues", "two-mistakes", "every-line")
  with_tool(() => {
    expect run_command("", input: slip_example("{name}.txt"))
      == CommandResult { exit_code: 1, stdout: slip_example("{name}.out") }
  })
}

fn documented_example(file: Str) -> Text {
  (_, bytes) =
    documented_examples.first_where(((name, _)) => name == file) else panic("no such example")
  bytes.utf8_lossy()
}

test "documented clues stand, unless they quarrel" with scenarios {
  name = each(
    "newspaper",
    "consistent",
    "two-numbers",
    "quarrel",
    "two-documents",
    "mistyped",
    "citation",
  )
  with_tool(() => {
    expect run_command("", input: documented_example("{name}.txt")) == CommandResult {
      exit_code: if name == "consistent" { 0 } else { 1 },
      stdout: documented_example("{name}.out"),
    }
  })
}

test "a line with two marks prints no timeline" with scenarios {
  input = """
    Star (p. 1): [the mill closed] on 17 October 1952 (documented)
    Register: [Joe was born] in 1920 (documented) (documented)
    """
  with_tool(() => {
    expect run_command("", input: input) == CommandResult {
      exit_code: 2,
      stderr: "recollect: line 2: a clue can only be marked (documented) once\n",
    }
  })
}

fn alternative_example(file: Str) -> Text {
  (_, bytes) =
    alternative_examples.first_where(((name, _)) => name == file) else panic("no such example")
  bytes.utf8_lossy()
}

test "a clue may give several dates" with scenarios {
  name = each("forms", "related", "conflict", "documented", "numbers", "days-between")
  with_tool(() => {
    expect run_command("", input: alternative_example("{name}.txt")) == CommandResult {
      exit_code: if name is "conflict" | "days-between" { 1 } else { 0 },
      stdout: alternative_example("{name}.out"),
    }
  })
}

test "a misplaced or prints no timeline" with scenarios {
  (input, line) = each(
    ("Agnes: [we moved] in October or November 1952\n", 1),
    ("Agnes: [we moved] in 1952 or 1953\nAgnes: [the fire] before 1952 or 1953\n", 2),
    ("Agnes: [we moved] in 1952 or (documented)\n", 1),
  )

  with_tool(() => {
    expect run_command("", input: input) == CommandResult {
      exit_code: 2,
      stderr: "recollect: line {line}: expected a date, such as 1952-10-17, October 1952, spring 1953 or 1952\n",
    }
  })
}

test "consistent clues on standard input" with scenarios {
  with_tool(() => {
    expect run_command("", input: "Ann: [a] before 1950\nBob: [b] in May\n") == CommandResult {
      stdout: """
        TIMELINE

        1949-12-31 or earlier: a
            latest    line 1, Ann: [a] before 1950

        undated: b
            also      line 2, Bob: [b] in May

        No conflicts.

        """,
    }

    expect run_command("", input: "") == CommandResult { stdout: "TIMELINE\n\nNo conflicts.\n" }
  })
}

test "bad input prints no timeline" with scenarios {
  with_tool(() => {
    expect run_command(
      "",
      input: "Ann: [a] in 1950\nAnn: [a] in winter 1950\nBob: [b] on 1953-02-29\n",
    )
      == CommandResult {
        exit_code: 2,
        stderr: "recollect: line 2: say which winter, as in winter 1951-52\nrecollect: line 3: that month has no such day\n",
      }

    expect run_command("x")
      == CommandResult { exit_code: 2, stderr: "recollect: \"x\": no such file or folder\n" }
  })
}

// The phrase relates a move to a known date. It has to be refused, with this advice.
fn expect_refused(phrase: Str, advice: Str) {
  input = """
    Star: [the mill closed] on 17 October 1952
    Agnes: [we moved] {phrase} [the mill closed]
    Walter: [we moved] in spring 1953
    """
  CommandResult { exit_code, stdout, stderr, .. } = run_command("", input: input)
  expect (exit_code, stdout) == (2, "")
  expect stderr.starts_with("recollect: line 2: ") and stderr.contains(advice)
}

test "in the two years after prints no timeline" with scenarios {
  phrase = each("in the two years after", "in the six months before", "in the 3 days after")
  with_tool(() => expect_refused(phrase, "at most"))
}

test "a phrase that may mean sooner than it's read prints no timeline" with scenarios {
  (phrase, advice) = each(("in the year after", "at most"), ("in October, after", "two clues"))
  with_tool(() => expect_refused(phrase, advice))
}

test "phrases like those keep their meanings" with scenarios {
  input = """
    Star: [the mill closed] on 17 October 1952
    \u{c}Agnes: [we moved] at most two years after [the mill closed]
    Bob: [the flood] in the spring\u{b}after [the mill closed]
    Cy: [the meeting] on the day after [the mill closed]
    Di: [the fire] the year after [the mill closed]
    Ed: [the dance] in the same year as [the mill closed]
    Flo: [the wedding] on June 5, 1954
    """
  with_tool(() => {
    expect run_command("", input: input) == CommandResult {
      stdout: """
        TIMELINE

        1952-01-01 to 1952-12-31: the dance
            both      line 1, Star: [the mill closed] on 17 October 1952
                      line 6, Ed: [the dance] in the same year as [the mill closed]

        1952-10-17: the mill closed
            both      line 1, Star: [the mill closed] on 17 October 1952

        1952-10-17 to 1955-10-16: we moved
            both      line 1, Star: [the mill closed] on 17 October 1952
                      line 2, Agnes: [we moved] at most two years after [the mill closed]

        1952-10-18: the meeting
            both      line 1, Star: [the mill closed] on 17 October 1952
                      line 4, Cy: [the meeting] on the day after [the mill closed]

        1953-01-01 to 1953-12-31: the fire
            both      line 1, Star: [the mill closed] on 17 October 1952
                      line 5, Di: [the fire] the year after [the mill closed]

        1953-03-01 to 1953-05-31: the flood
            both      line 1, Star: [the mill closed] on 17 October 1952
                      line 3, Bob: [the flood] in the spring after [the mill closed]

        1954-06-05: the wedding
            both      line 7, Flo: [the wedding] on June 5, 1954

        No conflicts.

        """,
    }
  })
}

test "a missing space doesn't hide a conflict" with scenarios {
  input = """
    Ann: [St. Mary's burned] in 1952
    Bob: [St.Mary's burned] in 1953
    """
  with_tool(() => {
    expect run_command("", input: input) == CommandResult {
      exit_code: 1,
      stdout: """
        TIMELINE

        undated: St. Mary's burned
            disputed  see conflict 1

        CONFLICTS

        The timeline uses none of the clues below.

        Conflict 1
            line 1, Ann:                 |  line 2, Bob:
            [St. Mary's burned] in 1952  |  [St.Mary's burned] in 1953

            Lines 1 and 2 can't both be true.

        """,
    }
  })
}

test "any hyphen makes the same name, but a space between words counts" with scenarios {
  input = """
    Ann: [Jean-Paul left] in 1952
    Bob: [Jean\u{2011}Paul left] in May 1952
    Cy: [Jean \u{2013} Paul left] on 3 May 1952
    Di: [Jo Ann left] in 1953
    Ed: [Joann left] in 1954
    """
  with_tool(() => {
    expect run_command("", input: input) == CommandResult {
      stdout: """
        TIMELINE

        1952-05-03: Jean-Paul left
            both      line 3, Cy: [Jean \u{2013} Paul left] on 3 May 1952
            also      line 1, Ann: [Jean-Paul left] in 1952
                      line 2, Bob: [Jean\u{2011}Paul left] in May 1952

        1953-01-01 to 1953-12-31: Jo Ann left
            both      line 4, Di: [Jo Ann left] in 1953

        1954-01-01 to 1954-12-31: Joann left
            both      line 5, Ed: [Joann left] in 1954

        No conflicts.

        """,
    }
  })
}

test "a soft line break doesn't swallow a bad line" with scenarios {
  with_tool(() => {
    ran = run_command("", input: "Ann: we moved in 1953\u{b}Bob: [we moved] in 1952\n")
    expect (ran.exit_code, ran.stdout) == (2, "")
    expect ran.stderr.starts_with("recollect: line 1: a soft line break")
  })
}
