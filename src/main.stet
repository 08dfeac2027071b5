// recollect [FILE]
//
// Reads clues about when events happened, and prints a timeline and any conflicts.
import cli
import io
import system
import ./agreement { all_clues, can_agree }
import ./calendar { Calendar }
import ./clues { read_archive }
import ./conflicts { find_conflicts }
import ./report { write_report }

// Narrows the dates of remembered events, and shows which recollections conflict.
data Options {
  file: cli.File?,  // the clues, one on each line, or else standard input
}

Options is cli.Cli { file as "FILE" }

table Outcome | exit_code: u8 {
  consistent  | 0
  conflicting | 1
  bad_input   | 2
  broken      | 3
}

fn complain(outcome: Outcome, message: Str) -> u8 {
  io.report(outcome.exit_code, "recollect: {system.unquoted_line(message)}")
}

fn main() -> u8 {
  // The report is about all the clues in the input.
  claim before read_archive(_, contents) { io.Reader.read_all returned contents }
  claim before write_report(used, reported, _) { read_archive(used, _) returned reported }

  // Unless the output is lost, the exit code says whether they can all be true.
  claim every read_archive(used, _) returned given {
    result == 3 or result == if can_agree(used, given, all_clues(given)) { 0 } else { 1 }
  }

  claim if result == 3 { Calendar.load failed _ or io.with_stdout failed _ }

  // It never gives that verdict without printing the whole report.
  claim after read_archive(_, _) returned _ {
    result == 3 or any write_report(_, _, _) returned report { io.printed() == report.bytes }
  }

  options = cli.read<Options>("recollect") catch e { return cli.report(e) }
  contents = io.reader_or_stdin(options.file?.path()).read_all() catch e {
    return complain(:bad_input, "{e}")
  }

  calendar = Calendar.load() catch _ {
    return complain(:broken, "Python's calendar gave months that don't add up")
  }

  archive = read_archive(calendar, contents) catch e {
    for bad in e.lines { _ = complain(:bad_input, "line {bad.line}: {bad.message}") }
    return Outcome.bad_input.exit_code
  }

  findings = find_conflicts(calendar, archive)
  text = write_report(calendar, archive, findings)
  io.with_stdout(add => add(text)) catch e {
    return complain(:broken, "the output is incomplete: {e}")
  }

  (if findings.conflicts.is_empty() { Outcome.consistent } else { Outcome.conflicting }).exit_code
}
