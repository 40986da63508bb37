// slope FILE
//
// Reads a cross-section, searches it for the weakest slip circle, and prints a report.
import cli
import io
import system
import ./parser
import ./report
import ./search { search }
import ./trial

// Finds the weakest circular slip through a layered slope, by Bishop's method.
data Options {
  file: cli.FileOrDash,  // the section file, or - for standard input
}

Options is cli.Cli { file as "FILE" }

table Exit    | code: u8 {
  refused     | 1
  unreadable  | 2
  output_lost | 3
  none_solved | 4
}

data Failure { exit: Exit, message: Text }

fn run(file: cli.FileOrDash) {
  // All that's printed is the report on one search, of the section that was read. If no circle was
  // solved it's the counts, and the run fails.
  claim search.search.calls.size <= 1
  claim before search(section) {
    any io.Reader.read_all(_, _) returned input {
      any parser.parse(given) returned parsed { given == input and identical(parsed, section) }
    }
  }

  claim if succeeds {
    any search(section) returned tally {
      report.write(section, tally) is some(text) and io.printed() == text
    }
  }

  claim if fails Failure { exit: :none_solved, .. } {
    any search(_) returned tally {
      tally.weakest is none and io.printed() == report.counts(tally)
    }
  }

  // A file that the parser refuses is refused, and nothing is printed.
  claim if parser.parse failed _ { fails Failure { exit: :refused, .. } and io.printed() == "" }

  input = io.reader_or_stdin(file.path()).read_all() catch e {
    fail Failure { exit: :unreadable, message: "{e}" }
  }

  section = parser.parse(input) catch e {
    place = if e.line is some(line) { "line {line}: " } else { "" }
    fail Failure { exit: :refused, message: place + e.message }
  }

  tally = search(section)
  output = report.write(section, tally) else report.counts(tally)
  io.with_stdout(printer => printer(output)) catch e {
    fail Failure { exit: :output_lost, message: "the output is incomplete: {e.text()}" }
  }

  if tally.weakest is none {
    fail Failure { exit: :none_solved, message: "no circle was solved, so there's no factor" }
  }
}

fn main() -> u8 {
  // Only `run` prints a report, only the search analyses circles, and a failure never exits with 0.
  claim run.calls.size <= 1
  claim every run(_) failed failure { result == failure.exit.code and result != 0 }
  claim every run(_) failed failure { (result == 1) == (failure.exit is :refused) }
  claim every run(_) failed failure { (result == 4) == (failure.exit is :none_solved) }
  claim if run returned _ { result == 0 }
  claim never uses Stdout except [run, cli.read, cli.report]
  claim never uses trial.analyse except [search]

  options = cli.read<Options>("slope") catch e { return cli.report(e) }
  run(options.file) catch failure {
    return io.report(failure.exit.code, "slope: {system.unquoted_line(failure.message)}")
  }

  0
}
