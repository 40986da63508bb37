// slope [--summary] FILE
//
// Reads a cross-section, searches it for the weakest slip circle, and prints a report. If the file
// has design cases, it does that for each, and says whether they pass.
import cli
import io
import system
import ./design { Design }
import ./parser
import ./report
import ./search { search }
import ./section { Section }
import ./trial
import ./verdict { holds, judge, judge_all }

// Finds the weakest circular slip through a layered slope, by Bishop's method.
data Options {
  file: cli.FileOrDash,  // the section file, or - for standard input
  summary: Bool,         // print only the summary of the design cases
}

Options is cli.Cli { file as "FILE" }

table Exit       | code: u8 {
  refused        | 1
  unreadable     | 2
  wrong_argument | 2
  output_lost    | 3
  none_solved    | 4
  case_fails     | 5
}

data Failure { exit: Exit, message: Text }

fn print(output: Str) {
  io.with_stdout(printer => printer(output)) catch e {
    fail Failure { exit: :output_lost, message: "the output is incomplete: {e.text()}" }
  }
}

fn check_section(section: Section) {
  tally = search(section)
  print(report.write(section, tally) else report.counts(tally))
  if tally.weakest is none {
    fail Failure { exit: :none_solved, message: "no circle was solved, so there's no factor" }
  }
}

fn check_cases(design: Design, summary_only: Bool) {
  require not design.cases.is_empty()

  // Unless output is lost, it prints the summary, and then the reports if they're wanted.
  claim if not fails Failure { exit: :output_lost, .. } {
    verdicts = judge_all(design)
    reports = if summary_only { "" } else { report.case_reports(verdicts) }
    io.printed() == report.case_summary(verdicts) + reports
  }

  // It succeeds only if every case holds. An unsolved case outranks one that fails.
  claim if succeeds {
    every case in design.cases { holds(judge(design.section, case)) }
  }

  claim if not fails Failure { exit: :output_lost, .. } {
    verdicts = judge_all(design)
    if any verdict in verdicts { verdict.tally.weakest is none } {
      fails Failure { exit: :none_solved, .. }
    } else if any verdict in verdicts { not holds(verdict) } {
      fails Failure { exit: :case_fails, .. }
    } else {
      succeeds
    }
  }

  verdicts = judge_all(design)
  summary = report.case_summary(verdicts)
  print(if summary_only { summary } else { summary + report.case_reports(verdicts) })
  if verdicts.any(verdict => verdict.is_unsolved()) {
    fail Failure { exit: :none_solved, message: "a case has no solved circle, and so no factor" }
  }

  if not verdicts.all(verdict => verdict.passes()) {
    fail Failure { exit: :case_fails, message: "a case is below its required factor" }
  }
}

spec fn has_read_cases() -> Bool {
  any parser.parse(_) returned design { not design.cases.is_empty() }
}

fn run(options: Options) {
  // Without cases, all that's printed is the report on one search, of the section that was read. If
  // no circle was solved it's the counts, and the run fails.
  claim has_read_cases() or search.search.calls.size <= 1
  claim before search(section) {
    any io.Reader.read_all(_, _) returned input {
      any parser.parse(given) returned design {
        given == input and if design.cases.is_empty() { identical(design.section, section) }
      }
    }
  }

  claim if succeeds {
    has_read_cases() or any search(section) returned tally {
      report.write(section, tally) is some(text) and io.printed() == text
    }
  }

  claim if fails Failure { exit: :none_solved, .. } {
    has_read_cases() or any search(_) returned tally {
      tally.weakest is none and io.printed() == report.counts(tally)
    }
  }

  // With cases, those that were read are checked, and the run succeeds only if they all hold.
  claim before check_cases(design, summary_only) {
    summary_only == options.summary and any io.Reader.read_all(_, _) returned input {
      any parser.parse(given) returned parsed { given == input and identical(parsed, design) }
    }
  }

  claim check_cases.calls.size == Int(has_read_cases())
  claim every check_cases(_, _) failed failure {
    fails Failure { exit, .. } and exit == failure.exit
  }

  claim if succeeds {
    every parser.parse(_) returned design {
      every case in design.cases { holds(judge(design.section, case)) }
    }
  }

  // A file that the parser refuses is refused, and nothing is printed.
  claim if parser.parse failed _ { fails Failure { exit: :refused, .. } and io.printed() == "" }

  input = io.reader_or_stdin(options.file.path()).read_all() catch e {
    fail Failure { exit: :unreadable, message: "{e}" }
  }

  design = parser.parse(input) catch e {
    place = if e.line is some(line) { "line {line}: " } else { "" }
    fail Failure { exit: :refused, message: place + e.message }
  }

  if not design.cases.is_empty() {
    check_cases(design, options.summary)
  } else if options.summary {
    fail Failure { exit: :wrong_argument, message: "--summary needs a file with cases" }
  } else {
    check_section(design.section)
  }
}

fn main() -> u8 {
  // Only `run` prints a report, only the search analyses circles, and a failure never exits with 0.
  claim run.calls.size <= 1
  claim every run(_) failed failure { result == failure.exit.code and result != 0 }
  claim every run(_) failed failure { (result == 1) == (failure.exit is :refused) }
  claim every run(_) failed failure { (result == 4) == (failure.exit is :none_solved) }
  claim every run(_) failed failure { (result == 5) == (failure.exit is :case_fails) }
  claim if run returned _ { result == 0 }
  claim never uses Stdout except [run, cli.read, cli.report]
  claim never uses trial.analyse except [search]

  options = cli.read<Options>("slope") catch e { return cli.report(e) }
  run(options) catch failure {
    return io.report(failure.exit.code, "slope: {system.unquoted_line(failure.message)}")
  }

  0
}
