// scanc check|segments|triggers STAGE SCAN
import cli
import io
import system
import ./compiler { Rejection, compile }
import ./report { Summary }
import ./script { Statement }
import ./script_file
import ./stage { Stage }
import ./stage_file

// Compiles scans of a sample into timed motor segments and detector triggers.
type Command =
  | check(stage: cli.File, scan: cli.File)  // say whether the scan can run, and how long it takes
  | segments(stage: cli.File, scan: cli.File)  // print the motion segments as CSV
  | triggers(stage: cli.File, scan: cli.File)  // print the triggers and their points as CSV

Command is cli.Cli

// The ways that a run can fail. Each one holds the message for the user.
type Failure = rejected(Text) | read_failed(Text) | write_failed(Text)

fn rejected(file: cli.File, line: Int, message: Str) -> Failure {
  :rejected("{file.text()}:{line}: {message}")
}

// Every kind of line break becomes LF, which is the only one that ends a comment or is counted.
fn read_text(file: cli.File) -> Text {
  text = io.read_text(file.path()) catch e { fail Failure.read_failed("{e}") }
  text.replace("\r\n", "\n").replace("\r", "\n")
}

// Compiles the whole script once, and keeps only the totals.
fn rehearse(stage: Stage, script: [Statement]) -> Summary {
  claim if succeeds { compile(stage, script, _) returned _ }

  var summary = Summary()
  compile(stage, script, event => summary.add(event))
  summary
}

fn print_segments(stage: Stage, script: [Statement], add: fn([u8]) fails io.Error) {
  add(report.segment_header(stage))
  var count = 0
  compile(stage, script, event => if event is :segment(segment) {
    add(report.segment_row(count, segment))
    count += 1
  })
}

fn print_triggers(stage: Stage, script: [Statement], add: fn([u8]) fails io.Error) {
  add(report.trigger_header(stage))
  var count = 0
  compile(stage, script, event => if event is :trigger(trigger) {
    add(report.trigger_row(count, trigger))
    count += 1
  })
}

fn run(command: Command) {
  // A scan that's rejected on its last row mustn't leave its first rows where they could be run.
  claim before io.with_stdout(_) { rehearse returned _ }
  claim never uses Stdout except [io.with_stdout]

  // What's printed is compiled from the very stage and script that were rehearsed.
  claim before print_segments(stage, script, _) { rehearse(stage, script) returned _ }
  claim before print_triggers(stage, script, _) { rehearse(stage, script) returned _ }

  (stage_name, scan_name) = match command {
    :check(stage, scan) | :segments(stage, scan) | :triggers(stage, scan) => (stage, scan)
  }

  (stage_text, scan_text) = (read_text(stage_name), read_text(scan_name))
  stage = stage_file.parse(stage_text) catch e { fail rejected(stage_name, e.line, e.message) }
  script = script_file.parse(scan_text, stage.axes) catch e {
    fail rejected(scan_name, e.line, e.message)
  }

  summary = rehearse(stage, script) catch e { fail rejected(scan_name, e.line, e.message) }
  io.with_stdout(add => match command {
    :check(_, _) => add(summary.text())
    :segments(_, _) => print_segments(stage, script, add)
    :triggers(_, _) => print_triggers(stage, script, add)
  }) catch e {
    match e {
      io.Error(reason) => fail Failure.write_failed("the output is incomplete: {reason}")
      Rejection(_) => panic("the same script has just been compiled")
    }
  }
}

// Prints the message on standard error, with any control characters escaped, and returns the code.
fn report_error(exit_code: u8, message: Str) -> u8 {
  io.report(exit_code, "scanc: {system.unquoted_line(message)}")
}

fn main() -> u8 {
  command = cli.read<Command>("scanc") catch e { return cli.report(e) }
  run(command) catch failure {
    return match failure {
      :rejected(message) => report_error(1, message)
      :read_failed(message) => report_error(2, message)
      :write_failed(message) => report_error(3, message)
    }
  }

  0
}
