// drain: charges a board's measured energy to the code that caused it.
import cli
import io
import system
import ./clocks { Ppm, Tolerance }
import ./lines
import ./profile
import ./report { Report }
import ./samples { Samples }
import ./trace { Trace }

// Finds out which code drains a battery.
type Command =
  | profile(ProfileOptions)  // rank routines and wakeup causes by the energy that they used

data ProfileOptions {
  samples: cli.FileOrDash,  // the instrument's readings, or - for standard input
  trace: cli.FileOrDash,    // the board's events, or - for standard input
  max_span: Duration = 1m,  // don't align between markers that are further apart
  max_drift: Ppm = 1000,    // nor where the clocks differ by more parts per million
  json: Bool,               // print JSON, with every energy in picojoules
}

Command is cli.Cli

ProfileOptions is cli.Cli {
  samples as "SAMPLES", trace as "TRACE", max_drift as "--max-drift PPM"
}

// Prints the message on standard error, with any control characters escaped, and returns the code.
fn report_error(exit_code: u8, message: Str) -> u8 {
  io.report(exit_code, "drain: {system.unquoted_line(message)}")
}

fn read_report(options: ProfileOptions) -> Report {
  var readings = Samples.open(io.reader_or_stdin(options.samples.path()))
  var events = Trace.open(io.reader_or_stdin(options.trace.path()))
  tolerance = Tolerance { max_span: options.max_span, max_drift: options.max_drift }
  Report(profile.run(edit readings, edit events, tolerance))
}

fn run_profile(options: ProfileOptions) -> u8 {
  if options.samples.file() is none and options.trace.file() is none {
    return cli.report(cli.invalid("drain", "only one of the files can be standard input"))
  }

  found = read_report(options) catch e {
    return match e {
      lines.Invalid(bad) => report_error(1, "{bad.file}:{bad.line_number}: {bad.message}")
      io.Error(error) => report_error(2, "{error.unquoted()}")
    }
  }

  output = if options.json { found.json() } else { found.text() }
  io.with_stdout(add => add(output)) catch e {
    return report_error(3, "the output is incomplete: {e.text()}")
  }

  0
}

fn main() -> u8 {
  command = cli.read<Command>("drain") catch e { return cli.report(e) }
  match command {
    :profile(options) => run_profile(options)
  }
}
