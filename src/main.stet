// drain: charges a board's measured energy to the code that caused it.
import cli
import io
import system
import ./lines
import ./samples { Samples }

// Finds out which code drains a battery.
type Command =
  | profile(samples: cli.FileOrDash)  // measure the energy in an instrument's samples

Command is cli.Cli

// Prints the message on standard error, with any control characters escaped, and returns the code.
fn report_error(exit_code: u8, message: Str) -> u8 {
  io.report(exit_code, "drain: {system.unquoted_line(message)}")
}

fn measure(file: cli.FileOrDash) -> Text {
  var readings = Samples.open(io.reader_or_stdin(file.path()))
  while readings.next_marker() is not none {}
  "{readings.energy()} pJ in {readings.count} samples\n"
}

fn run_profile(file: cli.FileOrDash) -> u8 {
  output = measure(file) catch e {
    return match e {
      lines.Invalid(bad) => report_error(1, "{bad.file}:{bad.line_number}: {bad.message}")
      io.Error(error) => report_error(2, "{error.unquoted()}")
    }
  }

  io.with_stdout(add => add(output)) catch e {
    return report_error(3, "the output is incomplete: {e.text()}")
  }

  0
}

fn main() -> u8 {
  command = cli.read<Command>("drain") catch e { return cli.report(e) }
  match command {
    :profile(file) => run_profile(file)
  }
}
