// drain: charges a board's measured energy to the code that caused it.
import cli
import io
import system
import ./clocks { Clocks, Ppm, Tolerance }
import ./excess { Percent }
import ./lines { Positive, numbers_in }
import ./profile
import ./ranking
import ./report { Report }
import ./samples { Samples }
import ./trace { Trace }
import ./tracker
import ./warnings { Warning }

// Finds out which code drains a battery.
type Command =
  | profile(ProfileOptions)    // rank routines and wakeup causes by the energy that they used
  | simulate(SimulateOptions)  // record a simulated tracker, to try the profiler on

data ProfileOptions {
  samples: cli.FileOrDash,  // the instrument's readings, or - for standard input
  trace: cli.FileOrDash,  // the board's events, or - for standard input
  max_span: Duration = 1m,  // don't align between markers that are further apart
  max_drift: Ppm = 1000,  // nor where the clocks differ by more parts per million
  max_events: Positive = 4_000_000,  // nor where the trace has more events between them
  max_excess: Percent?,  // set apart what's drawn beyond the usual currents plus this much
  top: Positive?,  // name only the first N routines and the first N wakeup causes
  json: Bool,  // print JSON, with every energy in picojoules
}

type SimulatedRate = Int where 1 <= it <= 10_000_000  // A second's samples are held in memory.

data SimulateOptions {
  samples: cli.File,             // where to write the instrument's readings
  trace: cli.File,               // where to write the board's events
  seconds: Positive = 600,       // how long to record
  rate: SimulatedRate = 10_000,  // samples a second
  seed: u32 = 1,                 // chooses the noise, the button presses and the missed pulses
}

Command is cli.Cli
SimulateOptions is cli.Cli { samples as "SAMPLES", trace as "TRACE", rate as "--rate HZ" }

ProfileOptions is cli.Cli {
  samples as "SAMPLES",
  trace as "TRACE",
  max_drift as "--max-drift PPM",
  max_events as "--max-events N",
  max_excess as "--max-excess PERCENT",
  top as "--top N"
}

// Prints the message on standard error, with any control characters escaped, and returns the code.
fn report_error(exit_code: u8, message: Str) -> u8 {
  io.report(exit_code, "drain: {system.unquoted_line(message)}")
}

fn warn(warning: Warning) {
  message = "{warning.file}:{warning.line_number}: warning: {warning.message}"
  Log.line("drain: {system.unquoted_line(message)}")
}

data Findings { report: Report, warnings: List<Warning> }

fn read_report(options: ProfileOptions) -> Findings {
  claim never uses files except [files.read]
  claim never uses io.Reader.seek

  // Each row has what it owes of the samples that can be aligned, by what the trace says.
  claim if succeeds {
    any profile.run(readings, events, _, _) returned found {
      limits = Tolerance {
        max_span: options.max_span,
        max_drift: options.max_drift,
        max_events: options.max_events,
      }

      found.is_true_to(
        readings,
        events,
        Clocks(readings.instrument.rate_hz, events.header.clock_hz, limits),
      )
        and result.report.is_fair(found)
        and result.report.charged() == found.accounts.total
        and result.report.unexplained_energy() == found.unexplained.energy
        and found.max_excess == options.max_excess
        and result.report.is_top_of(
          ranking.routines(found.processor, found.accounts),
          ranking.causes(found.processor, found.accounts),
          options.top,
        )
    }
  }

  // The total is the energy of every reading in the file, if that doesn't change meanwhile.
  claim if succeeds {
    any io.reader_or_stdin(path) returned reader {
      identical(path, options.samples.path()) and every contents: List<u8> {
        if io.holds(reader.name, contents) {
          result.report.sample_count == numbers_in(contents, 0).size
            and result.report.measured
              == result.report.instrument.energy_of(numbers_in(contents, 0).sum())
        }
      }
    }
  }

  var readings = Samples.open(io.reader_or_stdin(options.samples.path()))
  var events = Trace.open(io.reader_or_stdin(options.trace.path()))
  tolerance = Tolerance {
    max_span: options.max_span,
    max_drift: options.max_drift,
    max_events: options.max_events,
  }

  found = profile.run(edit readings, edit events, tolerance, options.max_excess)
  Findings {
    report: Report(found, options.top),
    warnings: warnings.gather(readings, events, found.meters),
  }
}

fn run_profile(options: ProfileOptions) -> u8 {
  if options.samples.file() is none and options.trace.file() is none {
    return cli.report(cli.invalid("drain", "only one of the files can be standard input"))
  }

  found = read_report(options) catch e {
    return match e {
      lines.Invalid(bad) => report_error(1, "{bad.file}:{bad.line_number}: {bad.message}")
      io.Error(error) => report_error(2, "{error.unquoted()}")
    }
  }

  for warning in found.warnings { warn(warning) }
  output = if options.json { found.report.json() } else { found.report.text() }
  io.with_stdout(add => add(output)) catch e {
    return report_error(3, "the output is incomplete: {e.text()}")
  }

  0
}

fn save_recording(options: SimulateOptions) {
  io.save_with(options.samples.path(), add_samples => {
    io.save_with(options.trace.path(), add_trace => {
      tracker.record(options.seconds, options.rate, options.seed, (readings, events) => {
        add_samples(readings)
        add_trace(events)
      })
    })
  })
}

fn is_one_file(options: SimulateOptions) -> Bool {
  io.is_same_file(options.samples.path(), options.trace.path())
}

fn run_simulate(options: SimulateOptions) -> u8 {
  {
    // Two names for a new file can only be told to be the same once it exists.
    if not is_one_file(options) { save_recording(options) }
    if is_one_file(options) {
      return cli.report(cli.invalid("drain", "SAMPLES and TRACE are the same file"))
    }
  } catch e {
    return report_error(3, "{e.unquoted()}")
  }

  0
}

fn main() -> u8 {
  command = cli.read<Command>("drain") catch e { return cli.report(e) }
  match command {
    :profile(options) => run_profile(options)
    :simulate(options) => run_simulate(options)
  }
}
