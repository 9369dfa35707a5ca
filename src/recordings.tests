// Helpers for tests that make or read a recording. Those that read one need a fake disk.
import io
import ./clocks { Ppm, Tolerance }
import ./excess { Percent }
import ./profile { Profile }
import ./samples { Samples }
import ./trace { Trace }
import ./lines

// These make a file from its header's settings and its other lines, which are separated by commas.
pub fn samples_text(settings: Str, readings: Str) -> Text {
  "samples {settings},{readings}".replace(",", "\n")
}

pub fn trace_text(settings: Str, events: Str) -> Text {
  "trace {settings},{events}".replace(",", "\n")
}

// Few tests have a span with enough events for their limit to matter.
pub fn tolerance(max_span: Duration, max_drift: Ppm) -> Tolerance {
  Tolerance { max_span, max_drift, max_events: 1000 }
}

pub fn open_samples(contents: [u8]) -> Samples {
  io.save("samples", contents)
  Samples.open(io.reader("samples"))
}

pub fn open_trace(contents: [u8]) -> Trace {
  io.save("trace", contents)
  Trace.open(io.reader("trace"))
}

pub fn profile_of(
  samples_file: [u8],
  trace_file: [u8],
  limits: Tolerance,
  max_excess: Percent? = none,
) -> Profile {
  var readings = open_samples(samples_file), events = open_trace(trace_file)
  profile.run(edit readings, edit events, limits, max_excess)
}

// Returns the file, the line and the message with which a recording is refused. A file that's left
// out has just a header.
pub fn refusal(
  samples: [u8] = "samples rate_hz=1 supply_mv=1",
  trace: [u8] = "trace clock_hz=1 awake_ua=1 asleep_ua=1",
) -> Text {
  _ = profile_of(samples, trace, tolerance(1m, max_drift: 0)) catch lines.Invalid(bad) {
    return "{bad.file}:{bad.line_number}: {bad.message}"
  }

  "accepted"
}

// Profiles a recording whose lines are separated by commas. A reading of 1 is 1 pJ, a sample is 10
// ticks, and a span may have 20 samples.
pub fn small_profile(readings: Str, events: Str, max_excess: Percent? = none) -> Profile {
  profile_of(
    samples_text("rate_hz=1000 supply_mv=1", readings),
    trace_text(
      "clock_hz=10000 awake_ua=10 asleep_ua=10",
      "device radio on_ua=90 tail_ua=40 tail_ms=2,{events}",
    ),
    tolerance(20ms, max_drift: 100_000),
    max_excess,
  )
}
