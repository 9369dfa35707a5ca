// Helpers for tests that profile a recording. They need a fake disk.
import io
import ./clocks { Tolerance }
import ./excess { Percent }
import ./profile { Profile }
import ./samples { Samples }
import ./trace { Trace }

// These make a file from its header's settings and its other lines, which are separated by commas.
pub fn samples_text(settings: Str, readings: Str) -> Text {
  "samples {settings},{readings}".replace(",", "\n")
}

pub fn trace_text(settings: Str, events: Str) -> Text {
  "trace {settings},{events}".replace(",", "\n")
}

pub fn profile_of(
  samples_file: [u8],
  trace_file: [u8],
  tolerance: Tolerance,
  max_excess: Percent? = none,
) -> Profile {
  io.save("samples", samples_file)
  io.save("trace", trace_file)
  var readings = Samples.open(io.reader("samples")), events = Trace.open(io.reader("trace"))
  profile.run(edit readings, edit events, tolerance, max_excess)
}

// Profiles a recording whose lines are separated by commas. A reading of 1 is 1 pJ, a sample is 10
// ticks, and a span may have 20 samples.
pub fn small_profile(readings: Str, events: Str, max_excess: Percent? = none) -> Profile {
  profile_of(
    samples_text("rate_hz=1000 supply_mv=1", readings),
    trace_text(
      "clock_hz=10000 awake_ua=10 asleep_ua=10",
      "device radio on_ua=90 tail_ua=40 tail_ms=2,{events}",
    ),
    Tolerance { max_span: 20ms, max_drift: 100_000, max_events: 1000 },
    max_excess,
  )
}
