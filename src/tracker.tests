// The bench knows nothing of how energy is charged, so these compare the profile with physics.
import system { FakeDisk }
import ./excess { Percent }
import ./profile { Profile }
import ./ranking { Row }
import ./recordings { profile_of, tolerance }

with Fs, Disk, FileInfo, FileControl = FakeDisk.new()

fn profile_tracker(
  seconds: Int,
  rate_hz: Positive,
  seed: u32,
  modem_tail_ms: Int = 8000,
  max_excess: Percent? = none,
) -> Profile {
  var samples_file = List<u8>(), trace_file = List<u8>()
  record(seconds, rate_hz, seed, (samples, trace) => {
    samples_file.extend(samples)
    trace_file.extend(trace)
  })

  declared = trace_file.replace("tail_ms=8000", "tail_ms={modem_tail_ms}")
  profile_of(samples_file, declared, tolerance(1m, max_drift: 1000), max_excess)
}

fn row(rows: [Row], name: Str) -> Row {
  rows.first_where(each => each.name == name) else panic("{name}")
}

// How far an energy is from that of a current for a time, as a fraction.
fn error(energy: Int, microamps: Int, milliseconds: Int) -> F64 {
  (F64(energy) / F64(microamps * 3300 * milliseconds) - 1.0).abs()
}

test "each routine is charged within 1% of what its devices really used" {
  found = profile_tracker(240, 1000, each(1, 2, 3))
  rows = ranking.routines(found.processor, found.accounts)
  expect rows[..3].map(each => each.name) == ["send_position", "take_fix", "check_messages"]

  // One report has its 8 s of tail to itself. The other has 4 s, and half of 3 s.
  expect error(row(rows, "send_position").cost.device_on, 152_000, 2 * 1988) < 0.01
  expect error(row(rows, "send_position").cost.idle_tail, 31_000, 8000 + 4000 + 1500) < 0.01
  expect error(row(rows, "check_messages").cost.idle_tail, 31_000, 1500 + 5000) < 0.01
  expect error(row(rows, "take_fix").cost.device_on, 26_500, 8 * 3008) < 0.01

  // These run while the modem is awake, but never use it.
  for name in ["read_sensors", "modem_interrupt", "draw_screen", "(asleep)"] {
    expect row(rows, name).cost.total() == row(rows, name).cost.code
  }
}

test "what's missing from a declared tail is unexplained, and bystanders don't pay for it" {
  seed: u32 = each(1, 2, 3)
  truth = profile_tracker(240, 1000, seed)
  found = profile_tracker(240, 1000, seed, modem_tail_ms: 5000, max_excess: 20)

  // The modem has two long tails, and each is 3 s longer than declared.
  expect error(found.unexplained.energy, 31_000, 2 * 3000) < 0.01
  expect found.unexplained.worst[..2].map(each => (each.first_sample + 500) / 1000).sorted()
    == [22, 137]

  for name in ["read_sensors", "draw_screen", "(asleep)"] {
    fair = row(ranking.routines(truth.processor, truth.accounts), name).cost.total()
    expect row(ranking.routines(found.processor, found.accounts), name).cost.total()
      < fair * 12 / 10
  }
}

test "missed pulses are bridged, and lost samples are noticed" {
  found = profile_tracker(410, 200, 1)
  expect found.markers.only_in_trace > 0
  expect found.unassigned.map(each => each.reason).has(:clocks_disagree)
  expect found.unassigned.sum(each => each.sample_count) < 3 * 200
}
