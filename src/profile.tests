import system { FakeDisk }
import ./ledger { Cost }
import ./ranking
import ./recordings { profile_of, refusal, samples_text, small_profile, tolerance, trace_text }

with Fs, Disk, FileInfo, FileControl = FakeDisk.new()

// What each call path was charged, as in "send=12 blink=3".
fn Profile.charges(self) -> Text {
  var parts = List<Text>()
  for index, cost in @accounts.by_path {
    name = @processor.routines.items[@processor.paths[index].routine].name
    if cost.total() > 0 { parts.push("{name}={cost.total()}") }
  }

  parts.join(" ")
}

test "samples go to the code that ran, though the clocks start apart" {
  found = small_profile(
    "5, 6, mark 1, 100, 20, 4, mark 2, 7",
    "9000 enter a, 9100 mark 1, 9110 exit a, 9110 enter b, 9125 sleep, 9130 mark 2",
  )

  expect found.charges() == "(asleep)=2 a=100 b=22" and found.measured == 142
  expect found.unassigned == [
    Unassigned { reason: :before_first_marker, first_sample: 0, sample_count: 2, energy: 11 },
    Unassigned { reason: :after_last_marker, first_sample: 5, sample_count: 1, energy: 7 },
  ]
}

test "each span is fitted by itself, so the drift may change" {
  found = small_profile(
    "mark 1, 1, 10, mark 2, 100, 1000, mark 3",
    "0 mark 1, 0 enter a, 12 enter b, 24 mark 2, 32 enter c, 40 mark 3",
  )

  expect found.charges() == "a=1 b=110 c=1000" and found.unassigned.is_empty()
}

test "a marker that one side missed is bridged" {
  found = small_profile(
    "mark 1, 1, mark 2, 10, 100, mark 4, mark 5",
    "0 mark 1, 0 enter a, 20 mark 3, 20 enter b, 30 mark 4, 30 mark 6, 30 mark 7",
  )

  expect found.charges() == "a=11 b=100"
  expect found.markers == MarkerCounts { shared: 2, only_in_samples: 2, only_in_trace: 3 }
}

test "a tail ends between two events, in a later span" {
  found = small_profile(
    "mark 1, 100, 50, mark 2, 50, 10, mark 3",
    "0 mark 1, 0 enter send, 0 on radio, 10 off radio, 10 exit send, 10 enter blink,"
      + "20 mark 2, 40 mark 3",
  )

  expect found.charges() == "send=180 blink=30"
}

test "an interrupt that has ended still pays for the device that it switched on, and no more" {
  found = small_profile(
    "mark 1, 100, 100, 50, mark 2",
    "0 mark 1, 0 wake report, 0 wake tick, 0 enter isr, 0 on radio, 10 exit isr, 20 off radio,"
      + "30 mark 2",
  )

  expect ranking.causes(found.processor, found.accounts).map(row => (row.name, row.count, row.cost))
    == [
      ("tick", 1, Cost { code: 10, device_on: 180, idle_tail: 40 }),
      ("report", 1, Cost { code: 20 }),
    ]
}

test "a span that lost samples is unassigned, but its radio's tail still finds its owner" {
  found = small_profile(
    "mark 1, 7, mark 2, 50, 10, mark 3",
    "0 mark 1, 10 enter send, 10 on radio, 90 off radio, 90 exit send, 90 enter blink,"
      + "100 mark 2, 120 mark 3",
  )

  expect found.charges() == "send=40 blink=20"
  expect found.unassigned
    == [Unassigned { reason: :clocks_disagree, first_sample: 0, sample_count: 1, energy: 7 }]
}

test "a span that's too long is unassigned, and the next one is charged" {
  found = small_profile(
    "mark 1, {"1,".repeat(30)} mark 2, 8, mark 3",
    "0 mark 1, 5 enter a, 250 exit a, 260 enter b, 300 mark 2, 310 mark 3",
  )

  expect found.charges() == "b=8"
  expect found.unassigned
    == [Unassigned { reason: :markers_too_far, first_sample: 0, sample_count: 30, energy: 30 }]
}

test "a radio that's switched on while the board's clock is stopped still finds its owner" {
  found = small_profile(
    "mark 1, {"1,".repeat(21)} mark 2, 100, mark 3",
    "0 mark 1, 5 enter send, 5 on radio, 5 exit send, 5 enter blink, 5 mark 2, 15 mark 3",
  )

  expect found.charges() == "send=90 blink=10"
  expect found.unassigned
    == [Unassigned { reason: :markers_too_far, first_sample: 0, sample_count: 21, energy: 21 }]
}

test "with no shared marker, everything is unassigned" {
  found = small_profile("3, mark 1, 4", each("", "0 enter a", "0 mark 2, 1 enter a, 10 mark 3"))
  expect found.charges() == ""
  expect found.unassigned
    == [Unassigned { reason: :no_shared_marker, first_sample: 0, sample_count: 2, energy: 7 }]
}

test "nobody pays an excess, and the rest is divided as usual" {
  found = small_profile(
    "mark 1, 500, 50, 40, 50, mark 2, 900",
    "0 mark 1, 0 enter send, 0 on radio, 10 off radio, 10 exit send, 10 enter blink, 40 mark 2",
    max_excess: 100,
  )

  // The radio is allowed 180 while it's on. After its tail, blink is allowed 20.
  expect found.charges() == "send=272 blink=38" and found.unexplained.energy == 300 + 30
}

test "any event cuts a stretch, but a marker that one file missed doesn't" {
  (between, unexplained) = each(
    ("", 0),
    ("10 mark 2", 0),
    ("10 mark 2, device lamp on_ua=5 tail_ua=0 tail_ms=0", 8),
    ("10 off radio", 8),
    ("10 exit boot", 8),
  )

  found = small_profile("mark 1, 18, 2, mark 3", "0 mark 1, {between}, 20 mark 3", max_excess: 0)
  expect found.unexplained.energy == unexplained
}

test "a tail's end cuts a stretch while the device is on, unless the tail was restarted" {
  (restart, unexplained) = each(("", 50), ("10 off radio, 10 on radio", 0))
  found = small_profile(
    "mark 1, 100, 150, 50, mark 2",
    "0 mark 1, 0 on radio, 0 off radio, 0 on radio, {restart}, 30 mark 2",
    max_excess: 0,
  )

  expect found.unexplained.energy == unexplained
}

// Each listed episode's ticks and first sample.
fn Profile.places(self) -> List<(Int, Int, Int)> {
  @unexplained.worst.map(each => (each.from_tick, each.to_tick, each.first_sample))
}

test "an episode begins in the sample that has its first tick" {
  found = small_profile(
    "9, mark 1, 10, mark 2, 0, 16, 30, mark 3",
    "0 mark 1, 10 mark 2, 29 enter a, 40 mark 3",
    max_excess: 0,
  )

  expect found.places() == [(29, 40, 3)]
}

test "a span with no samples ends an episode only if it lasts a tick" {
  (between, end) =
    each(("10 mark 3", 20), ("{"10 wake a,".repeat(1001)} 10 mark 3", 20), ("11 mark 3", 21))

  found = small_profile(
    "mark 1, 50, mark 2, mark 3, 50, mark 4",
    "0 mark 1, 10 mark 2, {between}, {end} mark 4",
    max_excess: 0,
  )

  expect found.places() == if end == 20 { [(0, 20, 0)] } else { [(0, 10, 0), (11, 21, 1)] }
}

test "the largest and smallest numbers that the files allow are charged in full" {
  most = 4_294_967_295
  (rate_hz, clock_hz, usual) = (each(1, most), each(1, most), each(1, most))
  (supply_mv, reading) = each((1, most), (most, 1))
  ticks = 2 * clock_hz / rate_hz + 1
  start = each(0, Int.max_value() - ticks)
  found = profile_of(
    samples_text("rate_hz={rate_hz} supply_mv={supply_mv}", "mark 0,{reading},{reading},mark 1"),
    trace_text(
      "clock_hz={clock_hz} awake_ua={usual} asleep_ua={usual}",
      "device radio on_ua={most} tail_ua={most} tail_ms={most},{start} mark 0,{start} enter a,"
        + "{start} on radio,{start + ticks / 3} off radio,{start + ticks} mark 1",
    ),
    tolerance(1_000_000h, max_drift: 1_000_000),
  )

  expect found.charges() == "a={2000 * most / rate_hz}" and found.unassigned.is_empty()
}

// The radio's shortfalls, while it's on and in its tail.
fn Profile.shortfalls(self) -> (Int?, Int?) {
  (@meters[0].on.shortfall(), @meters[0].tail.shortfall())
}

test "a device that draws half is no shortfall, however many stretches round its part down" {
  cuts = List.filled_by(200, tick => "{tick} wake tick").join(",")
  found =
    small_profile("mark 1, {"50,".repeat(20)} mark 2", "0 mark 1, 0 on radio, {cuts}, 200 mark 2")
  expect found.meters[0].on.charged == 800  // Its exact part is 900, of a usual 1,800.
  expect found.shortfalls() == (none, none)
}

test "a device that draws just under half is a shortfall" {
  found =
    small_profile("mark 1, 49, {"50,".repeat(18)} 46, mark 2", "0 mark 1, 0 on radio, 200 mark 2")

  expect found.shortfalls() == (49, none)
}

test "a shortfall counts only aligned time, and that by the instrument's clock" {
  // The first span lost its samples, the second has none, and the third is one sample long.
  found = small_profile(
    "9000, mark 1, 9000, mark 2, mark 3, 10, mark 4, 9000",
    "0 on radio, 50 mark 1, 150 mark 2, 155 mark 3, 173 mark 4, 180 off radio",
  )

  expect found.shortfalls() == (10, none)
}

test "a shortfall is found even if the usual energy is more than an Int holds" {
  most = 4_294_967_295
  found = profile_of(
    samples_text("rate_hz=1 supply_mv={most}", "mark 0,{"1,".repeat(2000)}mark 1"),
    trace_text(
      "clock_hz={most} awake_ua=1 asleep_ua=1",
      "device radio on_ua={most} tail_ua={most} tail_ms={most} start=on,"
        + "0 mark 0,{1000 * most} off radio,{2000 * most} mark 1",
    ),
    tolerance(1h, max_drift: 0),
  )

  expect found.shortfalls() == (0, 0)
}

test "events don't pile up once the markers have stopped" {
  header = trace.Header { clock_hz: 1000, awake_ua: 1, asleep_ua: 1 }
  timing = Clocks(1000, 1000, tolerance(10ms, max_drift: 0))
  var pass = Pass { clocks: timing, board: Board(header), span_start: 0 }
  for time in 0..100 {
    pass.add(Event { time, change: :runs(processor.unknown) })
    expect pass.waiting.size <= 11
  }
}

// Between them, these have every kind of line.
const whole_samples =
  "# A\nsamples rate_hz=1000 supply_mv=1\nmark 1\n10\n# B\n\n 20\r\n30\nmark 2\n4"

const whole_trace = "# A\ntrace clock_hz=1000 awake_ua=1 asleep_ua=1\n"
  + "device radio on_ua=9 tail_ua=4 tail_ms=1\n0 exit boot\n0 mark 1\n0 wake timer\n0 enter send\n"
  + "# B\n\n1 on radio\r\n2 off radio\n2 exit send\n2 sleep\n3 mark 2\n3 wake key"

test "a file that's wiped anywhere is refused, at the line where the damage begins" {
  expect refusal(whole_samples, whole_trace) == "accepted"

  (name, whole) = each(("samples", whole_samples), ("trace", whole_trace))
  blank: u8 = each(0x00, 0xff)
  for from in 0..whole.size {
    line_number = whole[..from].count("\n") + 1
    for to in from + 1..=whole.size {
      var wiped = copy whole.bytes
      wiped[from..to].fill(blank)
      found = if name == "trace" {
        refusal(whole_samples, wiped)
      } else {
        refusal(wiped, whole_trace)
      }

      expect found == "{name}:{line_number}: the line has a 0x00 or 0xFF byte, so it's damaged"
    }
  }
}
