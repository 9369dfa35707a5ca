// Compares the profiler with a slow model of the rules in README.md and NOTES.md, on random
// recordings. The model holds everything in memory, looks at each tick by itself, and calculates
// charges in floating point.
import random { Rng }
import system { FakeDisk }
import server/scenarios { run_command, write_file }
import ./clocks { Tolerance }
import ./end_to_end/warnings { shortfall_at, warning_at }
import ./excess { Percent }
import ./lines { Positive }
import ./main { with_tool }
import ./ranking { Row }
import ./recordings { profile_of }
import ./report { Report }

// A tick is a millisecond.
const tick_count = 300
const max_span_ms = 60
const max_drift_ppm = 50_000
const supply_mv = 3300
const awake_ua = 4000
const asleep_ua = 50

table Part | on_ua: Int | tail_ua: Int | tail_ms: Int {
  radio    | 90_000     | 15_000       | 25
  gps      | 20_000     | 3000         | 4
  lamp     | 5000       | 0            | 0
}

data Payer { stack: List<Text>, cause: Text }
data Use { part: Part, payer: Payer, off_at: Int? }
data Interrupt { cause: Text, depth: Int }

const nobody = Payer { stack: [], cause: "(unknown)" }
const starts: [Str] = ["", "start=on", "start=off"]

// The board during one tick, with every use of a device so far.
data State {
  stack: List<Text> = [],
  woken_by: Text = "(unknown)",
  interrupts: List<Interrupt> = [],  // those that haven't ended
  is_asleep: Bool = false,
  declared: List<Part> = [],
  uses: List<Use> = [],
}

fn State.payer(self) -> Payer {
  if @is_asleep { return Payer { stack: ["(asleep)"], cause: "(asleep)" } }
  Payer { stack: @stack, cause: @interrupts.last()?.cause else @woken_by }
}

// Declares some of the parts that are left, each with a random start, and returns their lines.
fn State.declare_some(edit self, edit rng: Rng, one_in: Int) -> Text {
  var lines = ""
  for part in Part.all {
    if @declared.has(part) or rng.below(one_in) > 0 { continue }
    @declared.push(part)
    start = starts[rng.below(3)]
    if start == "start=on" { @uses.push(Use { part, payer: nobody, off_at: none }) }
    lines.add("device {part.name} on_ua={part.on_ua} tail_ua={part.tail_ua} ")
    lines.add("tail_ms={part.tail_ms} {start}\n")
  }

  lines
}

// Makes a random change, and returns its words in the trace.
fn State.step(edit self, edit rng: Rng, tick: Int) -> Text {
  part = Part.all[rng.below(3)]
  choice = rng.below(20)
  if choice < 2 and @declared.has(part) {
    @uses.push(Use { part, payer: @payer(), off_at: none })
    return "on {part.name}"
  } else if choice < 7 and @declared.has(part) {
    for edit use in @uses {
      if use.part == part and use.off_at is none { use.off_at = tick }
    }

    return "off {part.name}"
  } else if @is_asleep or choice < 8 {
    cause = "cause{rng.below(3)}"
    if @is_asleep or @payer() == nobody {
      @woken_by = cause
    } else {
      @interrupts.push(Interrupt { cause, depth: @stack.size })
    }

    @is_asleep = false
    return "wake {cause}"
  } else if choice < 10 {
    @is_asleep = true
    @interrupts.clear()
    return "sleep"
  } else if choice < 11 or (choice < 16 and not @stack.is_empty()) {
    routine = @stack.pop() else "boot"
    depth = @stack.size
    @interrupts.retain(each => depth > each.depth)
    return "exit {routine}"
  }

  routine = "routine{rng.below(4)}"
  @stack.push(routine)
  "enter {routine}"
}

data SharedMarker { tick: Int, sample: Int, trace_offset: Int }

type Recording {
  rate_hz: Int,
  first_tick: Int,
  samples_file: Text,
  trace_file: Text,
  readings: List<Int> = [],
  states: List<State> = [],
  event_ticks: Set<Int> = Set(),
  markers: List<SharedMarker> = [],
}

fn random_recording(edit rng: Rng) -> Recording {
  rate_hz = rng.between(100, 3000)
  offset = rng.below(1 << 40)
  var made = Recording {
    rate_hz,
    first_tick: offset,
    samples_file: "samples rate_hz={rate_hz} supply_mv={supply_mv}\n",
    trace_file: "trace clock_hz=1000 awake_ua={awake_ua} asleep_ua={asleep_ua}\n",
  }

  // Weak readings make devices draw less than they're declared to.
  most_digits = rng.between(4, 6)
  var state = State {}, samples_due = 0.0
  made.trace_file.add(state.declare_some(edit rng, one_in: 2))
  for tick in 0..tick_count {
    // Either side may miss a marker.
    has_marker = rng.below(20) == 0
    in_samples = has_marker and rng.below(8) > 0
    in_trace = has_marker and rng.below(8) > 0
    if in_samples { made.samples_file.add("mark {tick}\n") }
    while rng.below(3) == 0 {
      made.event_ticks.add(tick)
      made.trace_file.add("{offset + tick} {state.step(edit rng, tick)}\n")
      made.trace_file.add(state.declare_some(edit rng, one_in: 20))
    }

    if in_trace { made.trace_file.add("{offset + tick} mark {tick}\n") }
    if in_samples and in_trace {
      made.markers.push(SharedMarker {
        tick,
        sample: made.readings.size,
        trace_offset: made.trace_file.size,
      })
    }

    made.states.push(state)

    // The instrument's clock wanders, and now and then it loses samples.
    samples_due += F64(rate_hz) / 1000.0 * (0.8 + 0.4 * rng.float())
    if rng.below(150) == 0 { samples_due -= F64(rate_hz) / 100.0 }
    while samples_due >= 1.0 {
      reading = rng.below(10.pow(rng.between(0, most_digits)))
      made.readings.push(reading)
      made.samples_file.add("{reading}\n")
      samples_due -= 1.0
    }
  }

  made
}

// Picojoules, by keys such as "routine1 idle_tail".
type Totals = Map<Text, F64>

fn pay(edit totals: Totals, payer: Payer, purpose: Str, energy: F64) {
  stack: List<Text> = if payer.stack.is_empty() { ["(no routine)"] } else { payer.stack }
  totals.get_or_insert("routine {stack[stack.size - 1]} {purpose}", 0.0) += energy
  totals.get_or_insert("cause {payer.cause} {purpose}", 0.0) += energy
  for routine in Set.of(stack) {
    totals.get_or_insert("routine {routine} with_callees", 0.0) += energy
  }
}

data Draw { part: Part? = none, usual_ua: Int, purpose: Text, payers: List<Payer> }

fn draws_at(state: State, tick: Int) -> List<Draw> {
  usual_ua = if state.is_asleep { asleep_ua } else { awake_ua }
  var draws: List<Draw> = [Draw { usual_ua, purpose: "code", payers: [state.payer()] }]
  for part in Part.all {
    var holding = List<Payer>(), lingering = List<Payer>()
    for use in state.uses {
      if use.part != part { continue }
      if use.off_at is none { holding.push_unique(use.payer) }
      if use.off_at is some(off) and tick < off + part.tail_ms { lingering.push_unique(use.payer) }
    }

    if not holding.is_empty() {
      draws.push(Draw { part, usual_ua: part.on_ua, purpose: "device_on", payers: holding })
    } else if not lingering.is_empty() {
      draws.push(Draw { part, usual_ua: part.tail_ua, purpose: "idle_tail", payers: lingering })
    }
  }

  draws
}

// The picojoules that a device's users were charged, and that its usual current would have used.
data Drawn { charged: F64 = 0.0, usual: F64 = 0.0 }

data Charges { totals: Totals = Totals(), drawn: Map<(Part, Text), Drawn> = Map() }

// `ms` is how long the tick lasts by the instrument's clock.
fn Charges.add_tick(edit self, state: State, tick: Int, energy: F64, ms: F64) {
  draws = draws_at(state, tick)
  for draw in draws {
    share = energy * F64(draw.usual_ua) / F64(draws.sum(each => each.usual_ua))
    for payer in draw.payers {
      pay(edit @totals, payer, draw.purpose, share / F64(draw.payers.size))
    }

    if draw.part is some(part) {
      edit drawn = @drawn.get_or_insert((part, draw.purpose), Drawn {})
      drawn.charged += share
      drawn.usual += F64(draw.usual_ua * supply_mv) * ms
    }
  }
}

fn is_aligned(ticks: Int, sample_count: Int, rate_hz: Int) -> Bool {
  sample_ms = 1000.0 / F64(rate_hz)
  difference_ms = (F64(sample_count) * sample_ms - F64(ticks)).abs()
  ticks <= max_span_ms
    and sample_count * 1000 <= max_span_ms * rate_hz
    and difference_ms <= F64(ticks * max_drift_ppm) / 1e6 + sample_ms + 1.0 + 1e-9
}

// Whether some user's tail runs out at this tick, and wasn't restarted.
fn State.ends_a_tail(self, tick: Int) -> Bool {
  @uses.any(
    use => use.off_at is some(off)
      and off + use.part.tail_ms == tick
      and not @uses.any(
        later => later.part == use.part
          and later.payer == use.payer
          and later.off_at is some(again)
          and again > off
      )
  )
}

// The energy until a tick in a span. A picojoule can start an episode or break a tie, so this
// rounds as the profiler does: first each sample's boundary, and then the part of a sample.
fn Recording.energy_until(self, from: SharedMarker, to: SharedMarker, tick: Int) -> Int {
  (ticks, position) = (to.tick - from.tick, (tick - from.tick) * (to.sample - from.sample))
  whole = from.sample + position / ticks
  before = @readings[..whole].sum() * supply_mv * 1000 / @rate_hz
  after = @readings.first_items(whole + 1).sum() * supply_mv * 1000 / @rate_hz
  before + (after - before) * (position % ticks) / ticks
}

// A stretch with an excess, or a run of them. Its ticks are counted from the recording's start.
data Excess {
  routine: Text,
  energy: Int,
  from: Int,
  to: Int,
  first_sample: Int,
  unassigned_before: Int,
}

fn Recording.excesses(
  self,
  from: SharedMarker,
  to: SharedMarker,
  percent: Int,
  unassigned_before: Int,
) -> List<Excess> {
  (ticks, sample_count) = (to.tick - from.tick, to.sample - from.sample)
  var found = List<Excess>(), start = from.tick
  for end in from.tick + 1..=to.tick {
    if end < to.tick and not @event_ticks.has(end) and not @states[end].ends_a_tail(end) {
      continue
    }

    usual_ua = draws_at(@states[start], start).sum(draw => draw.usual_ua)
    allowance = usual_ua * supply_mv * 1000 * (100 + percent) * (end - start) * sample_count
      / (100 * ticks * @rate_hz)
    energy = @energy_until(from, to, end) - @energy_until(from, to, start) - allowance
    if energy > 2 {
      found.push(Excess {
        routine: @states[start].payer().stack.last() else "(no routine)",
        energy,
        from: start,
        to: end,
        first_sample: from.sample + (start - from.tick) * sample_count / ticks,
        unassigned_before,
      })
    }

    start = end
  }

  found
}

// Returns every episode, worst first.
fn episodes_of(stretches: [Excess]) -> List<Excess> {
  var runs = List<Excess>()
  for next in stretches {
    if runs.last() is some(last)
        and last.to == next.from
        and last.unassigned_before == next.unassigned_before {
      runs[runs.size - 1] = Excess { ..last, energy: last.energy + next.energy, to: next.to }
    } else {
      runs.push(next)
    }
  }

  runs.sorted_by(run => (-run.energy, run.from))
}

data Expected {
  charges: Charges,
  aligned_samples: Int,
  too_busy_samples: Int,   // those that would have been aligned with fewer events
  episodes: List<Excess>,  // worst first
}

fn model(made: Recording, max_events: Int, max_excess: Percent?) -> Expected {
  var charges = Charges {}, aligned = 0, too_busy = 0, excesses = List<Excess>()
  for at in 1..made.markers.size {
    (from, to) = (made.markers[at - 1], made.markers[at])
    readings = made.readings[from.sample..to.sample]
    ticks = to.tick - from.tick
    if not is_aligned(ticks, readings.size, made.rate_hz) { continue }

    between = made.trace_file[from.trace_offset..to.trace_offset]
    if between.lines().count(line => not line.contains(" mark ")) > max_events {
      too_busy += readings.size
      continue
    }

    if max_excess is some(percent) {
      excesses.append(made.excesses(from, to, percent, unassigned_before: from.sample - aligned))
    }

    // In these units, a sample is `ticks` long and a tick is `readings.size` long.
    aligned += readings.size
    for tick in 0..ticks {
      var energy = 0.0
      for index, reading in readings {
        overlap = min((index + 1) * ticks, (tick + 1) * readings.size)
          - max(index * ticks, tick * readings.size)
        if overlap <= 0 { continue }
        energy += F64(reading * supply_mv * 1000 * overlap) / F64(made.rate_hz * ticks)
      }

      ms = F64(readings.size * 1000) / F64(made.rate_hz * ticks)
      charges.add_tick(made.states[from.tick + tick], from.tick + tick, energy, ms)
    }
  }

  // Nobody pays an excess, so it's given back to those who were charged for it.
  for each in excesses {
    charges.add_tick(made.states[each.from], each.from, -F64(each.energy), ms: 0.0)
  }

  Expected {
    charges,
    aligned_samples: aligned,
    too_busy_samples: too_busy,
    episodes: episodes_of(excesses),
  }
}

fn add_rows(edit totals: Totals, kind: Str, rows: [Row]) {
  for row in rows {
    totals["{kind} {row.name} code"] = F64(row.cost.code)
    totals["{kind} {row.name} device_on"] = F64(row.cost.device_on)
    totals["{kind} {row.name} idle_tail"] = F64(row.cost.idle_tail)
    if row.with_callees is some(energy) { totals["{kind} {row.name} with_callees"] = F64(energy) }
  }
}

// Rounding moves at most a few picojoules in each tick. A typical tick has 200 million.
const rounding_pj = 8.0 * F64(tick_count)

// What a trace may be warned of. Rounding can leave a device's percentage between two numbers.
type Doubt =
  | on_already(line_number: Int, device: Text)
  | drew(line_number: Int, device: Text, setting: Text, least: Int, most: Int)

fn percent_of(energy: F64, usual: F64) -> Int {
  (100.0 * max(energy, 0.0) / usual).floor().to_int() else panic("the usual energy isn't zero")
}

// Returns them in order of line, with every device's percentages however high they are.
fn doubts(made: Recording, max_events: Int, max_excess: Percent?) -> List<Doubt> {
  drawn = model(made, max_events, max_excess).charges.drawn
  var found = List<Doubt>(), unswitched = List<Part>()
  for at, line in made.trace_file.lines() {
    for part in Part.all {
      if line.starts_with("device {part.name}") {
        if not line.contains("start=") { unswitched.push(part) }
        for (purpose, setting) in [("device_on", "on_ua"), ("idle_tail", "tail_ua")] {
          if drawn.get((part, "{purpose}")) is some(each) and each.usual > 0.0 {
            least = percent_of(each.charged - rounding_pj, each.usual)
            most = percent_of(each.charged + rounding_pj, each.usual)
            found.push(:drew(at + 1, part.name, setting, least, most))
          }
        }
      } else if line.ends_with(part.name) and unswitched.has(part) {
        unswitched.retain(each => each != part)
        if line.contains(" off ") { found.push(:on_already(at + 1, part.name)) }
      }
    }
  }

  found
}

// What the profiler has to be told, to align the spans that `is_aligned` does.
fn tolerance(max_events: Positive) -> Tolerance {
  Tolerance { max_span: Duration.from_ms(max_span_ms), max_drift: max_drift_ppm, max_events }
}

fn options_for(limits: Tolerance, max_excess: Percent?) -> Text {
  "--max-span {limits.max_span} --max-drift {limits.max_drift} --max-events {limits.max_events} "
    + if max_excess is some(percent) { "--max-excess {percent}" } else { "" }
}

test "the profiler agrees with a plain model" (seed: u32)
    with Fs, Disk, FileInfo, FileControl = FakeDisk.new() {
  var rng = random.new(seed)
  made = random_recording(edit rng)
  max_events = each(1000, rng.between(1, 20))
  max_excess: Percent? = each(none, some(rng.below(200)))

  found = profile_of(made.samples_file, made.trace_file, tolerance(max_events), max_excess)
  expected = model(made, max_events, max_excess)

  expect found.measured == made.readings.sum() * supply_mv * 1000 / made.rate_hz
  expect found.unassigned.sum(each => each.sample_count)
    == made.readings.size - expected.aligned_samples
  expect found.unassigned
      .filter(each => each.reason == :too_many_events)
      .sum(each => each.sample_count)
    == expected.too_busy_samples

  cpu = found.processor
  runs = expected.episodes
  expect found.unexplained.energy == runs.sum(run => run.energy)
    and found.unexplained.count == runs.size
  expect found.unexplained.worst.map(
    each => (
      cpu.routines.items[cpu.paths[each.path].routine].name,
      Int(each.energy),
      each.from_tick - made.first_tick,
      each.to_tick - made.first_tick,
      each.first_sample,
    )
  ) == runs.first_items(5).map(run => (run.routine, run.energy, run.from, run.to, run.first_sample))

  var actual = Totals()
  add_rows(edit actual, "routine", ranking.routines(found.processor, found.accounts))
  add_rows(edit actual, "cause", ranking.causes(found.processor, found.accounts))
  totals = expected.charges.totals
  wrong = (totals.keys() + actual.keys()).filter(
    key => ((actual.get(key) else 0.0) - (totals.get(key) else 0.0)).abs() > rounding_pj
  )
  expect wrong == []
}

test "the warnings agree with a plain model" (seed: u32) with scenarios {
  var rng = random.new(seed)
  made = random_recording(edit rng)
  max_events = rng.between(1, 40)
  max_excess: Percent? = if rng.below(2) == 0 { none } else { rng.below(200) }
  options = options_for(tolerance(max_events), max_excess)

  with_tool(() => {
    write_file("samples", made.samples_file)
    write_file("trace", made.trace_file)
    result = run_command("profile samples trace {options}")

    var expected = ""
    for doubt in doubts(made, max_events, max_excess) {
      match doubt {
        :on_already(line, device) => expected.add(warning_at("trace:{line}", device))
        :drew(line, device, setting, least, most) => {
          lower = shortfall_at("trace:{line}", device, least, setting)
          percent = if result.stderr.contains(lower) { least } else { most }
          if percent < 50 {
            expected.add(shortfall_at("trace:{line}", device, percent, setting))
          }
        }
      }
    }

    expect result.exit_code == 0 and result.stderr == expected
  })
}

// The cells of a printed table, which are at least two spaces apart.
fn cells_of(printed: Str) -> List<List<Text>> {
  printed.lines().map(
    line => line.split_text("  ").filter(cell => not cell.is_blank()).map(cell => "{cell.trim()}")
  )
}

fn energy_in(rows: [List<Text>]) -> Int {
  rows.sum(cells => cells[1].replace(",", "").to_int() else panic("the second cell is an energy"))
}

// What --top makes of a full ranking's printed table.
fn shortened(full: [List<Text>], top: Int) -> List<List<Text>> {
  end = full.find_where(cells => cells[0] == "(unexplained)" or cells[0] == "(unassigned)")
    else panic("every ranking has (unassigned)")
  cut = min(1 + top, end)
  var rows = copy full[..cut]
  energy = energy_in(full[cut..end])
  if energy > 0 {
    share = 100.0 * F64(energy) / F64(energy_in(full.last_items(1)))
    rows.push(["({end - cut} more)", energy.with_commas(), "{share.to_fixed(1)}%"])
  }

  rows + full[end..]
}

test "a short report is the full one with its rankings cut, and still adds up" (seed: u32)
    with Fs, Disk, FileInfo, FileControl = FakeDisk.new() {
  var rng = random.new(seed)
  made = random_recording(edit rng)
  limits = tolerance(max_events: rng.between(1, 20))
  found = profile_of(made.samples_file, made.trace_file, limits, each(none, some(20)))
  full_text = Report(found, none).text()
  full = full_text.split_text("\n\n").list()
  for top in 1..=7 {
    short_text = Report(found, top).text()
    short = short_text.split_text("\n\n").list()
    expect short[0] == full[0] and short[3..] == full[3..]
    for at in [1, 2] {
      rows = cells_of(short[at])
      expect rows == shortened(cells_of(full[at]), top)
      expect energy_in(rows[1..rows.size - 1]) == found.measured
    }
  }
}
