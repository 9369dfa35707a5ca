// A simulated board on a test bench, wired to a simulated instrument. It has the faults that a real
// bench has: a drifting clock, noise, and currents that differ from the ones in the data sheets.
import random { Rng }
import ./lines { Positive }

// Each current is given as the trace declares it, and as the part really draws it.
pub table Part | on_ua: Int | real_on_ua: Int | tail_ua: Int | real_tail_ua: Int | tail_ms: Int {
  modem        | 145_000    | 152_000         | 34_000       | 31_000            | 8000
  gps          | 25_000     | 26_500          | 6000         | 5800              | 500
  flash        | 12_000     | 11_000          | 900          | 950               | 50
}

const awake_ua = 4000
const real_awake_ua = 4200
const asleep_ua = 10
const real_asleep_ua = 12

pub const second = 1_000_000  // The bench's own time is in microseconds.

pub type Bench {
  rate_hz: Positive,
  noise: Rng,
  pub readonly now: Int = 0,
  is_asleep: Bool = false,
  is_on: [Bool; 3] = [false; 3],
  tail_ends: [Int; 3] = [0; 3],

  // How much of the current sample has passed, in millionths, and its current times that.
  sample_part: Int = 0,
  sample_charge: Int = 0,
  samples_to_drop: Int = 0,

  // What has been added to each file since `drain_output`.
  samples: List<u8> = [],
  trace: List<u8> = [],
}

pub fn Bench.new(rate_hz: Positive, take noise: Rng) -> Bench {
  var bench = Bench { rate_hz, noise }
  bench.samples.extend("samples rate_hz={rate_hz} supply_mv=3300\n")
  bench.trace.extend("trace clock_hz=1000000 awake_ua={awake_ua} asleep_ua={asleep_ua}\n")
  for part in Part.all {
    bench.trace.extend("device {part.name} on_ua={part.on_ua} tail_ua={part.tail_ua} ")
    bench.trace.extend("tail_ms={part.tail_ms}\n")
  }

  bench
}

// Returns what has been added to the samples and to the trace since the last call.
pub fn Bench.drain_output(edit self) -> (List<u8>, List<u8>) {
  (replace(edit @samples, []), replace(edit @trace, []))
}

// The board booted long before the recording. Its clock is 150 parts per million fast, and that
// swings by 50 more with the temperature.
fn Bench.board_ticks(self) -> Int {
  swing = (5000.0 * (F64(@now) / 1e8).sin()).to_int() else panic("a sine is finite")
  86_400 * second + @now + @now * 150 / 1_000_000 + swing
}

fn Bench.log(edit self, event: Str) { @trace.extend("{@board_ticks()} {event}\n") }

pub fn Bench.mark(edit self, number: Int, is_seen: Bool) {
  @log("mark {number}")
  if is_seen { @samples.extend("mark {number}\n") }
}

pub fn Bench.drop_samples(edit self, microseconds: Int) {
  @samples_to_drop += (microseconds * @rate_hz).ceil_div(second)
}

// Wakes the board, runs `work`, and goes back to sleep.
pub fn Bench.wake(edit self, cause: Str, work: fn(edit Bench)) {
  @log("wake {cause}")
  @is_asleep = false
  work(edit self)
  @log("sleep")
  @is_asleep = true
}

// Calls a routine that computes for a while, and then does `work`.
pub fn Bench.call_with(edit self, routine: Str, microseconds: Int, work: fn(edit Bench)) {
  @log("enter {routine}")
  @run_until(@now + microseconds)
  work(edit self)
  @log("exit {routine}")
}

pub fn Bench.call(edit self, routine: Str, microseconds: Int) {
  @call_with(routine, microseconds, _ => {})
}

pub fn Bench.switch_on(edit self, part: Part) {
  @log("on {part.name}")
  @is_on[Int(part)] = true
}

pub fn Bench.switch_off(edit self, part: Part) {
  @log("off {part.name}")
  if @is_on[Int(part)] { @tail_ends[Int(part)] = @now + part.tail_ms * 1000 }
  @is_on[Int(part)] = false
}

pub fn Bench.run_until(edit self, time: Int) {
  while @now < time {
    var stop = time, microamps = if @is_asleep { real_asleep_ua } else { real_awake_ua }
    for at, part in Part.all {
      if @is_on[at] {
        microamps += part.real_on_ua
      } else if @now < @tail_ends[at] {
        microamps += part.real_tail_ua
        stop = min(stop, @tail_ends[at])
      }
    }

    @measure(microamps, stop - @now)
    @now = stop
  }
}

// The instrument averages the current over each sample, and is off by up to 1%.
fn Bench.measure(edit self, microamps: Int, microseconds: Int) {
  var left = microseconds * @rate_hz
  while left > 0 {
    part = min(left, second - @sample_part)
    left -= part
    @sample_part += part
    @sample_charge += microamps * part
    if @sample_part < second { return }

    if @samples_to_drop > 0 {
      @samples_to_drop -= 1
    } else {
      error = @sample_charge * @noise.between(-100, 100) / 10_000
      @samples.extend_number((@sample_charge + error + second / 2) / second, 10)
      @samples.push('\n')
    }

    @sample_part = 0
    @sample_charge = 0
  }
}
