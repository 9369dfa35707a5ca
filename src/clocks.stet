// Maps the board's time onto the instrument's samples, within a span between two markers.
//
// Both clocks are taken to run steadily within a span. Each span is fitted by itself, so an offset
// or a drift that changes with the temperature never builds up.
part proofs/clocks

import ./lines { Positive }
import ./samples { Energy, Instrument, Sum }
import ./trace { Ticks }

pub type Ppm = Int where 0 <= it <= 1_000_000

pub data Tolerance { max_span: Duration, max_drift: Ppm, max_events: Positive } where max_span >= 0s

// A span's length on each clock. A part of the span is given in ticks, and lasts for that share of
// the samples.
pub data SpanLength { ticks: Ticks, samples: Size }

// Why some samples can't be aligned.
pub table Reason      | description: Str {
  no_shared_marker    | "the files share no marker"
  before_first_marker | "before the first shared marker"
  after_last_marker   | "after the last shared marker"
  markers_too_far     | "markers too far apart (see --max-span)"
  clocks_disagree     | "the clocks disagree (see --max-drift)"
  too_many_events     | "too many events (see --max-events)"
}

pub data Clocks {
  rate_hz: Positive,
  clock_hz: Positive,
  max_drift: Ppm,
  max_samples: Int,  // the longest span that's trusted, by each clock
  max_ticks: Int,
  max_events: Positive,
}

pub fn Clocks.new(rate_hz: Positive, clock_hz: Positive, tolerance: Tolerance) -> Clocks {
  claim result.rate_hz == rate_hz and result.clock_hz == clock_hz
  claim result.max_drift == tolerance.max_drift and result.max_events == tolerance.max_events
  claim every count: Ticks {
    (count <= result.max_samples) == lasts_at_most(count, rate_hz, tolerance.max_span)
      and (count <= result.max_ticks) == lasts_at_most(count, clock_hz, tolerance.max_span)
  }

  Clocks {
    rate_hz,
    clock_hz,
    max_drift: tolerance.max_drift,
    max_samples: periods_in(tolerance.max_span, rate_hz),
    max_ticks: periods_in(tolerance.max_span, clock_hz),
    max_events: tolerance.max_events,
  }
}

spec fn lasts_at_most(periods: Int, hz: Int, limit: Duration) -> Bool {
  periods * 1_000_000 <= limit.micros() * hz
}

// No file can hold more periods than the largest Int, so that stands for any greater number.
fn periods_in(duration: Duration, hz: Positive) -> Int {
  duration.micros().mul_div(hz, 1_000_000, :floor) else Int.max_value()
}

// Whether a span's two lengths differ by no more than the drift, one sample and one tick. Each side
// is a time in microseconds, multiplied by both rates.
spec fn Clocks.agree(self, sample_count: Int, ticks: Int) -> Bool {
  board_time = ticks * @rate_hz
  rounding = (@clock_hz + @rate_hz) * 1_000_000
  board_time * (1_000_000 - @max_drift) - rounding
    <= sample_count * @clock_hz * 1_000_000
    <= board_time * (1_000_000 + @max_drift) + rounding
}

spec fn Clocks.trusts_lengths(self, sample_count: Int, ticks: Int) -> Bool {
  sample_count <= @max_samples
    and ticks <= @max_ticks
    and @agree(sample_count, ticks)
    and (ticks > 0 or sample_count == 0)
}

// Whether the samples of a span with these lengths, and this many events, can be aligned.
pub spec fn Clocks.trusts(self, sample_count: Int, ticks: Int, event_count: Int) -> Bool {
  @trusts_lengths(sample_count, ticks) and event_count <= @max_events
}

// Says why a span can't be trusted, given its length on each clock and its number of events.
pub fn Clocks.refusal(self, sample_count: Int, ticks: Ticks, event_count: Int) -> Reason? {
  require sample_count >= 0
  claim (result is none) == @trusts(sample_count, ticks, event_count)
  claim result is none
    or result
      == if sample_count > @max_samples or ticks > @max_ticks {
        :markers_too_far
      } else if not @trusts_lengths(sample_count, ticks) {
        :clocks_disagree
      } else {
        :too_many_events
      }

  // An instrument that lost a second's samples is never trusted, at the usual drift and span.
  claim if @max_drift <= 1000 and @rate_hz >= 10 and @clock_hz >= 10 and ticks <= 60 * @clock_hz {
    if (sample_count + @rate_hz) * @clock_hz <= ticks * @rate_hz { result is not none }
  }

  // Clocks that agree are never said to disagree.
  claim if sample_count * @clock_hz == ticks * @rate_hz { result != :clocks_disagree }

  if sample_count > @max_samples or ticks > @max_ticks { return :markers_too_far }
  if ticks == 0 and sample_count > 0 { return :clocks_disagree }

  // These are in seconds, times both rates. Each side only knows a marker to its nearest period, so
  // the lengths may differ by one sample and one tick even if the clocks are perfect.
  by_instrument = i128(sample_count) * @clock_hz
  by_board = i128(ticks) * @rate_hz
  difference = (by_instrument - by_board).abs() - @clock_hz - @rate_hz
  if difference * 1_000_000 > by_board * @max_drift { return :clocks_disagree }
  if event_count > @max_events { :too_many_events } else { none }
}

// The sum of the readings until `elapsed` ticks into a span, times `ticks`. Each reading counts for
// as much of its sample as has passed. In these units a sample is `ticks` long, and a tick is as
// long as there are samples.
pub spec fn sum_until(sums: [Int], elapsed: Int, ticks: Int) -> Int {
  now = elapsed * (sums.size - 1)
  (sums.first() else 0) * ticks
    + range_list(0, sums.size - 1).sum(at => passed_part(sums, at, now, ticks))
}

spec fn passed_part(sums: [Int], at: Int, now: Int, ticks: Int) -> Int {
  if not 0 <= at < sums.size - 1 { return 0 }
  (sums[at + 1] - sums[at]) * min(max(now - at * ticks, 0), ticks)
}

// Whether an energy is what was measured until that moment, less under 2 pJ of rounding.
pub spec fn is_energy_until(
  energy: Int,
  instrument: Instrument,
  sums: [Int],
  elapsed: Int,
  ticks: Int,
) -> Bool {
  exact = sum_until(sums, elapsed, ticks) * instrument.supply_mv * 1000
  energy * ticks * instrument.rate_hz <= exact < (energy + 2) * ticks * instrument.rate_hz
}

// A stretch's energy is the difference of two answers of `energy_until`, so it's only known to
// within this many picojoules.
pub const stretch_rounding = 2

// Returns the energy measured from the start of the recording until `elapsed` ticks into a span
// that lasts `ticks`. `sums` has the running sum at each boundary of the span's samples. A sample
// that the moment falls inside is divided by time, so code that's shorter than one still pays.
pub fn energy_until(instrument: Instrument, sums: [Sum], elapsed: Ticks, ticks: Ticks) -> Energy {
  require not sums.is_empty(), elapsed <= ticks
  proved require sums.is_sorted()
  claim if elapsed == ticks { result == instrument.energy(sums[sums.size - 1]) }
  claim if elapsed == 0 and ticks > 0 { result == instrument.energy(sums[0]) }
  claim result == rounded_until(instrument, sums, elapsed, ticks)
  claim if ticks > 0 { is_energy_until(result, instrument, sums, elapsed, ticks) }

  proof rounding_is_close(instrument, sums, elapsed, ticks)
  if elapsed == ticks { return instrument.energy(sums[sums.size - 1]) }

  position = i128(elapsed) * (sums.size - 1)
  index = Int(position / ticks)
  into_sample = position - i128(index) * ticks
  before = instrument.energy(sums[index])
  if into_sample == 0 { return before }

  in_sample = instrument.energy(sums[index + 1]) - before
  before + Int(in_sample * into_sample / ticks)
}
