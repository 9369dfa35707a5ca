// Finds the energy that a stretch used beyond what the trace's usual currents allow.
import ./samples { Energy, Instrument }
import ./trace { Ticks }

pub type Percent = Int where 0 <= it <= 1_000_000

// A stretch's length by the instrument's clock. It has its ticks' share of its span's samples.
pub data Length { ticks: Ticks, span_ticks: Ticks, span_samples: Size }

// A stretch's energy is only known to within this many picojoules.
const rounding = 2

// Returns the part of a stretch's energy that's over its allowance.
pub fn over_allowance(
  energy: Energy,
  usual_ua: Int,
  percent: Percent,
  length: Length,
  instrument: Instrument,
) -> Energy {
  require usual_ua >= 0, length.ticks <= length.span_ticks
  claim result <= energy
  claim if length.ticks == 0 { result == 0 }
  claim if length.ticks > 0 {
    over = energy
      - usual_ua * instrument.supply_mv * 1000 * (100 + percent) * length.ticks
        * length.span_samples / (100 * length.span_ticks * instrument.rate_hz)
    result == if over > 2 { over } else { 0 }
  }

  if length.ticks == 0 { return 0 }

  // One percent of a microamp at a millivolt is 10 picojoules a second.
  per_second = i128(usual_ua) * (instrument.supply_mv * 10 * (100 + percent))

  // The stretch lasts some whole samples, and `part` of another in units of `span_ticks`.
  scaled = i128(length.ticks) * length.span_samples
  whole = scaled / length.span_ticks
  part = scaled - whole * length.span_ticks
  for_part = per_second.mul_div(part, length.span_ticks, :floor) else never
  proof rounds_once(per_second, scaled, length.span_ticks, instrument.rate_hz, whole, for_part)

  // An allowance that's too large to count is more than any energy.
  for_whole = per_second.checked_mul(whole) else return 0
  allowance = (for_whole.checked_add(for_part) else return 0) / instrument.rate_hz
  if energy - allowance > rounding { Energy(energy - allowance) } else { 0 }
}

// Rounding down the part of a sample, and then the sum, gives what rounding down once would.
proof fn rounds_once(
  per_second: Int,
  scaled: Int,
  ticks: Int,
  rate: Int,
  whole: Int,
  for_part: Int,
) {
  require per_second >= 0, scaled >= 0, ticks > 0, rate > 0, whole >= 0, for_part >= 0
  require for_part * ticks <= per_second * (scaled - whole * ticks) < (for_part + 1) * ticks
  claim (per_second * whole + for_part) / rate == 100 * (per_second * scaled) / (100 * ticks * rate)
}
