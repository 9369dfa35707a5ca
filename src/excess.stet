// Finds the energy that a stretch used beyond what the trace's usual currents allow.
import ./samples { Energy, Instrument }
import ./trace { Ticks }

pub type Percent = Int where 0 <= it <= 1_000_000

// A stretch's length by the instrument's clock. It has its ticks' share of its span's samples.
pub data Length { ticks: Ticks, span_ticks: Ticks, span_samples: Size }

// A stretch's energy is only known to within this many picojoules.
const rounding = 2

// Returns the part of a stretch's energy that's over its allowance.
pub fn over_allowance(
  energy: Energy,
  usual_ua: Int,
  percent: Percent,
  length: Length,
  instrument: Instrument,
) -> Energy {
  require usual_ua >= 0, length.ticks <= length.span_ticks
  claim result <= energy

  if length.ticks == 0 { return 0 }

  // One percent of a microamp at a millivolt is 10 picojoules a second.
  per_second = i128(usual_ua) * (instrument.supply_mv * 10 * (100 + percent))

  // An allowance that's too large to count is more than any energy.
  allowance = per_second.mul_div(
    i128(length.ticks) * length.span_samples,
    i128(length.span_ticks) * instrument.rate_hz,
    :floor,
  ) else return 0

  if energy - allowance > rounding { Energy(energy - allowance) } else { 0 }
}
