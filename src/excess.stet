// Finds the energy that a stretch used beyond what the trace's usual currents allow.
import ./clocks { SpanLength, stretch_rounding }
import ./samples { Energy, Instrument }
import ./trace { Ticks }

pub type Percent = Int where 0 <= it <= 1_000_000

// Returns the part of a stretch's energy that's over its allowance. It lasts `ticks` of a span.
pub fn over_allowance(
  energy: Energy,
  usual_ua: Int,
  percent: Percent,
  ticks: Ticks,
  span: SpanLength,
  instrument: Instrument,
) -> Energy {
  require usual_ua >= 0, ticks <= span.ticks
  claim result <= energy
  claim if ticks == 0 { result == 0 }
  claim if ticks > 0 {
    over = energy
      - usual_ua * instrument.supply_mv * 1000 * (100 + percent) * ticks * span.samples
        / (100 * span.ticks * instrument.rate_hz)
    result == if over > 2 { over } else { 0 }
  }

  if ticks == 0 { return 0 }

  // One percent of a microamp at a millivolt is 10 picojoules a second.
  per_second = i128(usual_ua) * (instrument.supply_mv * 10 * (100 + percent))

  // The stretch lasts some whole samples, and `part` of another in units of `span.ticks`.
  scaled = i128(ticks) * span.samples
  whole = scaled / span.ticks
  part = scaled - whole * span.ticks
  for_part = per_second.mul_div(part, span.ticks, :floor) else never
  proof rounds_once(per_second, scaled, span.ticks, instrument.rate_hz, whole, for_part)

  // An allowance that's too large to count is more than any energy.
  for_whole = per_second.checked_mul(whole) else return 0
  allowance = (for_whole.checked_add(for_part) else return 0) / instrument.rate_hz
  if energy - allowance > stretch_rounding { Energy(energy - allowance) } else { 0 }
}

// Rounding down the part of a sample, and then the sum, gives what rounding down once would.
proof fn rounds_once(
  per_second: Int,
  scaled: Int,
  ticks: Int,
  rate: Int,
  whole: Int,
  for_part: Int,
) {
  require per_second >= 0, scaled >= 0, ticks > 0, rate > 0, whole >= 0, for_part >= 0
  require for_part * ticks <= per_second * (scaled - whole * ticks) < (for_part + 1) * ticks
  claim (per_second * whole + for_part) / rate == 100 * (per_second * scaled) / (100 * ticks * rate)
}
