// Why dividing one sample by time gives what has passed of all of them.
part of clocks

// Just how `energy_until` rounds, so that proofs can name its answer where it isn't called.
pub spec fn rounded_until(instrument: Instrument, sums: [Int], elapsed: Int, ticks: Int) -> Int {
  if not 0 <= elapsed < ticks { return instrument.energy_of(sums.last() else 0) }

  position = elapsed * (sums.size - 1)
  before = instrument.energy_of(sums.get(position / ticks) else 0)
  after = instrument.energy_of(sums.get(position / ticks + 1) else 0)
  if position % ticks == 0 {
    before
  } else {
    before + (after - before) * (position % ticks) / ticks
  }
}

pub proof fn rounding_is_close(instrument: Instrument, sums: [Sum], elapsed: Int, ticks: Int) {
  require not sums.is_empty(), sums.is_sorted(), 0 <= elapsed <= ticks
  claim if ticks > 0 {
    is_energy_until(
      rounded_until(instrument, sums, elapsed, ticks),
      instrument,
      sums,
      elapsed,
      ticks,
    )
  }

  position = elapsed * (sums.size - 1)
  if elapsed < ticks {
    is_interpolated(instrument, sums, elapsed, ticks, position / ticks, position % ticks)
  } else if ticks > 0 {
    all_has_passed(instrument, sums, ticks)
  }
}

// The samples before `index` have passed in full, and those after it haven't begun.
proof fn passed_parts(sums: [Sum], ticks: Int, index: Int, into: Int, count: Int) {
  require 0 <= index < sums.size - 1, 0 <= into <= ticks, 0 <= count < sums.size
  decreases count
  claim range_list(0, count).sum(at => passed_part(sums, at, index * ticks + into, ticks))
    == if count <= index {
      (sums[count] - sums[0]) * ticks
    } else {
      (sums[index] - sums[0]) * ticks + (sums[index + 1] - sums[index]) * into
    }

  if count > 0 { passed_parts(sums, ticks, index, into, count - 1) }
}

// Rounding the two ends down loses under 1, and so does rounding what's between them.
proof fn rounding_is_small(low: Int, high: Int, divisor: Int, into: Int, ticks: Int) {
  require 0 <= low <= high, divisor > 0, 0 <= into < ticks

  spec rounded = low / divisor + (high / divisor - low / divisor) * into / ticks
  claim rounded * ticks * divisor <= low * ticks + (high - low) * into
  claim low * ticks + (high - low) * into < (rounded + 2) * ticks * divisor

  (before, after) = (low / divisor, high / divisor)
  between = before * (ticks - into) + after * into
  prove rounded * ticks <= between < rounded * ticks + ticks
  prove before * divisor * (ticks - into) <= low * (ticks - into)
  prove after * divisor * into <= high * into <= (after + 1) * divisor * into
}

proof fn is_interpolated(
  instrument: Instrument,
  sums: [Sum],
  elapsed: Int,
  ticks: Int,
  index: Int,
  into: Int,
) {
  require 0 <= into < ticks, 0 <= index < sums.size, sums.is_sorted()
  require elapsed * (sums.size - 1) == index * ticks + into, elapsed < ticks

  spec before = instrument.energy_of(sums[index])
  claim if into == 0 { is_energy_until(before, instrument, sums, elapsed, ticks) }
  claim if into > 0 {
    index + 1 < sums.size
      and is_energy_until(
        before + (instrument.energy_of(sums[index + 1]) - before) * into / ticks,
        instrument,
        sums,
        elapsed,
        ticks,
      )
  }

  scale = instrument.supply_mv * 1000
  if sums.size > 1 {
    passed_parts(sums, ticks, index, into, sums.size - 1)

    // The samples before `index` count in full, and that one for as much of it as has passed.
    prove sum_until(sums, elapsed, ticks)
      == sums[index] * ticks + (sums[index + 1] - sums[index]) * into
    rounding_is_small(sums[index] * scale, sums[index + 1] * scale, instrument.rate_hz, into, ticks)
  }
}

proof fn all_has_passed(instrument: Instrument, sums: [Sum], ticks: Int) {
  require not sums.is_empty(), ticks > 0
  claim is_energy_until(instrument.energy_of(sums[sums.size - 1]), instrument, sums, ticks, ticks)

  if sums.size > 1 {
    passed_parts(sums, ticks, sums.size - 2, ticks, sums.size - 1)
  }
}
