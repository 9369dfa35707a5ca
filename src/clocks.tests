import ./recordings { tolerance }

// A sample is a millisecond, and a tick is a microsecond.
fn refusal(sample_count: Int, ticks: Ticks) -> Reason? {
  Clocks(1000, 1_000_000, tolerance(1m, max_drift: 1000)).refusal(sample_count, ticks, 0)
}

test "the clocks may differ by the drift, one sample and one tick" {
  expect refusal(each(9989, 10_000, 10_011), 10_000_000) is none
  expect refusal(each(9988, 10_012), 10_000_000) == :clocks_disagree
  expect refusal(0, 1002) is none
  expect refusal(0, 1003) == :clocks_disagree
}

test "a span may be as long as the limit, on either clock" {
  expect refusal(60_000, 60_000_000) is none
  expect refusal(60_001, 60_000_000) == :markers_too_far
  expect refusal(60_000, 60_000_001) == :markers_too_far
}

test "samples in a span of no ticks belong to nobody" {
  expect refusal(0, 0) is none
  expect refusal(1, 0) == :clocks_disagree
}

test "the largest numbers don't overflow" {
  fastest = Clocks(0xffff_ffff, 0xffff_ffff, tolerance(1_000_000h, max_drift: 1_000_000))

  expect fastest.refusal(Int.max_value(), Int.max_value(), 0) is none
  expect fastest.refusal(Int.max_value(), 1, 0) == :clocks_disagree
}

// With these, a reading of 1 is 1 pJ.
const unit = Instrument { rate_hz: 1000, supply_mv: 1 }

test "a moment inside a sample divides it" {
  // The samples are 100, 0 and 400, after 7 from before the span.
  sums: List<Sum> = [7, 107, 107, 507]
  expect [0, 1, 4, 6, 8, 11, 12].map(elapsed => energy_until(unit, sums, elapsed, 12))
    == [7, 32, 107, 107, 107, 407, 507]
}

test "a span may have no samples" { expect energy_until(unit, [7], each(0..=3), 3) == 7 }

test "energy never goes back" (readings: List<u32>, rate_hz: Positive, millivolts: u8, ticks: u8) {
  instrument = Instrument { rate_hz, supply_mv: Int(millivolts) + 1 }
  var sums: List<Sum> = [0]
  for reading in readings { sums.push(sums[sums.size - 1] + reading) }
  for elapsed in 0..Int(ticks) {
    expect energy_until(instrument, sums, elapsed, ticks)
      <= energy_until(instrument, sums, elapsed + 1, ticks)
  }
}
