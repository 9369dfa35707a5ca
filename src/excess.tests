// With these, a current of 1 is 1 pJ in a sample.
const unit = Instrument { rate_hz: 1000, supply_mv: 1 }
const one_sample = Length { ticks: 10, span_ticks: 30, span_samples: 3 }

test "an excess of 2 pJ is rounding, and a greater one counts in full" {
  expect [0, 120, 122, 123, 500].map(energy => over_allowance(energy, 100, 20, one_sample, unit))
    == [0, 0, 0, 3, 380]
}

test "an allowance counts parts of samples, and is rounded down once" {
  // 7 for two thirds of a sample is 4.67, and half as much again is 7.
  length = Length { ticks: 1, span_ticks: 3, span_samples: 2 }
  expect over_allowance(100, 7, 50, length, unit) == 93
  expect over_allowance(100, 7, 49, length, unit) == 94
}

test "the largest numbers don't overflow" {
  (most, setting) = (Int.max_value(), 4_294_967_295)
  longest = Length { ticks: most, span_ticks: most, span_samples: 1 << 56 }
  strongest = Instrument { rate_hz: each(1, setting), supply_mv: setting }
  expect over_allowance(most, each(1, most), 1_000_000, longest, strongest) == 0

  // The product has 189 bits, but the allowance is small.
  fastest = Instrument { rate_hz: setting, supply_mv: setting }
  expect over_allowance(most, setting, 0, Length { ..longest, span_samples: 1 << 20 }, fastest)
    == most - setting * 1000 * (1 << 20)
}
