// With these, a current of 1 is 1 pJ in a sample.
const unit = Instrument { rate_hz: 1000, supply_mv: 1 }

test "an excess of 2 pJ is rounding, and a greater one counts in full" {
  span = SpanLength { ticks: 30, samples: 3 }  // So 10 ticks are one sample.
  expect [0, 120, 122, 123, 500].map(energy => over_allowance(energy, 100, 20, 10, span, unit))
    == [0, 0, 0, 3, 380]
}

test "an allowance counts parts of samples, and is rounded down once" {
  // 7 for two thirds of a sample is 4.67, and half as much again is 7.
  span = SpanLength { ticks: 3, samples: 2 }
  expect over_allowance(100, 7, 50, 1, span, unit) == 93
  expect over_allowance(100, 7, 49, 1, span, unit) == 94
}

test "the largest numbers don't overflow" {
  (most, setting) = (Int.max_value(), 4_294_967_295)
  longest = SpanLength { ticks: most, samples: 1 << 56 }
  strongest = Instrument { rate_hz: each(1, setting), supply_mv: setting }
  expect over_allowance(most, each(1, most), 1_000_000, most, longest, strongest) == 0

  // The product has 189 bits, but the allowance is small.
  fastest = Instrument { rate_hz: setting, supply_mv: setting }
  expect over_allowance(most, setting, 0, most, SpanLength { ..longest, samples: 1 << 20 }, fastest)
    == most - setting * 1000 * (1 << 20)
}
