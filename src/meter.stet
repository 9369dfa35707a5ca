// Compares what a device's users are charged with what one of its usual currents would use. If it's
// far less, then the readings contradict the trace.
import ./clocks { SpanLength, stretch_rounding }
import ./samples { Energy, Instrument }
import ./trace { Ticks }

// A device's part of a stretch's energy is rounded down, which may take one more picojoule.
const rounding = stretch_rounding + 1

pub type Meter {
  pub readonly charged: Energy = 0,
  stretch_count: Size = 0,
  usual: i128 = 0,        // in picojoules, for the spans that have ended
  open_ticks: Ticks = 0,  // how long the current has been drawn since then
}

// One for each of a device's two currents.
pub data Meters { on: Meter = Meter {}, tail: Meter = Meter {} }

// Adds a stretch in which the current was drawn, and the device's part of its energy.
pub fn Meter.add(edit self, energy: Energy, ticks: Ticks) {
  @charged += energy
  @open_ticks += ticks
  if ticks > 0 { @stretch_count += 1 }
}

// Adds what the usual current would have used in a span that has ended. Only a whole span shows how
// long its ticks are by the instrument's clock.
pub fn Meter.add_usual(edit self, usual_ua: u32, span: SpanLength, instrument: Instrument) {
  if @open_ticks == 0 { return }

  per_second = i128(usual_ua) * (instrument.supply_mv * 1000)
  @usual += per_second.mul_div(
    i128(@open_ticks) * span.samples,
    i128(span.ticks) * instrument.rate_hz,
    :floor,
  ) else panic("a span's samples fit in memory")
  @open_ticks = 0
}

// Returns the percentage of the usual energy that was charged, if that's under half by more than
// rounding can explain.
pub fn Meter.shortfall(self) -> Int? {
  claim if 2 * (@charged + 3 * @stretch_count) < @usual { result is not none }
  claim if result is some(percent) {
    0 <= percent < 50 and percent * @usual <= 100 * @charged < (percent + 1) * @usual
  }

  if 2 * (i128(@charged) + rounding * @stretch_count) >= @usual { return none }
  Int(100 * i128(@charged) / @usual)
}
