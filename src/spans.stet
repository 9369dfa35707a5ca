// Which samples belong to which of the board's ticks, as the claims use it. None of this is ever
// run.
import ./clocks { Clocks, sum_until }
import ./excess { Percent }
import ./history { Stretch }
import ./samples { Instrument, Pulse }
import ./trace { Mark }

// A marker that both files have: its time on the board, and what came before it in each file.
pub spec data Anchor { time: Int, readings: List<Int>, event_count: Int }

pub spec fn anchors(pulses: [Pulse], markers: [Mark]) -> [Anchor] {
  last = markers.last() else return []
  earlier = anchors(pulses, markers[..markers.size - 1])
  pulse = pulses.first_where(each => each.number == last.number) else return earlier
  earlier + [Anchor { time: last.time, readings: pulse.readings, event_count: last.event_count }]
}

proof fn later_pulse_is_no_anchor(pulses: [Pulse], later: Pulse, markers: [Mark]) {
  about anchors(pulses + [later], markers)

  decreases markers.size

  claim if every marker in markers { marker.number < later.number } {
    anchors(pulses + [later], markers) == anchors(pulses, markers)
  }

  if not markers.is_empty() {
    later_pulse_is_no_anchor(pulses, later, markers[..markers.size - 1])
  }
}

pub spec data Span { start: Anchor, end: Anchor }

pub spec fn Span.ticks(self) -> Int { @end.time - @start.time }
pub spec fn Span.sample_count(self) -> Int { @end.readings.size - @start.readings.size }
pub spec fn Span.event_count(self) -> Int { @end.event_count - @start.event_count }

pub spec fn Span.energy(self, instrument: Instrument) -> Int {
  instrument.energy_of(@end.readings.sum()) - instrument.energy_of(@start.readings.sum())
}

// The running sum of the readings at each boundary of the span's samples.
pub spec fn Span.sums(self) -> [Int] {
  range_list(@start.readings.size, @end.readings.size + 1)
    .map(count => @end.readings.first_items(count).sum())
}

// The spans from one anchor to the next that can be aligned.
pub spec fn aligned(shared: [Anchor], timing: Clocks) -> [Span] {
  if shared.size < 2 { return [] }
  last = Span { start: shared[shared.size - 2], end: shared[shared.size - 1] }
  aligned(shared[..shared.size - 1], timing)
    + if timing.trusts(last.sample_count(), last.ticks(), last.event_count()) { [last] } else { [] }
}

// Whether a stretch is inside the span, and has the energy of its ticks to within 2 pJ.
pub spec fn Span.measures(self, stretch: Stretch, instrument: Instrument) -> Bool {
  opaque

  if not @start.time <= stretch.from <= stretch.to <= @end.time { return false }
  if stretch.from == stretch.to { return stretch.energy == 0 }

  sum = sum_until(@sums(), stretch.to - @start.time, @ticks())
    - sum_until(@sums(), stretch.from - @start.time, @ticks())
  scale = @ticks() * instrument.rate_hz
  (stretch.energy - 2) * scale < sum * instrument.supply_mv * 1000 < (stretch.energy + 2) * scale
}

// The energy of a current, plus a percentage, for as long as the stretch lasts by the instrument.
pub spec fn Span.allowance(
  self,
  stretch: Stretch,
  usual_ua: Int,
  percent: Int,
  instrument: Instrument,
) -> Int {
  if @ticks() <= 0 { return 0 }
  usual_ua * instrument.supply_mv * 1000 * (100 + percent) * (stretch.to - stretch.from)
    * @sample_count() / (100 * @ticks() * instrument.rate_hz)
}

// Whether just what's over the stretch's allowance is unexplained, if that's more than 2 pJ.
pub spec fn Span.finds_excess(
  self,
  stretch: Stretch,
  instrument: Instrument,
  max_excess: Percent?,
) -> Bool {
  opaque

  percent = max_excess else return stretch.excess == 0
  over = stretch.energy - @allowance(stretch, stretch.load.usual_ua(), percent, instrument)
  stretch.excess == if over > 2 { over } else { 0 }
}

// Whether the running code pays no more than the processor alone is allowed, whatever was measured.
// Rounding may add 2 pJ, and one for each device.
pub spec fn Span.spares_code(
  self,
  stretch: Stretch,
  instrument: Instrument,
  max_excess: Percent?,
) -> Bool {
  opaque

  percent = max_excess else return true
  stretch.load.rest(stretch.charged())
    <= @allowance(stretch, stretch.load.processor_ua, percent, instrument)
      + 2
      + stretch.load.draws.size
}

pub spec fn Span.accounts_for(
  self,
  stretch: Stretch,
  instrument: Instrument,
  max_excess: Percent?,
) -> Bool {
  @measures(stretch, instrument)
    and @finds_excess(stretch, instrument, max_excess)
    and @spares_code(stretch, instrument, max_excess)
}

// Whether the stretches have all the energy of these spans and no more, each at its own time.
pub spec fn are_divided(
  spans: [Span],
  stretches: [Stretch],
  instrument: Instrument,
  max_excess: Percent?,
) -> Bool {
  stretches.sum(stretch => stretch.energy) == spans.sum(span => span.energy(instrument))
    and every stretch in stretches {
      any span in spans { span.accounts_for(stretch, instrument, max_excess) }
    }
}
