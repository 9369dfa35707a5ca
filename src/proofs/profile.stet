// What's true of a Pass between its steps.
part of profile

// Whether each of these events has been applied or is waiting its turn, with none after `time`.
spec fn Pass.has_read(self, events: [Event], time: Int) -> Bool {
  @board.events + @waiting == events and @events_read() == events.size and @is_in_order_until(time)
}

spec fn Pass.events_read(self) -> Int { (@anchors.last()?.event_count else 0) + @event_count }

spec fn Pass.is_in_order_until(self, time: Int) -> Bool {
  @board.now <= time
    and (if @span_start is some(start) {
      @is_span_lost
        or @event_count > @clocks.max_events
        or @board.now == start
        or @board.now > start + max(@clocks.max_ticks, 0)
    })
    and (every event in @waiting { @board.now <= event.time <= time })
    and every at in 1..@waiting.size { @waiting[at - 1].time <= @waiting[at].time }
}

// Whether everything up to the last shared marker has been settled, and nothing since.
spec fn Pass.is_settled(self, instrument: Instrument) -> Bool {
  before = @anchors.last()?.readings else []
  @span_start == @anchors.last()?.time
    and @settled_samples == before.size
    and @settled_energy == instrument.energy_of(before.sum())
    and spans.are_divided(
      spans.aligned(@anchors, @clocks),
      @board.stretches,
      instrument,
      @max_excess,
    )
}

// Whether the window began at the last shared marker, with room for any span that can be aligned.
spec fn Pass.is_ready_for(self, readings: Samples) -> Bool {
  last = @anchors.last() else return true
  last.readings.is_prefix_of(readings.readings)
    and readings.window_start == last.readings.size
    and readings.window_limit() == @clocks.max_samples + 1
}

// The span from the last shared marker to one that has just been read.
spec fn Pass.open_span(self, readings: Samples, end: Int) -> Span {
  anchor = Anchor { time: end, readings: readings.readings, event_count: @events_read() }
  Span { start: @anchors.last() else anchor, end: anchor }
}

// Whether the span has been charged up to the board's time.
spec fn Pass.is_inside(self, aligned: AlignedSpan) -> Bool {
  readings = aligned.readings
  (start, end) = (aligned.start, aligned.end)
  span = @open_span(readings, end)
  span.start.time == start <= @board.now <= end
    and span.end.time == end
    and span.sample_count() == readings.window.size - 1
    and span.sums() == readings.window
    and readings.window.last() == readings.sum
    and @settled_energy
      == clocks.rounded_until(readings.instrument, readings.window, @board.now - start, end - start)
}

// Whether all that has been charged since `earlier` was measured in this span.
spec fn Pass.adds_stretches(self, earlier: Pass, aligned: AlignedSpan) -> Bool {
  span = earlier.open_span(aligned.readings, aligned.end)
  instrument = aligned.readings.instrument
  every stretch in @board.stretches {
    earlier.board.stretches.has(stretch) or span.accounts_for(stretch, instrument, @max_excess)
  }
}

proof fn window_is_whole(pass: Pass, readings: Samples, end: Int) {
  require pass.is_ready_for(readings), not pass.anchors.is_empty()

  spec span = pass.open_span(readings, end)
  claim if span.sample_count() <= pass.clocks.max_samples {
    span.sums() == readings.window
      and readings.window.first() == span.start.readings.sum()
      and readings.window.last() == readings.sum
      and readings.window.size == span.sample_count() + 1
  }
}

proof fn difference_is_measured(span: Span, readings: Samples, stretch: Stretch) {
  spec instrument = readings.instrument
  spec from = stretch.from - span.start.time
  spec to = stretch.to - span.start.time

  require 0 <= from <= to <= span.ticks(),
    span.sums() == readings.window,
    not readings.window.is_empty()
  require stretch.energy
    == clocks.rounded_until(instrument, readings.window, to, span.ticks())
      - clocks.rounded_until(instrument, readings.window, from, span.ticks())

  claim span.measures(stretch, instrument)

  clocks.rounding_is_close(instrument, readings.window, from, span.ticks())
  clocks.rounding_is_close(instrument, readings.window, to, span.ticks())
}

// Once the excess is gone, the processor's share of what's left is within its own allowance.
proof fn code_is_spared(
  span: Span,
  stretch: Stretch,
  instrument: Instrument,
  max_excess: Percent?,
) {
  spec load = stretch.load

  require span.finds_excess(stretch, instrument, max_excess)
  require stretch.from <= stretch.to,
    span.sample_count() >= 0,
    0 < load.processor_ua <= load.usual_ua()
  require (load.rest(stretch.charged()) - load.draws.size) * load.usual_ua()
    <= stretch.charged() * load.processor_ua

  claim span.spares_code(stretch, instrument, max_excess)

  if max_excess is some(percent) {
    (amount, divisor) = if span.ticks() > 0 {
      (
        instrument.supply_mv * 1000 * (100 + percent) * (stretch.to - stretch.from)
          * span.sample_count(),
        100 * span.ticks() * instrument.rate_hz,
      )
    } else {
      (0, 1)
    }

    share_is_allowed(
      load.rest(stretch.charged()) - load.draws.size,
      stretch.charged(),
      load.processor_ua,
      load.usual_ua(),
      amount,
      divisor,
    )
  }
}

proof fn share_is_allowed(
  share: Int,
  energy: Int,
  part: Int,
  whole: Int,
  amount: Int,
  divisor: Int,
) {
  require 0 < part <= whole, amount >= 0, divisor > 0
  require share * whole <= energy * part, energy <= whole * amount / divisor + 2
  claim share <= part * amount / divisor + 2

  prove (share - 2) * whole <= (energy - 2) * part
  prove (energy - 2) * divisor <= whole * amount
}

proof fn next_span_is_divided(pass: Pass, readings: Samples, end: Int, stretches: [Stretch]) {
  spec span = pass.open_span(readings, end)
  spec instrument = readings.instrument
  spec is_aligned = not pass.anchors.is_empty()
    and pass.clocks.trusts(span.sample_count(), span.ticks(), span.event_count())

  require pass.is_settled(instrument)
  require if is_aligned {
    stretches.sum(stretch => stretch.energy)
        == pass.board.charged() + pass.unexplained.energy + span.energy(instrument)
      and every stretch in stretches {
        pass.board.stretches.has(stretch) or span.accounts_for(stretch, instrument, pass.max_excess)
      }
  } else {
    stretches == pass.board.stretches
  }

  claim spans.are_divided(
    spans.aligned(pass.anchors + [span.end], pass.clocks),
    stretches,
    instrument,
    pass.max_excess,
  )

  earlier = spans.aligned(pass.anchors, pass.clocks)
  prove (pass.anchors + [span.end])[..pass.anchors.size] == pass.anchors
  if is_aligned {
    prove spans.aligned(pass.anchors + [span.end], pass.clocks) == earlier + [span]
    prove (earlier + [span])[earlier.size] == span
  } else {
    prove spans.aligned(pass.anchors + [span.end], pass.clocks) == earlier
  }
}

// Whether `shared` has all that the two files share before `pulse` and `mark`, which were read
// last.
spec fn are_paired(
  shared: [Anchor],
  pulses: [Pulse],
  pulse: Int?,
  markers: [Mark],
  mark: Marker?,
) -> Bool {
  past_pulses = if pulse is none { pulses } else { pulses[..max(pulses.size - 1, 0)] }
  past_markers = if mark is none { markers } else { markers[..max(markers.size - 1, 0)] }
  shared == spans.anchors(pulses, past_markers)
    and (if pulse is some(number) {
      pulses.last()?.number == number
        and (every each in past_pulses { each.number < number })
        and every each in past_markers { each.number < number }
    })
    and (if mark is some(marker) {
      markers.last()?.number == marker.number
        and (every each in past_pulses { each.number < marker.number })
        and every each in past_markers { each.number < marker.number }
    })
}
