// The single pass over both files. It reads each up to the next marker that they share, and then
// settles the span that ends there. So only one span is ever in memory.
part proofs/profile

import io
import ./board { Board }
import ./clocks { Clocks, Reason, SpanLength, Tolerance }
import ./episodes { Episode, Episodes }
import ./excess { Percent, over_allowance }
import ./history { Stretch }
import ./ledger { Account, Ledger }
import ./lines { Positive, numbers_in }
import ./meter { Meters }
import ./processor { Processor }
import ./samples { Energy, Instrument, Pulse, Samples }
import ./spans { Anchor, Span }
import ./trace { Event, Mark, Marker, Ticks, Trace }

// All the samples that couldn't be aligned for one reason. Samples are counted from 0.
pub data Unassigned { reason: Reason, first_sample: Int, sample_count: Int, energy: Energy }

pub spec fn unassigned_sum(unassigned: [Unassigned]) -> Int { unassigned.sum(each => each.energy) }

pub data MarkerCounts { shared: Int = 0, only_in_samples: Int = 0, only_in_trace: Int = 0 }

pub data Profile {
  instrument: Instrument,
  clock_hz: Positive,
  sample_count: Int,
  measured: Energy,
  markers: MarkerCounts,
  processor: Processor,
  accounts: Ledger,
  meters: List<Meters>,  // for each device
  unassigned: List<Unassigned>,
  max_excess: Percent?,
  unexplained: Episodes,
  events: ProofOnly<List<Event>>,
  stretches: ProofOnly<List<Stretch>>,  // all that was charged
}

// Whether every path and every cause has paid what it owes for the stretches.
pub spec fn Profile.is_fair(self) -> Bool {
  every account: Account {
    history.is_fair(@accounts.paid(account), @stretches, account)
      and history.spares_bystander(@accounts.paid(account), @events, account)
  }
}

// Whether the stretches are the spans that can be aligned, each part with the energy that was
// measured at its time and with what the whole trace says the board was doing, under its names.
pub spec fn Profile.is_true_to(self, readings: Samples, events: Trace, timing: Clocks) -> Bool {
  aligned = spans.aligned(spans.anchors(readings.pulses, events.markers), timing)
  events.is_at_end
    and @events == events.events
    and identical(@processor, events.processor())
    and history.follow_trace(@stretches, events.header, @events)
    and spans.are_divided(aligned, @stretches, readings.instrument, @max_excess)
    and @unexplained.energy == @stretches.sum(stretch => stretch.excess)
    and @accounts.total + @unexplained.energy
      == aligned.sum(span => span.energy(readings.instrument))
}

pub fn run(
  edit readings: Samples,
  edit events: Trace,
  tolerance: Tolerance,
  max_excess: Percent?,
) -> Profile {
  proved require readings.pulses.is_empty(), events.events.is_empty(), events.markers.is_empty()
  claim if succeeds {
    result.measured == readings.energy()
      and result.accounts.total + result.unexplained.energy + unassigned_sum(result.unassigned)
        == result.measured
  }

  claim if succeeds {
    result.is_fair()
      and result.is_true_to(
        readings,
        events,
        Clocks(readings.instrument.rate_hz, events.header.clock_hz, tolerance),
      )
  }

  claim if succeeds {
    result.max_excess == max_excess and (max_excess is not none or result.unexplained.energy == 0)
  }

  claim if succeeds { result.instrument == old readings.instrument }
  claim every contents: List<u8> {
    if succeeds
        and io.holds(readings.file_name(), contents)
        and (old readings).is_reading(contents) {
      result.sample_count == numbers_in(contents, 0).size
        and result.measured == result.instrument.energy_of(numbers_in(contents, 0).sum())
    }
  }

  timing = Clocks(readings.instrument.rate_hz, events.header.clock_hz, tolerance)
  var pass = Pass { clocks: timing, max_excess, board: Board(events.header) }
  var markers = MarkerCounts {}
  var pulse = pass.read_to_pulse(edit readings), mark = pass.read_to_marker(edit events)

  // The numbers rise in both files, so the lower of the two can have no partner.
  while pulse is not none or mark is not none {
    invariant pass.is_settled(readings.instrument) and pass.is_ready_for(readings)
    invariant pass.has_read(events.events, events.time())
    invariant if pass.is_span_lost and pulse is not none { pass.has_too_many(readings) }
    invariant if mark is some(marker) { marker.time == events.time() } else { events.is_at_end }
    invariant if mark is some(marker) { events.markers.last() == marker.after(events.events) }
    invariant are_paired(pass.anchors, readings.pulses, pulse, events.markers, mark)
    invariant if pulse is some(number) {
      readings.pulses.last() == Pulse { number, readings: readings.readings }
    }

    invariant readings.instrument == old readings.instrument
    invariant readings.file_name() == (old readings).file_name()
    invariant every contents: List<u8> {
      if io.holds(readings.file_name(), contents) and (old readings).is_reading(contents) {
        readings.is_reading(contents)
          and (pulse is not none or readings.readings == numbers_in(contents, 0))
      }
    }

    if pulse is some(number) and mark is some(marker) and number == marker.number {
      markers.shared += 1
      pass.settle_span(readings, marker.time)
      readings.start_window(timing.max_samples)
      pulse = pass.read_to_pulse(edit readings)
      mark = pass.read_to_marker(edit events)
    } else if is_earlier(pulse, mark?.number) {
      markers.only_in_samples += 1
      pulse = pass.read_to_pulse(edit readings)
    } else {
      markers.only_in_trace += 1
      mark = pass.read_to_marker(edit events)
    }
  }

  pass.leave_unassigned(
    readings,
    if markers.shared == 0 { :no_shared_marker } else { :after_last_marker },
  )
  pass.unexplained.end()
  Profile {
    instrument: readings.instrument,
    clock_hz: timing.clock_hz,
    sample_count: readings.count,
    measured: readings.energy(),
    markers,
    processor: events.processor(),
    accounts: pass.board.finish(),
    meters: pass.board.meters(),
    unassigned: pass.unassigned,
    max_excess,
    unexplained: pass.unexplained,
    events: pass.board.events,
    stretches: pass.board.stretches,
  }
}

// None stands for the end of a file, which comes after every marker.
fn is_earlier(marker: Int?, other: Int?) -> Bool {
  number = marker else return false
  other is none or (other is some(other_number) and number < other_number)
}

type Pass {
  clocks: Clocks,
  max_excess: Percent? = none,
  board: Board,
  unassigned: List<Unassigned> = [],
  unexplained: Episodes = Episodes(),
  span_start: Ticks? = none,   // the time of the last shared marker
  waiting: List<Event> = [],   // the events since then, which can't be placed until the next one
  event_count: Int = 0,        // how many there have been, with those that didn't wait
  is_span_lost: Bool = false,  // whether the samples already show that this span can't be aligned
  settled_samples: Int = 0,    // what has been charged, set apart or left unassigned
  settled_energy: Energy = 0,
  anchors: ProofOnly<List<Anchor>> = proof_only([]),
}
  claim @board.charged() + @unexplained.energy + unassigned_sum(@unassigned) == @settled_energy
  claim @board.charged() + @unexplained.energy == @board.stretches.sum(stretch => stretch.energy)
  claim @unexplained.energy == @board.stretches.sum(stretch => stretch.excess)
  claim @max_excess is not none or @unexplained.energy == 0

  // Whatever either clock does, only so many events are ever kept.
  claim @waiting.size <= min(@event_count, @clocks.max_events)

// Takes the samples up to the next marker and returns its number, or none at the end of the file.
inline fn Pass.read_to_pulse(edit self, edit readings: Samples) -> Int? {
  pulse = readings.next_marker()
  @is_span_lost = pulse is none or @has_too_many(readings)
  pulse
}

// Whether more samples have been read since the last shared marker than a trusted span can have.
fn Pass.has_too_many(self, readings: Samples) -> Bool {
  readings.count - @settled_samples > @clocks.max_samples
}

// Takes the events up to the next marker and returns that, or none at the end of the file.
fn Pass.read_to_marker(edit self, edit events: Trace) -> Marker? {
  proved require @has_read(events.events, events.time())
  claim if succeeds { @has_read(events.events, events.time()) }
  claim if succeeds {
    match result {
      some(marker) => marker.time == events.time()
        and events.markers == old events.markers + [marker.after(events.events)]
        and every earlier in old events.markers { earlier.number < marker.number }
      none => events.is_at_end and events.markers == old events.markers
    }
  }

  loop {
    invariant @has_read(events.events, events.time()) and events.markers == old events.markers

    match try events.next() {
      :event(event) => @add(event)
      :marker(marker) => return marker
    }
  }
}

// An event that can't be in a trusted span doesn't wait. Either clock can show that, and so can the
// number of events, since both may have stopped. The event still takes effect, since a radio that
// it switches on may draw current in a later span.
fn Pass.add(edit self, event: Event) {
  proved require @has_read(@board.events + @waiting, event.time)
  claim @has_read(old @board.events + old @waiting + [event], event.time)

  @event_count += 1
  if not @is_span_lost
      and @event_count <= @clocks.max_events
      and @span_start is some(start)
      and event.time - start <= @clocks.max_ticks {
    @waiting.push(event)
  } else {
    @apply_waiting()
    @board.apply(event)
  }
}

fn Pass.apply_waiting(edit self) {
  proved require @is_in_order_until(Int.max_value())
  claim @waiting.is_empty() and @board.events == old @board.events + old @waiting
  claim @board.now == ((old @waiting).last()?.time else old @board.now)

  for event in @waiting { @board.apply(event) }
  @waiting.clear()
}

// Settles the samples that have been read, which end at a shared marker at the time `end`.
fn Pass.settle_span(edit self, readings: Samples, end: Ticks) {
  proved require @has_read(@board.events + @waiting, end)
  proved require @is_settled(readings.instrument), @is_ready_for(readings)
  proved require if @is_span_lost { @has_too_many(readings) }
  claim @has_read(old @board.events + old @waiting, end) and @is_settled(readings.instrument)
  claim @board.now == end
  claim @anchors == old @anchors + [(old self).open_span(readings, end).end]

  // Nobody is charged for a span that can't be aligned, and nothing else is left unassigned.
  claim if old @span_start is some(start)
      and @clocks.refusal(readings.count - old @settled_samples, end - start, old @event_count)
        is none {
    @unassigned == old @unassigned
  } else {
    @board.charged() == (old self).board.charged()
      and @unexplained.energy == old @unexplained.energy
  }

  if @span_start is some(start) {
    proof window_is_whole(self, readings, end)
    match @clocks.refusal(readings.count - @settled_samples, end - start, @event_count) {
      some(reason) => @leave_unassigned(readings, reason)
      none => @charge_span(AlignedSpan { readings, start, end })
    }
  } else {
    @leave_unassigned(readings, :before_first_marker)
  }

  @board.end_tails(end)
  @span_start = end
  proof next_span_is_divided(old self, readings, end, @board.stretches)
  @anchors = proof_only(@anchors + [@open_span(readings, end).end])
  @event_count = 0
}

fn Pass.leave_unassigned(edit self, readings: Samples, reason: Reason) {
  proved require @is_in_order_until(Int.max_value())
  claim @waiting.is_empty() and @board.events == old @board.events + old @waiting
  claim @board.now == ((old @waiting).last()?.time else old @board.now)
  claim @settled_energy == readings.instrument.energy_of(readings.sum)
    and @settled_samples == readings.count
  claim @board.charged() == (old self).board.charged()
    and @unexplained.energy == old @unexplained.energy

  @apply_waiting()
  sample_count = readings.count - @settled_samples
  energy = Energy(readings.energy() - @settled_energy)
  if sample_count > 0 { @unexplained.end() }
  if @unassigned.find_where(each => each.reason == reason) is some(at) {
    @unassigned[at].sample_count += sample_count
    @unassigned[at].energy += energy
  } else if sample_count > 0 or energy > 0 {
    @unassigned.push(Unassigned { reason, first_sample: @settled_samples, sample_count, energy })
  }

  @settled_samples = readings.count
  @settled_energy += energy
}

// A span that can be aligned. Its ticks `start..end` are stretched over the readings' window.
data AlignedSpan { readings: read Samples, start: Ticks, end: Ticks }

inline fn AlignedSpan.length(self) -> SpanLength {
  SpanLength { ticks: @end - @start, samples: @readings.window.size - 1 }
}

// The energy that was measured from the start of the recording until a time in the span.
inline fn AlignedSpan.energy_until(self, time: Ticks) -> Energy {
  clocks.energy_until(@readings.instrument, @readings.window, time - @start, @end - @start)
}

// How many of the span's samples have ended by a time in it.
inline fn AlignedSpan.samples_until(self, time: Ticks) -> Int {
  length = @length()
  Int(i128(time - @start) * length.samples / length.ticks)
}

fn Pass.charge_span(edit self, aligned: AlignedSpan) {
  proved require @is_in_order_until(aligned.end), @board.now == aligned.start, @is_inside(aligned)
  claim @board.events == old @board.events + old @waiting
    and @waiting.is_empty()
    and @board.now == aligned.end
  claim @settled_energy == aligned.readings.instrument.energy_of(aligned.readings.sum)
    and @settled_samples == aligned.readings.count
  claim @adds_stretches(old self, aligned)

  for at in 0..@waiting.size {
    event = @waiting[at]
    @charge_until(event.time, aligned)
    @board.apply(event)
  }

  @charge_until(aligned.end, aligned)
  @board.update_meters(aligned.length(), aligned.readings.instrument)
  @waiting.clear()
  @settled_samples = aligned.readings.count
}

// Charges the energy from the board's time to `time`, stopping wherever a tail ends, since the
// trace doesn't say that.
fn Pass.charge_until(edit self, time: Ticks, aligned: AlignedSpan) {
  proved require @board.now <= time <= aligned.end, @is_inside(aligned)
  claim @board.now == time and @board.events == old @board.events
  claim @is_inside(aligned) and @adds_stretches(old self, aligned)

  loop {
    invariant @is_inside(aligned) and @adds_stretches(old self, aligned)

    stop = @board.next_tail_end(time)
    @settle_stretch(stop, aligned)
    if stop == time { return }
    @board.end_tails(stop)
  }
}

// Charges the ticks from the board's time until `to`, in which nothing changes, and sets any excess
// apart.
inline fn Pass.settle_stretch(edit self, to: Ticks, aligned: AlignedSpan) {
  proved require @board.now <= to <= aligned.end, @board.is_steady_until(to), @is_inside(aligned)
  claim @board.now == to and @board.events == old @board.events
  claim @is_inside(aligned) and @adds_stretches(old self, aligned)

  from = @board.now
  instrument = aligned.readings.instrument
  energy = aligned.energy_until(to)
  used = Energy(energy - @settled_energy)
  excess = if @max_excess is some(percent) {
    over_allowance(used, @board.total_ua(), percent, to - from, aligned.length(), instrument)
  } else {
    0
  }

  if excess > 0 {
    @unexplained.add(Episode {
      path: @board.running.path,
      energy: excess,
      from_tick: from,
      to_tick: to,
      first_sample: @settled_samples + aligned.samples_until(from),
    })
  }

  @board.charge(to, used - excess, proof_only(excess))
  spec span = (old self).open_span(aligned.readings, aligned.end)
  spec stretch = @board.stretches[@board.stretches.size - 1]
  proof difference_is_measured(span, aligned.readings, stretch)
  proof code_is_spared(span, stretch, instrument, @max_excess)
  @settled_energy = energy
}
