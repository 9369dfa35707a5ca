// Replays a trace, and divides energy between the running code and the devices that are awake.
part proofs/board

import ./clocks { SpanLength }
import ./device { DeviceState }
import ./history { Stretch }
import ./ledger { Account, Ledger }
import ./meter { Meters }
import ./processor { Owner }
import ./samples { Energy, Instrument }
import ./shares { Load }
import ./trace { Event, Header, Ticks }

pub type Board {
  pub readonly header: Header,
  pub readonly running: Owner = processor.unknown,
  pub readonly now: Ticks = 0,  // the time that the board has reached
  devices: List<DeviceState> = [],
  accounts: Ledger = Ledger(),

  // The events that have been applied, and what was charged.
  pub readonly events: ProofOnly<List<Event>> = proof_only([]),
  pub readonly stretches: ProofOnly<List<Stretch>> = proof_only([]),
}
  claim every account: Account { history.is_fair(@owed(account), @stretches, account) }
  claim every account: Account { history.spares_bystander(@owed(account), @events, account) }
  claim @charged() == @stretches.sum(stretch => stretch.charged())
  claim history.follow_trace(@stretches, @header, @events)
  claim every stretch in @stretches { stretch.to <= @now }
  claim every event in @events { event.time <= @now }
  claim @running == history.running(@events)
  claim @devices.map(state => state.device) == history.devices(@events)
  claim every index, state in @devices { state.follows(@events, index, @now) }
  claim every index: Size {
    every owner: Owner {
      index < @devices.size
        or (not history.is_holding(@events, index, owner)
          and history.released_at(@events, index, owner) is none)
    }
  }

pub fn Board.new(header: Header) -> Board {
  claim result.charged() == 0 and every account: Account { result.owed(account) == 0 }

  Board { header }
}

// All the energy that has been passed to `charge`.
pub spec fn Board.charged(self) -> Int { @accounts.total + @devices.sum(state => state.unbilled) }

// An account's part of that.
pub spec fn Board.owed(self, account: Account) -> Int {
  @accounts.paid(account) + @devices.sum(state => state.pending(account))
}

pub spec fn Board.load(self) -> Load {
  Load {
    running: @running,
    processor_ua: @processor_ua(),
    draws: @devices.map(state => state.draw()),
  }
}

pub fn Board.apply(edit self, event: Event) {
  proved require event.time >= @now
  claim @events == old @events + [event] and @now == event.time
  claim @charged() == (old self).charged()
  claim every account: Account { @owed(account) == (old self).owed(account) }

  @end_tails(event.time)
  match event.change {
    :runs(owner) => @running = owner
    :declares(declared) => {
      var state = DeviceState(declared)
      if declared.starts_on { state.switch_on(processor.unknown, edit @accounts) }
      @devices.push(state)
    }
    :on(index) => @devices[index].switch_on(@running, edit @accounts)
    :off(index) => @devices[index].switch_off(event.time, edit @accounts)
  }

  @events = proof_only(@events + [event])
  prove @events[..@events.size - 1] == old @events
  prove every stretch in @stretches { stretch.agrees_with(@header, @events) } by {
    later_event_changes_nothing(stretch, @header, old @events, event)
  }
}

// Whether no tail ends before `time`.
pub spec fn Board.is_steady_until(self, time: Int) -> Bool {
  every state in @devices { state.is_steady_until(time) }
}

// Returns when the next tail ends, or `limit` if that's sooner.
pub fn Board.next_tail_end(self, limit: Ticks) -> Ticks {
  claim result <= limit and (result >= @now or limit < @now)
  claim @is_steady_until(result)

  var earliest = limit
  for state in @devices { earliest = state.next_tail_end(earliest) }
  earliest
}

pub fn Board.end_tails(edit self, now: Ticks) {
  proved require now >= @now
  claim @now == now
  claim @charged() == (old self).charged()
  claim every account: Account { @owed(account) == (old self).owed(account) }

  for edit state in @devices { state.end_tails(now, edit @accounts) }
  @now = now
}

fn Board.processor_ua(self) -> Int {
  if @running == processor.asleep { @header.asleep_ua } else { @header.awake_ua }
}

// The usual current of the processor and the devices together.
pub inline fn Board.total_ua(self) -> Int {
  claim result == @load().usual_ua()

  @processor_ua() + @devices.sum(state => Int(state.usual_ua()))
}

// Charges the energy that was used from now until `time`, while nothing on the board changed. That
// leaves out the `excess`, which nobody pays.
//
// The parts share it in proportion to their usual currents. Subtracting the devices' usual currents
// instead would leave the code with the whole error of a radio that draws 30 times as much.
pub fn Board.charge(edit self, time: Ticks, energy: Energy, excess: ProofOnly<Energy>) {
  proved require time >= @now and @is_steady_until(time)
  spec load = (old self).load()
  claim @now == time
    and @stretches
      == old @stretches
        + [Stretch { from: old @now, to: time, energy: energy + excess, excess, load }]
  claim @charged() == (old self).charged() + energy
  claim every account: Account {
    load.due(energy, account, :down)
      <= @owed(account) - (old self).owed(account)
      <= load.due(energy, account, :up)
  }

  // The running code pays at most its own share, and a picojoule of rounding for each device.
  claim (load.rest(energy) - load.draws.size) * load.usual_ua() <= energy * load.processor_ua

  proof load_is_true(self, time, energy + excess, excess)
  prove every account: Account {
    history.spares_bystander(load.due(energy, account, :up), @events, account)
  } by {
    bystander_owes_nothing(self, energy, account)
  }

  ticks = Ticks(time - @now)
  usual_total = @total_ua()
  var left = energy
  for at, edit state in @devices {
    invariant energy - left == load.draws[..at].sum(draw => load.part(energy, draw))
    invariant every account: Account {
      load.draws[..at].sum(draw => draw.due(load.part(energy, draw), account, :down))
        <= @devices.sum(each => each.pending(account))
          - (old @devices).sum(each => each.pending(account))
        <= load.draws[..at].sum(draw => draw.due(load.part(energy, draw), account, :up))
    }

    invariant (energy - left + at) * usual_total
      >= energy * (old @devices)[..at].sum(each => each.usual_ua())

    usual = state.usual_ua()
    if usual == 0 { continue }
    share = Energy(i128(energy) * usual / usual_total)
    state.collect(share, ticks)
    left -= share
  }

  @accounts.charge(@running, :code, left)
  @stretches = proof_only(
    @stretches + [Stretch { from: @now, to: time, energy: energy + excess, excess, load }]
  )
  @now = time
}

// Brings the devices' meters up to date, once a whole span has been charged.
pub fn Board.update_meters(edit self, span: SpanLength, instrument: Instrument) {
  claim @charged() == (old self).charged()

  for edit state in @devices { state.update_meters(span, instrument) }
}

pub fn Board.meters(self) -> List<Meters> { @devices.map(state => state.meters) }

pub fn Board.finish(edit self) -> Ledger {
  claim result.total == (old self).charged()
  claim every account: Account { result.paid(account) == (old self).owed(account) }

  for edit state in @devices { state.bill(edit @accounts) }
  @accounts
}
