// Follows who is keeping one device awake, and charges them for it.
//
// While it's on, those who switched it on share its energy. Switching it off starts a tail for each
// of them, and its energy is then shared by those whose tails haven't ended.
part proofs/device

import ./clocks { SpanLength }
import ./history { has_no_repeats }
import ./ledger { Account, Ledger }
import ./meter { Meters }
import ./processor { Owner }
import ./samples { Energy, Instrument }
import ./shares { Draw }
import ./trace { Device, Event, Ticks }

pub type DeviceState {
  pub readonly device: Device,
  pub readonly holders: List<Owner> = [],
  lingering: List<Owner> = [],    // oldest first
  released_at: List<Ticks> = [],  // when each of those last had it switched off

  // Energy is collected here, and only divided when those who share it are about to change.
  pub readonly unbilled: Energy = 0,
  pub readonly meters: Meters = Meters {},
}
  claim has_no_repeats(@holders) and has_no_repeats(@lingering)
  claim @released_at.size == @lingering.size and @released_at.is_sorted()

pub fn DeviceState.new(device: Device) -> DeviceState { DeviceState { device } }

// When an owner's tail began, unless it has been ended.
pub spec fn DeviceState.tail_start(self, owner: Owner) -> Int? {
  @released_at.get(try @lingering.find(owner))
}

// Whether this is the state that the events give the device at `index`. A tail that ends just now
// may still be listed.
pub spec fn DeviceState.follows(self, events: [Event], index: Int, now: Int) -> Bool {
  every owner: Owner {
    released = history.released_at(events, index, owner)
    @holders.has(owner) == history.is_holding(events, index, owner) and match @tail_start(owner) {
      some(start) => released == start and start <= now <= start + @device.tail
      none => not (released is some(start) and now < start + @device.tail)
    }
  }
}

pub spec fn DeviceState.draw(self) -> Draw {
  if @holders.is_empty() {
    Draw { usual_ua: @usual_ua(), purpose: :idle_tail, users: @lingering }
  } else {
    Draw { usual_ua: @usual_ua(), purpose: :device_on, users: @holders }
  }
}

// An account's part of the energy that hasn't been billed yet.
pub spec fn DeviceState.pending(self, account: Account) -> Int {
  account.shares(@draw().users, @draw().users.size, @draw().purpose, @unbilled)
}

// Whether energy has only moved from this device to the ledger, and none between accounts.
pub spec fn DeviceState.keeps_debts(
  self,
  accounts: Ledger,
  earlier: DeviceState,
  earlier_accounts: Ledger,
) -> Bool {
  every account: Account {
    accounts.paid(account) + @pending(account)
      == earlier_accounts.paid(account) + earlier.pending(account)
  }
}

// The current that the device usually draws in its present state.
pub fn DeviceState.usual_ua(self) -> u32 {
  if not @holders.is_empty() {
    @device.on_ua
  } else if not @lingering.is_empty() {
    @device.tail_ua
  } else {
    0
  }
}

pub fn DeviceState.collect(edit self, energy: Energy, ticks: Ticks) {
  require @usual_ua() > 0
  claim @unbilled == old @unbilled + energy
  claim every account: Account {
    @draw().due(energy, account, :down)
      <= @pending(account) - (old self).pending(account)
      <= @draw().due(energy, account, :up)
  } by {
    shares_grow_equally(account, @draw(), old @unbilled, energy)
  }

  @unbilled += energy
  if @holders.is_empty() { @meters.tail.add(energy, ticks) } else { @meters.on.add(energy, ticks) }
}

pub fn DeviceState.update_meters(edit self, span: SpanLength, instrument: Instrument) {
  @meters.on.add_usual(@device.on_ua, span, instrument)
  @meters.tail.add_usual(@device.tail_ua, span, instrument)
}

pub fn DeviceState.bill(edit self, edit accounts: Ledger) {
  claim @unbilled == 0 and accounts.total == old accounts.total + old @unbilled
  claim @keeps_debts(accounts, old self, old accounts)

  if @unbilled == 0 { return }
  if @holders.is_empty() {
    accounts.charge_equally(@lingering, :idle_tail, @unbilled)
  } else {
    accounts.charge_equally(@holders, :device_on, @unbilled)
  }

  @unbilled = 0
}

pub fn DeviceState.switch_on(edit self, owner: Owner, edit accounts: Ledger) {
  claim accounts.total + @unbilled == old accounts.total + old @unbilled
  claim @keeps_debts(accounts, old self, old accounts)

  claim every each: Owner {
    @holders.has(each) == (each == owner or (old @holders).has(each))
  }

  if @holders.has(owner) { return }
  @bill(edit accounts)
  @holders.push(owner)
}

// It doesn't matter who switches it off, since that's often an interrupt handler.
pub fn DeviceState.switch_off(edit self, now: Ticks, edit accounts: Ledger) {
  proved require every owner: Owner {
    if @tail_start(owner) is some(start) { start <= now }
  }

  claim @holders.is_empty()
  claim every owner: Owner {
    @tail_start(owner) == if (old @holders).has(owner) { now } else { (old self).tail_start(owner) }
  }

  claim accounts.total + @unbilled == old accounts.total + old @unbilled
  claim @keeps_debts(accounts, old self, old accounts)

  prove every at, owner in @lingering { @tail_start(owner) == @released_at[at] }
  @bill(edit accounts)
  for done, owner in @holders {
    invariant has_no_repeats(@lingering)
    invariant @released_at.size == @lingering.size and @released_at.is_sorted()
    invariant every start in @released_at { start <= now }
    invariant every each: Owner {
      @lingering.has(each) == (@holders[..done].has(each) or (old @lingering).has(each))
    }

    invariant every at, each in @lingering {
      some(@released_at[at])
        == if @holders[..done].has(each) { now } else { (old self).tail_start(each) }
    }

    if @lingering.find(owner) is some(at) {
      @lingering.remove(at)
      @released_at.remove(at)
    }

    @lingering.push(owner)
    @released_at.push(now)
  }

  @holders.clear()
}

// Whether no tail ends before `time`.
pub spec fn DeviceState.is_steady_until(self, time: Int) -> Bool {
  every owner: Owner {
    if @tail_start(owner) is some(start) { time <= start + @device.tail }
  }
}

// Returns when the next tail ends, or `limit` if that's sooner.
pub fn DeviceState.next_tail_end(self, limit: Ticks) -> Ticks {
  claim result <= limit and @is_steady_until(result)
  claim result == limit
    or (@lingering.first() is some(owner) and @tail_start(owner) == result - @device.tail)

  released = @released_at.first() else return limit
  if limit - released > @device.tail { released + @device.tail } else { limit }
}

pub fn DeviceState.end_tails(edit self, now: Ticks, edit accounts: Ledger) {
  claim every owner: Owner {
    @tail_start(owner)
      == if (old self).tail_start(owner) is some(start) and now < start + @device.tail {
        start
      } else {
        none
      }
  }

  claim accounts.total + @unbilled == old accounts.total + old @unbilled
  claim @keeps_debts(accounts, old self, old accounts)

  var ended = 0
  while ended < @released_at.size and now - @released_at[ended] >= @device.tail { ended += 1 }
  if ended == 0 { return }

  @bill(edit accounts)
  @lingering.remove_range(0, ended)
  @released_at.remove_range(0, ended)
}
