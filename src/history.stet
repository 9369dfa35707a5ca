// What a trace's events say about the board, as the claims use it. None of this is ever run.
import ./ledger { Account, Payer }
import ./processor { Owner }
import ./shares { Draw, Load, Rounding }
import ./trace { Device, Event, Header }

pub spec fn running(events: [Event]) -> Owner {
  last = events.last() else return processor.unknown
  if last.change is :runs(owner) { owner } else { running(events[..events.size - 1]) }
}

pub spec fn devices(events: [Event]) -> [Device] {
  last = events.last() else return []
  devices(events[..events.size - 1]) + if last.change is :declares(device) { [device] } else { [] }
}

// Whether an owner has switched a device on, and nobody has switched it off since. A device that
// starts on counts as switched on by the unknown owner, at its declaration.
pub spec fn is_holding(events: [Event], device: Int, owner: Owner) -> Bool {
  last = events.last() else return false
  earlier = events[..events.size - 1]
  match last.change {
    :on(index) if index == device and running(earlier) == owner => true
    :declares(declared) if devices(earlier).size == device =>
      declared.starts_on and owner == processor.unknown
    :off(index) if index == device => false
    else => is_holding(earlier, device, owner)
  }
}

// When the device was last switched off while this owner was holding it.
pub spec fn released_at(events: [Event], device: Int, owner: Owner) -> Int? {
  last = events.last() else return none
  earlier = events[..events.size - 1]
  if last.change is :off(index) and index == device and is_holding(earlier, device, owner) {
    last.time
  } else {
    released_at(earlier, device, owner)
  }
}

// Whether a path or a cause has ever switched any device on.
pub spec fn has_switched_on(events: [Event], payer: Payer) -> Bool {
  last = events.last() else return false
  earlier = events[..events.size - 1]
  has_switched_on(earlier, payer) or match last.change {
    :on(_) => payer.includes(running(earlier))
    :declares(declared) => declared.starts_on and payer.includes(processor.unknown)
    else => false
  }
}

// Whether only those who switched a device on have paid for one.
pub spec fn spares_bystander(amount: Int, events: [Event], account: Account) -> Bool {
  account.purpose == :code or amount <= 0 or has_switched_on(events, account.payer)
}

pub spec fn has_no_repeats(owners: [Owner]) -> Bool {
  every later in 0..owners.size {
    every at in 0..later { owners[at] != owners[later] }
  }
}

// A device's users are those who are holding it, or else those whose own tails haven't ended.
spec fn is_true_draw(draw: Draw, events: [Event], index: Int, device: Device, time: Int) -> Bool {
  has_no_repeats(draw.users) and match draw.purpose {
    :device_on => draw.usual_ua == device.on_ua
      and not draw.users.is_empty()
      and every owner: Owner { draw.users.has(owner) == is_holding(events, index, owner) }
    :idle_tail => draw.usual_ua == (if draw.users.is_empty() { 0 } else { device.tail_ua })
      and every owner: Owner {
        not is_holding(events, index, owner)
          and draw.users.has(owner)
            == (released_at(events, index, owner) is some(off) and time < off + device.tail)
      }
    :code => false
  }
}

// Whether this is the load during the tick `time`, if `events` are those until then.
pub spec fn is_true_load(load: Load, header: Header, events: [Event], time: Int) -> Bool {
  load.running == running(events)
    and load.processor_ua
      == (if load.running == processor.asleep { header.asleep_ua } else { header.awake_ua })
    and load.draws.size == devices(events).size
    and every index, draw in load.draws {
      is_true_draw(draw, events, index, devices(events)[index], time)
    }
}

// The ticks `from..to`, during which nothing on the board changed, and what they used. Of that
// energy, `excess` is unexplained, and the rest is charged.
pub spec data Stretch { from: Int, to: Int, energy: Int, excess: Int, load: Load }

pub spec fn Stretch.charged(self) -> Int { @energy - @excess }

// Whether the stretch has the load that a whole trace gives, at each of its ticks.
pub spec fn Stretch.agrees_with(self, header: Header, events: [Event]) -> Bool {
  opaque

  every time in @from..@to {
    is_true_load(@load, header, events.filter(event => event.time <= time), time)
  }
}

// Whether the stretches are in order, with no overlap, and each agrees with the trace.
pub spec fn follow_trace(stretches: [Stretch], header: Header, events: [Event]) -> Bool {
  (every at in 1..stretches.size { stretches[at - 1].to <= stretches[at].from })
    and every stretch in stretches {
      stretch.from <= stretch.to and stretch.agrees_with(header, events)
    }
}

pub spec fn due(stretches: [Stretch], account: Account, rounding: Rounding) -> Int {
  stretches.sum(stretch => stretch.load.due(stretch.charged(), account, rounding))
}

// Whether an amount is what an account owes for these stretches.
pub spec fn is_fair(amount: Int, stretches: [Stretch], account: Account) -> Bool {
  due(stretches, account, :down) <= amount <= due(stretches, account, :up)
}
