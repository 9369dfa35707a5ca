import ./ledger { Cost }
import ./trace { Change, Device }

const send = Owner { path: 2, cause: 2 }
const ping = Owner { path: 3, cause: 3 }
const blink = Owner { path: 4, cause: 2 }

// The processor usually draws 10 when it's awake. The radio draws 90, and then 40 for 100 ticks.
fn board_with_radio() -> Board {
  var board = Board(Header { clock_hz: 1000, awake_ua: 10, asleep_ua: 1 })
  board.at(0, [:declares(Device { on_ua: 90, tail_ua: 40, tail: 100 })])
  board
}

fn Board.at(edit self, time: Ticks, changes: [Change]) {
  for change in changes { @apply(Event { time, change }) }
}

// No time passes, since only the meters and the proofs use it.
fn Board.spend(edit self, energy: Energy) { @charge(@now, energy, proof_only(0)) }

test "a tail goes to the radio's user, while other code runs or the board sleeps" {
  var board = board_with_radio()
  board.at(0, [:runs(send), :on(0)])
  board.spend(1000)
  board.at(10, [:off(0), :runs(blink)])
  board.spend(500)
  board.at(20, [:runs(processor.asleep)])
  board.spend(410)

  accounts = board.finish()
  expect accounts.by_path[send.path] == Cost { code: 100, device_on: 900, idle_tail: 800 }
  expect accounts.by_path[blink.path] == Cost { code: 100 }
  expect accounts.by_path[processor.asleep.path] == Cost { code: 10 }
  expect accounts.by_cause[send.cause] == Cost { code: 200, device_on: 900, idle_tail: 800 }
}

test "each user shares the tail until its own would have ended" {
  var board = board_with_radio()
  board.at(0, [:runs(send), :on(0), :off(0)])
  board.at(30, [:runs(ping), :on(0)])
  board.spend(100)
  board.at(40, [:off(0), :runs(blink)])
  board.spend(1000)

  expect board.next_tail_end(500) == 100 and board.next_tail_end(70) == 70
  board.end_tails(100)
  board.spend(50)
  expect board.next_tail_end(500) == 140
  board.end_tails(140)
  board.spend(7)

  accounts = board.finish()
  expect accounts.by_path[send.path] == Cost { idle_tail: 400 }
  expect accounts.by_path[ping.path] == Cost { code: 10, device_on: 90, idle_tail: 440 }
  expect accounts.by_path[blink.path] == Cost { code: 217 }
}

test "those who switch it on share it, and whoever switches it off doesn't" {
  var board = board_with_radio()
  board.at(0, [:runs(send), :on(0), :on(0), :runs(ping), :on(0), :runs(blink)])
  board.spend(110)
  board.at(5, [:off(0)])
  board.spend(100)

  accounts = board.finish()
  expect accounts.by_path[send.path] == Cost { device_on: 49, idle_tail: 40 }
  expect accounts.by_path[ping.path] == Cost { device_on: 50, idle_tail: 40 }
  expect accounts.by_path[blink.path] == Cost { code: 31 }
}

test "using a device again restarts the tail, and switching it off again doesn't" {
  var board = board_with_radio()
  board.at(0, [:runs(send), :on(0), :off(0)])
  board.at(50, [:on(0), :off(0)])
  board.at(60, [:off(0)])
  expect board.next_tail_end(500) == 150
}

test "a tail may reach past the last tick" {
  var board = board_with_radio()
  board.at(Int.max_value() - 1, [:on(0), :off(0)])
  expect board.next_tail_end(Int.max_value()) == Int.max_value()
}
