import system { FakeDisk }
import ./recordings { small_profile }

with Fs, Disk, FileInfo, FileControl = FakeDisk.new()

fn routine_rows(readings: Str, events: Str) -> List<Row> {
  found = small_profile(readings, events)
  routines(found.processor, found.accounts)
}

test "a routine's callers are added together, and each caller sees what it caused" {
  rows = routine_rows(
    "mark 1, 1, 20, 300, 4000, mark 2",
    "0 mark 1, 0 enter a, 10 enter log, 20 exit log, 20 exit a, 20 enter b, 30 enter log, 40 mark 2",
  )

  expect rows == [
    Row { name: "log", count: 2, cost: Cost { code: 4020 }, with_callees: 4020 },
    Row { name: "b", count: 1, cost: Cost { code: 300 }, with_callees: 4300 },
    Row { name: "a", count: 1, cost: Cost { code: 1 }, with_callees: 21 },
  ]
}

test "recursion isn't counted twice" {
  rows = routine_rows(
    "mark 1, 5000, 1, 20, 300, mark 2",
    "0 mark 1, 10 enter a, 20 enter b, 30 enter a, 40 mark 2",
  )

  expect rows.map(row => (row.name, row.with_callees else 0))
    == [("(no routine)", 5000), ("a", 321), ("b", 320)]
}

test "a driver's tail counts toward its caller, after both have returned" {
  rows = routine_rows(
    "mark 1, 50, mark 2",
    "0 mark 1, 0 enter send, 0 enter driver, 0 on radio, 0 off radio, 0 exit driver, 0 exit send,"
      + "0 sleep, 10 mark 2",
  )

  expect rows == [
    Row { name: "driver", count: 1, cost: Cost { idle_tail: 40 }, with_callees: 40 },
    Row { name: "(asleep)", count: 0, cost: Cost { code: 10 }, with_callees: 10 },
    Row { name: "send", count: 1, cost: Cost {}, with_callees: 40 },
  ]
}

test "a tail stays with its wakeup cause, and ties are in order of name" {
  found = small_profile(
    "mark 1, 50, 50, 20, mark 2",
    "0 mark 1, 0 wake sos, 0 on radio, 0 off radio, 0 wake timer, 20 wake key, 30 mark 2",
  )

  expect causes(found.processor, found.accounts) == [
    Row { name: "sos", count: 1, cost: Cost { idle_tail: 80 } },
    Row { name: "key", count: 1, cost: Cost { code: 20 } },
    Row { name: "timer", count: 1, cost: Cost { code: 20 } },
  ]
}
