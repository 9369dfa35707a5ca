import system { FakeDisk }
import ./recordings { open_trace, refusal }

with Fs, Disk, FileInfo, FileControl = FakeDisk.new()

const header = "trace clock_hz=32768 awake_ua=4000 asleep_ua=8\n"
const radio = "device radio on_ua=900 tail_ua=70 tail_ms=500\n"

// Passes on the events up to the next marker and returns that, or none at the end of the file.
fn Trace.next_marker(edit self, handle: fn(Event)) -> Marker? {
  loop {
    match try @next() {
      :event(event) => handle(event)
      :marker(marker) => return marker
    }
  }
}

// Returns who is running after each event, as in "outer/inner for timer".
fn owners(events: Str) -> List<Text> {
  var file = open_trace("{header}{events}"), found = List<Owner>()
  _ = file.next_marker(event => if event.change is :runs(owner) { found.push(owner) })
  cpu = file.processor()
  found.map(owner => "{path_name(cpu, owner.path)} for {cpu.causes.items[owner.cause].name}")
}

fn path_name(cpu: Processor, index: Size) -> Text {
  path = cpu.paths[index]
  name = cpu.routines.items[path.routine].name
  if path.parent is some(parent) and parent != 0 { "{path_name(cpu, parent)}/{name}" } else { name }
}

test "events are passed on up to each marker" {
  var file = open_trace("{header}{radio}5 on radio\n6 mark 3\n7 off radio\n")
  var events = List<Event>()
  expect file.next_marker(event => events.push(event)) == Marker { time: 6, number: 3 }
  expect events == [
    Event { time: 0, change: :declares(Device { on_ua: 900, tail_ua: 70, tail: 16384 }) },
    Event { time: 5, change: :on(0) },
  ]

  expect file.next_marker(event => events.push(event)) is none
  expect events[2..] == [Event { time: 7, change: :off(0) }]
}

test "the stack is kept through a sleep, and the cause changes" {
  expect owners("1 enter main\n2 enter wait\n3 sleep\n4 wake timer\n5 exit wait\n6 wake key") == [
    "main for (unknown)",
    "main/wait for (unknown)",
    "(asleep) for (asleep)",
    "main/wait for timer",
    "main for timer",
    "main for key",
  ]
}

test "an exit with nothing on the stack ends an interrupt, and the first wake is none" {
  expect owners("1 wake timer\n2 wake tick\n3 wake key\n4 exit boot\n5 exit reset")
    == ["timer", "tick", "key", "timer", "timer"].map(cause => "(no routine) for {cause}")
}

type Step = enter | exit | wake | nap

// Returns the lines for some steps. Each routine is `f`, and each wake has a cause of its own.
fn lines_of(steps: [Step], cause_prefix: Str) -> Text {
  var text = ""
  for at, step in steps {
    text.add(match step {
      :enter => "1 enter f\n"
      :exit => "1 exit f\n"
      :wake => "1 wake {cause_prefix}{at}\n"
      :nap => "1 sleep\n1 wake {cause_prefix}{at}\n"
    })
  }

  text
}

test "once a handler has returned, no cause from inside it is ever running" (
  earlier: List<Step>,
  inside: List<Step>,
  later: List<Step>,
) {
  calls = inside.filter(step => step is :enter | :wake)
  returns = "1 exit f\n".repeat(1 + calls.count(step => step == :enter))
  handler = "1 wake irq\n1 enter f\n{lines_of(calls, "irq")}{returns}"
  until_return = "1 wake timer\n{lines_of(earlier, "a")}{handler}"

  found = owners("{until_return}{lines_of(later, "b")}")
  expect found[until_return.count("\n") - 1..].filter(owner => owner.contains("irq")) == []
}

test "a trace may begin inside a call, and a name may have spaces" {
  expect owners("1 exit boot\n1 enter operator new\n")
    == ["(no routine) for (unknown)", "operator new for (unknown)"]
}

test "a call path is recorded once, however often it's taken" {
  var file = open_trace("{header}{"1 enter a\n1 enter a\n1 exit a\n1 exit a\n".repeat(3)}")
  _ = file.next_marker(_ => {})
  expect file.processor().paths[2..].map(path => path.is_recursive) == [false, true]
  expect file.processor().routines.items[2].count == 6
}

test "a malformed line is refused" {
  expect refusal(trace: "samples rate_hz=1 supply_mv=1")
    == "trace:1: expected the header: trace clock_hz=N awake_ua=N asleep_ua=N"
  expect refusal(trace: "{header}enter a") == "trace:2: expected a time in ticks, or a device"
  expect refusal(trace: "{header}1 {each("", "enter", "sleep now", "on", "jump a")}")
    == "trace:2: expected enter, exit, wake, on or off with a name, mark N, or sleep"
  expect refusal(trace: "{header}device radio")
    == "trace:2: expected: device NAME on_ua=N tail_ua=N tail_ms=N"
  expect refusal(trace: concat([header, "1 enter ", [0xb5]])) == "trace:2: the name isn't UTF-8"
  expect refusal(trace: "{header}1 enter (asleep)") == "trace:2: the name (asleep) is reserved"
}

test "a declaration may end with its start, and with nothing else" {
  declaration = "{header}{radio.trim()}"
  expect refusal(trace: "{declaration} {each("start=on", "start=off")}") == "accepted"
  extra = each("start=idle", "start=", "start=ON", "on", "start=on start=on", "start=off # why")
  expect refusal(trace: "{declaration} {extra}")
    == "trace:2: expected start=on, start=off or nothing after tail_ms=N"
  expect refusal(trace: "{header}device radio on_ua=1 tail_ua=1 start=on tail_ms=1")
    == "trace:2: expected tail_ms=N, with N from 0 to 4294967295"
}

test "a comment needn't be UTF-8" {
  expect refusal(trace: concat([header, "# in ", [0xb5], "A"])) == "accepted"
}

test "a built-in name is refused only in the ranking that has it" {
  name = each("(asleep)", "(unassigned)", "(unexplained)", "(no routine)", "(unknown)")
  reserved = "trace:2: the name {name} is reserved"
  expect refusal(trace: "{header}1 enter {name}")
    == if name == "(unknown)" { "accepted" } else { reserved }
  expect refusal(trace: "{header}1 wake {name}")
    == if name == "(no routine)" { "accepted" } else { reserved }
}

test "a setting is at most 4294967295" {
  expect refusal(trace: "{header}device a on_ua=4294967295 tail_ua=0 tail_ms=0") == "accepted"
  expect refusal(trace: "{header}device a on_ua=4294967296 tail_ua=0 tail_ms=0")
    == "trace:2: expected on_ua=N, with N from 0 to 4294967295"
}

test "a negative number is refused" {
  number = each("-1", "-0")
  expect refusal(trace: "{header}{number} sleep")
    == "trace:2: expected a time in ticks, or a device"
  expect refusal(trace: "{header}1 mark {number}")
    == "trace:2: expected a marker's number after mark"
  expect refusal(trace: "{header}device a on_ua=1 tail_ua={number} tail_ms=0")
    == "trace:2: expected tail_ua=N, with N from 0 to 4294967295"
}

test "a trace that contradicts itself is refused" {
  expect refusal(trace: "{header}5 sleep\n4 wake a") == "trace:3: time goes back from 5 to 4"
  expect refusal(trace: "{header}1 enter a\n2 enter b\n3 exit a")
    == "trace:4: a can't exit while b is running"
  expect refusal(trace: "{header}1 sleep\n2 {each("enter a", "exit a", "sleep")}")
    == "trace:3: the board is asleep, so a wake has to come first"
  expect refusal(trace: "{header}1 on radio") == "trace:2: the device radio hasn't been declared"
  expect refusal(trace: "{header}{radio}{radio}") == "trace:3: the device radio is declared twice"
  expect refusal(trace: "{header}1 mark 2\n1 mark 1")
    == "trace:3: marker 1 comes after marker 2, but the numbers have to rise"
}
