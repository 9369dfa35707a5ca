// Reads the board's file. Each event begins with its time, in ticks of the board's clock.
//
//   trace clock_hz=32768 awake_ua=4000 asleep_ua=8
//   device radio on_ua=120000 tail_ua=15000 tail_ms=2000 start=off
//   100 mark 7
//   110 wake timer
//   112 enter send
//   120 on radio
//   900 off radio
//   905 exit send
//   910 sleep
import io
import ./lines { Lines, Positive, problem }
import ./processor { Owner, Processor }

pub type Ticks = Int where it >= 0

// The currents here and in a Device are the usual ones, in microamps. They say how to divide what
// was measured, how much --max-excess allows, and how little a device may draw without a warning.
pub data Header { clock_hz: Positive, awake_ua: Positive, asleep_ua: Positive }

pub data Device { on_ua: u32, tail_ua: u32, tail: Ticks, starts_on: Bool = false }

// A device is known by its position among the declarations.
pub type Change = runs(Owner) | declares(Device) | on(Size) | off(Size)

pub data Event { time: Ticks, change: Change }
pub data Marker { time: Ticks, number: Int }
pub type Entry = event(Event) | marker(Marker)

// What the trace has shown of how a device started.
pub type Start =
  | known                        // Its declaration says, or its first switch was on.
  | unknown                      // Its declaration doesn't say, and it hasn't been switched yet.
  | first_off(line_number: Int)  // Its declaration doesn't say, and its first switch was off.

// What the file says of a device, beyond what charging it needs.
pub data Declaration { name: Text, line_number: Int, start: Start }

fn parse_header(line: [u8]) -> Header {
  ["trace", clock, awake, asleep] = line.words().list()
    else fail problem("expected the header: trace clock_hz=N awake_ua=N asleep_ua=N")

  Header {
    clock_hz: lines.parse_positive(clock, "clock_hz"),
    awake_ua: lines.parse_positive(awake, "awake_ua"),
    asleep_ua: lines.parse_positive(asleep, "asleep_ua"),
  }
}

// Parses the words after a device's settings, which may say whether it starts on.
fn parse_start(words: [[u8]]) -> Bool? {
  match words {
    [] => none
    ["start=on"] => true
    ["start=off"] => false
    else => fail problem("expected start=on, start=off or nothing after tail_ms=N")
  }
}

// What the lines so far have established.
type Parser {
  clock_hz: Positive,
  processor: Processor = Processor(),
  devices: Map<List<u8>, Declaration> = Map(),  // by name, in order of line
  time: Ticks = 0,
  last_marker: Int? = none,
}

fn Parser.parse(edit self, line: [u8], line_number: Int) -> Entry {
  (first, rest) = lines.first_word(line)
  if first == "device" {
    return :event(Event { time: @time, change: @declare(rest, line_number) })
  }

  time = first.parse_digits(10) else fail problem("expected a time in ticks, or a device")
  if time < @time { fail problem("time goes back from {@time} to {time}") }
  @time = time

  (verb, operand) = lines.first_word(rest)
  if verb == "mark" {
    number = lines.parse_marker(operand, @last_marker)
    @last_marker = number
    return :marker(Marker { time, number })
  }

  :event(Event { time, change: @parse_change(verb, operand, line_number) })
}

fn Parser.parse_change(edit self, verb: [u8], name: [u8], line_number: Int) -> Change {
  match (verb, name.is_empty()) {
    ("enter", false) => @processor.enter(name)
    ("exit", false) => @processor.exit(name)
    ("wake", false) => @processor.wake(name)
    ("sleep", true) => @processor.sleep()
    ("on", false) => return @switch_on(name)
    ("off", false) => return @switch_off(name, line_number)
    else => fail problem("expected enter, exit, wake, on or off with a name, mark N, or sleep")
  }

  :runs(@processor.owner())
}

fn Parser.declare(edit self, declaration: [u8], line_number: Int) -> Change {
  words = declaration.words().list()
  [name, on, tail, tail_time, ..] =
    words else fail problem("expected: device NAME on_ua=N tail_ua=N tail_ms=N")

  if @devices.has(name) {
    fail problem("the device {name.utf8_lossy()} is declared twice")
  }

  device = Device {
    on_ua: lines.parse_setting(on, "on_ua", 0),
    tail_ua: lines.parse_setting(tail, "tail_ua", 0),
    tail: Ticks(i128(lines.parse_setting(tail_time, "tail_ms", 0)) * @clock_hz / 1000),
  }

  starts_on = parse_start(words[4..])
  start: Start = if starts_on is none { :unknown } else { :known }
  @devices[copy name] = Declaration { name: name.utf8_lossy(), line_number, start }
  :declares(Device { ..device, starts_on: starts_on == true })
}

fn Parser.switch_on(edit self, name: [u8]) -> Change {
  index = @find_device(name)
  edit declared = @devices.value_at(index)
  if declared.start is :unknown { declared.start = :known }
  :on(index)
}

fn Parser.switch_off(edit self, name: [u8], line_number: Int) -> Change {
  index = @find_device(name)
  edit declared = @devices.value_at(index)
  if declared.start is :unknown { declared.start = :first_off(line_number) }
  :off(index)
}

fn Parser.find_device(self, name: [u8]) -> Size {
  @devices.position(name) else fail problem("the device {name.utf8_lossy()} hasn't been declared")
}

// A marker in the file, with the number of events that came before it.
pub spec data Mark { time: Int, number: Int, event_count: Int }

pub spec fn Marker.after(self, events: [Event]) -> Mark {
  Mark { time: @time, number: @number, event_count: events.size }
}

pub unique type Trace {
  input: Lines,
  pub readonly header: Header,
  parser: Parser,

  // All that has been read, and whether that's the whole file.
  pub readonly events: ProofOnly<List<Event>> = proof_only([]),
  pub readonly markers: ProofOnly<List<Mark>> = proof_only([]),
  pub readonly is_at_end: ProofOnly<Bool> = proof_only(false),
}
  claim every marker in @markers { @parser.last_marker is some(last) and marker.number <= last }

// The time of the latest event or marker.
pub spec fn Trace.time(self) -> Int { @parser.time }

pub fn Trace.open(take reader: io.Reader) -> Trace {
  var input = Lines(reader)
  header = input.parse_header(parse_header)
  Trace { input, header, parser: Parser { clock_hz: header.clock_hz } }
}

pub fn Trace.file_name(self) -> Str { @input.reader.name }

// The devices so far, in order of line.
pub fn Trace.declarations(self) -> List<Declaration> { @parser.devices.values() }

// The routines, call paths and causes that the events so far refer to.
pub fn Trace.processor(self) -> read Processor { @parser.processor }

// Returns the next event or marker, or none at the end of the file.
pub inline fn Trace.next(edit self) -> Entry? {
  claim if succeeds {
    @time() >= (old self).time() and @is_at_end == (result is none)
  }

  claim if succeeds {
    if result is some(:event(event)) {
      event.time == @time() and @events == old @events + [event]
    } else {
      @events == old @events
    }
  }

  claim if succeeds {
    if result is some(:marker(marker)) {
      marker.time == @time()
        and @markers == old @markers + [marker.after(@events)]
        and every earlier in old @markers { earlier.number < marker.number }
    } else {
      @markers == old @markers
    }
  }

  parsed = @input.parse_next((line, line_number) => @parser.parse(line, line_number))
  @is_at_end = proof_only(parsed is none)
  entry = try parsed
  @events = proof_only(@events + if entry is :event(event) { [event] } else { [] })
  @markers =
    proof_only(@markers + if entry is :marker(marker) { [marker.after(@events)] } else { [] })
  entry
}
