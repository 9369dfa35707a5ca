// Each kind of warning, and the order that they come in.
import server/scenarios { CommandResult, run_command, write_file }
import ../main { example_trace, refused, with_tool, write_recording }
import ./charges { write_late_recording }

pub fn warning_at(place: Str, device: Str) -> Text {
  "drain: {place}: warning: {device} may have been on already; "
    + "declare it with start=on or start=off\n"
}

pub fn shortfall_at(place: Str, device: Str, percent: Int, setting: Str) -> Text {
  "drain: {place}: warning: {device} drew {percent}% of its {setting}; "
    + "look for a lost off, a tail_ms that's too long, or too low a sample rate\n"
}

const started_off_report = """
  Measured 43.2 mJ over 0.400 s, at 10 Hz and 3,000 mV.
  Markers: 2 shared, 0 only in the samples, 0 only in the trace.

  routine          energy (pJ)   share  own code  devices on  idle tails  with callees  calls
  blink         37,200,000,000   86.1%   37.2 mJ           -           -       37.2 mJ      1
  (asleep)       6,006,000,000   13.9%   6.01 mJ           -           -       6.01 mJ      -
  (unassigned)               0    0.0%
  total         43,206,000,000  100.0%

  wakeup cause     energy (pJ)   share  own code  devices on  idle tails  wakeups
  button        37,200,000,000   86.1%   37.2 mJ           -           -        1
  (asleep)       6,006,000,000   13.9%   6.01 mJ           -           -        -
  (unassigned)               0    0.0%
  total         43,206,000,000  100.0%

  """

test "a radio with no start is charged as if it started off, with a warning" with scenarios {
  with_tool(() => {
    write_late_recording("start=off")
    expect run_command("profile samples trace") == CommandResult { stdout: started_off_report }
    as_json = run_command("profile samples trace --json").stdout

    write_late_recording("")
    stderr = warning_at("trace:6", "radio")
    expect run_command("profile samples trace")
      == CommandResult { stdout: started_off_report, stderr }
    expect run_command("profile samples trace --json") == CommandResult { stdout: as_json, stderr }
  })
}

const lost_off_report = """
  Measured 88.8 mJ over 5.000 s, at 10 Hz and 3,000 mV.
  Markers: 2 shared, 0 only in the samples, 0 only in the trace.

  routine          energy (pJ)   share  own code  devices on  idle tails  with callees  calls
  send          86,448,000,000   97.4%   1.20 mJ     85.2 mJ           -       86.4 mJ      1
  draw           2,352,000,000    2.6%   2.35 mJ           -           -       2.35 mJ      1
  (unassigned)               0    0.0%
  total         88,800,000,000  100.0%

  wakeup cause     energy (pJ)   share  own code  devices on  idle tails  wakeups
  report        88,800,000,000  100.0%   3.55 mJ     85.2 mJ           -        1
  (unassigned)               0    0.0%
  total         88,800,000,000  100.0%

  """

test "a lost off is warned of" with scenarios {
  with_tool(() => {
    write_recording(
      "mark 1,100000,{"4000,".repeat(49)}mark 2",
      "device radio on_ua=96000 tail_ua=20000 tail_ms=0,0 mark 1,0 wake report,0 enter send,"
        + "0 on radio,100 exit send,100 enter draw,5000 exit draw,5000 mark 2",
    )
    stderr = shortfall_at("trace:2", "radio", 5, "on_ua")
    expect run_command("profile samples trace") == CommandResult { stdout: lost_off_report, stderr }
    expect run_command("profile samples trace {each("--json", "--top 1")}").stderr == stderr
  })
}

const long_tail_report = """
  Measured 80.4 mJ over 1.000 s, at 10 Hz and 3,000 mV.
  Markers: 2 shared, 0 only in the samples, 0 only in the trace.

  routine           energy (pJ)   share  own code  devices on  idle tails  with callees  calls
  send           51,000,000,000   63.4%   1.20 mJ     28.8 mJ     21.0 mJ       51.0 mJ      1
  take_fix       27,000,000,000   33.6%   1.80 mJ     25.2 mJ           -       27.0 mJ      1
  (no routine)    2,400,000,000    3.0%   2.40 mJ           -           -       2.40 mJ      -
  (unexplained)               0    0.0%
  (unassigned)                0    0.0%
  total          80,400,000,000  100.0%

  wakeup cause      energy (pJ)   share  own code  devices on  idle tails  wakeups
  report         80,400,000,000  100.0%   5.40 mJ     54.0 mJ     21.0 mJ        1
  (unexplained)               0    0.0%
  (unassigned)                0    0.0%
  total          80,400,000,000  100.0%

  """

test "a tail that's declared too long is warned of" with scenarios {
  with_tool(() => {
    write_recording(
      "mark 1,100000,24000,{"4000,".repeat(5)}60000,60000,4000,mark 2",
      "device radio on_ua=96000 tail_ua=20000 tail_ms=900,device gps on_ua=56000 tail_ua=0 tail_ms=0,"
        + "0 mark 1,0 wake report,0 enter send,0 on radio,100 off radio,100 exit send,"
        + "700 enter take_fix,700 on gps,900 off gps,900 exit take_fix,1000 mark 2",
    )
    stderr = shortfall_at("trace:2", "radio", 38, "tail_ua")
    expect run_command("profile samples trace --max-excess 20")
      == CommandResult { stdout: long_tail_report, stderr }
  })
}

const short_burst_report = """
  Measured 408 µJ over 0.010 s, at 100 Hz and 3,000 mV.
  Markers: 2 shared, 0 only in the samples, 0 only in the trace.

  routine       energy (pJ)   share  own code  devices on  idle tails  with callees  calls
  blink         367,200,000   90.0%    367 µJ           -           -        367 µJ      1
  send           40,800,000   10.0%   1.63 µJ     39.2 µJ           -       40.8 µJ      1
  (unassigned)            0    0.0%
  total         408,000,000  100.0%

  wakeup cause  energy (pJ)   share  own code  devices on  idle tails  wakeups
  report        408,000,000  100.0%    369 µJ     39.2 µJ           -        1
  (unassigned)            0    0.0%
  total         408,000,000  100.0%

  """

test "a burst that's shorter than a sample is warned of" with scenarios {
  with_tool(() => {
    write_recording(
      "mark 1,13600,mark 2",
      "device radio on_ua=96000 tail_ua=20000 tail_ms=0,0 mark 1,0 wake report,0 enter send,"
        + "0 on radio,1 off radio,1 exit send,1 enter blink,10 exit blink,10 mark 2",
      instrument: "rate_hz=100 supply_mv=3000",
    )
    stderr = shortfall_at("trace:2", "radio", 13, "on_ua")
    expect run_command("profile samples trace")
      == CommandResult { stdout: short_burst_report, stderr }
  })
}

const noisy_sleep_report = """
  Measured 1.21 mJ over 0.700 s, at 10 Hz and 3,000 mV.
  Markers: 2 shared, 0 only in the samples, 0 only in the trace.

  routine         energy (pJ)   share  own code  devices on  idle tails  with callees  calls
  read          1,200,000,000   99.2%   1.20 mJ           -           -       1.20 mJ      1
  (asleep)          9,600,000    0.8%   9.60 µJ           -           -       9.60 µJ      -
  (unassigned)              0    0.0%
  total         1,209,600,000  100.0%

  wakeup cause    energy (pJ)   share  own code  devices on  idle tails  wakeups
  tick          1,200,000,000   99.2%   1.20 mJ           -           -        1
  (asleep)          9,600,000    0.8%   9.60 µJ           -           -        -
  (unassigned)              0    0.0%
  total         1,209,600,000  100.0%

  unassigned                      energy (pJ)  share  samples  first at
  before the first shared marker            0   0.0%        1   0.000 s
  after the last shared marker              0   0.0%        1   0.600 s

  """

test "negative readings count as 0, with one warning" with scenarios {
  with_tool(() => {
    write_recording(
      "-0,mark 1,4000,-2,22,-4294967295,10,mark 2,-1",
      "0 mark 1,0 wake tick,0 enter read,100 exit read,100 sleep,500 mark 2",
    )
    expect run_command("profile samples trace") == CommandResult {
      stdout: noisy_sleep_report,
      stderr: "drain: samples:5: warning: negative readings count as 0; found 3\n",
    }
  })
}

data Reading { size: u32, has_minus: Bool }

// Puts some readings before the markers, between them and after them.
fn thrice(readings: [Text]) -> Text {
  part = readings.join(",")
  "{part},mark 1,{part},7,7,7,mark 2,{part}"
}

test "any readings give the report that they would with 0 for each negative one" (
  readings: List<Reading>,
) with scenarios {
  signed = readings.map(each => "{if each.has_minus { "-" } else { "" }}{each.size}")
  zeroed = readings.map(each => if each.has_minus { "0" } else { "{each.size}" })
  negatives = readings.count(each => each.has_minus and each.size > 0)
  first = readings.find_where(each => each.has_minus and each.size > 0)
  stderr = if first is some(at) {
    "drain: samples:{at + 2}: warning: negative readings count as 0; found {3 * negatives}\n"
  } else {
    ""
  }

  events = "0 mark 1,50 enter a,250 sleep,{100 * readings.size + 300} mark 2"
  with_tool(() => {
    write_recording(thrice(zeroed), events)
    stdout = run_command("profile samples trace").stdout
    write_recording(thrice(signed), events)
    expect run_command("profile samples trace") == CommandResult { stdout, stderr }
  })
}

test "the samples' warning comes first, and none comes if the trace is refused" with scenarios {
  with_tool(() => {
    events =
      "device a on_ua=9 tail_ua=9 tail_ms=100,0 off a,device b on_ua=9 tail_ua=0 tail_ms=100,"
        + "0 mark 1,0 on b,0 on a,100 off a,100 off b,200 mark 2"
    write_recording("mark 1,0,0,mark 2,-3", events)
    expect run_command("profile samples trace").stderr
      == "drain: samples:6: warning: negative readings count as 0; found 1\n"
        + shortfall_at("trace:2", "a", 0, "on_ua")
        + shortfall_at("trace:2", "a", 0, "tail_ua")
        + warning_at("trace:3", "a")
        + shortfall_at("trace:4", "b", 0, "on_ua")

    write_recording("mark 1,0,0,mark 2,-3", "{events},0 sleep")
    expect run_command("profile samples trace")
      == refused(1, "trace:11: time goes back from 200 to 0")
  })
}

test "--top keeps the warnings" with scenarios {
  with_tool(() => {
    write_late_recording("")
    result = run_command("profile samples trace --top 1")
    expect result.exit_code == 0 and result.stderr == warning_at("trace:6", "radio")
  })
}

test "a name can't send escapes to the terminal" with scenarios {
  with_tool(() => {
    write_file("trace", example_trace.replace("blink", "\u{1b}[2J"))
    expect run_command("profile samples trace").stdout.contains("\u{fffd}[2J")
    write_file(
      "trace",
      example_trace.replace("on radio", "off radio").replace("radio", "\u{1b}[2J"),
    )
    expect run_command("profile samples trace").stderr == warning_at("trace:6", `\x1b[2J`)
  })
}
