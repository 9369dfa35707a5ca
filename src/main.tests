// These tests run the real main on a simulated machine.
import json
import random
import server/scenarios { CommandResult, run_command, start_command, write_file }
import ./model
import ./recordings { samples_text, trace_text }

// The example's figures are round enough to check by hand.
const example_samples: Str = embed "../example/samples.txt"
const example_trace: Str = embed "../example/trace.txt"
const example_report: Str = embed "../example/report.txt"

fn with_tool(scene: fn()) {
  scenarios.run(
    main,
    autostart: false,
    files: [("samples", example_samples), ("trace", example_trace)],
    scene,
  )
}

// Writes a recording whose lines are separated by commas. By default, a sample is 100 ticks, and a
// reading of 1000 is 300 µJ.
fn write_recording(
  readings: Str,
  events: Str,
  instrument: Str = "rate_hz=10 supply_mv=3000",
  board: Str = "clock_hz=1000 awake_ua=4000 asleep_ua=10",
) {
  write_file("samples", samples_text(instrument, readings))
  write_file("trace", trace_text(board, events))
}

fn refused(exit_code: u8, message: Str) -> CommandResult {
  CommandResult { exit_code, stderr: "drain: {message}\n" }
}

test "the example, from files or from standard input" with scenarios {
  with_tool(() => {
    expected = CommandResult { stdout: example_report }
    expect run_command("profile samples trace") == expected
    expect run_command("profile - trace", input: example_samples) == expected
    expect run_command("profile samples -", input: example_trace) == expected
  })
}

test "the example as JSON" with scenarios {
  with_tool(() => {
    found = json.parse(run_command("profile samples trace --json").stdout)
    expect found.at("measured").int() == 43_212_000_000
    expect found.at("markers").at("shared").int() == 2
    expect found.at("routines").item(0).at("with_callees").int() == 42_000_000_000
    expect found.at("causes").item(0).at("name").text() == "report_timer"
    expect found.at("causes").item(0).at("cost").at("idle_tail").int() == 12_000_000_000
    expect found.at("unassigned").item(1).at("reason").text() == "after_last_marker"
  })
}

test "the options decide what can be aligned" with scenarios {
  with_tool(() => {
    expect run_command("profile samples trace --max-span 399ms").stdout.contains("too far apart")
    write_file("trace", example_trace.replace("7400 mark", "7600 mark"))
    expect run_command("profile samples trace").stdout.contains("the clocks disagree")
    expect run_command("profile samples trace --max-drift 200000").stdout
      .contains("send_position  35,130,934,532")
  })
}

test "by default, a span may last a minute, and the clocks may differ by 0.1%" with scenarios {
  with_tool(() => {
    (samples, ticks, reason) = each(
      (6000, 60_000, ""),
      (6000, 60_001, "markers too far apart"),
      (5006, 50_000, ""),  // 60 ms apart, where the drift, a sample and a tick allow 61
      (5006, 49_999, "the clocks disagree"),
    )

    write_recording(
      "mark 1,{"1,".repeat(samples)}mark 2",
      "0 mark 1,{ticks} mark 2",
      instrument: "rate_hz=100 supply_mv=1",
      board: "clock_hz=1000 awake_ua=1 asleep_ua=1",
    )
    result = run_command("profile samples trace")
    expect result.exit_code == 0 and result.stdout.contains(reason)
    expect result.stdout.contains("(no routine)") == reason.is_empty()
  })
}

// A reading of 1 is 1 pJ and a sample is one tick, so the report can be checked by hand.
fn write_busy_recording() {
  write_recording(
    "1,mark 1,100,11,200,60,30,12,5,mark 2,2,2,mark 3,3,3,3,3,3,3,mark 4,3,3,3,3,3,3,"
      + "mark 7,4,4,4,4,4,mark 8,7,7,7",
    "device radio on_ua=90 tail_ua=50 tail_ms=1,0 mark 1,0 wake timer,0 enter main,1 enter log,"
      + "2 exit log,2 enter send,2 on radio,3 off radio,3 exit send,3 wake key,3 enter draw,"
      + "4 exit draw,4 wake timer,4 enter log,5 exit log,5 enter beep,6 exit beep,6 sleep,"
      + "7 mark 2,16 mark 3,20 mark 5,24 mark 6,28 mark 7,29 mark 8",
    instrument: "rate_hz=1000 supply_mv=1",
    board: "clock_hz=1000 awake_ua=10 asleep_ua=5",
  )
}

const busy_report = """
  Measured 500 pJ over 0.030 s, at 1,000 Hz and 1 mV.
  Markers: 5 shared, 1 only in the samples, 2 only in the trace.

  routine       energy (pJ)   share  own code  devices on  idle tails  with callees  calls
  send                  250   50.0%     20 pJ      180 pJ       50 pJ        250 pJ      1
  main                  100   20.0%    100 pJ           -           -        413 pJ      1
  log                    41    8.2%     41 pJ           -           -         41 pJ      2
  beep                   12    2.4%     12 pJ           -           -         12 pJ      1
  draw                   10    2.0%     10 pJ           -           -         10 pJ      1
  (asleep)                5    1.0%      5 pJ           -           -          5 pJ      -
  (unassigned)           82   16.4%
  total                 500  100.0%

  wakeup cause  energy (pJ)   share  own code  devices on  idle tails  wakeups
  timer                 403   80.6%    173 pJ      180 pJ       50 pJ        2
  key                    10    2.0%     10 pJ           -           -        1
  (asleep)                5    1.0%      5 pJ           -           -        -
  (unassigned)           82   16.4%
  total                 500  100.0%

  unassigned                              energy (pJ)  share  samples  first at
  before the first shared marker                    1   0.2%        1   0.000 s
  the clocks disagree (see --max-drift)            24   4.8%        7   0.008 s
  markers too far apart (see --max-span)           36   7.2%       12   0.010 s
  after the last shared marker                     21   4.2%        3   0.027 s

  """

test "a report with callees, repeated calls, missed markers and each kind of gap" with scenarios {
  with_tool(() => {
    write_busy_recording()
    expect run_command("profile samples trace --max-span 10ms")
      == CommandResult { stdout: busy_report }
  })
}

// The radio is sending when this recording begins, and blink never touches it.
fn write_late_recording(start: Str) {
  write_recording(
    "mark 1,100000,24000,20010,10,mark 2",
    "device radio on_ua=96000 tail_ua=20000 tail_ms=200 {start},7000 mark 1,7000 wake button,"
      + "7000 enter blink,7100 off radio,7200 exit blink,7200 sleep,7400 mark 2",
  )
}

const started_on_report = """
  Measured 43.2 mJ over 0.400 s, at 10 Hz and 3,000 mV.
  Markers: 2 shared, 0 only in the samples, 0 only in the trace.

  routine          energy (pJ)   share  own code  devices on  idle tails  with callees  calls
  (no routine)  40,800,000,000   94.4%         -     28.8 mJ     12.0 mJ       40.8 mJ      -
  blink          2,400,000,000    5.6%   2.40 mJ           -           -       2.40 mJ      1
  (asleep)           6,000,000    0.0%   6.00 µJ           -           -       6.00 µJ      -
  (unassigned)               0    0.0%
  total         43,206,000,000  100.0%

  wakeup cause     energy (pJ)   share  own code  devices on  idle tails  wakeups
  (unknown)     40,800,000,000   94.4%         -     28.8 mJ     12.0 mJ        -
  button         2,400,000,000    5.6%   2.40 mJ           -           -        1
  (asleep)           6,000,000    0.0%   6.00 µJ           -           -        -
  (unassigned)               0    0.0%
  total         43,206,000,000  100.0%

  """

test "a bystander doesn't pay for a radio that started on" with scenarios {
  with_tool(() => {
    write_late_recording("start=on")
    expect run_command("profile samples trace") == CommandResult { stdout: started_on_report }
  })
}

const started_off_report = """
  Measured 43.2 mJ over 0.400 s, at 10 Hz and 3,000 mV.
  Markers: 2 shared, 0 only in the samples, 0 only in the trace.

  routine          energy (pJ)   share  own code  devices on  idle tails  with callees  calls
  blink         37,200,000,000   86.1%   37.2 mJ           -           -       37.2 mJ      1
  (asleep)       6,006,000,000   13.9%   6.01 mJ           -           -       6.01 mJ      -
  (unassigned)               0    0.0%
  total         43,206,000,000  100.0%

  wakeup cause     energy (pJ)   share  own code  devices on  idle tails  wakeups
  button        37,200,000,000   86.1%   37.2 mJ           -           -        1
  (asleep)       6,006,000,000   13.9%   6.01 mJ           -           -        -
  (unassigned)               0    0.0%
  total         43,206,000,000  100.0%

  """

fn warning_at(place: Str, device: Str) -> Text {
  "drain: {place}: warning: {device} may have been on already; "
    + "declare it with start=on or start=off\n"
}

test "a radio with no start is charged as if it started off, with a warning" with scenarios {
  with_tool(() => {
    write_late_recording("start=off")
    expect run_command("profile samples trace") == CommandResult { stdout: started_off_report }
    as_json = run_command("profile samples trace --json").stdout

    write_late_recording("")
    stderr = warning_at("trace:6", "radio")
    expect run_command("profile samples trace")
      == CommandResult { stdout: started_off_report, stderr }
    expect run_command("profile samples trace --json") == CommandResult { stdout: as_json, stderr }
  })
}

test "there's no warning when either file is refused" with scenarios {
  with_tool(() => {
    doubtful = example_trace.replace("on radio", "off radio")
    expect run_command("profile samples -", input: doubtful).stderr
      == warning_at("standard input:6", "radio")
    expect run_command("profile samples -", input: "{doubtful}0 sleep")
      == refused(1, "standard input:15: time goes back from 7400 to 0")

    write_file("samples", "{example_samples}mark 3\nmark")
    expect run_command("profile samples -", input: doubtful)
      == refused(1, "samples:15: expected a marker's number after mark")

    write_late_recording("start=idle")
    expect run_command("profile samples trace")
      == refused(1, "trace:2: expected start=on, start=off or nothing after tail_ms=N")
  })
}

const shared_start_report = """
  Measured 72.0 mJ over 0.500 s, at 10 Hz and 3,000 mV.
  Markers: 2 shared, 0 only in the samples, 0 only in the trace.

  routine          energy (pJ)   share  own code  devices on  idle tails  with callees  calls
  (no routine)  49,200,000,000   68.3%         -     43.2 mJ     6.00 mJ       49.2 mJ      -
  send          22,800,000,000   31.7%   2.40 mJ     14.4 mJ     6.00 mJ       22.8 mJ      1
  (asleep)           9,000,000    0.0%   9.00 µJ           -           -       9.00 µJ      -
  (unassigned)               0    0.0%
  total         72,009,000,000  100.0%

  wakeup cause     energy (pJ)   share  own code  devices on  idle tails  wakeups
  (unknown)     49,200,000,000   68.3%         -     43.2 mJ     6.00 mJ        -
  report_timer  22,800,000,000   31.7%   2.40 mJ     14.4 mJ     6.00 mJ        1
  (asleep)           9,000,000    0.0%   9.00 µJ           -           -        -
  (unassigned)               0    0.0%
  total         72,009,000,000  100.0%

  """

test "a routine that's running at a device's declaration pays only for its own use" with scenarios {
  with_tool(() => {
    write_recording(
      "mark 1,100000,100000,20010,20010,10,mark 2",
      "device gps on_ua=25000 tail_ua=6000 tail_ms=500 start=off,"
        + "7000 mark 1,7000 wake report_timer,7000 enter send,"
        + "device radio on_ua=96000 tail_ua=20000 tail_ms=200 start=on,"
        + "7000 off gps,7100 on radio,7200 off radio,7200 exit send,7200 sleep,7500 mark 2",
    )
    expect run_command("profile samples trace") == CommandResult { stdout: shared_start_report }
  })
}

const over_limit_report = """
  Measured 44.4 mJ over 0.500 s, at 10 Hz and 3,000 mV.
  Markers: 3 shared, 0 only in the samples, 1 only in the trace.

  routine          energy (pJ)   share  own code  devices on  idle tails  with callees  calls
  send          12,000,000,000   27.0%         -           -     12.0 mJ       12.0 mJ      1
  blink          1,200,000,000    2.7%   1.20 mJ           -           -       1.20 mJ      1
  (asleep)           6,000,000    0.0%   6.00 µJ           -           -       6.00 µJ      -
  (unassigned)  31,200,000,000   70.3%
  total         44,406,000,000  100.0%

  wakeup cause     energy (pJ)   share  own code  devices on  idle tails  wakeups
  report_timer  12,000,000,000   27.0%         -           -     12.0 mJ        1
  button         1,200,000,000    2.7%   1.20 mJ           -           -        1
  (asleep)           6,000,000    0.0%   6.00 µJ           -           -        -
  (unassigned)  31,200,000,000   70.3%
  total         44,406,000,000  100.0%

  unassigned                             energy (pJ)  share  samples  first at
  too many events (see --max-events)  31,200,000,000  70.3%        2   0.000 s

  """

const at_limit_report = """
  Measured 44.4 mJ over 0.500 s, at 10 Hz and 3,000 mV.
  Markers: 3 shared, 0 only in the samples, 1 only in the trace.

  routine          energy (pJ)   share  own code  devices on  idle tails  with callees  calls
  send          43,200,000,000   97.3%   2.40 mJ     28.8 mJ     12.0 mJ       43.2 mJ      1
  blink          1,200,000,000    2.7%   1.20 mJ           -           -       1.20 mJ      1
  (asleep)           6,000,000    0.0%   6.00 µJ           -           -       6.00 µJ      -
  (unassigned)               0    0.0%
  total         44,406,000,000  100.0%

  wakeup cause     energy (pJ)   share  own code  devices on  idle tails  wakeups
  report_timer  43,200,000,000   97.3%   2.40 mJ     28.8 mJ     12.0 mJ        1
  button         1,200,000,000    2.7%   1.20 mJ           -           -        1
  (asleep)           6,000,000    0.0%   6.00 µJ           -           -        -
  (unassigned)               0    0.0%
  total         44,406,000,000  100.0%

  """

test "a span over --max-events is unassigned, but its events take effect" with scenarios {
  with_tool(() => {
    // The first span has five events, and the second has four.
    write_recording(
      "mark 1,4000,100000,mark 3,24000,20010,10,mark 4",
      "device radio on_ua=96000 tail_ua=20000 tail_ms=200,7000 mark 1,7000 wake report_timer,"
        + "7000 enter send,7100 on radio,7100 mark 2,7200 off radio,7200 exit send,7200 mark 3,"
        + "7200 wake button,# not an event,7200 enter blink,,7300 exit blink,7300 sleep,"
        + "7500 mark 4",
    )
    expect run_command("profile samples trace --max-events 4")
      == CommandResult { stdout: over_limit_report }
    expect run_command("profile samples trace --max-events {each(5, 4_294_967_295)}")
      == CommandResult { stdout: at_limit_report }
  })
}

test "a span that's unassigned for another reason too keeps that one" with scenarios {
  with_tool(() => {
    write_recording(
      "mark 1,4000,4000,4000,mark 2,5000,mark 3,6000,mark 4",
      "0 mark 1,50 enter f,50 exit f,50 mark 2,50 enter f,150 exit f,150 mark 3,150 enter f,"
        + "250 mark 4",
    )

    output = run_command("profile samples trace --max-events 1 --json").stdout
    found = json.parse(output)
    expect found.at("routines").item(0).at("count").int() == 3
    expect found.at("routines").item(0).at("cost").at("code").int() == 1_800_000_000
    expect output.words()
      .list()
      .join("")
      .contains(
        `"unassigned":[{"reason":"clocks_disagree","first_sample":0,"sample_count":3,"energy":3600000000},`
          + `{"reason":"too_many_events","first_sample":3,"sample_count":1,"energy":1500000000}]`
      )
  })
}

const absorbed_report = """
  Measured 4.50 mJ over 0.300 s, at 10 Hz and 3,000 mV.
  Markers: 2 shared, 0 only in the samples, 1 only in the trace.

  routine          energy (pJ)   share  own code  devices on  idle tails  with callees  calls
  f              3,000,000,000   66.7%   3.00 mJ           -           -       3.00 mJ      1
  g              1,500,000,000   33.3%   1.50 mJ           -           -       1.50 mJ      1
  (unexplained)              0    0.0%
  (unassigned)               0    0.0%
  total          4,500,000,000  100.0%

  wakeup cause     energy (pJ)   share  own code  devices on  idle tails  wakeups
  tick           4,500,000,000  100.0%   4.50 mJ           -           -        1
  (unexplained)              0    0.0%
  (unassigned)               0    0.0%
  total          4,500,000,000  100.0%

  """

test "a spike that its stretch's average absorbs is no excess" with scenarios {
  with_tool(() => {
    write_recording(
      "mark 1,9000,1000,5000,mark 3",
      "0 mark 1,0 wake tick,0 enter f,100 mark 2,200 exit f,200 enter g,300 exit g,300 mark 3",
    )
    expect run_command("profile samples trace --max-excess {each(25, 1_000_000)}")
      == CommandResult { stdout: absorbed_report }
    expect not run_command("profile samples trace {each("", "--json")}").stdout
      .contains("unexplained")
  })
}

const short_tail_report = """
  Measured 55.2 mJ over 0.700 s, at 10 Hz and 3,000 mV.
  Markers: 3 shared, 0 only in the samples, 0 only in the trace.

  routine           energy (pJ)   share  own code  devices on  idle tails  with callees  calls
  send           36,000,000,000   65.2%   1.20 mJ     28.8 mJ     6.00 mJ       36.0 mJ      1
  blink           1,440,000,000    2.6%   1.44 mJ           -           -       1.44 mJ      1
  (asleep)           13,200,000    0.0%   13.2 µJ           -           -       13.2 µJ      -
  (unexplained)  17,758,800,000   32.2%
  (unassigned)        3,000,000    0.0%
  total          55,215,000,000  100.0%

  wakeup cause      energy (pJ)   share  own code  devices on  idle tails  wakeups
  report_timer   36,000,000,000   65.2%   1.20 mJ     28.8 mJ     6.00 mJ        1
  button          1,440,000,000    2.6%   1.44 mJ           -           -        1
  (asleep)           13,200,000    0.0%   13.2 µJ           -           -        -
  tick                        0    0.0%         -           -           -        1
  (unexplained)  17,758,800,000   32.2%
  (unassigned)        3,000,000    0.0%
  total          55,215,000,000  100.0%

  unassigned                      energy (pJ)  share  samples  first at
  before the first shared marker    3,000,000   0.0%        1   0.000 s

  unexplained     energy (pJ)  share  excess (µA)  from tick    lasts  first at
  (asleep)     17,758,800,000  32.2%       19,732       7200  0.300 s   0.300 s

  """

test "a tail that's declared too short is one episode, across markers and routines" with scenarios {
  with_tool(() => {
    write_recording(
      "10,mark 1,100000,20010,20010,mark 2,24000,20010,10,mark 3",
      "device radio on_ua=96000 tail_ua=20000 tail_ms=100,7000 mark 1,"
        + "7000 wake report_timer,7000 enter send,7000 on radio,7100 off radio,7100 exit send,"
        + "7100 sleep,7300 mark 2,7300 wake button,7300 enter blink,7400 exit blink,7400 sleep,"
        + "7500 wake tick,7500 sleep,7600 mark 3",
    )
    expect run_command("profile samples trace --max-excess 20")
      == CommandResult { stdout: short_tail_report }

    output =
      run_command("profile samples trace --max-excess 20 --json").stdout.words().list().join("")
    expect output.starts_with(
      `{"instrument":{"rate_hz":10,"supply_mv":3000},"sample_count":7,"measured"`
    )
    expect output.ends_with(
      `"unexplained":{"energy":17758800000,"episode_count":1,"worst":[{"routine":"(asleep)",`
        + `"energy":17758800000,"from_tick":7200,"to_tick":7500,"first_sample":3,"excess_ua":19732}]}}`
    )
  })
}

const many_episodes_report = """
  Measured 21.5 mJ over 1.400 s, at 10 Hz and 3,000 mV.
  Markers: 2 shared, 0 only in the samples, 0 only in the trace.

  routine           energy (pJ)   share  own code  devices on  idle tails  with callees  calls
  (no routine)    8,400,000,000   39.1%   8.40 mJ           -           -       8.40 mJ      -
  a               1,200,000,000    5.6%   1.20 mJ           -           -       1.20 mJ      1
  b               1,200,000,000    5.6%   1.20 mJ           -           -       1.20 mJ      1
  c               1,200,000,000    5.6%   1.20 mJ           -           -       1.20 mJ      1
  d               1,200,000,000    5.6%   1.20 mJ           -           -       1.20 mJ      1
  e               1,200,000,000    5.6%   1.20 mJ           -           -       1.20 mJ      1
  f               1,200,000,000    5.6%   1.20 mJ           -           -       1.20 mJ      1
  g               1,200,000,000    5.6%   1.20 mJ           -           -       1.20 mJ      1
  (unexplained)   4,680,000,000   21.8%
  (unassigned)                0    0.0%
  total          21,480,000,000  100.0%

  wakeup cause      energy (pJ)   share  own code  devices on  idle tails  wakeups
  (unknown)      16,800,000,000   78.2%   16.8 mJ           -           -        -
  (unexplained)   4,680,000,000   21.8%
  (unassigned)                0    0.0%
  total          21,480,000,000  100.0%

  unexplained    energy (pJ)  share  excess (µA)  from tick    lasts  first at
  d            1,500,000,000   7.0%        5,000       1600  0.100 s   0.600 s
  f              900,000,000   4.2%        3,000       1200  0.100 s   0.200 s
  b              900,000,000   4.2%        3,000       2000  0.100 s   1.000 s
  c              600,000,000   2.8%        2,000       1800  0.100 s   0.800 s
  g              300,000,000   1.4%        1,000       1000  0.100 s   0.000 s
  (2 more)       480,000,000   2.2%

  """

test "the five worst episodes are listed, with ties to the earlier" with scenarios {
  with_tool(() => {
    write_recording(
      "mark 1,5000,4000,7000,4000,5000,4000,9000,4000,6000,4000,7000,4000,4600,4000,mark 2",
      "1000 mark 1,1000 enter g,1100 exit g,1200 enter f,1300 exit f,1400 enter e,"
        + "1500 exit e,1600 enter d,1700 exit d,1800 enter c,1900 exit c,2000 enter b,"
        + "2100 exit b,2200 enter a,2300 exit a,2400 mark 2",
    )
    expect run_command("profile samples trace --max-excess 0")
      == CommandResult { stdout: many_episodes_report }
  })
}

const split_episode_report = """
  Measured 22.2 mJ over 0.400 s, at 10 Hz and 3,000 mV.
  Markers: 5 shared, 0 only in the samples, 0 only in the trace.

  routine           energy (pJ)   share  own code  devices on  idle tails  with callees  calls
  f               5,400,000,000   24.3%   5.40 mJ           -           -       5.40 mJ      1
  (unexplained)   1,800,000,000    8.1%
  (unassigned)   15,000,000,000   67.6%
  total          22,200,000,000  100.0%

  wakeup cause      energy (pJ)   share  own code  devices on  idle tails  wakeups
  (unknown)       5,400,000,000   24.3%   5.40 mJ           -           -        -
  (unexplained)   1,800,000,000    8.1%
  (unassigned)   15,000,000,000   67.6%
  total          22,200,000,000  100.0%

  unassigned                                energy (pJ)  share  samples  first at
  the clocks disagree (see --max-drift)  15,000,000,000  67.6%        1   0.100 s

  unexplained    energy (pJ)  share  excess (µA)  from tick    lasts  first at
  f            1,200,000,000   5.4%        2,000        100  0.200 s   0.200 s
  f              600,000,000   2.7%        2,000          0  0.100 s   0.000 s

  """

test "an unassigned sample ends an episode, and is never unexplained" with scenarios {
  with_tool(() => {
    write_recording(
      "mark 1,8000,mark 2,50000,mark 3,9000,mark 4,7000,mark 5",
      "0 mark 1,0 enter f,100 mark 2,100 mark 3,200 mark 4,300 mark 5",
    )
    expect run_command("profile samples trace --max-excess 50")
      == CommandResult { stdout: split_episode_report }
  })
}

const on_again_report = """
  Measured 135 mJ over 0.400 s, at 10 Hz and 3,000 mV.
  Markers: 2 shared, 0 only in the samples, 0 only in the trace.

  routine            energy (pJ)   share  own code  devices on  idle tails  with callees  calls
  send           130,800,000,000   96.7%   5.23 mJ      126 mJ           -        131 mJ      1
  report                       0    0.0%         -           -           -        131 mJ      1
  (unexplained)    4,500,000,000    3.3%
  (unassigned)                 0    0.0%
  total          135,300,000,000  100.0%

  wakeup cause       energy (pJ)   share  own code  devices on  idle tails  wakeups
  report_timer   130,800,000,000   96.7%   5.23 mJ      126 mJ           -        1
  (unexplained)    4,500,000,000    3.3%
  (unassigned)                 0    0.0%
  total          135,300,000,000  100.0%

  unexplained    energy (pJ)  share  excess (µA)  from tick    lasts  first at
  send         4,500,000,000   3.3%       10,000          0  0.150 s   0.000 s

  """

test "an episode may end with a tail, while the device is on again" with scenarios {
  with_tool(() => {
    write_recording(
      "mark 1,100000,160000,90000,101000,mark 2",
      "device radio on_ua=96000 tail_ua=20000 tail_ms=150 start=on,0 mark 1,"
        + "0 wake report_timer,0 enter report,0 enter send,0 off radio,0 on radio,400 mark 2",
    )
    expect run_command("profile samples trace --max-excess 10")
      == CommandResult { stdout: on_again_report }
  })
}

test "an excess may be more microamps than an Int holds" with scenarios {
  with_tool(() => {
    write_recording(
      "mark 1,4294967295,mark 2",
      "0 mark 1,1 mark 2",
      instrument: "rate_hz=1 supply_mv=1",
      board: "clock_hz=4294967295 awake_ua=1 asleep_ua=1",
    )
    command = "profile samples trace --max-excess 0"
    expect run_command(command).stdout.contains(" 18,446,744,060,824,649,730 ")
    expect run_command("{command} --json").stdout.contains(`"excess_ua": 18446744060824649730`)
  })
}

// Two of its five routines, and two of its five causes, are charged nothing.
fn write_wrapped_recording() {
  write_recording(
    "10,mark 1,100000,20010,24000,10,mark 2",
    "device radio on_ua=96000 tail_ua=20000 tail_ms=200,7000 mark 1,7000 wake report_timer,"
      + "7000 enter report,7000 enter send,7000 on radio,7100 off radio,7100 exit send,"
      + "7100 enter schedule_the_next_report,7100 exit schedule_the_next_report,7100 exit report,"
      + "7100 sleep,7200 wake button,7200 enter blink,7300 exit blink,"
      + "7300 wake watchdog_early_warning,7300 wake tick,7300 sleep,7400 mark 2",
  )
}

const top_three_report = """
  Measured 43.2 mJ over 0.500 s, at 10 Hz and 3,000 mV.
  Markers: 2 shared, 0 only in the samples, 0 only in the trace.

  routine          energy (pJ)   share  own code  devices on  idle tails  with callees  calls
  send          42,000,000,000   97.2%   1.20 mJ     28.8 mJ     12.0 mJ       42.0 mJ      1
  blink          1,200,000,000    2.8%   1.20 mJ           -           -       1.20 mJ      1
  (asleep)           6,000,000    0.0%   6.00 µJ           -           -       6.00 µJ      -
  (unassigned)       3,000,000    0.0%
  total         43,209,000,000  100.0%

  wakeup cause     energy (pJ)   share  own code  devices on  idle tails  wakeups
  report_timer  42,000,000,000   97.2%   1.20 mJ     28.8 mJ     12.0 mJ        1
  button         1,200,000,000    2.8%   1.20 mJ           -           -        1
  (asleep)           6,000,000    0.0%   6.00 µJ           -           -        -
  (unassigned)       3,000,000    0.0%
  total         43,209,000,000  100.0%

  unassigned                      energy (pJ)  share  samples  first at
  before the first shared marker    3,000,000   0.0%        1   0.000 s

  """

const top_four_report = """
  Measured 43.2 mJ over 0.500 s, at 10 Hz and 3,000 mV.
  Markers: 2 shared, 0 only in the samples, 0 only in the trace.

  routine          energy (pJ)   share  own code  devices on  idle tails  with callees  calls
  send          42,000,000,000   97.2%   1.20 mJ     28.8 mJ     12.0 mJ       42.0 mJ      1
  blink          1,200,000,000    2.8%   1.20 mJ           -           -       1.20 mJ      1
  (asleep)           6,000,000    0.0%   6.00 µJ           -           -       6.00 µJ      -
  report                     0    0.0%         -           -           -       42.0 mJ      1
  (unassigned)       3,000,000    0.0%
  total         43,209,000,000  100.0%

  wakeup cause     energy (pJ)   share  own code  devices on  idle tails  wakeups
  report_timer  42,000,000,000   97.2%   1.20 mJ     28.8 mJ     12.0 mJ        1
  button         1,200,000,000    2.8%   1.20 mJ           -           -        1
  (asleep)           6,000,000    0.0%   6.00 µJ           -           -        -
  tick                       0    0.0%         -           -           -        1
  (unassigned)       3,000,000    0.0%
  total         43,209,000,000  100.0%

  unassigned                      energy (pJ)  share  samples  first at
  before the first shared marker    3,000,000   0.0%        1   0.000 s

  """

const uncut_report = """
  Measured 43.2 mJ over 0.500 s, at 10 Hz and 3,000 mV.
  Markers: 2 shared, 0 only in the samples, 0 only in the trace.

  routine                      energy (pJ)   share  own code  devices on  idle tails  with callees  calls
  send                      42,000,000,000   97.2%   1.20 mJ     28.8 mJ     12.0 mJ       42.0 mJ      1
  blink                      1,200,000,000    2.8%   1.20 mJ           -           -       1.20 mJ      1
  (asleep)                       6,000,000    0.0%   6.00 µJ           -           -       6.00 µJ      -
  report                                 0    0.0%         -           -           -       42.0 mJ      1
  schedule_the_next_report               0    0.0%         -           -           -          0 pJ      1
  (unassigned)                   3,000,000    0.0%
  total                     43,209,000,000  100.0%

  wakeup cause               energy (pJ)   share  own code  devices on  idle tails  wakeups
  report_timer            42,000,000,000   97.2%   1.20 mJ     28.8 mJ     12.0 mJ        1
  button                   1,200,000,000    2.8%   1.20 mJ           -           -        1
  (asleep)                     6,000,000    0.0%   6.00 µJ           -           -        -
  tick                                 0    0.0%         -           -           -        1
  watchdog_early_warning               0    0.0%         -           -           -        1
  (unassigned)                 3,000,000    0.0%
  total                   43,209,000,000  100.0%

  unassigned                      energy (pJ)  share  samples  first at
  before the first shared marker    3,000,000   0.0%        1   0.000 s

  """

test "--top names the first rows, with ties to the earlier name" with scenarios {
  with_tool(() => {
    write_wrapped_recording()
    expect run_command("profile samples trace --top 3")
      == CommandResult { stdout: top_three_report }
    expect run_command("profile samples trace --top 4") == CommandResult { stdout: top_four_report }
    expect run_command("profile samples trace {each("", "--top 5", "--top 4294967295")}")
      == CommandResult { stdout: uncut_report }
  })
}

const top_four_json = `{"instrument":{"rate_hz":10,"supply_mv":3000},"sample_count":5,`
  + `"measured":43209000000,"markers":{"shared":2,"only_in_samples":0,"only_in_trace":0},`
  + `"routines":[{"name":"send","count":1,"cost":{"code":1200000000,"device_on":28800000000,`
  + `"idle_tail":12000000000},"with_callees":42000000000},`
  + `{"name":"blink","count":1,"cost":{"code":1200000000,"device_on":0,"idle_tail":0},`
  + `"with_callees":1200000000},`
  + `{"name":"(asleep)","count":0,"cost":{"code":6000000,"device_on":0,"idle_tail":0},`
  + `"with_callees":6000000},`
  + `{"name":"report","count":1,"cost":{"code":0,"device_on":0,"idle_tail":0},`
  + `"with_callees":42000000000}],`
  + `"causes":[{"name":"report_timer","count":1,`
  + `"cost":{"code":1200000000,"device_on":28800000000,"idle_tail":12000000000}},`
  + `{"name":"button","count":1,"cost":{"code":1200000000,"device_on":0,"idle_tail":0}},`
  + `{"name":"(asleep)","count":0,"cost":{"code":6000000,"device_on":0,"idle_tail":0}},`
  + `{"name":"tick","count":1,"cost":{"code":0,"device_on":0,"idle_tail":0}}],`
  + `"unassigned":[{"reason":"before_first_marker","first_sample":0,"sample_count":1,`
  + `"energy":3000000}]}`

test "--top names the same rows in JSON" with scenarios {
  with_tool(() => {
    write_wrapped_recording()
    expect run_command("profile samples trace --top 4 --json")
      == CommandResult { stdout: json.pretty(top_four_json) + "\n" }
  })
}

const top_one_report = """
  Measured 43.2 mJ over 0.500 s, at 10 Hz and 3,000 mV.
  Markers: 2 shared, 0 only in the samples, 0 only in the trace.

  routine          energy (pJ)   share  own code  devices on  idle tails  with callees  calls
  send          42,000,000,000   97.2%   1.20 mJ     28.8 mJ     12.0 mJ       42.0 mJ      1
  (4 more)       1,206,000,000    2.8%
  (unassigned)       3,000,000    0.0%
  total         43,209,000,000  100.0%

  wakeup cause     energy (pJ)   share  own code  devices on  idle tails  wakeups
  report_timer  42,000,000,000   97.2%   1.20 mJ     28.8 mJ     12.0 mJ        1
  (4 more)       1,206,000,000    2.8%
  (unassigned)       3,000,000    0.0%
  total         43,209,000,000  100.0%

  unassigned                      energy (pJ)  share  samples  first at
  before the first shared marker    3,000,000   0.0%        1   0.000 s

  """

test "the rankings still add up when --top leaves out some energy" with scenarios {
  with_tool(() => {
    write_wrapped_recording()
    expect run_command("profile samples trace --top 1") == CommandResult { stdout: top_one_report }

    output = run_command("profile samples trace --top 1 --json").stdout.words().list().join("")
    expect output.contains(`],"other_routines":{"row_count":4,"energy":1206000000},"causes":[`)
    expect output.contains(`],"other_causes":{"row_count":4,"energy":1206000000},"unassigned":[`)
  })
}

const two_more_report = """
  Measured 43.2 mJ over 0.400 s, at 10 Hz and 3,000 mV.
  Markers: 2 shared, 0 only in the samples, 0 only in the trace.

  routine          energy (pJ)   share  own code  devices on  idle tails  with callees  calls
  send          42,000,000,000   97.2%   1.20 mJ     28.8 mJ     12.0 mJ       42.0 mJ      1
  (2 more)       1,206,000,000    2.8%
  (unassigned)               0    0.0%
  total         43,206,000,000  100.0%

  wakeup cause     energy (pJ)   share  own code  devices on  idle tails  wakeups
  report        42,000,000,000   97.2%   1.20 mJ     28.8 mJ     12.0 mJ        1
  (2 more)       1,206,000,000    2.8%
  (unassigned)               0    0.0%
  total         43,206,000,000  100.0%

  """

test "the rows that --top leaves out are one row in each ranking" with scenarios {
  with_tool(() => {
    write_recording(
      "mark 1,100000,24000,20010,10,mark 2",
      "device radio on_ua=96000 tail_ua=20000 tail_ms=200,0 mark 1,0 wake report,0 enter send,"
        + "0 on radio,100 off radio,100 exit send,100 sleep,100 wake button,100 enter blink,"
        + "200 exit blink,200 sleep,400 mark 2",
    )
    expect run_command("profile samples trace --top 1") == CommandResult { stdout: two_more_report }
  })
}

test "--top cuts each ranking by itself, and a caller keeps its unnamed callees" with scenarios {
  with_tool(() => {
    write_busy_recording()
    output = run_command("profile samples trace --max-span 10ms --top 2").stdout
    expect output.contains("413 pJ      1\n(4 more)               68   13.6%\n(unassigned)")
    expect output.contains("-        1\n(1 more)                5    1.0%\n(unassigned)")
  })
}

const top_with_excess_report = """
  Measured 5.10 mJ over 0.300 s, at 10 Hz and 3,000 mV.
  Markers: 2 shared, 0 only in the samples, 0 only in the trace.

  routine          energy (pJ)   share  own code  devices on  idle tails  with callees  calls
  (no routine)   2,400,000,000   47.1%   2.40 mJ           -           -       2.40 mJ      -
  read_gps       1,500,000,000   29.4%   1.50 mJ           -           -       1.50 mJ      1
  (unexplained)  1,200,000,000   23.5%
  (unassigned)               0    0.0%
  total          5,100,000,000  100.0%

  wakeup cause     energy (pJ)   share  own code  devices on  idle tails  wakeups
  (unknown)      3,900,000,000   76.5%   3.90 mJ           -           -        -
  tick                       0    0.0%         -           -           -        1
  (unexplained)  1,200,000,000   23.5%
  (unassigned)               0    0.0%
  total          5,100,000,000  100.0%

  unexplained    energy (pJ)  share  excess (µA)  from tick    lasts  first at
  read_gps     1,200,000,000  23.5%        4,000        200  0.100 s   0.200 s

  """

test "(unexplained) doesn't count towards --top, and an episode keeps its routine" with scenarios {
  with_tool(() => {
    write_recording(
      "mark 1,4000,4000,9000,mark 2",
      "0 mark 1,200 enter poll,200 enter read_gps,300 exit read_gps,300 exit poll,"
        + "300 wake tick,300 mark 2",
    )
    expect run_command("profile samples trace --top 2 --max-excess 25")
      == CommandResult { stdout: top_with_excess_report }

    output = run_command("profile samples trace --top 1 --max-excess 25").stdout
    expect output.contains("\n(2 more)       1,500,000,000   29.4%\n(unexplained)")
    expect output.count(" more)") == 1  // The cause that's left out was charged nothing.
    expect output.lines().last_items(2) == top_with_excess_report.lines().last_items(2)
  })
}

const top_of_nothing_report = """
  Measured 2.40 mJ over 0.200 s, at 10 Hz and 3,000 mV.
  Markers: 0 shared, 1 only in the samples, 1 only in the trace.

  routine         energy (pJ)   share  own code  devices on  idle tails  with callees  calls
  a                         0    0.0%         -           -           -          0 pJ      1
  (unassigned)  2,400,000,000  100.0%
  total         2,400,000,000  100.0%

  wakeup cause    energy (pJ)   share  own code  devices on  idle tails  wakeups
  button                    0    0.0%         -           -           -        1
  (unassigned)  2,400,000,000  100.0%
  total         2,400,000,000  100.0%

  unassigned                   energy (pJ)   share  samples  first at
  the files share no marker  2,400,000,000  100.0%        2   0.000 s

  """

test "--top goes by name when nothing is charged" with scenarios {
  with_tool(() => {
    write_recording(
      "4000,mark 1,4000",
      "0 wake tick,0 enter c,10 enter b,20 wake button,20 enter a,100 mark 2",
    )
    expect run_command("profile samples trace --top 1")
      == CommandResult { stdout: top_of_nothing_report }
  })
}

test "--top keeps the warnings" with scenarios {
  with_tool(() => {
    write_late_recording("")
    result = run_command("profile samples trace --top 1")
    expect result.exit_code == 0 and result.stderr == warning_at("trace:6", "radio")
  })
}

const brief_interrupt_report = """
  Measured 214 mJ over 1.000 s, at 10 Hz and 3,000 mV.
  Markers: 2 shared, 0 only in the samples, 0 only in the trace.

  routine           energy (pJ)   share  own code  devices on  idle tails  with callees  calls
  send          212,400,000,000   99.4%   10.8 mJ      202 mJ           -        214 mJ      1
  isr             1,200,000,000    0.6%   1.20 mJ           -           -       1.20 mJ      1
  (unassigned)                0    0.0%
  total         213,600,000,000  100.0%

  wakeup cause      energy (pJ)   share  own code  devices on  idle tails  wakeups
  report        212,400,000,000   99.4%   10.8 mJ      202 mJ           -        1
  tick            1,200,000,000    0.6%   1.20 mJ           -           -        1
  (unassigned)                0    0.0%
  total         213,600,000,000  100.0%

  """

test "the cause that woke the board pays for what follows an interrupt" with scenarios {
  with_tool(() => {
    write_recording(
      "mark 1,{"4000,".repeat(3)}{"100000,".repeat(7)}mark 2",
      "device radio on_ua=96000 tail_ua=20000 tail_ms=0,0 mark 1,0 wake report,0 enter send,"
        + "100 wake tick,100 enter isr,200 exit isr,300 on radio,1000 off radio,1000 exit send,"
        + "1000 mark 2",
    )
    expect run_command("profile samples trace") == CommandResult { stdout: brief_interrupt_report }
  })
}

const nested_interrupts_report = """
  Measured 5.67 mJ over 1.300 s, at 10 Hz and 3,000 mV.
  Markers: 2 shared, 0 only in the samples, 0 only in the trace.

  routine         energy (pJ)   share  own code  devices on  idle tails  with callees  calls
  main          1,920,000,000   33.8%   1.92 mJ           -           -       5.01 mJ      1
  isr           1,170,000,000   20.6%   1.17 mJ           -           -       1.95 mJ      1
  idle          1,140,000,000   20.1%   1.14 mJ           -           -       1.14 mJ      1
  (no routine)    660,000,000   11.6%    660 µJ           -           -        660 µJ      -
  copy            420,000,000    7.4%    420 µJ           -           -        420 µJ      1
  count           360,000,000    6.3%    360 µJ           -           -        360 µJ      1
  (asleep)          3,000,000    0.1%   3.00 µJ           -           -       3.00 µJ      -
  (unassigned)              0    0.0%
  total         5,673,000,000  100.0%

  wakeup cause    energy (pJ)   share  own code  devices on  idle tails  wakeups
  tick          2,580,000,000   45.5%   2.58 mJ           -           -        2
  button        1,890,000,000   33.3%   1.89 mJ           -           -        1
  (unknown)       780,000,000   13.7%    780 µJ           -           -        -
  dma             420,000,000    7.4%    420 µJ           -           -        1
  (asleep)          3,000,000    0.1%   3.00 µJ           -           -        -
  uart                      0    0.0%         -           -           -        1
  (unassigned)              0    0.0%
  total         5,673,000,000  100.0%

  """

test "interrupts nest, one exit may end several, and a sleep ends them all" with scenarios {
  with_tool(() => {
    write_recording(
      "mark 1,1000,1100,1200,1300,1400,1500,1600,1700,1800,10,2000,2100,2200,mark 2",
      "0 mark 1,0 enter main,100 wake tick,100 enter isr,200 enter count,300 exit count,"
        + "400 wake uart,400 wake dma,400 enter copy,500 exit copy,600 exit isr,700 wake tick,"
        + "800 enter idle,900 sleep,1000 wake button,1100 exit idle,1200 exit main,1300 mark 2",
    )
    expect run_command("profile samples trace")
      == CommandResult { stdout: nested_interrupts_report }
  })
}

fn shortfall_at(place: Str, device: Str, percent: Int, setting: Str) -> Text {
  "drain: {place}: warning: {device} drew {percent}% of its {setting}; "
    + "look for a lost off, a tail_ms that's too long, or too low a sample rate\n"
}

const lost_off_report = """
  Measured 88.8 mJ over 5.000 s, at 10 Hz and 3,000 mV.
  Markers: 2 shared, 0 only in the samples, 0 only in the trace.

  routine          energy (pJ)   share  own code  devices on  idle tails  with callees  calls
  send          86,448,000,000   97.4%   1.20 mJ     85.2 mJ           -       86.4 mJ      1
  draw           2,352,000,000    2.6%   2.35 mJ           -           -       2.35 mJ      1
  (unassigned)               0    0.0%
  total         88,800,000,000  100.0%

  wakeup cause     energy (pJ)   share  own code  devices on  idle tails  wakeups
  report        88,800,000,000  100.0%   3.55 mJ     85.2 mJ           -        1
  (unassigned)               0    0.0%
  total         88,800,000,000  100.0%

  """

test "a lost off is warned of" with scenarios {
  with_tool(() => {
    write_recording(
      "mark 1,100000,{"4000,".repeat(49)}mark 2",
      "device radio on_ua=96000 tail_ua=20000 tail_ms=0,0 mark 1,0 wake report,0 enter send,"
        + "0 on radio,100 exit send,100 enter draw,5000 exit draw,5000 mark 2",
    )
    stderr = shortfall_at("trace:2", "radio", 5, "on_ua")
    expect run_command("profile samples trace") == CommandResult { stdout: lost_off_report, stderr }
    expect run_command("profile samples trace {each("--json", "--top 1")}").stderr == stderr
  })
}

const long_tail_report = """
  Measured 80.4 mJ over 1.000 s, at 10 Hz and 3,000 mV.
  Markers: 2 shared, 0 only in the samples, 0 only in the trace.

  routine           energy (pJ)   share  own code  devices on  idle tails  with callees  calls
  send           51,000,000,000   63.4%   1.20 mJ     28.8 mJ     21.0 mJ       51.0 mJ      1
  take_fix       27,000,000,000   33.6%   1.80 mJ     25.2 mJ           -       27.0 mJ      1
  (no routine)    2,400,000,000    3.0%   2.40 mJ           -           -       2.40 mJ      -
  (unexplained)               0    0.0%
  (unassigned)                0    0.0%
  total          80,400,000,000  100.0%

  wakeup cause      energy (pJ)   share  own code  devices on  idle tails  wakeups
  report         80,400,000,000  100.0%   5.40 mJ     54.0 mJ     21.0 mJ        1
  (unexplained)               0    0.0%
  (unassigned)                0    0.0%
  total          80,400,000,000  100.0%

  """

test "a tail that's declared too long is warned of" with scenarios {
  with_tool(() => {
    write_recording(
      "mark 1,100000,24000,{"4000,".repeat(5)}60000,60000,4000,mark 2",
      "device radio on_ua=96000 tail_ua=20000 tail_ms=900,device gps on_ua=56000 tail_ua=0 tail_ms=0,"
        + "0 mark 1,0 wake report,0 enter send,0 on radio,100 off radio,100 exit send,"
        + "700 enter take_fix,700 on gps,900 off gps,900 exit take_fix,1000 mark 2",
    )
    stderr = shortfall_at("trace:2", "radio", 38, "tail_ua")
    expect run_command("profile samples trace --max-excess 20")
      == CommandResult { stdout: long_tail_report, stderr }
  })
}

const short_burst_report = """
  Measured 408 µJ over 0.010 s, at 100 Hz and 3,000 mV.
  Markers: 2 shared, 0 only in the samples, 0 only in the trace.

  routine       energy (pJ)   share  own code  devices on  idle tails  with callees  calls
  blink         367,200,000   90.0%    367 µJ           -           -        367 µJ      1
  send           40,800,000   10.0%   1.63 µJ     39.2 µJ           -       40.8 µJ      1
  (unassigned)            0    0.0%
  total         408,000,000  100.0%

  wakeup cause  energy (pJ)   share  own code  devices on  idle tails  wakeups
  report        408,000,000  100.0%    369 µJ     39.2 µJ           -        1
  (unassigned)            0    0.0%
  total         408,000,000  100.0%

  """

test "a burst that's shorter than a sample is warned of" with scenarios {
  with_tool(() => {
    write_recording(
      "mark 1,13600,mark 2",
      "device radio on_ua=96000 tail_ua=20000 tail_ms=0,0 mark 1,0 wake report,0 enter send,"
        + "0 on radio,1 off radio,1 exit send,1 enter blink,10 exit blink,10 mark 2",
      instrument: "rate_hz=100 supply_mv=3000",
    )
    stderr = shortfall_at("trace:2", "radio", 13, "on_ua")
    expect run_command("profile samples trace")
      == CommandResult { stdout: short_burst_report, stderr }
  })
}

test "the warnings agree with a plain model" (seed: u32) with scenarios {
  var rng = random.new(seed)
  made = model.random_recording(edit rng)
  max_events = rng.between(1, 40)
  max_excess: Percent? = if rng.below(2) == 0 { none } else { rng.below(200) }
  options = "--max-span {model.max_span_ms}ms --max-drift 50000 --max-events {max_events} "
    + if max_excess is some(percent) { "--max-excess {percent}" } else { "" }

  with_tool(() => {
    write_file("samples", made.samples_file)
    write_file("trace", made.trace_file)
    result = run_command("profile samples trace {options}")

    var expected = ""
    for doubt in model.doubts(made, max_events, max_excess) {
      match doubt {
        :on_already(line, device) => expected.add(warning_at("trace:{line}", device))
        :drew(line, device, setting, least, most) => {
          lower = shortfall_at("trace:{line}", device, least, setting)
          percent = if result.stderr.contains(lower) { least } else { most }
          if percent < 50 {
            expected.add(shortfall_at("trace:{line}", device, percent, setting))
          }
        }
      }
    }

    expect result.exit_code == 0 and result.stderr == expected
  })
}

const noisy_sleep_report = """
  Measured 1.21 mJ over 0.700 s, at 10 Hz and 3,000 mV.
  Markers: 2 shared, 0 only in the samples, 0 only in the trace.

  routine         energy (pJ)   share  own code  devices on  idle tails  with callees  calls
  read          1,200,000,000   99.2%   1.20 mJ           -           -       1.20 mJ      1
  (asleep)          9,600,000    0.8%   9.60 µJ           -           -       9.60 µJ      -
  (unassigned)              0    0.0%
  total         1,209,600,000  100.0%

  wakeup cause    energy (pJ)   share  own code  devices on  idle tails  wakeups
  tick          1,200,000,000   99.2%   1.20 mJ           -           -        1
  (asleep)          9,600,000    0.8%   9.60 µJ           -           -        -
  (unassigned)              0    0.0%
  total         1,209,600,000  100.0%

  unassigned                      energy (pJ)  share  samples  first at
  before the first shared marker            0   0.0%        1   0.000 s
  after the last shared marker              0   0.0%        1   0.600 s

  """

test "negative readings count as 0, with one warning" with scenarios {
  with_tool(() => {
    write_recording(
      "-0,mark 1,4000,-2,22,-4294967295,10,mark 2,-1",
      "0 mark 1,0 wake tick,0 enter read,100 exit read,100 sleep,500 mark 2",
    )
    expect run_command("profile samples trace") == CommandResult {
      stdout: noisy_sleep_report,
      stderr: "drain: samples:5: warning: negative readings count as 0; found 3\n",
    }
  })
}

data Reading { size: u32, has_minus: Bool }

// Puts some readings before the markers, between them and after them.
fn thrice(readings: [Text]) -> Text {
  part = readings.join(",")
  "{part},mark 1,{part},7,7,7,mark 2,{part}"
}

test "any readings give the report that they would with 0 for each negative one" (
  readings: List<Reading>,
) with scenarios {
  signed = readings.map(each => "{if each.has_minus { "-" } else { "" }}{each.size}")
  zeroed = readings.map(each => if each.has_minus { "0" } else { "{each.size}" })
  negatives = readings.count(each => each.has_minus and each.size > 0)
  first = readings.find_where(each => each.has_minus and each.size > 0)
  stderr = if first is some(at) {
    "drain: samples:{at + 2}: warning: negative readings count as 0; found {3 * negatives}\n"
  } else {
    ""
  }

  events = "0 mark 1,50 enter a,250 sleep,{100 * readings.size + 300} mark 2"
  with_tool(() => {
    write_recording(thrice(zeroed), events)
    stdout = run_command("profile samples trace").stdout
    write_recording(thrice(signed), events)
    expect run_command("profile samples trace") == CommandResult { stdout, stderr }
  })
}

test "the samples' warning comes first, and none comes if the trace is refused" with scenarios {
  with_tool(() => {
    events =
      "device a on_ua=9 tail_ua=9 tail_ms=100,0 off a,device b on_ua=9 tail_ua=0 tail_ms=100,"
        + "0 mark 1,0 on b,0 on a,100 off a,100 off b,200 mark 2"
    write_recording("mark 1,0,0,mark 2,-3", events)
    expect run_command("profile samples trace").stderr
      == "drain: samples:6: warning: negative readings count as 0; found 1\n"
        + shortfall_at("trace:2", "a", 0, "on_ua")
        + shortfall_at("trace:2", "a", 0, "tail_ua")
        + warning_at("trace:3", "a")
        + shortfall_at("trace:4", "b", 0, "on_ua")

    write_recording("mark 1,0,0,mark 2,-3", "{events},0 sleep")
    expect run_command("profile samples trace")
      == refused(1, "trace:11: time goes back from 200 to 0")
  })
}

test "a reading that's too low is refused, with no warning" with scenarios {
  with_tool(() => {
    write_recording("mark 1,10,-2,-4294967296,mark 2", "0 sleep,0 mark 1,300 mark 2")
    expect run_command("profile samples trace") == refused(
      1,
      "samples:5: expected mark N, or a current from -4294967295 to 4294967295 microamps",
    )
  })
}

test "a recording with no samples has an empty report" with scenarios {
  with_tool(() => {
    write_file("samples", "samples rate_hz=1 supply_mv=1")
    result = run_command("profile samples trace")
    expect result.exit_code == 0 and result.stdout.starts_with("Measured 0 pJ over 0.000 s")
  })
}

test "a name can't send escapes to the terminal" with scenarios {
  with_tool(() => {
    write_file("trace", example_trace.replace("blink", "\u{1b}[2J"))
    expect run_command("profile samples trace").stdout.contains("\u{fffd}[2J")
    write_file(
      "trace",
      example_trace.replace("on radio", "off radio").replace("radio", "\u{1b}[2J"),
    )
    expect run_command("profile samples trace").stderr == warning_at("trace:6", `\x1b[2J`)
  })
}

test "a mistake is refused with no report, even after the last marker" with scenarios {
  with_tool(() => {
    expect run_command("profile samples -", input: "{example_trace}7399 wake x\n")
      == refused(1, "standard input:15: time goes back from 7400 to 7399")
    expect run_command("profile - trace", input: "{example_samples}mark 0\n") == refused(
      1,
      "standard input:14: marker 0 comes after marker 2, but the numbers have to rise",
    )
    expect run_command("profile trace samples")
      == refused(1, "trace:1: expected the header: samples rate_hz=N supply_mv=N")
  })
}

test "zeros in place of some lines are refused, even in a name or a comment" with scenarios {
  with_tool(() => {
    zeros = "\u{0}".repeat(80)
    radio_use = "7000 enter send_position\n7000 on radio\n7100 off radio\n7100 exit send_position\n"
    expect run_command(
      "profile samples -",
      input: example_trace.replace("\n{radio_use}", "{zeros}\n"),
    ) == refused(1, "standard input:4: the line has a 0x00 or 0xFF byte, so it's damaged")
    expect run_command("profile - trace", input: example_samples.replace("\n100000\n", zeros))
      == refused(1, "standard input:5: the line has a 0x00 or 0xFF byte, so it's damaged")
  })
}

test "a wrong command line exits with 2" with scenarios {
  with_tool(() => {
    expect run_command("profile x trace") == refused(2, "x: no such file or folder")
    expect run_command("profile - -")
      == refused(2, "only one of the files can be standard input (see --help)")
    expect run_command("--help").stdout.contains("usage")
  })
}

test "an option that takes a whole number refuses any that's outside its range" with scenarios {
  with_tool(() => {
    (option, operand, least, most) = each(
      ("--max-events", "N", 1, 4_294_967_295),
      ("--max-excess", "PERCENT", 0, 1_000_000),
      ("--top", "N", 1, 4_294_967_295),
    )

    for wrong in ["{least - 1}", "{most + 1}", "-1", "1.5", "20%", "many", ""] {
      result = run_command("profile samples trace {option} {wrong}")
      expect result.exit_code == 2 and result.stdout == "" and result.stderr.contains(option)
    }

    expect run_command("profile --help").stdout.contains("{option} {operand}")
  })
}

test "a simulated recording can be profiled" with scenarios {
  with_tool(() => {
    expect run_command("simulate s t --seconds 25 --rate 100") == CommandResult {}
    result = run_command("profile s t")
    expect result.exit_code == 0 and result.stdout.lines()[4].starts_with("send_position")
    expect run_command("simulate {each("s ./s", "new ./new")} --seconds 1")
      == refused(2, "SAMPLES and TRACE are the same file (see --help)")
    expect run_command("simulate s t --rate 10000001").exit_code == 2
    expect run_command("simulate s nowhere/t").exit_code == 3
  })
}

test "a reader that goes away ends the tool with 141" with scenarios {
  with_tool(() => {
    process = start_command("profile samples trace")
    process.close_output()
    expect process.wait_for_exit(1m) == 141
  })
}
