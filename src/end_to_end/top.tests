// What --top names, and how it shows the rest.
import json
import server/scenarios { CommandResult, read_file, run_command }
import ../main { with_tool, write_recording }
import ./charges { write_busy_recording }
import ./warnings { warning_at }

// Two of its five routines, and two of its five causes, are charged nothing.
fn write_wrapped_recording() {
  write_recording(
    "10,mark 1,100000,20010,24000,10,mark 2",
    "device radio on_ua=96000 tail_ua=20000 tail_ms=200,7000 mark 1,7000 wake report_timer,"
      + "7000 enter report,7000 enter send,7000 on radio,7100 off radio,7100 exit send,"
      + "7100 enter schedule_the_next_report,7100 exit schedule_the_next_report,7100 exit report,"
      + "7100 sleep,7200 wake button,7200 enter blink,7300 exit blink,"
      + "7300 wake watchdog_early_warning,7300 wake tick,7300 sleep,7400 mark 2",
  )
}

const top_three_report = """
  Measured 43.2 mJ over 0.500 s, at 10 Hz and 3,000 mV.
  Markers: 2 shared, 0 only in the samples, 0 only in the trace.

  routine          energy (pJ)   share  own code  devices on  idle tails  with callees  calls
  send          42,000,000,000   97.2%   1.20 mJ     28.8 mJ     12.0 mJ       42.0 mJ      1
  blink          1,200,000,000    2.8%   1.20 mJ           -           -       1.20 mJ      1
  (asleep)           6,000,000    0.0%   6.00 µJ           -           -       6.00 µJ      -
  (unassigned)       3,000,000    0.0%
  total         43,209,000,000  100.0%

  wakeup cause     energy (pJ)   share  own code  devices on  idle tails  wakeups
  report_timer  42,000,000,000   97.2%   1.20 mJ     28.8 mJ     12.0 mJ        1
  button         1,200,000,000    2.8%   1.20 mJ           -           -        1
  (asleep)           6,000,000    0.0%   6.00 µJ           -           -        -
  (unassigned)       3,000,000    0.0%
  total         43,209,000,000  100.0%

  unassigned                      energy (pJ)  share  samples  first at
  before the first shared marker    3,000,000   0.0%        1   0.000 s

  """

const top_four_report = """
  Measured 43.2 mJ over 0.500 s, at 10 Hz and 3,000 mV.
  Markers: 2 shared, 0 only in the samples, 0 only in the trace.

  routine          energy (pJ)   share  own code  devices on  idle tails  with callees  calls
  send          42,000,000,000   97.2%   1.20 mJ     28.8 mJ     12.0 mJ       42.0 mJ      1
  blink          1,200,000,000    2.8%   1.20 mJ           -           -       1.20 mJ      1
  (asleep)           6,000,000    0.0%   6.00 µJ           -           -       6.00 µJ      -
  report                     0    0.0%         -           -           -       42.0 mJ      1
  (unassigned)       3,000,000    0.0%
  total         43,209,000,000  100.0%

  wakeup cause     energy (pJ)   share  own code  devices on  idle tails  wakeups
  report_timer  42,000,000,000   97.2%   1.20 mJ     28.8 mJ     12.0 mJ        1
  button         1,200,000,000    2.8%   1.20 mJ           -           -        1
  (asleep)           6,000,000    0.0%   6.00 µJ           -           -        -
  tick                       0    0.0%         -           -           -        1
  (unassigned)       3,000,000    0.0%
  total         43,209,000,000  100.0%

  unassigned                      energy (pJ)  share  samples  first at
  before the first shared marker    3,000,000   0.0%        1   0.000 s

  """

const uncut_report = """
  Measured 43.2 mJ over 0.500 s, at 10 Hz and 3,000 mV.
  Markers: 2 shared, 0 only in the samples, 0 only in the trace.

  routine                      energy (pJ)   share  own code  devices on  idle tails  with callees  calls
  send                      42,000,000,000   97.2%   1.20 mJ     28.8 mJ     12.0 mJ       42.0 mJ      1
  blink                      1,200,000,000    2.8%   1.20 mJ           -           -       1.20 mJ      1
  (asleep)                       6,000,000    0.0%   6.00 µJ           -           -       6.00 µJ      -
  report                                 0    0.0%         -           -           -       42.0 mJ      1
  schedule_the_next_report               0    0.0%         -           -           -          0 pJ      1
  (unassigned)                   3,000,000    0.0%
  total                     43,209,000,000  100.0%

  wakeup cause               energy (pJ)   share  own code  devices on  idle tails  wakeups
  report_timer            42,000,000,000   97.2%   1.20 mJ     28.8 mJ     12.0 mJ        1
  button                   1,200,000,000    2.8%   1.20 mJ           -           -        1
  (asleep)                     6,000,000    0.0%   6.00 µJ           -           -        -
  tick                                 0    0.0%         -           -           -        1
  watchdog_early_warning               0    0.0%         -           -           -        1
  (unassigned)                 3,000,000    0.0%
  total                   43,209,000,000  100.0%

  unassigned                      energy (pJ)  share  samples  first at
  before the first shared marker    3,000,000   0.0%        1   0.000 s

  """

test "--top names the first rows, with ties to the earlier name" with scenarios {
  with_tool(() => {
    write_wrapped_recording()
    expect run_command("profile samples trace --top 3")
      == CommandResult { stdout: top_three_report }
    expect run_command("profile samples trace --top 4") == CommandResult { stdout: top_four_report }
    expect run_command("profile samples trace {each("", "--top 5", "--top 4294967295")}")
      == CommandResult { stdout: uncut_report }
  })
}

const top_four_json = `{"instrument":{"rate_hz":10,"supply_mv":3000},"sample_count":5,`
  + `"measured":43209000000,"markers":{"shared":2,"only_in_samples":0,"only_in_trace":0},`
  + `"routines":[{"name":"send","count":1,"cost":{"code":1200000000,"device_on":28800000000,`
  + `"idle_tail":12000000000},"with_callees":42000000000},`
  + `{"name":"blink","count":1,"cost":{"code":1200000000,"device_on":0,"idle_tail":0},`
  + `"with_callees":1200000000},`
  + `{"name":"(asleep)","count":0,"cost":{"code":6000000,"device_on":0,"idle_tail":0},`
  + `"with_callees":6000000},`
  + `{"name":"report","count":1,"cost":{"code":0,"device_on":0,"idle_tail":0},`
  + `"with_callees":42000000000}],`
  + `"causes":[{"name":"report_timer","count":1,`
  + `"cost":{"code":1200000000,"device_on":28800000000,"idle_tail":12000000000}},`
  + `{"name":"button","count":1,"cost":{"code":1200000000,"device_on":0,"idle_tail":0}},`
  + `{"name":"(asleep)","count":0,"cost":{"code":6000000,"device_on":0,"idle_tail":0}},`
  + `{"name":"tick","count":1,"cost":{"code":0,"device_on":0,"idle_tail":0}}],`
  + `"unassigned":[{"reason":"before_first_marker","first_sample":0,"sample_count":1,`
  + `"energy":3000000}]}`

test "--top names the same rows in JSON" with scenarios {
  with_tool(() => {
    write_wrapped_recording()
    expect run_command("profile samples trace --top 4 --json")
      == CommandResult { stdout: json.pretty(top_four_json) + "\n" }
  })
}

const top_one_report = """
  Measured 43.2 mJ over 0.500 s, at 10 Hz and 3,000 mV.
  Markers: 2 shared, 0 only in the samples, 0 only in the trace.

  routine          energy (pJ)   share  own code  devices on  idle tails  with callees  calls
  send          42,000,000,000   97.2%   1.20 mJ     28.8 mJ     12.0 mJ       42.0 mJ      1
  (4 more)       1,206,000,000    2.8%
  (unassigned)       3,000,000    0.0%
  total         43,209,000,000  100.0%

  wakeup cause     energy (pJ)   share  own code  devices on  idle tails  wakeups
  report_timer  42,000,000,000   97.2%   1.20 mJ     28.8 mJ     12.0 mJ        1
  (4 more)       1,206,000,000    2.8%
  (unassigned)       3,000,000    0.0%
  total         43,209,000,000  100.0%

  unassigned                      energy (pJ)  share  samples  first at
  before the first shared marker    3,000,000   0.0%        1   0.000 s

  """

test "the rankings still add up when --top leaves out some energy" with scenarios {
  with_tool(() => {
    write_wrapped_recording()
    expect run_command("profile samples trace --top 1") == CommandResult { stdout: top_one_report }

    output = run_command("profile samples trace --top 1 --json").stdout.words().list().join("")
    expect output.contains(`],"other_routines":{"row_count":4,"energy":1206000000},"causes":[`)
    expect output.contains(`],"other_causes":{"row_count":4,"energy":1206000000},"unassigned":[`)
  })
}

const two_more_report = """
  Measured 43.2 mJ over 0.400 s, at 10 Hz and 3,000 mV.
  Markers: 2 shared, 0 only in the samples, 0 only in the trace.

  routine          energy (pJ)   share  own code  devices on  idle tails  with callees  calls
  send          42,000,000,000   97.2%   1.20 mJ     28.8 mJ     12.0 mJ       42.0 mJ      1
  (2 more)       1,206,000,000    2.8%
  (unassigned)               0    0.0%
  total         43,206,000,000  100.0%

  wakeup cause     energy (pJ)   share  own code  devices on  idle tails  wakeups
  report        42,000,000,000   97.2%   1.20 mJ     28.8 mJ     12.0 mJ        1
  (2 more)       1,206,000,000    2.8%
  (unassigned)               0    0.0%
  total         43,206,000,000  100.0%

  """

test "the rows that --top leaves out are one row in each ranking" with scenarios {
  with_tool(() => {
    write_recording(
      "mark 1,100000,24000,20010,10,mark 2",
      "device radio on_ua=96000 tail_ua=20000 tail_ms=200,0 mark 1,0 wake report,0 enter send,"
        + "0 on radio,100 off radio,100 exit send,100 sleep,100 wake button,100 enter blink,"
        + "200 exit blink,200 sleep,400 mark 2",
    )
    expect run_command("profile samples trace --top 1") == CommandResult { stdout: two_more_report }
  })
}

test "--top cuts each ranking by itself, and a caller keeps its unnamed callees" with scenarios {
  with_tool(() => {
    write_busy_recording()
    output = run_command("profile samples trace --max-span 10ms --top 2").stdout
    expect output.contains("413 pJ      1\n(4 more)               68   13.6%\n(unassigned)")
    expect output.contains("-        1\n(1 more)                5    1.0%\n(unassigned)")
  })
}

const top_with_excess_report = """
  Measured 5.10 mJ over 0.300 s, at 10 Hz and 3,000 mV.
  Markers: 2 shared, 0 only in the samples, 0 only in the trace.

  routine          energy (pJ)   share  own code  devices on  idle tails  with callees  calls
  (no routine)   2,400,000,000   47.1%   2.40 mJ           -           -       2.40 mJ      -
  read_gps       1,500,000,000   29.4%   1.50 mJ           -           -       1.50 mJ      1
  (unexplained)  1,200,000,000   23.5%
  (unassigned)               0    0.0%
  total          5,100,000,000  100.0%

  wakeup cause     energy (pJ)   share  own code  devices on  idle tails  wakeups
  (unknown)      3,900,000,000   76.5%   3.90 mJ           -           -        -
  tick                       0    0.0%         -           -           -        1
  (unexplained)  1,200,000,000   23.5%
  (unassigned)               0    0.0%
  total          5,100,000,000  100.0%

  unexplained    energy (pJ)  share  excess (µA)  from tick    lasts  first at
  read_gps     1,200,000,000  23.5%        4,000        200  0.100 s   0.200 s

  """

test "(unexplained) doesn't count towards --top, and an episode keeps its routine" with scenarios {
  with_tool(() => {
    write_recording(
      "mark 1,4000,4000,9000,mark 2",
      "0 mark 1,200 enter poll,200 enter read_gps,300 exit read_gps,300 exit poll,"
        + "300 wake tick,300 mark 2",
    )
    expect run_command("profile samples trace --top 2 --max-excess 25")
      == CommandResult { stdout: top_with_excess_report }

    output = run_command("profile samples trace --top 1 --max-excess 25").stdout
    expect output.contains("\n(2 more)       1,500,000,000   29.4%\n(unexplained)")
    expect output.count(" more)") == 1  // The cause that's left out was charged nothing.
    expect output.lines().last_items(2) == top_with_excess_report.lines().last_items(2)
  })
}

const top_with_excess_json =
  `{"instrument":{"rate_hz":10,"supply_mv":3000},"sample_count":4,"measured":3906000000,`
    + `"markers":{"shared":2,"only_in_samples":0,"only_in_trace":0},"routines":[{"name":"read",`
    + `"count":1,"cost":{"code":1500000000,"device_on":0,"idle_tail":0},"with_callees":1500000000}],`
    + `"other_routines":{"row_count":3,"energy":1203000000},"causes":[{"name":"tick","count":1,`
    + `"cost":{"code":1500000000,"device_on":0,"idle_tail":0}}],"other_causes":{"row_count":2,`
    + `"energy":1203000000},"unassigned":[{"reason":"before_first_marker","first_sample":0,`
    + `"sample_count":1,"energy":3000000}],"unexplained":{"energy":1200000000,"episode_count":1,`
    + `"worst":[{"routine":"read","energy":1200000000,"from_tick":0,"to_tick":100,"first_sample":1,`
    + `"excess_ua":4000}]}}`

test "--top, --max-excess and --json work together, on standard input" with scenarios {
  with_tool(() => {
    write_recording(
      "10,mark 1,9000,4000,10,mark 2",
      "device radio on_ua=96000 tail_ua=20000 tail_ms=200,0 mark 1,0 wake tick,0 enter read,"
        + "0 off radio,100 exit read,100 sleep,100 wake button,100 enter blink,150 exit blink,"
        + "200 sleep,300 mark 2",
    )
    expect run_command(
      "profile samples - --top 1 --max-excess 25 --json",
      input: read_file("trace") else panic("it was just written"),
    )
      == CommandResult {
        stdout: json.pretty(top_with_excess_json) + "\n",
        stderr: warning_at("standard input:6", "radio"),
      }
  })
}

const top_of_nothing_report = """
  Measured 2.40 mJ over 0.200 s, at 10 Hz and 3,000 mV.
  Markers: 0 shared, 1 only in the samples, 1 only in the trace.

  routine         energy (pJ)   share  own code  devices on  idle tails  with callees  calls
  a                         0    0.0%         -           -           -          0 pJ      1
  (unassigned)  2,400,000,000  100.0%
  total         2,400,000,000  100.0%

  wakeup cause    energy (pJ)   share  own code  devices on  idle tails  wakeups
  button                    0    0.0%         -           -           -        1
  (unassigned)  2,400,000,000  100.0%
  total         2,400,000,000  100.0%

  unassigned                   energy (pJ)   share  samples  first at
  the files share no marker  2,400,000,000  100.0%        2   0.000 s

  """

test "--top goes by name when nothing is charged" with scenarios {
  with_tool(() => {
    write_recording(
      "4000,mark 1,4000",
      "0 wake tick,0 enter c,10 enter b,20 wake button,20 enter a,100 mark 2",
    )
    expect run_command("profile samples trace --top 1")
      == CommandResult { stdout: top_of_nothing_report }
  })
}
