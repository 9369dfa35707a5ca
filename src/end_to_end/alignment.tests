// Which samples can be aligned, and why the rest are unassigned.
import json
import server/scenarios { CommandResult, run_command, write_file }
import ../main { example_trace, with_tool, write_recording }

test "the options decide what can be aligned" with scenarios {
  with_tool(() => {
    expect run_command("profile samples trace --max-span 399ms").stdout.contains("too far apart")
    write_file("trace", example_trace.replace("7400 mark", "7600 mark"))
    expect run_command("profile samples trace").stdout.contains("the clocks disagree")
    expect run_command("profile samples trace --max-drift 200000").stdout
      .contains("send_position  35,130,934,532")
  })
}

const loose_limits_report = """
  Measured 8.70 mJ over 1.300 s, at 10 Hz and 3,000 mV.
  Markers: 4 shared, 0 only in the samples, 1 only in the trace.

  routine         energy (pJ)   share  own code  devices on  idle tails  with callees  calls
  a             3,600,000,000   41.4%   3.60 mJ           -           -       3.60 mJ      1
  b             1,800,000,000   20.7%   1.80 mJ           -           -       1.80 mJ      1
  (unassigned)  3,300,000,000   37.9%
  total         8,700,000,000  100.0%

  wakeup cause    energy (pJ)   share  own code  devices on  idle tails  wakeups
  (unknown)     5,400,000,000   62.1%   5.40 mJ           -           -        -
  (unassigned)  3,300,000,000   37.9%
  total         8,700,000,000  100.0%

  unassigned                                energy (pJ)  share  samples  first at
  markers too far apart (see --max-span)  2,100,000,000  24.1%        7   0.400 s
  the clocks disagree (see --max-drift)   1,200,000,000  13.8%        2   1.100 s

  """

test "a span within both limits is charged, and one beyond either is not" with scenarios {
  with_tool(() => {
    write_recording(
      "mark 1,4000,4000,4000,6000,mark 3,1000,1000,1000,1000,1000,1000,1000,mark 4,2000,2000,"
        + "mark 5",
      "0 mark 1,0 enter a,300 mark 2,450 exit a,450 enter b,600 mark 3,1300 mark 4,1900 mark 5",
    )
    expect run_command("profile samples trace --max-span 600ms --max-drift 200000")
      == CommandResult { stdout: loose_limits_report }
  })
}

test "by default, a span may last a minute, and the clocks may differ by 0.1%" with scenarios {
  with_tool(() => {
    (samples, ticks, reason) = each(
      (6000, 60_000, ""),
      (6000, 60_001, "markers too far apart"),
      (5006, 50_000, ""),  // 60 ms apart, where the drift, a sample and a tick allow 61
      (5006, 49_999, "the clocks disagree"),
    )

    write_recording(
      "mark 1,{"1,".repeat(samples)}mark 2",
      "0 mark 1,{ticks} mark 2",
      instrument: "rate_hz=100 supply_mv=1",
      board: "clock_hz=1000 awake_ua=1 asleep_ua=1",
    )
    result = run_command("profile samples trace")
    expect result.exit_code == 0 and result.stdout.contains(reason)
    expect result.stdout.contains("(no routine)") == reason.is_empty()
  })
}

const over_limit_report = """
  Measured 44.4 mJ over 0.500 s, at 10 Hz and 3,000 mV.
  Markers: 3 shared, 0 only in the samples, 1 only in the trace.

  routine          energy (pJ)   share  own code  devices on  idle tails  with callees  calls
  send          12,000,000,000   27.0%         -           -     12.0 mJ       12.0 mJ      1
  blink          1,200,000,000    2.7%   1.20 mJ           -           -       1.20 mJ      1
  (asleep)           6,000,000    0.0%   6.00 µJ           -           -       6.00 µJ      -
  (unassigned)  31,200,000,000   70.3%
  total         44,406,000,000  100.0%

  wakeup cause     energy (pJ)   share  own code  devices on  idle tails  wakeups
  report_timer  12,000,000,000   27.0%         -           -     12.0 mJ        1
  button         1,200,000,000    2.7%   1.20 mJ           -           -        1
  (asleep)           6,000,000    0.0%   6.00 µJ           -           -        -
  (unassigned)  31,200,000,000   70.3%
  total         44,406,000,000  100.0%

  unassigned                             energy (pJ)  share  samples  first at
  too many events (see --max-events)  31,200,000,000  70.3%        2   0.000 s

  """

const at_limit_report = """
  Measured 44.4 mJ over 0.500 s, at 10 Hz and 3,000 mV.
  Markers: 3 shared, 0 only in the samples, 1 only in the trace.

  routine          energy (pJ)   share  own code  devices on  idle tails  with callees  calls
  send          43,200,000,000   97.3%   2.40 mJ     28.8 mJ     12.0 mJ       43.2 mJ      1
  blink          1,200,000,000    2.7%   1.20 mJ           -           -       1.20 mJ      1
  (asleep)           6,000,000    0.0%   6.00 µJ           -           -       6.00 µJ      -
  (unassigned)               0    0.0%
  total         44,406,000,000  100.0%

  wakeup cause     energy (pJ)   share  own code  devices on  idle tails  wakeups
  report_timer  43,200,000,000   97.3%   2.40 mJ     28.8 mJ     12.0 mJ        1
  button         1,200,000,000    2.7%   1.20 mJ           -           -        1
  (asleep)           6,000,000    0.0%   6.00 µJ           -           -        -
  (unassigned)               0    0.0%
  total         44,406,000,000  100.0%

  """

test "a span over --max-events is unassigned, but its events take effect" with scenarios {
  with_tool(() => {
    // The first span has five events, and the second has four.
    write_recording(
      "mark 1,4000,100000,mark 3,24000,20010,10,mark 4",
      "device radio on_ua=96000 tail_ua=20000 tail_ms=200,7000 mark 1,7000 wake report_timer,"
        + "7000 enter send,7100 on radio,7100 mark 2,7200 off radio,7200 exit send,7200 mark 3,"
        + "7200 wake button,# not an event,7200 enter blink,,7300 exit blink,7300 sleep,"
        + "7500 mark 4",
    )
    expect run_command("profile samples trace --max-events 4")
      == CommandResult { stdout: over_limit_report }
    expect run_command("profile samples trace --max-events {each(5, 4_294_967_295)}")
      == CommandResult { stdout: at_limit_report }
  })
}

test "a span that's unassigned for another reason too keeps that one" with scenarios {
  with_tool(() => {
    write_recording(
      "mark 1,4000,4000,4000,mark 2,5000,mark 3,6000,mark 4",
      "0 mark 1,50 enter f,50 exit f,50 mark 2,50 enter f,150 exit f,150 mark 3,150 enter f,"
        + "250 mark 4",
    )

    output = run_command("profile samples trace --max-events 1 --json").stdout
    found = json.parse(output)
    expect found.at("routines").item(0).at("count").int() == 3
    expect found.at("routines").item(0).at("cost").at("code").int() == 1_800_000_000
    expect output.words()
      .list()
      .join("")
      .contains(
        `"unassigned":[{"reason":"clocks_disagree","first_sample":0,"sample_count":3,"energy":3600000000},`
          + `{"reason":"too_many_events","first_sample":3,"sample_count":1,"energy":1500000000}]`
      )
  })
}

test "a recording with no samples has an empty report" with scenarios {
  with_tool(() => {
    write_file("samples", "samples rate_hz=1 supply_mv=1")
    result = run_command("profile samples trace")
    expect result.exit_code == 0 and result.stdout.starts_with("Measured 0 pJ over 0.000 s")
  })
}
