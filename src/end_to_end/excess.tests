// What --max-excess sets apart, and the episodes that it lists.
import server/scenarios { CommandResult, run_command }
import ../main { with_tool, write_recording }

const absorbed_report = """
  Measured 4.50 mJ over 0.300 s, at 10 Hz and 3,000 mV.
  Markers: 2 shared, 0 only in the samples, 1 only in the trace.

  routine          energy (pJ)   share  own code  devices on  idle tails  with callees  calls
  f              3,000,000,000   66.7%   3.00 mJ           -           -       3.00 mJ      1
  g              1,500,000,000   33.3%   1.50 mJ           -           -       1.50 mJ      1
  (unexplained)              0    0.0%
  (unassigned)               0    0.0%
  total          4,500,000,000  100.0%

  wakeup cause     energy (pJ)   share  own code  devices on  idle tails  wakeups
  tick           4,500,000,000  100.0%   4.50 mJ           -           -        1
  (unexplained)              0    0.0%
  (unassigned)               0    0.0%
  total          4,500,000,000  100.0%

  """

test "a spike that its stretch's average absorbs is no excess" with scenarios {
  with_tool(() => {
    write_recording(
      "mark 1,9000,1000,5000,mark 3",
      "0 mark 1,0 wake tick,0 enter f,100 mark 2,200 exit f,200 enter g,300 exit g,300 mark 3",
    )
    expect run_command("profile samples trace --max-excess {each(25, 1_000_000)}")
      == CommandResult { stdout: absorbed_report }
    expect not run_command("profile samples trace {each("", "--json")}").stdout
      .contains("unexplained")
  })
}

const short_tail_report = """
  Measured 55.2 mJ over 0.700 s, at 10 Hz and 3,000 mV.
  Markers: 3 shared, 0 only in the samples, 0 only in the trace.

  routine           energy (pJ)   share  own code  devices on  idle tails  with callees  calls
  send           36,000,000,000   65.2%   1.20 mJ     28.8 mJ     6.00 mJ       36.0 mJ      1
  blink           1,440,000,000    2.6%   1.44 mJ           -           -       1.44 mJ      1
  (asleep)           13,200,000    0.0%   13.2 µJ           -           -       13.2 µJ      -
  (unexplained)  17,758,800,000   32.2%
  (unassigned)        3,000,000    0.0%
  total          55,215,000,000  100.0%

  wakeup cause      energy (pJ)   share  own code  devices on  idle tails  wakeups
  report_timer   36,000,000,000   65.2%   1.20 mJ     28.8 mJ     6.00 mJ        1
  button          1,440,000,000    2.6%   1.44 mJ           -           -        1
  (asleep)           13,200,000    0.0%   13.2 µJ           -           -        -
  tick                        0    0.0%         -           -           -        1
  (unexplained)  17,758,800,000   32.2%
  (unassigned)        3,000,000    0.0%
  total          55,215,000,000  100.0%

  unassigned                      energy (pJ)  share  samples  first at
  before the first shared marker    3,000,000   0.0%        1   0.000 s

  unexplained     energy (pJ)  share  excess (µA)  from tick    lasts  first at
  (asleep)     17,758,800,000  32.2%       19,732       7200  0.300 s   0.300 s

  """

test "a tail that's declared too short is one episode, across markers and routines" with scenarios {
  with_tool(() => {
    write_recording(
      "10,mark 1,100000,20010,20010,mark 2,24000,20010,10,mark 3",
      "device radio on_ua=96000 tail_ua=20000 tail_ms=100,7000 mark 1,"
        + "7000 wake report_timer,7000 enter send,7000 on radio,7100 off radio,7100 exit send,"
        + "7100 sleep,7300 mark 2,7300 wake button,7300 enter blink,7400 exit blink,7400 sleep,"
        + "7500 wake tick,7500 sleep,7600 mark 3",
    )
    expect run_command("profile samples trace --max-excess 20")
      == CommandResult { stdout: short_tail_report }

    output =
      run_command("profile samples trace --max-excess 20 --json").stdout.words().list().join("")
    expect output.starts_with(
      `{"instrument":{"rate_hz":10,"supply_mv":3000},"sample_count":7,"measured"`
    )
    expect output.ends_with(
      `"unexplained":{"energy":17758800000,"episode_count":1,"worst":[{"routine":"(asleep)",`
        + `"energy":17758800000,"from_tick":7200,"to_tick":7500,"first_sample":3,"excess_ua":19732}]}}`
    )
  })
}

const many_episodes_report = """
  Measured 21.5 mJ over 1.400 s, at 10 Hz and 3,000 mV.
  Markers: 2 shared, 0 only in the samples, 0 only in the trace.

  routine           energy (pJ)   share  own code  devices on  idle tails  with callees  calls
  (no routine)    8,400,000,000   39.1%   8.40 mJ           -           -       8.40 mJ      -
  a               1,200,000,000    5.6%   1.20 mJ           -           -       1.20 mJ      1
  b               1,200,000,000    5.6%   1.20 mJ           -           -       1.20 mJ      1
  c               1,200,000,000    5.6%   1.20 mJ           -           -       1.20 mJ      1
  d               1,200,000,000    5.6%   1.20 mJ           -           -       1.20 mJ      1
  e               1,200,000,000    5.6%   1.20 mJ           -           -       1.20 mJ      1
  f               1,200,000,000    5.6%   1.20 mJ           -           -       1.20 mJ      1
  g               1,200,000,000    5.6%   1.20 mJ           -           -       1.20 mJ      1
  (unexplained)   4,680,000,000   21.8%
  (unassigned)                0    0.0%
  total          21,480,000,000  100.0%

  wakeup cause      energy (pJ)   share  own code  devices on  idle tails  wakeups
  (unknown)      16,800,000,000   78.2%   16.8 mJ           -           -        -
  (unexplained)   4,680,000,000   21.8%
  (unassigned)                0    0.0%
  total          21,480,000,000  100.0%

  unexplained    energy (pJ)  share  excess (µA)  from tick    lasts  first at
  d            1,500,000,000   7.0%        5,000       1600  0.100 s   0.600 s
  f              900,000,000   4.2%        3,000       1200  0.100 s   0.200 s
  b              900,000,000   4.2%        3,000       2000  0.100 s   1.000 s
  c              600,000,000   2.8%        2,000       1800  0.100 s   0.800 s
  g              300,000,000   1.4%        1,000       1000  0.100 s   0.000 s
  (2 more)       480,000,000   2.2%

  """

test "the five worst episodes are listed, with ties to the earlier" with scenarios {
  with_tool(() => {
    write_recording(
      "mark 1,5000,4000,7000,4000,5000,4000,9000,4000,6000,4000,7000,4000,4600,4000,mark 2",
      "1000 mark 1,1000 enter g,1100 exit g,1200 enter f,1300 exit f,1400 enter e,"
        + "1500 exit e,1600 enter d,1700 exit d,1800 enter c,1900 exit c,2000 enter b,"
        + "2100 exit b,2200 enter a,2300 exit a,2400 mark 2",
    )
    expect run_command("profile samples trace --max-excess 0")
      == CommandResult { stdout: many_episodes_report }
  })
}

const split_episode_report = """
  Measured 22.2 mJ over 0.400 s, at 10 Hz and 3,000 mV.
  Markers: 5 shared, 0 only in the samples, 0 only in the trace.

  routine           energy (pJ)   share  own code  devices on  idle tails  with callees  calls
  f               5,400,000,000   24.3%   5.40 mJ           -           -       5.40 mJ      1
  (unexplained)   1,800,000,000    8.1%
  (unassigned)   15,000,000,000   67.6%
  total          22,200,000,000  100.0%

  wakeup cause      energy (pJ)   share  own code  devices on  idle tails  wakeups
  (unknown)       5,400,000,000   24.3%   5.40 mJ           -           -        -
  (unexplained)   1,800,000,000    8.1%
  (unassigned)   15,000,000,000   67.6%
  total          22,200,000,000  100.0%

  unassigned                                energy (pJ)  share  samples  first at
  the clocks disagree (see --max-drift)  15,000,000,000  67.6%        1   0.100 s

  unexplained    energy (pJ)  share  excess (µA)  from tick    lasts  first at
  f            1,200,000,000   5.4%        2,000        100  0.200 s   0.200 s
  f              600,000,000   2.7%        2,000          0  0.100 s   0.000 s

  """

test "an unassigned sample ends an episode, and is never unexplained" with scenarios {
  with_tool(() => {
    write_recording(
      "mark 1,8000,mark 2,50000,mark 3,9000,mark 4,7000,mark 5",
      "0 mark 1,0 enter f,100 mark 2,100 mark 3,200 mark 4,300 mark 5",
    )
    expect run_command("profile samples trace --max-excess 50")
      == CommandResult { stdout: split_episode_report }
  })
}

const on_again_report = """
  Measured 135 mJ over 0.400 s, at 10 Hz and 3,000 mV.
  Markers: 2 shared, 0 only in the samples, 0 only in the trace.

  routine            energy (pJ)   share  own code  devices on  idle tails  with callees  calls
  send           130,800,000,000   96.7%   5.23 mJ      126 mJ           -        131 mJ      1
  report                       0    0.0%         -           -           -        131 mJ      1
  (unexplained)    4,500,000,000    3.3%
  (unassigned)                 0    0.0%
  total          135,300,000,000  100.0%

  wakeup cause       energy (pJ)   share  own code  devices on  idle tails  wakeups
  report_timer   130,800,000,000   96.7%   5.23 mJ      126 mJ           -        1
  (unexplained)    4,500,000,000    3.3%
  (unassigned)                 0    0.0%
  total          135,300,000,000  100.0%

  unexplained    energy (pJ)  share  excess (µA)  from tick    lasts  first at
  send         4,500,000,000   3.3%       10,000          0  0.150 s   0.000 s

  """

test "an episode may end with a tail, while the device is on again" with scenarios {
  with_tool(() => {
    write_recording(
      "mark 1,100000,160000,90000,101000,mark 2",
      "device radio on_ua=96000 tail_ua=20000 tail_ms=150 start=on,0 mark 1,"
        + "0 wake report_timer,0 enter report,0 enter send,0 off radio,0 on radio,400 mark 2",
    )
    expect run_command("profile samples trace --max-excess 10")
      == CommandResult { stdout: on_again_report }
  })
}

test "an excess may be more microamps than an Int holds" with scenarios {
  with_tool(() => {
    write_recording(
      "mark 1,4294967295,mark 2",
      "0 mark 1,1 mark 2",
      instrument: "rate_hz=1 supply_mv=1",
      board: "clock_hz=4294967295 awake_ua=1 asleep_ua=1",
    )
    command = "profile samples trace --max-excess 0"
    expect run_command(command).stdout.contains(" 18,446,744,060,824,649,730 ")
    expect run_command("{command} --json").stdout.contains(`"excess_ua": 18446744060824649730`)
  })
}
