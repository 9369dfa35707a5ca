// Who pays for the processor and the devices.
import server/scenarios { CommandResult, run_command }
import ../main { with_tool, write_recording }

// A reading of 1 is 1 pJ and a sample is one tick, so the report can be checked by hand.
pub fn write_busy_recording() {
  write_recording(
    "1,mark 1,100,11,200,60,30,12,5,mark 2,2,2,mark 3,3,3,3,3,3,3,mark 4,3,3,3,3,3,3,"
      + "mark 7,4,4,4,4,4,mark 8,7,7,7",
    "device radio on_ua=90 tail_ua=50 tail_ms=1,0 mark 1,0 wake timer,0 enter main,1 enter log,"
      + "2 exit log,2 enter send,2 on radio,3 off radio,3 exit send,3 wake key,3 enter draw,"
      + "4 exit draw,4 wake timer,4 enter log,5 exit log,5 enter beep,6 exit beep,6 sleep,"
      + "7 mark 2,16 mark 3,20 mark 5,24 mark 6,28 mark 7,29 mark 8",
    instrument: "rate_hz=1000 supply_mv=1",
    board: "clock_hz=1000 awake_ua=10 asleep_ua=5",
  )
}

const busy_report = """
  Measured 500 pJ over 0.030 s, at 1,000 Hz and 1 mV.
  Markers: 5 shared, 1 only in the samples, 2 only in the trace.

  routine       energy (pJ)   share  own code  devices on  idle tails  with callees  calls
  send                  250   50.0%     20 pJ      180 pJ       50 pJ        250 pJ      1
  main                  100   20.0%    100 pJ           -           -        413 pJ      1
  log                    41    8.2%     41 pJ           -           -         41 pJ      2
  beep                   12    2.4%     12 pJ           -           -         12 pJ      1
  draw                   10    2.0%     10 pJ           -           -         10 pJ      1
  (asleep)                5    1.0%      5 pJ           -           -          5 pJ      -
  (unassigned)           82   16.4%
  total                 500  100.0%

  wakeup cause  energy (pJ)   share  own code  devices on  idle tails  wakeups
  timer                 403   80.6%    173 pJ      180 pJ       50 pJ        2
  key                    10    2.0%     10 pJ           -           -        1
  (asleep)                5    1.0%      5 pJ           -           -        -
  (unassigned)           82   16.4%
  total                 500  100.0%

  unassigned                              energy (pJ)  share  samples  first at
  before the first shared marker                    1   0.2%        1   0.000 s
  the clocks disagree (see --max-drift)            24   4.8%        7   0.008 s
  markers too far apart (see --max-span)           36   7.2%       12   0.010 s
  after the last shared marker                     21   4.2%        3   0.027 s

  """

test "a report with callees, repeated calls, missed markers and each kind of gap" with scenarios {
  with_tool(() => {
    write_busy_recording()
    expect run_command("profile samples trace --max-span 10ms")
      == CommandResult { stdout: busy_report }
  })
}

// The radio is sending when this recording begins, and blink never touches it.
pub fn write_late_recording(start: Str) {
  write_recording(
    "mark 1,100000,24000,20010,10,mark 2",
    "device radio on_ua=96000 tail_ua=20000 tail_ms=200 {start},7000 mark 1,7000 wake button,"
      + "7000 enter blink,7100 off radio,7200 exit blink,7200 sleep,7400 mark 2",
  )
}

const started_on_report = """
  Measured 43.2 mJ over 0.400 s, at 10 Hz and 3,000 mV.
  Markers: 2 shared, 0 only in the samples, 0 only in the trace.

  routine          energy (pJ)   share  own code  devices on  idle tails  with callees  calls
  (no routine)  40,800,000,000   94.4%         -     28.8 mJ     12.0 mJ       40.8 mJ      -
  blink          2,400,000,000    5.6%   2.40 mJ           -           -       2.40 mJ      1
  (asleep)           6,000,000    0.0%   6.00 µJ           -           -       6.00 µJ      -
  (unassigned)               0    0.0%
  total         43,206,000,000  100.0%

  wakeup cause     energy (pJ)   share  own code  devices on  idle tails  wakeups
  (unknown)     40,800,000,000   94.4%         -     28.8 mJ     12.0 mJ        -
  button         2,400,000,000    5.6%   2.40 mJ           -           -        1
  (asleep)           6,000,000    0.0%   6.00 µJ           -           -        -
  (unassigned)               0    0.0%
  total         43,206,000,000  100.0%

  """

test "a bystander doesn't pay for a radio that started on" with scenarios {
  with_tool(() => {
    write_late_recording("start=on")
    expect run_command("profile samples trace") == CommandResult { stdout: started_on_report }
  })
}

const shared_start_report = """
  Measured 72.0 mJ over 0.500 s, at 10 Hz and 3,000 mV.
  Markers: 2 shared, 0 only in the samples, 0 only in the trace.

  routine          energy (pJ)   share  own code  devices on  idle tails  with callees  calls
  (no routine)  49,200,000,000   68.3%         -     43.2 mJ     6.00 mJ       49.2 mJ      -
  send          22,800,000,000   31.7%   2.40 mJ     14.4 mJ     6.00 mJ       22.8 mJ      1
  (asleep)           9,000,000    0.0%   9.00 µJ           -           -       9.00 µJ      -
  (unassigned)               0    0.0%
  total         72,009,000,000  100.0%

  wakeup cause     energy (pJ)   share  own code  devices on  idle tails  wakeups
  (unknown)     49,200,000,000   68.3%         -     43.2 mJ     6.00 mJ        -
  report_timer  22,800,000,000   31.7%   2.40 mJ     14.4 mJ     6.00 mJ        1
  (asleep)           9,000,000    0.0%   9.00 µJ           -           -        -
  (unassigned)               0    0.0%
  total         72,009,000,000  100.0%

  """

test "a routine that's running at a device's declaration pays only for its own use" with scenarios {
  with_tool(() => {
    write_recording(
      "mark 1,100000,100000,20010,20010,10,mark 2",
      "device gps on_ua=25000 tail_ua=6000 tail_ms=500 start=off,"
        + "7000 mark 1,7000 wake report_timer,7000 enter send,"
        + "device radio on_ua=96000 tail_ua=20000 tail_ms=200 start=on,"
        + "7000 off gps,7100 on radio,7200 off radio,7200 exit send,7200 sleep,7500 mark 2",
    )
    expect run_command("profile samples trace") == CommandResult { stdout: shared_start_report }
  })
}

const earlier_tail_report = """
  Measured 14.4 mJ over 0.400 s, at 10 Hz and 3,000 mV.
  Markers: 2 shared, 0 only in the samples, 0 only in the trace.

  routine          energy (pJ)   share  own code  devices on  idle tails  with callees  calls
  (no routine)  12,000,000,000   83.3%         -           -     12.0 mJ       12.0 mJ      -
  blink          2,400,000,000   16.7%   2.40 mJ           -           -       2.40 mJ      1
  (asleep)           6,000,000    0.0%   6.00 µJ           -           -       6.00 µJ      -
  (unassigned)               0    0.0%
  total         14,406,000,000  100.0%

  wakeup cause     energy (pJ)   share  own code  devices on  idle tails  wakeups
  (unknown)     12,000,000,000   83.3%         -           -     12.0 mJ        -
  button         2,400,000,000   16.7%   2.40 mJ           -           -        1
  (asleep)           6,000,000    0.0%   6.00 µJ           -           -        -
  (unassigned)               0    0.0%
  total         14,406,000,000  100.0%

  """

test "a trace can start asleep and in a tail, which no bystander pays for" with scenarios {
  with_tool(() => {
    write_recording(
      "mark 1,20010,24000,4000,10,mark 2",
      "device radio on_ua=96000 tail_ua=20000 tail_ms=200 start=on,5000 off radio,5000 sleep,"
        + "5000 mark 1,5100 wake button,5100 enter blink,5300 exit blink,5300 sleep,5400 mark 2",
    )
    expect run_command("profile samples trace") == CommandResult { stdout: earlier_tail_report }
  })
}

const shared_radio_report = """
  Measured 82.8 mJ over 0.600 s, at 10 Hz and 3,000 mV.
  Markers: 2 shared, 0 only in the samples, 0 only in the trace.

  routine          energy (pJ)   share  own code  devices on  idle tails  with callees  calls
  ping          54,800,000,000   66.2%   2.40 mJ     38.4 mJ     14.0 mJ       54.8 mJ      2
  driver        23,200,000,000   28.0%         -     19.2 mJ     4.00 mJ       23.2 mJ      2
  draw           4,800,000,000    5.8%   4.80 mJ           -           -       4.80 mJ      2
  poll                       0    0.0%         -           -           -       11.6 mJ      1
  send                       0    0.0%         -           -           -       11.6 mJ      1
  (unassigned)               0    0.0%
  total         82,800,000,000  100.0%

  wakeup cause     energy (pJ)   share  own code  devices on  idle tails  wakeups
  report        82,800,000,000  100.0%   7.20 mJ     57.6 mJ     18.0 mJ        1
  (unassigned)               0    0.0%
  total         82,800,000,000  100.0%

  """

test "each call path has a share of a device, and a tail of its own" with scenarios {
  with_tool(() => {
    write_recording(
      "mark 1,100000,24000,100000,24000,24000,4000,mark 2",
      "device radio on_ua=96000 tail_ua=20000 tail_ms=200,0 mark 1,0 wake report,0 enter send,"
        + "0 enter driver,0 on radio,0 exit driver,0 exit send,0 enter poll,0 enter driver,"
        + "0 on radio,0 exit driver,0 exit poll,0 enter ping,0 on radio,100 off radio,"
        + "100 exit ping,100 enter draw,200 exit draw,200 enter ping,200 on radio,300 off radio,"
        + "300 exit ping,300 enter draw,600 exit draw,600 mark 2",
    )
    expect run_command("profile samples trace") == CommandResult { stdout: shared_radio_report }
  })
}

const recursion_report = """
  Measured 5.70 mJ over 0.500 s, at 10 Hz and 3,000 mV.
  Markers: 2 shared, 0 only in the samples, 0 only in the trace.

  routine         energy (pJ)   share  own code  devices on  idle tails  with callees  calls
  walk          4,500,000,000   78.9%   4.50 mJ           -           -       5.70 mJ      2
  visit         1,200,000,000   21.0%   1.20 mJ           -           -       3.30 mJ      1
  (asleep)          3,000,000    0.1%   3.00 µJ           -           -       3.00 µJ      -
  (unassigned)              0    0.0%
  total         5,703,000,000  100.0%

  wakeup cause    energy (pJ)   share  own code  devices on  idle tails  wakeups
  timer         5,700,000,000   99.9%   5.70 mJ           -           -        2
  (asleep)          3,000,000    0.1%   3.00 µJ           -           -        -
  (unassigned)              0    0.0%
  total         5,703,000,000  100.0%

  """

test "a recursion is counted once with its callees, and lasts through a sleep" with scenarios {
  with_tool(() => {
    write_recording(
      "mark 1,4000,5000,7000,10,3000,mark 2",
      "0 mark 1,0 wake timer,0 enter walk,120 enter visit,200 enter walk,300 sleep,"
        + "400 wake timer,400 exit walk,400 exit visit,500 exit walk,500 mark 2",
    )
    expect run_command("profile samples trace") == CommandResult { stdout: recursion_report }
  })
}

const brief_interrupt_report = """
  Measured 214 mJ over 1.000 s, at 10 Hz and 3,000 mV.
  Markers: 2 shared, 0 only in the samples, 0 only in the trace.

  routine           energy (pJ)   share  own code  devices on  idle tails  with callees  calls
  send          212,400,000,000   99.4%   10.8 mJ      202 mJ           -        214 mJ      1
  isr             1,200,000,000    0.6%   1.20 mJ           -           -       1.20 mJ      1
  (unassigned)                0    0.0%
  total         213,600,000,000  100.0%

  wakeup cause      energy (pJ)   share  own code  devices on  idle tails  wakeups
  report        212,400,000,000   99.4%   10.8 mJ      202 mJ           -        1
  tick            1,200,000,000    0.6%   1.20 mJ           -           -        1
  (unassigned)                0    0.0%
  total         213,600,000,000  100.0%

  """

test "the cause that woke the board pays for what follows an interrupt" with scenarios {
  with_tool(() => {
    write_recording(
      "mark 1,{"4000,".repeat(3)}{"100000,".repeat(7)}mark 2",
      "device radio on_ua=96000 tail_ua=20000 tail_ms=0,0 mark 1,0 wake report,0 enter send,"
        + "100 wake tick,100 enter isr,200 exit isr,300 on radio,1000 off radio,1000 exit send,"
        + "1000 mark 2",
    )
    expect run_command("profile samples trace") == CommandResult { stdout: brief_interrupt_report }
  })
}

const nested_interrupts_report = """
  Measured 5.67 mJ over 1.300 s, at 10 Hz and 3,000 mV.
  Markers: 2 shared, 0 only in the samples, 0 only in the trace.

  routine         energy (pJ)   share  own code  devices on  idle tails  with callees  calls
  main          1,920,000,000   33.8%   1.92 mJ           -           -       5.01 mJ      1
  isr           1,170,000,000   20.6%   1.17 mJ           -           -       1.95 mJ      1
  idle          1,140,000,000   20.1%   1.14 mJ           -           -       1.14 mJ      1
  (no routine)    660,000,000   11.6%    660 µJ           -           -        660 µJ      -
  copy            420,000,000    7.4%    420 µJ           -           -        420 µJ      1
  count           360,000,000    6.3%    360 µJ           -           -        360 µJ      1
  (asleep)          3,000,000    0.1%   3.00 µJ           -           -       3.00 µJ      -
  (unassigned)              0    0.0%
  total         5,673,000,000  100.0%

  wakeup cause    energy (pJ)   share  own code  devices on  idle tails  wakeups
  tick          2,580,000,000   45.5%   2.58 mJ           -           -        2
  button        1,890,000,000   33.3%   1.89 mJ           -           -        1
  (unknown)       780,000,000   13.7%    780 µJ           -           -        -
  dma             420,000,000    7.4%    420 µJ           -           -        1
  (asleep)          3,000,000    0.1%   3.00 µJ           -           -        -
  uart                      0    0.0%         -           -           -        1
  (unassigned)              0    0.0%
  total         5,673,000,000  100.0%

  """

test "interrupts nest, one exit may end several, and a sleep ends them all" with scenarios {
  with_tool(() => {
    write_recording(
      "mark 1,1000,1100,1200,1300,1400,1500,1600,1700,1800,10,2000,2100,2200,mark 2",
      "0 mark 1,0 enter main,100 wake tick,100 enter isr,200 enter count,300 exit count,"
        + "400 wake uart,400 wake dma,400 enter copy,500 exit copy,600 exit isr,700 wake tick,"
        + "800 enter idle,900 sleep,1000 wake button,1100 exit idle,1200 exit main,1300 mark 2",
    )
    expect run_command("profile samples trace")
      == CommandResult { stdout: nested_interrupts_report }
  })
}
