// Which files are refused. A mistake is given with its line, and with no report or warning.
import server/scenarios { CommandResult, run_command, write_file }
import ../main { example_samples, example_trace, refused, with_tool, write_recording }
import ./charges { write_late_recording }
import ./warnings { warning_at }

const untidy_report = """
  Measured 2.70 mJ over 0.200 s, at 10 Hz and 3,000 mV.
  Markers: 2 shared, 0 only in the samples, 0 only in the trace.

  routine         energy (pJ)   share  own code  devices on  idle tails  with callees  calls
  total         1,500,000,000   55.6%   1.50 mJ           -           -       1.50 mJ      1
  operator new  1,200,000,000   44.4%   1.20 mJ           -           -       1.20 mJ      1
  (unassigned)              0    0.0%
  total         2,700,000,000  100.0%

  wakeup cause    energy (pJ)   share  own code  devices on  idle tails  wakeups
  low battery   2,700,000,000  100.0%   2.70 mJ           -           -        1
  (unassigned)              0    0.0%
  total         2,700,000,000  100.0%

  """

test "an untidy file is no mistake, and nor is a name such as total" with scenarios {
  with_tool(() => {
    write_file(
      "samples",
      "\u{feff}samples rate_hz=10 supply_mv=3000\r\nmark 1\r\n004000\r\n 5000 \r\n\r\n# end\r\nmark\t2",
    )
    write_file(
      "trace",
      "trace clock_hz=1000 awake_ua=4000 asleep_ua=10\r\n0 exit boot\r\n0\tmark 1\r\n"
        + "0 wake low battery\r\n0 enter operator new\r\n100 exit operator new\r\n"
        + "100 enter total\r\n200 mark 2\r\n",
    )
    expect run_command("profile samples trace") == CommandResult { stdout: untidy_report }
  })
}

test "a mistake is refused with no report, even after the last marker" with scenarios {
  with_tool(() => {
    expect run_command("profile samples -", input: "{example_trace}7399 wake x\n")
      == refused(1, "standard input:15: time goes back from 7400 to 7399")
    expect run_command("profile - trace", input: "{example_samples}mark 0\n") == refused(
      1,
      "standard input:14: marker 0 comes after marker 2, but the numbers have to rise",
    )
    expect run_command("profile trace samples")
      == refused(1, "trace:1: expected the header: samples rate_hz=N supply_mv=N")
  })
}

test "zeros in place of some lines are refused, even in a name or a comment" with scenarios {
  with_tool(() => {
    zeros = "\u{0}".repeat(80)
    radio_use = "7000 enter send_position\n7000 on radio\n7100 off radio\n7100 exit send_position\n"
    expect run_command(
      "profile samples -",
      input: example_trace.replace("\n{radio_use}", "{zeros}\n"),
    ) == refused(1, "standard input:4: the line has a 0x00 or 0xFF byte, so it's damaged")
    expect run_command("profile - trace", input: example_samples.replace("\n100000\n", zeros))
      == refused(1, "standard input:5: the line has a 0x00 or 0xFF byte, so it's damaged")
  })
}

test "there's no warning when either file is refused" with scenarios {
  with_tool(() => {
    doubtful = example_trace.replace("on radio", "off radio")
    expect run_command("profile samples -", input: doubtful).stderr
      == warning_at("standard input:6", "radio")
    expect run_command("profile samples -", input: "{doubtful}0 sleep")
      == refused(1, "standard input:15: time goes back from 7400 to 0")

    write_file("samples", "{example_samples}mark 3\nmark")
    expect run_command("profile samples -", input: doubtful)
      == refused(1, "samples:15: expected a marker's number after mark")

    write_late_recording("start=idle")
    expect run_command("profile samples trace")
      == refused(1, "trace:2: expected start=on, start=off or nothing after tail_ms=N")
  })
}

test "a reading that's too low is refused, with no warning" with scenarios {
  with_tool(() => {
    write_recording("mark 1,10,-2,-4294967296,mark 2", "0 sleep,0 mark 1,300 mark 2")
    expect run_command("profile samples trace") == refused(
      1,
      "samples:5: expected mark N, or a current from -4294967295 to 4294967295 microamps",
    )
  })
}

test "an exit of the wrong routine is refused, with no warning" with scenarios {
  with_tool(() => {
    write_recording(
      "mark 1,-2,4000,mark 2",
      "0 mark 1,0 enter main,100 enter send,200 mark 2,200 exit main",
    )
    expect run_command("profile samples trace")
      == refused(1, "trace:6: main can't exit while send is running")
  })
}
