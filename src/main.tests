// These tests run the real main on a simulated machine.
import json
import server/scenarios { CommandResult, run_command, start_command, write_file }

// The example's figures are round enough to check by hand.
const example_samples: Str = embed "../example/samples.txt"
const example_trace: Str = embed "../example/trace.txt"
const example_report: Str = embed "../example/report.txt"

fn with_tool(scene: fn()) {
  scenarios.run(
    main,
    autostart: false,
    files: [("samples", example_samples), ("trace", example_trace)],
    scene,
  )
}

fn refused(exit_code: u8, message: Str) -> CommandResult {
  CommandResult { exit_code, stderr: "drain: {message}\n" }
}

test "the example, from files or from standard input" with scenarios {
  with_tool(() => {
    expected = CommandResult { stdout: example_report }
    expect run_command("profile samples trace") == expected
    expect run_command("profile - trace", input: example_samples) == expected
    expect run_command("profile samples -", input: example_trace) == expected
  })
}

test "the example as JSON" with scenarios {
  with_tool(() => {
    found = json.parse(run_command("profile samples trace --json").stdout)
    expect found.at("measured").int() == 43_212_000_000
    expect found.at("markers").at("shared").int() == 2
    expect found.at("routines").item(0).at("with_callees").int() == 42_000_000_000
    expect found.at("causes").item(0).at("name").text() == "report_timer"
    expect found.at("causes").item(0).at("cost").at("idle_tail").int() == 12_000_000_000
    expect found.at("unassigned").item(1).at("reason").text() == "after_last_marker"
  })
}

test "the options decide what can be aligned" with scenarios {
  with_tool(() => {
    expect run_command("profile samples trace --max-span 399ms").stdout.contains("too far apart")
    write_file("trace", example_trace.replace("7400 mark", "7600 mark"))
    expect run_command("profile samples trace").stdout.contains("the clocks disagree")
    expect run_command("profile samples trace --max-drift 200000").stdout
      .contains("send_position  35,130,934,532")
  })
}

test "a recording with no samples has an empty report" with scenarios {
  with_tool(() => {
    write_file("samples", "samples rate_hz=1 supply_mv=1")
    result = run_command("profile samples trace")
    expect result.exit_code == 0 and result.stdout.starts_with("Measured 0 pJ over 0.000 s")
  })
}

test "a name can't send escapes to the terminal" with scenarios {
  with_tool(() => {
    write_file("trace", example_trace.replace("blink", "\u{1b}[2J"))
    expect run_command("profile samples trace").stdout.contains("\u{fffd}[2J")
  })
}

test "a mistake is refused with no report, even after the last marker" with scenarios {
  with_tool(() => {
    expect run_command("profile samples -", input: "{example_trace}7399 wake x\n")
      == refused(1, "standard input:15: time goes back from 7400 to 7399")
    expect run_command("profile - trace", input: "{example_samples}mark 0\n") == refused(
      1,
      "standard input:14: marker 0 comes after marker 2, but the numbers have to rise",
    )
    expect run_command("profile trace samples")
      == refused(1, "trace:1: expected the header: samples rate_hz=N supply_mv=N")
  })
}

test "a wrong command line exits with 2" with scenarios {
  with_tool(() => {
    expect run_command("profile x trace") == refused(2, "x: no such file or folder")
    expect run_command("profile - -")
      == refused(2, "only one of the files can be standard input (see --help)")
    expect run_command("--help").stdout.contains("usage")
  })
}

test "a simulated recording can be profiled" with scenarios {
  with_tool(() => {
    expect run_command("simulate s t --seconds 25 --rate 100") == CommandResult {}
    result = run_command("profile s t")
    expect result.exit_code == 0 and result.stdout.lines()[4].starts_with("send_position")
    expect run_command("simulate {each("s ./s", "new ./new")} --seconds 1")
      == refused(2, "SAMPLES and TRACE are the same file (see --help)")
    expect run_command("simulate s t --rate 10000001").exit_code == 2
    expect run_command("simulate s nowhere/t").exit_code == 3
  })
}

test "a reader that goes away ends the tool with 141" with scenarios {
  with_tool(() => {
    process = start_command("profile samples trace")
    process.close_output()
    expect process.wait_for_exit(1m) == 141
  })
}
