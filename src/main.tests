// Helpers that run the real main on a simulated machine, and the tests of its command line. What it
// makes of a recording is tested by topic in end_to_end/.
import json
import server/scenarios { CommandResult, run_command, start_command, write_file }
import ./recordings { samples_text, trace_text }

// The example's figures are round enough to check by hand.
pub const example_samples: Str = embed "../example/samples.txt"
pub const example_trace: Str = embed "../example/trace.txt"
const example_report: Str = embed "../example/report.txt"

pub fn with_tool(scene: fn()) {
  scenarios.run(
    main,
    autostart: false,
    files: [("samples", example_samples), ("trace", example_trace)],
    scene,
  )
}

// Writes a recording whose lines are separated by commas. By default, a sample is 100 ticks, and a
// reading of 1000 is 300 µJ.
pub fn write_recording(
  readings: Str,
  events: Str,
  instrument: Str = "rate_hz=10 supply_mv=3000",
  board: Str = "clock_hz=1000 awake_ua=4000 asleep_ua=10",
) {
  write_file("samples", samples_text(instrument, readings))
  write_file("trace", trace_text(board, events))
}

pub fn refused(exit_code: u8, message: Str) -> CommandResult {
  CommandResult { exit_code, stderr: "drain: {message}\n" }
}

test "the example, from files or from standard input" with scenarios {
  with_tool(() => {
    expected = CommandResult { stdout: example_report }
    expect run_command("profile samples trace") == expected
    expect run_command("profile - trace", input: example_samples) == expected
    expect run_command("profile samples -", input: example_trace) == expected
  })
}

test "the example as JSON" with scenarios {
  with_tool(() => {
    found = json.parse(run_command("profile samples trace --json").stdout)
    expect found.at("measured").int() == 43_212_000_000
    expect found.at("markers").at("shared").int() == 2
    expect found.at("routines").item(0).at("with_callees").int() == 42_000_000_000
    expect found.at("causes").item(0).at("name").text() == "report_timer"
    expect found.at("causes").item(0).at("cost").at("idle_tail").int() == 12_000_000_000
    expect found.at("unassigned").item(1).at("reason").text() == "after_last_marker"
  })
}

test "a simulated recording can be profiled" with scenarios {
  with_tool(() => {
    expect run_command("simulate s t --seconds 25 --rate 100") == CommandResult {}
    result = run_command("profile s t")
    expect result.exit_code == 0 and result.stdout.lines()[4].starts_with("send_position")
    expect run_command("simulate {each("s ./s", "new ./new")} --seconds 1")
      == refused(2, "SAMPLES and TRACE are the same file (see --help)")
    expect run_command("simulate s t --rate 10000001").exit_code == 2
    expect run_command("simulate s nowhere/t").exit_code == 3
  })
}

test "a wrong command line exits with 2" with scenarios {
  with_tool(() => {
    expect run_command("profile x trace") == refused(2, "x: no such file or folder")
    expect run_command("profile - -")
      == refused(2, "only one of the files can be standard input (see --help)")
    expect run_command("--help").stdout.contains("usage")
  })
}

test "an option that takes a whole number refuses any that's outside its range" with scenarios {
  with_tool(() => {
    (option, operand, least, most) = each(
      ("--max-events", "N", 1, 4_294_967_295),
      ("--max-excess", "PERCENT", 0, 1_000_000),
      ("--top", "N", 1, 4_294_967_295),
    )

    for wrong in ["{least - 1}", "{most + 1}", "-1", "1.5", "20%", "many", ""] {
      result = run_command("profile samples trace {option} {wrong}")
      expect result.exit_code == 2 and result.stdout == "" and result.stderr.contains(option)
    }

    expect run_command("profile --help").stdout.contains("{option} {operand}")
  })
}

test "a reader that goes away ends the tool with 141" with scenarios {
  with_tool(() => {
    process = start_command("profile samples trace")
    process.close_output()
    expect process.wait_for_exit(1m) == 141
  })
}
