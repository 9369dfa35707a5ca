// These tests run the real main on a simulated machine.
import server/scenarios { CommandResult, run_command, start_command }

const files: [(Str, [u8])] = [("samples", "samples rate_hz=1000 supply_mv=3000\n1000\n")]

fn with_tool(scene: fn()) { scenarios.run(main, autostart: false, files: files, scene) }

test "each exit code" with scenarios {
  with_tool(() => {
    expect run_command("profile samples") == CommandResult { stdout: "3000000 pJ in 1 samples\n" }
    expect run_command("profile -", input: "")
      == CommandResult { exit_code: 1, stderr: "drain: standard input:1: the file is empty\n" }
    expect run_command("profile x")
      == CommandResult { exit_code: 2, stderr: "drain: x: no such file or folder\n" }
    expect run_command("--help").stdout.contains("usage")
  })
}

test "a reader that goes away ends the tool with 141" with scenarios {
  with_tool(() => {
    process = start_command("profile samples")
    process.close_output()
    expect process.wait_for_exit(1m) == 141
  })
}
