import system { FakeDisk }
import ./recordings { open_samples, open_trace }

with Fs, Disk, FileInfo, FileControl = FakeDisk.new()

test "negative readings are counted without commas, from the first one's line" {
  header = "samples rate_hz=1000 supply_mv=3000\n"
  var readings = open_samples("{header}{"5\n".repeat(9)}# noise\n-00\n{" -07\r\n3\n".repeat(1200)}")
  expect readings.next_marker() is none
  expect readings.count == 2410 and readings.sum == 3645
  expect negative_readings(readings) == Warning {
    file: "samples",
    line_number: 13,
    message: "negative readings count as 0; found 1200",
  }
}

type SmallIndex = Int where 0 <= it < 5
data Switch { device: SmallIndex, is_on: Bool }

test "each device with no start is warned of once, if its first switch is off" (
  switches: List<Switch>,
) {
  header = "trace clock_hz=32768 awake_ua=4000 asleep_ua=8\n"
  starts = ["", "", "", "start=on", "start=off"]
  var text = "{header}# Skipped lines have numbers too.\n\n", expected = List<Warning>()
  for device, start in starts {
    text.add("device d{device} on_ua=1 tail_ua=1 tail_ms=1 {start}\n")
  }

  for at, switch in switches {
    text.add("{at} {if switch.is_on { "on" } else { "off" }} d{switch.device}\n")
    is_first = switches[..at].all(earlier => earlier.device != switch.device)
    if is_first and not switch.is_on and starts[switch.device] == "" {
      expected.push(Warning {
        file: "trace",
        line_number: text.count("\n"),
        message: "d{switch.device} may have been on already; declare it with start=on or start=off",
      })
    }
  }

  var file = open_trace(text)
  while file.next() is not none {}
  expect about_trace(file, List.filled(starts.size, Meters {})) == expected
}
