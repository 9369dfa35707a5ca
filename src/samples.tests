import system { FakeDisk }
import ./recordings { open_samples, refusal }

with Fs, Disk, FileInfo, FileControl = FakeDisk.new()

fn read_all(text: Str) -> Samples {
  var readings = open_samples(text)
  while readings.next_marker() is not none {}
  readings
}

const header = "samples rate_hz=1000 supply_mv=3000\n"

test "a milliamp at 3 V for a millisecond is 3 microjoules" {
  expect read_all("{header}1000\n").energy() == 3_000_000
}

test "the total is rounded once, and not for each sample" {
  expect read_all("samples rate_hz=3000 supply_mv=1\n1\n1\n1\n1\n").energy() == 1
}

test "reading stops at each marker" {
  var readings = open_samples("{header}1\n2\nmark 4\nmark 9\n3\n")
  expect readings.next_marker() == 4 and readings.count == 2 and readings.sum == 3
  expect readings.next_marker() == 9 and readings.count == 2
  expect readings.next_marker() is none and readings.count == 3 and readings.sum == 6
}

test "a window keeps no more samples than it has room for" {
  var readings = open_samples("{header}1\nmark 1\n2\nmark 2\n3\n4\n")
  expect readings.next_marker() == 1 and readings.window.is_empty()
  readings.start_window(2)
  expect readings.next_marker() == 2 and readings.next_marker() is none
  expect readings.window == [1, 3, 6] and readings.sum == 10
}

test "comments, blank lines, spaces, CR LF and a byte-order mark are allowed" {
  readings = read_all("\u{feff}# bench 2\r\n{header}\n  5 \r\n#6\nmark\t 1\r\n007")
  expect readings.count == 2 and readings.sum == 12
}

test "a line may be longer than the reader's buffer" {
  expect read_all("{header}#{"x".repeat(200_000)}\n5\n").sum == 5
}

test "a line may have 1 MiB, with its ending" {
  (ending, next) = each(("\n", "5\n"), ("", ""))
  longest = "#{"x".repeat((1 << 20) - 1 - ending.size)}"
  expect refusal(samples: "{header}{longest}{ending}{next}") == "accepted"
  expect refusal(samples: "{header}{longest}x{ending}{next}")
    == "samples:2: the line is longer than 1 MiB"
}

test "a mistake is refused with its line" {
  bad_reading = "expected mark N, or a current from -4294967295 to 4294967295 microamps"
  expect refusal(samples: "") == "samples:1: the file is empty"
  expect refusal(samples: "12\n") == "samples:1: expected the header: samples rate_hz=N supply_mv=N"
  expect refusal(samples: "samples rate_hz=0 supply_mv=1")
    == "samples:1: expected rate_hz=N, with N from 1 to 4294967295"
  bad = each("-4294967296", "-", "--1", "- 1", "-+1", "1-", "1.5", "4294967296", "1 2", "marker 1")
  expect refusal(samples: "{header}1\n\n{bad}\n") == "samples:4: {bad_reading}"
  expect refusal(samples: "{header}mark{each("", " -1", " -0")}\n")
    == "samples:2: expected a marker's number after mark"
  expect refusal(samples: "{header}mark 2\nmark 2\n")
    == "samples:3: marker 2 comes after marker 2, but the numbers have to rise"
}

test "a reading may be 4294967295" { expect read_all("{header}4294967295").sum == 4_294_967_295 }

test "energy is counted up to the largest integer, and refused beyond it" {
  huge = "samples rate_hz=1 supply_mv=1000000000\n9223372\n"
  expect read_all(huge).energy() == 9_223_372_000_000_000_000
  expect refusal(samples: "{huge}0\n1\n0\n0\n0\n0\n")
    == "samples:4: the readings add up to more than can be counted"
}

// Checks the fast parser against the plain one, on the line at the start of 8 bytes.
fn check_short_line(bytes: [u8]) {
  (line, rest) = bytes.cut('\n')
  number = (line.strip_suffix("\r") else line).parse_digits(10)
  expected: (Int, Int)? = if rest is none { none } else { number.map(n => (n, line.size + 1)) }
  expect parse_short_line(bytes.load_le64(0)) == expected
}

test "the fast parser agrees with a plain one, with any byte in any place" (number: u32) {
  for digit_count in 0..=8 {
    text = "{(Int(number) * 7919).zero_pad(8).last_bytes(digit_count)}\n99999999"
    for at in 0..8 {
      var bytes = copy text.bytes[..8]
      for byte in 0..256 {
        bytes[at] = u8(byte)
        check_short_line(bytes)
      }
    }
  }
}

test "lines of every size are counted, across the reader's chunks" {
  numbers = List.filled_by(20_000, at => at * 214_013 % 4_294_967_296 % 10.pow(at % 11))
  body = numbers.map(number => "{number}").join(each("\n", "\r\n"))
  var readings = open_samples("{header}{body}")
  readings.start_window(15_000)
  expect readings.next_marker() is none
  expect readings.count == numbers.size and readings.sum == numbers.sum()
  expect readings.window.size == 15_001
  for at in 0..15_000 {
    expect readings.window[at + 1] - readings.window[at] == numbers[at]
  }

  expect refusal(samples: "{header}{body}\nx").starts_with("samples:20002: ")
}
