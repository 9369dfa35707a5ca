// Reads the instrument's file:
//
//   samples rate_hz=100000 supply_mv=3300
//   4012        the average current during one sample, in microamps
//   -2          noise below zero, which counts as 0
//   mark 7      a marker pulse, which came between the samples around it
part proofs/samples

import io
import system
import ./lines { Lines, Positive, line_end, number_in, numbers_in, problem }

// An amount of energy, in picojoules.
pub type Energy = Int where it >= 0

// A sum of readings, in microamps.
pub type Sum = Int where it >= 0

pub data Instrument { rate_hz: Positive, supply_mv: Positive }

// The energy of samples whose readings have this sum, rounded down. A microamp at a millivolt is
// 1,000 picojoules a second.
pub spec fn Instrument.energy_of(self, sum: Int) -> Int { sum * @supply_mv * 1000 / @rate_hz }

pub fn Instrument.energy(self, sum: Sum) -> Energy {
  claim result == @energy_of(sum)

  Energy(i128(sum) * (@supply_mv * 1000) / @rate_hz)
}

// The largest sum of readings whose energy can be counted.
fn Instrument.max_sum(self) -> Sum {
  Sum(min(i128(Int.max_value()) * @rate_hz / (@supply_mv * 1000), i128(Int.max_value())))
}

fn parse_header(line: [u8]) -> Instrument {
  claim if succeeds { number_in(line) is none }

  ["samples", rate, supply] =
    line.words().list() else fail problem("expected the header: samples rate_hz=N supply_mv=N")

  Instrument {
    rate_hz: lines.parse_positive(rate, "rate_hz"),
    supply_mv: lines.parse_positive(supply, "supply_mv"),
  }
}

type Entry = reading(microamps: u32, was_negative: Bool) | marker(Int)

// `room` is how much more the readings may add up to.
fn parse_entry(line: [u8], last_marker: Int?, room: Int) -> Entry {
  claim if succeeds {
    match result {
      :reading(microamps, _) => number_in(line) == Int(microamps)
      :marker(number) => number_in(line) is none and number > (last_marker else number - 1)
    }
  }

  // No reading in range is refused, whatever its sign, while there's room to count it.
  claim if (line.strip_prefix("-") else line).parse_digits(10) is some(size)
      and size <= 0xffff_ffff
      and number_in(line) is some(number)
      and number <= room {
    succeeds
  }

  if lines.first_word(line) is ("mark", digits) {
    return :marker(lines.parse_marker(digits, last_marker))
  }

  after_minus = line.strip_prefix("-")
  number = (after_minus else line).parse_digits_max(10, 0xffff_ffff)
    else fail problem("expected mark N, or a current from -4294967295 to 4294967295 microamps")

  if after_minus is not none { return :reading(0, was_negative: number > 0) }
  if number > room {
    fail problem("the readings add up to more than can be counted")
  }

  :reading(u32(number), was_negative: false)
}

const max_short_reading = 9_999_999

// Parses a line that's just digits and fits in these 8 bytes, which nearly every line does. Returns
// its reading and its size. For any other line it returns none, and `parse_entry` decides.
inline fn parse_short_line(word: u64) -> (Int, Int)? {
  claim if result is some((number, size)) { is_short_line(word, number, size) }

  // This turns each digit into its value. Any other byte is then over 9, so that it either has its
  // top bit set or gets it by adding 0x76. A carry only spoils the bytes after such a byte.
  values = word ^ 0x3030_3030_3030_3030
  others = (values | (values +% 0x7676_7676_7676_7676)) & 0x8080_8080_8080_8080
  digit_count = others.trailing_zeros() / 8
  if not 1 <= digit_count <= 7 { return none }

  ending = word >> (8 * digit_count)
  size = if ending & 0xff == 0x0a {
    digit_count + 1
  } else if ending & 0xffff == 0x0a0d {
    digit_count + 2
  } else {
    return none
  }

  // This pads the number with zeros to 8 digits.
  digits = values <<% (64 - 8 * digit_count)
  prove every at in 0..7 { at >= digit_count or '0' <= byte_of(word, at) <= '9' } by bits
  prove every at in 0..8 { byte_of(digits, at) <= 9 } by bits
  prove every at in 0..8 {
    byte_of(digits, at)
      == if at < 8 - digit_count { 0 } else { byte_of(word, at - 8 + digit_count) - '0' }
  } by {
    cases digit_count
  }

  number = combine_digits(digits)
  prove spells(word, digit_count, number) by { cases digit_count }
  (number, size)
}

// Combines eight digits, one in each byte, into pairs, fours and then a number.
inline fn combine_digits(digits: u64) -> Int {
  claim if every at in 0..8 { byte_of(digits, at) <= 9 } { result == eight_digits(digits) }

  pairs = (digits *% 10 +% (digits >> 8)) & 0x00ff_00ff_00ff_00ff
  fours = (pairs *% 100 +% (pairs >> 16)) & 0x0000_ffff_0000_ffff
  Int((fours *% 10_000 +% (fours >> 32)) & 0xffff_ffff)
}

// A marker in the file, with the readings that came before it.
pub spec data Pulse { number: Int, readings: List<Int> }

pub unique type Samples {
  input: Lines,
  pub readonly instrument: Instrument,
  max_sum: Sum,
  last_marker: Int? = none,
  pub readonly count: Int = 0,
  pub readonly sum: Sum = 0,
  pub readonly negative_count: Int = 0,
  pub readonly first_negative_line: Int? = none,

  // The running sum at each boundary between samples since `start_window`, while there's room.
  pub readonly window: List<Sum> = [],
  window_room: Int = 0,

  // Every marker and reading so far, and how many of the readings came before the window.
  pub readonly pulses: ProofOnly<List<Pulse>> = proof_only([]),
  pub readonly readings: ProofOnly<List<Sum>> = proof_only([]),
  pub readonly window_start: ProofOnly<Int> = proof_only(0),
}
  claim @input.lines_read > 0
  claim every pulse in @pulses { @last_marker is some(last) and pulse.number <= last }
  claim @count == @readings.size and @sum == @readings.sum()
  claim @window.is_sorted() and every sum in @window { sum <= @sum }
  claim 0 <= @window_start and @window_start + @window.size <= @count + 1
  claim @window_room >= 0 and (@window_room == 0 or @window_start + @window.size == @count + 1)
  claim every at, sum in @window { sum == @readings[..@window_start + at].sum() }

// The most sums that the window will ever hold, however many samples follow.
pub spec fn Samples.window_limit(self) -> Int { @window.size + @window_room }

pub fn Samples.file_name(self) -> Str { @input.reader.name }

// Whether the readings so far, and then those that are left, are those of a file with these
// contents.
pub spec fn Samples.is_reading(self, contents: [u8]) -> Bool {
  @input.is_reading(contents)
    and @readings + @input.numbers_left(contents) == numbers_in(contents, 0)
}

// Whether all that has happened since `earlier` is that more was read.
pub spec fn Samples.continues(self, earlier: Samples) -> Bool {
  @instrument == earlier.instrument
    and @file_name() == earlier.file_name()
    and earlier.readings.is_prefix_of(@readings)
    and @window_start == earlier.window_start
    and @window_limit() == earlier.window_limit()
}

pub spec fn is_at_start(reader: io.Reader) -> Bool {
  reader.position() == 0 and reader.buffered().is_empty() and reader.end == system.no_limit
}

pub fn Samples.open(take reader: io.Reader) -> Samples {
  claim if succeeds {
    result.file_name() == reader.name and result.pulses.is_empty()
  }

  claim every contents: List<u8> {
    if succeeds and is_at_start(reader) and io.holds(reader.name, contents) {
      result.is_reading(contents)
    }
  }

  var input = Lines(reader)
  instrument = input.parse_header(parse_header)
  Samples { input, instrument, max_sum: instrument.max_sum() }
}

// The energy of all the samples that have been read. It's rounded once, so no error builds up.
pub fn Samples.energy(self) -> Energy { @instrument.energy(@sum) }

// Forgets the samples so far, and keeps at most `max_samples` of those that follow.
pub fn Samples.start_window(edit self, max_samples: Int) {
  require max_samples >= 0
  claim @window_start == @count and @window_limit() == max_samples + 1

  @window_start = proof_only(@count)
  @window.clear()
  @window.push(@sum)
  @window_room = max_samples
}

// Reads up to the next marker and returns its number, or none at the end of the file.
pub fn Samples.next_marker(edit self) -> Int? {
  claim @continues(old self)
  claim if succeeds {
    match result {
      some(number) => @pulses == old @pulses + [Pulse { number, readings: @readings }]
        and every pulse in old @pulses { pulse.number < number }
      none => @pulses == old @pulses
    }
  }

  claim every contents: List<u8> {
    if succeeds and io.holds(@file_name(), contents) and (old self).is_reading(contents) {
      @is_reading(contents) and (result is not none or @readings == numbers_in(contents, 0))
    }
  }

  loop {
    invariant @continues(old self) and @pulses == old @pulses
    invariant every contents: List<u8> {
      if io.holds(@file_name(), contents) and (old self).is_reading(contents) {
        @is_reading(contents)
      }
    }

    @read_short_lines()
    last_marker = @last_marker
    room = @max_sum - @sum
    match try @input.parse_next((line, _) => parse_entry(line, last_marker, room)) {
      :reading(microamps, was_negative) => {
        if was_negative {
          @negative_count += 1
          if @first_negative_line is none { @first_negative_line = @input.lines_read }
        }

        @readings = proof_only(@readings + [microamps])
        @count += 1
        @sum += microamps
        if @window_room > 0 {
          @window.push(@sum)
          @window_room -= 1
        }
      }
      :marker(number) => {
        @pulses = proof_only(@pulses + [Pulse { number, readings: @readings }])
        @last_marker = number
        return number
      }
    }
  }
}

// The hot loop. It takes the short lines that are buffered, up to the first of any other kind.
fn Samples.read_short_lines(edit self) {
  claim @continues(old self)
  claim every contents: List<u8> {
    if (old self).is_reading(contents) { @is_reading(contents) }
  }

  bytes = @input.buffered()
  safe_sum = @max_sum - max_short_reading
  room = @window_room
  var at = 0, count = 0, sum = @sum
  while at + 8 <= bytes.size and sum <= safe_sum {
    invariant @readings.size == @count + count and sum == @readings.sum() and count >= 0
    invariant @window.size == old @window.size + min(count, room)
    invariant @window.is_sorted() and every each in @window { each <= sum }

    // Each sum in the window is that of all the readings before its boundary.
    invariant every index, each in @window { each == @readings[..@window_start + index].sum() }
    invariant 0 <= at <= bytes.size  // A line that's taken lies inside the buffer.
    invariant every contents: List<u8> {
      if (old self).is_reading(contents) {
        @readings + numbers_in(contents, @input.reader.position() + at) == numbers_in(contents, 0)
      }
    }

    (microamps, size) = parse_short_line(bytes.load_le64(at)) else break
    prove every contents: List<u8> {
      if (old self).is_reading(contents) {
        numbers_in(contents, @input.reader.position() + at)
          == [microamps] + numbers_in(contents, @input.reader.position() + at + size)
      }
    } by {
      if (old self).is_reading(contents) {
        short_line_is_read(
          contents,
          @input.reader.position() + at,
          bytes.load_le64(at),
          microamps,
          size,
        )
      }
    }

    @readings = proof_only(@readings + [microamps])
    at += size
    sum += microamps
    if count < room { @window.push(sum) }
    count += 1
  }

  @input.skip(at, count)
  @count += count
  @sum = sum
  @window_room = room - min(count, room)
}
