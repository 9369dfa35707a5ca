// Reads the instrument's file:
//
//   samples rate_hz=100000 supply_mv=3300
//   4012        the average current during one sample, in microamps
//   mark 7      a marker pulse, which came between the samples around it
import io
import ./lines { Lines, Positive, problem }

// An amount of energy, in picojoules.
pub type Energy = Int where it >= 0

// A sum of readings, in microamps.
pub type Sum = Int where it >= 0

pub data Instrument { rate_hz: Positive, supply_mv: Positive }

// The energy of samples whose readings have this sum, rounded down. A microamp at a millivolt is
// 1,000 picojoules a second.
pub fn Instrument.energy(self, sum: Sum) -> Energy {
  Energy(i128(sum) * (@supply_mv * 1000) / @rate_hz)
}

// The largest sum of readings whose energy can be counted.
fn Instrument.max_sum(self) -> Sum {
  Sum(min(i128(Int.max_value()) * @rate_hz / (@supply_mv * 1000), i128(Int.max_value())))
}

fn parse_header(line: [u8]) -> Instrument {
  ["samples", rate, supply] =
    line.words().list() else fail problem("expected the header: samples rate_hz=N supply_mv=N")

  Instrument {
    rate_hz: lines.parse_positive(rate, "rate_hz"),
    supply_mv: lines.parse_positive(supply, "supply_mv"),
  }
}

type Entry = reading(u32) | marker(Int)

// `room` is how much more the readings may add up to.
fn parse_entry(line: [u8], last_marker: Int?, room: Int) -> Entry {
  if lines.first_word(line) is ("mark", digits) {
    return :marker(lines.parse_marker(digits, last_marker))
  }

  number = line.parse_digits_max(10, 0xffff_ffff)
    else fail problem("expected mark N, or a current from 0 to 4294967295 microamps")

  if number > room {
    fail problem("the readings add up to more than can be counted")
  }

  :reading(u32(number))
}

pub unique type Samples {
  input: Lines,
  pub readonly instrument: Instrument,
  max_sum: Sum,
  last_marker: Int? = none,
  pub readonly count: Int = 0,
  pub readonly sum: Sum = 0,

  // The running sum at each boundary between samples since `start_window`, while there's room.
  pub readonly window: List<Sum> = [],
  window_room: Int = 0,
}

pub fn Samples.open(take reader: io.Reader) -> Samples {
  var input = Lines(reader)
  instrument = input.parse_header(parse_header)
  Samples { input, instrument, max_sum: instrument.max_sum() }
}

// The energy of all the samples that have been read. It's rounded once, so no error builds up.
pub fn Samples.energy(self) -> Energy { @instrument.energy(@sum) }

// Forgets the samples so far, and keeps at most `max_samples` of those that follow.
pub fn Samples.start_window(edit self, max_samples: Int) {
  @window.clear()
  @window.push(@sum)
  @window_room = max_samples
}

// Reads up to the next marker and returns its number, or none at the end of the file.
pub fn Samples.next_marker(edit self) -> Int? {
  loop {
    last_marker = @last_marker
    room = @max_sum - @sum
    match try @input.parse_next(line => parse_entry(line, last_marker, room)) {
      :reading(microamps) => {
        @count += 1
        @sum += microamps
        if @window_room > 0 {
          @window.push(@sum)
          @window_room -= 1
        }
      }
      :marker(number) => {
        @last_marker = number
        return number
      }
    }
  }
}
