// Reads a text file a line at a time, without copying the lines, and says where a mistake is.
import io
import system

// What a parser found wrong with a line.
pub data Problem { message: Text }

// A Problem and its place.
pub data Invalid { file: Text, line_number: Int, message: Text }

pub type Positive = Int where 1 <= it <= 0xffff_ffff

const byte_order_mark: [u8; 3] = [0xef, 0xbb, 0xbf]

// Without a limit, a damaged file that has no line endings would be read into memory whole.
const max_line_bytes = 1 << 20

// Where the line that starts at `at` ends, with its line ending.
pub spec fn line_end(contents: [u8], at: Int) -> Int {
  require 0 <= at <= contents.size

  min(at + contents[at..].find_or_end('\n') + 1, contents.size)
}

// What a trimmed line counts as, if it's just a number. One that's below zero counts as 0.
pub spec fn number_in(line: [u8]) -> Int? {
  size = try (line.strip_prefix("-") else line).parse_digits(10)
  if line.starts_with("-") { 0 } else { size }
}

// The lines of a file that are just a number, from the offset `at` on.
pub spec fn numbers_in(contents: [u8], at: Int) -> [Int] {
  decreases contents.size - at

  if not 0 <= at < contents.size { return [] }
  end = line_end(contents, at)
  number = number_in(contents[at..end].trim()) else return numbers_in(contents, end)
  [number] + numbers_in(contents, end)
}

pub unique type Lines { pub readonly reader: io.Reader, pub readonly lines_read: Int = 0 }

pub fn Lines.new(take reader: io.Reader) -> Lines { Lines { reader } }

// Whether what has been read ahead is the next part of a file with these contents.
pub spec fn Lines.is_reading(self, contents: [u8]) -> Bool {
  @reader.end == system.no_limit and appears_at(contents, @reader.buffered(), @reader.position())
}

pub spec fn Lines.numbers_left(self, contents: [u8]) -> [Int] {
  numbers_in(contents, @reader.position())
}

// Parses the next line that isn't blank or a comment, or returns none at the end of the file.
// `parse` gets the line and its number.
pub inline fn Lines.parse_next<T: Owned>(edit self, parse: fn([u8], Int) -> T fails Problem) -> T? {
  loop {
    invariant @reader.name == old @reader.name and @lines_read >= old @lines_read
    invariant every contents: List<u8> {
      if io.holds(@reader.name, contents) and (old self).is_reading(contents) {
        @is_reading(contents) and @numbers_left(contents) == (old self).numbers_left(contents)
      }
    }

    size = @buffer_line()
    if size == 0 { return none }

    @lines_read += 1
    if size > max_line_bytes { fail @invalid("the line is longer than 1 MiB") }

    var line = @reader.buffered()[..size]
    if is_wiped(line) {
      fail @invalid("the line has a 0x00 or 0xFF byte, so it's damaged")
    }

    if @lines_read == 1 { line = line.strip_prefix(byte_order_mark) else line }
    line = line.trim()
    if line.is_empty() or line[0] == '#' {
      @reader.skip(size)
      continue
    }

    parsed = parse(line, @lines_read) catch Problem(problem) { fail @invalid(problem.message) }
    @reader.skip(size)
    return parsed
  }
}

// A power cut can leave zeros on a disk, or 0xFF in flash, in place of many lines. Those would pass
// for part of a name or a comment, and the lines would be lost unnoticed.
fn is_wiped(line: [u8]) -> Bool { line.any(byte => byte is 0x00 | 0xff) }

// Parses the first line, which every file has to have.
pub fn Lines.parse_header<T: Owned>(edit self, parse: fn([u8]) -> T fails Problem) -> T {
  @parse_next((line, _) => parse(line)) else fail Invalid {
    file: @reader.name,
    line_number: @lines_read + 1,
    message: "the file is empty",
  }
}

// What has been read ahead, for a caller with a faster way to parse it. It may end inside a line.
pub fn Lines.buffered(self) -> [u8] { @reader.buffered() }

// Passes over whole lines at the start of `buffered`.
pub fn Lines.skip(edit self, byte_count: Int, line_count: Int) {
  @reader.skip(byte_count)
  @lines_read += line_count
}

fn Lines.invalid(self, message: Str) -> Invalid {
  Invalid { file: @reader.name, line_number: @lines_read, message }
}

// Reads until a whole line is buffered, and returns its size with its line ending. If the line is
// too long, it may stop sooner, with a size that's over the limit.
fn Lines.buffer_line(edit self) -> Int {
  claim @reader.name == old @reader.name and @reader.position() == (old @reader).position()
  claim if succeeds { 0 <= result <= @reader.buffered().size }
  claim every contents: List<u8> {
    if succeeds and io.holds(@reader.name, contents) and (old self).is_reading(contents) {
      @is_reading(contents)
        and (result > max_line_bytes
          or @reader.position() + result == line_end(contents, @reader.position()))
    }
  }

  var searched = 0
  loop {
    invariant every at in 0..searched { @reader.buffered()[at] != '\n' }

    if @reader.buffered()[searched..].find('\n') is some(at) { return searched + at + 1 }
    searched = @reader.buffered().size
    if searched > max_line_bytes or @reader.fill(searched + 1) == searched { return searched }
  }
}

pub fn problem(message: Str) -> Problem { Problem { message } }

const separators = ascii_set(" \t")

// Splits a trimmed line into its first word and the rest.
pub fn first_word(line: [u8]) -> ([u8], [u8]) {
  end = line.find_in_or_end(separators)
  (line[..end], line[line.skip(end, separators)..])
}

// Parses a word such as rate_hz=1000.
pub fn parse_setting(word: [u8], name: Str, least: u32) -> u32 {
  if word.strip_prefix("{name}=") is some(digits)
      and digits.parse_digits(10) is some(number)
      and least <= number <= 0xffff_ffff {
    return u32(number)
  }

  fail problem("expected {name}=N, with N from {least} to 4294967295")
}

pub fn parse_positive(word: [u8], name: Str) -> Positive { Positive(parse_setting(word, name, 1)) }

// Parses a marker's number. Both files number their markers in rising order, which is what lets one
// pass pair them up.
pub fn parse_marker(digits: [u8], previous: Int?) -> Int {
  claim if succeeds and previous is some(last) { result > last }

  number = digits.parse_digits(10) else fail problem("expected a marker's number after mark")
  if previous is some(last) and number <= last {
    fail problem("marker {number} comes after marker {last}, but the numbers have to rise")
  }

  number
}
