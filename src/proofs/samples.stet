// Why the fast parser reads the same numbers as the plain one.
part of samples

spec fn byte_of(word: u64, at: Int) -> Int {
  if 0 <= at < 8 { Int((word >> (8 * at)) & 0xff) } else { 0 }
}

spec fn eight_digits(digits: u64) -> Int {
  var value = 0
  for at in 0..8 { value = value * 10 + byte_of(digits, at) }
  value
}

// Whether a word's first `count` bytes are the digits of `number`.
spec fn spells(word: u64, count: Int, number: Int) -> Bool {
  var value = 0
  for at in 0..7 {
    if at < count { value = value * 10 + byte_of(word, at) - '0' }
  }

  1 <= count <= 7
    and value == number
    and every at in 0..7 { at >= count or '0' <= byte_of(word, at) <= '9' }
}

spec fn is_short_line(word: u64, number: Int, size: Int) -> Bool {
  2 <= size <= 8
    and byte_of(word, size - 1) == '\n'
    and spells(word, if byte_of(word, size - 2) == '\r' { size - 2 } else { size - 1 }, number)
}

proof fn short_line_is_read(contents: [u8], at: Int, word: u64, number: Int, size: Int) {
  require 0 <= at, at + 8 <= contents.size, is_short_line(word, number, size)
  require every index in 0..8 { contents[at + index] == byte_of(word, index) }
  claim numbers_in(contents, at) == [number] + numbers_in(contents, at + size)

  count = if byte_of(word, size - 2) == '\r' { size - 2 } else { size - 1 }
  prove every index in at..at + count { '0' <= contents[index] <= '9' }
  prove line_end(contents, at) == at + size
  prove contents[at..at + size].trim() == contents[at..at + count]
  prove value_of_digits(contents[at..at + count], 10) == number by { cases count }
  prove contents[at..at + count].parse_digits(10) == number
}
