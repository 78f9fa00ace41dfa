// A header is a program's first line. There are three questions to ask of a line:
// - `digits_of` finds the number of a header that every control would take for one. Use it to read
//   or change that number.
// - `is_odd` finds a line that only some controls would begin a program at. Use it to refuse.
// - `possible_numbers` finds each number that a control might give a program there, even in the
//   middle of the line. Use it to keep clear of those numbers.
import ./lines { padding }
import ./numbers { Number }

const digit_or_blank = ascii_set("0123456789 \t")
const block_end = ascii_set(";%(")

// A program begins with O1234, or with :1234 in ISO code. The control ignores spaces, so the digits
// after one are part of the number too.
pub fn digits_of(line: [u8]) -> (Size, Size)? {
  claim if result is some((start, _)) {
    1 <= start <= line.size and not '0' <= line[start - 1] <= '9'
  }

  if try line.first() is not 'O' | 'o' | ':' { return none }
  start = line.skip(1, padding)
  end = start + line[start..line.skip(start, digit_or_blank)].trim_end().size
  if start < end { (start, end) } else { none }
}

// Controls differ on whether a program begins at a name such as <OP10>, or at an O number that has
// an unseen character before it.
pub fn is_odd(line: [u8]) -> Bool {
  rest = after_unseen(line)
  if rest.starts_with("<") { return rest.has('>') }
  rest.size < line.size - line.skip(0, lines.blank) and digits_of(rest) is not none
}

// Drops leading blanks, control codes, and full-width and no-break spaces.
fn after_unseen(text: [u8]) -> [u8] {
  var rest = text
  loop {
    size = match rest {
      [0..=' ' | 0x7f | 0xa0, ..] => 1  // The last is Latin-1's no-break space.
      [0xc2, 0x80..=0xa0, ..] => 2      // UTF-8 has that, and more control codes.
      [0x81, 0x40, ..] => 2             // A full-width space, in Shift JIS.
      [0xe3, 0x80, 0x80, ..] => 3       // And in UTF-8.
      // Narrow and zero-width no-break spaces.
      [0xe2, 0x80, 0xaf, ..] | [0xef, 0xbb, 0xbf, ..] => 3
      else => return rest
    }

    rest = rest[size..]
  }
}

// The programs that a control might take to begin on this line: any O number that stands by itself
// between semicolons, percent signs and comments.
pub fn possible_numbers(line: [u8]) -> List<Number> {
  var numbers = List<Number>(), start = 0
  while start < line.size {
    end = start + line[start..].find_in_or_end(block_end)
    if lone_number(line[start..end]) is some(number) { numbers.push(number) }
    start = 1 + if line.get(end) == '(' { end + line[end..].find_or_end(')') } else { end }
  }

  numbers
}

fn lone_number(block: [u8]) -> Number? {
  text = after_unseen(block).trim_chars(padding)
  (start, end) = try digits_of(text)
  if end < text.size { return none }
  Number.of(try text[start..].filter(byte => byte.is_digit()).parse_digits(10))
}
