// Tells an edit from a respelling, which is what a control does to any program that passes through
// it. That changes only line endings, empty lines, blanks outside comments, and the leading zeros
// of program numbers.
import ./lines { blank }
import ./program { Program }
import ./tape { line_break }

pub fn is_same(a: Program, b: Program) -> Bool {
  if a == b { return true }  // Most programs, so this saves time.
  a_lines = lines_of(a.text())
  b_lines = lines_of(b.text())
  a_lines.size == b_lines.size
    and every at, line in a_lines { is_same_line(line.text, b_lines[at].text) }
}

fn is_same_line(a: [u8], b: [u8]) -> Bool { a == b or plain_line(a) == plain_line(b) }

// The shortest way to spell a line. The blanks go first, since the control reads P10 00 as P1000.
fn plain_line(line: [u8]) -> List<u8> {
  var plain = without_blanks(line)
  if start_of_call(plain) is some(start) { drop_zeros(edit plain, start) }
  if tape.header_digits(plain) is some((start, _)) { drop_zeros(edit plain, start) }
  plain
}

// Controls differ on whether comments nest, so one lasts until all its parentheses are closed.
fn without_blanks(line: [u8]) -> List<u8> {
  var packed = List<u8>(), depth = 0
  packed.reserve(line.size)
  for byte in line {
    if depth > 0 or not blank.has(byte) { packed.push(byte) }
    if byte == '(' { depth += 1 }
    if byte == ')' and depth > 0 { depth -= 1 }
  }

  packed
}

// Where a called number begins, unless it has a repeat count: P50007 isn't P57.
fn start_of_call(packed: [u8]) -> Size? {
  if not packed.has('P') and not packed.has('p') { return none }  // Most lines, so this saves time.
  :call(digits) = lines.meaning(packed) else return none
  lead = try packed[..digits.start].find_last_where(byte => byte != '0')
  if packed[lead] is 'P' | 'p' { lead + 1 } else { none }
}

fn drop_zeros(edit line: List<u8>, start: Size) {
  end = line.skip(start, "0")
  if line.get(end)?.is_digit() == true { line.remove_range(start, end) }
}

// The longer ones come first, since they begin with shorter ones.
table Ending | text: Str {
  fanuc      | "\n\r\r"
  doubled    | "\r\r\n"
  dos        | "\r\n"
  unix       | "\n"
  mac        | "\r"
  missing    | ""
}

fn ending_at(rest: [u8]) -> Ending {
  Ending.all.first_where(ending => rest.starts_with(ending.text)) else :missing
}

// A line that isn't empty. `gap` is the empty lines that follow it.
type Line { text: List<u8>, ending: Ending, gap: List<u8> }

const blank_or_break = ascii_set(" \t\r\n")

// A program's text begins and ends with a line that isn't empty.
fn lines_of(text: [u8]) -> List<Line> {
  var found = List<Line>(), start = 0
  while start < text.size {
    end = start + text[start..].find_in_or_end(line_break)
    ending = ending_at(text[end..])
    gap = leading_empty_lines(text[end + ending.text.size..])
    found.push(Line { text: text[start..end], ending, gap })
    start = end + ending.text.size + gap.size
  }

  found
}

fn leading_empty_lines(text: [u8]) -> [u8] {
  empty = text[..text.skip(0, blank_or_break)]
  last_break = empty.find_last_where(byte => line_break.has(byte)) else return []
  empty[..last_break + 1]
}
