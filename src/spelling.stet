// Tells an edit from a respelling, which is what a control does to any program that passes through
// it. That changes only line endings, empty lines, blanks outside comments, and the leading zeros
// of program numbers.
import diff
import ./headers
import ./lines { blank }
import ./program { Program }
import ./tape { Found, line_break }

pub fn is_same(a: Program, b: Program) -> Bool {
  if a == b { return true }  // Most programs, so this saves time.
  a_text = a.text()
  b_text = b.text()
  a_lines = filled_lines(a_text)
  b_lines = filled_lines(b_text)
  a_lines.size == b_lines.size and every at, line in a_lines { is_same_line(line, b_lines[at]) }
}

fn filled_lines(text: [u8]) -> List<[u8]> {
  text.split_in(line_break).filter(line => line.skip(0, blank) < line.size)
}

// The shortest way to spell a program, which is the same for all of its respellings.
pub fn plain(program: Program) -> Program {
  text = filled_lines(program.text()).map(line => plain_line(line)).join("\n")
  tape.read(text, :home).programs[0].program
}

fn is_same_line(a: [u8], b: [u8]) -> Bool {
  claim result == (plain_line(a) == plain_line(b))

  a == b or plain_line(a) == plain_line(b)
}

// The shortest way to spell a line. The blanks go first, since the control reads P10 00 as P1000.
fn plain_line(line: [u8]) -> List<u8> {
  // No byte is overlooked but blanks outside comments, and zeros that lead a P's or the O's number.
  claim any between: List<u8> {
    drops_only_zeros(code_and_comments(line), between) and drops_only_zeros(between, result)
  }

  var packed = without_blanks(line)
  if start_of_call(packed) is some(start) { drop_zeros(edit packed, start) }
  if headers.digits_of(packed) is some((start, _)) { drop_zeros(edit packed, start) }
  packed
}

spec fn drops_only_zeros(before: [u8], after: [u8]) -> Bool {
  after == before or any start in 1..before.size {
    begins_a_number(before, start) and any end in start..before.size {
      (every at in start..end { before[at] == '0' })
        and before[end] is '0'..='9'
        and after == before[..start] + before[end..]
    }
  }
}

// Whether this position follows a P, or else the line's opening O and any padding.
spec fn begins_a_number(line: [u8], start: Int) -> Bool {
  1 <= start <= line.size
    and (line[start - 1] is 'P' | 'p'
      or (line[0] is 'O' | 'o' | ':' and every at in 1..start { line[at] <= ' ' }))
}

spec fn code_and_comments(line: [u8]) -> [u8] {
  last = line.last() else return []
  rest = line[..line.size - 1]
  code_and_comments(rest)
    + if last is ' ' | '\t' and open_comments(rest) == 0 { [] } else { [last] }
}

spec fn open_comments(line: [u8]) -> Int {
  claim result >= 0

  last = line.last() else return 0
  open = open_comments(line[..line.size - 1])
  if last == '(' { open + 1 } else if last == ')' { max(open - 1, 0) } else { open }
}

// Controls differ on whether comments nest, so one lasts until all its parentheses are closed.
fn without_blanks(line: [u8]) -> List<u8> {
  claim result == code_and_comments(line)

  var packed = List<u8>(), depth = 0
  packed.reserve(line.size)
  for at, byte in line {
    invariant packed == code_and_comments(line[..at]) and depth == open_comments(line[..at])

    if depth > 0 or not blank.has(byte) { packed.push(byte) }
    if byte == '(' { depth += 1 }
    if byte == ')' and depth > 0 { depth -= 1 }
  }

  packed
}

// Where a called number begins, unless it has a repeat count: P50007 isn't P57.
fn start_of_call(packed: [u8]) -> Size? {
  if not packed.has('P') and not packed.has('p') { return none }  // Most lines, so this saves time.
  :call(digits) = lines.meaning(packed) else return none
  lead = try packed[..digits.start].find_last_where(byte => byte != '0')
  if packed[lead] is 'P' | 'p' { lead + 1 } else { none }
}

fn drop_zeros(edit line: List<u8>, start: Size) {
  claim if begins_a_number(old line, start) { drops_only_zeros(old line, line) }

  end = line.skip(start, "0")
  if line.get(end)?.is_digit() == true { line.remove_range(start, end) }
}

// The longer ones come first, since they begin with shorter ones.
table Ending | text: Str {
  fanuc      | "\n\r\r"
  doubled    | "\r\r\n"
  dos        | "\r\n"
  unix       | "\n"
  mac        | "\r"
  missing    | ""
}

fn ending_at(rest: [u8]) -> Ending {
  claim rest.starts_with(result.text)
  claim result != :missing or rest.size == 0 or rest[0] is not '\r' | '\n'

  Ending.all.first_where(ending => rest.starts_with(ending.text)) else :missing
}

// A line that isn't empty. `gap` is the empty lines that follow it.
type Line { text: List<u8>, ending: Ending, gap: List<u8> }
  claim every byte in @text { byte is not '\r' | '\n' }
  claim is_empty_space(@gap)

const blank_or_break = ascii_set(" \t\r\n")

// A program's text begins and ends with a line that isn't empty.
fn lines_of(text: [u8]) -> List<Line> {
  claim is_split_into(text, result)

  var found = List<Line>(), start = 0
  while start < text.size {
    invariant are_apart(found)
      and (start == text.size or every line in found { line.ending != :missing })

    end = start + text[start..].find_in_or_end(line_break)
    ending = ending_at(text[end..])
    gap = leading_empty_lines(text[end + ending.text.size..])
    found.push(Line { text: text[start..end], ending, gap })
    start = end + ending.text.size + gap.size
  }

  found
}

fn leading_empty_lines(text: [u8]) -> [u8] {
  claim text.starts_with(result) and is_empty_space(result)

  empty = text[..text.skip(0, blank_or_break)]
  last_break = empty.find_last_where(byte => line_break.has(byte)) else return []
  empty[..last_break + 1]
}

// Whether file[start..end] is this program, with only blanks and line breaks around it.
pub spec fn holds_just(file: [u8], start: Size, end: Size, found: Found) -> Bool {
  start <= found.start <= found.end <= end <= file.size
    and is_empty_space(file[start..found.start])
    and is_empty_space(file[found.end..end])
}

spec fn is_empty_space(text: [u8]) -> Bool {
  every byte in text { byte is ' ' | '\t' | '\r' | '\n' }
}

// Where a program is in its file, with the indentation of its first line and the end of its last.
pub fn whole_lines(file: [u8], found: Found) -> (Size, Size) {
  require found.start <= found.end <= file.size
  claim holds_just(file, result.0, result.1, found)

  var start = found.start
  while start > 0 and blank.has(file[start - 1]) { start -= 1 }
  end = file.skip(found.end, blank)
  (start, end + ending_at(file[end..]).text.size)
}

// Whether the text has each of the program's lines in turn, however that's spelled, and nothing
// else.
pub spec fn is_spelling_of(text: [u8], program: Program) -> Bool {
  opaque
  any sent: List<Line> {
    is_split_into(program.bytes(), sent) and any written: List<Line> {
      is_split_into(text, written) and has_same_lines(written, sent)
    }
  }
}

spec fn has_same_lines(a: [Line], b: [Line]) -> Bool {
  a.size == b.size and every at, line in a { is_same_line(line.text, b[at].text) }
}

// Whether the text is these lines, with a line break and nothing but empty space between them.
spec fn is_split_into(text: [u8], all: [Line]) -> Bool { text == joined(all) and are_apart(all) }

spec fn are_apart(all: [Line]) -> Bool {
  every at, line in all { line.ending != :missing or at == all.size - 1 }
}

spec fn joined(all: [Line]) -> [u8] {
  last = all.last() else return []
  joined(all[..all.size - 1]) + last.text + last.ending.text.bytes + last.gap
}

// The program's text, with the bytes that `model` has for each line that the two have in common.
// The other lines take the model's line endings.
pub fn laid_out_like(program: Program, model: [u8]) -> List<u8> {
  claim is_spelling_of(result, program)

  text = program.text()
  known = lines_of(model)
  newline: Ending = if known is [first, ..] and first.ending != :missing {
    first.ending
  } else {
    :unix
  }

  line_end = tape.counted_break(text)
  var laid_out = lines_of(text)
  spec sent = laid_out
  for edit line in laid_out {
    line.ending = newline
    line.gap = with_endings(line.gap, line_end, newline)
  }

  // A file needn't end with a line ending, and doesn't get one.
  if known.last()?.ending == :missing and edit laid_out.last() is some(last) {
    last.ending = :missing
  }

  var previous: (Size, Size)? = none
  for (from, to) in common_lines(known, laid_out) {
    invariant has_same_lines(laid_out, sent) and are_apart(laid_out)

    laid_out[to].text = known[from].text
    if known[from].ending != :missing { laid_out[to].ending = known[from].ending }
    if previous is some((from_above, to_above)) and from_above + 1 == from {
      gap = known[from_above].gap
      if place_for(gap, laid_out[to_above..to]) is some(at) { laid_out[to_above + at].gap = gap }
    }

    previous = (from, to)
  }

  join(laid_out)
}

// The positions of the lines that are the same in both, in order.
fn common_lines(a: [Line], b: [Line]) -> List<(Size, Size)> {
  claim every (in_a, in_b) in result {
    in_a < a.size and in_b < b.size and is_same_line(a[in_a].text, b[in_b].text)
  }

  a_plain = a.map(line => plain_line(line.text))
  b_plain = b.map(line => plain_line(line.text))
  var common = List<(Size, Size)>()
  for change in diff.items(a_plain, b_plain) {
    // The diff isn't proved, so it only proposes.
    if change is :same(in_a, in_b) and a_plain[in_a] == b_plain[in_b] { common.push((in_a, in_b)) }
  }

  common
}

// `run` is an unchanged line, and any that have been added between it and the next. `gap` is what
// was between those two. Returns the line that it should follow now.
fn place_for(gap: [u8], run: [Line]) -> Int? {
  if run.size > 1 and gap.is_empty() { return none }
  run.find_where(line => not line.gap.is_empty()) else run.size - 1
}

fn with_endings(empty_lines: [u8], line_end: u8, ending: Ending) -> List<u8> {
  claim is_empty_space(result)

  var changed = List<u8>()
  for byte in empty_lines {
    if byte == line_end { changed.extend(ending.text) }
    if blank.has(byte) { changed.push(byte) }
  }

  changed
}

fn join(all: [Line]) -> List<u8> {
  claim result == joined(all)

  var text = List<u8>()
  for line in all {
    text.extend(line.text)
    text.extend(line.ending.text)
    text.extend(line.gap)
  }

  text
}

// A program's text with an LF after each line, and no empty ones.
pub fn listing(text: [u8]) -> List<u8> { concat([filled_lines(text).join("\n"), "\n"]) }
