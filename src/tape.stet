// The files that hold programs. Like the paper tape that it stands for, a file may hold several,
// between lines of %.
import ./headers
import ./lines { Digits, Doubt, End, padding }
import ./program { Program }

// A program, and where its file has it: from its O to its last byte that isn't blank.
pub data Found {
  program: Program,
  start: Size,
  end: Size,
  ends_run: Bool,  // It surely has an M30 or an M02, so it may be a main. Compare `end_of`.
  has_computed_call: Bool,
  unclear: List<UnclearLine>,  // The first line with each kind of doubt, from the top down.
}

pub data UnclearLine { line_number: Int, doubt: Doubt }

pub fn UnclearLine.message(self, path: Str) -> Text {
  "{path}, line {@line_number}: {@doubt.message}"
}

pub data Tape {
  programs: List<Found> = [],
  bad_header_line: Int? = none,  // A program's number is out of range, as in O12345.
  is_closed: Bool = false,       // A % follows the last program.
  has_loose_text: Bool = false,  // There's text that belongs to no program.
}

// Each program is the very bytes that the file has at its place, and the places don't overlap.
pub spec fn Tape.is_read_from(self, file: [u8]) -> Bool {
  (every found in @programs { found.is_in(file) }) and every later in 0..@programs.size {
    every earlier in 0..later { @programs[earlier].end <= @programs[later].start }
  }
}

spec fn Found.is_in(self, file: [u8]) -> Bool {
  @start <= @end <= file.size
    and @program.bytes() == file[@start..@end]
    and @program.is_spelled_right()
}

// The program that's being read. Its places count from `start`.
type Draft {
  start: Size,
  end: Size,
  places: List<Digits>,
  ends_run: Bool = false,
  has_computed_call: Bool = false,
  unclear: List<UnclearLine> = [],
}

spec fn Draft.follows(self, tape: Tape, file: [u8]) -> Bool {
  @is_in(file) and every found in tape.programs { found.end <= @start }
}

spec fn Draft.is_in(self, file: [u8]) -> Bool {
  @start <= @end <= file.size and every place in @places { place.is_spelled_in(file[@start..@end]) }
}

pub const line_break = ascii_set("\r\n")
const byte_order_mark: [u8; 3] = [0xef, 0xbb, 0xbf]

// Where a file is. Only a job's may have a leader, which is text above its first %.
pub type Place = home | transfer

// What a line is to the reader. A header has the place of its number's digits.
type Kind = mark | header(Size, Size) | odd_header | other

// `line` is `whole` without its padding. That may come before a file's first program, but within
// a program it's a reason for doubt.
inline fn kind_of(whole: [u8], line: [u8], is_in_program: Bool) -> Kind {
  if is_in_program and headers.is_odd(whole) { return :odd_header }
  if line.starts_with("%") { return :mark }
  if headers.digits_of(line) is some((from, to)) { :header(from, to) } else { :other }
}

// Only comments may stand between a % and a program's O. Anything else there ends the search, so
// notes and drawings give an empty tape.
pub fn read(file: [u8], place: Place) -> Tape {
  claim result.is_read_from(file)

  line_end = counted_break(file)
  var tape = Tape {}, draft: Draft? = none, line_number = 1, leader_end = 0
  var next = if file.starts_with(byte_order_mark) { byte_order_mark.size } else { 0 }
  while next < file.size {
    invariant every found in tape.programs { found.end <= next }
    invariant if draft is some(open) { open.end <= next and open.follows(tape, file) }

    start = file.skip(next, padding)
    end = start + (file[start..].find_in(line_break) else file.size - start)
    line = file[start..end].trim_chars(padding)

    // The lathe skips a leader, so its lines are only counted.
    if start >= leader_end and not line.is_empty() {
      kind = kind_of(file[next..end], line, is_in_program: draft is not none)
      match kind {
        :mark => {
          tape.finish(file, draft.take())
          tape.is_closed = true
        }
        :header(from, to) => {
          tape.finish(file, draft.take())
          tape.is_closed = false
          header = lines.number_at(line, from, to, max_count_digits: 0) else {
            tape.bad_header_line = line_number
            return tape
          }

          draft = Draft { start, end: start + line.size, places: [header] }
        }
        :odd_header | :other => if draft is none {
          tape.has_loose_text = true
          if not line.starts_with("(") {
            if place == :transfer or tape.is_closed { return tape }
            leader_end = end_of_leader(file) else return tape
          }
        }
      }

      if edit draft is some(open) { open.add(line, kind, start, line_number) }
    }

    if file.get(end) == line_end { line_number += 1 }
    next = end + 1
  }

  tape.finish(file, draft)
  tape
}

// The first line within a program at which another may begin, whatever else is unclear above it.
pub fn Tape.odd_header(self) -> UnclearLine? {
  for found in @programs {
    for line in found.unclear {
      if line.doubt == :odd_header { return line }
    }
  }

  none
}

// Whether the file has nothing around these programs but % marks, line breaks and padding.
pub fn Tape.has_only_programs(self, file: [u8]) -> Bool {
  claim if result {
    every at, byte in file {
      byte <= ' '
        or byte == '%'
        or (at < 3 and byte == byte_order_mark[at])
        or any found in @programs { found.start <= at < found.end }
    }
  }

  var done = if file.starts_with(byte_order_mark) { byte_order_mark.size } else { 0 }
  for found in @programs {
    if not is_framing(file[done..found.start]) { return false }
    done = found.end
  }

  is_framing(file[done..])
}

fn is_framing(text: [u8]) -> Bool {
  text.all(byte => byte == '%' or line_break.has(byte) or padding.has(byte))
}

// Where the first % line starts, if what's above it is text and has no program.
fn end_of_leader(file: [u8]) -> Int? {
  var start = 0
  for line in file.split_in(line_break) {
    if line.trim_chars(padding).starts_with("%") {
      return if is_binary(file[..start]) { none } else { start }
    }

    if not fits_in_leader(line.trim_chars(padding)) { return none }
    start += line.size + 1
  }

  none
}

// Whether this line may stand above the first %. A remark such as "O1000 is the groove" may, and a
// program's first line may not.
fn fits_in_leader(line: [u8]) -> Bool {
  if headers.is_odd(line) { return true }  // Notes are often indented with a full-width space.
  if not headers.possible_numbers(line).is_empty() { return false }
  (_, end) = headers.digits_of(line) else return true
  match line[end..].trim_start() {
    [] | ['(' | ';', ..] => false
    [letter, digit, ..] => not (letter.is_letter() and digit.is_digit())
    else => true
  }
}

// A photo's bytes would sooner or later look like a program's. It has thousands of control codes,
// where noise on a serial line leaves a few. NUL is a transfer's padding.
pub fn is_binary(file: [u8]) -> Bool {
  file.count(byte => 0 < byte < ' ' and not byte.is_space()) > 100
}

// An editor shows CR LF as one break, and the LF CR CR that Fanuc controls write as well. So a CR
// only counts in a file that has no LF.
pub fn counted_break(file: [u8]) -> u8 {
  if file.has('\n') { '\n' } else { '\r' }
}

fn Draft.add(edit self, line: [u8], kind: Kind, line_start: Size, line_number: Int) {
  claim @start == old @start and @end == line_start + line.size
  claim every file: List<u8> {
    if (old self).is_in(file)
        and @start <= line_start
        and old @end <= @end <= file.size
        and file[line_start..@end] == line {
      @is_in(file)
    }
  }

  @end = line_start + line.size
  offset = line_start - @start
  if kind is :odd_header { @note_doubt(line_number, :odd_header) }
  match lines.meaning(line) {
    :call(at) => @places.push(Digits { ..at, start: offset + at.start, end: offset + at.end })
    :end_of_run => @ends_run = true
    :unclear(doubt) => {
      @note_doubt(line_number, doubt)
      if lines.possible_calls(line).has(:computed) { @has_computed_call = true }
    }
    :other => {}
  }

  after_own_letter = if offset == 0 { line[1..] } else { line }
  if not headers.possible_numbers(after_own_letter).is_empty() {
    @note_doubt(line_number, :maybe_header)
  }
}

fn Draft.note_doubt(edit self, line_number: Int, doubt: Doubt) {
  if @unclear.any(line => line.doubt == doubt) { return }
  @unclear.push(UnclearLine { line_number, doubt })
}

fn Tape.finish(edit self, file: [u8], take draft: Draft?) {
  proved require @is_read_from(file) and if draft is some(open) { open.follows(self, file) }
  claim @is_read_from(file)
  claim every found in @programs {
    (old @programs).has(found) or (old draft is some(open) and found.end == open.end)
  }

  Draft { start, end, places, ends_run, has_computed_call, unclear } = take draft else return
  @programs.push(Found {
    program: program.cut(file[start..end], places),
    start,
    end,
    ends_run,
    has_computed_call,
    unclear,
  })
}

// The surest end that any of the program's lines has, which shows whether it has been cut short.
// Unlike `Found.ends_run`, that counts a helper's M99, and an end that may be in a comment. It goes
// by the text alone, since that's all that the ledger keeps of a program as it was loaded.
pub fn end_of(program: Program) -> End {
  text = program.text()
  var surest: End = :absent
  for line in reverse text.split_in(line_break).list() {
    end = lines.end_in(line)
    if end.sureness > surest.sureness { surest = end }
    if surest == :present { break }
  }

  surest
}

pub spec fn holds_only(file: [u8], program: Program) -> Bool {
  opaque
  file == "%\n".bytes + program.bytes() + "\n%\n".bytes
    or file == "%\r\n".bytes + program.bytes() + "\r\n%\r\n".bytes
}

// Returns a file that holds just this program, with line endings like the program's own.
pub fn write(program: Program) -> List<u8> {
  claim holds_only(result, program)

  text = program.text()
  newline = if text.contains("\r\n") { "\r\n" } else { "\n" }
  concat(["%", newline, text, newline, "%", newline])
}
