// Works out what one line of a program does, as far as other programs are concerned. Lines are
// bytes, since old comments are often in Shift JIS, and no byte of its characters is a parenthesis.
import ./numbers { Number }

pub type Meaning = call(Digits) | end_of_run | unclear(Doubt) | other

// A program's number, and where in a text its digits are.
pub data Digits { number: Number, start: Size, end: Size }

// Whether a control would read these digits as this number. After another digit, it only takes them
// for the whole number if there are four.
pub spec fn spells(lead: [u8], digits: [u8], number: Number) -> Bool {
  digits.parse_digits(10) == some(Int(number))
    and digits.size <= 4
    and (digits.size == 4 or lead.size == 0 or not '0' <= lead[lead.size - 1] <= '9')
}

pub spec fn Digits.is_spelled_in(self, text: [u8]) -> Bool {
  1 <= @start < @end <= text.size and spells(text[..@start], text[@start..@end], @number)
}

// Why a line may have a program's number that can't be renumbered safely.
pub table Doubt | message: Str {
  no_number     | "the call's P isn't a plain program number from 1 to 9999"
  computed_code | "a computed G or M code has a P, so it may be a call"
  contested_p   | "the call shares its line with another use of P"
  maybe_macro_a | "G65 with H before P may be a jump and not a call"
  maybe_comment | "a call follows a semicolon or a nested parenthesis, so it may be a comment"
  maybe_header  | "another program may begin in the middle of this line"
  odd_header    | "another program may begin on this line, under a name or after an unseen character"
}

// A letter and the value that follows it, which is line[start..end]. The < or " that opens a
// program's name is a word too, with no value.
type Word { letter: u8, start: Size, end: Size, code: Code, may_be_comment: Bool }

spec fn Word.is_in(self, line: [u8]) -> Bool {
  1 <= @start <= line.size
    and not '0' <= line[@start - 1] <= '9'
    and (@letter != 'P' or follows_p(line, @start))
}

// A value as a G or M code, so G04 is (4, 0) and G66.1 is (66, 1).
type Code = plain(whole: Int, fraction: Int) | computed | absent

type Role = macro_call | subprogram_call | end_of_run | other_use_of_p | unknown | unrelated

table role_of(letter: u8, whole: Int, fraction: Int) -> Role {
  'G' | 65 or 66                 | 0 => :macro_call
  'G' | 66                       | 1 => :macro_call
  'M' | 96 or 98 or 198          | 0 => :subprogram_call
  'M' | 2 or 30                  | 0 => :end_of_run
  'M' | 97 or 99                 | 0 => :other_use_of_p
  'G' | 4 or 10 or 30 or 70..=76 | _ => :other_use_of_p
  'G' | 82..=89                  | _ => :other_use_of_p
  _   | _                        | _ => :unrelated
}

fn Word.role(self) -> Role {
  match @code {
    :plain(whole, fraction) => role_of(@letter, whole, fraction)
    :computed if @letter is 'G' | 'M' => :unknown
    :computed | :absent => :unrelated
  }
}

fn Word.is_call(self) -> Bool { @role() is :macro_call | :subprogram_call }

// Whether a P comes just before this position, but for blanks and then digits.
spec fn follows_p(line: [u8], start: Int) -> Bool {
  any p in 0..line.size {
    line[p] is 'P' | 'p'
      and p < start <= line.size
      and every at in p + 1..start { line[at] is ' ' | '\t' | '0'..='9' }
  }
}

pub fn meaning(line: [u8]) -> Meaning {
  // What's taken for a call's number is in a P's value, so it's never an X, a Z or a feed.
  claim if result is :call(digits) { digits.is_spelled_in(line) and follows_p(line, digits.start) }

  all_words = words(line)
  if all_words.any(word => word.may_be_comment and word.is_call()) {
    return :unclear(:maybe_comment)
  }

  code = all_words.filter(word => not word.may_be_comment)
  has_p = code.any(word => word.letter == 'P')

  // The letters of a name aren't addresses, so M98 <OP10> has no P.
  if code.any(word => word.is_call()) and code.any(word => word.letter is '<' | '"') {
    return :unclear(:no_number)
  }

  // This comes next, because in a macro call an M is only an argument.
  if code.any(word => word.role() is :macro_call) { return macro_call(line, code) }
  if code.any(word => word.role() is :subprogram_call) { return subprogram_call(line, code) }
  if has_p and code.any(word => word.role() is :unknown) { return :unclear(:computed_code) }
  if code.any(word => word.role() is :end_of_run) { :end_of_run } else { :other }
}

// Whether there's an M30, an M02 or an M99.
pub table End   | sureness: Int {
  absent        | 0
  maybe_comment | 1
  present       | 2
}

pub fn end_in(line: [u8]) -> End {
  all_words = words(line)
  ends = all_words.filter(word => word.letter == 'M' and word.code is :plain(2 | 30 | 99, 0))

  // In a macro call, an M is only an argument.
  is_macro = all_words.any(word => not word.may_be_comment and word.role() is :macro_call)
  if not is_macro and ends.any(word => not word.may_be_comment) { return :present }
  if ends.any(word => word.may_be_comment) { :maybe_comment } else { :absent }
}

// A computed call's P is a variable or an expression, so it may reach any program.
pub type Callee = numbered(Number) | computed

// Where a line is unclear, any of its Ps may be a call's, with or without a repeat count.
pub fn possible_calls(line: [u8]) -> List<Callee> {
  if not line.has('P') and not line.has('p') { return [] }  // Most lines, so this saves time.
  match meaning(line) {
    :call(digits) => [:numbered(digits.number)]
    :unclear(_) => words(line).filter(word => word.letter == 'P').flat_map(p => callees(line, p))
    :end_of_run | :other => []
  }
}

// P1000+#1 is both. A minus sign alone makes no expression, as in the name <OP-10>.
fn callees(line: [u8], p: Word) -> List<Callee> {
  var found = List<Callee>()
  if p.code is :plain(whole, _) and Number.of(whole % 10_000) is some(number) {
    found.push(:numbered(number))
  }

  value = line[p.start..p.end]
  has_operator = (value.strip_prefix("-") else value).find_in(in_expression) is not none
  if has_operator or line.get(line.skip(p.end, blank)) == '[' { found.push(:computed) }
  found
}

fn macro_call(line: [u8], code: [Word]) -> Meaning {
  proved require every word in code { word.is_in(line) }

  if code.first_where(word => word.letter is 'H' | 'P')?.letter == 'H' {
    return :unclear(:maybe_macro_a)
  }

  // An M99 here is an argument, but a G never is.
  if code.any(word => word.letter == 'G' and word.role() is :other_use_of_p) {
    return :unclear(:contested_p)
  }

  target(line, code, max_count_digits: 0)
}

fn subprogram_call(line: [u8], code: [Word]) -> Meaning {
  proved require every word in code { word.is_in(line) }

  if not code.any(word => word.letter == 'P') {
    // M98 H100 and M98 Q100 stay in this program, and a bare M96 is some function of the machine.
    is_local = code.any(word => word.letter is 'H' | 'Q' or word.code == :plain(96, 0))
    return if is_local { :other } else { :unclear(:no_number) }
  }

  if code.any(word => word.role() is :other_use_of_p) { return :unclear(:contested_p) }
  target(line, code, max_count_digits: 4)
}

fn target(line: [u8], code: [Word], max_count_digits: Size) -> Meaning {
  proved require every word in code { word.is_in(line) }
  claim if result is :call(digits) { digits.is_spelled_in(line) and follows_p(line, digits.start) }

  match code.filter(word => word.letter == 'P') {
    [] => :unclear(:no_number)
    [p] => {
      found = number_at(line, p.start, p.end, max_count_digits) else return :unclear(:no_number)
      :call(found)
    }
    else => :unclear(:contested_p)
  }
}

// The number is in the last four digits. Any before them are zeros, or else a repeat count, as in
// M98 P51234, which runs O1234 five times.
pub fn number_at(line: [u8], start: Size, end: Size, max_count_digits: Size) -> Digits? {
  proved require 1 <= start <= line.size and not '0' <= line[start - 1] <= '9'
  claim if result is some(digits) {
    digits.is_spelled_in(line)
      and start <= digits.start
      and digits.end == end
      and every at in start..end { '0' <= line[at] <= '9' }
  }

  value = try line.slice(start, end)
  if not value.all(byte => byte.is_digit()) { return none }

  number_start = max(start, end - 4)
  if value.size - value.skip(0, "0") > 4 + max_count_digits { return none }
  number = try Number.of(try line[number_start..end].parse_digits(10))
  Digits { number, start: number_start, end }
}

pub const blank = ascii_set(" \t")

// A serial transfer pads with NUL, and frames the text with DC2 and DC4. DOS ends it with Ctrl-Z.
pub const padding = ascii_set_where(byte => byte is ' ' | '\t' | 0x00 | 0x12 | 0x14 | 0x1a)

const decimal_digit = ascii_set("0123456789")
const in_value = ascii_set("0123456789.+-*/# \t")
const in_expression = ascii_set("+-*/#")

// Leaves out comments, whatever is in brackets, and letters with no value, as in GOTO.
fn words(line: [u8]) -> List<Word> {
  claim every word in result { word.is_in(line) }

  var found = List<Word>(), depth = 0, in_comment = false, may_be_comment = false
  for at, byte in line {
    if in_comment {
      if byte == '(' { may_be_comment = true }
      in_comment = byte != ')'
      continue
    }

    match byte {
      '(' => in_comment = true
      ';' => may_be_comment = true
      '[' => depth += 1
      ']' if depth > 0 => depth -= 1
      '<' | '"' if depth == 0 => {
        found.push(Word { letter: byte, start: at + 1, end: at + 1, code: :absent, may_be_comment })
      }
      else => if depth == 0 and byte.is_letter() {
        word = word_at(line, at, may_be_comment)
        if word.code is not :absent { found.push(word) }
      }
    }
  }

  found
}

fn word_at(line: [u8], at: Size, may_be_comment: Bool) -> Word {
  proved require at < line.size and line[at].is_letter()
  claim result.is_in(line)

  start = line.skip(at + 1, blank)
  stop = line.skip(start, in_value)
  value = line[start..stop].trim_end()
  code: Code = if value.first()?.is_digit() == true {
    plain_code(value)
  } else if value.is_empty() and line.get(stop) != '[' {
    :absent
  } else {
    :computed
  }

  Word { letter: line[at].upper_ascii(), start, end: start + value.size, code, may_be_comment }
}

// The control ignores spaces, so M9 8 is M98.
fn plain_code(value: [u8]) -> Code {
  packed = value.filter(byte => not blank.has(byte))
  point = packed.skip(0, decimal_digit)
  whole = packed[..point].parse_digits(10) else return :computed
  fraction = if packed.get(point) == '.' { packed.get(point + 1)?.to_digit(10) else 0 } else { 0 }
  :plain(Int.of(whole) else return :computed, Int(fraction))
}
