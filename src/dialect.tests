// Writes files of programs from a description that says which numbers are calls. So a test knows
// what a file holds without asking the reader that it's testing.

// With so few numbers, a dimension or a dwell often has the digits of a program.
pub type Pick = Int where 0 <= it <= 3

table Code    | text: Str | takes_count: Bool {
  subprogram  | "M98"     | true
  padded      | "M098"    | true
  external    | "M198"    | true
  interrupt   | "M96"     | true
  macro       | "G65"     | false
  modal       | "G66"     | false
  every_block | "G66.1"   | false
}

// In these two tables, $ stands for a number that isn't a call's. These may share a call's line.
table Word  | text: Str {
  sequence  | "N$"
  dimension | "X$"
  decimal   | "Z-$."
  feed      | "F0.$"
  repeats   | "L$"
  like_m98  | "U98"
  formula   | "W[#1+$]"
  comment   | "(M98 P$)"
  title     | "(O$ 溝入れ [;)"
}

table Plain   | text: Str {
  dwell       | "G04 P$"
  roughing    | "G71 P$ Q$"
  thread      | "G76 P01$ Q100"
  offset      | "G10 P$"
  spindle     | "M03 S$ P$"
  return_to   | "M99 P$"
  local_call  | "M98 H$"
  near_miss   | "M980 P$"
  jump        | "IF [#1 EQ $] GOTO$"
  variable    | "#100=$"
  printing    | "DPRNT[M98*P$]"
  commented   | "(G65 P$)"
  end_of_main | "M30"
}

pub table Ending | text: Str {
  unix           | "\n"
  dos            | "\r\n"
  mac            | "\r"
  fanuc          | "\n\r\r"
}

table Gap | text: Str {
  space   | " "
  packed  | ""
  tab     | "\t"
}

type Width = Int where 1 <= it <= 5
type Count = Int where 1 <= it <= 9999

type Call { code: Code, callee: Pick, width: Width, count: Count?, is_spaced: Bool }

type Action = call(Call) | plain(Plain, Pick)

type Line {
  before: List<(Word, Pick)>,
  action: Action,
  after: List<(Word, Pick)>,
  gap: Gap,
  is_lower_case: Bool,
  is_skippable: Bool,
  has_semicolon: Bool,
}

type Routine { number: Pick, width: Width, is_iso: Bool, lines: List<Line>, is_framed: Bool }

pub type Script { routines: List<Routine>, ending: Ending, has_leader: Bool }

// What can keep a file from being read as a job's would be, though a lathe may still run it.
pub type Flaw = title | line_noise | long_number | text_between_tapes | one_line

// The file, with these numbers and this flaw.
pub fn Script.flawed(self, numbers: Numbering, flaw: Flaw) -> Text {
  text = @text(numbers, numbers)
  before: List<Text> = match flaw {
    :title => ["SHAFT REV B", "%"]
    :line_noise => ["\u{1}\u{7f}?"]
    :long_number => ["%", "O12345"]
    :text_between_tapes => ["O7777", "M30", "%", "SECOND SIDE", "%"]
    :one_line => return "O7777;{text.replace(@ending.text, ";")}"
  }

  (before + [text]).join(@ending.text)
}

// The same programs, with the other's line endings, and with its blanks and zeros where it has any.
pub fn Script.spelled_like(self, other: Script) -> Script {
  models = other.routines.flat_map(routine => copy routine.lines)
  var script = Script { ..self, ending: other.ending }
  for edit routine in script.routines {
    routine.width = other.routines.first()?.width else 4
    for at, model in models.first_items(routine.lines.size) {
      edit line = routine.lines[at]
      if line.action is not :plain(:commented, _) { line.gap = model.gap }
      if line.action is :call(call) and model.action is :call(like) {
        line.action = :call(Call { ..call, width: like.width, is_spaced: like.is_spaced })
      }
    }
  }

  script
}

// The number that each Pick stands for.
pub type Numbering = [Int; 4]

// Each program's number, and then those that it calls.
pub fn Script.mentions(self, numbers: Numbering) -> List<List<Int>> {
  @routines.map(routine => {
    var mentioned: List<Int> = [numbers[routine.number]]
    for line in routine.lines {
      if line.action is :call(call) { mentioned.push(numbers[call.callee]) }
    }

    mentioned
  })
}

// The file as it's written with the numbers `was`, once its headers and calls are changed to `now`.
pub fn Script.text(self, was: Numbering, now: Numbering) -> Text {
  var lines: List<Text> = if @has_leader { ["\0\0\u{12}%", "(M98 P{was[0]})"] } else { [] }
  for routine in @routines {
    letter = if routine.is_iso { ":" } else { "O" }
    digits = changed(was[routine.number], now[routine.number], routine.width)
    lines.push("{letter}{digits}(O{was[routine.number]})")
    for line in routine.lines { lines.push(line.text(was, now)) }
    if routine.is_framed { lines.push("%") }
  }

  lines.join(@ending.text)
}

fn Line.text(self, was: Numbering, now: Numbering) -> Text {
  action = match @action {
    :call(call) => call.text(was[call.callee], now[call.callee], @gap)
    :plain(plain, pick) => plain.text.replace("$", "{was[pick]}").replace(" ", @gap.text)
  }

  words = filled_in(@before, was) + [action] + filled_in(@after, was)
  var text = words.join(@gap.text)
  if @is_skippable { text = "/{text}" }
  if @has_semicolon { text += ";" }
  if @is_lower_case { text.lower_ascii() } else { text }
}

fn filled_in(words: [(Word, Pick)], numbers: Numbering) -> List<Text> {
  words.map(((word, pick)) => word.text.replace("$", "{numbers[pick]}"))
}

fn Call.text(self, was: Int, now: Int, gap: Gap) -> Text {
  lead = "{@code.text}{gap.text}P{if @is_spaced { " " } else { "" }}"
  if @code.takes_count and @count is some(count) { return "{lead}{count}{now.zero_pad(4)}" }
  "{lead}{changed(was, now, @width)}"
}

// A new number is at least as wide as the one that it replaces.
fn changed(was: Int, now: Int, width: Width) -> Text { now.zero_pad(was.zero_pad(width).size) }

// What an editor shows as nothing, or as a space, and isn't one. Then come the full-width space in
// UTF-8 and Shift JIS, and the no-break space in UTF-8 and Latin-1.
pub fn unseen_characters() -> List<List<u8>> {
  var found = List<List<u8>>()
  for code in 0..0xa0 {
    if code is 0x09 | 0x0a | 0x0d | 0x20..=0x7e { continue }
    found.push("{Char(u8(code))}".into_bytes())
  }

  found + [
    copy "\u{3000}".bytes,
    [0x81, 0x40],
    copy "\u{a0}".bytes,
    [0xa0],
    copy "\u{202f}".bytes,
    copy "\u{feff}".bytes,
  ]
}

// The first lines of programs. The first few are only in doubt after an unseen character.
pub table Heading | text: Str        | is_name: Bool {
  bare            | "O0020"          | false
  titled          | "o20 (SUB)"      | false
  iso             | ":0020"          | false
  with_a_cut      | "O0020 G00 X1."  | false
  out_of_range    | "O12345"         | false
  named           | "<OP10>"         | true
  named_and_more  | "<A-1.NC> (SUB)" | true
}
