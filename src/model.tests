// A model of the shop for end_to_end/sessions.tests. It runs programs as a lathe would, and uses
// none of the real code. The only capital O in one of its files begins a program.
import server/scenarios { main_host, read_file, write_file }
import ./dialect { Ending }

// With so few choices, numbers often clash and helpers are often identical.
pub type Pick = Int where 0 <= it <= 3
type Cut = rough | finish

// A way to write a call. After a repeat count, the number has to have four digits.
pub table Form | before: Str      | after: Str  | has_count: Bool {
  plain        | "M98 P"          | ""          | false
  repeated     | "M98 P3"         | ""          | true
  packed       | "n2m98p"         | "l2"        | false
  external     | "M198 P1"        | ";"         | true
  macro        | "G65 P"          | " A2. M98"  | false
  modal        | "(P0002) G66 P " | " (M98 P3)" | false
}

type Routine { cut: Cut, calls: List<(Pick, Form)> }

// What can differ between two jobs whose helpers are identical. The numbers are 1 to 4, starting
// from `shift`.
pub type Layout { shift: Pick, extra_zeros: Pick, is_one_file: Bool, has_leader: Bool }

// This may stand above the first % of a job's files.
pub const leader = "For Tanaka, after M98 P2"

// The first is the main.
pub type Drawing { routines: [Routine; 4], ending: Ending, layout: Layout }

pub fn file_name(folder: Str, number: Int) -> Text { "{folder}/O{number.zero_pad(4)}" }

pub fn Drawing.laid_out(self, layout: Layout) -> Drawing { Drawing { ..self, layout } }

pub fn Drawing.main(self) -> Int { @number(0) }

fn Drawing.number(self, index: Int) -> Int { (index + @layout.shift) % 4 + 1 }

pub fn Form.call(self, number: Int, width: Int) -> Text {
  "{@before}{number.zero_pad(if @has_count { 4 } else { width })}{@after}"
}

fn callee_of(line: Str) -> (Form, Int)? {
  for form in Form.all {
    digits =
      line.strip_prefix(squashed(form.before))?.strip_suffix(squashed(form.after)) else continue
    if digits.size > 4 or (form.has_count and digits.size < 4) { continue }
    if digits.parse_digits(10) is some(number) { return (form, number) }
  }

  none
}

pub fn Drawing.write_to(self, folder: Str) {
  width = 1 + @layout.extra_zeros
  var files = Map<Text, List<Text>>()
  for index, routine in @routines {
    path = if @layout.is_one_file { "{folder}/all.nc" } else { file_name(folder, @number(index)) }
    edit lines = files.get_or_insert(path, if @layout.has_leader { [leader, "%"] } else { ["%"] })
    lines.push("O{@number(index).zero_pad(width)}")

    // The cuts have the same digits as the programs, to catch a renumbering that goes too far.
    lines.push(if routine.cut == :rough { "G04 P0002" } else { "G01 X0003" })
    for (callee, form) in routine.calls.first_items(2) {
      lines.push(form.call(@number(callee % 3 + 1), width))
    }

    lines.push(if index == 0 { "M30" } else { "M99" })
  }

  for path, lines in files { write_file(path, (lines + ["%", ""]).join(@ending.text)) }
}

// A folder's files, by path, apart from those in .slots.
pub fn contents(folder: Str) -> Map<Text, Text> {
  paths = main_host().edit_disk(disk => disk.files.keys())
  var texts = Map<Text, Text>()
  for path in paths.filter(path => path.starts_with("{folder}/") and not path.contains("/.")) {
    texts[path] = read_file(path) else panic("it has just been listed")
  }

  texts
}

// Each program's text after its O, by number.
pub type Programs = Map<Int, Text>

pub fn programs_in(folder: Str) -> Programs {
  var programs: Programs = Map()
  for path, file in contents(folder) {
    if path.ends_with(".bak") { continue }
    for text in file.split('O').list()[1..] {
      number = lines_of(text)[0].to_int() else panic("a number")
      expect not programs.has(number)
      programs[number] = text
    }
  }

  programs
}

pub fn lines_as_written(text: Str) -> List<Text> {
  text.replace("\r", "\n").lines().filter(line => line != "" and line != "%").map(line => copy line)
}

fn lines_of(text: Str) -> List<Text> { lines_as_written(squashed(text)) }

// Only two of the model's comments have a space.
fn squashed(text: Str) -> Text {
  text.replace(" ", "").replace("(M98P3)", "(M98 P3)").replace("somebodyelse", "somebody else")
}

// A program as the control sends it: without spaces, and with four digits in each number.
pub fn as_sent(number: Int, text: Str, added: [Text] = []) -> Text {
  body = lines_of(text)[1..].map(line => {
    if callee_of(line) is some((form, callee)) { squashed(form.call(callee, 4)) } else { copy line }
  })

  (["O{number.zero_pad(4)}"] + added + body).join("\n")
}

// The lines that running this program goes through, with each call replaced by what it reaches.
pub fn run_through(programs: Programs, number: Int, depth: Int = 5) -> Text {
  text = programs.get(number) else panic("a call reaches no program")
  var seen = ""
  for line in lines_of(text)[1..] {
    if callee_of(line) is some((form, callee)) {
      reached = if depth > 0 { run_through(programs, callee, depth - 1) } else { "" }
      seen += "{form.name}({reached})"
    } else {
      seen += "{line};"
    }
  }

  seen
}

// These programs, and all that running them could reach.
pub fn reach(programs: Programs, starts: [Int]) -> Set<Int> {
  var reached = Set.of(starts)
  for _ in 0..programs.size {
    for number in reached.keys() {
      reached.extend(lines_of(programs[number]).filter_map(line => callee_of(line)?.1))
    }
  }

  reached
}

// Plays the operator, who adds a line to a program.
pub fn insert_line(number: Int, line: Str) {
  path = file_name("card", number)
  text = read_file(path) else panic("the sheet lists only programs that are there")
  header = text.find('O') else panic("a program")
  write_file(path, "{text[..header]}O{with_lines(text[header + 1..], line)}")
}

// Plays the office, which adds lines to a job's program. Returns the path of its file.
pub fn insert_at_home(folder: Str, number: Int, lines: Str) -> Text {
  text = programs_in(folder)[number]
  for path, file in contents(folder) {
    if path.ends_with(".bak") or not file.contains("O{text}") { continue }
    write_file(path, file.replace("O{text}", "O{with_lines(text, lines)}"))
    return path
  }

  panic("the program came from one of these files")
}

// A program's text after its O, with these lines below its number.
pub fn with_lines(text: Str, lines: Str) -> Text {
  end = text.skip(0, digit)
  "{text[..end]}\n{lines}{text[end..]}"
}

const digit = ascii_set("0123456789")

pub data SheetRow { job: Text, is_main: Bool, lathe: Int, home: Int, is_shared: Bool }

pub fn read_sheet(sheet: Str) -> List<SheetRow> {
  var rows = List<SheetRow>(), job = ""
  for line in sheet.lines() {
    match line.words().list() {
      [name] => job = name
      [role, lathe, home, ..] if role is "run" | "helper" => rows.push(SheetRow {
        job,
        is_main: role == "run",
        lathe: lathe[1..].to_int() else panic("a number"),
        home: home[1..].to_int() else panic("a number"),
        is_shared: line.contains("shared with"),
      })
      else => {}
    }
  }

  rows
}
