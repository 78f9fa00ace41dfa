// A model of the shop for the generated test in main.tests. It runs programs as a lathe would, and
// uses none of the real code. Every number has four digits, and a folder has one program to a file.
import server/scenarios { read_file, write_file }

// With so few choices, numbers often clash and helpers are often identical.
pub type Pick = Int where 0 <= it <= 3
type Cut = rough | finish

type Routine { cut: Cut, calls: List<Pick> }

// The first is the main. The numbers are 1 to 4, starting from `shift`.
pub type Drawing { routines: [Routine; 4], shift: Pick }

// No test has this many programs, so every file's number is below it.
const number_limit = 40

pub fn file_name(folder: Str, number: Int) -> Text { "{folder}/O{number.zero_pad(4)}" }

pub fn Drawing.shifted(self, shift: Pick) -> Drawing { Drawing { ..self, shift } }

pub fn Drawing.main(self) -> Int { @number(0) }

fn Drawing.number(self, index: Int) -> Int { (index + @shift) % 4 + 1 }

pub fn Drawing.write_to(self, folder: Str) {
  for index, routine in @routines {
    // The cuts have the same digits as the programs, to catch a renumbering that goes too far.
    var text = "%\nO{@number(index).zero_pad(4)}\n"
    text += if routine.cut == :rough { "G04 P0002\n" } else { "G01 X0003\n" }
    for callee in routine.calls.first_items(2) {
      text += "M98 P{@number(callee % 3 + 1).zero_pad(4)}\n"
    }

    text += if index == 0 { "M30\n%\n" } else { "M99\n%\n" }
    write_file(file_name(folder, @number(index)), text)
  }
}

// The lines that running this program goes through, with each call replaced by what it reaches.
pub fn run_through(folder: Str, number: Int, depth: Int = 5) -> Text {
  text = read_file(file_name(folder, number)) else return "ALARM: no such program"
  expect text.starts_with("%\nO{number.zero_pad(4)}\n")
  var seen = ""
  for line in text.lines()[2..] {
    if line.strip_prefix("M98 P")?.to_int() is some(callee) {
      seen += if depth > 0 { "({run_through(folder, callee, depth - 1)})" } else { "()" }
    } else {
      seen += "{line};"
    }
  }

  seen
}

pub fn contents(folder: Str) -> Map<Int, Text> {
  var texts = Map<Int, Text>()
  for number in 1..number_limit {
    if read_file(file_name(folder, number)) is some(text) { texts[number] = text }
  }

  texts
}

// Plays the operator, who adds a line to a program.
pub fn insert_line(number: Int, line: Str) {
  path = file_name("card", number)
  text = read_file(path) else panic("the sheet lists only programs that are there")
  write_file(path, "{text[..8]}{line}\n{text[8..]}")
}

pub data SheetRow { job: Text, is_main: Bool, lathe: Int, home: Int, is_shared: Bool }

pub fn read_sheet(sheet: Str) -> List<SheetRow> {
  var rows = List<SheetRow>(), job = ""
  for line in sheet.lines() {
    match line.words().list() {
      [name] => job = name
      [role, lathe, home, ..] if role is "run" | "helper" => rows.push(SheetRow {
        job,
        is_main: role == "run",
        lathe: lathe[1..].to_int() else panic("a number"),
        home: home[1..].to_int() else panic("a number"),
        is_shared: line.contains("shared with"),
      })
      else => {}
    }
  }

  rows
}
