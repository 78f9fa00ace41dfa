import ./dialect { Numbering, Script }
import ./numbers { Number }
import ./program { Renumbering }
import ./splicing { Replacement, splice }

fn texts(file: [u8]) -> List<Text> {
  read(file, :home).programs.map(found => found.program.text().utf8_lossy())
}

fn renumbered(file: Str, renumbering: Renumbering) -> Text {
  write(read(file, :home).programs[0].program.renumbered(renumbering)).utf8_lossy()
}

test "a file may hold several programs" {
  file = "%\n(SHAFT)\nO0001 (MAIN)\nM98 P2\nM30\n\n:0002\nM99\n%\n%\n  o3\nM99"
  expect texts(file) == ["O0001 (MAIN)\nM98 P2\nM30", ":0002\nM99", "o3\nM99"]
  expect read(file, :home).programs.map(found => found.ends_run) == [true, false, false]
  expect read(file, :home).has_loose_text and not read(file, :home).is_closed
}

test "a transfer's padding and line endings belong to no program" {
  expect texts("\0\0\u{12}%\n\r\rO0001\n\r\rM30\n\r\r%\u{14}\0") == ["O0001\n\r\rM30"]
  expect texts("\u{feff}O1\rM30\r\u{1a}") == ["O1\rM30"]
}

test "notes and drawings hold no programs" {
  expect texts(each("", "Setup:\nO1000 is the main one", "%PDF-1.4\n1 0 obj\n:1", "Offsets")) == []
}

test "text above the first % is only skipped at home, and only if it has no program" {
  tape = "%\nO2\nM99\n%"
  expect texts("SHAFT\n{tape}\nSECOND SIDE\n%\nO3\n%") == ["O2\nM99"]
  expect read("SHAFT\n{tape}", :transfer) == Tape { has_loose_text: true }
  expect texts("O1 G00 X1.\nM30\n{tape}") == ["O1 G00 X1.\nM30", "O2\nM99"]

  above = each(
    "SHAFT\nO1 (A)\nM30",
    "SHAFT\nO1 G00 X1.\nM30",
    "SHAFT\nO12345",
    "SHAFT;O1;M30;",
    "%\nSHAFT",
    "\u{1}".repeat(101),
  )
  expect texts("{above}\n{tape}") == []
}

test "a line is only in doubt within a program, and if it may begin another" {
  odd = each("<OP10>", "\u{3000}O2 (SUB)", "\u{c}O2")
  expect read("SHAFT\n{odd}\n%\n\0\u{12}O1\nM30\n%\n{odd}", :home).odd_header() is none
  expect texts("SHAFT\n{odd}\n%\n\0\u{12}O1\nM30\n%") == ["O1\nM30"]

  line = each("(<OP10>)", "#<A>=1", "< 5", "\u{c}", "\u{3000}G01 X1.", "\u{c}(O2)", "X1\u{c}O2")
  tape = read("O1\n{line}\nM30", :home)
  expect tape.odd_header() is none and tape.programs[0].unclear.is_empty()
}

test "a fault is reported with its line" {
  expect read("%\r\nO1\r\nM30\r\nO12345\r\nM99", :home).bad_header_line == 4
  expect read("O0000\nM30", :home).bad_header_line == 1
  expect read("O1\n\nM98 P#1\nM98", :home).programs[0].unclear
    == [UnclearLine { line_number: 3, doubt: :no_number }]
}

test "the first odd header is found, even below another unclear line" {
  tape = read("O1\nM98 P#1\nO2\nM98 P#1\n<OP10>\n<OP20>\nO3\n<OP30>", :home)
  expect tape.programs[1].unclear.map(line => line.line_number) == [4, 5]
  expect tape.odd_header()?.line_number == 5
}

test "lines that end in CR are counted" {
  expect read("O1\rX1\rM98 P#1\r", :home).programs[0].unclear.first()?.line_number == 3
}

test "a header with a space among its digits isn't taken for a shorter number" {
  // The control ignores spaces, so it would file this as O1000, over whatever has that number.
  expect read(each("O10 00\nM30", ":1\t000\nM30"), :home) == Tape { bad_header_line: 1 }
  expect read("O 10 (00)\nM30", :home).programs[0].program.number() == 10
}

test "renumbering changes the header and the calls, and no other 1000" {
  wording = "G01 X1000 Z-1000. F1000\nG04 P1000\nN1000 G71 P1000 Q1000\n(M98 P1000)\nM99 P1000"
  expect renumbered("O1000 (O1000)\nM98 P1000 L1000\nM98 P31000\n{wording}", Map.of_pairs([
    (1000, 7),
  ])) == "%\nO0007 (O1000)\nM98 P0007 L1000\nM98 P30007\n{wording}\n%\n"
}

test "two numbers can trade places, and a short one can grow" {
  expect renumbered("O1\r\nM98 P2000\r\nG65 P9010", Map.of_pairs([(1, 2000), (2000, 1)]))
    == "%\r\nO2000\r\nM98 P0001\r\nG65 P9010\r\n%\r\n"
}

table Scrap | text: Str {
  header    | "\nO1"
  mark      | "\n%"
  newline   | "\n"
  carriage  | "\r"
  call      | "M98 P2"
  macro     | "G65P"
  digit     | "1"
  zeros     | "000"
  space     | " "
  dimension | "X2."
  open      | "("
  close     | ")"
  bracket   | "["
  semicolon | ";"
}

test "whatever a file holds, a renumbered program reads back with the same wording" (
  scraps: List<Scrap>,
  renumbering: (Number, Number),
) {
  file = each("O1 ", "O1 G0") + scraps.map(scrap => scrap.text).join("")
  new_numbers: Renumbering = Map.of_pairs([(1, renumbering.0), (2, renumbering.1)])
  for found in read(file, :home).programs {
    expect found.program.text() == file.bytes[found.start..found.end]

    changed = found.program.renumbered(new_numbers)
    again = read(write(changed), :transfer)
    expect again.programs.map(each => copy each.program) == [changed]
    expect again.is_closed and not again.has_loose_text
  }
}

test "however a file is written, its headers and calls are renumbered, and no other byte changes" (
  script: Script,
  numbers: [Number; 4],
) {
  was: Numbering = each([1, 20, 300, 4000], [98, 65, 9999, 30])
  now: Numbering = [numbers[0], numbers[1], numbers[2], numbers[3]]
  file = script.text(was, was)
  found = read(file, :home).programs
  expect found.all(each => each.unclear.is_empty())
  expect found.map(each => each.program.mentions.map(mention => Int(mention.number)))
    == script.mentions(was)

  renumbering: Renumbering = Map.of([0, 1, 2, 3], at => (Number(was[at]), numbers[at]))
  replacements = found.map(each => Replacement {
    start: each.start,
    end: each.end,
    text: each.program.renumbered(renumbering).text(),
  })

  expect splice(file, replacements).utf8() == script.text(was, now)
}

// What may come between two programs, as when files are joined end to end.
table Joint       | text: Str {
  line_break      | "\n"
  end_of_block    | ";"
  mark            | "%"
  comment         | "(NEXT)"
  space           | " "
  byte_order_mark | "\n\u{feff}"
  form_feed       | "\n\u{c}"
  flow_control    | ";\u{13}\u{11}"
  wide_space      | "\n\u{3000}"
}

test "however two programs are joined, the second doesn't pass for part of the first" (
  joints: List<Joint>,
  number: Number,
) {
  joined = each(Joint.all).text + joints.map(joint => joint.text).join("")
  second = "{each("O", "o", ":")}{number}{each("\n", ";", " (SUB)\n")}X5."
  if joined.is_blank() and not joined.contains("\n") { return }  // Then it's all one block.

  first = read("O1\nM30{joined}{second}", :home).programs[0]
  expect not first.unclear.is_empty() or not first.program.text().contains(second)
}

test "any bytes can be read" (bytes: List<u8>) { _ = read(concat(["O1\n", bytes]), :home) }
