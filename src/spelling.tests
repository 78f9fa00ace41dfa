import ./dialect { Numbering, Script }

fn program_of(text: [u8]) -> Program { tape.read(text, :home).programs[0].program }

fn is_respelled(a: Str, b: Str) -> Bool {
  expect is_same(program_of(a), program_of(b)) == is_same(program_of(b), program_of(a))
  is_same(program_of(a), program_of(b))
}

test "each kind of respelling" {
  (a, b) = each(
    ("O1\nX1\nM30", "O1\r\nX1\n\r\rM30"),
    ("O1\nX1\nM30", "O1\r\rX1\n \t\n\nM30"),
    ("O1 (A B)\nG01 X1. (C) F2", "O1(A B)\n\tG01X1.(C)F 2"),
    ("O1\nX1 (A (B) C) Z2 ;", "O1\nX1(A (B) C)Z2;"),
    ("O1\nX1 (A\nX2 Z2", "O1\nX1(A\nX2Z2"),
    ("O1\nX1) Z2", "O1\nX1)Z2"),
    ("O1", "O 00001"),
    (":1 M98 P2", ":0001M98P0002"),
    ("O1\nM98 P7 L2", "O1\nM98 P00000007 L2"),
    ("O1\ng65 p7", "O1\ng65p0007"),
    ("O1\nM98 P50007", "O1\nM9 8P5 0007"),
  )
  expect is_respelled(a, b)
}

test "changes that look like respelling, and aren't" {
  (a, b) = each(
    ("G01 X1.", "G1 X1."),
    ("X10", "X1"),
    ("X1.", "X1"),
    ("X1.05", "X1.5"),
    ("X01", "X1"),
    ("N0010", "N10"),
    ("G04 P0100", "G04 P100"),
    ("G76 P010060", "G76 P10060"),
    ("M99 P0010", "M99 P10"),
    ("M98 P50007", "M98 P57"),
    ("M98 P50007", "M98 P050007"),
    ("M98 P10", "M98 P100"),
    ("M98 P7 L02", "M98 P7 L2"),
    ("M098 P7", "M98 P7"),
    ("(M98 P07)", "(M98 P7)"),
    ("(O01)", "(O1)"),
    ("(A B)", "(AB)"),
    ("(A\tB)", "(A B)"),
    ("(A (B) C)", "(A (B)C)"),
    ("(A B", "(AB"),
    ("(A)", ""),
    ("X1\nZ1", "X1Z1"),
    ("X1\nZ1", "Z1\nX1"),
    ("X1\nX1", "X1"),
    ("x1", "X1"),
    ("X1;", "X1"),
    ("/X1", "X1"),
    ("X\u{0}1", "X1"),
  )
  expect not is_respelled("O1\n{a}\nM30", "O1\n{b}\nM30")
  expect not is_respelled("O1\nM30", each("O10\nM30", ":1\nM30", "O1\nM30\nM30"))
}

test "a program is the same just if it's written from the same description" (
  script: Script,
  restyled: Script,
) {
  numbers: Numbering = [1, 20, 300, 4000]
  was = tape.read(script.text(numbers, numbers), :home).programs
  now = tape.read(script.spelled_like(restyled).text(numbers, numbers), :home).programs
  expect now.size == was.size
  for at, found in was {
    expect is_same(found.program, now[at].program)
    expect plain(found.program) == plain(now[at].program)
    expect plain(found.program).calls() == found.program.calls()
  }

  // These differ from the first in zeros alone.
  other_numbers: Numbering = [10, 2, 30, 400]
  other = tape.read(script.text(other_numbers, other_numbers), :home).programs
  for at, found in was { expect not is_same(found.program, other[at].program) }
}

fn laid_out(sent: Str, model: Str) -> Text { laid_out_like(program_of(sent), model).utf8_lossy() }

test "unchanged lines keep their bytes, and others take the model's line endings" {
  model = "O1 (A)\r\n  G00 X1. \n \r\n\r\nM98 P5\r\nG01 X2.\r\nM30\r\n"
  sent = "O0001(A)\nG00X1.\nM98P0005\n\nG01X2.\nG01 X3.F1\nM30".replace("\n", each(endings))
  expect laid_out(sent, model) == model.replace("M30", "G01 X3.F1\r\nM30")
}

const endings: List<Text> = ["\n", "\r\n", "\r", "\n\r\r", "\r\r\n"]

test "which empty lines there are afterwards" {
  // Each / ends a line.
  (model, sent, expected) = each(
    ("O1/A//B/", "O1/A/B", "O1/A//B/"),
    ("O1/A/B/", "O1//A//B", "O1/A/B/"),
    ("O1/A//B/", "O1/A/N/B", "O1/A/N//B/"),
    ("O1/A//B/", "O1/A//N/B", "O1/A//N/B/"),
    ("O1/A///B/", "O1/A/N//N/B", "O1/A/N///N/B/"),
    ("O1/A/B/", "O1/A//N//B", "O1/A//N//B/"),
    ("O1/A//B/", "O1/N/B", "O1/N/B/"),
    ("O1/A//B/", "O1/N/ /B", "O1/N/ /B/"),
    ("O1/A//B/", "O1/A", "O1/A/"),
    ("O1/A//B", "O1/A/B/N", "O1/A//B/N"),
    ("O1/", "O1/N", "O1/N/"),
  )
  at_home = each(endings)
  expect laid_out(sent.replace("/", each(endings)), model.replace("/", at_home))
    == expected.replace("/", at_home)
}

test "however two programs differ, one that's laid out like the other is only respelled" (
  a: Script,
  b: Script,
) {
  numbers: Numbering = [1, 20, 300, 4000]
  file = a.text(numbers, numbers)
  others = tape.read(b.text(numbers, numbers), :home).programs
  respelled = tape.read(a.spelled_like(b).text(numbers, numbers), :home).programs
  for at, found in tape.read(file, :home).programs {
    (start, end) = whole_lines(file, found)
    model = file.bytes[start..end]
    expect laid_out_like(respelled[at].program, model) == model
    for other in others {
      expect is_same(program_of(laid_out_like(other.program, model)), other.program)
    }
  }
}
