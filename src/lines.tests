// Shows a call's digits in angle brackets.
fn marked(line: Str) -> Text {
  :call(digits) = meaning(line) else return "no call"
  "{line[..digits.start]}<{line[digits.start..digits.end]}>{line[digits.end..]}"
}

test "each way of writing a call" {
  expected = each(
    "M98 P<1000>",
    "N10M98P<1000>L3",
    "m98 p<12>",
    "M098 P <0012> (P5)",
    "/M98 P<7>;",
    "M9 8 P<7>",
    "P<1000> M98",
    "G00 X1000. M98 P<1000>",
    "M198 P<20>",
    "M96 P<20>",
    "M98 P<20> ; see P5",
    "G65 P<9010> A1000. H2. M98.",
    "G65 P<30> M99",
    "G66 P<30> X[#1+2]",
    "G66.1 P<30>",
    "G65.0 P0<9010>",
    "IF [#1 EQ 2] THEN M98 P<40>",
    "(ROUGH) M98 (AGAIN) P<40>",
  )
  expect marked(expected.replace("<", "").replace(">", "")) == expected
}

test "a repeat count isn't part of the number" {
  expect marked("M98 P51234") == "M98 P5<1234>"
  expect marked("M98 P00120007") == "M98 P0012<0007>"
}

test "other uses of P, and words that only look like calls" {
  line = each(
    "G04 P1000",
    "G71 P1000 Q2000 U0.4",
    "G76 P010060 Q100",
    "M99 P1000",
    "M97 P1000",
    "G10 P1 X5.",
    "(M98 P1000)",
    "G00 X1. (M98 P1000",
    "DPRNT[M98*P1000]",
    "GOTO1000",
    "POPEN",
    "#100=1000",
    "M980 P1000",
    "G650 P1000",
    "G65.1 P1000",
    "X98 P1000",
    "M98 H100",
    "M98 Q100",
    "M96",
    "G#4001",
    "#1=PRM[1000]",
    "; M30",
    "",
  )
  expect meaning(line) == :other
}

expect meaning(each("M30", "M02", "N90 M2;", "/M30")) == :end_of_run

test "a call that can't be renumbered safely is never passed over" {
  line = each(
    "M98 P#100",
    "M98 P[1000+#1]",
    "M98 P1000+#1",
    "M98 P10 00",
    "M98 P1000.",
    "M98 P0",
    "M98",
    "M98 P10000",
    "M98 P123456789",
    "G65 P12345",
    "G65 A1.",
    "M98 <GROOVE>",
    "M98 P-5",
  )
  expect meaning(line) == :unclear(:no_number)
  expect meaning(each("M#1 P1000", "G[65] P1000", "M+98 P1000")) == :unclear(:computed_code)
  expect meaning(each("M98 P1 P2", "G04 P500 M98", "G04 P500 G65")) == :unclear(:contested_p)
  expect meaning("G65 H80 P120") == :unclear(:maybe_macro_a)
  expect meaning(each("G00 X1.; M98 P5", "(A (B) M98 P5)")) == :unclear(:maybe_comment)
}

test "a call by name isn't read as a call by number, or as a local one" {
  line = each("M98 <OP10>", "G65 <STEP1> A1.", "M98 <FINISH2>", "M98 \"OP1\"")
  expect meaning(line) == :unclear(:no_number)
  expect marked("M98 P5 (<OP10>) ; depth < 3") == "M98 P<5> (<OP10>) ; depth < 3"
}

// Pieces of a name, many of which would mean something outside one.
const name_parts: List<Text> = ["P", "H", "Q", "O", "G", "M", "1", "98", "0010", "_", "-", ".", " "]

test "whatever a program's name is, a call to it is refused" (parts: List<u8>) {
  name = parts.map(part => copy name_parts[Int(part) % name_parts.size]).join("")
  code = each("M98", "M198", "M96", "G65", "G66", "G66.1")
  quoted = each("<{name}>", "\"{name}\"")
  expect meaning("{code}{each("", " ")}{quoted}{each("", " L2", " Q10")}") is :unclear(_)
}

test "a comment in Shift JIS hides nothing" {
  // The second bytes of these characters are [ and P.
  line = concat(["(", [u8(0x81), 0x5b, 0x83, 0x50], ") M98 P5"])
  expect meaning(line) == :call(Digits { number: 5, start: 12, end: 13 })
}

test "a call's digits spell its number" (before: List<u8>, after: List<u8>) {
  line = concat([before, "M98 P1", after])
  if meaning(line) is :call(digits) {
    expect line[digits.start..digits.end].to_int() == digits.number
  }
}

test "of all letters and codes, just those that NOTES.md lists are calls" {
  var calls = List<Text>()
  for letter in "ABCDEFGHIJKLMNOQRSTUVWXYZ".chars {
    for whole in 0..1000 {
      for code in ["{letter}{whole}", "{letter}{whole}.1", "{letter}{whole}.2"] {
        if meaning("{code} P1000") is :call(_) | :unclear(_) { calls.push(code) }
      }
    }
  }

  expect calls == ["G65", "G66", "G66.1", "M96", "M98", "M198"]
}

test "an end is found however it's written, and nothing else is taken for one" {
  expect end_in(each("M30", "M02", "n9m2", "/M099", "M99 P10", "M 3 0;", "M98 P5 M30")) == :present
  expect end_in(each("G00 X1.;M30;", "; M99", "(A (B) M02)", "G65 P5;M30")) == :maybe_comment
  expect end_in(each("", "(M30)", "M3", "M300", "M20", "G30 X2", "G65 P5 M99", "DPRNT[M30]"))
    == :absent
}
