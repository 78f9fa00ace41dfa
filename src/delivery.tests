import ./dialect { Ending, Flaw, Heading, Numbering, Script, unseen_characters }
import ./refusal { Refusal }

fn delivered(file: [u8]) -> Delivery {
  var delivery: Delivery = Map()
  add(edit delivery, "ALL", file)
  delivery
}

fn refused(file: [u8]) -> Text {
  _ = delivered(file) catch Refusal(reason) { return reason.message }
  "not refused"
}

test "a control's whole memory is cut into programs, and its framing is dropped" {
  start = each("", "%\n", "\u{feff}%\n", "\0\0\u{12}%\n\r\r")
  delivery = delivered("{start}O2(A)\nX1\n\n:0001\nM30\n%\n%\nO2\nM99\n% \u{14}\0")
  expect delivery.keys() == [2, 1]
  expect delivery[2].map(filed => filed.found.program.text().utf8_lossy())
    == ["O2(A)\nX1", "O2\nM99"]
}

test "a file that isn't just whole programs is refused" {
  expect refused(each("", "%\n%\n")) == "ALL has no program"
  expect refused(each("%\nO1\nM30\n", "%\nO1\nM30%", "%\nO1\nM30\n%\nO2\nX"))
    == "ALL has no closing %, so it may be cut short"
  expect refused("%\nO1\nM30\n{each("O0", "O10000", "O1 2")}\nM99\n%")
    == "ALL, line 4: the program's number isn't from 1 to 9999"

  loose = each(
    "Notes",
    "SHAFT\n%\nO1\nM30\n%",
    "%\n(SHAFT)\nO1\nM30\n%",
    "%\nX1\nO1\nM30\n%",
    "%\nO1\nM30\n%\nX1\n%",
    "%\nO1\nM30\n%\n(END)",
    "%\nO1\nM30\n%O2;M99;%",
  )
  expect refused(loose) == "ALL has text outside any program"
}

test "a file is either refused, or all of its text is delivered" (script: Script, flaw: Flaw?) {
  numbers: Numbering = [1, 20, 300, 4000]
  text = if flaw is some(fault) {
    script.flawed(numbers, fault)
  } else {
    script.text(numbers, numbers)
  }

  delivery = delivered("{text}\n%") catch Refusal(_) {
    expect flaw is not none or script.mentions(numbers).is_empty() or text.starts_with("\0")
    return
  }

  copies = delivery.values().flat_map(each => copy each).sorted_by(filed => filed.found.start)
  expect visible(copies.flat_map(filed => filed.found.program.text())) == visible(text)
}

test "a program's first line either begins a program, or is refused by its number" {
  heading = each(Heading.all)
  ending = each(Ending.all).text
  above = "%\nO9001\nG65 P#1\nM99\n".replace("\n", ending)
  below = "{heading.text}\nM99\n%".replace("\n", ending)
  (before, after) = each(("", ""), (" ", ""), ("\t", " \t"))
  for unseen in unseen_characters() {
    for count in 1..=2 {
      expect refused(concat([above, before, unseen.repeat(count), after, below]))
        .starts_with("ALL, line 5: another program may begin")
    }
  }

  file = "{above}{before}{after}{below}"
  if heading.is_name or heading == :out_of_range {
    expect refused(file).starts_with("ALL, line 5: ")
  } else {
    expect delivered(file).keys() == [9001, 20]
  }
}

fn visible(text: [u8]) -> List<u8> { text.filter(byte => byte > ' ' and byte != '%') }
