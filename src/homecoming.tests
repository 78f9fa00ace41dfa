import ./consent { Answer }
import ./dialect { Ending }
import ./numbers { Range }
import ./refusal { Refusal }
import ./samples { lathe_with, load_text, send, shelf_of }

const bush = "%\r\n(BUSH)\r\nO1\r\nM98 P9\r\nM98 P20009\r\nM30\r\n\r\nO9\r\nX9\r\nM99\r\n%\r\n"

// The bush's O1 is O0002 on the lathe, and its O9 is O1000, which it shares.
fn after_editing(slot: Number, body: Str) -> Lathe {
  var lathe = lathe_with([])
  load_text(edit lathe, "shaft", "O1\nM98 P1000\nM30\nO1000\r\nX9\r\nM99")
  load_text(edit lathe, "bush", bush)
  send(edit lathe, label(slot), "%\n{body}\n%")
  lathe
}

// Returns the bush's files that change, when every edit is accepted.
fn brought_home(lathe: Lathe, home: [(Str, Str)] = [("all.nc", bush)]) -> List<(Text, Text)> {
  edited = lathe.ledger.slots.keys().filter(slot => lathe.condition(slot) is :edited(_))
  made = unloading.plan(lathe, "bush", Map.of(edited, slot => (slot, Answer.accept)))
  files = plan(lathe, "bush", shelf_of(home), made.edits, made.borrowed).files
  files.map(file => (copy file.name, file.now.utf8_lossy()))
}

fn refused(lathe: Lathe, home: [(Str, Str)] = [("all.nc", bush)]) -> Text {
  _ = brought_home(lathe, home) catch Refusal(reason) { return reason.message }
  "not refused"
}

test "an edit comes home under the job's numbers, and the rest of its file stays as it was" {
  lathe = after_editing(2, "O2\r\nM98 P1000\r\nM98 P31000\r\nG65 P9010 X1000\r\nM30")
  expect brought_home(lathe) == [("all.nc", bush.replace("P20009", "P30009\r\nG65 P9010 X1000"))]
}

test "two edits can come home to one file" {
  var lathe = after_editing(2, "O2\nM98 P1000\nM02")
  send(edit lathe, "O1000", "%\nO1000\nX8\nM99\n%")
  expect brought_home(lathe)
    == [("all.nc", "%\r\n(BUSH)\r\nO1\r\nM98 P9\r\nM02\r\n\r\nO9\r\nX8\r\nM99\r\n%\r\n")]
}

test "a squashed edit changes just its own line at home, and nothing if it's there already" {
  lathe = after_editing(2, "O0002\nM98P1000\nM98P21000\nG01X5.\nM30")
  edited = bush.replace("M30", "G01X5.\r\nM30")
  expect brought_home(lathe) == [("all.nc", edited)]
  respelled = edited.replace("G01X5.", "G01 X5.\r\n")
  expect brought_home(lathe, [("all.nc", respelled)]) == [("all.nc", respelled)]
}

test "blanks before a program's first line and after its last stay with those lines" {
  lathe = after_editing(1000, "O1000\nX9\nM99\n(END)")
  home = bush.replace("O9", " \tO9").replace("M99", "M99  ")
  expect brought_home(lathe, [("all.nc", home)])
    == [("all.nc", home.replace("M99  ", "M99  \r\n(END)"))]
}

test "an edit that was made at home isn't overwritten" {
  lathe = after_editing(1000, "O1000\r\nX8\r\nM99")
  expect refused(lathe, [("all.nc", bush.replace("X9", "X7"))])
    .starts_with("bush/all.nc and the lathe's O1000 have both been edited")
  expect refused(lathe, []) == "bush has no O0009"

  // Neither an edit to another program, nor the same edit, is in the way.
  other = bush.replace("M30", "M02")
  expect brought_home(lathe, [("renamed", other)]) == [("renamed", other.replace("X9", "X8"))]
  same = bush.replace("X9", "X8")
  expect brought_home(lathe, [("all.nc", same)]) == [("all.nc", same)]
}

test "new line endings at home aren't an edit that's in the way" {
  lathe = after_editing(1000, "O1000\nX8\nM99")
  home = bush.replace("\r\n", "\n")
  expect refused(lathe, [("all.nc", home)]) == "not refused"
}

test "however its lines end at home, a program is in the way just if a line has changed" (
  breaks: [(Ending, Bool); 4],
) {
  lathe = after_editing(2, "O2\nM98 P1000\nM02")
  (lines, is_changed) = each(
    (["O1", "M98 P9", "M98 P20009", "M30"], false),
    (["O1", "M98 P9", "M98 P20009", "M30 (X)"], true),
    (["O0001", "M98P0009 ", "\tM98 P20009", "M30"], false),
    (["O1", "M98 P9", "M98 P29", "M30"], true),
    (["O1", "", "M98 P9", "M30"], true),
    (["O1", "M98 P9", "", "M98 P20009M30"], true),
  )
  var main = ""
  for at, (ending, has_empty_line) in breaks {
    main += lines[at] + ending.text.repeat(if has_empty_line { 2 } else { 1 })
  }

  home = [("main", main[..]), ("sub", "O9\nX9\nM99")]
  expect refused(lathe, home).contains("have both been edited") == is_changed
  if not is_changed {
    kept = main.cut_text(lines[1]).0 + lines[1] + breaks[1].0.text
    expect brought_home(lathe, home)[0].1.starts_with("{kept}M02{breaks[0].0.text}")
  }
}

test "an edit whose calls would reach something else at home is refused" {
  expect refused(after_editing(2, "O2\nM98 P9\nM30")).starts_with("the lathe's O0002 calls O0009")
  expect refused(after_editing(2, "O2\nM98 P#1\nM30")).starts_with("the lathe's O0002, line 3")
  expect refused(after_editing(2, "O2\nG65 P9010\nM30"), [("all.nc", bush), ("own", "O9010")])
    .starts_with("the lathe's O0002 calls O9010")
}

test "an edit in which another program may begin is refused" {
  line = each("M30;O7;", "<OP10>", "\u{13}\u{11}O7", "\0O7")
  expect refused(after_editing(2, "O2\n{line}\nM30"))
    .starts_with("the lathe's O0002, line 3: another program may begin")
}

test "an edit comes home with its call to the lathe's own program, after a change of reserve" {
  var lathe = lathe_with([])
  load_text(edit lathe, "bush", "O1\nG65 P9010\nX1\nM30")
  lathe.ledger.reserve([Range { first: 100, last: 120 }])
  send(edit lathe, "O0001", "%\nO1\nG65 P9010\nX2\nM30\n%")
  expect refused(lathe, [("all.nc", "O1\nG65 P9010\nX1\nM30")]) == "not refused"
}

test "whatever is reserved later, a changed cut is all that changes at home" (
  ranges: List<Range>,
  resident: Number,
) {
  original = "O1\nM98 P2\nM30\nO2\nG65 P{max(resident, 3)}\nX1\nM99"
  var lathe = lathe_with([])
  lathe.ledger.reserve([Range { first: 3, last: 9999 }])
  load_text(edit lathe, "bush", original)
  lathe.ledger.reserve(ranges.filter(range => range.first > 2))

  // The card may have a backup of the lathe's own program.
  if each(false, true) { send(edit lathe, "backup", "%\nO{max(resident, 3)}\nM99\n%") }
  send(edit lathe, "O0002", lathe.transfer.files["O0002"].bytes.utf8_lossy().replace("X1", "X2"))
  expect brought_home(lathe, [("all.nc", original)]) == [("all.nc", original.replace("X1", "X2"))]
}

test "a helper that was written at the lathe comes home first, under a free number" {
  var lathe = after_editing(2, "O2\nM98 P9\nM30")
  send(edit lathe, "new.nc", "%\nO0009\nM98 P1000\nM98 P50\nM99\nO0050\nM99\n%")
  main = "%\r\n(BUSH)\r\nO1\r\nM98 P10\r\nM30\r\n\r\nO9\r\nX9\r\nM99\r\n%\r\n"
  inner = "%\nO0050\nM99\n%\n"
  outer = "%\nO0010\nM98 P0009\nM98 P50\nM99\n%\n"
  expect brought_home(lathe) == [("O0050", inner), ("O0010", outer), ("all.nc", main)]

  // A second try, after the first was cut short, finds the helpers that are already there.
  expect brought_home(lathe, [("all.nc", each(bush, main)), ("O0050", inner), ("O0010", outer)])
    == [("all.nc", main)]
}

test "a helper that the job has already doesn't come home again for being respelled" {
  var lathe = after_editing(2, "O2\nM98 P50\nM30")
  send(edit lathe, "O0050", "%\nO0050(A B)\nG01X5.\nM98P1000\nM99\n%")
  spare = "O7 (A B)\r\nG01 X5.\r\n\r\nM98 P00009\r\nM99"
  main = bush.replace("M98 P9\r\nM98 P20009", "M98 P07")
  expect brought_home(lathe, [("all.nc", bush), ("spare", spare)]) == [("all.nc", main)]

  other = spare.replace("G01", "G1")
  expect brought_home(lathe, [("all.nc", bush), ("spare", other)])[0].0 == "O0050"
}

test "a call that was changed at home is an edit too" {
  lathe = after_editing(2, "O2\nM98 P1000\nM02")
  expect refused(lathe, [("all.nc", bush.replace("P20009", "P20008")), ("other", "O8\nM99")])
    .starts_with("bush/all.nc and the lathe's O0002 have both been edited")
}

test "an edit doesn't come home to call a helper that's gone from there, or is there twice" {
  lathe = after_editing(2, "O2\nM98 P1000\nM02")
  expect refused(lathe, [("all.nc", bush.cut_text("O9").0)]) == "bush has no O0009"
  expect refused(lathe, [("all.nc", bush), ("copy", "O9\nM99")])
    == "bush has O0009 more than once, in all.nc and copy"
}

test "a new helper takes no number at home that's reserved, called or a file's name" {
  var lathe = after_editing(2, "O2\nM98 P8997\nM30")
  send(edit lathe, "new.nc", "%\nO8997\nM99\n%")
  home = [("all.nc", bush), ("spare", "O8997\nM98 P8998\nM99"), ("O8999", "Use soft jaws.")]
  expect brought_home(lathe, home)[0] == ("O0002", "%\nO0002\nM99\n%\n")
}

test "a new helper isn't taken for one of the job's own that's being edited" {
  // The operator keeps the old cut as O0050, and has the changed O1000 call it.
  var lathe = after_editing(1000, "O1000\r\nM98 P50\r\nX8\r\nM99")
  send(edit lathe, "O0050", "%\nO50\r\nX9\r\nM99\n%")
  expect brought_home(lathe) == [
    ("O0050", "%\r\nO50\r\nX9\r\nM99\r\n%\r\n"),
    ("all.nc", bush.replace("X9", "M98 P50\r\nX8")),
  ]
}

test "the check on each unload notices a wrong plan" {
  lathe = after_editing(1000, "O1000\r\nX8\r\nM99")
  home = shelf_of([("all.nc", bush)])
  numbers: Renumbering = Map.of_pairs([(1000, 9)])
  var arriving = plan(lathe, "bush", home, [lathe.ledger.jobs["bush"][1]], [])
  expect is_faithful(lathe, home, arriving, numbers)

  arriving.files[0].now = copy each(bush, "O1000\r\nX8\r\nM99").bytes
  expect not is_faithful(lathe, home, arriving, numbers)

  // The edit arrives, but the main is changed, lost or doubled, or there's a program too many.
  edited = bush.replace("X9", "X8")
  wrong = each(
    edited.replace("P20009", "P30009"),
    "O9\r\nX8\r\nM99",
    "{edited}O1\r\nM30",
    "{edited}O7\r\nM99",
  )
  arriving.files[0].now = copy wrong.bytes
  expect not is_faithful(lathe, home, arriving, numbers)
}
