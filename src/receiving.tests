import ./consent { Answer }
import ./refusal { Refusal }
import ./samples { lathe_with, load_text, send }

fn with_shaft() -> Lathe {
  var lathe = lathe_with([])
  load_text(edit lathe, "shaft", "O1 (SHAFT)\nM98 P2\nM30\nO2\nG01 X2.\nM99")
  lathe
}

// Says what becomes of each number when these programs arrive, or else why they're refused.
fn outcome(lathe: Lathe, programs: Str, answers: [(Number, Answer)] = []) -> Text {
  var sent: Delivery = Map()
  delivery.add(edit sent, "ALL", "%\n{programs}\n%\n")
  made = plan(lathe, sent, Map.of_pairs(answers)) catch Refusal(reason) { return reason.message }
  writes = made.updates.map(update => {
    "{if update.sets_aside { "set aside" } else { "write" }} {update.write.number}"
  })

  others =
    made.unchanged.map(number => "keep {number}") + made.passed_over.map(number => "pass {number}")
  (writes + others).join(", ")
}

const edited = "O0002\nG01X3.\nM99"

test "each number is written, unchanged or passed over" {
  programs = "O9001\nM99\nO500\nM99\n{edited}\nO0001(SHAFT)\nM98P0002\nM30\nO7\nM99"
  expect outcome(with_shaft(), programs, [(7, :decline), (9001, :accept)])
    == "write 2, write 500, keep 1, pass 7, pass 9001"
  expect outcome(with_shaft(), edited, [(1, each(Answer.all))])
    == "the files have no O0001 to accept or decline"
}

test "a loaded number's file is set aside just if it's edited or damaged" {
  (file, expected) = each(
    (none, "write 2"),
    (some("%\r\nO2\r\nG01X2.\r\nM99\r\n%"), "write 2"),
    ("%\nO2\nG01 X3.\nM99\n%", "keep 2"),
    ("%\nO2\nG1 X3.\nM99\n%", "set aside 2"),
    ("%\nO2\nG01 X3.\nM99\n", "set aside 2"),
    ("%\nO3\nM99\n%", "set aside 2"),
    ("", "set aside 2"),
  )
  var lathe = with_shaft()
  send(edit lathe, "O0002", file?.bytes)
  expect outcome(lathe, edited) == expected
}

test "a program that's as it was loaded undoes an edit, or restores a missing file" {
  var lathe = with_shaft()
  send(edit lathe, "O0001", none)
  send(edit lathe, "O0002", "%\n{edited}\n%")
  expect outcome(lathe, "O1(SHAFT)\nM98P2\nM30\nO2\nG01X2.\nM99") == "write 1, set aside 2"
}

test "two copies have to be the same but for respelling, unless they're passed over" {
  expect outcome(with_shaft(), "{edited}\nO2\nG01 X3.\nM99") == "write 2"
  differing = "{edited}\nO2\nG1X3.\nM99\nO9001\nX1\nO9001\nX2"
  expect outcome(with_shaft(), differing).starts_with("O0002 is in ALL, and again in ALL with a")
  expect outcome(with_shaft(), differing, [(2, :decline)]) == "pass 2, pass 9001"
}

test "somebody else's file may have the same program, and no other" {
  number: Number = each(2, 600)
  sent = "O{number}\nG01X2.\nM99"
  var lathe = with_shaft()
  send(edit lathe, "trial.nc", "O{number}\nG01 X2.\nM99\nO7\nM99")
  expect outcome(lathe, sent) == "keep {number}"

  other = each("O{number}\nX9", "{sent}\nO{number}\nX9", "TRIAL\n%\n{sent}\n%")
  send(edit lathe, each("trial.nc", "z.nc"), other)
  expect outcome(lathe, sent).contains(".nc holds a different {label(number)}")
  expect outcome(lathe, sent, [(number, :decline)]) == "pass {number}"
}

test "somebody else's file isn't replaced" {
  var lathe = with_shaft()
  send(edit lathe, "O0600", each("", "Notes", "%\nO600\nX9\n%", "%\nO7\nM99\n%"))
  refusal = "the transfer folder's O0600 "
  expect outcome(lathe, "O600\nM99", [(600, :accept)]).starts_with(refusal)

  // Nor is it overlooked, if it has another version of a program that's there already.
  send(edit lathe, "O0600", "%\nO600\nX9\n%")
  send(edit lathe, "trial.nc", "O600\nM99")
  expect outcome(lathe, "O600\nM99").starts_with(refusal)
}

test "what's in a damaged file counts only if that file stays" {
  var lathe = with_shaft()
  send(edit lathe, "O0002", "%\nO1\nX9\n{edited}\nO500\nM99\n%")
  programs = "O1(SHAFT)\nM30\n{edited}\nO500\nM99"
  expect outcome(lathe, programs) == "write 1, set aside 2, write 500"
  expect outcome(lathe, programs, [(1, :decline), (2, :decline)]) == "keep 500, pass 1, pass 2"
  expect outcome(lathe, programs, [(2, :decline)]).contains("O0002 holds a different O0001")
}

test "an update with another title than the loaded one needs a yes each time" {
  var lathe = with_shaft()
  retitled = "O1{each("(FLANGE)", "(SHAFT )", "")}\nM30"
  expect outcome(lathe, retitled).starts_with("O0001 has a different title")
  expect outcome(lathe, retitled, [(1, :accept)]) == "write 1"

  send(edit lathe, "O0001", "%\n{retitled}\n%")
  expect outcome(lathe, retitled) == "keep 1"
  expect outcome(lathe, "{retitled}\nX1").starts_with("O0001 has a different title")
}

test "an edit to a refreshed program needs a yes each time, and the refreshed text needs none" {
  var lathe = with_shaft()
  lathe.ledger.refresh("shaft", 1, "all.nc", lathe.ledger.slots[2].loaded)
  expect outcome(lathe, edited).starts_with("O0002 was refreshed, and this edit may undo that: ")
  expect outcome(lathe, edited, [(2, :accept)]) == "write 2"
  expect outcome(lathe, "O2(OLD)\nM99")
    .starts_with("O0002 has a different title, and may be another program. O0002 was refreshed")
  expect outcome(lathe, "O1(SHAFT)\nM30") == "write 1"

  send(edit lathe, "O0002", "%\n{edited}\n%")
  expect outcome(lathe, edited) == "keep 2"
  expect outcome(lathe, "{edited}\nX1").starts_with("O0002 was refreshed")
  expect outcome(lathe, "O0002\nG01X2.\nM99") == "set aside 2"
}

test "whichever files have a program, our own file has it whole once it's received" {
  number: Number = each(2, 600)
  sent = "O{number}\nG01X3.\nM99"
  (own, expected) = each(
    ("%\nO{number}\nG01 X3.\nM99\n%", "keep"),
    ("%\nO{number}\nG01 X4.\nM99\n%", "set aside"),
    ("%\nO{number}\nG01 X3", "set aside"),
    ("%\nO7\nM99\n%", "set aside"),
    ("", "set aside"),
  )
  var lathe = with_shaft()
  send(edit lathe, label(number), own)
  if number == 600 { lathe.ledger.note_received(number, [copy own.bytes]) }
  for name in each(List<Text>(), ["ALL"], ["ALL", "z.nc"]) {
    send(edit lathe, name, "%\n{sent}\n%")
  }

  expect outcome(lathe, sent) == "{expected} {number}"
}

test "another file's copy doesn't stand in for a loaded number's, whatever has become of that" {
  var lathe = with_shaft()
  send(edit lathe, "ALL", "%\n{edited}\nO1(FLANGE)\nM30\n%")
  expect outcome(lathe, edited) == "write 2"
  expect outcome(lathe, "O1(FLANGE)\nM30").starts_with("O0001 has a different title")

  send(edit lathe, "O0002", none)
  expect outcome(lathe, edited) == "write 2"
  send(edit lathe, "O0002", "%\n{edited}\n")
  expect outcome(lathe, edited) == "set aside 2"
}
