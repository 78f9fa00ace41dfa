import ./dialect { Numbering, Script }
import ./numbers { Range }
import ./refusal { Refusal }
import ./samples { lathe_with, load_text, send, shelf_of }
import ./unloading

const bush = "O1 (BUSH)\nM98 P5\nM30\nO5 (BORE)\nG01 X12.\nM99"

// The bush's O1 and O5 are the lathe's O2 and O6.
fn with_bush(text: Str = bush) -> Lathe {
  var lathe = lathe_with([])
  load_text(edit lathe, "shaft", "O1\nM98 P5\nM30\nO5\nG01 X20.\nM99")
  load_text(edit lathe, "bush", text)
  lathe
}

// The files that are written once the bush's folder has this text, or else the refusal.
fn outcome(lathe: Lathe, text: Str) -> Text {
  made = plan(lathe, "bush", shelf_of([("all.nc", text)])) catch Refusal(reason) {
    return reason.message
  }

  made.changes.map(change => change.write.now.utf8_lossy()).join("")
}

test "just the changed programs are written, under their numbers on the lathe" {
  expect outcome(with_bush(), bush.replace("X12.", "X5")) == "%\nO6 (BORE)\nG01 X5\nM99\n%\n"
  expect outcome(with_bush(), bush.replace("M98 P5", "G04 P5\nM98 P30005"))
    == "%\nO2 (BUSH)\nG04 P5\nM98 P30006\nM30\n%\n"
}

test "respelling is no change, and nor is a program that the job has gained" {
  respelled = "%\r\nO0005(BORE)\r\n\r\nG01X12.\r\nM99\r\nO01(BUSH)\r\nM98P005\r\nM30\r\n%"
  expect outcome(with_bush(), each(bush, respelled, "{bush}\nO7\nM98 P#1\nO7\nM99")) == ""
}

test "the changes are in order of lathe number" {
  var lathe = lathe_with([("trial.nc", "O1\nM30")])
  load_text(edit lathe, "bush", "O1\nX1\nM98 P2\nM30\nO2\nX1\nM99")
  expect outcome(lathe, "O1\nX2\nM98 P2\nM30\nO2\nX2\nM99")
    == "%\nO2\nX2\nM99\n%\n%\nO3\nX2\nM98 P2\nM30\n%\n"
}

test "the ledger is as if the job had been loaded that way, and keeps an uncalled helper" {
  changed = "O1 (BUSH B)\nG01 X1.\nM98 P5\nM30\nO5 (BORE B)\nM99"
  ledger = plan(with_bush(), "bush", shelf_of([("all.nc", changed)])).ledger
  loaded = with_bush(changed).ledger
  var marked = copy loaded.slots
  marked[2].is_refreshed = true
  marked[6].is_refreshed = true
  expect ledger.slots == marked and ledger.jobs == loaded.jobs
  expect ledger.reserved == loaded.reserved and ledger.received == loaded.received

  moved = shelf_of([("main.nc", "O1\nM30"), ("bore.nc", "O5 (BORE)\nG01 X12.\nM99")])
  expect plan(with_bush(), "bush", moved).ledger.jobs["bush"]
    == [Member { home: 1, file: "main.nc", slot: 2 }, Member { home: 5, file: "all.nc", slot: 6 }]
}

test "a program that's missing, is there twice or has an unclear call is refused" {
  expect outcome(with_bush(), "O1\nM30") == "bush has no O0005"
  expect outcome(with_bush(), "{bush}\nO5\nM99").starts_with("bush has O0005 more than once")
  expect outcome(with_bush(), "{bush}\nM98 P#1").starts_with("O0005 in bush/all.nc, line 7: ")
  expect outcome(with_bush(), "{bush}\n{each("<OP10>", "\u{c}O7")}")
    .starts_with("O0005 in bush/all.nc, line 7: another program may begin")
  expect outcome(lathe_with([]), bush) == "bush isn't loaded"
}

test "a call to anything but the job's loaded programs and the lathe's own is refused" {
  var lathe = with_bush()
  send(edit lathe, "O0500", "%\nO500\nM99\n%")

  // O6 is the lathe's number for the very helper that this call used to reach.
  (callee, gained): (Number, Str) =
    each((6, ""), (7, ""), (500, ""), (7, "\nO7\nM99"), (9010, "\nO9010\nM99"))
  expect outcome(lathe, bush.replace("P5", "P{callee}") + gained)
    == "O0001 in bush/all.nc calls {label(callee)}, which isn't loaded for bush. {how_to_reload}"
}

test "the lathe's own programs may be called, even one that's no longer reserved" {
  var lathe = with_bush("O1\nG65 P9010\nM30")
  lathe.ledger.reserve([Range { first: 8000, last: 8000 }])
  calls = "G65 P8000\nG65 P9010\nM30"
  expect outcome(lathe, "O1\n{calls}") == "%\nO2\n{calls}\n%\n"
  expect outcome(lathe, "O1\nG65 P9011\nM30").contains("calls O9011")
}

test "a job's own program with a reserved number is called by its number on the lathe" {
  lathe = with_bush("O1\nM98 P9000\nM30\nO9000\nM99")
  expect outcome(lathe, "O1\nX1\nM98 P9000\nM30\nO9000\nM99") == "%\nO2\nX1\nM98 P0003\nM30\n%\n"
}

const wider = bush.replace("X12.", "X13.")
const wider_file = "%\nO6 (BORE)\nG01 X13.\nM99\n%\n"

const in_use = "O0005 in bush/all.nc has changed, but another job's program uses the lathe's O0006"

fn unload(edit lathe: Lathe, name: Str) {
  made = unloading.plan(lathe, name, Map())
  for slot in made.released { send(edit lathe, file_name(slot), none) }
  lathe.ledger = made.ledger
}

test "a helper isn't changed while another job shares it, though the main may be" {
  var lathe = with_bush()
  load_text(edit lathe, "copy", bush)
  expect outcome(lathe, wider).starts_with(in_use)
  expect outcome(lathe, bush.replace("M30", "M02")) == "%\nO2 (BUSH)\nM98 P6\nM02\n%\n"

  unload(edit lathe, "copy")
  expect outcome(lathe, wider) == wider_file
  expect plan(lathe, "bush", shelf_of([("all.nc", wider)])).ledger.slots[6].is_shared
}

test "nor while another job's edit reaches it, though the operator's own program may" {
  var lathe = with_bush()
  send(edit lathe, "O0500", "%\nO500\nM98 P6\nM98 P#1\nM99\n%")
  expect outcome(lathe, wider) == wider_file

  send(edit lathe, "O0005", "%\nO5\nM98 P{each(6, 500)}\nM99\n%")
  expect outcome(lathe, wider).starts_with(in_use)
}

test "nor while a helper that an unloaded job left calls it" {
  var lathe = with_bush()
  load_text(edit lathe, "nut", "O1\nM98 P40\nM30\nO40\nM98 P5\nM99\nO5 (BORE)\nG01 X12.\nM99")
  send(edit lathe, "trial.nc", "M98 P40")
  unload(edit lathe, "nut")
  expect outcome(lathe, wider).starts_with(in_use)
}

test "a file is replaced only if it has no edit, or has just the folder's change" {
  conflict = "O0005 in bush/all.nc and the lathe's O0006 have both been edited"
  damage = "O0005 in bush/all.nc can't replace the lathe's O0006: "
  (name, file, expected): (Str, Str?, Str) = each(
    ("O0006", none, wider_file),
    ("O0006", "%\r\nO0006(BORE)\r\nG01X12.\r\nM99\r\n%", wider_file),
    ("O0006", "%\nO0006(BORE)\nG01X13.\nM99\n%", wider_file),
    ("O0006", "%\nO6 (BORE)\nG01 X11.9\nM99\n%", conflict),
    ("O0006", "%\nO6 (BORE)\nG01 X1", damage),
    ("O0006", "", damage),
    ("O0006.NC", "%\nO6 (BORE)\nG01 X11.9\nM99\n%", damage),
  )
  var lathe = with_bush()
  send(edit lathe, name, file?.bytes)
  expect outcome(lathe, wider).starts_with(expected)

  // That file is in nobody's way if its program hasn't changed at home.
  expect outcome(lathe, bush.replace("M30", "M02")) == "%\nO2 (BUSH)\nM98 P6\nM02\n%\n"
}

// Each of these ends a program early. The last two leave its end in a comment, or maybe in one.
table Slip     | text: Str {
  zero         | "O00 X100.\n"
  long_number  | "O12345\n"
  split_number | ":1 2\n"
  spare_number | "O03 X100.\n"
  mark         | "%\n"
  remark       | "% feed was 0.3\n"
  parenthesis  | "("
  semicolon    | ";"
}

// None of these is an end.
table Filler | text: Str {
  cut        | "G01 X30. F0.2"
  spindle    | "M03 S99"
  like_m30   | "M300"
  comment    | "(M30 IS BELOW)"
  argument   | "G65 P9010 M99"
}

test "whatever cuts a program short, and wherever, it isn't sent" (fillers: List<Filler>, at: u8) {
  end = each("M30", "M02", "M99", "N90m2;", "M99 P10", "M98 P9010 M30")
  body = fillers.map(filler => "{filler.text}\n")
  lathe = with_bush("O1\n{body.join("")}{end}")
  expect outcome(lathe, "O1\nX1\n{body.join("")}{end}") == "%\nO2\nX1\n{body.join("")}{end}\n%\n"

  slip = each(Slip.all)
  above = if slip.text.ends_with("\n") { Int(at) % (body.size + 1) } else { body.size }
  result =
    outcome(lathe, "O1\nX1\n{body[..above].join("")}{slip.text}{body[above..].join("")}{end}")
  expect if slip is :zero | :long_number | :split_number {
    result.starts_with("bush/all.nc, line {above + 3}: ")
  } else {
    result.starts_with("O0001 in bush/all.nc no longer has an M30, M02 or M99")
  }
}

test "a bad number matters anywhere in a file that holds a loaded program, and in no other" {
  bad_line = "bush/all.nc, line 1: the program's number isn't from 1 to 9999"
  expect outcome(with_bush(), "O0\n{bush}") == bad_line
  expect outcome(with_bush(), "{bush}\nO0") == bad_line.replace("line 1", "line 7")
  expect outcome(with_bush(), bush.replace("M30", "O3") + "\nO0").starts_with("bush/all.nc, line 7")

  home = shelf_of([("all.nc", wider), ("spare.nc", "O7\nO0\nM99")])
  expect plan(with_bush(), "bush", home).changes.size == 1
}

test "the program that's lost its end is named, even if the slip doubles another's number" {
  expect outcome(with_bush(), bush.replace("G01", "O01"))
    .starts_with("O0005 in bush/all.nc no longer has an M30")
}

test "a program may change its end, do without one, or keep one that may be a comment" {
  (was, now) = each(("M30", "M99"), ("X1", "X2"), ("X1", "M30"), ("X1;M30;", "X2;M30;"))
  expect outcome(with_bush("O1\n{was}"), "O1\n{now}") == "%\nO2\n{now}\n%\n"
  expect outcome(with_bush("O1\nX1;M30;"), "O1\nX1;").contains("no longer has an M30")
}

test "however a program is written, only its number and its calls change" (script: Script) {
  homes: Numbering = [1, 20, 300, 4000]
  var lathe = lathe_with([("trial.nc", "O1\nO20\nO300\nO4000")])
  earlier = homes.map(number => "O{number} (EARLIER)\nX1")
  load_text(edit lathe, "bush", earlier.join("\n"))

  // The script may have a number twice, so its programs go into the folder one at a time.
  at_home = tape.read(script.text(homes, homes), :home).programs
  expected = tape.read(script.text(homes, [2, 21, 301, 4001]), :home).programs
  for at, found in at_home {
    others = homes.filter(number => number != found.program.number())
    kept = others.map(number => "O{number} (EARLIER)\nX1\n").join("")
    expect outcome(lathe, kept + found.program.text().utf8_lossy()).bytes
      == tape.write(expected[at].program)
  }
}

test "the check on each refresh notices a wrong file" {
  loaded = with_bush().ledger.slots[2].loaded
  expect reads_back_as("%\nO2 (BUSH)\nM98 P6\nM30\n%\n", loaded)
  expect not reads_back_as(each("", "O2 (BUSH)\nM98 P5\nM30", "O2 (BUSH)\nM98 P6\nM30\nO3"), loaded)
}
