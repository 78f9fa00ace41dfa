import ./consent { Answer }
import ./dialect { Ending, Flaw, Numbering, Script }
import ./refusal { Refusal }
import ./samples { lathe_with, load_text, send }

// The shaft is O0001, O1000 and O2000. The bush is O0002, and shares O1000.
fn two_jobs() -> Lathe {
  var lathe = lathe_with([])
  load_text(edit lathe, "shaft", "O1\nM98 P1000\nM98 P2000\nM30\nO1000\nX1\nM99\nO2000\nX2\nM99")
  load_text(edit lathe, "bush", "O1\nM98 P30\nM30\nO30\nX1\nM99")
  lathe
}

// Returns the slots whose edits go home, those that are released, and those that are set aside.
fn unload(
  edit lathe: Lathe,
  name: Str,
  answers: [(Number, Answer)] = [],
) -> (List<Number>, List<Number>, List<Number>) {
  made = plan(lathe, name, Map.of_pairs(answers))
  lathe.ledger = made.ledger
  for slot in made.released { send(edit lathe, label(slot), none) }
  (made.edits.map(member => member.slot), made.released, made.set_aside)
}

test "a shared helper goes with the last job that needs it" {
  var lathe = two_jobs()
  expect unload(edit lathe, "shaft") == ([], [1, 2000], [])
  expect unload(edit lathe, "shaft") fails Refusal { message: "shaft isn't loaded" }
  expect unload(edit lathe, "bush") == ([], [1000, 2], [])
}

test "an edit to a job's own program goes home unasked, unless it's declined" {
  var lathe = two_jobs()
  send(edit lathe, "O2000", "%\nO2000\nX3\nM99\n%")
  var other = copy lathe
  expect unload(edit lathe, "shaft") == ([2000], [1, 2000], [])
  expect unload(edit other, "shaft", [(2000, :decline)]) == ([], [1, 2000], [2000])
}

test "each job is asked about a shared edit, even the last" {
  var lathe = two_jobs()
  send(edit lathe, "O1000", "%\nO1000\nX3\nM99\n%")
  expect unload(edit lathe, "shaft") fails Unanswered { slot: 1000, reason: :shared }
  expect unload(edit lathe, "shaft", [(1000, :accept)]) == ([1000], [1, 2000], [])
  expect unload(edit lathe, "bush") fails Unanswered { slot: 1000, reason: :shared }
  expect unload(edit lathe, "bush", [(1000, :decline)]) == ([], [1000, 2], [1000])
}

test "an answer about the wrong number is refused" {
  var lathe = two_jobs()
  expect unload(edit lathe, "bush", [(each(30, 1000), :decline)]) fails Refusal { .. }
}

test "a no by the number at home isn't ignored because another job's edit has that number" {
  var lathe = two_jobs()
  send(edit lathe, "O0001", "%\nO1\nM02\n%")
  send(edit lathe, "O0002", "%\nO2\nM02\n%")
  expect unload(edit lathe, "bush", [(1, :decline)]) fails Refusal { .. }
}

test "a helper that an edit has begun to call stays until that caller goes" {
  var lathe = two_jobs()
  send(edit lathe, "O0002", "%\nO2\nM98 P2000\nM30\n%")
  send(edit lathe, "O2000", "%\nO2000\nX3\nM99\n%")
  expect unload(edit lathe, "shaft") fails Unanswered { slot: 2000, reason: :shared }
  expect unload(edit lathe, "shaft", [(2000, :decline)]) == ([], [1], [])
  expect unload(edit lathe, "bush", [(2, :decline)]) == ([], [1000, 2000, 2], [2000, 2])
}

test "a helper that another job's edit called still needs a yes once that job has gone" {
  var lathe = two_jobs()
  send(edit lathe, "O0002", "%\nO2\nM98 P2000\nM30\n%")
  send(edit lathe, "O2000", "%\nO2000\nX3\nM99\n%")
  _ = unload(edit lathe, "bush", [each((2000, Answer.accept), (2, Answer.decline))])
  expect unload(edit lathe, "shaft") fails Unanswered { slot: 2000, reason: :shared }

  // The bush never reached the shaft's main, so that isn't asked about.
  send(edit lathe, "O0001", "%\nO1\nM30\n%")
  expect unload(edit lathe, "shaft", [(2000, :decline)]) == ([1], [1, 1000, 2000], [2000])
}

test "a helper that somebody else's file calls stays" {
  var lathe = two_jobs()
  send(edit lathe, "trial.nc", "O500\nM98 P2000\nM30")
  expect unload(edit lathe, "shaft") == ([], [1], [])
}

test "a helper stays for a file that couldn't be loaded as a job, but calls it" {
  var lathe = two_jobs()
  text = each(
    "TRIAL\n%\nO0500\nM98 P2000\nM30\n%",
    "%\nO12345\nM98 P2000\nM30\n%",
    "%\nM98 P2000\nM30\n%",
    "O0500;M98 P2000;M30;",
    "O0500\nM98 P2000.\nM30",
    "O0500\nG04 P500 M98 P2000\nM30",
  )
  send(edit lathe, each("trial.nc", "O0002"), text)
  expect unload(edit lathe, "shaft") == ([], [1], [])
}

test "a helper stays for one that stays, even if that one's file has left the card" {
  var lathe = lathe_with([])
  load_text(edit lathe, "shaft", "O1\nM98 P1000\nM30\nO1000\nM98 P2000\nM99\nO2000\nM99")
  send(edit lathe, "trial.nc", "O500\nM98 P1000\nM30")
  send(edit lathe, "O1000", none)
  expect unload(edit lathe, "shaft") == ([], [1], [])
}

test "a helper stays for a program that was sent back in another job's file" {
  var lathe = two_jobs()
  send(edit lathe, "O0002", each("%\nO2\nM30\nO500\nM98 P2000\n%", "%\nO500\nM98 P2000\n%"))
  expect unload(edit lathe, "shaft") == ([], [1], [])
  expect unload(edit lathe, "bush", [(2, :decline)]) == ([], [1000, 2000, 2], [2])
}

test "a damaged file never goes home" {
  var lathe = two_jobs()
  (name, text) = each(
    ("O2000", "%\nO2000\nX"),
    ("O2000", ""),
    ("O2000", "%\nO2001\nM99\n%"),
    ("O2000", "%\nO2000\nM99\nO2001\nM99\n%"),
    ("O2000", "%\n(NEW INSERT)\nO2000\nX2\nM99\n%"),
    ("O2000.NC", "%\nO2000\nX3\nM99\n%"),
  )
  send(edit lathe, name, text)
  expect unload(edit lathe, "shaft") fails Refusal { .. }
  expect unload(edit lathe, "shaft", [(2000, :accept)]) fails Refusal { .. }
  expect unload(edit lathe, "shaft", [(2000, :decline)]) == ([], [1, 2000], [2000])
}

test "another job's edited helper is only borrowed with the operator's consent" {
  var lathe = two_jobs()
  send(edit lathe, "O0002", "%\nO2\nM98 P2000\nM30\n%")
  expect plan(lathe, "bush", Map()).borrowed == [2000]

  send(edit lathe, "O2000", "%\nO2000\nX3\nM99\n%")
  expect unload(edit lathe, "bush") fails Unanswered { slot: 2000, reason: :shared }
  expect unload(edit lathe, "bush", [(2000, :decline)]) fails Refusal { .. }
  expect plan(lathe, "bush", Map.of_pairs([(2000, :accept)])).borrowed == [2000]
}

test "a helper that may be cut short isn't borrowed" {
  var lathe = two_jobs()
  send(edit lathe, "O0002", "%\nO2\nM98 P2000\nM98 P50\nM30\n%")
  send(edit lathe, "O0050", "%\nO50\nM99\n%")
  expect plan(lathe, "bush", Map()).borrowed == [2000, 50]

  name = each("O0050", "O2000")
  send(edit lathe, name, "%\n{name}\nX")
  expect unload(edit lathe, "bush") fails Refusal { .. }
}

// No two are the same. Each $ is the first byte of a character in Shift JIS.
table Title      | text: Str {
  untitled       | ""
  empty          | "()"
  plain          | "(SHAFT)"
  lower_case     | "(shaft)"
  spaced         | "(SHAFT )"
  unclosed       | "(SHAFT"
  first_version  | "(SHAFT) (A)"
  second_version | "(SHAFT) (B)"
  first_side     | "(SHAFT (OP) 1)"
  second_side    | "(SHAFT (OP) 2)"
  unicode        | "(溝)"
  first_kanji    | "($a)"
  second_kanji   | "($b)"
  third_kanji    | "($$)"
}

// What stands between a program's number and its title.
table Lead  | text: Str {
  nothing   | ""
  space     | " "
  semicolon | ";"
  cut       | " G00 X5. "
  call      | " M98 P9010 "
}

fn titled(heading: (Lead, Title, Ending), cut: Str) -> List<u8> {
  (lead, title, ending) = heading
  text = "%\nO1{lead.text}{title.text}\n{cut}\nM30\n%".replace("\n", ending.text)
  text.bytes.map(byte => if byte == '$' { 0x8d } else { byte })
}

test "an edit to a job's own program needs a yes just if its title has changed" (
  leads: [Lead; 2],
  endings: [Ending; 2],
) {
  was = each(Title.all)
  now = each(Title.all)
  var lathe = lathe_with([])
  load_text(edit lathe, "shaft", titled((leads[0], was, endings[0]), "X1 (ROUGH)"))
  send(edit lathe, "O0001", titled((leads[1], now, endings[1]), "X2 (FINISH)"))
  if was == now {
    expect unload(edit lathe, "shaft") == ([1], [1], [])
  } else {
    expect unload(edit lathe, "shaft") fails Unanswered { slot: 1, reason: :retitled }
    expect unload(edit lathe, "shaft", [(1, :accept)]) == ([1], [1], [])
  }
}

// What may follow a P, when its value isn't known until the program runs.
table Formula | text: Str {
  variable    | "#1"
  spaced      | " #100"
  negated     | "-#1"
  indirect    | "#[#1]"
  named       | "#<GROOVE>"
  bracketed   | "[1000+#1]"
  constant    | "[2000]"
  offset      | "1000+#1"
  product     | "1000*2"
}

// Lines that have a formula, or an unclear call, and no computed call. $ stands for the formula.
const near_misses: List<Text> = [
  "G04 P$",
  "M99 P$",
  "(M98 P$)",
  "G65 P9010 X$",
  "M98 P9010 L$",
  "M98 P9010.",
  "M98 <OP-10>",
]

test "a file that stays keeps every helper, and no main, just if it has a computed call" (
  script: Script,
  flaw: Flaw?,
  formula: Formula,
  is_packed: Bool,
) {
  numbers: Numbering = [7, 20, 300, 4000]
  rest = if flaw is some(fault) {
    script.flawed(numbers, fault)
  } else {
    script.text(numbers, numbers)
  }

  calls = ["M98", "M198", "M96", "G65", "G66", "G66.1", "M#2", "M01;M98"].map(code => "{code} P$")
  form = each(calls + near_misses)
  line = "N10 {form.replace("$", formula.text)}"

  // The file is somebody else's, the other job's main, or the helper that the jobs share.
  var lathe = two_jobs()
  name = each("trial.nc", "O0002", "O1000")
  written = if is_packed { line.replace(" ", "").lower_ascii() } else { line }
  send(edit lathe, name, "{rest}\n{written}\nM30")
  answers: List<(Number, Answer)> = if name == "O1000" { [(1000, :decline)] } else { [] }
  expect unload(edit lathe, "shaft", answers).1 == if calls.has(form) { [1] } else { [1, 2000] }
}

test "a computed call keeps nothing if its own file goes, or is only kept by that call" {
  var lathe = two_jobs()
  slot: Number = each(1, 2000)
  send(edit lathe, label(slot), "%\nO{slot}\nM98 P#1\nM99\n%")
  expect unload(edit lathe, "shaft", [(slot, :decline)]) == ([], [1, 2000], [slot])
}

test "a helper that a computed call keeps needs a yes, and keeps a main that it calls" {
  var lathe = two_jobs()
  send(edit lathe, "trial.nc", "O500\nM98 P#1\nM30")
  send(edit lathe, "O2000", "%\nO2000\nM98 P1\nM99\n%")
  expect unload(edit lathe, "shaft") fails Unanswered { slot: 2000, reason: :shared }
  expect unload(edit lathe, "shaft", [(2000, :accept)]) == ([2000], [], [])
}

test "a computed call counts in a program that's full of control codes" {
  var lathe = two_jobs()
  send(edit lathe, "trial.nc", "O500\nM98 <A>\nM98 P#1\nM30\n{"\u{1}".repeat(200)}")
  expect unload(edit lathe, "shaft") == ([], [1], [])
}

test "the files with computed calls are named in order, if they keep a helper that would go" {
  var lathe = two_jobs()
  for name in ["trial.nc", "O2000", "O0500", "O0001"] { send(edit lathe, name, "M98 P#1") }
  answers: Answers = Map.of_pairs([(1, :decline), (2000, :decline)])
  expect plan(lathe, "shaft", answers).computed_callers == ["O0500", "O2000", "trial.nc"]

  send(edit lathe, "trial.nc", "M98 P#1\nM98 P2000")
  expect plan(lathe, "shaft", answers).computed_callers == []
}

test "an edit to a refreshed program is asked about for that, if there's no other reason" {
  (slot, title, caller, reason): (Number, Str, Str, Reason) = each(
    (2000, "", "", :refreshed),
    (2000, "(OTHER)", "", :retitled),
    (2000, "", "M98 P2000", :shared),
    (1000, "", "", :shared),
  )
  var lathe = two_jobs()
  lathe.ledger.refresh("shaft", slot / 1000, "all.nc", lathe.ledger.slots[slot].loaded)
  send(edit lathe, "trial.nc", caller)
  send(edit lathe, label(slot), "%\nO{slot}{title}\nX3\nM99\n%")
  _ = unload(edit lathe, "shaft") catch Unanswered(asked) {
    expect asked == Unanswered { slot, reason }
    expect unload(edit lathe, "shaft", [(slot, :accept)]).0 == [slot]
    return
  }

  panic("it wasn't asked about")
}
