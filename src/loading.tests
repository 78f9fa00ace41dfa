import ./dialect { Ending, Flaw, Numbering, Script }
import ./numbers { Range }
import ./refusal { Refusal }
import ./samples { lathe_with, load_text, send, shelf_of }

const shaft = "O1\nM98 P1000\nM30\nO1000\nG01 X1000\nM99"

fn slots_of(lathe: Lathe, name: Str) -> List<Number> {
  lathe.ledger.jobs[name].map(member => member.slot)
}

fn text_of(lathe: Lathe, name: Str) -> Text { lathe.transfer.files[name].bytes.utf8_lossy() }

test "a second job's clashing programs are renumbered, with their calls" {
  var lathe = lathe_with([])
  load_text(edit lathe, "shaft", shaft)
  load_text(edit lathe, "bush", "O1\nM98 P1000\nG65 P9010\nM30\nO1000\nG01 Z1000\nM99")
  expect text_of(lathe, "O0001") == "%\nO1\nM98 P1000\nM30\n%\n"
  expect text_of(lathe, "O0002") == "%\nO2\nM98 P1001\nG65 P9010\nM30\n%\n"
  expect text_of(lathe, "O1001") == "%\nO1001\nG01 Z1000\nM99\n%\n"
  expect load_text(edit lathe, "bush", shaft) fails Refusal { message: "bush is already loaded" }
}

test "a copy of a job shares its helper and not its main" {
  var lathe = lathe_with([])
  load_text(edit lathe, "shaft", shaft)
  expect not lathe.ledger.slots[1000].is_shared
  load_text(edit lathe, "copy", shaft)
  expect slots_of(lathe, "copy") == [2, 1000] and lathe.ledger.slots[1000].is_shared
}

test "a helper that's been edited, damaged or removed isn't shared, and keeps its number" {
  var lathe = lathe_with([])
  load_text(edit lathe, "shaft", shaft)
  send(
    edit lathe,
    "O1000",
    each(some("%\nO1000\nG01 X999\nM99\n%"), "%\nO1000\nG01 X1000\nM99", none),
  )
  load_text(edit lathe, "copy", shaft)
  expect slots_of(lathe, "copy") == [2, 1001]
}

test "new line endings aren't an edit" {
  var lathe = lathe_with([])
  load_text(edit lathe, "shaft", shaft)
  send(edit lathe, "O1000", "%\n\r\rO1000\n\r\rG01 X1000\n\r\rM99\n\r\r%")
  expect lathe.condition(1000) == :untouched
}

test "a helper that's been respelled at the lathe is still shared" {
  var lathe = lathe_with([])
  load_text(edit lathe, "shaft", shaft)
  send(edit lathe, "O1000", "%\r\nO1000\r\nG01X1000\r\n\r\nM99\r\n%")
  load_text(edit lathe, "copy", shaft)
  expect slots_of(lathe, "copy") == [2, 1000]
}

test "a byte that's added, dropped or changed is noticed, unless that's a respelling" {
  var lathe = lathe_with([])
  load_text(edit lathe, "shaft", "O1 (Shaft)\nM98 P2\nG01 X-1.5\nM30\nO2\nM99")
  loaded = text_of(lathe, "O0001")
  at = each(2..loaded.size - 3)
  (dropped, added) = each((1, ""), (1, "t"), (1, "7"), (0, " "), (0, "."), (0, "0"))
  sent = "{loaded[..at]}{added}{loaded[at + dropped..]}"
  send(edit lathe, "O0001", sent)

  is_respacing = sent.replace(" ", "") == loaded.replace(" ", "") and sent.contains("(Shaft)")
  is_padding = sent == loaded.replace("O1", "O01") or sent == loaded.replace("P2", "P02")
  if is_respacing or is_padding {
    expect lathe.condition(1) is :untouched
  } else {
    expect lathe.condition(1) is :edited(_) | :damaged(_)
  }
}

test "a job's main isn't shared as another job's helper" {
  var lathe = lathe_with([])
  load_text(edit lathe, "bar", "O1\nX1\nM99")
  load_text(edit lathe, "shaft", "O5\nM98 P1\nM30\nO1\nX1\nM99")
  expect slots_of(lathe, "shaft") == [5, 2]
}

test "other people's numbers and the lathe's own are left free" {
  var lathe = lathe_with([("warm-up.nc", "O1\nM98 P2\nM30"), ("o0003.txt", "")])
  load_text(edit lathe, "shaft", "O1\nM98 P9000\nM30\nO9000\nM99")
  expect slots_of(lathe, "shaft") == [4, 5]
}

test "the check on each load notices a wrong plan" {
  var lathe = lathe_with([])
  load_text(edit lathe, "shaft", shaft)
  gathered = job.gather("shaft", shelf_of([("all.nc", shaft)]), [], Set())
  expect is_faithful(lathe, gathered)

  other = job.gather("shaft", shelf_of([("all.nc", shaft.replace("X1000", "X1001"))]), [], Set())
  expect not is_faithful(lathe, other)
  send(edit lathe, each("O0001", "O1000", "copy"), "%\nO1\nM98 P1001\nM30\n%")
  expect not is_faithful(lathe, gathered)
}

test "a job that doesn't fit is refused" {
  var lathe = lathe_with([])
  lathe.ledger.reserve([Range { first: 2, last: 9999 }])
  expect load_text(edit lathe, "shaft", shaft) fails Refusal {
    message: "the lathe has too few free numbers for shaft",
  }
}

test "whatever is wrong with somebody else's file, no number that it has is given out or shared" (
  script: Script,
) {
  numbers: Numbering = [1, 20, 300, 4000]
  flawed = script.flawed(numbers, each(Flaw.all))
  job = "O1\nM98 P20\nM98 P300\nM98 P4000\nM30\nO20\nX1\nM99\nO300\nX2\nM99\nO4000\nX3\nM99"
  var lathe = lathe_with([])
  if each(false, true) { load_text(edit lathe, "earlier", job) }
  send(edit lathe, "trial.nc", flawed)
  load_text(edit lathe, "shaft", job)
  for mentions in script.mentions(numbers) {
    expect not slots_of(lathe, "shaft").has(Number(mentions[0]))
  }
}

// Lines that may stand above a file's first %. None of them is a program.
table Remark | text: Str {
  empty      | ""
  title      | "SHAFT for Tanaka"
  japanese   | "田中様 シャフト"
  comment    | "(O0001)"
  part       | "O-RING groove"
  about      | "Setup: see O1000\nO1000 is the groove"
  call       | "M98 P77"
  unclear    | "M98 P#1"
  ending     | "M30"
  percentage | "Feed at 80%"
}

// The transfer folder's files and the ledger once this is loaded, or else the refusal.
fn outcome(file: [u8]) -> (Lathe?, Text) {
  var lathe = lathe_with([])
  load_text(edit lathe, "shaft", file) catch Refusal(reason) { return (none, reason.message) }
  (lathe, "")
}

test "a job loads as if the text above its first % were empty lines" (
  remarks: List<Remark>,
  ending: Ending,
  script: Script,
) {
  numbers: Numbering = [1, 20, 300, 4000]
  tape = "%{ending.text}{each(shaft, script.text(numbers, numbers))}\n"
  text = remarks.map(remark => "{remark.text}\n").join("")
  empty_lines = ending.text.repeat(text.count("\n"))
  expect outcome(text.replace("\n", ending.text) + tape) == outcome(empty_lines + tape)
}
