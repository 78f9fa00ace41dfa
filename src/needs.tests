import ./dialect { Flaw, Numbering, Script }
import ./samples { lathe_with, load_text, send }

test "whatever is wrong with somebody else's file, all that it calls is needed" (script: Script) {
  numbers: Numbering = [1, 20, 300, 4000]
  lathe = lathe_with([("trial.nc", script.flawed(numbers, each(Flaw.all)))])
  needed = needed_without(lathe, "shaft")
  for mentions in script.mentions(numbers) {
    expect mentions[1..].all(callee => needed.has(Number(callee)))
  }
}

test "however much is left of their files, a chain of helpers is needed to its end" (
  bytes_left: [u8?; 3],
) {
  var lathe = lathe_with([])
  load_text(edit lathe, "shaft", "O1\nM98 P2\nM30\nO2\nM98 P3\nO3\nM98 P4\nO4\nM98 P5\nO5\nM99")
  send(edit lathe, "trial.nc", "O500\nM98 P2\nM30")
  for at, left in bytes_left {
    name = file_name(Number(at + 2))
    whole = lathe.transfer.files[name].bytes.utf8_lossy()
    send(edit lathe, name, if left is some(size) { whole.first_bytes(size % 16) } else { none })
  }

  expect needed_without(lathe, "shaft") == Set.of([2, 3, 4, 5])
}
