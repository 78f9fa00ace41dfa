import ./dialect { Flaw, Numbering, Script }
import ./samples { lathe_with }

test "whatever is wrong with somebody else's file, all that it calls is needed" (script: Script) {
  numbers: Numbering = [1, 20, 300, 4000]
  lathe = lathe_with([("trial.nc", script.flawed(numbers, each(Flaw.all)))])
  needed = needed_without(lathe, "shaft")
  for mentions in script.mentions(numbers) {
    expect mentions[1..].all(callee => needed.has(Number(callee)))
  }
}
