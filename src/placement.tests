import ./tape

fn programs_in(text: Str) -> Map<Number, Program> {
  Map.of(tape.read(text, :home).programs, found => (found.program.number(), copy found.program))
}

// Moves the programs in `arriving` to a folder that has those in `present`.
fn placed(arriving: Str, present: Str, kept_apart: [Number] = []) -> List<(Number, Number)> {
  offered = programs_in(present)
  request = Request {
    programs: programs_in(arriving),
    kept_apart: Set.of(kept_apart),
    settled: Map(),
    offered,
    taken: Set.of(offered.keys()),
  }

  place(request).numbers.map((from, to) => (from, to)).sorted()
}

test "a program that clashes doesn't take the number of one that doesn't" {
  expect placed("O1 X1\nO2 X2", present: "O1 X3") == [(1, 3), (2, 2)]
}

test "an identical helper is shared, whatever its number" {
  expect placed("O1 M98 P2\nO2 X1", present: "O7 M98 P8\nO8 X1") == [(1, 7), (2, 8)]
  expect placed("O2 X1", present: "O1 X1\nO2 X1") == [(2, 2)]
}

test "the same words with a different helper below them aren't identical" {
  expect placed("O1 M98 P2\nO2 M98 P3\nO3 X1", present: "O1 M98 P2\nO2 M98 P3\nO3 X2")
    == [(1, 4), (2, 5), (3, 6)]
  expect placed("O1 G65 P9010", present: "O1 G65 P9011") == [(1, 2)]
  expect placed("O1 M98 P20002\nO2 X1", present: "O1 M98 P30002\nO2 X1") == [(1, 3), (2, 2)]
}

test "helpers that call each other are shared together" {
  expect placed("O1 X1 M98 P2\nO2 X2 M98 P1", present: "O5 X2 M98 P6\nO6 X1 M98 P5")
    == [(1, 6), (2, 5)]
}

test "twins within a job keep a number each" {
  expect placed("O1 X1\nO2 X1", present: "O1 X1") == [(1, 1), (2, 2)]
  expect placed("O1 M98 P2\nM98 P3\nO2 X1\nO3 X1", present: "O5 M98 P6\nM98 P6\nO6 X1")
    == [(1, 1), (2, 6), (3, 3)]
}

test "a program that's kept apart isn't shared, and nor is one that calls it" {
  expect placed("O1 M98 P2\nO2 X1", present: "O1 M98 P2\nO2 X1", kept_apart: [2])
    == [(1, 3), (2, 4)]
}

test "the last free number is found, and then there are none" {
  var taken = Set<Number>()
  for number in 2..=9999 { taken.add(number) }
  request = Request {
    programs: programs_in("O500"),
    kept_apart: Set(),
    settled: Map(),
    offered: Map(),
    taken,
  }

  expect place(request).numbers.get(500) == 1
  expect place(Request { ..request, programs: programs_in("O500\nO501") }) fails NoFreeNumber {}
}

test "calling one helper twice isn't the same as calling two" {
  expect placed("O1 M98 P2\nM98 P2\nO2 X1", present: "O5 M98 P6\nM98 P7\nO6 X1\nO7 X2")
    == [(1, 1), (2, 6)]

  // Even if those two are twins, since an edit to one would then reach only one of the calls.
  expect placed("O1 M98 P2\nM98 P2\nO2 X1", present: "O5 M98 P6\nM98 P7\nO6 X1\nO7 X1")
    == [(1, 1), (2, 6)]
}
