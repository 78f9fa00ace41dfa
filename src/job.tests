import ./dialect { Heading, unseen_characters }
import ./refusal { Refusal }
import ./samples { shelf_of }

fn gathered(files: [(Str, Str)], mains: [Number] = []) -> Job {
  gather("shaft", shelf_of(files), mains, Set.of([9010]))
}

fn refused(files: [(Str, Str)], mains: [Number] = []) -> Text {
  _ = gathered(files, mains) catch Refusal(reason) { return reason.message }
  "not refused"
}

test "calls are followed, and what nobody calls stays at home" {
  job = gathered([
    ("a", "O0030\nM98 P30\nM99"),
    ("b", "O0020\nG65 P30\nG65 P9010\nM99"),
    ("c", "O0010\nM98 P20\nM98 P20\nM30\nO0040\nM98 P#1\nM98 P41\nM99"),
    ("notes.txt", "Use soft jaws."),
  ])
  expect job.mains == [10] and job.programs.keys() == [10, 20, 30] and job.spare == [40]
  expect job.resident_calls.keys() == [9010]
}

test "which programs are mains" {
  expect gathered([("a", "O2\nM30\nO1\nM02")]).mains == [1, 2]
  expect gathered([("a", "O1\nM98 P2\nM99\nO2\nM30")]).mains == [1]
  expect gathered([("a", "O1\nM30\nO2\nM99")], mains: [2, 2]).programs.keys() == [2]
}

test "a job's own program comes before the lathe's" {
  job = gathered([("a", "O1\nG65 P9010\nM30\nO9010\nM99")])
  expect job.programs.has(9010) and job.resident_calls.is_empty()
}

test "a job whose calls can't all be followed is refused" {
  expect refused([("a", "O1\nM98 P2")]) == "shaft/a calls O0002, which isn't in the job"
  expect refused([("a", "O1\nM98 P2"), ("b", "O2"), ("c", "O2")])
    == "shaft has O0002 more than once, in b and c"
  expect refused([("a", "O1\nM98 P#2")]).starts_with("shaft/a, line 2: the call's P")
  expect refused([("a", "O1\nM99"), ("b", "O12345\nM30")]).starts_with("shaft/b, line 1: ")
  expect refused([("a", "O1\nM98 P2\nO2\nM98 P1")]).ends_with("give --main")
  expect refused([("a", "O1")], mains: [2]) == "shaft has no O0002"
  expect refused([]) == "shaft has no programs"
}

test "a program with another's O number in the middle of a line is refused" {
  expect refused([("a", "O0001;\nM30;O1000;G01 X5.;M99;")]).starts_with("shaft/a, line 2: ")
}

test "so is one with a name or an unseen character where another may begin" {
  heading = each(Heading.all)
  for unseen in unseen_characters() + if heading.is_name { [[]] } else { [] } {
    var folder = Shelf(:home)
    folder.add("a", concat(["O1\nM30\n", unseen, heading.text, "\nM99"]))
    _ = gather("shaft", folder, [], Set()) catch Refusal(reason) {
      expect reason.message.starts_with("shaft/a, line 3: another program may begin")

      // No other program gets a number that's alone on such a line.
      expect folder.taken().has(20) == (heading is :bare | :titled | :iso)
      continue
    }

    panic("it wasn't refused")
  }
}

test "a number is taken by a program, a call or a file's name" {
  folder = shelf_of([("a", "O1\nM98 P2"), ("o0003.nc", ""), ("notes", "O4 is next")])
  expect folder.taken() == Set.of([1, 2, 3, 4])
}
