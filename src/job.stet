// Which of a job folder's programs go on the lathe.
import ./numbers { Number, label }
import ./refusal { refusal }
import ./shelf { Filed, Shelf }
import ./tape { Tape }

pub data Job {
  name: Text,
  mains: List<Number>,
  programs: Map<Number, Filed>,  // The mains, and then their helpers, nearest first.
  resident_calls: Set<Number>,   // Calls to programs that the lathe has and the job doesn't.
  spare: List<Number>,           // What the folder has besides.
}

// Follows the calls from the mains, or from those that the folder suggests if none are given.
pub fn gather(name: Str, folder: Shelf, given_mains: [Number], reserved: Set<Number>) -> Job {
  for file_name, file in folder.files { require_good_numbers("{name}/{file_name}", file.tape) }

  mains = if given_mains.is_empty() { likely_mains(folder) } else { Set.of(given_mains).keys() }
  if folder.programs.is_empty() { fail refusal("{name} has no programs") }
  if mains.is_empty() {
    fail refusal("every program in {name} is called by another: give --main")
  }

  var programs = Map<Number, Filed>(), resident_calls = Set<Number>(), waiting = Deque<Number>()
  for main in mains { waiting.push_back(main) }
  while waiting.pop_front() is some(number) {
    if programs.has(number) { continue }
    filed = only_program(name, folder, number)
    require_clear_calls("{name}/{filed.file}", filed)
    for callee in filed.found.program.calls() {
      if folder.programs.has(callee) {
        waiting.push_back(callee)
      } else if reserved.has(callee) {
        resident_calls.add(callee)
      } else {
        fail refusal("{name}/{filed.file} calls {label(callee)}, which isn't in the job")
      }
    }

    programs[number] = filed
  }

  spare = folder.programs.keys().filter(number => not programs.has(number)).sorted()
  Job { name, mains, programs, resident_calls, spare }
}

// A main is a program that no other calls. Where some of those end with M30 or M02, the rest are
// taken for helpers that are no longer used. A main that loops for a bar feeder may have neither.
fn likely_mains(folder: Shelf) -> List<Number> {
  var called = Set<Number>()
  for number, copies in folder.programs {
    for filed in copies {
      called.extend(filed.found.program.calls().filter(callee => callee != number))
    }
  }

  uncalled = folder.programs.keys().filter(number => not called.has(number)).sorted()
  ending = uncalled.filter(number => folder.programs[number].any(filed => filed.found.ends_run))
  if ending.is_empty() { uncalled } else { ending }
}

pub fn only_program(name: Str, folder: Shelf, number: Number) -> Filed {
  claim if succeeds {
    folder.has_just_one(number) and result.found.program.is_spelled_right()
  }

  copies = folder.programs.get(number) else fail refusal("{name} has no {label(number)}")
  [only] = copies else {
    files = copies.map(filed => copy filed.file).join(" and ")
    fail refusal("{name} has {label(number)} more than once, in {files}")
  }

  only
}

// The reading stops at a bad number, so the program above it may be only half there.
pub fn require_good_numbers(path: Str, contents: Tape) {
  if contents.bad_header_line is some(line) {
    fail refusal("{path}, line {line}: the program's number isn't from 1 to 9999")
  }
}

pub fn require_clear_calls(path: Str, filed: Filed) {
  if filed.found.unclear is [line, ..] { fail refusal(line.message(path)) }
}
