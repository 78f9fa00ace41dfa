// Turns edits at the lathe into new contents for a job's files, under the job's own numbers.
import ./job
import ./lathe { Lathe }
import ./ledger { Member }
import ./numbers { Number, label }
import ./placement { NoFreeNumber, Request }
import ./program { Program, Renumbering }
import ./refusal { refusal }
import ./shelf { Filed, Shelf }
import ./spelling
import ./splicing { Replacement }
import ./tape
import ./unloading { how_to_decline }

// `was` is none for a new file.
pub data HomeFile { name: Text, was: List<u8>?, now: List<u8> }

// The files have helpers first, so an unload that's cut short leaves no call without its program.
pub data Homecoming { files: List<HomeFile>, arrivals: List<Member> }

pub fn plan(
  lathe: Lathe,
  name: Str,
  home: Shelf,
  edits: [Member],
  borrowed: [Number],
) -> Homecoming {
  // Nothing is written but the borrowed helpers and the edits.
  claim if succeeds {
    every file in result.files {
      holds_borrowed(lathe, file, borrowed) or holds_edits(lathe, home, file, edits)
    }
  }

  // Each of those is among the arrivals, which `is_faithful` checks.
  claim if succeeds {
    every member in edits {
      any arrival in result.arrivals { arrival.slot == member.slot and arrival.home == member.home }
    }
  }

  claim if succeeds {
    every slot in borrowed {
      any arrival in result.arrivals { arrival.slot == slot }
    }
  }

  members = lathe.ledger.jobs[name]
  var home_numbers: Renumbering = Map.of(members, member => (member.slot, member.home))
  for slot in edits.map(member => member.slot) + borrowed {
    require_callees_at_home(lathe, name, home, slot, home_numbers, borrowed)
  }

  placed = placement.place(request_for(lathe, home, borrowed, home_numbers)) catch NoFreeNumber {
    fail refusal("{name} has too few free numbers for its new helpers")
  }

  for slot, number in placed.numbers { home_numbers[slot] = number }

  var files = List<HomeFile>(), arrivals = List<Member>()
  for slot in reverse borrowed {
    invariant every file in files { holds_borrowed(lathe, file, borrowed) }

    number = home_numbers[slot]
    if home.programs.get(number) is some(identical) {
      arrivals.push(Member { home: number, file: identical[0].file, slot })
    } else {
      helper = lathe.program(slot).renumbered(home_numbers)
      now = tape.write(helper)
      prove is_copy_of(lathe, slot, helper) and tape.holds_only(now, helper)
      files.push(HomeFile { name: label(number), was: none, now })
      arrivals.push(Member { home: number, file: label(number), slot })
    }
  }

  var replacements = Map<Text, List<Replacement>>()
  for member in reverse edits {
    invariant every file_name, programs in replacements {
      every replacement in programs { is_edit(lathe, home, edits, file_name, replacement) }
    }

    Filed { file, found } = original_of(lathe, name, home, member, home_numbers)
    edited = lathe.program(member.slot).renumbered(home_numbers).spelled_like(found.program)
    prove is_copy_of(lathe, member.slot, edited)
    was = home.files[file].bytes
    (start, end) = spelling.whole_lines(was, found)
    replacement = Replacement { start, end, text: spelling.laid_out_like(edited, was[start..end]) }
    prove is_edit(lathe, home, edits, file, replacement)
    replacements.get_or_insert(file, []).push(replacement)
    arrivals.push(Member { ..member, file })
  }

  for file, programs in replacements {
    invariant every done in files {
      holds_borrowed(lathe, done, borrowed) or holds_edits(lathe, home, done, edits)
    }

    was = home.files[file].bytes
    files.push(HomeFile { name: file, was, now: splicing.splice(was, programs) })
  }

  arriving = Homecoming { files, arrivals: arrivals.reversed() }
  if not is_faithful(lathe, home, arriving, home_numbers) {
    panic("an edit would arrive changed, so nothing is unloaded")
  }

  arriving
}

// Whether the file is new, and holds just one of these programs.
spec fn holds_borrowed(lathe: Lathe, file: HomeFile, borrowed: [Number]) -> Bool {
  file.was is none and any slot in borrowed {
    any program: Program {
      is_copy_of(lathe, slot, program) and tape.holds_only(file.now, program)
    }
  }
}

// Whether the file is one of the job's, with no change but some of these edits.
spec fn holds_edits(lathe: Lathe, home: Shelf, file: HomeFile, edits: [Member]) -> Bool {
  home.files.get(file.name) is some(was)
    and file.was == some(was.bytes)
    and any replacements: List<Replacement> {
      splicing.is_spliced(was.bytes, replacements, file.now) and every replacement in replacements {
        is_edit(lathe, home, edits, file.name, replacement)
      }
    }
}

// Whether this replaces just the original of one of these edits, and with a spelling of that edit.
spec fn is_edit(
  lathe: Lathe,
  home: Shelf,
  edits: [Member],
  file: Str,
  replacement: Replacement,
) -> Bool {
  any member in edits {
    home.programs.get(member.home) is some([original])
      and original.file == file
      and home.files.get(file) is some(was)
      and spelling.holds_just(was.bytes, replacement.start, replacement.end, original.found)
      and any program: Program {
        is_copy_of(lathe, member.slot, program)
          and spelling.is_spelling_of(replacement.text, program)
      }
  }
}

// Whether this is the lathe's program, apart from its program numbers.
spec fn is_copy_of(lathe: Lathe, slot: Number, program: Program) -> Bool {
  lathe.transfer.programs.get(slot) is some([sent])
    and program.has_wording_of(sent.found.program)
    and program.is_spelled_right()
}

// Checks the plan, going by what the job's files will read back as. Each program that arrives has
// to be there once, as it is on the lathe apart from its numbers and its spelling, and all others
// as they were.
fn is_faithful(lathe: Lathe, home: Shelf, arriving: Homecoming, numbers: Renumbering) -> Bool {
  var contents = Map<Text, List<u8>>(), after = Shelf(:home)
  for name, file in home.files { contents[name] = file.bytes }
  for file in arriving.files { contents[file.name] = file.now }
  for name, bytes in contents { after.add(name, bytes) }

  arriving_numbers = Set.of(arriving.arrivals.map(member => member.home))
  if programs_besides(after, arriving_numbers) != programs_besides(home, arriving_numbers) {
    return false
  }

  arriving.arrivals.all(member => {
    some([sent]) = lathe.transfer.programs.get(member.slot) else return false
    some([arrived]) = after.programs.get(member.home) else return false
    is_same_at_home(sent.found.program, arrived.found.program, numbers)
  })
}

type Bystander { file: Str, program: read Program }

fn programs_besides(folder: Shelf, left_out: Set<Number>) -> List<Bystander> {
  var others = List<Bystander>()
  for name, file in folder.files {
    for found in file.tape.programs {
      if not left_out.has(found.program.number()) {
        others.push(Bystander { file: name, program: found.program })
      }
    }
  }

  others
}

fn require_callees_at_home(
  lathe: Lathe,
  name: Str,
  home: Shelf,
  caller: Number,
  own_numbers: Renumbering,
  borrowed: [Number],
) {
  for callee in lathe.program(caller).calls() {
    if own_numbers.get(callee) is some(number) {
      _ = job.only_program(name, home, number)
    } else if home.programs.has(callee) and not borrowed.has(callee) {
      call = "the lathe's {label(caller)} calls {label(callee)} in the lathe's own memory"
      fail refusal("{call}, but {name} has another program of that number")
    }
  }
}

// A borrowed helper may be one that the job's folder has and wasn't using, though the control has
// respelled it.
fn request_for(lathe: Lathe, home: Shelf, borrowed: [Number], own_numbers: Renumbering) -> Request {
  own = Set.of(own_numbers.values())
  var offered = Map<Number, Program>()
  for number, copies in home.programs {
    if not borrowed.is_empty() and copies is [only] and not own.has(number) {
      offered[number] = spelling.plain(only.found.program)
    }
  }

  Request {
    programs: Map.of(borrowed, slot => (slot, spelling.plain(lathe.program(slot)))),
    kept_apart: Set(),
    settled: own_numbers,
    offered,
    taken: home.taken().union(own).union(lathe.ledger.reserved_numbers()),
  }
}

// The program that an edit replaces. Refuses if it has an edit of its own, which would be lost.
fn original_of(
  lathe: Lathe,
  name: Str,
  home: Shelf,
  member: Member,
  numbers: Renumbering,
) -> Filed {
  claim if succeeds {
    home.programs.get(member.home) is some([only]) and only == result
  }

  filed = job.only_program(name, home, member.home)
  at_home = filed.found.program
  is_as_loaded = is_same_at_home(lathe.ledger.slots[member.slot].loaded, at_home, numbers)
  is_already_home = is_same_at_home(lathe.program(member.slot), at_home, numbers)
  if not is_as_loaded and not is_already_home {
    conflict = "{name}/{filed.file} and the lathe's {label(member.slot)} have both been edited"
    fail refusal("{conflict}. {how_to_decline(member.slot)}")
  }

  filed
}

fn is_same_at_home(on_lathe: Program, at_home: Program, numbers: Renumbering) -> Bool {
  spelling.is_same(on_lathe.renumbered(numbers), at_home)
}
