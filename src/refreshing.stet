// Works out what sending a job's changes to its slots involves. Nothing here touches a file.
import ./job
import ./lathe { Lathe, Write, file_name }
import ./ledger { Ledger, Member, keeps_numbers }
import ./needs { has_its_callees, with_callees }
import ./numbers { Number, label }
import ./program { Program, Renumbering, is_renumbered }
import ./refusal { refusal }
import ./shelf { Shelf }
import ./spelling
import ./tape

// A new text for a slot's file, and the file at home that it comes from.
pub data Change { source: Text, write: Write }

// The changes are in order of number.
pub data Plan { changes: List<Change>, ledger: Ledger }

const how_to_reload = "To send it, unload the job and load it again"

pub fn plan(lathe: Lathe, name: Str, home: Shelf) -> Plan {
  // What's written is the folder's program, in its own slot, with each call following its helper.
  claim if succeeds {
    every change in result.changes { is_the_folders(lathe, name, home, change) }
  }

  // Each program comes from a file that a bad number didn't cut short, and still has its end.
  claim if succeeds {
    every member in lathe.ledger.jobs[name] { is_whole(lathe, home, member) }
  }

  // No changed program is left out.
  claim if succeeds {
    every member in lathe.ledger.jobs[name] {
      is_as_loaded(lathe, name, home, member)
        or any change in result.changes { change.write.number == member.slot }
    }
  }

  // Nothing that another job can run is changed, however far down the call is.
  claim if succeeds {
    any reached: Set<Number> {
      has_other_jobs(lathe, name, reached)
        and has_its_callees(lathe, reached)
        and every change in result.changes { not reached.has(change.write.number) }
    }
  }

  // No edit is written over.
  claim if succeeds {
    every change in result.changes { loses_nothing(lathe, change.write) }
  }

  // Each slot that's written is marked as refreshed.
  claim if succeeds {
    every change in result.changes { is_marked(result.ledger, change.write.number) }
  }

  // No job's numbers change, nor does a mark that a slot is shared, nor a slot that isn't written.
  claim if succeeds {
    is_otherwise_kept(lathe.ledger, result.ledger, name, result.changes)
  }

  members = lathe.ledger.members_of(name)
  require_whole(lathe, name, home, members)
  to_lathe: Renumbering = Map.of(members, member => (member.home, member.slot))
  to_home: Renumbering = Map.of(members, member => (member.slot, member.home))
  prove leads_to_lathe(members, to_lathe) and leads_home(members, to_home)
  residents = residents_for(lathe, members, home)
  others = used_by_others(lathe, name)

  var changes = List<Change>(), ledger = copy lathe.ledger
  for at, member in members {
    invariant every change in changes { is_the_folders(lathe, name, home, change) }
    invariant every done in members[..at] {
      is_as_loaded(lathe, name, home, done)
        or any change in changes { change.write.number == done.slot }
    }

    invariant every done in members[..at] { home.has_just_one(done.home) }
    invariant every change in changes { is_marked(ledger, change.write.number) }
    invariant every change in changes { not others.has(change.write.number) }
    invariant every change in changes { loses_nothing(lathe, change.write) }
    invariant is_otherwise_kept(lathe.ledger, ledger, name, changes)

    filed = job.only_program(name, home, member.home)
    subject = "{label(member.home)} in {name}/{filed.file}"
    job.require_clear_calls(subject, filed)

    // They're compared under the job's numbers. Under the lathe's, a call that's been changed to
    // its helper's number there would look the same.
    at_home = filed.found.program
    loaded = lathe.ledger.slots[member.slot].loaded.renumbered(to_home)
    if spelling.is_same(loaded, at_home) {
      prove is_as_loaded(lathe, name, home, member)
      continue
    }

    for callee in at_home.calls() {
      if not to_lathe.has(callee) and not residents.has(callee) {
        problem = "{subject} calls {label(callee)}, which isn't loaded for {name}"
        fail refusal("{problem}. {how_to_reload}")
      }
    }

    if others.has(member.slot) {
      problem = "{subject} has changed, but another job's program uses the lathe's"
      fail refusal("{problem} {label(member.slot)} too. {how_to_reload}")
    }

    program = at_home.renumbered(to_lathe)
    require_no_other_edit(lathe, member.slot, program, subject)
    change = Change { source: filed.file, write: write_for(lathe, member.slot, program) }
    prove is_copy_for(lathe, members, at_home, program)
    prove is_the_folders(lathe, name, home, change)
    prove loses_nothing(lathe, change.write)
    changes.push(change)
    ledger.refresh(name, at, filed.file, program)
  }

  Plan { changes: changes.sorted_by(change => change.write.number), ledger }
}

spec fn is_whole(lathe: Lathe, home: Shelf, member: Member) -> Bool {
  opaque
  lathe.ledger.slots.get(member.slot) is some(slot)
    and home.programs.get(member.home) is some([only])
    and home.files.get(only.file) is some(file)
    and file.tape.bad_header_line is none
    and tape.end_of(only.found.program).sureness >= tape.end_of(slot.loaded).sureness
}

spec fn is_the_folders(lathe: Lathe, name: Str, home: Shelf, change: Change) -> Bool {
  opaque
  lathe.ledger.jobs.get(name) is some(members) and any member in members {
    member.slot == change.write.number
      and home.programs.get(member.home) is some([original])
      and original.file == change.source
      and any program: Program {
        tape.holds_only(change.write.now, program)
          and is_copy_for(lathe, members, original.found.program, program)
      }
  }
}

// Whether `sent` is `original` under the sheet's numbers. Any other call is kept, and is to no
// slot.
spec fn is_copy_for(lathe: Lathe, members: [Member], original: Program, sent: Program) -> Bool {
  opaque
  sent.is_spelled_right() and any numbers: Renumbering {
    leads_to_lathe(members, numbers)
      and is_renumbered(original, sent, numbers)
      and every callee: Number {
        if original.has_call_to(callee) {
          numbers.has(callee) or not lathe.ledger.slots.has(callee)
        }
      }
  }
}

spec fn is_as_loaded(lathe: Lathe, name: Str, home: Shelf, member: Member) -> Bool {
  opaque
  lathe.ledger.jobs.get(name) is some(members)
    and lathe.ledger.slots.get(member.slot) is some(slot)
    and home.programs.get(member.home) is some([only])
    and any numbers: Renumbering {
      leads_home(members, numbers) and any loaded: Program {
        is_renumbered(slot.loaded, loaded, numbers) and spelling.is_same(loaded, only.found.program)
      }
    }
}

spec fn leads_to_lathe(members: [Member], numbers: Renumbering) -> Bool {
  opaque
  (every member in members { numbers.has(member.home) }) and every home, slot in numbers {
    any member in members { member.home == home and member.slot == slot }
  }
}

spec fn leads_home(members: [Member], numbers: Renumbering) -> Bool {
  opaque
  (every member in members { numbers.has(member.slot) }) and every slot, home in numbers {
    any member in members { member.home == home and member.slot == slot }
  }
}

spec fn has_other_jobs(lathe: Lathe, name: Str, slots: Set<Number>) -> Bool {
  every other, members in lathe.ledger.jobs {
    other == name or every member in members { slots.has(member.slot) }
  }
}

// Whether the file is missing, is as it was loaded, or has a spelling of what's to be written.
spec fn loses_nothing(lathe: Lathe, write: Write) -> Bool {
  opaque
  file = lathe.transfer.files.get(file_name(write.number)) else return write.was is none
  write.was == some(file.bytes) and match lathe.condition(write.number) {
    :untouched => true
    :edited(now) => any program: Program {
      tape.holds_only(write.now, program) and spelling.is_same(now.found.program, program)
    }
    else => false
  }
}

spec fn is_marked(ledger: Ledger, number: Number) -> Bool {
  ledger.slots.get(number) is some(slot) and slot.is_refreshed
}

spec fn is_otherwise_kept(before: Ledger, after: Ledger, name: Str, changes: [Change]) -> Bool {
  (every other: Text {
    other == name or after.jobs.get(other) == before.jobs.get(other)
  })
    and before.jobs.get(name) is some(earlier)
    and after.jobs.get(name) is some(later)
    and keeps_numbers(earlier, later)
    and every number, was in before.slots {
      after.slots.get(number) is some(now)
        and now.is_shared == was.is_shared
        and (now == was or any change in changes { change.write.number == number })
    }
}

// Refuses if a slip in the office has cut one of these programs short. That may also hide the next
// program or double a number, so this comes before the other checks.
fn require_whole(lathe: Lathe, name: Str, home: Shelf, members: [Member]) {
  claim if succeeds {
    every member in members {
      if home.has_just_one(member.home) { is_whole(lathe, home, member) }
    }
  }

  homes = Set.of(members.map(member => member.home))
  for file_name, file in home.files {
    holds_one = file.tape.programs.any(found => homes.has(found.program.number()))
      or file.traces.headers.has_any(homes)
    if holds_one { job.require_good_numbers("{name}/{file_name}", file.tape) }
  }

  prove every member in members {
    if home.programs.get(member.home) is some([only]) {
      home.files[only.file].tape.bad_header_line is none
    }
  }

  for at, member in members {
    invariant every done in members[..at] {
      if home.has_just_one(done.home) { is_whole(lathe, home, done) }
    }

    some([filed]) = home.programs.get(member.home) else continue
    loaded = lathe.ledger.slots[member.slot].loaded
    if tape.end_of(filed.found.program).sureness < tape.end_of(loaded).sureness {
      problem = "{label(member.home)} in {name}/{filed.file} no longer has an M30, M02 or M99"
      advice = "If that's meant, unload the job and load it again"
      fail refusal("{problem}, so it may be cut short. {advice}")
    }
  }
}

// The lathe's own programs, as this job may call them. Those that it calls already may no longer be
// reserved. If the folder has a program of the same number, a call means that one.
fn residents_for(lathe: Lathe, members: [Member], home: Shelf) -> Set<Number> {
  claim every number in result { not lathe.ledger.slots.has(number) }

  var residents = lathe.ledger.reserved_numbers()
  for member in members {
    residents.extend(lathe.ledger.slots[member.slot].loaded.calls())
  }

  residents.retain(number => not lathe.ledger.slots.has(number) and not home.programs.has(number))
  residents
}

// All that other jobs' programs can reach. That includes the helpers that unloaded jobs have left.
fn used_by_others(lathe: Lathe, name: Str) -> Set<Number> {
  claim has_other_jobs(lathe, name, result) and has_its_callees(lathe, result)

  var roots = Set.of(lathe.ledger.strays())
  for other, members in lathe.ledger.jobs {
    if other != name { roots.extend(members.map(member => member.slot)) }
  }

  with_callees(lathe, roots)
}

// Refuses if replacing the slot's file with this program could lose an edit.
fn require_no_other_edit(lathe: Lathe, slot: Number, program: Program, subject: Str) {
  match lathe.condition(slot) {
    :untouched | :missing => {}
    :edited(now) => if not spelling.is_same(now.found.program, program) {
      conflict = "{subject} and the lathe's {label(slot)} have both been edited"
      advice =
        "Copy that edit into the job's file, and move {label(slot)} out of the transfer folder"
      fail refusal("{conflict}. {advice}")
    }
    :damaged(reason) => fail refusal("{subject} can't replace the lathe's {label(slot)}: {reason}")
  }
}

fn write_for(lathe: Lathe, slot: Number, program: Program) -> Write {
  claim result.number == slot and tape.holds_only(result.now, program)
  claim result.was == lathe.transfer.files.get(file_name(slot))?.bytes

  now = tape.write(program)
  if not reads_back_as(now, program) {
    panic("a program would arrive changed, so nothing is refreshed")
  }

  was: List<u8>? = lathe.transfer.files.get(file_name(slot))?.bytes
  Write { number: slot, was, now }
}

fn reads_back_as(file: [u8], program: Program) -> Bool {
  [found] = tape.read(file, :transfer).programs else return false
  spelling.is_same(found.program, program) and found.program.calls() == program.calls()
}
