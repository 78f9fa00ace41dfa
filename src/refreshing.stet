// Works out what sending a job's changes to its slots involves. Nothing here touches a file.
import ./job
import ./lathe { Lathe, file_name }
import ./ledger { Ledger, Member }
import ./needs { with_callees }
import ./numbers { Number, label }
import ./program { Program, Renumbering }
import ./receiving { Write }
import ./refusal { refusal }
import ./shelf { Shelf }
import ./spelling
import ./tape

// A new text for a slot's file, and the file at home that it comes from.
pub data Change { source: Text, write: Write }

// The changes are in order of number.
pub data Plan { changes: List<Change>, ledger: Ledger }

const how_to_reload = "To send it, unload the job and load it again"

pub fn plan(lathe: Lathe, name: Str, home: Shelf) -> Plan {
  members = lathe.ledger.members_of(name)
  to_lathe: Renumbering = Map.of(members, member => (member.home, member.slot))
  to_home: Renumbering = Map.of(members, member => (member.slot, member.home))
  residents = residents_for(lathe, members, home)
  others = used_by_others(lathe, name)

  var changes = List<Change>(), ledger = copy lathe.ledger
  for at, member in members {
    filed = job.only_program(name, home, member.home)
    subject = "{label(member.home)} in {name}/{filed.file}"
    job.require_clear_calls(subject, filed)

    // They're compared under the job's numbers. Under the lathe's, a call that's been changed to
    // its helper's number there would look the same.
    at_home = filed.found.program
    if spelling.is_same(lathe.ledger.slots[member.slot].loaded.renumbered(to_home), at_home) {
      continue
    }

    for callee in at_home.calls() {
      if not to_lathe.has(callee) and not residents.has(callee) {
        problem = "{subject} calls {label(callee)}, which isn't loaded for {name}"
        fail refusal("{problem}. {how_to_reload}")
      }
    }

    if others.has(member.slot) {
      problem = "{subject} has changed, but another job's program uses the lathe's"
      fail refusal("{problem} {label(member.slot)} too. {how_to_reload}")
    }

    program = at_home.renumbered(to_lathe)
    require_no_other_edit(lathe, member.slot, program, subject)
    changes.push(Change { source: filed.file, write: write_for(lathe, member.slot, program) })
    ledger.refresh(name, at, filed.file, program)
  }

  Plan { changes: changes.sorted_by(change => change.write.number), ledger }
}

// The lathe's own programs, as this job may call them. Those that it calls already may no longer be
// reserved. If the folder has a program of the same number, a call means that one.
fn residents_for(lathe: Lathe, members: [Member], home: Shelf) -> Set<Number> {
  var residents = lathe.ledger.reserved_numbers()
  for member in members {
    residents.extend(lathe.ledger.slots[member.slot].loaded.calls())
  }

  residents.retain(number => not lathe.ledger.slots.has(number) and not home.programs.has(number))
  residents
}

// All that other jobs' programs can reach. That includes the helpers that unloaded jobs have left.
fn used_by_others(lathe: Lathe, name: Str) -> Set<Number> {
  var roots = Set.of(lathe.ledger.strays())
  for other, members in lathe.ledger.jobs {
    if other != name { roots.extend(members.map(member => member.slot)) }
  }

  with_callees(lathe, roots)
}

// Refuses if replacing the slot's file with this program could lose an edit.
fn require_no_other_edit(lathe: Lathe, slot: Number, program: Program, subject: Str) {
  match lathe.condition(slot) {
    :untouched | :missing => {}
    :edited(now) => if not spelling.is_same(now.found.program, program) {
      conflict = "{subject} and the lathe's {label(slot)} have both been edited"
      advice =
        "Copy that edit into the job's file, and move {label(slot)} out of the transfer folder"
      fail refusal("{conflict}. {advice}")
    }
    :damaged(reason) => fail refusal("{subject} can't replace the lathe's {label(slot)}: {reason}")
  }
}

fn write_for(lathe: Lathe, slot: Number, program: Program) -> Write {
  now = tape.write(program)
  if not reads_back_as(now, program) {
    panic("a program would arrive changed, so nothing is refreshed")
  }

  was: List<u8>? = lathe.transfer.files.get(file_name(slot))?.bytes
  Write { number: slot, was, now, sets_aside: false }
}

fn reads_back_as(file: [u8], program: Program) -> Bool {
  [found] = tape.read(file, :transfer).programs else return false
  spelling.is_same(found.program, program) and found.program.calls() == program.calls()
}
