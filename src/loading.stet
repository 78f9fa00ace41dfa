// Works out what loading a job changes. Nothing here touches a file.
import ./job { Job }
import ./lathe { Lathe, file_name }
import ./ledger { Member, Slot }
import ./numbers { Number }
import ./placement { NoFreeNumber, Request }
import ./program { Program, Renumbering, is_renumbered }
import ./refusal { refusal }
import ./tape

// Changes `lathe` to what it will be, and returns the slots whose files have to be written, with
// helpers before their callers.
pub fn load(edit lathe: Lathe, job: Job) -> List<Number> {
  claim if succeeds { is_faithful(lathe, job) }

  if lathe.ledger.jobs.has(job.name) { fail refusal("{job.name} is already loaded") }

  numbers = placement.place(request_for(lathe, job)).numbers catch NoFreeNumber {
    fail refusal("the lathe has too few free numbers for {job.name}")
  }

  var members = List<Member>(), fresh = Map<Number, Slot>()
  for home, filed in job.programs {
    slot = numbers[home]
    members.push(Member { home, file: filed.file, slot })
    if not lathe.ledger.slots.has(slot) {
      loaded = filed.found.program.renumbered(numbers)
      lathe.transfer.add(file_name(slot), tape.write(loaded))
      fresh[slot] = Slot { loaded, is_main: job.mains.has(home) }
    }
  }

  lathe.ledger.add_job(job.name, members, fresh)
  if not is_faithful(lathe, job) {
    panic("a call would reach the wrong program, so nothing is loaded")
  }

  fresh.keys().reversed()
}

// Checks the plan, going by what its files read back as. Each of the job's programs has to be on
// the lathe once, changed only in its numbers, and each call has to follow the program that it
// reached.
fn is_faithful(lathe: Lathe, job: Job) -> Bool {
  members = lathe.ledger.jobs.get(job.name) else return false
  numbers: Renumbering = Map.of(members, member => (member.home, member.slot))
  for home, filed in job.programs {
    number = numbers.get(home) else return false
    slot = lathe.ledger.slots.get(number) else return false
    if lathe.condition(number) is not :untouched { return false }
    if not is_renumbered(filed.found.program, slot.loaded, numbers) { return false }
    for callee in filed.found.program.calls() {
      if not job.programs.has(callee) and lathe.ledger.slots.has(callee) { return false }
    }
  }

  true
}

// Mains aren't shared, so that each job has a number of its own for the operator to run.
fn request_for(lathe: Lathe, job: Job) -> Request {
  var offered = Map<Number, Program>()
  for number, slot in lathe.ledger.slots {
    if not slot.is_main and lathe.condition(number) is :untouched { offered[number] = slot.loaded }
  }

  var taken = lathe.transfer.taken()
  taken.add_all(lathe.ledger.reserved_numbers())
  for number, slot in lathe.ledger.slots {
    // A slot's file may have gone, while the lathe still has the program.
    taken.add(number)
    taken.extend(slot.loaded.calls())
  }

  Request {
    programs: Map.of(
      job.programs.entry_list(),
      entry => (entry.key, copy entry.value.found.program),
    ),
    kept_apart: Set.of(job.mains),
    settled: Map(),
    offered,
    taken,
  }
}
