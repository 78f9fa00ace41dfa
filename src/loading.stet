// Works out what loading a job changes. Nothing here touches a file.
import ./job { Job }
import ./lathe { Lathe, file_name }
import ./ledger { Member, Slot }
import ./numbers { Number }
import ./placement { NoFreeNumber, Request }
import ./program { Program, Renumbering, is_renumbered }
import ./refusal { refusal }
import ./tape

// Changes `lathe` to what it will be, and returns the slots whose files have to be written, with
// helpers before their callers.
pub fn load(edit lathe: Lathe, job: Job) -> List<Number> {
  claim if succeeds { is_faithful(lathe, job) }
  claim if succeeds {
    every slot in result { is_vacant(old lathe, slot) }
  }

  // Any other slot that the job has was filled already, and is now marked as shared.
  claim if succeeds {
    every member in lathe.ledger.jobs[job.name] {
      result.has(member.slot) or lathe.ledger.slots[member.slot].is_shared
    }
  }

  if lathe.ledger.jobs.has(job.name) { fail refusal("{job.name} is already loaded") }

  numbers = placement.place(request_for(lathe, job)).numbers catch NoFreeNumber {
    fail refusal("the lathe has too few free numbers for {job.name}")
  }

  prove every _, slot in numbers { lathe.ledger.slots.has(slot) or is_vacant(lathe, slot) }

  var members = List<Member>(), fresh = Map<Number, Slot>()
  for home, filed in job.programs {
    invariant every slot, _ in fresh { is_vacant(old lathe, slot) }
    invariant every member in members {
      fresh.has(member.slot) or lathe.ledger.slots.has(member.slot)
    }

    slot = numbers[home]
    members.push(Member { home, file: filed.file, slot })
    if not lathe.ledger.slots.has(slot) {
      loaded = filed.found.program.renumbered(numbers)
      lathe.transfer.add(file_name(slot), tape.write(loaded))
      fresh[slot] = Slot { loaded, is_main: job.mains.has(home) }
    }
  }

  lathe.ledger.add_job(job.name, members, fresh)
  if not is_faithful(lathe, job) {
    panic("a call would reach the wrong program, so nothing is loaded")
  }

  fresh.keys().reversed()
}

// Whether nobody has this number, calls it, or has a file of its name.
spec fn is_vacant(lathe: Lathe, number: Number) -> Bool {
  lathe.transfer.is_free(number)
    and not lathe.ledger.is_reserved(number)
    and not lathe.ledger.slots.has(number)
    and every _, slot in lathe.ledger.slots { not slot.loaded.has_call_to(number) }
}

// Checks the plan, going by what its files read back as. Each of the job's programs has to be on
// the lathe once, changed only in its numbers, and each call has to follow the program that it
// reached.
fn is_faithful(lathe: Lathe, job: Job) -> Bool {
  members = lathe.ledger.jobs.get(job.name) else return false
  numbers: Renumbering = Map.of(members, member => (member.home, member.slot))
  for home, filed in job.programs {
    number = numbers.get(home) else return false
    slot = lathe.ledger.slots.get(number) else return false
    if lathe.condition(number) is not :untouched { return false }
    if not is_renumbered(filed.found.program, slot.loaded, numbers) { return false }
    for callee in filed.found.program.calls() {
      if not job.programs.has(callee) and lathe.ledger.slots.has(callee) { return false }
    }
  }

  true
}

// Mains aren't shared, so that each job has a number of its own for the operator to run.
fn request_for(lathe: Lathe, job: Job) -> Request {
  claim every number: Number { result.taken.has(number) or is_vacant(lathe, number) }
  claim every number, _ in result.offered { lathe.ledger.slots.has(number) }

  var offered = Map<Number, Program>()
  for number, slot in lathe.ledger.slots {
    if not slot.is_main and lathe.condition(number) is :untouched { offered[number] = slot.loaded }
  }

  var taken = lathe.transfer.taken()
  taken.add_all(lathe.ledger.reserved_numbers())
  for number, slot in lathe.ledger.slots {
    invariant every other: Number {
      taken.has(other) or (lathe.transfer.is_free(other) and not lathe.ledger.is_reserved(other))
    }

    invariant every done, done_slot in lathe.ledger.slots {
      _rest.has(done)
        or (taken.has(done) and every callee: Number {
          taken.has(callee) or not done_slot.loaded.has_call_to(callee)
        })
    }

    // A slot's file may have gone, while the lathe still has the program.
    taken.add(number)
    taken.extend(slot.loaded.calls())
  }

  Request {
    programs: Map.of(
      job.programs.entry_list(),
      entry => (entry.key, copy entry.value.found.program),
    ),
    kept_apart: Set.of(job.mains),
    settled: Map(),
    offered,
    taken,
  }
}
