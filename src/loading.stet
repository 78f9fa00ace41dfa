// Works out what loading a job changes. Nothing here touches a file.
import ./job { Job }
import ./lathe { Lathe, file_name }
import ./ledger { Member, Slot }
import ./numbers { Number }
import ./placement { NoFreeNumber, Request }
import ./program { Program }
import ./refusal { refusal }
import ./tape

// Changes `lathe` to what it will be, and returns the slots whose files have to be written, with
// helpers before their callers.
pub fn load(edit lathe: Lathe, job: Job) -> List<Number> {
  if lathe.ledger.jobs.has(job.name) { fail refusal("{job.name} is already loaded") }

  numbers = placement.place(request_for(lathe, job)).numbers catch NoFreeNumber {
    fail refusal("the lathe has too few free numbers for {job.name}")
  }

  var members = List<Member>(), fresh = Map<Number, Slot>()
  for home, filed in job.programs {
    slot = numbers[home]
    members.push(Member { home, file: filed.file, slot })
    if not lathe.ledger.slots.has(slot) {
      loaded = filed.found.program.renumbered(numbers)
      lathe.transfer.add(file_name(slot), tape.write(loaded))
      fresh[slot] = Slot { loaded, is_main: job.mains.has(home) }
    }
  }

  lathe.ledger.add_job(job.name, members, fresh)
  fresh.keys().reversed()
}

// Mains aren't shared, so that each job has a number of its own for the operator to run.
fn request_for(lathe: Lathe, job: Job) -> Request {
  var offered = Map<Number, Program>()
  for number, slot in lathe.ledger.slots {
    if not slot.is_main and lathe.condition(number) is :untouched { offered[number] = slot.loaded }
  }

  var taken = lathe.transfer.taken()
  taken.add_all(lathe.ledger.reserved_numbers())
  for number, slot in lathe.ledger.slots {
    // A slot's file may have gone, while the lathe still has the program.
    taken.add(number)
    taken.extend(slot.loaded.calls())
  }

  Request {
    programs: Map.of(
      job.programs.entry_list(),
      entry => (entry.key, copy entry.value.found.program),
    ),
    kept_apart: Set.of(job.mains),
    settled: Map(),
    offered,
    taken,
  }
}
