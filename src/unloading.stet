// Works out what unloading a job changes. Nothing here touches a file.
import ./consent { Answer }
import ./lathe { Lathe, file_name }
import ./ledger { Ledger, Member }
import ./numbers { Number, label }
import ./refusal { refusal }

// The operator's answers, by number on the lathe.
pub type Answers = Map<Number, Answer>

// The plan needs an answer about this slot's edit.
pub data Unanswered { slot: Number }

pub data Plan {
  edits: List<Member>,      // The job's programs whose edits go home.
  borrowed: List<Number>,   // Programs that those have begun to call, which go home with them.
  released: List<Number>,   // The slots that nobody needs any more.
  set_aside: List<Number>,  // Those of them whose changes would otherwise be lost.
  ledger: Ledger,
}

pub fn plan(lathe: Lathe, name: Str, answers: Answers) -> Plan {
  // An edit to a shared helper goes home only if it's accepted, and a declined edit never does.
  claim if succeeds {
    every member in result.edits {
      lathe.ledger.jobs[name].has(member)
        and answers.get(member.slot) != :decline
        and (answers.get(member.slot) == :accept or not lathe.ledger.slots[member.slot].is_shared)
    }
  }

  // Nor does one go home unasked with a program that has begun to call it.
  claim if succeeds {
    every number in result.borrowed { may_be_borrowed(lathe, number, answers) }
  }

  // Every edit of the job's goes home unless it's declined.
  claim if succeeds {
    every member in lathe.ledger.jobs[name] {
      if is_edited_and_wanted(lathe, member.slot, answers) { result.edits.has(member) }
    }
  }

  // No other job's program is removed.
  claim if succeeds {
    every other, members in lathe.ledger.jobs {
      other == name or every member in members { not result.released.has(member.slot) }
    }
  }

  // Nor is one that's called from a file that stays.
  claim if succeeds {
    every file_in_folder, file in lathe.transfer.files {
      result.released.any(slot => file_name(slot) == file_in_folder)
        or every slot in result.released { not file.has_call_to(slot) }
    }
  }

  // A slot goes if the others can do without it, even if it's one of a ring that call each other.
  claim if succeeds {
    every enough: Set<Number> {
      if is_enough_without(lathe, name, enough) {
        every slot, _ in lathe.ledger.slots { enough.has(slot) or result.released.has(slot) }
      }
    }
  }

  // A file that's removed has no edit, or else its edit is kept somewhere.
  claim if succeeds {
    every slot in result.released {
      not lathe.transfer.files.has(file_name(slot))
        or lathe.condition(slot) is :untouched | :missing
        or result.edits.any(member => member.slot == slot)
        or result.borrowed.has(slot)
        or result.set_aside.has(slot)
    }
  }

  // Only files that we wrote are removed.
  claim if succeeds {
    every slot in result.released { lathe.ledger.slots.has(slot) }
  }

  members = lathe.ledger.jobs.get(name) else fail refusal("{name} isn't loaded")
  for slot, _ in answers {
    if not lathe.ledger.slots.has(slot) or lathe.condition(slot) is :untouched | :missing {
      fail refusal("the lathe's {label(slot)} has no edit to accept or decline")
    }
  }

  needed = needed_without(lathe, name)
  prove every name_in_folder, file in lathe.transfer.files {
    (lathe.is_slot_file(name_in_folder)
        and numbers.parse(name_in_folder) is some(slot)
        and not needed.has(slot))
      or every callee: Number {
        if file.has_call_to(callee) { needed.has(callee) }
      }
  }

  var edits = List<Member>()
  for at, member in members {
    invariant every done in members[..at] {
      if is_edited_and_wanted(lathe, done.slot, answers) { edits.has(done) }
    }

    if has_edit_for_home(lathe, member.slot, needed, answers) { edits.push(member) }
  }

  borrowed = borrowed_by(lathe, members, edits, answers)
  saved_at_home = Set.of(edits.map(member => member.slot) + borrowed)
  released = lathe.ledger.slots.keys().filter(slot => not needed.has(slot))
  set_aside = released.filter(slot => has_changes(lathe, slot) and not saved_at_home.has(slot))
  var ledger = copy lathe.ledger
  ledger.remove_job(name, keeping: needed)

  // This job's edits may have run other jobs' helpers, and nothing will show that once it has gone.
  ledger.mark_shared(with_callees(lathe, Set.of(members.map(member => member.slot))))
  Plan { edits, borrowed, released, set_aside, ledger }
}

spec fn is_edited_and_wanted(lathe: Lathe, slot: Number, answers: Answers) -> Bool {
  lathe.condition(slot) is :edited(_) and answers.get(slot) != :decline
}

spec fn may_be_borrowed(lathe: Lathe, number: Number, answers: Answers) -> Bool {
  not lathe.ledger.slots.has(number)
    or lathe.condition(number) is :untouched
    or answers.get(number) == :accept
}

// Whether everybody but this job has all that they need, if the lathe keeps these numbers.
spec fn is_enough_without(lathe: Lathe, leaving: Str, kept: Set<Number>) -> Bool {
  (every name, members in lathe.ledger.jobs {
    name == leaving or every member in members { kept.has(member.slot) }
  })
    and (every callee: Number {
      if is_called_by_stranger(lathe, callee) { kept.has(callee) }
    })
    and has_its_callees(lathe, kept)
}

spec fn is_called_by_stranger(lathe: Lathe, callee: Number) -> Bool {
  any name, file in lathe.transfer.files {
    not lathe.is_slot_file(name) and file.has_call_to(callee)
  }
}

spec fn has_its_callees(lathe: Lathe, kept: Set<Number>) -> Bool {
  every caller in kept { has_callees_of(lathe, caller, kept) }
}

spec fn has_callees_of(lathe: Lathe, caller: Number, kept: Set<Number>) -> Bool {
  every callee: Number {
    if leads_to(lathe, caller, callee) { kept.has(callee) }
  }
}

// The call is in a program with the caller's number, or in the file that's named for it.
spec fn leads_to(lathe: Lathe, caller: Number, callee: Number) -> Bool {
  opaque
  (lathe.transfer.programs.get(caller) is some(copies)
      and any filed in copies { filed.found.program.has_call_to(callee) })
    or (lathe.transfer.files.get(file_name(caller)) is some(file) and file.has_call_to(callee))
}

fn has_changes(lathe: Lathe, slot: Number) -> Bool {
  lathe.transfer.files.has(file_name(slot)) and lathe.condition(slot) is :edited(_) | :damaged(_)
}

fn has_edit_for_home(lathe: Lathe, slot: Number, needed: Set<Number>, answers: Answers) -> Bool {
  match lathe.condition(slot) {
    :untouched | :missing => false
    :damaged(reason) => {
      if answers.get(slot) == :decline { return false }
      fail refusal("the lathe's {label(slot)} can't go home: {reason}. {how_to_decline(slot)}")
    }
    :edited(_) => {
      // An edit elsewhere can make a helper shared too, by calling it.
      is_shared = lathe.ledger.slots[slot].is_shared or needed.has(slot)
      match consent.verdict(is_shared, answers.get(slot)) {
        :goes_home => true
        :stays => false
        :ask => fail Unanswered { slot }
      }
    }
  }
}

// An edit may call a helper that was written at the lathe, or one of another job's. Returns those,
// and whatever they call in turn, nearest first.
fn borrowed_by(lathe: Lathe, members: [Member], edits: [Member], answers: Answers) -> List<Number> {
  claim if succeeds {
    every number in result { may_be_borrowed(lathe, number, answers) }
  }

  var known = lathe.ledger.reserved_numbers(), borrowed = List<Number>()
  known.extend(members.map(member => member.slot))

  // Each has a program, and the job's edit that led to it.
  var waiting = Deque<(Number, Number)>()
  for member in edits { waiting.push_back((member.slot, member.slot)) }
  while waiting.pop_front() is some((caller, edit_slot)) {
    for callee in lathe.program(caller).calls() {
      if known.has(callee) { continue }
      if obstacle_to_borrowing(lathe, callee, answers) is some(obstacle) {
        problem = "the lathe's {label(caller)} calls {label(callee)}, {obstacle}"
        fail refusal("{problem}. {how_to_decline(edit_slot)}")
      }

      known.add(callee)
      borrowed.push(callee)
      waiting.push_back((callee, edit_slot))
    }
  }

  borrowed
}

fn obstacle_to_borrowing(lathe: Lathe, number: Number, answers: Answers) -> Text? {
  copies = lathe.transfer.programs.get(number) else return "which isn't in the transfer folder"
  if not lathe.ledger.slots.has(number) {
    is_whole = copies.all(filed => lathe.transfer.files[filed.file].tape.is_closed)
    return if is_whole { none } else { "whose file has no closing %, so it may be cut short" }
  }

  match lathe.condition(number) {
    :untouched => none
    :missing | :damaged(_) => "whose file is damaged"
    :edited(_) => match consent.verdict(is_shared: true, answer: answers.get(number)) {
      :goes_home => none
      :stays => "whose edit is declined"
      :ask => fail Unanswered { slot: number }
    }
  }
}

pub fn how_to_decline(slot: Number) -> Text {
  "To unload without that edit, add --decline {label(slot)}"
}

// The numbers that are still needed once this job has gone: the other jobs' slots, and whatever can
// be reached from those or from other people's files, going by the calls as they are now.
fn needed_without(lathe: Lathe, leaving: Str) -> Set<Number> {
  claim is_enough_without(lathe, leaving, result)
  claim every enough: Set<Number> {
    if is_enough_without(lathe, leaving, enough) { enough.has_all(result) }
  }

  var roots = Set<Number>()
  for name, members in lathe.ledger.jobs {
    if name != leaving { roots.extend(members.map(member => member.slot)) }
  }

  with_callees(lathe, roots.union(called_by_strangers(lathe)))
}

fn called_by_strangers(lathe: Lathe) -> Set<Number> {
  claim every callee: Number { result.has(callee) == is_called_by_stranger(lathe, callee) }

  var called = Set<Number>()
  for name, file in lathe.transfer.files {
    if not lathe.is_slot_file(name) { called.extend(file.calls()) }
  }

  called
}

fn with_callees(lathe: Lathe, roots: Set<Number>) -> Set<Number> {
  claim result.has_all(roots) and has_its_callees(lathe, result)
  claim every enough: Set<Number> {
    if enough.has_all(roots) and has_its_callees(lathe, enough) { enough.has_all(result) }
  }

  var reached = copy roots, waiting = roots.keys()
  while waiting.pop() is some(number) {
    invariant reached.has_all(roots)
    invariant every caller in waiting { reached.has(caller) }
    invariant every caller in reached {
      waiting.has(caller) or every callee: Number {
        if leads_to(lathe, caller, callee) { reached.has(callee) }
      }
    }

    invariant every enough: Set<Number> {
      if enough.has_all(roots) and has_its_callees(lathe, enough) { enough.has_all(reached) }
    }

    callees = callees_of(lathe, number)
    for at, callee in callees {
      invariant every done in callees[..at] { reached.has(done) }
      invariant every caller in reached {
        caller == number or waiting.has(caller) or has_callees_of(lathe, caller, reached)
      }

      if not reached.has(callee) { waiting.push(callee) }
      reached.add(callee)
    }
  }

  reached
}

// A slot's file stays or goes whole, so the calls of any other program that's in it count too.
fn callees_of(lathe: Lathe, number: Number) -> List<Number> {
  claim every callee: Number { result.has(callee) == leads_to(lathe, number, callee) }

  var callees = List<Number>()
  if lathe.transfer.programs.get(number) is some(copies) {
    for at, filed in copies {
      invariant every callee: Number {
        callees.has(callee) == any done in copies[..at] { done.found.program.has_call_to(callee) }
      }

      callees.extend(filed.found.program.calls())
    }
  }

  if lathe.transfer.files.get(file_name(number)) is some(file) { callees.extend(file.calls()) }
  callees
}
