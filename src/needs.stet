// Which of the lathe's programs somebody still needs.
import ./lathe { Lathe, file_name }
import ./numbers { Number }

// Whether everybody but this job has all that they need, if the lathe keeps these numbers.
pub spec fn is_enough_without(lathe: Lathe, leaving: Str, kept: Set<Number>) -> Bool {
  has_all_by_number(lathe, leaving, kept) and covers_computed_calls(lathe, kept)
}

spec fn covers_computed_calls(lathe: Lathe, kept: Set<Number>) -> Bool {
  (every number, slot in lathe.ledger.slots { slot.is_main or kept.has(number) })
    or every name, _ in lathe.transfer.files { not is_computed_caller(lathe, name, kept) }
}

// Whether the file has a computed call, and stays if the lathe keeps these numbers.
spec fn is_computed_caller(lathe: Lathe, name: Str, kept: Set<Number>) -> Bool {
  lathe.transfer.files.get(name) is some(file)
    and file.has_computed_call()
    and every slot, _ in lathe.ledger.slots { name != file_name(slot) or kept.has(slot) }
}

spec fn has_all_by_number(lathe: Lathe, leaving: Str, kept: Set<Number>) -> Bool {
  (every name, members in lathe.ledger.jobs {
    name == leaving or every member in members { kept.has(member.slot) }
  })
    and has_strangers_callees(lathe, kept)
    and has_its_callees(lathe, kept)
}

spec fn has_strangers_callees(lathe: Lathe, kept: Set<Number>) -> Bool {
  every callee: Number {
    if is_called_by_stranger(lathe, callee) { kept.has(callee) }
  }
}

spec fn is_called_by_stranger(lathe: Lathe, callee: Number) -> Bool {
  any name, file in lathe.transfer.files {
    not lathe.is_slot_file(name) and file.has_call_to(callee)
  }
}

pub spec fn has_its_callees(lathe: Lathe, kept: Set<Number>) -> Bool {
  every caller in kept { has_callees_of(lathe, caller, kept) }
}

spec fn has_callees_of(lathe: Lathe, caller: Number, kept: Set<Number>) -> Bool {
  every callee: Number {
    if leads_to(lathe, caller, callee) { kept.has(callee) }
  }
}

// The call is in a program with the caller's number, or in the file that's named for it. If that
// file is missing or damaged, the lathe may still have the program as it was loaded.
spec fn leads_to(lathe: Lathe, caller: Number, callee: Number) -> Bool {
  opaque
  (lathe.transfer.programs.get(caller) is some(copies)
      and any filed in copies { filed.found.program.has_call_to(callee) })
    or (lathe.transfer.files.get(file_name(caller)) is some(file) and file.has_call_to(callee))
    or (lathe.ledger.slots.get(caller) is some(slot)
      and lathe.condition(caller) is :missing | :damaged(_)
      and slot.loaded.has_call_to(callee))
}

// Whether these slots' files can go, and leave no other file that calls one of them.
pub spec fn breaks_no_call(lathe: Lathe, released: [Number]) -> Bool {
  opaque
  every name, file in lathe.transfer.files {
    (any slot in released { file_name(slot) == name })
      or every slot in released { not file.has_call_to(slot) }
  }
}

// Whether these slots' files can go, and leave no computed call with a helper fewer to reach.
pub spec fn breaks_no_computed_call(lathe: Lathe, released: [Number]) -> Bool {
  opaque
  every name, file in lathe.transfer.files {
    not file.has_computed_call()
      or (any slot in released { file_name(slot) == name })
      or every slot in released { lathe.ledger.slots.get(slot)?.is_main == true }
  }
}

pub fn unneeded(lathe: Lathe, needed: Set<Number>) -> List<Number> {
  claim every slot: Number {
    result.has(slot) == (lathe.ledger.slots.has(slot) and not needed.has(slot))
  }

  claim if has_strangers_callees(lathe, needed) and has_its_callees(lathe, needed) {
    breaks_no_call(lathe, result)
  }

  claim if covers_computed_calls(lathe, needed) { breaks_no_computed_call(lathe, result) }

  prove if has_strangers_callees(lathe, needed) and has_its_callees(lathe, needed) {
    every name, file in lathe.transfer.files {
      (lathe.is_slot_file(name) and numbers.parse(name) is some(slot) and not needed.has(slot))
        or every callee: Number {
          if file.has_call_to(callee) { needed.has(callee) }
        }
    }
  }

  lathe.ledger.slots.keys().filter(slot => not needed.has(slot))
}

// The numbers that are still needed once this job has gone. A computed call needs every helper.
pub fn needed_without(lathe: Lathe, leaving: Str) -> Set<Number> {
  claim is_enough_without(lathe, leaving, result)
  claim every enough: Set<Number> {
    if is_enough_without(lathe, leaving, enough) { enough.has_all(result) }
  }

  by_number = needed_by_number(lathe, leaving)
  callers = computed_callers(lathe, by_number)
  if callers.is_empty() { return by_number }

  // That file stays in any case, so no set is enough without the helpers.
  prove every enough: Set<Number> {
    if is_enough_without(lathe, leaving, enough) { is_computed_caller(lathe, callers[0], enough) }
  }

  helpers = lathe.ledger.slots.keys().filter(number => not lathe.ledger.slots[number].is_main)
  with_callees(lathe, by_number.union(Set.of(helpers)))
}

// The files whose computed calls are why these numbers are needed. There are none if it would be
// the same numbers anyway.
pub fn files_to_blame(lathe: Lathe, leaving: Str, needed: Set<Number>) -> List<Text> {
  callers = computed_callers(lathe, needed)
  if callers.is_empty() or needed == needed_by_number(lathe, leaving) {
    []
  } else {
    callers.sorted()
  }
}

fn computed_callers(lathe: Lathe, kept: Set<Number>) -> List<Text> {
  claim every name: Text { result.has(name) == is_computed_caller(lathe, name, kept) }

  var callers = List<Text>()
  for name, file in lathe.transfer.files {
    if not file.has_computed_call() { continue }
    if not lathe.is_slot_file(name) or (numbers.parse(name) is some(slot) and kept.has(slot)) {
      callers.push(name)
    }
  }

  callers
}

// The other jobs' slots, and whatever can be reached from those or from other people's files, going
// by the numbers in the calls as they are now.
fn needed_by_number(lathe: Lathe, leaving: Str) -> Set<Number> {
  claim has_all_by_number(lathe, leaving, result)
  claim every enough: Set<Number> {
    if has_all_by_number(lathe, leaving, enough) { enough.has_all(result) }
  }

  var roots = Set<Number>()
  for name, members in lathe.ledger.jobs {
    if name != leaving { roots.extend(members.map(member => member.slot)) }
  }

  with_callees(lathe, roots.union(called_by_strangers(lathe)))
}

fn called_by_strangers(lathe: Lathe) -> Set<Number> {
  claim every callee: Number { result.has(callee) == is_called_by_stranger(lathe, callee) }

  var called = Set<Number>()
  for name, file in lathe.transfer.files {
    if not lathe.is_slot_file(name) { called.extend(file.calls()) }
  }

  called
}

// The roots, and all that they call, however far down.
pub fn with_callees(lathe: Lathe, roots: Set<Number>) -> Set<Number> {
  claim result.has_all(roots) and has_its_callees(lathe, result)
  claim every enough: Set<Number> {
    if enough.has_all(roots) and has_its_callees(lathe, enough) { enough.has_all(result) }
  }

  var reached = copy roots, waiting = roots.keys()
  while waiting.pop() is some(number) {
    invariant reached.has_all(roots)
    invariant every caller in waiting { reached.has(caller) }
    invariant every caller in reached {
      waiting.has(caller) or has_callees_of(lathe, caller, reached)
    }

    invariant every enough: Set<Number> {
      if enough.has_all(roots) and has_its_callees(lathe, enough) { enough.has_all(reached) }
    }

    callees = callees_of(lathe, number)
    for at, callee in callees {
      invariant every done in callees[..at] { reached.has(done) }
      invariant every caller in reached {
        caller == number or waiting.has(caller) or has_callees_of(lathe, caller, reached)
      }

      if not reached.has(callee) { waiting.push(callee) }
      reached.add(callee)
    }
  }

  reached
}

// A slot's file stays or goes whole, so the calls of any other program that's in it count too.
fn callees_of(lathe: Lathe, number: Number) -> List<Number> {
  claim every callee: Number { result.has(callee) == leads_to(lathe, number, callee) }

  var callees = List<Number>()
  if lathe.transfer.programs.get(number) is some(copies) {
    for at, filed in copies {
      invariant every callee: Number {
        callees.has(callee) == any done in copies[..at] { done.found.program.has_call_to(callee) }
      }

      callees.extend(filed.found.program.calls())
    }
  }

  if lathe.transfer.files.get(file_name(number)) is some(file) { callees.extend(file.calls()) }
  if lathe.ledger.slots.get(number) is some(slot)
      and lathe.condition(number) is :missing | :damaged(_) {
    callees.extend(slot.loaded.calls())
  }

  callees
}
