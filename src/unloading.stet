// Works out what unloading a job changes. Nothing here touches a file.
import ./consent { Answers, Reason }
import ./lathe { Lathe }
import ./ledger { Ledger, Member, remembers }
import ./needs {
  breaks_no_call, breaks_no_computed_call, files_to_blame, has_its_callees, is_enough_without,
  needed_without, unneeded, with_callees,
}
import ./numbers { Number, label }
import ./program { Program }
import ./refusal { refusal }

// The plan needs an answer about this slot's edit.
pub data Unanswered { slot: Number, reason: Reason }

pub data Plan {
  edits: List<Member>,           // The job's programs whose edits go home.
  borrowed: List<Number>,        // Programs that those have begun to call, which go home with them.
  released: List<Number>,        // The slots that nobody needs any more.
  set_aside: List<Number>,       // Those of them whose changes would otherwise be lost.
  computed_callers: List<Text>,  // The files that keep helpers which would otherwise be released.
  ledger: Ledger,
}

pub fn plan(lathe: Lathe, name: Str, answers: Answers) -> Plan {
  // An edit to a shared helper goes home only if it's accepted, and a declined edit never does.
  claim if succeeds {
    every member in result.edits {
      lathe.ledger.jobs[name].has(member)
        and answers.get(member.slot) != :decline
        and (answers.get(member.slot) == :accept or not lathe.ledger.slots[member.slot].is_shared)
    }
  }

  // Whatever goes home unasked has the title that it was loaded with.
  claim if succeeds {
    every member in result.edits {
      answers.get(member.slot) == :accept or keeps_its_title(lathe, member.slot)
    }
  }

  // Nor has it been refreshed.
  claim if succeeds {
    every member in result.edits {
      answers.get(member.slot) == :accept or not lathe.ledger.slots[member.slot].is_refreshed
    }
  }

  // Whatever the marks say, an edit only goes home unasked if its slot is released. By the claims
  // below, no other job has such a slot, and no file that stays calls it.
  claim if succeeds {
    every member in result.edits {
      answers.get(member.slot) == :accept or result.released.has(member.slot)
    }
  }

  // Nor does one go home unasked with a program that has begun to call it.
  claim if succeeds {
    every number in result.borrowed { may_be_borrowed(lathe, number, answers) }
  }

  // An answer is never about a program that this job can't run, since it would go unused.
  claim if succeeds {
    every reached: Set<Number> {
      if (every member in lathe.ledger.jobs[name] { reached.has(member.slot) })
          and has_its_callees(lathe, reached) {
        every slot, _ in answers { reached.has(slot) }
      }
    }
  }

  // Every edit of the job's goes home unless it's declined.
  claim if succeeds {
    every member in lathe.ledger.jobs[name] {
      if is_edited_and_wanted(lathe, member.slot, answers) { result.edits.has(member) }
    }
  }

  // No other job's program is removed.
  claim if succeeds {
    every other, members in lathe.ledger.jobs {
      other == name or every member in members { not result.released.has(member.slot) }
    }
  }

  // Nor is one that's called from a file that stays.
  claim if succeeds { breaks_no_call(lathe, result.released) }

  // Nor is any helper, if a file that stays has a computed call.
  claim if succeeds { breaks_no_computed_call(lathe, result.released) }

  // A slot goes if the others can do without it, even if it's one of a ring that call each other.
  claim if succeeds {
    every enough: Set<Number> {
      if is_enough_without(lathe, name, enough) {
        every slot, _ in lathe.ledger.slots { enough.has(slot) or result.released.has(slot) }
      }
    }
  }

  // A file that's removed has no edit, or else its edit is kept somewhere.
  claim if succeeds {
    every slot in result.released {
      not lathe.has_ordinary_file(slot)
        or lathe.condition(slot) is :untouched | :missing
        or result.edits.any(member => member.slot == slot)
        or result.borrowed.has(slot)
        or result.set_aside.has(slot)
    }
  }

  // There's nothing to copy in a link or a folder.
  claim if succeeds {
    every slot in result.set_aside { lathe.has_ordinary_file(slot) }
  }

  // Only files that we wrote are removed.
  claim if succeeds {
    every slot in result.released { lathe.ledger.slots.has(slot) }
  }

  // Just this job and the released slots leave the ledger, and a shared helper stays marked.
  claim if succeeds {
    every other: Text {
      result.ledger.jobs.get(other)
        == if other == name { none } else { lathe.ledger.jobs.get(other) }
    }
  }

  claim if succeeds {
    every slot: Number {
      result.ledger.slots.has(slot)
        == (lathe.ledger.slots.has(slot) and not result.released.has(slot))
    }
  }

  claim if succeeds { remembers(lathe.ledger, result.ledger) }

  // Whatever this job could run is marked as shared if it stays, however far down the call is.
  claim if succeeds {
    any reached: Set<Number> {
      (every member in lathe.ledger.jobs[name] { reached.has(member.slot) })
        and has_its_callees(lathe, reached)
        and every number, slot in result.ledger.slots { slot.is_shared or not reached.has(number) }
    }
  }

  members = lathe.ledger.members_of(name)
  within_reach = with_callees(lathe, Set.of(members.map(member => member.slot)))
  for slot, _ in answers {
    if not lathe.ledger.slots.has(slot) or lathe.condition(slot) is :untouched | :missing {
      fail refusal("the lathe's {label(slot)} has no edit to accept or decline")
    }

    if not within_reach.has(slot) {
      fail refusal("{name} doesn't use the lathe's {label(slot)}. Give the sheet's LATHE number")
    }
  }

  needed = needed_without(lathe, name)
  var edits = List<Member>()
  for at, member in members {
    invariant every done in edits {
      answers.get(done.slot) == :accept or not needed.has(done.slot)
    }

    invariant every done in edits { lathe.ledger.slots.has(done.slot) }
    invariant every done in members[..at] {
      if is_edited_and_wanted(lathe, done.slot, answers) { edits.has(done) }
    }

    if has_edit_for_home(lathe, member.slot, needed, answers) { edits.push(member) }
  }

  borrowed = borrowed_by(lathe, members, edits, answers)
  saved_at_home = Set.of(edits.map(member => member.slot) + borrowed)
  released = unneeded(lathe, needed)
  set_aside = released.filter(slot => has_changes(lathe, slot) and not saved_at_home.has(slot))
  prove every slot in released {
    not has_changes(lathe, slot) or saved_at_home.has(slot) or set_aside.has(slot)
  }

  prove every slot in saved_at_home {
    edits.any(member => member.slot == slot) or borrowed.has(slot)
  }

  prove every member in edits {
    answers.get(member.slot) == :accept or released.has(member.slot)
  }

  var ledger = copy lathe.ledger
  ledger.remove_job(name, keeping: needed)

  // This job's edits may have run other jobs' helpers, and nothing will show that once it has gone.
  ledger.mark_shared(within_reach)
  computed_callers = files_to_blame(lathe, name, needed)
  Plan { edits, borrowed, released, set_aside, computed_callers, ledger }
}

spec fn is_edited_and_wanted(lathe: Lathe, slot: Number, answers: Answers) -> Bool {
  lathe.condition(slot) is :edited(_) and answers.get(slot) != :decline
}

spec fn keeps_its_title(lathe: Lathe, slot: Number) -> Bool {
  lathe.ledger.slots.get(slot) is some(filled)
    and lathe.condition(slot) is :edited(now)
    and now.found.program.title() == filled.loaded.title()
}

spec fn may_be_borrowed(lathe: Lathe, number: Number, answers: Answers) -> Bool {
  not lathe.ledger.slots.has(number)
    or lathe.condition(number) is :untouched
    or answers.get(number) == :accept
}

fn has_changes(lathe: Lathe, slot: Number) -> Bool {
  lathe.has_ordinary_file(slot) and lathe.condition(slot) is :edited(_) | :damaged(_)
}

fn has_edit_for_home(lathe: Lathe, slot: Number, needed: Set<Number>, answers: Answers) -> Bool {
  match lathe.condition(slot) {
    :untouched | :missing => false
    :damaged(reason) => {
      if answers.get(slot) == :decline { return false }
      fail refusal("the lathe's {label(slot)} can't go home: {reason}. {how_to_decline(slot)}")
    }
    :edited(now) => {
      // An edit elsewhere can make a helper shared too, by calling it.
      is_shared = lathe.ledger.slots[slot].is_shared or needed.has(slot)
      may_go_home(lathe, slot, now.found.program, is_shared, answers)
    }
  }
}

// Fails with a question if the edit needs a yes and has no answer. It's asked about once, for the
// first of its reasons.
fn may_go_home(
  lathe: Lathe,
  slot: Number,
  now: Program,
  is_shared: Bool,
  answers: Answers,
) -> Bool {
  if answers.get(slot) is some(answer) { return answer == :accept }
  if consent.reasons_to_ask(lathe.ledger.slots[slot], now, is_shared) is [reason, ..] {
    fail Unanswered { slot, reason }
  }

  true
}

// An edit may call a helper that was written at the lathe, or one of another job's. Returns those,
// and whatever they call in turn, nearest first.
fn borrowed_by(lathe: Lathe, members: [Member], edits: [Member], answers: Answers) -> List<Number> {
  claim if succeeds {
    every number in result { may_be_borrowed(lathe, number, answers) }
  }

  var known = lathe.ledger.reserved_numbers(), borrowed = List<Number>()
  for member in members {
    known.add(member.slot)

    // These may include a program of the lathe's own whose number is no longer reserved.
    known.extend(lathe.ledger.slots[member.slot].loaded.calls())
  }

  // Each has a program, and the job's edit that led to it.
  var waiting = Deque<(Number, Number)>()
  for member in edits { waiting.push_back((member.slot, member.slot)) }
  while waiting.pop_front() is some((caller, edit_slot)) {
    // The proof is found without this, but only by a long search.
    invariant every number in borrowed { may_be_borrowed(lathe, number, answers) }

    for callee in lathe.program(caller).calls() {
      if known.has(callee) { continue }
      if obstacle_to_borrowing(lathe, callee, answers) is some(obstacle) {
        problem = "the lathe's {label(caller)} calls {label(callee)}, {obstacle}"
        fail refusal("{problem}. {how_to_decline(edit_slot)}")
      }

      known.add(callee)
      borrowed.push(callee)
      waiting.push_back((callee, edit_slot))
    }
  }

  borrowed
}

fn obstacle_to_borrowing(lathe: Lathe, number: Number, answers: Answers) -> Text? {
  claim if succeeds and result is none { may_be_borrowed(lathe, number, answers) }

  copies = lathe.transfer.programs.get(number) else return "which isn't in the transfer folder"
  if not lathe.ledger.slots.has(number) {
    is_whole = copies.all(filed => lathe.transfer.files[filed.file].tape.is_closed)
    return if is_whole { none } else { "whose file has no closing %, so it may be cut short" }
  }

  match lathe.condition(number) {
    :untouched => none
    :missing | :damaged(_) => "whose file is damaged"
    :edited(now) => {
      is_accepted = may_go_home(lathe, number, now.found.program, is_shared: true, answers: answers)
      if is_accepted { none } else { "whose edit is declined" }
    }
  }
}

pub fn how_to_decline(slot: Number) -> Text {
  "To unload without that edit, add --decline {label(slot)}"
}
