// Works out what unloading a job changes. Nothing here touches a file.
import ./consent { Answer }
import ./lathe { Lathe, file_name }
import ./ledger { Ledger, Member }
import ./numbers { Number, label }
import ./refusal { refusal }

// The operator's answers, by number on the lathe.
pub type Answers = Map<Number, Answer>

// The plan needs an answer about this slot's edit.
pub data Unanswered { slot: Number }

pub data Plan {
  edits: List<Member>,      // The job's programs whose edits go home.
  released: List<Number>,   // The slots that nobody needs any more.
  set_aside: List<Number>,  // Those of them whose changes would otherwise be lost.
  ledger: Ledger,
}

pub fn plan(lathe: Lathe, name: Str, answers: Answers) -> Plan {
  members = lathe.ledger.jobs.get(name) else fail refusal("{name} isn't loaded")
  for slot, _ in answers {
    if not lathe.ledger.slots.has(slot) or lathe.condition(slot) is :untouched | :missing {
      fail refusal("the lathe's {label(slot)} has no edit to accept or decline")
    }
  }

  needed = needed_without(lathe, name)
  var edits = List<Member>()
  for member in members {
    if has_edit_for_home(lathe, member.slot, needed, answers) { edits.push(member) }
  }

  saved_at_home = Set.of(edits.map(member => member.slot))
  released = lathe.ledger.slots.keys().filter(slot => not needed.has(slot))
  set_aside = released.filter(slot => has_changes(lathe, slot) and not saved_at_home.has(slot))
  var ledger = copy lathe.ledger
  ledger.remove_job(name, keeping: needed)
  Plan { edits, released, set_aside, ledger }
}

fn has_changes(lathe: Lathe, slot: Number) -> Bool {
  lathe.transfer.files.has(file_name(slot)) and lathe.condition(slot) is :edited(_) | :damaged(_)
}

fn has_edit_for_home(lathe: Lathe, slot: Number, needed: Set<Number>, answers: Answers) -> Bool {
  match lathe.condition(slot) {
    :untouched | :missing => false
    :damaged(reason) => {
      if answers.get(slot) == :decline { return false }
      fail refusal("the lathe's {label(slot)} can't go home: {reason}. {how_to_decline(slot)}")
    }
    :edited(_) => {
      // An edit elsewhere can make a helper shared too, by calling it.
      is_shared = lathe.ledger.slots[slot].is_shared or needed.has(slot)
      match consent.verdict(is_shared, answers.get(slot)) {
        :goes_home => true
        :stays => false
        :ask => fail Unanswered { slot }
      }
    }
  }
}

pub fn how_to_decline(slot: Number) -> Text {
  "To unload without that edit, add --decline {label(slot)}"
}

// The numbers that are still needed once this job has gone: the other jobs' slots, and whatever can
// be reached from those or from other people's files, going by the calls as they are now.
fn needed_without(lathe: Lathe, leaving: Str) -> Set<Number> {
  var waiting = List<Number>()
  for name, members in lathe.ledger.jobs {
    if name != leaving { waiting.extend(members.map(member => member.slot)) }
  }

  for name, file in lathe.transfer.files {
    if lathe.is_slot_file(name) { continue }
    for found in file.tape.programs { waiting.extend(found.program.calls()) }
  }

  var needed = Set<Number>()
  while waiting.pop() is some(number) {
    if needed.has(number) { continue }
    needed.add(number)
    if lathe.transfer.programs.get(number) is some(copies) {
      for filed in copies { waiting.extend(filed.found.program.calls()) }
    }
  }

  needed
}
