// What each command prints once its work is done. Nothing here touches a file.
import ./folders { Backup }
import ./job { Job }
import ./lathe { Lathe }
import ./ledger { Member }
import ./numbers { Number, Range, label, labels }
import ./receiving
import ./refreshing { Change }
import ./sheet
import ./shelf { Shelf }
import ./unloading

// `notes` has what `left_out` says of each job.
pub fn load(lathe: Lathe, notes: Str, written: [Number]) -> Text {
  "{sheet.text(lathe)}\n{notes}{what_to_send(written)}"
}

// What the job calls or holds, and doesn't take to the lathe.
pub fn left_out(gathered: Job, home: Shelf) -> Text {
  name = gathered.name
  var notes = ""
  if not gathered.resident_calls.is_empty() {
    notes += "{name} needs the lathe's own {labels(gathered.resident_calls.keys())}.\n"
  }

  if not gathered.spare.is_empty() {
    notes += "{name} doesn't call its {labels(gathered.spare)}, so that stays at home.\n"
  }

  for file_name, file in home.files {
    numbers = file.passed_over()
    if numbers.is_empty() { continue }
    notes += "{name}/{file_name} may hold {labels(numbers)}, which is passed over, "
    notes += "since text comes before it.\n"
  }

  notes
}

pub fn refresh(name: Str, changes: [Change]) -> Text {
  if changes.is_empty() { return "{name} is up to date.\n" }

  var report = ""
  for change in changes {
    report += "{label(change.write.number)} is refreshed from {name}/{change.source}.\n"
  }

  report + what_to_send(changes.map(change => change.write.number))
}

fn what_to_send(slots: [Number]) -> Text { "Send to the lathe: {labels(slots)}\n" }

// What came of carrying out an unload's plan.
pub data Unloaded {
  arrivals: List<Member>,
  backups: List<Backup>,
  set_aside: Map<Number, Text>,  // The path at which each slot's file is kept.
  changed_late: List<Number>,    // The released slots whose files were left for that reason.
}

// `lathe` is as it was before the unload.
pub fn unload(lathe: Lathe, name: Str, plan: unloading.Plan, done: Unloaded) -> Text {
  what_came_home(name, done)
    + what_stays(lathe, name, plan)
    + what_is_released(lathe, name, plan, done)
}

fn what_came_home(name: Str, done: Unloaded) -> Text {
  var report = ""
  for member in done.arrivals {
    report += "{label(member.slot)} came home as {label(member.home)}, in {name}/{member.file}.\n"
  }

  for backup in done.backups.sorted_by(each => each.original[..]) {
    report += "The earlier {name}/{backup.original} is kept as {name}/{backup.name}.\n"
  }

  report
}

// The job's files that were missing, and the programs that others still need.
fn what_stays(lathe: Lathe, name: Str, plan: unloading.Plan) -> Text {
  var report = ""
  for member in lathe.ledger.jobs[name] {
    slot = label(member.slot)
    match lathe.condition(member.slot) {
      :missing => report += "{slot} was missing from the transfer folder.\n"
      :edited(_) | :damaged(_) if plan.ledger.slots.has(member.slot) => {
        report += if lathe.has_stand_in(member.slot) {
          stand_in(member.slot)
        } else {
          "{slot} stays on the lathe with its edit, since others need it.\n"
        }
      }
      else => {}
    }
  }

  for file in plan.computed_callers {
    report += "{file} has a computed call, so no helper is removed.\n"
  }

  strays = plan.ledger.strays()
  if not strays.is_empty() {
    report += "Kept, since other programs call them: {labels(strays)}\n"
  }

  report
}

// The slots that nobody needs any more.
fn what_is_released(lathe: Lathe, name: Str, plan: unloading.Plan, done: Unloaded) -> Text {
  var report = ""
  for slot, path in done.set_aside {
    report += "The edit to {label(slot)} is set aside in {path}.\n"
  }

  var removed = List<Number>()
  for slot in plan.released {
    if lathe.has_stand_in(slot) {
      report += stand_in(slot)
    } else if not done.changed_late.has(slot) {
      removed.push(slot)
    }
  }

  for slot in done.changed_late { report += changed_late(label(slot)) }
  report += "{name} is unloaded.\n"
  if not removed.is_empty() { report += "Delete from the lathe: {labels(removed)}\n" }
  report
}

fn stand_in(slot: Number) -> Text {
  "{label(slot)} isn't an ordinary file, so it's left in the transfer folder.\n"
}

fn changed_late(file: Str) -> Text {
  "{file} changed at the last moment, so it's left in the transfer folder.\n"
}

// What came of carrying out a receive's plan.
pub data Received {
  set_aside: Map<Number, Text> = Map(),  // The path at which each earlier file is kept.
  moved: Map<Text, Text?> = Map(),       // Each named file's new path, or none if it changed late.
}

// `lathe` is as it was before the receive.
pub fn receive(lathe: Lathe, plan: receiving.Plan, done: Received) -> Text {
  var report = ""
  for update in plan.updates {
    write = update.write
    number = label(write.number)
    is_new = write.was is none and not lathe.ledger.slots.has(write.number)
    report += if is_new { "{number} is new.\n" } else { "{number} is updated.\n" }
    if done.set_aside.get(write.number) is some(path) {
      report += "The earlier {number} is set aside in {path}.\n"
    }
  }

  if not plan.unchanged.is_empty() { report += "Unchanged: {labels(plan.unchanged)}\n" }
  if not plan.passed_over.is_empty() { report += "Passed over: {labels(plan.passed_over)}\n" }
  for name, moved in done.moved {
    report += if moved is some(path) { "{name} is moved to {path}.\n" } else { changed_late(name) }
  }

  report
}

pub fn reserve(reserved: [Range]) -> Text {
  if reserved.is_empty() { return "No numbers are reserved.\n" }
  "Reserved for the lathe's own programs: {reserved.map(range => range.label()).join(" ")}\n"
}
