// Each command reads the folders, makes a plan, and carries it out. It returns what to print, which
// reports.stet words.
import io
import ./consent { Answers }
import ./delivery { Delivery }
import ./folders
import ./homecoming
import ./job
import ./lathe { Lathe, is_file_name }
import ./loading
import ./numbers { Number, Range }
import ./operator
import ./receiving
import ./refreshing
import ./refusal { Refusal, refusal }
import ./reports { Received, Unloaded }
import ./sheet
import ./shelf { Shelf }
import ./transfer { Transfer, require_finished }
import ./unloading { Plan, Unanswered }

pub data Places { jobs: Path, transfer: Path }

// Loads all of the jobs or none.
pub fn load(places: Places, names: [Text], mains: [Number]) -> Text {
  claim never uses files except [files.read, Transfer.open, Transfer.load]

  transfer = Transfer.open(places.transfer)
  var lathe = transfer.read(), written = List<Number>(), notes = ""
  before = copy lathe.ledger
  reserved = before.reserved_numbers()
  for given in names {
    name = job_name(given)
    home = read_job(places, name)
    gathered = job.gather(name, home, mains, reserved)
    written.append(loading.load(edit lathe, gathered))
    notes += reports.left_out(gathered, home)
  }

  transfer.load(before, lathe, written)
  reports.load(lathe, notes, written)
}

// Refreshes all of the job's changed programs or none.
pub fn refresh(places: Places, given: Str) -> Text {
  // What's written is the plan for this job's folder, and all of it.
  claim before refreshing.plan(_, name, home) {
    name == job_name(given)
      and last read_job(_, read_name) returned found
      and read_name == name
      and identical(found, home)
  }

  claim before Transfer.refresh(_, _, ledger, writes) {
    last refreshing.plan returned plan
      and identical(ledger, plan.ledger)
      and writes.size == plan.changes.size
      and writes.size > 0
      and every at, write in writes { write == plan.changes[at].write }
  }

  claim if succeeds {
    last refreshing.plan returned plan and (plan.changes.is_empty() or Transfer.refresh returned _)
  }

  claim if fails Refusal(_) { Transfer.refresh never called }
  claim never uses files except [files.read, Transfer.open, Transfer.refresh, Transfer.sync_ledger]

  name = job_name(given)
  transfer = Transfer.open(places.transfer)
  lathe = transfer.read()
  _ = lathe.ledger.members_of(name)  // A job that isn't loaded may have no folder to read.
  home = read_job(places, name)
  plan = refreshing.plan(lathe, name, home)
  if plan.changes.is_empty() {
    transfer.sync_ledger()
  } else {
    transfer.require_settled(lathe, plan.changes.map(change => change.write.number))
    transfer.refresh(lathe.ledger, plan.ledger, plan.changes.map(change => copy change.write))
  }

  reports.refresh(name, plan.changes)
}

// The edits are safe on the disk before the job leaves the ledger. So if this is cut short, the job
// is either still loaded, and can be unloaded again, or it has all of its edits.
pub fn unload(places: Places, given: Str, answers: Answers) -> Text {
  claim before Transfer.unload(_, _, _, _) { folders.save_at_home returned _ }
  claim before Transfer.unload(_, _, _, _) { Transfer.set_aside never failed }
  claim if fails Refusal(_) { folders.save_at_home never called }

  // What's saved at home is the homecoming of this job's plan, and it goes to this job's folder.
  claim before homecoming.plan(lathe, name, _, edits, borrowed) {
    last plan_with_operator(planned_lathe, planned_name, given_answers) returned plan
      and identical(planned_lathe, lathe)
      and planned_name == name
      and name == job_name(given)
      and identical(given_answers, answers)
      and edits == plan.edits
      and borrowed == plan.borrowed
  }

  claim before folders.save_at_home(folder, files) {
    (last homecoming.plan returned arriving and files == arriving.files)
      and last job_folder(_, name) returned found
      and name == job_name(given)
      and found == folder
  }

  // What's removed is what the plan releases, and only once its edits are set aside.
  claim before Transfer.unload(_, _, ledger, released) {
    last plan_with_operator returned plan
      and identical(ledger, plan.ledger)
      and released == plan.released
      and every slot in plan.set_aside { Transfer.set_aside(slot: slot) returned _ }
  }

  claim never uses files except [
    files.read,
    Transfer.open,
    Transfer.set_aside,
    Transfer.unload,
    folders.save_at_home,
  ]

  name = job_name(given)
  transfer = Transfer.open(places.transfer)
  lathe = transfer.read()
  plan = plan_with_operator(lathe, name, answers)

  // A job without edits can be unloaded even if its folder has gone. Unlike a load, this
  // doesn't mind a file that's being saved, unless `save_at_home` has to replace it.
  home = if plan.edits.is_empty() {
    Shelf(:home)
  } else {
    folders.read(job_folder(places, name), :home)
  }

  arriving = homecoming.plan(lathe, name, home, plan.edits, plan.borrowed)
  transfer.require_settled(lathe, arriving.arrivals.map(member => member.slot) + plan.released)

  backups = folders.save_at_home(job_folder(places, name), arriving.files)
  var set_aside = Map<Number, Text>()
  for slot in plan.set_aside { set_aside[slot] = transfer.set_aside(lathe, slot) }
  changed_late = transfer.unload(lathe, plan.ledger, plan.released)

  done = Unloaded { arrivals: arriving.arrivals, backups, set_aside, changed_late }
  reports.unload(lathe, name, plan, done)
}

fn plan_with_operator(lathe: Lathe, name: Str, given: Answers) -> Plan {
  // Every yes that the plan gets came from the command line, or from asking about that very slot.
  claim before unloading.plan(_, _, answers) {
    every slot, answer in answers {
      given.get(slot) == answer or operator.ask(name: name, slot: slot) returned answer
    }
  }

  claim if succeeds {
    last unloading.plan(planned_lathe, planned_name, _) returned plan
      and identical(planned_lathe, lathe)
      and planned_name == name
      and identical(plan, result)
  }

  var answers = copy given
  loop {
    return unloading.plan(lathe, name, answers) catch Unanswered(question) {
      answers[question.slot] = operator.ask(lathe, name, question.slot, question.reason)
      continue
    }
  }
}

// Each number's file changes in one step, and the named files move last. So if this is cut short,
// it can be run again.
pub fn receive(transfer_folder: Path, files: [Path], answers: Answers) -> Text {
  // Only what the plan has is written, and only once the earlier file is set aside.
  claim before Transfer.put(_, write) {
    last receiving.plan returned plan and any update in plan.updates {
      update.write == write
        and (not update.sets_aside or Transfer.set_aside(slot: write.number) returned _)
    }
  }

  claim before Transfer.put_away(_, _, _) {
    last receiving.plan returned plan
      and every update in plan.updates { Transfer.put(write: update.write) returned _ }
  }

  claim if succeeds {
    last receiving.plan returned plan
      and every update in plan.updates { Transfer.put(write: update.write) returned _ }
  }

  claim if fails Refusal(_) {
    Transfer.put never called
      and Transfer.put_away never called
      and Transfer.set_aside never called
      and Transfer.save_ledger never called
  }

  claim never uses files except [
    files.read,
    Transfer.open,
    Transfer.put,
    Transfer.put_away,
    Transfer.save_ledger,
    Transfer.set_aside,
    Transfer.sync,
  ]

  transfer = Transfer.open(transfer_folder)
  (sent, moving) = read_named(transfer, files)
  lathe = transfer.read(left_out: moving.keys())
  plan = receiving.plan(lathe, sent, answers)
  transfer.require_settled(lathe, plan.updates.map(update => update.write.number), moving.keys())

  ledgers = receiving.ledgers_around(lathe, plan.updates)
  if ledgers is some((before, _)) { transfer.save_ledger(before) }

  var done = Received {}
  for update in plan.updates {
    number = update.write.number
    if update.sets_aside { done.set_aside[number] = transfer.set_aside(lathe, number) }
    transfer.put(update.write)
  }

  transfer.sync()
  if ledgers is some((_, after)) { transfer.save_ledger(after) }
  for name, contents in moving { done.moved[name] = transfer.put_away(name, contents) }
  reports.receive(lathe, plan, done)
}

// Returns the files' programs, and the bytes of those that are directly in the transfer folder.
fn read_named(transfer: Transfer, files: [Path]) -> (Delivery, Map<Text, List<u8>>) {
  var sent: Delivery = Map(), moving = Map<Text, List<u8>>()
  for at, name_there in transfer.names_of(files) {
    shown = files[at].display()
    if name_there is some(name) and is_file_name(name) {
      fail refusal("{shown} has the name of a program's own file. Rename it to receive it")
    }

    require_finished(files[at], shown)
    contents = io.read(files[at])
    delivery.add(edit sent, shown, contents)
    if name_there is some(name) { moving[name] = contents }
  }

  (sent, moving)
}

pub fn show_sheet(transfer_folder: Path) -> Text {
  sheet.text(Transfer.open(transfer_folder).read())
}

// Replaces the reserved numbers, if any are given.
pub fn reserve(transfer_folder: Path, ranges: [Range]?) -> Text {
  transfer = Transfer.open(transfer_folder)
  var ledger = transfer.read().ledger
  if ranges is some(given) {
    ledger.reserve(given)
    transfer.save_ledger(ledger)
  }

  reports.reserve(ledger.reserved)
}

// A shell completes a folder's name with a slash.
fn job_name(given: Str) -> Str { given.trim_prefix("./").trim_suffix("/") }

fn job_folder(places: Places, name: Str) -> Path {
  folder = places.jobs.inside(name)
    else fail refusal("{name} isn't a job's name: give its path below the jobs folder")
  is_transfer = io.is_within(folder, places.transfer) and io.is_within(places.transfer, folder)
  if is_transfer { fail refusal("{name} is the transfer folder") }
  folder
}

fn read_job(places: Places, name: Str) -> Shelf {
  folders.read_saved(job_folder(places, name), name)
}
